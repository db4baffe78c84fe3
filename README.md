# Museum Light Allowance

A server that collects gallery light readings, follows objects through their moves, totals each one's exposure and forecasts when it should return to storage, keeping light for the shows that it's booked for. Sensors talk to it over UDP, and staff over TCP. NOTES.md has the open questions and the finer rules.

## Running it

    stet build
    export TZ=America/Toronto DATA=data SENSOR_KEY=secret-of-the-sensors
    export STAFF=registrar:token-of-a-registrar,conservator:token-of-a-conservator
    tmp/main --listen 127.0.0.1:7400 --sensors 127.0.0.1:7401

`TZ` is the museum's time zone, and `DATA` is the folder for its records. `STAFF` lists any number of tokens, each with its role. Make the tokens and the key random, and at least 16 bytes long. Nothing is encrypted, so keep the staff's port on a network that you trust, or behind a tunnel.

## An example
This is for bash. A conservator sets up a gallery, and allows a quilt 150,000 lux-hours in any ten years. A registrar then reports, late and out of order, that it was on show for ten days.

    as() { (exec 3<>/dev/tcp/127.0.0.1/7400; printf '%s\n' "LOGIN token-of-a-$1" "${@:2}" >&3; timeout 1 cat <&3); }
    as conservator 'ROOM east 50' 'SENSOR e1 east 2027-01-01' 'OBJECT quilt 150000 10'
    as registrar 'MOVE quilt storage 2026-12-11' 'MOVE quilt east 2026-12-01'
    as conservator 'STATUS quilt' 'FITS quilt east 2032-01-01 2032-07-01'

Nothing has been measured yet, so it's all charged at the room's maximum, and marked as an estimate. The last command prints:

    OK
    object=quilt place=storage allowance=150000 years=10 remaining=138000 lux-hours=12000 estimated=12000 estimated-minutes=14400
    OK
    fits=no object=quilt leave=2032-04-25T01:00-04:00 estimate=yes
    object=quilt available=138000 lux-hours=218350 estimated=218350 estimated-minutes=262020
    OK

## Sensors
A sensor sends `name unix-seconds lux signature` about once a minute, day and night. The lux is a whole number, and the signature is the HMAC-SHA-256 of the first three words, in hex:

    reading="e1 $(date +%s) 48"
    signature=$(printf %s "$reading" | openssl dgst -sha256 -hmac "$SENSOR_KEY" -r | cut -d' ' -f1)
    echo "$reading $signature" > /dev/udp/127.0.0.1/7401

The reply is `OK name unix-seconds` once the reading is on disk, or `ERR …`. A datagram with a bad signature gets none. Readings may be repeated, and may come late and in any order, so a sensor can resend until it's acknowledged.

**Readings outside a sensor's corrected dates stop counting,** with no warning, until the dates are put back. A retired sensor needs a new name to go back into service, so a `SENSOR` that changes its start to its retirement or later gets `ERR conflict`. Any other change of dates is a correction. To undo a retirement, send the same start with no `until`.

## How light is counted
- **A room** is charged the brightest reading of each five minutes by the clock. If any of its sensors is silent for those five minutes, or it has none, it's charged its declared maximum, or what another sensor measured if that's more. That's marked as an estimate until the missing reading turns up.
- **An object** is charged its room's light, to the minute. `storage` is dark, and so is a covered case. Its allowance is for any stretch of so many years.
- **The future** follows the room's weekly pattern, which is the average that was measured in each local hour of the week over the last four weeks. An hour that wasn't measured is charged as an outage. What the other sensors saw while one was silent can raise an hour, which is then an estimate, but can't lower it. Forecasts look ten years ahead, and take cases to be uncovered.
- **A dark room is expected to be lit again,** as after a refit. If its present maximum is above 0, and no sensor saw any light in the minutes that its pattern is learned from, every hour of the pattern is that maximum, as an estimate. Past charges don't change. **Any light at all, even a work lamp, is taken as the room's pattern,** and a change of maximum starts the pattern afresh.
- **An outage is expected to go on** in two cases. Each makes an hour of the pattern an estimate, and neither lowers it or changes a past charge.
  - While a room has no sensor in service, every hour is at least its present maximum.
  - Of the minutes that an hour is learned from, take those with a sensor in service. If half or more of them were outages, the hour is at least the average that they were all charged, rounded up.
- **A shorter outage is expected to be mended.** The forecast keeps to what was measured, so until the sensor is mended, objects may be charged more than was forecast.

## Requests
A connection begins with `LOGIN token`. A request is one line of words. Its reply is any number of lines of `key=value` and then `OK`, or else one line, `ERR word: explanation`. After `ERR down` or no reply, a write may have been saved, and it's safe to send it again if its time is written out, and not `now`. After any other `ERR`, nothing has changed.

A time is `now`, a date (meaning the midnight that begins it), `2027-01-31T14:30` in the museum's zone, or the same with an offset. A period stops just before its `until`.

| Conservators write | To |
|-|-|
| `ROOM name maximum-lux` | add a room |
| `MAXIMUM room lux time` | change its maximum from that time on |
| `RETRACT MAXIMUM room time` | take that back |
| `CASE name room` | add a case |
| `SENSOR name room from [until]` | add a sensor, correct its dates or retire it |
| `OBJECT name lux-hours years` | add an object, in storage |
| `ALLOW object lux-hours years` | change its allowance |
| `BOOK show object-or-group place from until [stored-from]` | book an exhibition, if `FITS` would say yes. If not, the reply is `ERR unfit: ` and the first line of `FITS` |
| `RESCHEDULE show time` | move a whole show, so that its earliest opening is `time`. The reply is its lines, as `BOOKINGS` would now give them |
| `CANCEL show [object-or-group]` | remove a show's bookings, or just those objects'. It's `ERR missing` if there are none |

| Registrars write | To |
|-|-|
| `MOVE object-or-group place time` | report a move to a room, a case or `storage`. The reply has the period that this affects, what that `was` charged, and what it's charged now |
| `COVER case time`, `UNCOVER case time` | report a covering |
| `RETRACT MOVE object-or-group time`, `RETRACT COVER case time` | take back any of those. For a group, it's `ERR missing` if a member has no move for that minute, and otherwise `ERR conflict` if they aren't all to the same place |
| `GROUP name object...`, `UNGROUP group` | say which objects are displayed together |

| All staff ask | For |
|-|-|
| `STATUS object-or-group` | what each object has had, and what remains |
| `ROTATE object-or-group` | when it has to leave. It's `none` if it's in storage, or can stay for ten years. An object in a group gets the group's answer |
| `DUE time` | all that has to leave by then, soonest first, each with the line that `ROTATE` gives |
| `FITS object-or-group place from until [stored-from]` | whether a planned exhibition fits, or else when the objects would have to leave. They stay where they are until `stored-from` or their first opening, and are stored between shows |
| `BOOKINGS [object-or-group]` | all bookings or just those objects', by opening, then show, then object, each with the light that's still to come |
| `HISTORY object from until` | each stay, and its light |
| `LIGHT room from until` | a room's total |
| `PATTERN room` | its lux in each hour of the week, with a `*` on estimates |
| `ROOMS`, `MAXIMUMS room`, `SENSORS room`, `MOVES object`, `COVERS case` | the records, and when each sensor was last heard. `MAXIMUMS` begins with `at=none maximum=N`, for the one that the room was added with |

In a reply, `estimated` is the part of `lux-hours` that wasn't measured, and `estimate=yes` says that a forecast rests on some such light.

`FITS` judges each minute from now until the closing that the plan has an object out of storage. `leave` is the first of those that would overspend or rob a booking, even if it's before the opening. A minute in storage never fails a plan, so an overexposed object can rest and then fit. `estimate=yes` says that estimated light counted against an allowance in some judged minute, up to and including `leave`.

## Bookings
A booking keeps light for a show. It never moves or charges anything, so registrars still report the moves, and no report, reading or change of allowance is refused because of one. **So a booking can stop fitting.** `BOOKINGS` then says `fits=no`, which means that one of its remaining minutes would overspend, even with the object stored from now apart from its bookings.

- Shows have their own set of names, and may have many objects, with different places and dates. `storage` can't be booked, and an object has at most 20 bookings. At its `until`, a booking ceases to exist.
- A group books its present members, all or none. Each booking then belongs to its object.
- Booking an object for the same show again replaces its booking, and is judged without the old one. It may keep a `from` that has passed, and is then judged from now. An exact repeat always gets `OK`.

A minute **robs** a booking if its light would count in a later minute of that booking that overspends, supposing the object were stored right afterwards, apart from its bookings. Dark minutes and booked minutes never rob.

- **`FITS`** takes an object to be in the booked place for the rest of each booking, whatever moves are reported, and `available` counts that light. A plan that overlaps a member's booking gets `ERR conflict`, but back to back is fine.
- **`ROTATE` and `DUE`** keep light only for bookings that haven't opened. An object out of storage has to leave at the first minute that overspends or robs, or else at its next opening, even in the same place. While it's in the room of its open booking, in a case or not, that booking's remaining minutes never rob. Their light still counts, and one that overspends still sets `leave`.

In all three, the line ends with `for=show` when a booking alone sets `leave`. If several are robbed, that's the first to open, and for a group it's the `limited-by` member's. `estimate` is also `yes` if any booking that light is kept for expects estimated light.

### Moving a show
`RESCHEDULE` shifts all of a show's bookings by the same number of minutes, earlier or later, even across a change of the clocks. Those that have closed play no part. **The show moves even if an object won't have the light for it,** so look for `fits=no` in the reply. If its earliest opening is already `time`, nothing changes and you get its lines, even if it has opened. Otherwise it's refused, and none of it moves, in these cases:

| Reply | When |
|-|-|
| `ERR missing` | the show has no bookings |
| `ERR invalid` | one of its bookings has opened, `time` has passed, or a booking would close more than ten years from now |
| `ERR conflict` | one of its objects is booked for another show on the new dates. The reply names both |
| `ERR unfit` | another show's booking fits now, and would stop fitting. The reply ends with the line that `BOOKINGS` would then give for it |

After either of the last two, move, shorten or cancel one of the two bookings, and ask again.

## What's proved
The proofs take Stet's libraries on trust, to check a token or a signature, and to save a change whole or not at all.

Unless a rule below says otherwise, four things are only tested: that a request is read correctly, that a valid one isn't refused, that each step hands the right values to the next, and that the reply shows the right answer.

**Access.** The records are reached only through a staff connection or a sensor's datagram, apart from the store's own upkeep. Staff can't add readings.
- A request is run only after its connection has signed in with a valid token, and a command is saved only if it's for that token's role. Which role each command is for is only tested, for every command. Before sign-in, the only reply to a line is a fixed denial. The notices about a line that's too long and about too many connections are outside that proof, but can't read the records.
- A reading is accepted only after its signature has been verified, and a datagram without a valid one gets no reply. The sensor, the minute and the lux are taken from the words that were signed.

**Every write,** including any that's added later, keeps these rules. They're also checked before each save.
- No room, case, sensor or object is removed, and no case or sensor changes rooms. No saved reading is lost or dimmed, though one stops counting if it's outside its sensor's corrected dates.
- A retired sensor's start isn't changed to its retirement or later.
- No move, covering or maximum is altered. A write adds or retracts at most one for each existing object, case or room.
- No quota is exceeded, and no name is given to two places, or to an object and a group.

**Each command and reading** changes just what it names, and gets `OK` only after the store has said that it's saved.
- A move is recorded for the object, or for every member of the group, and for no other. A retraction removes that report and keeps the rest, and a group's is accepted only if its members' moves were all to the same place. A report that's sent twice counts once.
- A well-formed reading that isn't in the future is taken exactly when it's within its sensor's dates. Its five minutes keep the brighter of it and what they had, and nothing else changes.
- A sensor can be given any other past dates, except a new start at its retirement or later. A `SENSOR` that's refused changes no record.
- The records of an object, case or room refuse a report only if it contradicts another, or is over the quota.

**Bookings.** These rules are about dates and records. Whether a booking has enough light is only tested. That includes each `fits=yes` or `fits=no`, and that a `BOOK` or a `RESCHEDULE` never makes another booking stop fitting.
- No object has two bookings for the same minute, or more than 20.
- A `BOOK` is for just the objects that it names. Unless it's an exact repeat, it's approved only after a yes from the check that `FITS` uses. It becomes each object's only booking for that show.
- `CANCEL` removes just the bookings that it names.
- `RESCHEDULE` works out the shift that makes the earliest opening `time`. If that would move the show, its dates are invalid exactly when some of it has opened, or they aren't all in the next ten years. Finding the show's present dates is only tested, and so is when valid dates get `ERR conflict` or `ERR unfit`.
- A show moves whole. All of its bookings shift by the same number of minutes, and each keeps its object, place and length. A shift of no minutes changes nothing.
- A `BOOK` or a `RESCHEDULE` is judged first, and saved only if its objects' bookings are still those that it noted then. That it notes the ones it judged is only tested.
- These three commands change no other booking that hasn't closed, and no other record, so they change no charge. No other command changes a booking.

**Light and forecasts.** Each of these is about one step, so no whole answer to `STATUS`, `ROTATE`, `DUE` or `FITS` is proved.
- An object's moves are in order, with no two in one minute, and it's wherever the latest one put it. Reporting or retracting a move changes its place from then until its next move, and at no other time. The same goes for covers and maximums.
- Each past minute of an object is in exactly one stay. That has the right place, and is lit by that place's room unless it's storage or a covered case.
- Each past minute of a room is charged once, at no less than any sensor then in service reported for those five minutes. It's an estimate exactly when one of them was silent or there was none, and is then no less than the maximum declared for that minute. Nothing more is charged.
- Adding up those charges gives the exact total, estimated light and estimated minutes. Adding up the days and stays of a longer period, with sums that are remembered during a request, is only tested.
- Given an hour's sums over the last four weeks, the weekly pattern is no dimmer than the average that the sensors saw, even while some were silent. If half or more of the minutes with a sensor in service were outages, it's no dimmer than the average charged for all of those minutes, and is an estimate. It's also an estimate unless it's the average of the minutes in which all were heard. Adding up those sums is only tested, and so is that an hour is raised no further unless the room has been dark.
- While a room has no sensor in service, every hour of its pattern is an estimate, and at least its present maximum. Carrying the pattern into a forecast is only tested.
- While a room's maximum is above 0, some hour of its pattern is above 0. That a dark room gets its maximum in every hour is only tested.
- Given a plan's stays, the minutes that are picked to be judged are exactly those out of storage, in order. Laying out those stays is only tested.
- Given what remains at the start of a day, and the light of each minute, the first minute that would overspend is found. Working out those amounts and finding the day are only tested, and so is leaving sooner for a booking.
- The bounds that let a forecast skip a period hold for each of its minutes, whether they come from its totals, its minutes or its two halves. Remembering them for other objects during a request is only tested.
- For one day of a booking, given the light of each minute, an object gives up just enough earlier, unbooked light that the day isn't robbed. Finding the days to look in, and turning that amount into a time to leave, are only tested.
- Given its members' forecasts, a group's time is the earliest, the member that's named has that time and that show, and it's an estimate if any of theirs is. That `FITS` then leaves out the estimates after that time is only tested, and so is that each line of `DUE` is `ROTATE`'s.

## What's only tested
The rest of the weekly pattern, the marking of a forecast as an estimate, and the wording of replies aren't proved. Whole replies to `MOVE`, `RETRACT MOVE`, `MAXIMUMS`, `STATUS`, `ROTATE`, `DUE`, `FITS` and `BOOKINGS` are compared with a minute-by-minute model, on random histories of two objects. Its forecasts are for each alone and both as a group, with and without bookings. They have allowances of one to five years, look ten years ahead, and cross Toronto's changes of the clocks. `PATTERN` is compared with it in rooms that have seen little light, or none, and `DUE` and `BOOKINGS` for objects that only just keep to their allowances. Apart from the model, random outages show that a forecast has at least the light that was seen, and at least what a lasting outage goes on to be charged. Random plans are also carried out, to show that an object first overspends out of storage just when `FITS` said. Random bookings show that accepting one never makes another stop fitting, that a refusal changes nothing, that an object that leaves when `ROTATE` says has the light for each that fitted, and that it's never sent out of an open show that fits. Random `RESCHEDULE`s are compared with booking the new dates afresh, to show that the reply is right, that no other show stops fitting, and that a refusal or a repeat changes nothing.

Simulated crashes, power failures, disk faults and races show that confirmed writes are kept, that repeats count once, that a group's move or booking, or a show's new dates, are saved whole or not at all, and that conservators who book or reschedule at once can't promise the same light twice. Each quota is tested at its edge, and each rule about writes is broken on purpose. Parsing has examples. Arithmetic is checked as it runs.

test/tight.py has 5,000 objects that only just keep to their allowances, on display or booked for ten years. There `DUE`, `BOOK`, `BOOKINGS` and `RESCHEDULE` each take a fraction of a second, or `DUE` about 2 with a mix of rooms, years and nightly covers. That's because objects share the work if they've been in the same rooms and their allowances have the same years. Each room that's lit so closely adds nearly a tenth of a second, so 100 of them take about 7.

When the store compacts its files, a request that's still reading starts again, once, and so takes longer. slow/compaction.py shows that. One that takes a minute or more can still get `ERR down`.

slow/largest.py fills the built server to its quotas, with ten years of daily readings from 199 sensors, and checks that it refuses more. There `DUE` takes about 2 seconds with 5,000 objects on display. With 100,000, it takes about 15 seconds, and the server reaches 900 MB. A `BOOK` or a `RESCHEDULE` for the largest group with the longest history takes 15 to 25 seconds, and sensors are answered meanwhile.

slow/bookings.py gives each of 100,000 objects 20 bookings. There a ten-year `DUE` takes about 3 seconds. Listing them all takes about 18, and the server reaches 2.6 GB. Canceling a show that they all share holds up other writes for about 2 seconds. Moving it takes 8 to 10, and other writes wait only while it's saved. Moving a show of 200 takes 0.2.
