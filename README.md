# Museum Light Allowance

Light slowly fades textiles and watercolors, so a museum allows each object only so much of it over several years. This server tells conservators how much each object has left, and when it has to come down.

Sensors in the galleries send it readings over UDP. Registrars report each object's moves over TCP, often after the fact. The server joins the two, and forecasts the light to come from each room's weekly pattern. It also says whether a planned exhibition fits, and keeps light for the shows that are booked. NOTES.md has the finer rules.

## Running it
Build the server and start it. It keeps running in this terminal until you press Ctrl-C.

    stet build
    export TZ=America/Toronto DATA=data SENSOR_KEY=secret-of-the-sensors
    export STAFF=registrar:token-of-a-registrar,conservator:token-of-a-conservator
    tmp/main --listen 127.0.0.1:7400 --sensors 127.0.0.1:7401

`TZ` is the museum's time zone, and `DATA` is the folder for its records. `STAFF` lists any number of tokens, each with its role, and `SENSOR_KEY` is the secret that the sensors sign with. For real use, make the tokens and the key random, and at least 16 bytes long. Nothing is encrypted, so keep the staff's port on a network that you trust, or behind a tunnel.

## When does an object have to come down?
Leave the server running, and open a second terminal with bash. This function signs in with one of the two tokens above, sends some requests and prints the replies. It needs no other settings.

    as() { (exec 3<>/dev/tcp/127.0.0.1/7400; printf '%s\n' "LOGIN token-of-a-$1" "${@:2}" >&3; timeout 1 cat <&3); }

A conservator adds a gallery that's lit to at most 50 lux, and a quilt that's allowed 1,500,000 lux-hours in any hundred years. A registrar reports that the quilt went up on December 1, 2026. The conservator then asks when it has to come down.

    as conservator 'ROOM east 50' 'OBJECT quilt 1500000 100'
    as registrar 'MOVE quilt east 2026-12-01'
    as conservator 'ROTATE quilt'

Each sign-in and each request gets an `OK`, and the move also gets a line with the light that the quilt has had so far. The last command prints this:

    OK
    object=quilt leave=2030-05-04T01:00-04:00 estimate=yes
    OK

The gallery has no sensor yet, so it's charged at its maximum, and the answer is marked as an estimate. Now the registrar reports, late and out of order, that the quilt was also on show for ten days in June. The conservator asks for everything that has to come down by 2031.

    as registrar 'MOVE quilt storage 2026-06-11' 'MOVE quilt east 2026-06-01'
    as conservator 'DUE 2031-01-01'

The quilt has to leave ten days sooner:

    OK
    object=quilt from=2026-06-11T00:00-04:00 until=2026-12-01T00:00-05:00 was=0 lux-hours=0 estimated=0 estimated-minutes=0
    OK
    object=quilt from=2026-06-01T00:00-04:00 until=2026-06-11T00:00-04:00 was=0 lux-hours=12000 estimated=12000 estimated-minutes=14400
    OK
    OK
    object=quilt leave=2030-04-24T01:00-04:00 estimate=yes
    OK

## Keeping the records safe
**If its data folder is missing, the server starts with no records,** and only its log says so. After the first start, set `DATA_THERE=1`, and it will exit with code 2 instead. A second server on the same folder exits with code 3.

To back the records up, stop the server, copy the whole folder with `cp -a data data-backup`, and start it again. Keep that copy on another machine. To restore it, stop the server and put the copy in the folder's place, which loses whatever was saved since. While the server is stopped, any readings that the sensors don't resend are charged as outages. The log suggests `stet deploy backup`, for copying a running server's records, but that hasn't been tried with this program.

**All sensors share one key, and whoever has it can turn any room's outages into measured darkness,** by sending readings of 0 for the missing times. That lowers the charge of every object that was there, and a reading can't be taken back. So guard the key, and the sensors that hold it.

## Sensors
A sensor sends `name unix-seconds lux signature` about once a minute, day and night. The lux is a whole number, and the signature is the HMAC-SHA-256 of the first three words, in hex. To try it, the second terminal needs the server's `SENSOR_KEY`. The last line shows when the sensor was heard.

    SENSOR_KEY=secret-of-the-sensors
    as conservator 'SENSOR e1 east now'
    reading="e1 $(date +%s) 48"
    signature=$(printf %s "$reading" | openssl dgst -sha256 -hmac "$SENSOR_KEY" -r | cut -d' ' -f1)
    echo "$reading $signature" > /dev/udp/127.0.0.1/7401
    sleep 1; as conservator 'SENSORS east'

The reply is `OK name unix-seconds` once the reading is on disk, or `ERR …`. A datagram with a bad signature gets none, and a reading from outside its sensor's dates is refused. Readings may be repeated, and may come late and in any order, so a sensor can resend until it's acknowledged.

**Readings outside a sensor's corrected dates stop counting,** with no warning, until the dates are put back. A retired sensor needs a new name to go back into service, so a `SENSOR` that changes its start to its retirement or later gets `ERR conflict`. Any other change of dates is a correction. To undo a retirement, send the same start with no `until`.

## How light is counted
- **A room** is charged the brightest reading of each five minutes by the clock. If any of its sensors is silent for those five minutes, or it has none, it's charged its declared maximum, or what another sensor measured if that's more. That's marked as an estimate until the missing reading turns up.
- **An object** is charged its room's light, to the minute. `storage` is dark, and so is a covered case. Its allowance is for any stretch of so many years.
- **The future** follows the room's weekly pattern, which is the average that was measured in each local hour of the week over the last four weeks. An hour that wasn't measured is charged as an outage. What the other sensors saw while one was silent can raise an hour, which is then an estimate, but can't lower it. Forecasts look ten years ahead, and take cases to be uncovered.
- **A dark room is expected to be lit again,** as after a refit. If its present maximum is above 0, and no sensor saw any light in the minutes that its pattern is learned from, every hour of the pattern is that maximum, as an estimate. Past charges don't change. **Any light at all, even a work lamp, is taken as the room's pattern,** and a change of maximum starts the pattern afresh.
- **An outage is expected to go on** in two cases. Each makes an hour of the pattern an estimate, and neither lowers it or changes a past charge.
  - While a room has no sensor in service, every hour is at least its present maximum.
  - Of the minutes that an hour is learned from, take those with a sensor in service. If half or more of them were outages, the hour is at least the average that they were all charged, rounded up.
- **A shorter outage is expected to be mended.** The forecast keeps to what was measured, so until the sensor is mended, objects may be charged more than was forecast.

## Requests
A connection begins with `LOGIN token`, or else it gets `ERR denied` and is closed. A request is one line of words. Its reply is any number of lines of `key=value` and then `OK`, or else one line, `ERR word: explanation`. After `ERR down` or no reply, a write may have been saved, and it's safe to send it again if its time is written out, and not `now`. After any other `ERR`, nothing has changed.

A time is `now`, a date (meaning the midnight that begins it), `2027-01-31T14:30` in the museum's zone, or the same with an offset. A period stops just before its `until`.

| Conservators write | To |
|-|-|
| `ROOM name maximum-lux` | add a room |
| `MAXIMUM room lux time` | change its maximum from that time on |
| `RETRACT MAXIMUM room time` | take that back |
| `CASE name room` | add a case |
| `SENSOR name room from [until]` | add a sensor, correct its dates or retire it |
| `OBJECT name lux-hours years` | add an object, in storage |
| `ALLOW object lux-hours years` | change its allowance |
| `BOOK show object-or-group place from until [stored-from]` | book an exhibition, if `FITS` would say yes. If not, the reply is `ERR unfit: ` and the first line of `FITS` |
| `RESCHEDULE show time` | move a whole show, so that its earliest opening is `time`. The reply is its lines, as `BOOKINGS` would now give them |
| `CANCEL show [object-or-group]` | remove a show's bookings, or just those objects'. It's `ERR missing` if there are none |

| Registrars write | To |
|-|-|
| `MOVE object-or-group place time` | report a move to a room, a case or `storage`. The reply has the period that this affects, what that `was` charged, and what it's charged now |
| `COVER case time`, `UNCOVER case time` | report a covering |
| `RETRACT MOVE object-or-group time`, `RETRACT COVER case time` | take back any of those. For a group, it's `ERR missing` if a member has no move for that minute, and otherwise `ERR conflict` if they aren't all to the same place |
| `GROUP name object...`, `UNGROUP group` | say which objects are displayed together |

| All staff ask | For |
|-|-|
| `STATUS object-or-group` | what each object has had, and what remains |
| `ROTATE object-or-group` | when it has to leave. It's `none` if it's in storage, or can stay for ten years. An object in a group gets the group's answer |
| `DUE time` | all that has to leave by then, soonest first, each with the line that `ROTATE` gives |
| `FITS object-or-group place from until [stored-from]` | whether a planned exhibition fits, or else when the objects would have to leave. They stay where they are until `stored-from` or their first opening, and are stored between shows |
| `BOOKINGS [object-or-group]` | all bookings or just those objects', by opening, then show, then object, each with the light that's still to come |
| `HISTORY object from until` | each stay, and its light |
| `LIGHT room from until` | a room's total |
| `PATTERN room` | its lux in each hour of the week, with a `*` on estimates |
| `ROOMS`, `MAXIMUMS room`, `SENSORS room`, `MOVES object`, `COVERS case` | the records, and when each sensor was last heard. `MAXIMUMS` begins with `at=none maximum=N`, for the one that the room was added with |

In a reply, `estimated` is the part of `lux-hours` that wasn't measured, and `estimate=yes` says that a forecast rests on some such light.

`FITS` judges each minute from now until the closing that the plan has an object out of storage. `leave` is the first of those that would overspend or rob a booking, even if it's before the opening. A minute in storage never fails a plan, so an overexposed object can rest and then fit. `estimate=yes` says that estimated light counted against an allowance in some judged minute, up to and including `leave`.

## Bookings
A booking keeps light for a show, which a yes from `FITS` doesn't. It never moves or charges anything, so registrars still report the moves, and no report, reading or change of allowance is refused because of one. **So a booking can stop fitting.** `BOOKINGS` then says `fits=no`, which means that one of its remaining minutes would overspend, even with the object stored from now apart from its bookings.

- Shows have their own set of names, and may have many objects, with different places and dates. `storage` can't be booked, and an object has at most 20 bookings. At its `until`, a booking ceases to exist.
- A group books its present members, all or none. Each booking then belongs to its object.
- Booking an object for the same show again replaces its booking, and is judged without the old one. It may keep a `from` that has passed, and is then judged from now. An exact repeat always gets `OK`.

A minute **robs** a booking if its light would count in a later minute of that booking that overspends, supposing the object were stored right afterwards, apart from its bookings. Dark minutes and booked minutes never rob.

- **`FITS`** takes an object to be in the booked place for the rest of each booking, whatever moves are reported, and `available` counts that light. A plan that overlaps a member's booking gets `ERR conflict`, but back to back is fine.
- **`ROTATE` and `DUE`** keep light only for bookings that haven't opened. An object out of storage has to leave at the first minute that overspends or robs, or else at its next opening, even in the same place. While it's in the room of its open booking, in a case or not, that booking's remaining minutes never rob. Their light still counts, and one that overspends still sets `leave`.

In all three, the line ends with `for=show` when a booking alone sets `leave`. If several are robbed, that's the first to open, and for a group it's the `limited-by` member's. `estimate` is also `yes` if any booking that light is kept for expects estimated light.

### Moving a show
`RESCHEDULE` shifts all of a show's bookings by the same number of minutes, earlier or later, even across a change of the clocks. Those that have closed play no part. **The show moves even if an object won't have the light for it,** so look for `fits=no` in the reply. If its earliest opening is already `time`, nothing changes and you get its lines, even if it has opened. Otherwise it's refused, and none of it moves, in these cases:

| Reply | When |
|-|-|
| `ERR missing` | the show has no bookings |
| `ERR invalid` | one of its bookings has opened, `time` has passed, or a booking would close more than ten years from now |
| `ERR conflict` | one of its objects is booked for another show on the new dates. The reply names both |
| `ERR unfit` | another show's booking fits now, and would stop fitting. The reply ends with the line that `BOOKINGS` would then give for it |

After either of the last two, move, shorten or cancel one of the two bookings, and ask again.

## What's proved
`stet prove` shows that these hold for every input. It trusts Stet's libraries to check a token or a signature, and to save a change whole or not at all.

- **Access.** A request is run only after sign-in with a valid token, and a command is saved only for its role. A reading is accepted only with a valid signature, and staff can't add one.
- **Writes.** A command or a reading changes just what it names, and gets `OK` only once it's saved. A report that's sent twice counts once. No room, case, sensor, object or saved reading is ever removed, and no quota is exceeded.
- **Moves.** An object is in one place at a time. Reporting or retracting a move changes its place from then until its next move, and at no other time. A group moves whole, and its move is retracted only if its members all went to one place.
- **Charges.** Each past minute of an object has the right place and the right room's light. A room is charged at least what any sensor in service reported. An outage is charged at least the maximum, and is marked as an estimate.
- **Patterns.** A room with no sensor in service has a pattern of estimates, at its maximum or more. A room whose maximum is above 0 never has a pattern that's dark all week.
- **Bookings.** No object has two bookings for the same minute. A show moves whole, and each of its bookings keeps its object, place and length. A `BOOK` or a `RESCHEDULE` changes no other show, and no charge.
- **Single steps of a forecast.** Given a day's light and what remains, the first minute that would overspend is found. Given its members' times, a group's is the earliest.

`stet prove --list-claims` lists these and the finer claims.

## What's only tested
- **Every whole answer** to `STATUS`, `ROTATE`, `DUE`, `FITS` and `BOOKINGS`, including its totals, its time to leave and its mark as an estimate. These are compared with a minute-by-minute model, on random histories.
- **The rest of the weekly pattern,** which is compared with the same model.
- **Whether a booking has enough light,** and that a `BOOK` or a `RESCHEDULE` never makes another stop fitting. Random plans and bookings are also carried out, to show that an object that does as it's told keeps to its allowance.
- **Requests and replies.** That covers reading a request, which role each command is for, that a valid request isn't refused, that each proved step is given the right values, and the wording of the reply.
- **Recovery and races.** Simulated crashes, power failures and disk faults show that confirmed writes are kept. Simulated races show that conservators who book at once can't promise the same light twice.

`stet test --scripts` runs the tests, including the scripts in test/. Those use the built server, apart from test/pages.py, which checks that this page, NOTES.md and AGENTS.md aren't blank and name only files that exist.

## Timings
These times are from one machine with four cores, and another took twice as long.

| Script | What it sets up | What it takes |
|-|-|-|
| test/tight.py | 5,000 objects that only just keep to their allowances | `DUE`, `BOOK`, `BOOKINGS` and `RESCHEDULE` each take a fraction of a second. With a mix of rooms, years and nightly covers, `DUE` takes nearly a second. |
| slow/largest.py | Full quotas, and ten years of daily readings from 199 sensors | `DUE` takes about 2 seconds with 5,000 objects on display. With 100,000 it takes about 10, and the server reaches 900 MB. A `BOOK` or a `RESCHEDULE` for the largest group with the longest history takes 6 to 8, and sensors are answered meanwhile. |
| slow/bookings.py | 100,000 objects with 20 bookings each | A ten-year `DUE` takes about 2 seconds. Listing the bookings takes about 11, and the server reaches 2.6 GB. Canceling a show that they all share holds up other writes for about a second. Moving it takes about 4, and other writes wait only while it's saved. |
| slow/compaction.py | Long requests while the store compacts its files | A request that's still reading starts again, once, and so takes longer. One that takes a minute or more can still get `ERR down`. |

Objects share the work of a forecast if they've been in the same rooms and their allowances have the same years. Each room that's lit to just what its objects can bear adds about 0.04 seconds to `DUE`, so 100 of them take about 4.

The tests don't run the scripts in slow/, since they take from one to ten minutes each. To run one, set `PROGRAM` to the built server and `PORT` to a free port. It starts a server of its own, with a temporary data folder.

    stet build
    PROGRAM=tmp/main PORT=7500 slow/largest.py
