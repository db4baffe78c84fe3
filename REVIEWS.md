# Reviews

## 2027-01-08, at 7b41cd5
One bug was found, a slow `DUE`. No wrong answer, lost data or panic was seen.

Below, `d100` is 100 days of 24 hours from now. Unless it says otherwise, `hall` has a maximum of 50 and no sensors, and each object starts in storage and is allowed 12,000 in 1 year.

### What was tried
All of it was on the built server, over real sockets.
- About 12,500 random `BOOK`, `RESCHEDULE`, `FITS`, `ROTATE` and `BOOKINGS` requests, compared with a new minute-by-minute model written from the rules. They had groups, covers, outages, changed maximums and restarts, in Toronto, St. John's and Regina. Every reply agreed, and a ten-year `DUE` agreed with `ROTATE`.
- `RESCHEDULE` in the minutes that a booking opened and closed, at the changes of the clocks, with odd forms of time, and from a registrar. A stranger, a request cut off before its newline, and empty, huge, forged and out-of-range datagrams. The largest allowance and light, since 1970.
- Three conservators moving, booking and canceling shows of 120 objects at once, through 25 kills. Each show stayed whole, and kept its confirmed dates.
- Each data file cut short, a second server on the same data, data reached through a link, and data from before bookings. The server either had every record or refused to start.
- `DUE` with 5,000 objects on display. The scripts in slow/, which fill the quotas, weren't run again.

### Bug: `DUE` takes minutes when objects stay just within their allowances
**Input.** In Toronto, `ROOM hall 50` has one sensor. In every five minutes of the last 400 days, it read 41 lux from 08:00 until 18:00, and otherwise 0. That's about 149,750 lux-hours a year. 5,000 objects are each allowed 150,000 in 1 year, and moved there between 30 and 389 days ago. Ask `DUE d3650`.

**Right answer.** A bare `OK`, in seconds. README.md gives about 2 seconds for 5,000 objects on display, and a gallery that's lit to suit its objects' allowance is an ordinary thing. With allowances of 151,000 the same reply takes 2.3 seconds, and with 160,000 it takes 0.2.

**What it did.** It took 147 seconds, in both of two runs. `DUE d365` took 19 to 26. In all three runs, the first `DUE d3650`, sent within a minute of loading the readings, got `ERR down` after 16 to 30 seconds, and the log said "saved rows weren't read in time". The 147 seconds were for the retry. Sensors and other staff were answered meanwhile.

A shorter way to see the delay needs no sensor. Move 5,000 objects into `hall` 400 days ago. `DUE d3650` takes 0.14 seconds if they're allowed 500,000 in 1 year, 5.6 at 440,000, and 102 at 439,000. So it's only this slow when the allowance is within about a day's light of what the room gives.

### For the owner to decide
Each of these follows README.md or NOTES.md, so none is counted as a bug. Each was seen, and could hurt.
1. **A moved show can cut short one that's open, and the reply doesn't say so.** `BOOK spring silk hall d0 d6`, `BOOK autumn silk hall d500 d508`, and move the silk to `hall` now. `RESCHEDULE autumn d100` is accepted, with `fits=no`. `ROTATE silk` then goes from d10 to `leave=d2 for=autumn`, four days before spring closes, while `BOOKINGS` says that spring fits and autumn doesn't. So `BOOKINGS` gives the light to the open show, and `ROTATE` gives it to the later one.
2. **`RESCHEDULE` can be refused for lack of light,** though the ticket says that the show moves anyway. This is the first open question in NOTES.md. After `BOOK a lace hall d100 d106` and `BOOK b lace hall d600 d606`, moving `a` to d594 gets `ERR unfit`, naming `b`. Moving it to d606 is accepted with `fits=no`, though the lace is just as short. Moving it to d600 gets `ERR conflict`, which is the second question.
3. **A show that was moved with `fits=no` blocks all of that object's later bookings.** With `a` at d606, `BOOK c lace hall d3000 d3001` gets `ERR unfit` with `leave=d610`, and names no show. Shortening `a` by a day is refused too, since that isn't enough. `DUE d700` says nothing of the stored lace, so only `BOOKINGS` warns of it.
4. **`fits=yes` in the reply supposes that the object is stored from now.** The fan is in `hall`, after `BOOK f fan hall d700 d706 now`. Booking it for d30 to d36 gets `ERR unfit`, but `RESCHEDULE f d30` says `fits=yes`. Only `ROTATE` and `DUE` tell that it now has to come down at d4.
5. **`RESCHEDULE show now` can't be taken back,** even in the same minute, since the show has opened. Each object then needs its own `BOOK`.

The owner has seen the rules behind the rest, which still hold:

6. **A dead sensor leaves a forecast unmarked for days.** A room's maximum is 200, and its sensor read 20 until it fell silent six days ago. A newcomer allowed 48,000 gets `leave=d100 estimate=no`, though it's being charged 4,800 a day.
7. **One false reading can't be taken back.** A reading of 200,000 lux raised that room's day from 480 lux-hours to 17,145. Only changing the sensor's dates removes it, which drops the good readings on one side of it too, with no warning.
8. **A group's backdated move reaches a member that joined later.** An object had been in `hall` for nine days when it joined a group. Moving the group to storage as of eight days ago cut its charge from 10,800 to 1,200. The reply does show it.

## 2027-01-08, a second review, at 9a0226b
One new bug was found, and it's minor: `DUE` can drop a group's `estimate=yes`. The slowness above also reaches three other requests. No wrong time or charge, lost data or panic was seen. `d100`, `hall` and the allowances are as above.

### What was tried
The first review dwelt on bookings, so this one looked at readings, charges, covers and the running server. All of it was on the built server, over real sockets.
- About 320 random histories, compared with a new minute-by-minute model in Toronto, St. John's and Vancouver. They had up to three sensors in a room, lost and shuffled readings, corrected dates, changed maximums, covers and groups. All 22,000 replies to `LIGHT`, `PATTERN`, `MOVE`, `RETRACT MOVE`, `STATUS` and `HISTORY` agreed. So did 2,400 `DUE`s with `ROTATE`, from a minute before its `leave` to 50 days after.
- Sensors and two registrars writing through 20 kills and stops. All 58,000 acknowledged readings and 2,600 confirmed moves were kept, and the group stayed whole.
- Flipped bits and missing files, the data folder removed, renamed or replaced while in use, and writes that failed for a while. The server was right, said `ERR down` or refused to start, except as in case 6 below.
- Cases covered every night for three years. `DUE` took 3 seconds with 5,000 objects in them, and 14 with 56,000. Sensors and other staff were answered at once during eight `DUE`s together. The `ERR down` above wasn't seen again, after restarts or beside live sensors, in `DUE`s of up to a minute.
- Odd but signed datagrams, shortened signatures, other ISO forms of time, CRLF, a half-closed connection, 15 silent minutes, bad settings, and a second server on the sensors' port.

### The slow `DUE` above: `BOOKINGS`, `BOOK` and `RESCHEDULE` are slow too
**Input.** 5,000 stored objects, in 25 groups, are each allowed 439,000 in 1 year. `hall` gives 438,300. For each group, `BOOK perm group hall d10 d3600`. Then ask `BOOKINGS`, and `RESCHEDULE perm d20`.

**Right answer.** Both in seconds at most. With allowances of 500,000 they take 0.07 each, and the 25 `BOOK`s take 0.16 together.

**What it did.** `BOOKINGS` took 49 seconds, `RESCHEDULE` 46, and the `BOOK`s 44. Whoever fixes `DUE` should time these too.

### Bug: a `DUE` with a near deadline drops a group's `estimate=yes`
**Input.** On a Friday, `east` and `west` each have a maximum of 50 and one sensor. Both read 50 in every five minutes of the last 29 days, except that west's was silent on Mondays. `gown`, allowed 1,200, moves to `east` now, and `veil` moves to `west`. `ROTATE veil` gives `leave=d10 estimate=yes`. Send `GROUP bride gown veil`, and ask `DUE d2`.

**Right answer.** `group=bride leave=d1 estimate=yes limited-by=gown`, which is what `ROTATE bride` and `DUE d7` give. NOTES.md says that a group's forecast is an estimate if any member's own would be, even one that doesn't limit it, and makes an exception only for `FITS`.

**What it did.** It gave that line with `estimate=no`. The harm is small, since the time is right, and the veil's estimated light comes after it. The project's own model gives `DUE` the same cutoff, so the owner may prefer to change the rule.

### For the owner to decide
Each of these follows README.md or NOTES.md, or is the server library's way, so none is counted as a bug. Each was seen, and could hurt.
1. **A gallery that's dark for a refit makes any show fit, unmarked.** A room's maximum is 200, and its sensor read 0 for four weeks. `FITS silk room d30 d330` gives `fits=yes` with `estimate=no`, and `BOOK` accepts it, keeping `lux-hours=0`. At the maximum, the silk's allowance would last 60 hours.
2. **A room that has become brighter is forecast too dim for weeks.** It read 20 for three weeks, and then 200 for one, within its maximum of 300. A newcomer allowed 50,000 gets `leave` at d32 with `estimate=no`. At 200 it would be over in 11 days.
3. **An outage lowers the charge of a room that's above its maximum.** Its maximum is 50, and its sensor read 300 for weeks and then fell silent. A day's charge went from 7,200 lux-hours to 1,200. Nothing warns that the readings are above the maximum.
4. **All sensors share one key, so whoever takes it from one can erase any room's outages.** Signed readings of 0, sent days late under a silent sensor's name, turned a day from 4,800 estimated lux-hours into 0 measured ones.
5. **Requests by a group's name go by its present members, with no warning.** After `BOOK wed bride hall d10 d18`, the group is remade without `shoe`. `CANCEL wed bride` gets `OK` and leaves the shoe booked, which `BOOKINGS bride` doesn't show. And `RETRACT MOVE` for a group removes its members' own moves of that minute, even to different rooms. That's easy to hit when moves are given by date alone.
6. **If the data folder is missing, the server starts with no records,** and only its log says so. With `DATA_THERE=1` it refuses to start. README.md mentions neither that nor backups.
