# Reviews

## 2027-01-08, at 7b41cd5
One bug was found, a slow `DUE`. No wrong answer, lost data or panic was seen.

Below, `d100` is 100 days of 24 hours from now. Unless it says otherwise, `hall` has a maximum of 50 and no sensors, and each object starts in storage and is allowed 12,000 in 1 year.

### What was tried
All of it was on the built server, over real sockets.
- About 12,500 random `BOOK`, `RESCHEDULE`, `FITS`, `ROTATE` and `BOOKINGS` requests, compared with a new minute-by-minute model written from the rules. They had groups, covers, outages, changed maximums and restarts, in Toronto, St. John's and Regina. Every reply agreed, and a ten-year `DUE` agreed with `ROTATE`.
- `RESCHEDULE` in the minutes that a booking opened and closed, at the changes of the clocks, with odd forms of time, and from a registrar. A stranger, a request cut off before its newline, and empty, huge, forged and out-of-range datagrams. The largest allowance and light, since 1970.
- Three conservators moving, booking and canceling shows of 120 objects at once, through 25 kills. Each show stayed whole, and kept its confirmed dates.
- Each data file cut short, a second server on the same data, data reached through a link, and data from before bookings. The server either had every record or refused to start.
- `DUE` with 5,000 objects on display. The scripts in slow/, which fill the quotas, weren't run again.

### Bug: `DUE` takes minutes when objects stay just within their allowances
**Input.** In Toronto, `ROOM hall 50` has one sensor. In every five minutes of the last 400 days, it read 41 lux from 08:00 until 18:00, and otherwise 0. That's about 149,750 lux-hours a year. 5,000 objects are each allowed 150,000 in 1 year, and moved there between 30 and 389 days ago. Ask `DUE d3650`.

**Right answer.** A bare `OK`, in seconds. README.md gives about 2 seconds for 5,000 objects on display, and a gallery that's lit to suit its objects' allowance is an ordinary thing. With allowances of 151,000 the same reply takes 2.3 seconds, and with 160,000 it takes 0.2.

**What it did.** It took 147 seconds, in both of two runs. `DUE d365` took 19 to 26. In all three runs, the first `DUE d3650`, sent within a minute of loading the readings, got `ERR down` after 16 to 30 seconds, and the log said "saved rows weren't read in time". The 147 seconds were for the retry. Sensors and other staff were answered meanwhile.

A shorter way to see the delay needs no sensor. Move 5,000 objects into `hall` 400 days ago. `DUE d3650` takes 0.14 seconds if they're allowed 500,000 in 1 year, 5.6 at 440,000, and 102 at 439,000. So it's only this slow when the allowance is within about a day's light of what the room gives.

### For the owner to decide
Each of these follows README.md or NOTES.md, so none is counted as a bug. Each was seen, and could hurt.
1. **A moved show can cut short one that's open, and the reply doesn't say so.** `BOOK spring silk hall d0 d6`, `BOOK autumn silk hall d500 d508`, and move the silk to `hall` now. `RESCHEDULE autumn d100` is accepted, with `fits=no`. `ROTATE silk` then goes from d10 to `leave=d2 for=autumn`, four days before spring closes, while `BOOKINGS` says that spring fits and autumn doesn't. So `BOOKINGS` gives the light to the open show, and `ROTATE` gives it to the later one.
2. **`RESCHEDULE` can be refused for lack of light,** though the ticket says that the show moves anyway. This is the first open question in NOTES.md. After `BOOK a lace hall d100 d106` and `BOOK b lace hall d600 d606`, moving `a` to d594 gets `ERR unfit`, naming `b`. Moving it to d606 is accepted with `fits=no`, though the lace is just as short. Moving it to d600 gets `ERR conflict`, which is the second question.
3. **A show that was moved with `fits=no` blocks all of that object's later bookings.** With `a` at d606, `BOOK c lace hall d3000 d3001` gets `ERR unfit` with `leave=d610`, and names no show. Shortening `a` by a day is refused too, since that isn't enough. `DUE d700` says nothing of the stored lace, so only `BOOKINGS` warns of it.
4. **`fits=yes` in the reply supposes that the object is stored from now.** The fan is in `hall`, after `BOOK f fan hall d700 d706 now`. Booking it for d30 to d36 gets `ERR unfit`, but `RESCHEDULE f d30` says `fits=yes`. Only `ROTATE` and `DUE` tell that it now has to come down at d4.
5. **`RESCHEDULE show now` can't be taken back,** even in the same minute, since the show has opened. Each object then needs its own `BOOK`.

The owner has seen the rules behind the rest, which still hold:

6. **A dead sensor leaves a forecast unmarked for days.** A room's maximum is 200, and its sensor read 20 until it fell silent six days ago. A newcomer allowed 48,000 gets `leave=d100 estimate=no`, though it's being charged 4,800 a day.
7. **One false reading can't be taken back.** A reading of 200,000 lux raised that room's day from 480 lux-hours to 17,145. Only changing the sensor's dates removes it, which drops the good readings on one side of it too, with no warning.
8. **A group's backdated move reaches a member that joined later.** An object had been in `hall` for nine days when it joined a group. Moving the group to storage as of eight days ago cut its charge from 10,800 to 1,200. The reply does show it.
