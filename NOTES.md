# Notes

## Open questions
None.

## Rules that must always hold
1. An object is in one place at a time.
2. A backdated move changes where the object was, and what it's charged, from then until its next move, and at no other time.
3. A sensor outage is never charged at less than the room's declared maximum, and is always marked as an estimate.
4. Silence and darkness never make a room's weekly pattern too dim. No hour is dimmer than the average of the brightest readings that were heard in it. A room with no sensor in service is never forecast below its maximum, or as measured, and one whose maximum is above 0 is never forecast to be dark all week.
5. If the rooms keep to their patterns, a forecast is safe to follow. An object that leaves when it's told to stays within its allowance, and if it comes out again only for its unopened bookings, it has the light for each that fitted. One that follows a plan that was said to fit is never over its allowance while out of storage, from now until the closing. One in the room of an open booking that fits is never told to leave before that closes, except with its group.
6. A group leaves when its most limited member must.
7. Each line of `DUE` is the line that `ROTATE` gives.
8. No object is booked for two places at once, and accepting a booking never makes another stop fitting.
9. A show moves whole and alone, and each of its bookings keeps its object, place and length.
10. A refused request changes nothing.
11. Nothing that the server has confirmed is lost, and a reading, a move or a `RESCHEDULE` that's sent twice counts once.
12. Only staff can see or change the records, and only the museum's sensors can add readings.

## Other rules

### Times and amounts
- A year is 365¼ days. Times are kept to the minute, and seconds are dropped.
- A local time that the clocks skip or repeat is refused unless it has an offset.
- Exposure is shown rounded up to a lux-hour, and what remains rounded down. What remains is negative for an object that has had too much.
- A minute overspends if the object is over its allowance at that minute's end. Estimated light that expires during the minute still marks the forecast.

### Records
- Records are of the past, so a move, a covering, a maximum or a sensor can't be dated in the future. A reading may be a minute ahead of the server's clock.
- A report that contradicts another for the same minute is refused until that one is retracted.
- A room's first maximum holds for all earlier times. To correct it, declare another for 1970-01-01.
- A cover lets no light through, so a filter or a sheer cover shouldn't be reported as one.
- A case or a sensor stays in its room, so one that's moved takes a new name. Only groups and bookings can be removed.
- A reading can't be taken back, and a sensor's dates cut off its readings only to five minutes. A reading stands for its five minutes by the clock, as far as those are within the dates. So to disregard a sensor that went wrong at 10:34, retire it at 10:30.

### Groups
- An object is in one group at most. A group's move, even a backdated one, applies to its present members, whenever they joined, and to all of them or none.
- Members' moves to one place in one minute count as the group's for `RETRACT MOVE`, even if each was reported alone. A case isn't the same place as its room.
- A member can be moved on its own. `FITS` or `BOOK` with a member's name is about showing it alone.
- A group's forecast is marked as an estimate if any member's own would be, even one that doesn't limit it. For `FITS`, the judged minutes behind that stop at the group's `leave`, but all of its members' bookings count.
- In `ROTATE` and `DUE`, a stored object has `estimate=no`, whatever its bookings expect, and neither limits nor marks its group.

### Bookings
- A booking has opened from the minute of its `from`, even if it has only just been moved to `now`. The part that has passed counts as the moves say, and not as it was booked.
- A `BOOK` is an exact repeat if every object that it names already has that show, place and dates, even if its `stored-from` has since passed. Otherwise every member is judged, and a `from` that has passed must be the one that each of them has.
- A `RESCHEDULE` with several faults gets the first of `ERR invalid`, `ERR conflict` and `ERR unfit`, and names the first such object by name.
- A report, a reading or a change of allowance that arrives while a `BOOK` or a `RESCHEDULE` is being judged counts as coming just after it.

### Names and limits
- Objects and groups share one set of names, and rooms and cases another. A name is up to 64 ASCII letters, digits, dots, dashes and underscores, and its case matters.
- The quotas are 1,000 rooms, 100,000 cases, 100,000 objects, 100 sensors in a room (counting retired ones), 200 objects in a group, and 50,000 reports about any one object, case or room. A report can still be repeated or retracted at that limit. Light is at most 200,000 lux, and an allowance is for 1 to 100 years.
- A connection that's silent for 15 minutes is closed.
