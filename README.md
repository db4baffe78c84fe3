# Museum Light Allowance

A server that collects gallery light readings, follows objects through their moves, totals each one's exposure and forecasts when it should return to storage. Sensors talk to it over UDP, and staff over TCP. NOTES.md has the open questions and the finer rules.

## Running it

    stet build
    export TZ=America/Toronto DATA=data SENSOR_KEY=secret-of-the-sensors
    export STAFF=registrar:token-of-a-registrar,conservator:token-of-a-conservator
    tmp/main --listen 127.0.0.1:7400 --sensors 127.0.0.1:7401

`TZ` is the museum's time zone, and `DATA` is the folder for its records. `STAFF` lists any number of tokens, each with its role. Make the tokens and the key random, and at least 16 bytes long. Nothing is encrypted, so keep the staff's port on a network that you trust, or behind a tunnel.

## An example
This is for bash. A conservator sets up a gallery, and allows a quilt 150,000 lux-hours in any ten years. A registrar then reports, late and out of order, that it was on show for ten days.

    as() { (exec 3<>/dev/tcp/127.0.0.1/7400; printf '%s\n' "LOGIN token-of-a-$1" "${@:2}" >&3; timeout 1 cat <&3); }
    as conservator 'ROOM east 50' 'SENSOR e1 east 2027-01-01' 'OBJECT quilt 150000 10'
    as registrar 'MOVE quilt storage 2026-12-11' 'MOVE quilt east 2026-12-01'
    as conservator 'STATUS quilt' 'FITS quilt east 2032-01-01 2032-07-01'

Nothing has been measured yet, so it's all charged at the room's maximum, and marked as an estimate. The last command prints:

    OK
    object=quilt place=storage allowance=150000 years=10 remaining=138000 lux-hours=12000 estimated=12000 estimated-minutes=14400
    OK
    fits=no object=quilt leave=2032-04-25T01:00-04:00 estimate=yes
    object=quilt available=138000 lux-hours=218350 estimated=218350 estimated-minutes=262020
    OK

## Sensors
A sensor sends `name unix-seconds lux signature` about once a minute, day and night. The lux is a whole number, and the signature is the HMAC-SHA-256 of the first three words, in hex:

    reading="e1 $(date +%s) 48"
    signature=$(printf %s "$reading" | openssl dgst -sha256 -hmac "$SENSOR_KEY" -r | cut -d' ' -f1)
    echo "$reading $signature" > /dev/udp/127.0.0.1/7401

The reply is `OK name unix-seconds` once the reading is on disk, or `ERR …`. A datagram with a bad signature gets none. Readings may be repeated, and may come late and in any order, so a sensor can resend until it's acknowledged.

## How light is counted
- **A room** is charged the brightest reading of each five minutes by the clock. If any of its sensors is silent for those five minutes, or it has none, it's charged its declared maximum, or what another sensor measured if that's more. That's marked as an estimate until the missing reading turns up.
- **An object** is charged its room's light, to the minute. `storage` is dark, and so is a covered case. Its allowance is for any stretch of so many years.
- **The future** follows the room's weekly pattern, which is the average that was measured in each local hour of the week over the last four weeks. An hour that wasn't measured is charged as an outage. Forecasts look ten years ahead, and take cases to be uncovered.

## Requests
A connection begins with `LOGIN token`. A request is one line of words. Its reply is any number of lines of `key=value` and then `OK`, or else one line, `ERR word: explanation`. After `ERR down` or no reply, a write may have been saved, and it's safe to send it again if its time is written out, and not `now`. After any other `ERR`, nothing has changed.

A time is `now`, a date (meaning the midnight that begins it), `2027-01-31T14:30` in the museum's zone, or the same with an offset. A period stops just before its `until`.

| Conservators write | To |
|-|-|
| `ROOM name maximum-lux` | add a room |
| `MAXIMUM room lux time` | change its maximum from that time on |
| `RETRACT MAXIMUM room time` | take that back |
| `CASE name room` | add a case |
| `SENSOR name room from [until]` | add a sensor, correct its dates or retire it |
| `OBJECT name lux-hours years` | add an object, in storage |
| `ALLOW object lux-hours years` | change its allowance |

| Registrars write | To |
|-|-|
| `MOVE object-or-group place time` | report a move to a room, a case or `storage`. The reply has the period that this affects, what that `was` charged, and what it's charged now |
| `COVER case time`, `UNCOVER case time` | report a covering |
| `RETRACT MOVE object-or-group time`, `RETRACT COVER case time` | take back any of those |
| `GROUP name object...`, `UNGROUP group` | say which objects are displayed together |

| All staff ask | For |
|-|-|
| `STATUS object-or-group` | what each object has had, and what remains |
| `ROTATE object-or-group` | when it has to leave. It's `none` if it's in storage, or can stay for ten years. An object in a group gets the group's answer |
| `DUE time` | all that has to leave by then, soonest first |
| `FITS object-or-group place from until [stored-from]` | whether an exhibition fits, or else when it would have to close. Objects stay where they are until it opens, or until `stored-from` |
| `HISTORY object from until` | each stay, and its light |
| `LIGHT room from until` | a room's total |
| `PATTERN room` | its lux in each hour of the week, with a `*` on estimates |
| `ROOMS`, `MAXIMUMS room`, `SENSORS room`, `MOVES object`, `COVERS case` | the records, and when each sensor was last heard |

In a reply, `estimated` is the part of `lux-hours` that wasn't measured, and `estimate=yes` says that a forecast rests on some such light.

## What's proved
Each of these is about one function or type. That the requests call them with the right values is only tested.
- An object's moves are in order, with no two in one minute, and it's wherever the latest one put it.
- Reporting or retracting a move changes its place from then until its next move, and at no other time. Cutting a period at its moves leaves no gap or overlap, and gives each piece the right place. The same goes for covers and maximums.
- Given what each sensor in service reported, a room's light is an estimate exactly when one was silent or there's none, and is then no less than the maximum. Finding those readings is only tested.
- Given the light of each minute, the time to leave is the first minute that would overspend. Working out that light, and finding the day to look in, are only tested.
- Given its members' times, a group's time is the earliest.
- A datagram's reading is accepted only after its signature has been verified.

## What's only tested
Totals, rotations and exhibitions are compared with a minute-by-minute model, on random histories. Simulated crashes, power failures, disk faults and races show that confirmed writes are kept, that repeats count once and that a group moves whole. Sign-in, roles, parsing and clock changes have examples. Arithmetic is checked as it runs.

slow/largest.py fills the built server to its quotas, with ten years of daily readings from 199 sensors. There `DUE` takes about 2 seconds with 5,000 objects on display. With 100,000, it takes about 12 seconds, and the server reaches 900 MB.
