import zone { Zone }
import ./helpers { Museum }

const monday_at_ten = 10

// January 18 and 25 are Mondays. The sensor is silent at all other times.
fn gallery_heard_twice() -> Museum {
  var museum = Museum(["ROOM east 200", "SENSOR e1 east 2027-01-18"])
  museum.shine("e1", "2027-01-18T10:00", "2027-01-18T11:00", 40)
  museum.shine("e1", "2027-01-25T10:00", "2027-01-25T11:00", 51)
  museum
}

fn pattern_of(museum: Museum) -> Pattern { learn(museum.state, "east", museum.clock) }

test "an hour is the average of what was measured, rounded up, or else the maximum" {
  var museum = gallery_heard_twice()
  reply = museum.send("PATTERN east")
  expect reply.lines()[0] == "day=mon lux={"200*,".repeat(10)}46{",200*".repeat(13)}"
  expect reply.lines()[6] == "day=sun lux=200*{",200*".repeat(23)}"
}

test "readings from more than four weeks ago are left out" {
  var museum = gallery_heard_twice()
  museum.run(["SENSOR e0 east 2026-01-01 2027-01-01"])
  museum.shine("e0", "2026-12-28T10:00", "2026-12-28T11:00", 190)
  expect pattern_of(museum).hours[monday_at_ten].lux == 46
}

test "the pattern starts afresh when the maximum changes" {
  var museum = gallery_heard_twice()
  museum.run(["MAXIMUM east 300 2027-01-20", "MAXIMUM east 300 2027-01-30"])
  expect pattern_of(museum).hours[monday_at_ten] == Level { lux: 51, is_estimate: false }
  expect pattern_of(museum).hours[0] == Level { lux: 300, is_estimate: true }
}

test "a dead sensor doesn't hide that another measures more than the maximum" {
  var museum = gallery_heard_twice()
  museum.run(["MAXIMUM east 30 2026-01-01", "SENSOR e2 east 2026-01-01"])

  // The four Mondays were charged 30, 30, 40 and 51, but only the last two were seen.
  expect pattern_of(museum).hours[monday_at_ten] == Level { lux: 46, is_estimate: true }
}

test "while one sensor is silent, another can raise a measured hour but not lower it" {
  var museum = gallery_heard_twice()
  museum.run(["SENSOR e2 east 2027-01-25T10:30"])
  expect pattern_of(museum).hours[monday_at_ten] == Level { lux: 46, is_estimate: true }

  // Now the silent half hour is on the dimmer Monday.
  museum.run(["SENSOR e2 east 2027-01-18 2027-01-18T10:30"])
  expect pattern_of(museum).hours[monday_at_ten] == Level { lux: 48, is_estimate: false }
}

test "the time before a room had sensors dilutes no hour of an outage" {
  var museum = Museum(["ROOM east 100", "SENSOR e1 east 2027-01-18", "SENSOR e2 east 2027-01-18"])
  museum.shine("e1", "2027-01-18", "2027-01-25", 0)
  museum.shine("e1", "2027-01-25", "now", 180)

  // The two weeks with sensors were charged 100 and 180. What was seen averages only 90.
  for level in pattern_of(museum).hours { expect level == Level { lux: 140, is_estimate: true } }
}

test "the pattern keeps to local hours after the clocks change" {
  museum = gallery_heard_twice()
  start = museum.clock.parse("2027-03-15T09:45-04:00")
  levels = pattern_of(museum).project(Period(start, start + 80), museum.clock)
  expect levels.map(level => (level.period.length(), Int(level.value.lux)))
    == [(15, 200), (60, 46), (5, 200)]
}

// ## Outages that go on

// For 29 days, the only sensor has sent 20 lux in the first `heard` of every `cycle` five minutes.
// The quilt has just gone up, and the clocks don't change.
fn gallery_heard(heard: Int, cycle: Int) -> Museum {
  var museum = Museum(["ROOM east 200", "SENSOR e1 east 2027-01-03", "OBJECT quilt 48000 5"])
  museum.clock.zone = Zone.new_utc()
  museum.run(["MOVE quilt east now"])
  for slot in 0..29 * 288 {
    if slot % cycle < heard { museum.hear("e1", "d-29+{slot * 5}", 20) }
  }

  museum
}

fn Museum.expect_every_hour(edit self, level: Str) {
  hours = "{level}{",{level}".repeat(23)}"
  expect @send("PATTERN east").lines().count(line => line.ends_with(" lux={hours}")) == 7
}

test "a room whose sensor was retired is forecast at its maximum, until it has another" {
  var museum = gallery_heard(1, cycle: 1)
  museum.run(["SENSOR e1 east 2027-01-03 {each("d-7", "d0")}"])
  expect museum.ask("ROTATE quilt") == "object=quilt leave=d10 estimate=yes"
  museum.expect_every_hour("200*")

  museum.run(["SENSOR e2 east now"])
  expect museum.ask("ROTATE quilt") == "object=quilt leave=d100 estimate=no"
  museum.expect_every_hour("20")
}

test "a room whose sensor reports only hourly is forecast as it's charged" {
  var museum = gallery_heard(1, cycle: 12)
  expect museum.ask("ROTATE quilt") == "object=quilt leave=d10+1167 estimate=yes"
  museum.expect_every_hour("185*")
}

test "an outage is expected to go on if it took half of the time" {
  (heard, cycle, level) = each((1, 2, "110*"), (2, 3, "20"))
  var museum = gallery_heard(heard, cycle)
  museum.expect_every_hour(level)
}

test "a day's outage last week is expected to be mended" {
  var museum = gallery_heard(24 * 288, cycle: 25 * 288)
  museum.expect_every_hour("20")
}

test "an outage that took a minute less than half of the time is expected to be mended" {
  var museum = gallery_heard_twice()
  museum.run(["SENSOR e1 east 2027-01-04T10:01"])
  expect pattern_of(museum).hours[monday_at_ten] == Level { lux: 46, is_estimate: false }

  // The four Mondays were charged 200, 200, 40 and 51.
  museum.run(["SENSOR e1 east 2026-01-01"])
  expect pattern_of(museum).hours[monday_at_ten] == Level { lux: 123, is_estimate: true }
}

test "an outage that goes on doesn't lower an hour that was measured above the maximum" {
  var museum = gallery_heard_twice()
  museum.run(["MAXIMUM east 30 2026-01-01"])
  museum.run([each("SENSOR e1 east 2026-01-01", "SENSOR e1 east 2027-01-18 now")])
  expect pattern_of(museum).hours[monday_at_ten] == Level { lux: 46, is_estimate: true }
}

// ## Rooms that have been dark

// The only sensor has read 0 for 29 days.
fn dark_room(maximum: Lux) -> Museum {
  var museum = Museum(["ROOM east {maximum}", "SENSOR e1 east d-29", "OBJECT silk 12000 1"])
  museum.shine("e1", "d-29", "now", 0)
  museum
}

test "a room that's dark for a refit is forecast at its maximum, and charged nothing" {
  var museum = dark_room(maximum: 200)
  expect museum.ask("FITS silk east d30 d330").lines()[0]
    == "fits=no object=silk leave=d32+720 estimate=yes"
  museum.expect_every_hour("200*")
  expect museum.ask("LIGHT east d-2 d-1") == "lux-hours=0 estimated=0 estimated-minutes=0"
  expect museum.ask("BOOK long silk east d30 d330").starts_with("ERR unfit")
  expect museum.ask("BOOK short silk east d30 d32") == ""
  expect museum.ask("BOOKINGS")
    .ends_with(" fits=yes lux-hours=9600 estimated=9600 estimated-minutes=2880")
}

test "any light at all is taken as a room's pattern, until its maximum changes" {
  var museum = dark_room(maximum: 200)
  museum.hear("e1", "d-3", 12)
  friday_at_midnight = 4 * 24
  for i, level in pattern_of(museum).hours {
    expect level == Level { lux: if i == friday_at_midnight { 1 } else { 0 }, is_estimate: false }
  }

  museum.run(["MAXIMUM east 150 d-2"])
  museum.expect_every_hour("150*")
}

test "a room that's declared to be dark is measured as dark" {
  var museum = dark_room(maximum: 0)
  museum.expect_every_hour("0")
}

test "a booking in a dark room stops fitting for as long as the room may be lit" {
  var museum = dark_room(maximum: 0)
  museum.run(["BOOK long silk east d30 d330"])
  in_the_dark = museum.ask("BOOKINGS")
  expect in_the_dark.ends_with(" fits=yes lux-hours=0 estimated=0 estimated-minutes=0")

  museum.run(["MAXIMUM east 50 d0"])
  expect museum.ask("BOOKINGS")
    .ends_with(" fits=no lux-hours=360000 estimated=360000 estimated-minutes=432000")
  museum.run(["RETRACT MAXIMUM east d0"])
  expect museum.ask("BOOKINGS") == in_the_dark
}
