import ./helpers { Museum }

const monday_at_ten = 10

// January 18 and 25 are Mondays. The sensor is silent at all other times.
fn gallery_heard_twice() -> Museum {
  var museum = Museum(["ROOM east 200", "SENSOR e1 east 2026-01-01"])
  museum.shine("e1", "2027-01-18T10:00", "2027-01-18T11:00", 40)
  museum.shine("e1", "2027-01-25T10:00", "2027-01-25T11:00", 51)
  museum
}

fn pattern_of(museum: Museum) -> Pattern { learn(museum.state, "east", museum.clock) }

test "an hour is the average of what was measured, rounded up, or else the maximum" {
  var museum = gallery_heard_twice()
  reply = museum.send("PATTERN east")
  expect reply.lines()[0] == "day=mon lux={"200*,".repeat(10)}46{",200*".repeat(13)}"
  expect reply.lines()[6] == "day=sun lux=200*{",200*".repeat(23)}"
}

test "readings from more than four weeks ago are left out" {
  var museum = gallery_heard_twice()
  museum.shine("e1", "2026-12-28T10:00", "2026-12-28T11:00", 190)
  expect pattern_of(museum).hours[monday_at_ten].lux == 46
}

test "the pattern starts afresh when the maximum changes" {
  var museum = gallery_heard_twice()
  museum.run(["MAXIMUM east 300 2027-01-20", "MAXIMUM east 300 2027-01-30"])
  expect pattern_of(museum).hours[monday_at_ten] == Level { lux: 51, is_estimate: false }
  expect pattern_of(museum).hours[0] == Level { lux: 300, is_estimate: true }
}

test "a dead sensor doesn't hide that another measures more than the maximum" {
  var museum = gallery_heard_twice()
  museum.run(["MAXIMUM east 30 2026-01-01", "SENSOR e2 east 2026-01-01"])

  // The four Mondays were charged 30, 30, 40 and 51, but only the last two were seen.
  expect pattern_of(museum).hours[monday_at_ten] == Level { lux: 46, is_estimate: true }
}

test "while one sensor is silent, another can raise a measured hour but not lower it" {
  var museum = gallery_heard_twice()
  museum.run(["SENSOR e2 east 2027-01-20"])
  expect pattern_of(museum).hours[monday_at_ten] == Level { lux: 46, is_estimate: true }

  // Now the Monday on which both were heard is the brighter one.
  museum.run(["SENSOR e2 east 2026-01-01 2027-01-20"])
  expect pattern_of(museum).hours[monday_at_ten] == Level { lux: 51, is_estimate: false }
}

test "the time before a room had sensors counts alike in every hour" {
  var museum = Museum(["ROOM east 100", "SENSOR e1 east 2027-01-18", "SENSOR e2 east 2027-01-18"])
  museum.shine("e1", "2027-01-18", "2027-01-25", 0)
  museum.shine("e1", "2027-01-25", "now", 180)

  // The four weeks were charged 100, 100, 100 and 180. What was seen averages only 90.
  for level in pattern_of(museum).hours { expect level == Level { lux: 120, is_estimate: true } }
}

test "the pattern keeps to local hours after the clocks change" {
  museum = gallery_heard_twice()
  start = museum.clock.parse("2027-03-15T09:45-04:00")
  levels = pattern_of(museum).project(Period(start, start + 80), museum.clock)
  expect levels.map(level => (level.period.length(), Int(level.value.lux)))
    == [(15, 200), (60, 46), (5, 200)]
}
