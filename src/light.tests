import ./helpers { Museum }

const ask_for_an_hour = "LIGHT east 2027-01-05T10:00 2027-01-05T11:00"

// The sensor e1 measures 50 lux for the hour that the tests ask about.
fn lit_gallery() -> Museum {
  var museum = Museum(["ROOM east 200", "SENSOR e1 east 2027-01-01"])
  museum.shine("e1", "2027-01-05T10:00", "2027-01-05T11:00", 50)
  museum
}

test "measured light is charged to the minute, and shown rounded up" {
  var museum = lit_gallery()
  expect museum.send(ask_for_an_hour) == "lux-hours=50 estimated=0 estimated-minutes=0"
  expect museum.send("LIGHT east 2027-01-05T10:03 2027-01-05T10:08")
    == "lux-hours=5 estimated=0 estimated-minutes=0"
}

test "an outage is charged at the maximum, until its readings turn up" {
  var museum = lit_gallery()
  ask = "LIGHT east 2027-01-05T10:00 2027-01-05T12:00"
  expect museum.send(ask) == "lux-hours=250 estimated=200 estimated-minutes=60"
  museum.shine("e1", "2027-01-05T11:00", "2027-01-05T12:00", 30)
  expect museum.send(ask) == "lux-hours=80 estimated=0 estimated-minutes=0"
}

test "the time before a room had sensors is an outage" {
  var museum = lit_gallery()
  expect museum.send("LIGHT east 2026-12-01 2026-12-11")
    == "lux-hours=48000 estimated=48000 estimated-minutes=14400"
}

test "the brightest sensor counts, and a silent one is an outage while it's in service" {
  var museum = lit_gallery()
  museum.run(["SENSOR e2 east 2027-01-05T10:12 2027-01-05T10:42"])
  expect museum.send(ask_for_an_hour) == "lux-hours=125 estimated=100 estimated-minutes=30"
  museum.shine("e2", "2027-01-05T10:12", "2027-01-05T10:42", 70)
  expect museum.send(ask_for_an_hour) == "lux-hours=60 estimated=0 estimated-minutes=0"
}

test "readings outside a sensor's corrected dates are disregarded, but not lost" {
  var museum = lit_gallery()
  museum.run(["SENSOR e1 east 2027-01-01 2027-01-05T10:30"])
  expect museum.send(ask_for_an_hour) == "lux-hours=125 estimated=100 estimated-minutes=30"
  museum.run(["SENSOR e1 east 2027-01-01"])
  expect museum.send(ask_for_an_hour) == "lux-hours=50 estimated=0 estimated-minutes=0"
}

test "a retired sensor can't go back into service, and keeps its readings" {
  var museum = Museum(["ROOM west 20", "SENSOR w1 west 2026-12-01 2026-12-02"])
  museum.shine("w1", "2026-12-01", "2026-12-02", 500)
  refusal = museum.send("SENSOR w1 west {each("2026-12-20", "2026-12-02", "2026-12-20 now")}")
  expect museum.send("LIGHT west 2026-12-01 2026-12-02")
    == "lux-hours=12000 estimated=0 estimated-minutes=0"
  expect refusal == "ERR conflict: w1 was retired, so it needs a new name to go back into service"
  expect museum.send("SENSOR w1 west 2026-12-01") == ""
}

test "a sensor that was retired as it was installed can be sent twice" {
  var museum = Museum(["ROOM west 20"])
  for _ in 0..2 {
    expect museum.send("SENSOR w2 west 2026-12-05 2026-12-05") == ""
  }
}

test "a bad reading counts until its whole five minutes are outside the sensor's dates" {
  var museum = lit_gallery()
  museum.hear("e1", "2027-01-05T10:34", 6_050)
  museum.run(["SENSOR e1 east 2027-01-01 2027-01-05T10:34"])
  expect museum.send(ask_for_an_hour) == "lux-hours=515 estimated=87 estimated-minutes=26"
  museum.run(["SENSOR e1 east 2027-01-01 2027-01-05T10:30"])
  expect museum.send(ask_for_an_hour) == "lux-hours=125 estimated=100 estimated-minutes=30"
}

test "an outage is charged at the maximum that was declared for that time" {
  var museum = Museum(["ROOM east 200", "MAXIMUM east 100 2027-01-05T10:30"])
  expect museum.send(ask_for_an_hour) == "lux-hours=150 estimated=150 estimated-minutes=60"
  expect museum.send("ROOMS") == "room=east maximum=100"
  expect museum.send("MAXIMUMS east")
    == "at=none maximum=200\nat=2027-01-05T10:30-05:00 maximum=100"
  museum.run(["RETRACT MAXIMUM east 2027-01-05T10:30"])
  expect museum.send(ask_for_an_hour) == "lux-hours=200 estimated=200 estimated-minutes=60"
}

test "a room's maximums begin with the one that it was added with" {
  var museum = Museum(["ROOM west 20"])
  expect museum.send("MAXIMUMS west") == "at=none maximum=20"
  museum.run(["MAXIMUM west 80 2026-12-10"])
  expect museum.send("MAXIMUMS west") == "at=none maximum=20\nat=2026-12-10T00:00-05:00 maximum=80"
}

test "an unknown room and a backward period are refused" {
  var museum = lit_gallery()
  expect museum.send("LIGHT north now now") == "ERR missing: there's no room called north"
  expect museum.send("LIGHT east now 2027-01-01").starts_with("ERR invalid: ")
}
