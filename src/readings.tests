import ./helpers { Museum }

test "a slot keeps its brightest reading, in whatever order they come" (levels: List<Lux>) {
  var day = DayOfReadings.new()
  for i, lux in levels { day.add(10 + i % 5, lux) }

  for minute in 10..15 { expect day.at(minute) == levels.max() }
  expect day.at(9) is none and day.at(15) is none
}

test "a room's sensors are listed with when they were last heard" {
  var museum =
    Museum(["ROOM east 200", "SENSOR e1 east 2027-01-01", "SENSOR e2 east 2027-01-01 now"])
  museum.hear("e1", "2027-01-31T09:07", 40)
  museum.hear("e1", "2027-01-02T15:00", 40)
  expect museum.send("SENSORS east") == """
    sensor=e1 from=2027-01-01T00:00-05:00 until=none heard=2027-01-31T09:05-05:00
    sensor=e2 from=2027-01-01T00:00-05:00 until=2027-02-01T00:00-05:00 heard=none
    """
}

test "a reading has to come from a sensor that was in service" {
  var museum = Museum(["ROOM east 200", "SENSOR e1 east 2027-01-01 2027-01-10"])
  expect museum.hear("e2", "2027-01-05", 40) fails :missing("sensor", "e2")
  expect museum.hear("e1", each("2026-12-31T23:59", "2027-01-10"), 40) fails :invalid(_)
}

test "a sensor's dates can be corrected, but it can't take its readings to another room" {
  var museum = Museum(["ROOM east 200", "ROOM west 50", "SENSOR e1 east now"])
  museum.run(["SENSOR e1 east 2027-01-01"])
  expect museum.send("SENSOR e1 west now") == "ERR exists: the name e1 is taken"
  expect museum.send("SENSOR e1 east now 2027-01-01").starts_with("ERR invalid: ")
  expect museum.send("SENSORS east")
    == "sensor=e1 from=2027-01-01T00:00-05:00 until=none heard=none"
}
