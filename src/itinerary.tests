import ./helpers { Museum }

// East gives 1,200 lux-hours a day. West has no sensor, so it's charged 2,400.
fn quilt_never_shown() -> Museum {
  var museum = Museum([
    "ROOM east 200",
    "ROOM west 100",
    "CASE drawer east",
    "SENSOR e1 east 2027-01-01",
    "OBJECT quilt 50000 5",
  ])
  museum.shine("e1", "2027-01-01", "now", 50)
  museum
}

test "a backdated move recalculates the time until the next move, and no other" {
  var museum = quilt_never_shown()
  museum.run(["MOVE quilt east 2027-01-01", "MOVE quilt drawer 2027-01-21"])
  unaffected = each("HISTORY quilt 2026-01-01 2027-01-11", "HISTORY quilt 2027-01-21 now")
  before = museum.send(unaffected)
  expect before.starts_with("from=")

  affected = "object=quilt from=2027-01-11T00:00-05:00 until=2027-01-21T00:00-05:00"
  expect museum.send("MOVE quilt west 2027-01-11")
    == "{affected} was=12000 lux-hours=24000 estimated=24000 estimated-minutes=14400"
  expect museum.send(unaffected) == before
  expect museum.send("RETRACT MOVE quilt 2027-01-11")
    == "{affected} was=24000 lux-hours=12000 estimated=0 estimated-minutes=0"
}

test "a cover shades an object only while it's in that case" {
  var museum = quilt_never_shown()
  museum.run([
    "MOVE quilt drawer 2027-01-02",
    "MOVE quilt east 2027-01-05",
    "COVER drawer 2027-01-03",
  ])
  expect museum.send("HISTORY quilt 2027-01-01 2027-01-07") == """
    from=2027-01-01T00:00-05:00 until=2027-01-02T00:00-05:00 place=storage lit=no lux-hours=0 estimated=0 estimated-minutes=0
    from=2027-01-02T00:00-05:00 until=2027-01-03T00:00-05:00 place=drawer lit=yes lux-hours=1200 estimated=0 estimated-minutes=0
    from=2027-01-03T00:00-05:00 until=2027-01-05T00:00-05:00 place=drawer lit=no lux-hours=0 estimated=0 estimated-minutes=0
    from=2027-01-05T00:00-05:00 until=2027-01-07T00:00-05:00 place=east lit=yes lux-hours=2400 estimated=0 estimated-minutes=0
    """
}
