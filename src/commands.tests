import ./helpers { Museum, open_hall }

fn quilt_in_east() -> Museum {
  Museum(["ROOM east 200", "ROOM west 50", "OBJECT quilt 50000 5", "MOVE quilt east 2027-01-01"])
}

test "a backdated move affects the time until the next move" {
  var museum = quilt_in_east()
  museum.run(["MOVE quilt storage 2027-01-21"])
  expect museum.send("MOVE quilt west 2027-01-11")
    == "object=quilt from=2027-01-11T00:00-05:00 until=2027-01-21T00:00-05:00"
      + " was=48000 lux-hours=12000 estimated=12000 estimated-minutes=14400"
  expect museum.send("MOVES quilt") == """
    at=2027-01-01T00:00-05:00 place=east
    at=2027-01-11T00:00-05:00 place=west
    at=2027-01-21T00:00-05:00 place=storage
    """
}

test "a move can be sent twice, but not contradicted until it's retracted" {
  var museum = quilt_in_east()
  museum.run(["MOVE quilt east 2027-01-01"])
  expect museum.send("MOVE quilt west 2027-01-01")
    == "ERR conflict: quilt has another report for that minute, so retract it"
  expect museum.send("MOVES quilt") == "at=2027-01-01T00:00-05:00 place=east"

  museum.run(["RETRACT MOVE quilt 2027-01-01", "MOVE quilt west 2027-01-01"])
  expect museum.send("MOVES quilt") == "at=2027-01-01T00:00-05:00 place=west"
}

test "a move has to be of a known object to a known place, and to have happened" {
  var museum = quilt_in_east()
  expect museum.send("MOVE shawl east now")
    == "ERR missing: there's no object or group called shawl"
  expect museum.send("MOVE quilt north now") == "ERR missing: there's no place called north"
  expect museum.send("MOVE quilt west 2027-02-01T00:01").starts_with("ERR invalid: ")
  expect museum.send("RETRACT MOVE quilt 2027-01-02")
    == "ERR missing: quilt has no report for that minute"
}

test "a name can't be used twice" {
  var museum = quilt_in_east()
  expect museum.send(each("ROOM storage 50", "ROOM east 50", "OBJECT quilt 50000 5"))
    .starts_with("ERR exists: ")
}

test "a case stands in a room, and has a name that no other place has" {
  var museum = quilt_in_east()
  museum.run(["CASE drawer east", "MOVE quilt drawer now"])
  expect museum.send(each("CASE west east", "ROOM drawer 50")).starts_with("ERR exists: ")
  expect museum.send("CASE box drawer") == "ERR missing: there's no room called drawer"
}

test "a case's coverings can be reported in any order, and corrected" {
  var museum = Museum(["ROOM east 200", "CASE drawer east"])
  museum.run(["UNCOVER drawer 2027-01-09", "COVER drawer 2027-01-02", "COVER drawer 2027-01-20"])
  expect museum.send("COVER drawer 2027-01-09")
    == "ERR conflict: drawer has another report for that minute, so retract it"

  museum.run(["RETRACT COVER drawer 2027-01-20"])
  expect museum.send("COVERS drawer") == """
    at=2027-01-02T00:00-05:00 covered=yes
    at=2027-01-09T00:00-05:00 covered=no
    """
}

test "a group has a name of its own, and members that are in no other" {
  var museum = quilt_in_east()
  museum.run(["OBJECT sham 100 5", "GROUP bed quilt quilt"])
  expect museum.send("STATUS bed").starts_with("object=quilt ")
  expect museum.send("STATUS bed") == museum.send("STATUS quilt")
  expect museum.send(each("GROUP quilt sham", "GROUP bed sham", "OBJECT bed 1 1"))
    .starts_with("ERR exists: ")
  expect museum.send("GROUP cot sham quilt") == "ERR conflict: quilt is already in the group bed"
  expect museum.send("GROUP cot sham bed") == "ERR missing: there's no object called bed"
  expect museum.send("GROUP cot").starts_with("ERR usage: ")
  expect museum.send("UNGROUP quilt") == "ERR missing: there's no group called quilt"
}

test "a report about an unknown room or case is refused" {
  var museum = quilt_in_east()
  expect museum.send(each("MAXIMUM north 9 now", "RETRACT MAXIMUM north now", "MAXIMUMS north"))
    == "ERR missing: there's no room called north"
  expect museum.send(each("COVER east now", "RETRACT COVER east now", "COVERS east"))
    == "ERR missing: there's no case called east"
}

test "a name is up to 64 ASCII letters, digits, dots, dashes and underscores" {
  var museum = quilt_in_east()
  for name in ["Quilt", "1987.12-3_a", "x".repeat(64)] { museum.run(["OBJECT {name} 1 1"]) }
  for name in ["x".repeat(65), "métis", "a=b"] {
    expect museum.send("OBJECT {name} 1 1").starts_with("ERR invalid: ")
  }
}

test "a group's backdated move reaches a member that joined later, which can retract it alone" {
  var museum = open_hall("hat shoe", ["MOVE hat hall d-9", "GROUP pair hat shoe"])
  expect museum.ask("MOVE pair storage d-8") == """
    object=hat from=d-8 until=d0 was=9600 lux-hours=0 estimated=0 estimated-minutes=0
    object=shoe from=d-8 until=d0 was=0 lux-hours=0 estimated=0 estimated-minutes=0
    """
  expect museum.ask("STATUS hat").contains(" remaining=10800 lux-hours=1200 ")
  expect museum.ask("RETRACT MOVE hat d-8")
    == "object=hat from=d-8 until=d0 was=0 lux-hours=9600 estimated=9600 estimated-minutes=11520"
  expect museum.ask("MOVES shoe") == "at=d-8 place=storage"
}

test "a group's move can be retracted only if all of its members made it" {
  var museum = open_hall("hat shoe", ["ROOM annex 50"])
  museum.run(["MOVE hat hall d-9", "MOVE shoe annex d-9", "GROUP pair hat shoe"])
  expect museum.ask("RETRACT MOVE pair d-9")
    == "ERR conflict: the members of pair moved to different places in that minute"
  expect museum.ask("STATUS pair").count(" lux-hours=10800 ") == 2

  museum.run(["RETRACT MOVE shoe d-9"])
  expect museum.ask("RETRACT MOVE pair d-9") == "ERR missing: shoe has no report for that minute"

  museum.run(["MOVE shoe hall d-9", "RETRACT MOVE pair d-9"])
  expect museum.ask("STATUS pair").count(" place=storage ") == 2
  expect museum.ask("STATUS pair").count(" lux-hours=0 ") == 2
}

// A member's move for that minute is to one of these places, or else it has none.
test "a group's retraction takes back one move that all of its members share, or nothing" {
  var museum = Museum(["ROOM hall 50", "CASE box hall"])
  places = List.filled_by(3, _ => each("", "storage", "hall", "box"))
  for i, place in places {
    museum.run(["OBJECT o{i} 1 1", "MOVE o{i} hall d-20"])
    if place != "" { museum.run(["MOVE o{i} {place} d-9"]) }
  }

  museum.run(["GROUP trio o0 o1 o2"])
  before = List.filled_by(3, i => museum.ask("MOVES o{i}"))
  reply = museum.ask("RETRACT MOVE trio d-9")
  expect reply.starts_with("ERR missing") == places.has("")
  expect reply.starts_with("ERR conflict") == (not places.has("") and Set.of(places).size > 1)
  for i, moves in before {
    expect museum.ask("MOVES o{i}")
      == if reply.starts_with("ERR") { moves } else { moves.lines()[0] }
  }
}
