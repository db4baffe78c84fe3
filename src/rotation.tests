import random
import ./helpers { Museum, field, gallery_with_costume, open_gallery, open_hall }

test "the objects that are due are listed soonest first" {
  var museum = open_gallery(["OBJECT a 200 5", "OBJECT b 100 5", "OBJECT c 201 5"])
  museum.run(["MOVE a east now", "MOVE b east now", "MOVE c east now"])
  expect museum.send("DUE 2027-02-02T14:00") == """
    object=b leave=2027-02-02T12:00-05:00 estimate=no
    object=a leave=2027-02-02T14:00-05:00 estimate=no
    """
  expect museum.send(each("DUE 2027-01-31", "DUE 2037-02-02")).starts_with("ERR invalid: ")
}

test "a group leaves when its most limited member must, whichever name is asked about" {
  var museum = gallery_with_costume()
  expect museum.send(each("ROTATE costume", "ROTATE fan", "DUE 2028-01-01"))
    == "group=costume leave=2027-02-02T12:00-05:00 estimate=no limited-by=gown"
}

test "a tie goes to the member that's listed first, and in DUE to groups and then by name" {
  var museum = open_hall("veil gown shoe fan", ["ROOM annex 50", "GROUP bride veil gown"])
  museum.run(["MOVE bride hall now", "MOVE shoe hall now", "MOVE fan annex now"])
  bride = "group=bride leave=d10 estimate=yes limited-by=veil"
  expect museum.ask("DUE d10")
    == "{bride}\nobject=fan leave=d10 estimate=yes\nobject=shoe leave=d10 estimate=yes"

  lines = museum.ask("FITS bride hall d0 d11").lines()
  expect lines[0] == "fits=no {bride}"
  expect lines[1..].map(line => field(line, "object")) == ["veil", "gown"]
  expect museum.ask("BOOK wedding bride hall d0 d11") == "ERR unfit: fits=no {bride}"
}

test "a near deadline doesn't drop the mark of a member's later estimate" {
  var museum = Museum(["ROOM east 50", "ROOM west 50", "OBJECT gown 1200 1", "OBJECT veil 12000 1"])
  museum.go_to("d4")  // It's a Friday, and west's sensor has been silent on Tuesdays.
  museum.run(["SENSOR e1 east d-25", "SENSOR w1 west d-25"])
  museum.shine("e1", "d-25", "now", 50)
  for day in -25..4 {
    if day.floor_mod(7) != 1 { museum.shine("w1", "d{day}", "d{day + 1}", 50) }
  }

  museum.run(["MOVE gown east now", "MOVE veil west now", "GROUP bride gown veil"])
  expect museum.ask(each("ROTATE bride", "DUE d6", "DUE d11"))
    == "group=bride leave=d5 estimate=yes limited-by=gown"
}

test "an object that can stay for just ten years isn't due at their end" {
  var museum = Museum(["ROOM dim 10", "OBJECT quilt 876600 11", "MOVE quilt dim now"])
  expect museum.send("ROTATE quilt") == "object=quilt leave=none estimate=yes"
  expect museum.send("DUE d0+{horizon}") == ""
}

test "a member in storage doesn't limit the others" {
  var museum = gallery_with_costume()
  museum.run(["MOVE gown storage 2027-01-31T18:00", "RETRACT MOVE gown now"])
  expect museum.send("ROTATE costume")
    == "group=costume leave=2027-02-04T14:00-05:00 estimate=no limited-by=fan"
  museum.run(["RETRACT MOVE fan now"])
  expect museum.send("ROTATE costume") == "group=costume leave=none estimate=no"
}

test "once a group is dissolved, each member has its own time" {
  var museum = gallery_with_costume()
  museum.run(["UNGROUP costume"])
  expect museum.send("ROTATE fan") == "object=fan leave=2027-02-04T14:00-05:00 estimate=no"
}

// This knows nothing of how a forecast is made. Both rooms are measured, but for one day of the
// week in west. Some objects have bookings, which may have opened or have stopped fitting.
test "the time given to DUE chooses among the lines of ROTATE, and changes none" (seed: u64) {
  var rng = random.new(seed)
  var museum = Museum(["ROOM east 50", "ROOM west 50", "SENSOR e1 east d-7", "SENSOR w1 west d-7"])
  silent_day = rng.below(7) - 7
  for day in -7..0 {
    museum.shine("e1", "d{day}", "d{day + 1}", rng.below(50))
    if day != silent_day { museum.shine("w1", "d{day}", "d{day + 1}", 20) }
  }

  places = ["east", "west", "storage"]
  for i in 0..7 {
    museum.run(["OBJECT o{i} 1000000 1", "MOVE o{i} {places[rng.below(3)]} now"])
    for show in 0..rng.below(3) {
      from = 6 * show + rng.below(3)
      museum.run(["BOOK s{show} o{i} {places[rng.below(2)]} d{from} d{from + 1 + rng.below(3)}"])
    }

    museum.run(["ALLOW o{i} {rng.below(6_000)} 1"])
  }

  museum.run(["GROUP trio o0 o1 o2", "GROUP pair o3 o4"])
  due = ["trio", "pair", "o5", "o6"].filter_map(display => {
    line = museum.send("ROTATE {display}")
    leave = field(line, "leave")
    if leave == "none" { none } else { some((museum.minute(leave), line)) }
  })

  for (leave, _) in due {
    for deadline in [max(leave - 1, museum.clock.now), leave, leave + rng.below(minutes.week)] {
      lines = due.sorted().filter(((at, _)) => at <= deadline).map(((_, line)) => line)
      expect museum.send("DUE {museum.clock.format(deadline)}") == lines.join("\n")
    }
  }
}
