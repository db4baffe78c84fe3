import random
import ./helpers { Museum, field, number, open_gallery, open_hall }

test "an object leaves in the minute that its allowance runs out" {
  var museum = open_gallery(["OBJECT quilt 3225 5", "MOVE quilt east 2027-01-25"])

  // Last week took 2,400 lux-hours, and Tuesday and Wednesday take 800.
  expect museum.send("ROTATE quilt") == "object=quilt leave=2027-02-04T10:30-05:00 estimate=no"
}

test "a cover isn't expected to stay on" {
  var museum = open_gallery([
    "OBJECT quilt 100 5",
    "CASE drawer east",
    "COVER drawer 2027-01-01",
    "MOVE quilt drawer 2027-01-25",
  ])
  expect museum.send("ROTATE quilt") == "object=quilt leave=2027-02-02T12:00-05:00 estimate=no"
}

test "an object that has had too much leaves now, unless it's in storage" {
  var museum = open_gallery(["OBJECT quilt 2399 5", "MOVE quilt east 2027-01-25"])
  expect museum.send(each("ROTATE quilt", "DUE now"))
    == "object=quilt leave=2027-02-01T00:00-05:00 estimate=no"

  museum.run(["MOVE quilt storage now"])
  expect museum.send("ROTATE quilt") == "object=quilt leave=none estimate=no"
  expect museum.send("DUE now") == ""
}

test "an object can stay if its light expires as fast as it's added" {
  // A year at 10 lux is 87,660 lux-hours.
  var museum = Museum(["ROOM dim 10", "OBJECT quilt 87660 1", "MOVE quilt dim now"])
  expect museum.send("ROTATE quilt") == "object=quilt leave=none estimate=yes"
  museum.run(["ALLOW quilt 87659 1"])
  expect museum.send("ROTATE quilt") == "object=quilt leave=2028-02-01T05:54-05:00 estimate=yes"
}

test "light that expires while an object is on display lets it stay longer" {
  var museum = Museum([
    "ROOM dim 10",
    "OBJECT quilt 24000 1",
    "MOVE quilt dim 2026-02-05",
    "MOVE quilt storage 2026-02-15",
    "MOVE quilt dim now",
  ])

  // It has the whole 100 days, and not 90. The clocks go forward in that time.
  expect museum.send("ROTATE quilt") == "object=quilt leave=2027-05-12T01:00-04:00 estimate=yes"
}

test "a past outage marks the forecast as an estimate" {
  var museum = open_gallery([
    "OBJECT quilt 300 5",
    "MOVE quilt east 2026-06-01T10:00",
    "MOVE quilt storage 2026-06-01T11:00",
    "MOVE quilt east now",
  ])
  expect museum.send("ROTATE quilt") == "object=quilt leave=2027-02-02T12:00-05:00 estimate=yes"
}

test "an outage marks the forecast even if it's charged nothing" {
  var museum = Museum(["ROOM vault 0", "OBJECT quilt 100 5", "MOVE quilt vault now"])
  expect museum.send("ROTATE quilt") == "object=quilt leave=none estimate=yes"
}

test "an hour that wasn't measured marks the forecast only if the object would reach it" {
  var museum = Museum(["ROOM east 60", "SENSOR e1 east 2027-01-25", "OBJECT quilt 59 5"])
  museum.shine("e1", "2027-01-25T00:00", "2027-01-25T01:00", 60)
  museum.run(["MOVE quilt east now"])
  expect museum.send("ROTATE quilt") == "object=quilt leave=2027-02-01T00:59-05:00 estimate=no"
  museum.run(["ALLOW quilt 60 5"])
  expect museum.send("ROTATE quilt") == "object=quilt leave=2027-02-01T01:00-05:00 estimate=yes"
}

test "the objects that are due are listed soonest first" {
  var museum = open_gallery(["OBJECT a 200 5", "OBJECT b 100 5", "OBJECT c 201 5"])
  museum.run(["MOVE a east now", "MOVE b east now", "MOVE c east now"])
  expect museum.send("DUE 2027-02-02T14:00") == """
    object=b leave=2027-02-02T12:00-05:00 estimate=no
    object=a leave=2027-02-02T14:00-05:00 estimate=no
    """
  expect museum.send(each("DUE 2027-01-31", "DUE 2037-02-02")).starts_with("ERR invalid: ")
}

// The gown has the larger allowance, but last week left it only 100 lux-hours.
fn gallery_with_costume() -> Museum {
  open_gallery([
    "OBJECT fan 1000 5",
    "OBJECT gown 2500 5",
    "MOVE gown east 2027-01-25",
    "GROUP costume fan gown",
    "MOVE costume east now",
  ])
}

test "a group leaves when its most limited member must, whichever name is asked about" {
  var museum = gallery_with_costume()
  expect museum.send(each("ROTATE costume", "ROTATE fan", "DUE 2028-01-01"))
    == "group=costume leave=2027-02-02T12:00-05:00 estimate=no limited-by=gown"
}

test "a tie goes to the member that's listed first, and in DUE to groups and then by name" {
  var museum = open_hall("veil gown shoe fan", ["ROOM annex 50", "GROUP bride veil gown"])
  museum.run(["MOVE bride hall now", "MOVE shoe hall now", "MOVE fan annex now"])
  bride = "group=bride leave=d10 estimate=yes limited-by=veil"
  expect museum.ask("DUE d10")
    == "{bride}\nobject=fan leave=d10 estimate=yes\nobject=shoe leave=d10 estimate=yes"

  lines = museum.ask("FITS bride hall d0 d11").lines()
  expect lines[0] == "fits=no {bride}"
  expect lines[1..].map(line => field(line, "object")) == ["veil", "gown"]
  expect museum.ask("BOOK wedding bride hall d0 d11") == "ERR unfit: fits=no {bride}"
}

test "a near deadline doesn't drop the mark of a member's later estimate" {
  var museum = Museum(["ROOM east 50", "ROOM west 50", "OBJECT gown 1200 1", "OBJECT veil 12000 1"])
  museum.go_to("d4")  // It's a Friday, and west's sensor has been silent on Tuesdays.
  museum.run(["SENSOR e1 east d-25", "SENSOR w1 west d-25"])
  museum.shine("e1", "d-25", "now", 50)
  for day in -25..4 {
    if day.floor_mod(7) != 1 { museum.shine("w1", "d{day}", "d{day + 1}", 50) }
  }

  museum.run(["MOVE gown east now", "MOVE veil west now", "GROUP bride gown veil"])
  expect museum.ask(each("ROTATE bride", "DUE d6", "DUE d11"))
    == "group=bride leave=d5 estimate=yes limited-by=gown"
}

test "an object that can stay for just ten years isn't due at their end" {
  var museum = Museum(["ROOM dim 10", "OBJECT quilt 876600 11", "MOVE quilt dim now"])
  expect museum.send("ROTATE quilt") == "object=quilt leave=none estimate=yes"
  expect museum.send("DUE d0+{horizon}") == ""
}

test "a member in storage doesn't limit the others" {
  var museum = gallery_with_costume()
  museum.run(["MOVE gown storage 2027-01-31T18:00", "RETRACT MOVE gown now"])
  expect museum.send("ROTATE costume")
    == "group=costume leave=2027-02-04T14:00-05:00 estimate=no limited-by=fan"
  museum.run(["RETRACT MOVE fan now"])
  expect museum.send("ROTATE costume") == "group=costume leave=none estimate=no"
}

test "once a group is dissolved, each member has its own time" {
  var museum = gallery_with_costume()
  museum.run(["UNGROUP costume"])
  expect museum.send("ROTATE fan") == "object=fan leave=2027-02-04T14:00-05:00 estimate=no"
}

test "an exhibition fits if it needs no more than remains" {
  var museum = open_gallery(["OBJECT quilt 4800 5"])
  expect museum.send("FITS quilt east 2027-03-08 2027-03-22") == """
    fits=yes object=quilt leave=none estimate=no
    object=quilt available=4800 lux-hours=4800 estimated=0 estimated-minutes=0
    """

  museum.run(["ALLOW quilt 4799 5"])
  expect museum.send("FITS quilt east 2027-03-08 2027-03-22") == """
    fits=no object=quilt leave=2027-03-21T17:58-04:00 estimate=no
    object=quilt available=4799 lux-hours=4800 estimated=0 estimated-minutes=0
    """
}

test "a group is taken to stay on display until the exhibition, unless it's to be stored" {
  var museum = gallery_with_costume()
  ask = "FITS costume east 2027-02-03T10:00 2027-02-03T12:00"
  expect museum.send(ask) == """
    fits=no group=costume leave=2027-02-02T12:00-05:00 estimate=no limited-by=gown
    object=fan available=600 lux-hours=100 estimated=0 estimated-minutes=0
    object=gown available=-300 lux-hours=100 estimated=0 estimated-minutes=0
    """
  expect museum.send("{ask} now").starts_with("fits=yes group=costume leave=none estimate=no\n")
}

test "an exhibition is judged by the light that one sensor measured while another was silent" {
  var museum = Museum(["ROOM east 200", "SENSOR e1 east 2027-01-04", "SENSOR e2 east 2027-01-04"])
  museum.run(["OBJECT quilt 50000 5"])
  for sensor in ["e1", "e2"] { museum.shine(sensor, "2027-01-04", "2027-01-11", 20) }
  museum.shine("e2", "2027-01-11", "now", 500)

  // The four weeks averaged 380 lux, and the allowance is 131 hours and 34 minutes of that.
  expect museum.send("FITS quilt east 2027-02-01 2027-03-01") == """
    fits=no object=quilt leave=2027-02-06T11:34-05:00 estimate=yes
    object=quilt available=50000 lux-hours=255360 estimated=255360 estimated-minutes=40320
    """
}

// This knows nothing of how outages are treated. In each week, each sensor is heard for all of one
// hour, some of it or none of it.
test "whichever sensors were silent, a forecast has at least the light that was seen" (seed: u64) {
  var rng = random.new(seed)
  var museum = Museum(["ROOM east {rng.below(300)}", "OBJECT quilt 0 1"])
  sensors: List<Name> = List.filled_by(1 + rng.below(3), i => "e{i}")
  first_week = rng.below(4)
  mondays = ["2027-01-04", "2027-01-11", "2027-01-18", "2027-01-25"]
  for sensor in sensors { museum.run(["SENSOR {sensor} east {mondays[first_week]}"]) }

  var brightest = Map<Text, Int>()
  for monday in mondays[first_week..] {
    for sensor in sensors {
      (silence, usual_lux) = (rng.below(3), rng.below(500))
      for minute in 0..60 by 5 {
        if rng.below(2) < silence { continue }
        (time, lux) = ("{monday}T10:{minute.zero_pad(2)}", usual_lux + rng.below(50))
        museum.hear(sensor, time, lux)
        brightest[time] = max(brightest.get(time) else 0, lux)
      }
    }
  }

  // If its allowance is less than the average that was seen, the quilt can't stay for that hour.
  seen = brightest.values().sum()
  if seen == 0 { return }
  museum.run(["ALLOW quilt {(seen - 1) / brightest.size} 1"])
  expect museum.send("FITS quilt east 2027-02-01T10:00 2027-02-01T11:00").starts_with("fits=no")
}

// Each sensor has a habit, which is what it sends from 10:00 to 11:00 on Mondays. They all keep it
// up for another week, or else they've all been retired.
test "if an outage goes on, its forecast has at least the light that's then charged" (seed: u64) {
  var rng = random.new(seed)
  var museum = Museum(["ROOM east {1 + rng.below(300)}", "OBJECT quilt 0 1"])
  weeks = ["2027-01-04", "2027-01-11", "2027-01-18", "2027-01-25"]
  mondays = weeks[rng.below(4)..]
  retired = if rng.below(3) == 0 { "d{-rng.below(6)}" } else { "" }

  var habits = List<(Name, Text, Int)>()
  for i in 0..1 + rng.below(3) {
    museum.run(["SENSOR e{i} east {mondays[0]} {retired}"])
    (silence, usual_lux) = (rng.below(12), rng.below(400))
    for minute in 0..60 by 5 {
      if rng.below(12) < silence { continue }
      habits.push(("e{i}", "10:{minute.zero_pad(2)}", usual_lux + rng.below(50)))
    }
  }

  for (sensor, time, lux) in habits {
    for monday in mondays { museum.hear(sensor, "{monday}T{time}", lux) }
  }

  var later = copy museum
  later.go_to("d1")
  if retired.is_empty() {
    for (sensor, time, lux) in habits { later.hear(sensor, "2027-02-01T{time}", lux) }
  }

  hour = "2027-02-01T10:00 2027-02-01T11:00"
  charges = later.send("LIGHT east {hour}")
  if number(charges, "estimated-minutes") < 30 { return }

  museum.run(["ALLOW quilt {number(charges, "lux-hours") - 1} 1"])
  verdict = museum.send("FITS quilt east {hour}")
  expect verdict.starts_with("fits=no") and verdict.contains(" estimate=yes")
}

test "an exhibition can use what will have expired by then" {
  var museum =
    open_gallery(["OBJECT quilt 2400 1", "MOVE quilt east 2027-01-25", "MOVE quilt storage now"])
  expect museum.send("FITS quilt east 2028-01-10 2028-01-17").starts_with("fits=no")
  expect museum.send("FITS quilt east 2028-02-07 2028-02-14").starts_with("fits=yes")
}

// The silk has just gone up, and the lace has had twice its allowance.
fn silk_up_and_lace_resting() -> Museum {
  open_hall("silk lace", ["MOVE lace hall d-30", "MOVE lace storage d-10", "MOVE silk hall now"])
}

test "a plan doesn't fit if the object overspends before it's stored" {
  var museum = silk_up_and_lace_resting()
  ask = "FITS silk hall d730 d735"
  expect museum.send("{ask} d10").starts_with("fits=yes")

  too_late = each("d100", "d10+1")
  expect museum.ask("{ask} {too_late}") == """
    fits=no object=silk leave=d10 estimate=yes
    object=silk available=12000 lux-hours=6000 estimated=6000 estimated-minutes=7200
    """
}

test "an object that stays up until the opening may have to leave before it" {
  var museum = silk_up_and_lace_resting()
  expect museum.ask("FITS silk hall d30 d35") == """
    fits=no object=silk leave=d10 estimate=yes
    object=silk available=-24000 lux-hours=6000 estimated=6000 estimated-minutes=7200
    """
}

test "a minute in storage never fails a plan" {
  var museum = silk_up_and_lace_resting()
  expect museum.send("FITS lace hall d730 d735").starts_with("fits=yes")
  expect museum.send("FITS lace storage d1 d2") == """
    fits=yes object=lace leave=none estimate=no
    object=lace available=-12000 lux-hours=0 estimated=0 estimated-minutes=0
    """
}

test "a group's plan fails when its earliest member's does, even before the opening" {
  var museum = silk_up_and_lace_resting()
  museum.run(["GROUP pair lace silk"])
  reply = museum.ask("FITS pair hall d730 d735 d100")
  expect reply.lines()[0] == "fits=no group=pair leave=d10 estimate=yes limited-by=silk"
}

test "estimated light marks a plan only if it still counts in a minute out of storage" {
  var museum = open_gallery(["ROOM hall 50", "OBJECT quilt 9000 1"])
  museum.run(["MOVE quilt hall 2027-01-30", "MOVE quilt east 2027-01-31"])
  ask = "FITS quilt east 2029-01-01 2029-01-08"
  expect museum.send("{ask} now").lines()[0] == "fits=yes object=quilt leave=none estimate=no"
  expect museum.send("{ask} 2027-02-01T00:01").lines()[0]
    == "fits=yes object=quilt leave=none estimate=yes"
}

test "a group's plan is an estimate only for light that counts by the time it has to leave" {
  var museum = open_gallery(["ROOM hall 50", "OBJECT fan 9000 5", "OBJECT gown 100 5"])
  museum.run(["GROUP costume fan gown", "MOVE gown east now"])
  ask = "FITS costume hall 2027-03-01 2027-03-02"
  verdict = "fits=no group=costume leave=2027-02-02T12:00-05:00"
  expect museum.send(ask).lines()[0] == "{verdict} estimate=no limited-by=gown"

  museum.run(["MOVE fan hall now"])
  expect museum.send(ask).lines()[0] == "{verdict} estimate=yes limited-by=gown"
}

test "an exhibition is in a known place, and has dates in order and in the future" {
  var museum = Museum(["ROOM east 50", "OBJECT quilt 100 5"])
  expect museum.send("FITS quilt north now 2027-03-01")
    == "ERR missing: there's no place called north"
  dates = each(
    "2027-01-01 2027-03-01",
    "2027-03-01 2027-03-01",
    "2027-03-02 2027-03-01",
    "2027-03-01 2027-04-01 2027-03-02",
    "now 2040-01-01",
  )
  expect museum.send("FITS quilt east {dates}").starts_with("ERR invalid: ")
}

test "an object that leaves when it's told to has had no more than its allowance" {
  var museum =
    open_gallery(["OBJECT quilt {each(2400, 2401, 2800, 3999)} 5", "MOVE quilt east 2027-01-25"])
  leave_at = museum.minute(field(museum.send("ROTATE quilt"), "leave"))

  // The coming week turns out like the last four.
  museum.shine("e1", "2027-02-01", "2027-02-08", 0)
  for day in 2..=7 {
    museum.shine("e1", "2027-02-0{day}T10:00", "2027-02-0{day}T18:00", 50)
  }

  museum.clock.now = leave_at
  expect museum.send("STATUS quilt").contains(" remaining=0 ")
  museum.clock.now = leave_at + 1
  expect museum.send("STATUS quilt").contains(" remaining=-1 ")
}

// Whether `STATUS` shows the quilt over its allowance once that minute has passed.
fn is_over_after(edit museum: Museum, minute: Minute) -> Bool {
  museum.clock.now = minute + 1
  number(museum.send("STATUS quilt"), "remaining") < 0
}

// This knows nothing of how plans are judged. It carries one out, and watches what's charged. Every
// move is on a twelfth of a year, so a month's extremes are in its first minute and its last.
test "an object that follows its plan first overspends out of storage when FITS said" (seed: u64) {
  var rng = random.new(seed)
  var museum = Museum(["ROOM dim {rng.below(5)}", "ROOM hall {rng.below(50)}", "CASE box hall"])
  museum.run(["OBJECT quilt {rng.below(200_000)} 1"])
  (now, month) = (museum.clock.now, minutes.year / 12)
  places = ["storage", "dim", "hall", "box"]

  past = List.filled_by(12, _ => places[rng.below(4)])
  for age, place in past {
    museum.run(["MOVE quilt {place} {museum.clock.format(now - (age + 1) * month)}"])
  }

  venue = places[rng.below(4)]
  stored_from = now + rng.below(6) * month
  opening = stored_from + rng.below(15) * month
  closing = opening + (1 + rng.below(6)) * month
  dates = [opening, closing, stored_from].map(minute => museum.clock.format(minute))
  verdict = museum.send("FITS quilt {venue} {dates.join(" ")}")
  leave_at = if verdict.starts_with("fits=yes") {
    closing
  } else {
    museum.minute(field(verdict, "leave"))
  }

  for start in now..closing by month {
    place = if start < stored_from { past[0] } else if start < opening { "storage" } else { venue }
    museum.clock.now = start
    museum.run(["MOVE quilt {place} now"])

    end = min(start + month, leave_at)
    if place != "storage" and start < end {
      expect not is_over_after(edit museum, start)
      expect not is_over_after(edit museum, end - 1)
    }

    if leave_at < start + month {
      expect place != "storage"
      expect is_over_after(edit museum, leave_at)
      return
    }
  }

  expect verdict.starts_with("fits=yes")
}

// This knows nothing of how a forecast is made. Both rooms are measured, but for one day of the
// week in west. Some objects have bookings, which may have opened or have stopped fitting.
test "the time given to DUE chooses among the lines of ROTATE, and changes none" (seed: u64) {
  var rng = random.new(seed)
  var museum = Museum(["ROOM east 50", "ROOM west 50", "SENSOR e1 east d-7", "SENSOR w1 west d-7"])
  silent_day = rng.below(7) - 7
  for day in -7..0 {
    museum.shine("e1", "d{day}", "d{day + 1}", rng.below(50))
    if day != silent_day { museum.shine("w1", "d{day}", "d{day + 1}", 20) }
  }

  places = ["east", "west", "storage"]
  for i in 0..7 {
    museum.run(["OBJECT o{i} 1000000 1", "MOVE o{i} {places[rng.below(3)]} now"])
    for show in 0..rng.below(3) {
      from = 6 * show + rng.below(3)
      museum.run(["BOOK s{show} o{i} {places[rng.below(2)]} d{from} d{from + 1 + rng.below(3)}"])
    }

    museum.run(["ALLOW o{i} {rng.below(6_000)} 1"])
  }

  museum.run(["GROUP trio o0 o1 o2", "GROUP pair o3 o4"])
  due = ["trio", "pair", "o5", "o6"].filter_map(display => {
    line = museum.send("ROTATE {display}")
    leave = field(line, "leave")
    if leave == "none" { none } else { some((museum.minute(leave), line)) }
  })

  for (leave, _) in due {
    for deadline in [max(leave - 1, museum.clock.now), leave, leave + rng.below(minutes.week)] {
      lines = due.sorted().filter(((at, _)) => at <= deadline).map(((_, line)) => line)
      expect museum.send("DUE {museum.clock.format(deadline)}") == lines.join("\n")
    }
  }
}
