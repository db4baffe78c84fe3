import random
import ./helpers { Museum, field, gallery_with_costume, number, open_gallery, open_hall }

test "an exhibition fits if it needs no more than remains" {
  var museum = open_gallery(["OBJECT quilt 4800 5"])
  expect museum.send("FITS quilt east 2027-03-08 2027-03-22") == """
    fits=yes object=quilt leave=none estimate=no
    object=quilt available=4800 lux-hours=4800 estimated=0 estimated-minutes=0
    """

  museum.run(["ALLOW quilt 4799 5"])
  expect museum.send("FITS quilt east 2027-03-08 2027-03-22") == """
    fits=no object=quilt leave=2027-03-21T17:58-04:00 estimate=no
    object=quilt available=4799 lux-hours=4800 estimated=0 estimated-minutes=0
    """
}

test "a group is taken to stay on display until the exhibition, unless it's to be stored" {
  var museum = gallery_with_costume()
  ask = "FITS costume east 2027-02-03T10:00 2027-02-03T12:00"
  expect museum.send(ask) == """
    fits=no group=costume leave=2027-02-02T12:00-05:00 estimate=no limited-by=gown
    object=fan available=600 lux-hours=100 estimated=0 estimated-minutes=0
    object=gown available=-300 lux-hours=100 estimated=0 estimated-minutes=0
    """
  expect museum.send("{ask} now").starts_with("fits=yes group=costume leave=none estimate=no\n")
}

test "an exhibition can use what will have expired by then" {
  var museum =
    open_gallery(["OBJECT quilt 2400 1", "MOVE quilt east 2027-01-25", "MOVE quilt storage now"])
  expect museum.send("FITS quilt east 2028-01-10 2028-01-17").starts_with("fits=no")
  expect museum.send("FITS quilt east 2028-02-07 2028-02-14").starts_with("fits=yes")
}

// The silk has just gone up, and the lace has had twice its allowance.
fn silk_up_and_lace_resting() -> Museum {
  open_hall("silk lace", ["MOVE lace hall d-30", "MOVE lace storage d-10", "MOVE silk hall now"])
}

test "a plan doesn't fit if the object overspends before it's stored" {
  var museum = silk_up_and_lace_resting()
  ask = "FITS silk hall d730 d735"
  expect museum.send("{ask} d10").starts_with("fits=yes")

  too_late = each("d100", "d10+1")
  expect museum.ask("{ask} {too_late}") == """
    fits=no object=silk leave=d10 estimate=yes
    object=silk available=12000 lux-hours=6000 estimated=6000 estimated-minutes=7200
    """
}

test "an object that stays up until the opening may have to leave before it" {
  var museum = silk_up_and_lace_resting()
  expect museum.ask("FITS silk hall d30 d35") == """
    fits=no object=silk leave=d10 estimate=yes
    object=silk available=-24000 lux-hours=6000 estimated=6000 estimated-minutes=7200
    """
}

test "a minute in storage never fails a plan" {
  var museum = silk_up_and_lace_resting()
  expect museum.send("FITS lace hall d730 d735").starts_with("fits=yes")
  expect museum.send("FITS lace storage d1 d2") == """
    fits=yes object=lace leave=none estimate=no
    object=lace available=-12000 lux-hours=0 estimated=0 estimated-minutes=0
    """
}

test "a group's plan fails when its earliest member's does, even before the opening" {
  var museum = silk_up_and_lace_resting()
  museum.run(["GROUP pair lace silk"])
  reply = museum.ask("FITS pair hall d730 d735 d100")
  expect reply.lines()[0] == "fits=no group=pair leave=d10 estimate=yes limited-by=silk"
}

test "estimated light marks a plan only if it still counts in a minute out of storage" {
  var museum = open_gallery(["ROOM hall 50", "OBJECT quilt 9000 1"])
  museum.run(["MOVE quilt hall 2027-01-30", "MOVE quilt east 2027-01-31"])
  ask = "FITS quilt east 2029-01-01 2029-01-08"
  expect museum.send("{ask} now").lines()[0] == "fits=yes object=quilt leave=none estimate=no"
  expect museum.send("{ask} 2027-02-01T00:01").lines()[0]
    == "fits=yes object=quilt leave=none estimate=yes"
}

test "a group's plan is an estimate only for light that counts by the time it has to leave" {
  var museum = open_gallery(["ROOM hall 50", "OBJECT fan 9000 5", "OBJECT gown 100 5"])
  museum.run(["GROUP costume fan gown", "MOVE gown east now"])
  ask = "FITS costume hall 2027-03-01 2027-03-02"
  verdict = "fits=no group=costume leave=2027-02-02T12:00-05:00"
  expect museum.send(ask).lines()[0] == "{verdict} estimate=no limited-by=gown"

  museum.run(["MOVE fan hall now"])
  expect museum.send(ask).lines()[0] == "{verdict} estimate=yes limited-by=gown"
}

test "an exhibition is in a known place, and has dates in order and in the future" {
  var museum = Museum(["ROOM east 50", "OBJECT quilt 100 5"])
  expect museum.send("FITS quilt north now 2027-03-01")
    == "ERR missing: there's no place called north"
  dates = each(
    "2027-01-01 2027-03-01",
    "2027-03-01 2027-03-01",
    "2027-03-02 2027-03-01",
    "2027-03-01 2027-04-01 2027-03-02",
    "now 2040-01-01",
  )
  expect museum.send("FITS quilt east {dates}").starts_with("ERR invalid: ")
}

// Whether `STATUS` shows the quilt over its allowance once that minute has passed.
fn is_over_after(edit museum: Museum, minute: Minute) -> Bool {
  museum.clock.now = minute + 1
  number(museum.send("STATUS quilt"), "remaining") < 0
}

// This knows nothing of how plans are judged. It carries one out, and watches what's charged. Every
// move is on a twelfth of a year, so a month's extremes are in its first minute and its last.
test "an object that follows its plan first overspends out of storage when FITS said" (seed: u64) {
  var rng = random.new(seed)
  var museum = Museum(["ROOM dim {rng.below(5)}", "ROOM hall {rng.below(50)}", "CASE box hall"])
  museum.run(["OBJECT quilt {rng.below(200_000)} 1"])
  (now, month) = (museum.clock.now, minutes.year / 12)
  places = ["storage", "dim", "hall", "box"]

  past = List.filled_by(12, _ => places[rng.below(4)])
  for age, place in past {
    museum.run(["MOVE quilt {place} {museum.clock.format(now - (age + 1) * month)}"])
  }

  venue = places[rng.below(4)]
  stored_from = now + rng.below(6) * month
  opening = stored_from + rng.below(15) * month
  closing = opening + (1 + rng.below(6)) * month
  dates = [opening, closing, stored_from].map(minute => museum.clock.format(minute))
  verdict = museum.send("FITS quilt {venue} {dates.join(" ")}")
  leave_at = if verdict.starts_with("fits=yes") {
    closing
  } else {
    museum.minute(field(verdict, "leave"))
  }

  for start in now..closing by month {
    place = if start < stored_from { past[0] } else if start < opening { "storage" } else { venue }
    museum.clock.now = start
    museum.run(["MOVE quilt {place} now"])

    end = min(start + month, leave_at)
    if place != "storage" and start < end {
      expect not is_over_after(edit museum, start)
      expect not is_over_after(edit museum, end - 1)
    }

    if leave_at < start + month {
      expect place != "storage"
      expect is_over_after(edit museum, leave_at)
      return
    }
  }

  expect verdict.starts_with("fits=yes")
}
