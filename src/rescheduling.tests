import random { Rng }
import ./commands
import ./helpers { Museum, open_hall }

// The line for a booking in the hall that hasn't opened.
fn line_for(show: Str, object: Str, from: Int, until: Int, fits: Str = "yes") -> Text {
  days = until - from
  "show={show} object={object} place=hall from=d{from} until=d{until} fits={fits}"
    + " lux-hours={days * 1200} estimated={days * 1200} estimated-minutes={days * 1440}"
}

fn staggered_spring() -> Museum {
  open_hall("silk lace", ["BOOK spring silk hall d100 d106", "BOOK spring lace hall d103 d108"])
}

fn Museum.expect_refusal(edit self, request: Str, reply: Str) {
  listed = @ask("BOOKINGS")
  expect @ask(request) == reply
  expect @ask("BOOKINGS") == listed
}

test "a staggered show stays staggered, and moves once if it's asked twice" {
  var museum = staggered_spring()
  day = each(130, 2, 101, 0)
  lines = [line_for("spring", "silk", day, day + 6), line_for("spring", "lace", day + 3, day + 8)]
  for _ in 0..2 {
    expect museum.ask("RESCHEDULE spring d{day}") == lines.join("\n")
    expect museum.ask("BOOKINGS") == lines.join("\n")
  }
}

test "forecasts go by the new dates, and nothing is charged" {
  var museum = staggered_spring()
  museum.run(["RESCHEDULE spring d130", "RESCHEDULE spring d2", "MOVE silk hall now"])
  forecast = each("ROTATE silk", "DUE d4")
  expect museum.ask(forecast) == "object=silk leave=d2 estimate=yes for=spring"
  expect museum.ask("FITS silk hall d7 d9").starts_with("ERR conflict")
  expect museum.ask("FITS silk hall d100 d101").starts_with("fits=yes")
  expect museum.ask("STATUS silk").contains(" remaining=12000 ")

  museum.run(["RESCHEDULE spring d100"])
  expect museum.ask(forecast) == "object=silk leave=d4 estimate=yes for=spring"
  expect museum.ask("STATUS silk").contains(" remaining=12000 ")
}

test "a show moves even if an object won't have the light for it" {
  var museum = open_hall("fan", ["MOVE fan hall d-300", "MOVE fan storage d-295"])
  museum.run(["BOOK summer fan hall d100 d106"])
  expect museum.ask("RESCHEDULE summer d10") == line_for("summer", "fan", 10, 16, fits: "no")
  expect museum.ask("RESCHEDULE summer d100") == line_for("summer", "fan", 100, 106)
}

test "only the show that's named is moved and listed" {
  var museum = open_hall("gown veil shawl", ["GROUP bride veil gown"])
  museum.run(["BOOK wedding bride hall d100 d103", "BOOK fair shawl hall d200 d202"])
  wedding = "{line_for("wedding", "gown", 300, 303)}\n{line_for("wedding", "veil", 300, 303)}"
  expect museum.ask("RESCHEDULE wedding d300") == wedding
  expect museum.ask("BOOKINGS") == "{line_for("fair", "shawl", 200, 202)}\n{wedding}"
}

test "a show has to have a booking that hasn't closed" {
  var museum = open_hall("print")
  missing = "ERR missing: there's no such booking for winter"
  expect museum.ask("RESCHEDULE winter d10") == missing
  expect museum.ask("RESCHEDULE winter") == "ERR usage: RESCHEDULE show time"

  museum.run(["BOOK winter print hall d1 d2"])
  museum.go_to("d2")
  expect museum.ask("RESCHEDULE winter {each("d0", "d1", "d10", "d9000")}") == missing
}

test "the new dates are in the next ten years" {
  var museum = open_hall("print map", ["BOOK winter print hall d100 d106"])
  for time in ["d-1", "d-1+1439"] {
    museum.expect_refusal(
      "RESCHEDULE winter {time}",
      "ERR invalid: expected a time that hasn't passed",
    )
  }

  too_late = "ERR invalid: expected a show that closes in the next ten years"
  for time in ["d3647", "d3646+721"] { museum.expect_refusal("RESCHEDULE winter {time}", too_late) }
  expect museum.ask("RESCHEDULE winter d3646+720").contains(" from=d3646+720 until=d3652+720 ")

  // The first to open isn't the last to close.
  museum.run(["BOOK winter map hall d1 d2"])
  museum.expect_refusal("RESCHEDULE winter d1+1", too_late)
}

test "a show can't move while one of its bookings is open" {
  var museum = open_hall("map chart", ["BOOK atlas map hall d1 d3", "BOOK atlas chart hall d5 d8"])
  for time in ["d1", "d2"] {
    museum.go_to(time)
    museum.expect_refusal("RESCHEDULE atlas d10", "ERR invalid: expected a show that hasn't opened")
  }

  expect museum.ask("RESCHEDULE atlas d1")
    == "show=atlas object=map place=hall from=d1 until=d3 fits=yes"
      + " lux-hours=1200 estimated=1200 estimated-minutes=1440\n{line_for("atlas", "chart", 5, 8)}"

  museum.go_to("d3")
  expect museum.ask("RESCHEDULE atlas d10") == line_for("atlas", "chart", 10, 13)
  expect museum.ask("BOOKINGS") == line_for("atlas", "chart", 10, 13)
}

test "a show that's moved to now has opened, and only a new BOOK can put it back" {
  var museum = open_hall("lace", ["BOOK gala lace hall d100 d106"])
  expect museum.ask("RESCHEDULE gala d0") == line_for("gala", "lace", 0, 6)
  museum.expect_refusal("RESCHEDULE gala d100", "ERR invalid: expected a show that hasn't opened")
  expect museum.ask("BOOK gala lace hall d100 d106") == ""
  expect museum.ask("BOOKINGS") == line_for("gala", "lace", 100, 106)
}

test "a booking keeps its length across a change of the clocks" {
  var museum = open_hall("quilt", ["BOOK thaw quilt hall 2030-02-01 2030-02-08"])
  expect museum.send("RESCHEDULE thaw 2030-03-08")
    .contains(" from=2030-03-08T00:00-05:00 until=2030-03-15T01:00-04:00 fits=yes lux-hours=8400 ")
}

test "a show can't move onto another booking of one of its objects, but back to back is fine" {
  var museum = staggered_spring()
  museum.run(["BOOK gala silk hall d200 d202"])
  museum.expect_refusal(
    "RESCHEDULE spring {each("d194+1", "d198", "d201+1439")}",
    "ERR conflict: silk is booked for gala at that time",
  )
  expect museum.ask("RESCHEDULE spring {each("d194", "d202")}").count(" fits=yes ") == 2
  expect museum.ask("BOOKINGS").contains(line_for("gala", "silk", 200, 202))
}

test "a show can't move onto the rest of one that has opened" {
  var museum = staggered_spring()
  museum.run(["BOOK gala silk hall d0 d2"])
  museum.go_to("d1")
  museum.expect_refusal(
    "RESCHEDULE spring now",
    "ERR conflict: silk is booked for gala at that time",
  )
}

// The silk has the light for both of its shows only if they're about a year apart.
fn silk_booked_twice() -> Museum {
  var museum = staggered_spring()
  museum.run(["BOOK far silk hall d700 d706"])
  museum
}

test "a show can't take the light of another that fits" {
  var museum = silk_booked_twice()
  robbed = line_for("far", "silk", 700, 706, fits: "no")
  museum.expect_refusal("RESCHEDULE spring d600", "ERR unfit: {robbed}")

  museum.run([each("BOOK far silk hall d700 d704", "CANCEL far")])
  expect museum.ask("RESCHEDULE spring d600").count(" fits=yes ") == 2
}

test "a show may go short because another has the light first" {
  var museum = silk_booked_twice()
  expect museum.ask("RESCHEDULE spring d800").lines()[0]
    == line_for("spring", "silk", 800, 806, fits: "no")
  expect museum.ask("BOOKINGS").lines()[0] == line_for("far", "silk", 700, 706)
}

test "a booking that already doesn't fit doesn't stop another show from moving" {
  var museum = silk_booked_twice()
  museum.run(["ALLOW silk 7000 1"])
  expect museum.ask("RESCHEDULE spring d600").lines()[0]
    == line_for("spring", "silk", 600, 606, fits: "no")
}

test "an overlap is reported before another object's lack of light" {
  var museum = staggered_spring()
  museum.run(["BOOK far lace hall d700 d706", "BOOK gala silk hall d600 d601"])
  expect museum.ask("RESCHEDULE spring d600").starts_with("ERR conflict: silk ")
  expect museum.ask("RESCHEDULE spring d601").starts_with("ERR unfit: show=far object=lace ")
}

test "a move isn't saved if the show or its objects' bookings have changed since it was judged" {
  var museum = staggered_spring()
  rescheduling = Rescheduling { show: "spring", opening: museum.minute(each("d100", "d130")) }

  approval = rescheduling.approve(museum.state, museum.clock)
  change = each(
    "BOOK spring fan hall d1 d2",
    "BOOK gala silk hall d1 d2",
    "CANCEL spring lace",
    "RESCHEDULE spring d130",
  )
  museum.run(["OBJECT fan 12000 1", change])
  expect commands.run(edit museum.state, :amend(approval), museum.clock.now) fails Outdated {}
}

// ## A model
// It moves a show in a plain list, and books that list in a new museum to see what would fit.

data Entry { show: Text, object: Text, place: Text, from: Int, until: Int }

fn Entry.request(self) -> Text { "BOOK {@show} {@object} {@place} d{@from} d{@until}" }

fn Entry.overlaps(self, other: Entry) -> Bool {
  @object == other.object and @show != other.show and @from < other.until and other.from < @until
}

// They're booked with light to spare, so they needn't fit.
fn museum_with(entries: [Entry], today: Int) -> Museum {
  var museum = open_hall("", ["ROOM dim 20", "OBJECT lace 9000000 1", "OBJECT silk 9000000 1"])
  for entry in entries {
    museum.go_to("d{min(entry.from, today)}")
    museum.run([entry.request()])
  }

  museum.run(["ALLOW lace 40000 1", "ALLOW silk 30000 1"])
  museum.go_to("d{today}")
  museum
}

fn listing(entries: [Entry], today: Int) -> List<Text> {
  var museum = museum_with(entries, today)
  museum.ask("BOOKINGS").lines().map(line => "{line}")
}

type Outcome = accepted(List<Entry>) | refused(word: Text)

fn outcome_of(entries: [Entry], today: Int, show: Str, opening: Int) -> Outcome {
  earliest = entries.filter(entry => entry.show == show).map(entry => entry.from).min()
    else return :refused("missing")
  if earliest == opening { return :accepted(entries) }
  if earliest <= today or opening < today { return :refused("invalid") }

  moved = entries.map(entry => {
    days = if entry.show == show { opening - earliest } else { 0 }
    Entry { ..entry, from: entry.from + days, until: entry.until + days }
  })

  if moved.any(entry => entry.until > today + 3_652) { return :refused("invalid") }
  if moved.any(entry => moved.any(other => entry.overlaps(other))) { return :refused("conflict") }

  fitted = listing(entries, today).filter(line => line.contains(" fits=yes "))
  after = listing(moved, today)
  if fitted.all(line => line.starts_with("show={show} ") or after.has(line)) {
    :accepted(moved)
  } else {
    :refused("unfit")
  }
}

fn random_entries(edit rng: Rng) -> List<Entry> {
  var entries = List<Entry>()
  for show in 0..4 {
    for object in ["lace", "silk"] {
      if rng.below(4) == 0 { continue }
      (place, from) = (["hall", "dim"][rng.below(2)], 250 * show + rng.below(60))
      entries.push(Entry { show: "s{show}", object, place, from, until: from + 1 + rng.below(40) })
    }
  }

  entries
}

test "random shows move as the model says, and never make another stop fitting" (seed: u64) {
  var rng = random.new(seed)
  var entries = random_entries(edit rng)
  var museum = museum_with(entries, 0)
  for today in 0..100 by 10 {
    museum.go_to("d{today}")
    entries.retain(entry => today < entry.until)
    show = "s{rng.below(4)}"
    opening = if rng.below(8) == 0 { 3_600 + rng.below(100) } else { rng.below(900) }
    request = "RESCHEDULE {show} d{opening}"
    reply = museum.ask(request)
    match outcome_of(entries, today, show, opening) {
      :refused(word) => expect reply.starts_with("ERR {word}: ")
      :accepted(moved) => {
        entries = moved
        own = listing(entries, today).filter(line => line.starts_with("show={show} "))
        expect reply == own.join("\n")
      }
    }

    expect museum.ask(request) == reply
    expect museum.ask("BOOKINGS") == listing(entries, today).join("\n")
  }
}
