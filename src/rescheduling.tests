import ./helpers { Museum, open_hall }

// Each object is in storage, and is allowed ten days in the hall in a year.
fn hall_with(objects: Str, setup: [Str]) -> Museum {
  var museum = open_hall([])
  for object in objects.words() { museum.run(["OBJECT {object} 12000 1"]) }
  museum.run(setup)
  museum
}

// The line for a booking in the hall that hasn't opened.
fn line_for(show: Str, object: Str, from: Int, until: Int, fits: Str = "yes") -> Text {
  days = until - from
  "show={show} object={object} place=hall from=d{from} until=d{until} fits={fits}"
    + " lux-hours={days * 1200} estimated={days * 1200} estimated-minutes={days * 1440}"
}

fn staggered_spring() -> Museum {
  hall_with("silk lace", ["BOOK spring silk hall d100 d106", "BOOK spring lace hall d103 d108"])
}

fn Museum.expect_refusal(edit self, request: Str, reply: Str) {
  listed = @ask("BOOKINGS")
  expect @ask(request) == reply
  expect @ask("BOOKINGS") == listed
}

test "a staggered show stays staggered, and moves once if it's asked twice" {
  var museum = staggered_spring()
  day = each(130, 2, 101, 0)
  lines = [line_for("spring", "silk", day, day + 6), line_for("spring", "lace", day + 3, day + 8)]
  for _ in 0..2 {
    expect museum.ask("RESCHEDULE spring d{day}") == lines.join("\n")
    expect museum.ask("BOOKINGS") == lines.join("\n")
  }
}

test "forecasts go by the new dates, and nothing is charged" {
  var museum = staggered_spring()
  museum.run(["RESCHEDULE spring d130", "RESCHEDULE spring d2", "MOVE silk hall now"])
  forecast = each("ROTATE silk", "DUE d4")
  expect museum.ask(forecast) == "object=silk leave=d2 estimate=yes for=spring"
  expect museum.ask("FITS silk hall d7 d9").starts_with("ERR conflict")
  expect museum.ask("FITS silk hall d100 d101").starts_with("fits=yes")
  expect museum.ask("STATUS silk").contains(" remaining=12000 ")

  museum.run(["RESCHEDULE spring d100"])
  expect museum.ask(forecast) == "object=silk leave=d4 estimate=yes for=spring"
  expect museum.ask("STATUS silk").contains(" remaining=12000 ")
}

test "a show moves even if an object won't have the light for it" {
  var museum = hall_with("fan", ["MOVE fan hall d-300", "MOVE fan storage d-295"])
  museum.run(["BOOK summer fan hall d100 d106"])
  expect museum.ask("RESCHEDULE summer d10") == line_for("summer", "fan", 10, 16, fits: "no")
  expect museum.ask("RESCHEDULE summer d100") == line_for("summer", "fan", 100, 106)
}

test "only the show that's named is moved and listed" {
  var museum = hall_with("gown veil shawl", ["GROUP bride veil gown"])
  museum.run(["BOOK wedding bride hall d100 d103", "BOOK fair shawl hall d200 d202"])
  wedding = "{line_for("wedding", "gown", 300, 303)}\n{line_for("wedding", "veil", 300, 303)}"
  expect museum.ask("RESCHEDULE wedding d300") == wedding
  expect museum.ask("BOOKINGS") == "{line_for("fair", "shawl", 200, 202)}\n{wedding}"
}

test "a show has to have a booking that hasn't closed" {
  var museum = hall_with("print", [])
  missing = "ERR missing: there's no such booking for winter"
  expect museum.ask("RESCHEDULE winter d10") == missing
  expect museum.ask("RESCHEDULE winter") == "ERR usage: RESCHEDULE show time"

  museum.run(["BOOK winter print hall d1 d2"])
  museum.go_to("d2")
  expect museum.ask("RESCHEDULE winter {each("d0", "d1", "d10", "d9000")}") == missing
}

test "the new dates are in the next ten years" {
  var museum = hall_with("print map", ["BOOK winter print hall d100 d106"])
  for time in ["d-1", "d-1+1439"] {
    museum.expect_refusal(
      "RESCHEDULE winter {time}",
      "ERR invalid: expected a time that hasn't passed",
    )
  }

  too_late = "ERR invalid: expected a show that closes in the next ten years"
  for time in ["d3647", "d3646+721"] { museum.expect_refusal("RESCHEDULE winter {time}", too_late) }
  expect museum.ask("RESCHEDULE winter d3646+720").contains(" from=d3646+720 until=d3652+720 ")

  // The first to open isn't the last to close.
  museum.run(["BOOK winter map hall d1 d2"])
  museum.expect_refusal("RESCHEDULE winter d1+1", too_late)
}

test "a show can't move while one of its bookings is open" {
  var museum = hall_with("map chart", ["BOOK atlas map hall d1 d3", "BOOK atlas chart hall d5 d8"])
  for time in ["d1", "d2"] {
    museum.go_to(time)
    museum.expect_refusal("RESCHEDULE atlas d10", "ERR invalid: expected a show that hasn't opened")
  }

  expect museum.ask("RESCHEDULE atlas d1")
    == "show=atlas object=map place=hall from=d1 until=d3 fits=yes"
      + " lux-hours=1200 estimated=1200 estimated-minutes=1440\n{line_for("atlas", "chart", 5, 8)}"

  museum.go_to("d3")
  expect museum.ask("RESCHEDULE atlas d10") == line_for("atlas", "chart", 10, 13)
  expect museum.ask("BOOKINGS") == line_for("atlas", "chart", 10, 13)
}

test "a booking keeps its length across a change of the clocks" {
  var museum = hall_with("quilt", ["BOOK thaw quilt hall 2030-02-01 2030-02-08"])
  expect museum.send("RESCHEDULE thaw 2030-03-08")
    .contains(" from=2030-03-08T00:00-05:00 until=2030-03-15T01:00-04:00 fits=yes lux-hours=8400 ")
}

test "a show can't move onto another booking of one of its objects, but back to back is fine" {
  var museum = staggered_spring()
  museum.run(["BOOK gala silk hall d200 d202"])
  museum.expect_refusal(
    "RESCHEDULE spring {each("d194+1", "d198", "d201+1439")}",
    "ERR conflict: silk is booked for gala at that time",
  )
  expect museum.ask("RESCHEDULE spring {each("d194", "d202")}").count(" fits=yes ") == 2
  expect museum.ask("BOOKINGS").contains(line_for("gala", "silk", 200, 202))
}

test "a show can't move onto the rest of one that has opened" {
  var museum = staggered_spring()
  museum.run(["BOOK gala silk hall d0 d2"])
  museum.go_to("d1")
  museum.expect_refusal(
    "RESCHEDULE spring now",
    "ERR conflict: silk is booked for gala at that time",
  )
}
