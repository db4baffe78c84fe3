import ./helpers { Museum }

// The quilt had ten days at 100 lux, a little over a year ago.
fn quilt_shown_last_year() -> Museum {
  Museum([
    "ROOM east 100",
    "OBJECT quilt 50000 5",
    "MOVE quilt east 2026-01-01",
    "MOVE quilt storage 2026-01-11",
  ])
}

test "what remains is the allowance less the exposure" {
  var museum = quilt_shown_last_year()
  expect museum.send("STATUS quilt")
    == "object=quilt place=storage allowance=50000 years=5 remaining=26000"
      + " lux-hours=24000 estimated=24000 estimated-minutes=14400"
}

test "a new allowance applies to the light that the object has already had" {
  var museum = quilt_shown_last_year()
  museum.run(["ALLOW quilt 20000 5"])
  expect museum.send("STATUS quilt").contains(" remaining=-4000 ")
}

test "light stops counting once it's older than the allowance's years" {
  var museum = quilt_shown_last_year()
  museum.run(["ALLOW quilt 50000 1"])
  expect museum.send("STATUS quilt").contains(" remaining=50000 ")
  museum.go_to("2027-01-06T06:00")
  expect museum.send("STATUS quilt").contains(" remaining=38000 ")
}

test "an allowance is for a known object, and for 1 to 100 years" {
  var museum = quilt_shown_last_year()
  expect museum.send("ALLOW shawl 100 5") == "ERR missing: there's no object called shawl"
  terms = each("100 0", "100 101", "-1 5", "1000000000001 5")
  expect museum.send("ALLOW quilt {terms}").starts_with("ERR invalid: ")
}
