import ./helpers { toronto_at }

fn read_back(word: Str) -> Text {
  clock = toronto_at("2027-02-01T09:30")
  clock.format(clock.parse(word))
}

expect read_back("now") == "2027-02-01T09:30-05:00"
expect read_back("2026-07-01") == "2026-07-01T00:00-04:00"
expect read_back("2026-07-01T16:45:59Z") == "2026-07-01T12:45-04:00"
expect read_back("2027-02-30") fails :invalid(_)
expect read_back("0027-01-01") fails :invalid(_)

test "a time that the clocks skip or repeat needs an offset" {
  expect read_back(each("2027-03-14T02:30", "2027-11-07T01:30")) fails :invalid(_)

  exact = each("2027-11-07T01:30-04:00", "2027-11-07T01:30-05:00")
  expect read_back(exact) == exact
}

test "the week begins at local midnight, even in Newfoundland" {
  st_johns = zone.parse_posix("NST3:30NDT,M3.2.0,M11.1.0") else panic("the rule is valid")
  clock = LocalClock { zone: st_johns, now: 0 }
  expect clock.minute_of_week(clock.parse(each("2027-02-01", "2027-07-05"))) == 0
}
