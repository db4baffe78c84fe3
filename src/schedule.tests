fn in_hall(show: Name, start: Minute, end: Minute) -> Booking {
  Booking { show, place: "hall", period: Period(start, end) }
}

fn Schedule.shows(self) -> Text { @bookings.map(booking => booking.show).join(" ") }

fn three_seasons() -> Schedule {
  var schedule = Schedule()
  schedule.add("silk", in_hall("autumn", 30, 40))
  schedule.add("silk", in_hall("spring", 10, 20))
  schedule.add("silk", in_hall("summer", 20, 30))
  schedule
}

test "bookings are kept in order, and may be back to back" {
  expect three_seasons().shows() == "spring summer autumn"
  expect three_seasons().without("summer").shows() == "spring autumn"
}

test "a booking can't share a minute with another" {
  var schedule = three_seasons()
  (start, end) = each((0, 11), (12, 13), (19, 50))
  expect schedule.add("silk", in_hall("gala", start, end)) fails :booked("silk", "spring")
}

test "a booking lasts until its closing" {
  expect three_seasons().as_of(19).shows() == "spring summer autumn"
  expect three_seasons().as_of(20).shows() == "summer autumn"
}

test "a shifted show may pass others, or overlap its own old dates" {
  expect three_seasons().shifted("silk", "spring", 30).shows() == "summer autumn spring"
  expect three_seasons().shifted("silk", "spring", -1).bookings
    == [in_hall("spring", 9, 19), in_hall("summer", 20, 30), in_hall("autumn", 30, 40)]
}

test "a shifted show can't share a minute with another" {
  expect three_seasons().shifted("silk", "spring", 1) fails :booked("silk", "summer")
  expect three_seasons().shifted("silk", "spring", 29) fails :booked("silk", "autumn")
}
