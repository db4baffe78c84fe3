import random { Rng }
import ./helpers { Museum }

const places = ["storage", "east", "east", "box", "hall"]

// `east` has had a different light in every few hours of the last ten days, and `box` is in it.
fn restless_museum(edit rng: Rng) -> Museum {
  var museum = Museum(["ROOM east 40", "ROOM hall 25", "CASE box east", "SENSOR e1 east d-10"])
  for start in 0..10 * minutes.day by 200 {
    museum.shine("e1", "d-10+{start}", "d-10+{start + 200}", rng.below(50))
  }

  for day in -10..0 {
    museum.run(["{["COVER", "UNCOVER"][rng.below(2)]} box d{day}+{rng.below(minutes.day)}"])
  }

  for object in 0..4 {
    museum.run(["OBJECT o{object} 0 1"])
    for day in -10..0 by 1 + rng.below(10) {
      museum.run(["MOVE o{object} {places[rng.below(5)]} d{day}+{rng.below(minutes.day)}"])
    }
  }

  museum
}

// Light counts for only days here, so that every minute can be added up.
test "the greatest rise is exact, whatever the survey has been asked before" (seed: u64) {
  var rng = random.new(seed)
  museum = restless_museum(edit rng)
  now = museum.clock.now
  (past, future) = (Period(now - 10 * minutes.day, now), Period(now, now + 20 * minutes.day))
  var survey = Survey(museum.state, museum.clock)
  for _ in 0..20 {
    object = museum.state.object("o{rng.below(4)}")
    var route = itinerary.recorded(museum.state, object, past)
    route.plan(museum.state, museum.state.place(places[rng.below(5)]), future)

    lifetime = [7 * minutes.day, 9 * minutes.day + 360][rng.below(2)]
    start = now + rng.below(2) * rng.below(10 * minutes.day)
    period = Period(start, start + 1 + rng.below(future.end - start))
    series = route.each_minute(edit survey, Period(start - lifetime, period.end))
    var net = 0, exact = Int.min_value()
    for minute in 0..period.length() {
      net += series[minute + lifetime] - series[minute]
      exact = max(exact, net)
    }

    for margin in [rng.below(200_000), rng.below(10_000) - 5_000, rng.below(3) - 1] {
      floor = exact + margin
      expect greatest(edit survey, route, Stretch { period, lifetime }, floor) == max(exact, floor)
    }
  }
}
