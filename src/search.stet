// How a forecast gets through ten years without looking at each minute.
//
// In each minute, that minute's light is added to an object's exposure, and an older one's expires.
// Two searches follow that. spending.stet finds the first minute that overspends, and reserve.stet
// finds how far short of light a booking is. `run` takes both through the same steps:
//
// 1. Skip the whole stretch, if its totals show that no minute in it can change the answer.
// 2. Or skip it if its greatest rise shows that. The totals don't tell when light expires about as
//    fast as it's added. rise.stet works out the rise once, for all objects with the same light.
// 3. Or else try again on each half, down to a single day.
// 4. Go through that day's minutes.
//
// `Period.split` cuts every search at the same midnights, so the totals and rises that the `Survey`
// remembers from one object are those that the next one asks for.
import ./minutes { Period }
import ./refusal { Refusal }
import ./survey { Survey }

// A period in which light is added, and goes on counting for `lifetime` minutes.
pub data Stretch { period: Period, lifetime: Int }

// The earlier period whose light stops counting during this one.
pub fn Stretch.expiring(self) -> Period {
  Period(@period.start - @lifetime, @period.end - @lifetime)
}

// Returns none if it's within one day.
pub fn Stretch.halves(self) -> (Stretch, Stretch)? {
  (earlier, later) = try @period.split()
  (Stretch { ..self, period: earlier }, Stretch { ..self, period: later })
}

// A search is given stretches in order, and keeps track of how the object stands between them.
pub trait Search {
  // Moves past the stretch, or else returns false, if that would take a closer look.
  skip(edit self, edit survey: Survey, stretch: Stretch) -> Bool fails Refusal
    from constants

  // Moves past a day, or part of one, a minute at a time.
  go_through(edit self, edit survey: Survey, day: Stretch) fails Refusal
    from constants
}

pub fn run(edit search: any Search, edit survey: Survey, stretch: Stretch) {
  from constants

  if search.skip(edit survey, stretch) { return }
  (earlier, later) = stretch.halves() else return search.go_through(edit survey, stretch)

  // allow(may-not-terminate): Each split is on a lower bit of the day's number.
  run(edit search, edit survey, earlier)
  run(edit search, edit survey, later)
}
