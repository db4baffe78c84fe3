// Finds the first minute that would take an object over its allowance. search.stet says how.
import ./dose { LuxMinutes }
import ./itinerary { Itinerary }
import ./minutes { Minute, Period }
import ./plan { Plan }
import ./rise
import ./search { Search, Stretch }
import ./survey { Survey }
import ./units { Lux }

// Only the minutes out of storage are judged.
pub fn first_overspent(edit survey: Survey, plan: Plan, period: Period) -> Minute? {
  for outing in plan.route.out_of_storage(period) {
    window = plan.allowance.window(outing.start)
    left = plan.allowance.lux_hours * minutes.hour - plan.route.dose(edit survey, window).total
    var spending = Spending { route: plan.route, left }
    search.run(edit spending, edit survey, Stretch { period: outing, lifetime: window.length() })
    if spending.overspent_at is some(minute) { return minute }
  }

  none
}

// `left` is what remains of the allowance, at the time that the search has reached.
type Spending { route: read Itinerary, left: LuxMinutes, overspent_at: Minute? = none }

Spending is Search {
  fn skip(edit self, edit survey: Survey, stretch: Stretch) -> Bool {
    if @overspent_at is not none { return true }

    // No minute overspends if the object can afford all of the light, even with none expiring. Nor
    // does one if its exposure never rises by more than is left, and `net` is the rise by the end.
    added = @route.dose(edit survey, stretch.period).total
    net = added - @route.dose(edit survey, stretch.expiring()).total
    is_affordable =
      added <= @left or (net <= @left and rise.is_within(edit survey, @route, stretch, @left))
    if is_affordable { @left -= net }
    is_affordable
  }

  fn go_through(edit self, edit survey: Survey, day: Stretch) {
    added = @route.each_minute(edit survey, day.period)
    expiring = @route.each_minute(edit survey, day.expiring())
    @overspent_at = spend(edit @left, added, expiring).map(offset => day.period.start + offset)
  }
}

// What's left after so many minutes, as each one's light is added and an older one's expires.
spec fn left_after(left: Int, added: [Lux], expiring: [Lux], count: Int) -> Int {
  left - added[..count].sum() + expiring[..count].sum()
}

// Spends an allowance a minute at a time, and returns the first minute that it can't pay for.
fn spend(edit left: LuxMinutes, added: [Lux], expiring: [Lux]) -> Int? {
  require added.size == expiring.size

  // **Rotation.** The object is within its allowance at the end of each minute that it stays.
  claim every minute in 0..(result else added.size) {
    left_after(old left, added, expiring, minute + 1) >= 0
  }

  // It isn't sent away a minute early.
  claim if result is some(minute) {
    0 <= minute < added.size and left_after(old left, added, expiring, minute + 1) < 0
  }

  claim if result is none { left == left_after(old left, added, expiring, added.size) }

  // These are the two reasons that `skip` has for not coming here. The first is that all of the
  // light is affordable, and the second is that the exposure never rises by more than is left.
  claim if added.sum() <= old left { result is none }
  claim (result is none)
    == every count in 1..=added.size { added[..count].sum() - expiring[..count].sum() <= old left }

  for minute, lux in added {
    invariant left == left_after(old left, added, expiring, minute)

    left += expiring[minute] - lux
    if left < 0 { return minute }
  }

  none
}
