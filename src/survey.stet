// Adds up rooms' light for the length of one request. It remembers its sums, because many objects
// share a room. No sum is ever saved, so a late report can't leave one out of date.
import ./dose { Dose }
import ./light
import ./local_clock { LocalClock }
import ./minutes { Period }
import ./state { State }
import ./units { Name }

pub type Survey {
  pub readonly state: read State,
  pub readonly clock: read LocalClock,
  doses: Map<Name, Map<Period, Dose>> = Map(),
}

pub fn Survey.new(state: State, clock: LocalClock) -> Survey { Survey { state, clock } }

pub fn Survey.dose(edit self, room: Name, period: Period) -> Dose {
  if @doses.get(room) is some(sums) and sums.get(period) is some(known) { return known }

  sum = match period.split() {
    some((earlier, later)) => @dose(room, earlier).plus(@dose(room, later))
    none => dose.of(light.recorded(@state, room, period))
  }

  @doses.get_or_insert(room, Map()).put(period, sum)
  sum
}
