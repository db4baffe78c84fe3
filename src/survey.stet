// Adds up rooms' light for the length of one request. It remembers its sums, because many objects
// share a room. No sum is ever saved, so a late report can't leave one out of date.
import ./dose { Dose }
import ./light { Level }
import ./local_clock { LocalClock }
import ./minutes { Period }
import ./pattern { Pattern }
import ./state { State }
import ./timeline { Span }
import ./units { Name }

pub type Survey {
  pub readonly state: read State,
  pub readonly clock: read LocalClock,
  doses: Map<Name, Map<Period, Dose>> = Map(),
  patterns: Map<Name, Pattern> = Map(),
}

pub fn Survey.new(state: State, clock: LocalClock) -> Survey { Survey { state, clock } }

// A room's light as it was recorded until now, and as its weekly pattern has it from then on.
pub fn Survey.levels(edit self, room: Name, period: Period) -> List<Span<Level>> {
  boundary = @clock.now.clamp(period.start, period.end)
  var levels = List<Span<Level>>()
  if period.start < boundary {
    levels = light.recorded(@state, room, Period(period.start, boundary))
  }

  if boundary < period.end {
    weekly = @patterns.get_or_insert_by(room, () => pattern.learn(@state, room, @clock))
    levels.append(weekly.project(Period(boundary, period.end), @clock))
  }

  levels
}

pub fn Survey.dose(edit self, room: Name, period: Period) -> Dose {
  if @doses.get(room) is some(sums) and sums.get(period) is some(known) { return known }

  sum = match period.split() {
    // allow(may-not-terminate): Each split is on a lower bit of the day's number.
    some((earlier, later)) => @dose(room, earlier).plus(@dose(room, later))
    none => dose.of(@levels(room, period))
  }

  @doses.get_or_insert(room, Map()).put(period, sum)
  sum
}
