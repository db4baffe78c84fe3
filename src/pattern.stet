// A room's weekly pattern, which is the light that's expected in each hour of the museum's week.
import ./light { Level }
import ./local_clock { LocalClock }
import ./minutes { Period }
import ./state { State }
import ./timeline { Span }
import ./units { Lux, Name }

const hours_per_week = 7 * 24
const weeks_remembered = 4

// The hours are local, starting on Monday, so opening hours stay put when the clocks change.
pub type Pattern { pub readonly hours: List<Level> } where hours.size == hours_per_week

type Average { lux_minutes: Int = 0, minutes: Int = 0 }

fn Average.add(edit self, lux: Lux, period: Period) {
  @lux_minutes += lux * period.length()
  @minutes += period.length()
}

fn Average.lux(self) -> Lux? {
  if @minutes == 0 { none } else { @lux_minutes.ceil_div(@minutes) }
}

// The hour of the week in which a period starts, and as much of the period as is in that hour.
fn first_hour(period: Period, clock: LocalClock) -> Span<Int> {
  position = clock.minute_of_week(period.start)
  end = min(period.start + minutes.hour - position % minutes.hour, period.end)
  Span { period: Period(period.start, end), value: position / minutes.hour }
}

pub fn learn(state: State, room: Name, clock: LocalClock) -> Pattern {
  // A new maximum means that the room has been relit, so what came before is no guide.
  declared = state.room(room).maximum
  maximum = declared.value_at(clock.now)
  recent = Period(clock.now - weeks_remembered * minutes.week, clock.now)
  earlier_lighting = declared.spans(recent).last_where(span => span.value != maximum)
  since = earlier_lighting?.period.end else recent.start

  var measured = List.filled(hours_per_week, Average {})
  var estimated = List.filled(hours_per_week, Average {})
  for level in light.recorded(state, room, Period(since, clock.now)) {
    edit averages = if level.value.is_estimate { estimated } else { measured }

    // While a room has no sensors, one level lasts for many hours.
    var start = level.period.start
    while start < level.period.end {
      hour = first_hour(Period(start, level.period.end), clock)
      averages[hour.value].add(level.value.lux, hour.period)
      start = hour.period.end
    }
  }

  // An outage says nothing about a room's habits, so it counts only if there's nothing better.
  hours = List.filled_by(hours_per_week, hour => match measured[hour].lux() {
    some(lux) => Level { lux, is_estimate: false }
    none => Level { lux: estimated[hour].lux() else maximum, is_estimate: true }
  })

  Pattern { hours }
}

// The light that's expected throughout a period.
pub fn Pattern.project(self, period: Period, clock: LocalClock) -> List<Span<Level>> {
  var levels = List<Span<Level>>(), start = period.start
  while start < period.end {
    hour = first_hour(Period(start, period.end), clock)
    levels.push(Span { period: hour.period, value: @hours[hour.value] })
    start = hour.period.end
  }

  levels
}

// A line for each day. An estimate is marked with a star.
pub fn Pattern.describe(self) -> List<Text> {
  var lines = List<Text>()
  for i, day in ["mon", "tue", "wed", "thu", "fri", "sat", "sun"] {
    levels = @hours[i * 24..(i + 1) * 24].map(
      level => "{level.lux}{if level.is_estimate { "*" } else { "" }}"
    )
    lines.push("day={day} lux={levels.join(",")}")
  }

  lines
}
