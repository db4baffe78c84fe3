// A room's weekly pattern, which is the light that's expected in each hour of the museum's week.
import ./light { Level }
import ./local_clock { LocalClock }
import ./minutes { Period }
import ./state { State }
import ./timeline { Span }
import ./units { Lux, Name }

const hours_per_week = 7 * 24
const weeks_remembered = 4

// The hours are local, starting on Monday, so opening hours stay put when the clocks change.
pub type Pattern { pub readonly hours: List<Level> } where hours.size == hours_per_week

type Average { lux_minutes: Int = 0, minutes: Int = 0 }

fn Average.add(edit self, lux: Lux, period: Period) {
  @lux_minutes += lux * period.length()
  @minutes += period.length()
}

fn Average.lux(self) -> Lux? {
  // It's rounded up, and by less than a lux.
  claim (result is none) == (@minutes == 0)
  claim if result is some(lux) and @minutes > 0 {
    (lux - 1) * @minutes < @lux_minutes <= lux * @minutes
  }

  if @minutes == 0 { none } else { @lux_minutes.ceil_div(@minutes) }
}

// One hour of the week, over the weeks that are remembered. Each minute is either `measured` or
// `estimated`. It's also `seen` if any sensor was heard, at the brightest reading.
type Hour {
  measured: Average = Average {},
  estimated: Average = Average {},
  seen: Average = Average {},
}

fn Hour.add(edit self, level: Level, period: Period) {
  edit charged = if level.is_estimate { @estimated } else { @measured }
  charged.add(level.lux, period)
  if level.seen is some(lux) { @seen.add(lux, period) }
}

fn Hour.expected(self, maximum: Lux) -> Level {
  // **Silent sensors.** No outage makes an hour dimmer than the average of what was seen in it.
  claim if @seen.minutes > 0 { result.lux * @seen.minutes >= @seen.lux_minutes }

  // Anything but the average of the minutes in which every sensor was heard is an estimate.
  claim result.is_estimate == (@measured.lux() != result.lux)

  // An outage's charge says nothing about a room's habits, so it's used only for want of better.
  measured = @measured.lux()
  usual = measured else @estimated.lux() else maximum
  lux = max(usual, @seen.lux() else 0)
  Level { lux, is_estimate: measured != lux }
}

// The hour of the week in which a period starts, and as much of the period as is in that hour.
fn first_hour(period: Period, clock: LocalClock) -> Span<Int> {
  position = clock.minute_of_week(period.start)
  end = min(period.start + minutes.hour - position % minutes.hour, period.end)
  Span { period: Period(period.start, end), value: position / minutes.hour }
}

pub fn learn(state: State, room: Name, clock: LocalClock) -> Pattern {
  // **No sensors.** While a room has none in service, it's never expected to be below its maximum,
  // or to be measured.
  claim if succeeds and not state.sensors_in(room).any(entry => entry.1.is_in_service(clock.now)) {
    every level in result.hours {
      level.is_estimate and level.lux >= state.room(room).maximum.value_at(clock.now)
    }
  }

  // A new maximum means that the room has been relit, so what came before is no guide.
  declared = state.room(room).maximum
  maximum = declared.value_at(clock.now)
  recent = Period(clock.now - weeks_remembered * minutes.week, clock.now)
  earlier_lighting = declared.spans(recent).last_where(span => span.value != maximum)
  since = earlier_lighting?.period.end else recent.start

  var hours = List.filled(hours_per_week, Hour {})
  for level in light.recorded(state, room, Period(since, clock.now)) {
    // While a room has no sensors, one level lasts for many hours.
    var start = level.period.start
    while start < level.period.end {
      hour = first_hour(Period(start, level.period.end), clock)
      hours[hour.value].add(level.value, hour.period)
      start = hour.period.end
    }
  }

  Pattern { hours: hours.map(hour => hour.expected(maximum)) }
}

// The light that's expected throughout a period.
pub fn Pattern.project(self, period: Period, clock: LocalClock) -> List<Span<Level>> {
  var levels = List<Span<Level>>(), start = period.start
  while start < period.end {
    hour = first_hour(Period(start, period.end), clock)
    levels.push(Span { period: hour.period, value: @hours[hour.value] })
    start = hour.period.end
  }

  levels
}

// A line for each day. An estimate is marked with a star.
pub fn Pattern.describe(self) -> List<Text> {
  var lines = List<Text>()
  for i, day in ["mon", "tue", "wed", "thu", "fri", "sat", "sun"] {
    levels = @hours[i * 24..(i + 1) * 24].map(
      level => "{level.lux}{if level.is_estimate { "*" } else { "" }}"
    )
    lines.push("day={day} lux={levels.join(",")}")
  }

  lines
}
