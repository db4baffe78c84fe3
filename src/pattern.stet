// A room's weekly pattern, which is the light that's expected in each hour of the museum's week.
import ./light { Level }
import ./local_clock { LocalClock }
import ./minutes { Period }
import ./state { State }
import ./timeline { Span }
import ./units { Lux, Name }

const hours_per_week = 7 * 24
const weeks_remembered = 4

// The hours are local, starting on Monday, so opening hours stay put when the clocks change.
pub type Pattern { pub readonly hours: List<Level> } where hours.size == hours_per_week

type Average { lux_minutes: Int = 0, minutes: Int = 0 }

fn Average.add(edit self, lux: Lux, period: Period) {
  @lux_minutes += lux * period.length()
  @minutes += period.length()
}

fn Average.lux(self) -> Lux? {
  // It's rounded up, and by less than a lux.
  claim (result is none) == (@minutes == 0)
  claim if result is some(lux) and @minutes > 0 {
    (lux - 1) * @minutes < @lux_minutes <= lux * @minutes
  }

  if @minutes == 0 { none } else { @lux_minutes.ceil_div(@minutes) }
}

// One hour of the week, over the weeks that are remembered. A minute is `monitored` if a sensor was
// in service, and `measured` too if all were heard. Both have what it was charged. It's `seen` if
// any sensor was heard, at the brightest reading.
type Hour {
  monitored: Average = Average {},
  measured: Average = Average {},
  seen: Average = Average {},
}

fn Hour.add(edit self, level: Level, period: Period) {
  if level.has_sensor { @monitored.add(level.lux, period) }
  if not level.is_estimate { @measured.add(level.lux, period) }
  if level.seen is some(lux) { @seen.add(lux, period) }
}

// `maximum` and `has_sensor` are about the room as it is now.
fn Hour.expected(self, maximum: Lux, has_sensor: Bool) -> Level {
  // **Silent sensors.** No outage makes an hour dimmer than the average of what was seen in it, or
  // of what was measured.
  claim if @seen.minutes > 0 { result.lux * @seen.minutes >= @seen.lux_minutes }
  claim if @measured.minutes > 0 { result.lux * @measured.minutes >= @measured.lux_minutes }

  // **Lasting outages.** If they took half of the time, the charges are expected to go on.
  spec outage_minutes = @monitored.minutes - @measured.minutes
  spec is_half_out = 0 < @monitored.minutes <= 2 * outage_minutes
  claim if is_half_out { result.lux * @monitored.minutes >= @monitored.lux_minutes }

  // Anything but the average of the minutes in which every sensor was heard is an estimate too.
  claim result.is_estimate == (not has_sensor or is_half_out or @measured.lux() != result.lux)

  // A shorter outage is expected to be mended, and its charge says nothing about a room's habits.
  measured = @measured.lux()
  var lux = max(measured else maximum, @seen.lux() else 0)
  is_lasting = @monitored.minutes > 0 and 2 * @measured.minutes <= @monitored.minutes
  if is_lasting and @monitored.lux() is some(charged) { lux = max(lux, charged) }
  if not has_sensor { lux = max(lux, maximum) }
  Level { lux, is_estimate: not has_sensor or is_lasting or measured != lux }
}

// The hour of the week in which a period starts, and as much of the period as is in that hour.
fn first_hour(period: Period, clock: LocalClock) -> Span<Int> {
  position = clock.minute_of_week(period.start)
  end = min(period.start + minutes.hour - position % minutes.hour, period.end)
  Span { period: Period(period.start, end), value: position / minutes.hour }
}

pub fn learn(state: State, room: Name, clock: LocalClock) -> Pattern {
  // **No sensors.** While a room has none in service, it's never expected to be below its maximum,
  // or to be measured.
  claim if succeeds and not state.sensors_in(room).any(entry => entry.1.is_in_service(clock.now)) {
    every level in result.hours {
      level.is_estimate and level.lux >= state.room(room).maximum.value_at(clock.now)
    }
  }

  // **Dark rooms.** One that may be lit is never expected to be dark all week.
  claim if succeeds and state.room(room).maximum.value_at(clock.now) > 0 {
    any level in result.hours { level.lux > 0 }
  }

  // A new maximum means that the room has been relit, so what came before is no guide.
  declared = state.room(room).maximum
  maximum = declared.value_at(clock.now)
  recent = Period(clock.now - weeks_remembered * minutes.week, clock.now)
  earlier_lighting = declared.spans(recent).last_where(span => span.value != maximum)
  since = earlier_lighting?.period.end else recent.start

  var hours = List.filled(hours_per_week, Hour {})
  for level in light.recorded(state, room, Period(since, clock.now)) {
    // While a room has no sensors, one level lasts for many hours.
    var start = level.period.start
    while start < level.period.end {
      hour = first_hour(Period(start, level.period.end), clock)
      hours[hour.value].add(level.value, hour.period)
      start = hour.period.end
    }
  }

  // A room that has been dark throughout, as for a refit, says nothing of how it will be lit.
  if maximum > 0 and not hours.any(hour => hour.seen.lux() is some(lux) and lux > 0) {
    return Pattern { hours: List.filled(hours_per_week, Level { lux: maximum, is_estimate: true }) }
  }

  has_sensor = state.sensors_in(room).any(entry => entry.1.is_in_service(clock.now))
  Pattern { hours: hours.map(hour => hour.expected(maximum, has_sensor)) }
}

// The light that's expected throughout a period.
pub fn Pattern.project(self, period: Period, clock: LocalClock) -> List<Span<Level>> {
  var levels = List<Span<Level>>(), start = period.start
  while start < period.end {
    hour = first_hour(Period(start, period.end), clock)
    levels.push(Span { period: hour.period, value: @hours[hour.value] })
    start = hour.period.end
  }

  levels
}

// A line for each day. An estimate is marked with a star.
pub fn Pattern.describe(self) -> List<Text> {
  var lines = List<Text>()
  for i, day in ["mon", "tue", "wed", "thu", "fri", "sat", "sun"] {
    levels = @hours[i * 24..(i + 1) * 24].map(
      level => "{level.lux}{if level.is_estimate { "*" } else { "" }}"
    )
    lines.push("day={day} lux={levels.join(",")}")
  }

  lines
}
