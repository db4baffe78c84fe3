// A room's weekly pattern, which is the light that's expected in each hour of the museum's week.
import ./light { Level }
import ./local_clock { LocalClock }
import ./minutes { Minute, Period }
import ./state { State }
import ./timeline { Span, Timeline }
import ./units { Lux, Name }

const hours_per_week = 7 * 24
const weeks_remembered = 4

// The hours are local, starting on Monday, so opening hours stay put when the clocks change.
pub type Pattern { pub readonly hours: List<Level> } where hours.size == hours_per_week

type Average { lux_minutes: Int = 0, minutes: Int = 0 }

fn Average.add(edit self, lux: Lux, period: Period) {
  @lux_minutes += lux * period.length()
  @minutes += period.length()
}

fn Average.lux(self) -> Lux? {
  // It's rounded up, and by less than a lux.
  claim (result is none) == (@minutes == 0)
  claim if result is some(lux) and @minutes > 0 {
    (lux - 1) * @minutes < @lux_minutes <= lux * @minutes
  }

  if @minutes == 0 { none } else { @lux_minutes.ceil_div(@minutes) }
}

// One hour of the week, over the weeks that are remembered. A minute is `monitored` if a sensor was
// in service, and `measured` too if all were heard. Both have what it was charged. It's `seen` if
// any sensor was heard, at the brightest reading.
type Hour {
  monitored: Average = Average {},
  measured: Average = Average {},
  seen: Average = Average {},
}

fn Hour.add(edit self, level: Level, period: Period) {
  if level.was_monitored { @monitored.add(level.lux, period) }
  if not level.is_estimate { @measured.add(level.lux, period) }
  if level.seen is some(lux) { @seen.add(lux, period) }
}

// What's known of a room apart from any one hour. `has_seen_light` is about all the minutes that
// its pattern is learned from.
data Conditions { maximum_now: Lux, has_sensor_now: Bool, has_seen_light: Bool }

fn Hour.expected(self, room: Conditions) -> Level {
  // **Silent sensors.** No outage makes an hour dimmer than the average of what was seen in it, or
  // of what was measured.
  claim if @seen.minutes > 0 { result.lux * @seen.minutes >= @seen.lux_minutes }
  claim if @measured.minutes > 0 { result.lux * @measured.minutes >= @measured.lux_minutes }

  // **Lasting outages.** If they took half of the time, the charges are expected to go on.
  spec outage_minutes = @monitored.minutes - @measured.minutes
  spec is_half_out = 0 < @monitored.minutes <= 2 * outage_minutes
  claim if is_half_out { result.lux * @monitored.minutes >= @monitored.lux_minutes }

  // A room with no sensor, or a dark one that may be lit, is expected to reach its maximum.
  spec is_unknown = not room.has_sensor_now or (room.maximum_now > 0 and not room.has_seen_light)
  claim if is_unknown { result.lux >= room.maximum_now }

  // Anything but the average of the minutes in which every sensor was heard is an estimate too.
  claim result.is_estimate == (is_unknown or is_half_out or @measured.lux() != result.lux)

  // A shorter outage is expected to be mended, and its charge says nothing about a room's habits.
  measured = @measured.lux()
  var lux = max(measured else room.maximum_now, @seen.lux() else 0)
  is_lasting = @monitored.minutes > 0 and 2 * @measured.minutes <= @monitored.minutes
  if is_lasting and @monitored.lux() is some(charged) { lux = max(lux, charged) }

  // A room that has been dark throughout, as for a refit, says nothing of how it will be lit.
  is_unlit = room.maximum_now > 0 and not room.has_seen_light
  needs_maximum = is_unlit or not room.has_sensor_now
  if needs_maximum { lux = max(lux, room.maximum_now) }
  Level { lux, is_estimate: needs_maximum or is_lasting or measured != lux }
}

// The hour of the week in which a period starts, and as much of the period as is in that hour.
fn first_hour(period: Period, clock: LocalClock) -> Span<Int> {
  position = clock.minute_of_week(period.start)
  end = min(period.start + minutes.hour - position % minutes.hour, period.end)
  Span { period: Period(period.start, end), value: position / minutes.hour }
}

pub fn learn(state: State, room: Name, clock: LocalClock) -> Pattern {
  // **No sensors.** While a room has none in service, it's never expected to be below its maximum,
  // or to be measured.
  claim if succeeds and not state.sensors_in(room).any(entry => entry.1.is_in_service(clock.now)) {
    every level in result.hours {
      level.is_estimate and level.lux >= state.room(room).maximum.value_at(clock.now)
    }
  }

  // **Dark rooms.** One that may be lit is never expected to be dark all week.
  claim if succeeds and state.room(room).maximum.value_at(clock.now) > 0 {
    any level in result.hours { level.lux > 0 }
  }

  declared = state.room(room).maximum
  hours = add_up_hours(light.recorded(state, room, learning_period(declared, clock.now)), clock)
  conditions = Conditions {
    maximum_now: declared.value_at(clock.now),
    has_sensor_now: state.sensors_in(room).any(entry => entry.1.is_in_service(clock.now)),
    has_seen_light: hours.any(hour => hour.seen.lux() is some(lux) and lux > 0),
  }

  Pattern { hours: hours.map(hour => hour.expected(conditions)) }
}

// A new maximum means that the room has been relit, so what came before is no guide.
fn learning_period(declared: Timeline<Lux>, now: Minute) -> Period {
  maximum = declared.value_at(now)
  recent = Period(now - weeks_remembered * minutes.week, now)
  earlier_lighting = declared.spans(recent).last_where(span => span.value != maximum)
  Period(earlier_lighting?.period.end else recent.start, now)
}

fn add_up_hours(levels: [Span<Level>], clock: LocalClock) -> List<Hour> {
  var hours = List.filled(hours_per_week, Hour {})
  for level in levels {
    // While a room has no sensors, one level lasts for many hours.
    var start = level.period.start
    while start < level.period.end {
      hour = first_hour(Period(start, level.period.end), clock)
      hours[hour.value].add(level.value, hour.period)
      start = hour.period.end
    }
  }

  hours
}

// The light that's expected throughout a period.
pub fn Pattern.project(self, period: Period, clock: LocalClock) -> List<Span<Level>> {
  var levels = List<Span<Level>>(), start = period.start
  while start < period.end {
    hour = first_hour(Period(start, period.end), clock)
    levels.push(Span { period: hour.period, value: @hours[hour.value] })
    start = hour.period.end
  }

  levels
}

// A line for each day. An estimate is marked with a star.
pub fn Pattern.describe(self) -> List<Text> {
  var lines = List<Text>()
  for i, day in ["mon", "tue", "wed", "thu", "fri", "sat", "sun"] {
    levels = @hours[i * 24..(i + 1) * 24].map(
      level => "{level.lux}{if level.is_estimate { "*" } else { "" }}"
    )
    lines.push("day={day} lux={levels.join(",")}")
  }

  lines
}
