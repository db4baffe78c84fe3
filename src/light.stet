// The light that a room is charged for, which is what its sensors measured or else an estimate.
import ./minutes { Minute, Period }
import ./readings { DayOfReadings }
import ./state { Sensor, State }
import ./timeline { Span }
import ./units { Lux, Name }

// `seen` is the brightest reading, if there was any. An estimate can have one too. `was_monitored`
// says that a sensor was in service then, even if it was silent. Both are only about the past.
pub data Level { lux: Lux, is_estimate: Bool, seen: Lux? = none, was_monitored: Bool = false }

// `heard` has an item for each sensor that's in service, which is none if it was silent.
fn charge(heard: [Lux?], maximum: Lux) -> Level {
  // **Outages.** Unless every sensor was heard, it's an estimate, and no less than the maximum.
  claim result.is_estimate == (heard.is_empty() or any reading in heard { reading is none })
  claim if result.is_estimate { result.lux >= maximum }

  // Light that was measured is charged, even if it's over the maximum and there's an outage.
  claim every reading in heard {
    if reading is some(lux) { result.lux >= lux }
  }

  // Nothing more is charged.
  claim (result.is_estimate and result.lux == maximum)
    or any reading in heard { reading == result.lux }

  // The brightest reading is kept for the weekly pattern, even if the maximum is what's charged.
  claim result.seen is none or any reading in heard { reading == result.seen }
  claim every reading in heard {
    if reading is some(lux) { result.seen is some(seen) and seen >= lux }
  }

  claim result.was_monitored == (heard.size > 0)

  var level = Level { lux: 0, is_estimate: heard.is_empty(), was_monitored: not heard.is_empty() }
  for i, reading in heard {
    invariant (level.seen is none and (i == 0 or level.is_estimate))
      or (level.seen is not none and any earlier in heard { earlier == level.seen })

    match reading {
      some(lux) => level.seen = max(level.seen else 0, lux)
      none => level.is_estimate = true
    }
  }

  level.lux = max(level.seen else 0, if level.is_estimate { maximum } else { 0 })
  level
}

// What each of these sensors that's in service reported for a minute's slot.
spec fn heard_at(state: State, sensors: [(Name, Sensor)], minute: Minute) -> [Lux?] {
  sensors.filter(entry => entry.1.is_in_service(minute)).map(entry => state.heard(entry.0, minute))
}

// A room's light throughout a period in the past.
pub fn recorded(state: State, room: Name, period: Period) -> List<Span<Level>> {
  // **A room's light.** Each minute is charged once, from the readings of all the sensors that were
  // then in service, and the maximum that was then declared.
  claim succeeds == state.rooms.has(room)
  claim if succeeds { timeline.fills(result, period.start, period.end) }
  claim if succeeds {
    every level in result {
      every minute in level.period.start..level.period.end {
        level.value == charge(
          heard_at(state, state.sensors_in(room), minute),
          state.room(room).maximum.value_at(minute),
        )
      }
    }
  }

  maximum = state.room(room).maximum
  sensors = state.sensors_in(room)
  var levels = List<Span<Level>>(), start = period.start
  while start < period.end {
    declared = maximum.first_span(Period(start, period.end))
    rows = first_rows(state, sensors, declared.period)
    add_slots(edit levels, rows.period, rows.value, declared.value)
    start = rows.period.end
  }

  levels
}

// Takes as much of a period as has one set of sensors, and one row of readings for each.
fn first_rows(
  state: State,
  sensors: [(Name, Sensor)],
  period: Period,
) -> Span<List<DayOfReadings>> {
  claim result.period.start == period.start and result.period.end <= period.end
  claim every minute in result.period.start..result.period.end {
    slots_at(result.value, minute) == heard_at(state, sensors, minute)
  }

  start = period.start
  day = minutes.day_of(start)
  var end = min(period.end, (day + 1) * minutes.day), rows = List<DayOfReadings>()
  for done, (name, sensor) in sensors {
    invariant start <= end <= min(period.end, (day + 1) * minutes.day)

    // None of the sensors so far enters or leaves service before `end`.
    invariant every minute in start..end {
      slots_at(rows, minute) == heard_at(state, sensors[..done], minute)
    }

    if sensor.is_in_service(start) { rows.push(state.readings_on(name, day)) }
    if sensor.next_change(start) is some(change) { end = min(end, change) }
  }

  Span { period: Period(start, end), value: rows }
}

spec fn slots_at(rows: [DayOfReadings], minute: Minute) -> [Lux?] {
  rows.map(row => row.at(minute))
}

fn add_slots(edit levels: List<Span<Level>>, period: Period, rows: [DayOfReadings], maximum: Lux) {
  claim (old levels).is_prefix_of(levels)
  claim timeline.fills(levels[(old levels).size..], period.start, period.end)
  claim every level in levels[(old levels).size..] {
    period.start <= level.period.start and level.period.end <= period.end
  }

  claim every level in levels[(old levels).size..] {
    every minute in level.period.start..level.period.end {
      level.value == charge(slots_at(rows, minute), maximum)
    }
  }

  var heard = List<Lux?>(), start = period.start
  while start < period.end {
    end = if rows.is_empty() { period.end } else { min(readings.slot_end(start), period.end) }
    heard.clear()
    for row in rows { heard.push(row.at(start)) }
    prove every minute in start..end { heard == slots_at(rows, minute) }
    levels.push(Span { period: Period(start, end), value: charge(heard, maximum) })
    start = end
  }
}
