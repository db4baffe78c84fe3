// The light that a room is charged for, which is what its sensors measured or else an estimate.
import ./minutes { Period }
import ./readings { DayOfReadings }
import ./state { State }
import ./timeline { Span }
import ./units { Lux, Name }

pub data Level { lux: Lux, is_estimate: Bool }

// `heard` has an item for each sensor that's in service, which is none if it was silent.
fn charge(heard: [Lux?], maximum: Lux) -> Level {
  // **Outages.** Unless every sensor was heard, it's an estimate, and no less than the maximum.
  claim result.is_estimate == (heard.is_empty() or any reading in heard { reading is none })
  claim if result.is_estimate { result.lux >= maximum }

  // Light that was measured is charged, even if it's over the maximum and there's an outage.
  claim every reading in heard {
    if reading is some(lux) { result.lux >= lux }
  }

  // Nothing more is charged.
  claim (result.is_estimate and result.lux == maximum)
    or any reading in heard { reading == result.lux }

  var level = Level { lux: 0, is_estimate: heard.is_empty() }
  for i, reading in heard {
    invariant (level.lux == 0 and (i == 0 or level.is_estimate))
      or any earlier in heard { earlier == level.lux }

    match reading {
      some(lux) => level.lux = max(level.lux, lux)
      none => level.is_estimate = true
    }
  }

  if level.is_estimate { level.lux = max(level.lux, maximum) }
  level
}

// A room's light throughout a period in the past.
pub fn recorded(state: State, room: Name, period: Period) -> List<Span<Level>> {
  maximum = state.room(room).maximum
  sensors = state.sensors_in(room)
  var levels = List<Span<Level>>(), start = period.start
  while start < period.end {
    // Take as much as has one maximum, one set of sensors and one row of readings for each.
    day = minutes.day_of(start)
    declared = maximum.first_span(Period(start, period.end))
    var end = min(declared.period.end, (day + 1) * minutes.day), rows = List<DayOfReadings>()
    for (name, sensor) in sensors {
      if sensor.is_in_service(start) { rows.push(state.readings_on(name, day)) }
      if sensor.next_change(start) is some(change) { end = min(end, change) }
    }

    add_slots(edit levels, Period(start, end), rows, declared.value)
    start = end
  }

  levels
}

fn add_slots(edit levels: List<Span<Level>>, period: Period, rows: [DayOfReadings], maximum: Lux) {
  var heard = List<Lux?>(), start = period.start
  while start < period.end {
    end = if rows.is_empty() { period.end } else { min(readings.slot_end(start), period.end) }
    heard.clear()
    for row in rows { heard.push(row.at(start)) }
    levels.push(Span { period: Period(start, end), value: charge(heard, maximum) })
    start = end
  }
}
