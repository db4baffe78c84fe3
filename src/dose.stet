// An amount of light. It's counted exactly, in lux-minutes, and is rounded only to be shown.
import ./light { Level }
import ./minutes
import ./timeline { Span }

pub type LuxMinutes = Int

// `estimated` is the part of `total` that was charged during the `estimated_minutes`.
pub data Dose { total: LuxMinutes = 0, estimated: LuxMinutes = 0, estimated_minutes: Int = 0 }

pub fn Dose.plus(self, other: Dose) -> Dose {
  Dose {
    total: @total + other.total,
    estimated: @estimated + other.estimated,
    estimated_minutes: @estimated_minutes + other.estimated_minutes,
  }
}

spec fn lux_minutes(level: Span<Level>) -> Int {
  level.value.lux * (level.period.end - level.period.start)
}

pub fn of(levels: [Span<Level>]) -> Dose {
  claim result.total == levels.sum(level => lux_minutes(level))
  claim result.estimated
    == levels.sum(level => if level.value.is_estimate { lux_minutes(level) } else { 0 })

  // `estimate=yes` rests on this, since an outage can be charged at 0 lux.
  claim result.estimated_minutes == levels.sum(level => if level.value.is_estimate {
    level.period.end - level.period.start
  } else {
    0
  })

  claim (result.estimated_minutes > 0) == any level in levels {
    level.value.is_estimate and level.period.start < level.period.end
  }

  var sum = Dose {}
  for level in levels {
    length = level.period.length()
    sum.total += level.value.lux * length
    if level.value.is_estimate {
      sum.estimated += level.value.lux * length
      sum.estimated_minutes += length
    }
  }

  sum
}

// Adding up a period in two parts loses no light, and no mark of an estimate.
pub proof fn parts_add_up(levels: [Span<Level>], cut: Size) {
  require cut <= levels.size
  claim of(levels[..cut]).plus(of(levels[cut..])) == of(levels)
}

// This rounds up, so that exposure is never understated.
pub fn in_lux_hours(exposure: LuxMinutes) -> Int { exposure.ceil_div(minutes.hour) }

pub fn Dose.describe(self) -> Text {
  estimates = "estimated={in_lux_hours(@estimated)} estimated-minutes={@estimated_minutes}"
  "lux-hours={in_lux_hours(@total)} {estimates}"
}
