// The records keep time in whole minutes.

// Minutes since the start of 1970, in UTC.
pub type Minute = Int

pub const hour = 60
pub const day = 24 * hour
pub const week = 7 * day
pub const year = 365 * day + 6 * hour

pub fn of(moment: Moment) -> Minute { moment.seconds().floor_div(60) }

// Days since the start of 1970, in UTC.
pub fn day_of(minute: Minute) -> Int { minute.floor_div(day) }

// The minutes from `start` up to `end`, which isn't included.
pub data Period { start: Minute, end: Minute } where start <= end

pub fn Period.new(start: Minute, end: Minute) -> Period {
  require start <= end

  Period { start, end }
}

pub fn Period.length(self) -> Int { @end - @start }

pub fn Period.has(self, minute: Minute) -> Bool { @start <= minute < @end }

pub fn Period.overlap(self, other: Period) -> Period? {
  start = max(@start, other.start)
  end = min(@end, other.end)
  if start < end { Period(start, end) } else { none }
}

// Cuts a period in two at a midnight in UTC, unless it's within one day. It takes the day whose
// number is roundest in binary, so that overlapping periods break into mostly the same pieces.
pub fn Period.split(self) -> (Period, Period)? {
  claim if result is some((earlier, later)) {
    earlier.start == @start and earlier.end == later.start and later.end == @end
  }

  claim if result is some((earlier, _)) { @start < earlier.end < @end }

  first_day = day_of(@start)
  last_day = day_of(@end - 1)
  if last_day <= first_day { return none }

  var step = 1 << 16
  while last_day - last_day.floor_mod(step) <= first_day { step /= 2 }
  midnight = (last_day - last_day.floor_mod(step)) * day
  (Period(@start, midnight), Period(midnight, @end))
}
