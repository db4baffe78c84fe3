// How much light an object may have.
import ./dose { LuxMinutes }
import ./minutes { Minute, Period }

// The upper limit is more than a century of the brightest light that a sensor can report.
pub type LuxHours = Int where 0 <= it <= 1_000_000_000_000
pub type Years = Int where 1 <= it <= 100

// So many lux-hours in any stretch of so many years. Light that's older than that no longer counts.
pub data Allowance { lux_hours: LuxHours, years: Years }

// The period whose light counts against the allowance at the time `end`.
pub fn Allowance.window(self, end: Minute) -> Period { Period(end - @years * minutes.year, end) }

// What remains in whole lux-hours, which is negative if the object has had too much.
pub fn Allowance.remaining(self, used: LuxMinutes) -> Int {
  // It's never overstated, so even the least overexposure shows.
  claim result * 60 <= @lux_hours * 60 - used < (result + 1) * 60

  @lux_hours - dose.in_lux_hours(used)
}
