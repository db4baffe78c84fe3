// Times as the museum's staff read and write them.
import zone { Zone }
import ./minutes { Minute, Period }
import ./refusal { Refusal }

// The museum's clock, stopped for the length of one request.
pub data LocalClock { zone: Zone, now: Minute }

fn moment_of(minute: Minute) -> Moment { Moment.from_seconds(minute * 60) }

// Reads `now` or an ISO 8601 time, which is the museum's own unless it has an offset.
pub fn LocalClock.parse(self, word: Str) -> Minute {
  if word == "now" { return @now }
  parsed = zone.parse_iso8601(word) else fail Refusal.invalid("a time such as 2027-01-31T14:30")
  if not (1970 <= parsed.local_time().date.year <= 2199) {
    fail Refusal.invalid("a year from 1970 to 2199")
  }

  :unique(moment) = parsed.moment_in(@zone)
    else fail Refusal.invalid("an offset such as -05:00, since the clocks change at that time")
  minutes.of(moment)
}

pub fn LocalClock.format(self, minute: Minute) -> Text {
  @zone.format("%Y-%m-%dT%H:%M%:z", moment_of(minute))
}

pub fn LocalClock.format_period(self, period: Period) -> Text {
  "from={@format(period.start)} until={@format(period.end)}"
}

// Minutes since the start of Monday, by the museum's clocks.
pub fn LocalClock.minute_of_week(self, minute: Minute) -> Int {
  offset = @zone.offset_at(moment_of(minute)).seconds.floor_div(60)
  (minute + offset + 3 * minutes.day).floor_mod(minutes.week)  // 1970 began on a Thursday.
}
