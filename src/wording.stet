// The lines that several requests have in their replies.
import ./forecast { Forecast }
import ./local_clock { LocalClock }
import ./minutes { Minute }
import ./prospect { Prospect }
import ./survey { Survey }
import ./units { Name }

pub fn describe_bookings(take prospects: List<Prospect>, clock: LocalClock) -> List<Text> {
  prospects.sort_by(it => (it.booking.period.start, it.booking.show[..], it.object[..]))
  prospects.map(prospect => describe_booking(prospect, clock))
}

pub fn describe_booking(prospect: Prospect, clock: LocalClock) -> Text {
  Prospect { object, booking, fits, needed } = prospect
  terms = "place={booking.place} {clock.format_period(booking.period)}"
  "show={booking.show} object={object} {terms} fits={yes_or_no(fits)} {needed.describe()}"
}

pub fn describe_fit(survey: Survey, display: Name, forecast: Forecast) -> Text {
  "fits={yes_or_no(forecast.leave_at is none)} {describe_forecast(survey, display, forecast)}"
}

pub fn describe_forecast(survey: Survey, display: Name, forecast: Forecast) -> Text {
  leave = time_or_none(forecast.leave_at, survey.clock)
  answer = "leave={leave} estimate={yes_or_no(forecast.is_estimate)}"
  reason = if forecast.for_show is some(show) { " for={show}" } else { "" }
  if not survey.state.groups.has(display) { return "object={display} {answer}{reason}" }
  if forecast.leave_at is none { return "group={display} {answer}" }
  "group={display} {answer} limited-by={forecast.object}{reason}"
}

pub fn time_or_none(time: Minute?, clock: LocalClock) -> Text {
  if time is some(minute) { clock.format(minute) } else { "none" }
}

pub fn yes_or_no(answer: Bool) -> Str {
  if answer { "yes" } else { "no" }
}
