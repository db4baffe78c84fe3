// Whether a booking still has its light, for `BOOKINGS` and `RESCHEDULE`.
import ./dose { Dose }
import ./plan { Plan }
import ./schedule { Booking, Schedule }
import ./spending
import ./survey { Survey }
import ./units { Name }

// `needed` is the light that a booking still has to come.
pub data Prospect { object: Name, booking: Booking, fits: Bool, needed: Dose }

// How each of an object's bookings stands, if it's stored from now apart from them.
pub fn prospects_of(edit survey: Survey, name: Name, schedule: Schedule) -> List<Prospect> {
  now = survey.clock.now
  bookings = schedule.bookings
  if bookings.is_empty() { return [] }

  plan = Plan(survey, name, survey.state.object(name), [], bookings)
  bookings.map(booking => {
    period = booking.remaining(now)
    fits = spending.first_overspent(edit survey, plan, period) is none
    Prospect { object: name, booking, fits, needed: plan.route.dose(edit survey, period) }
  })
}
