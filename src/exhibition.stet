// Whether a planned exhibition fits, for `FITS` and `BOOK`.
import ./dose { Dose }
import ./forecast { Forecast, follow, rests_on_estimates, together }
import ./minutes { Minute, Period }
import ./plan { Plan, Visit }
import ./survey { Survey }
import ./units { Name }

// An object stays where it is now until `stored_from` or its first opening, and then rests between
// shows. The exhibition is judged without any booking for the show that it `replaces`.
pub data Exhibition { place: Name, period: Period, stored_from: Minute, replaces: Name? = none }
  where stored_from <= period.start

// `available` is the lux-hours that will remain at the opening, and `needed` is for the whole run.
pub data Fit { available: Int, needed: Dose, forecast: Forecast }

pub fn Exhibition.fit(self, edit survey: Survey, name: Name) -> Fit {
  plan = @plan(survey, name)
  used = plan.route.dose(edit survey, plan.allowance.window(@period.start))
  Fit {
    available: plan.allowance.remaining(used.total),
    needed: plan.route.dose(edit survey, @period),
    forecast: follow(edit survey, plan, @period.end),
  }
}

// The verdict on a group's plan, given the forecast that `fit` found for each of its members.
pub fn Exhibition.fit_together(self, edit survey: Survey, members: [Forecast]) -> Forecast {
  joint = together(members)
  leave_at = joint.leave_at else return joint

  // A member that could stay longer may meet its estimated light only after the group has left.
  is_estimate = members.any(member => {
    if not member.is_estimate or member.leave_at == leave_at { return member.is_estimate }
    rests_on_estimates(edit survey, @plan(survey, member.object), leave_at + 1)
  })

  Forecast { ..joint, is_estimate }
}

fn Exhibition.plan(self, survey: Survey, name: Name) -> Plan {
  now = survey.clock.now
  object = survey.state.object(name)
  venue = survey.state.place(@place)
  var others = survey.state.schedule(name, now)
  if @replaces is some(show) { others = others.without(show) }
  others.check_free(name, @period)

  first_opening = others.bookings.first().map(booking => booking.remaining(now).start)
  wait = Period(now, min(@stored_from, first_opening else @period.start))
  visits: List<Visit> = [Visit(object.moves.value_at(now), wait), Visit(venue, @period)]
  Plan(survey, name, object, visits, others.bookings)
}
