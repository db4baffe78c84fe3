// Works out when an object has to return to storage.
import ./dose { Dose }
import ./minutes { Minute, Period }
import ./plan { Plan, Visit }
import ./reserve
import ./schedule { Booking, Schedule }
import ./spending
import ./state { Place, State }
import ./survey { Survey }
import ./units { Name }

// How far ahead a forecast looks.
pub const horizon = 10 * minutes.year

// `leave_at` is none if the object can stay for the whole period that was asked about. For a group,
// `object` is the member that has to leave first. `is_estimate` says that the answer rests on light
// that wasn't measured, in the past or in the pattern. If a booking alone sets the time, `for_show`
// is its show.
pub data Forecast { object: Name, leave_at: Minute?, is_estimate: Bool, for_show: Name? = none }

// An object stays where it is now until `stored_from` or its first opening, and then rests between
// shows. The exhibition is judged without any booking for the show that it `replaces`.
pub data Exhibition { place: Name, period: Period, stored_from: Minute, replaces: Name? = none }
  where stored_from <= period.start

// `available` is the lux-hours that will remain at the opening, and `needed` is for the whole run.
pub data Fit { available: Int, needed: Dose, outlook: Forecast }

// `needed` is the light that a booking still has to come.
pub data Prospect { object: Name, booking: Booking, fits: Bool, needed: Dose }

// The forecast for a group, given one for each of its members.
pub fn together(members: [Forecast]) -> Forecast {
  require not members.is_empty()

  // **Groups.** No member is kept on display past its own time.
  claim every member in members {
    if member.leave_at is some(own) { result.leave_at is some(joint) and joint <= own }
  }

  // The group leaves only when the member that's named has to.
  claim any member in members {
    member.object == result.object
      and member.leave_at == result.leave_at
      and member.for_show == result.for_show
  }

  claim result.is_estimate == any member in members { member.is_estimate }

  var first = members[0]
  for member in members {
    if member.leaves_before(first) { first = member }
  }

  Forecast { ..first, is_estimate: members.any(member => member.is_estimate) }
}

fn Forecast.leaves_before(self, other: Forecast) -> Bool {
  own = @leave_at else return false
  others = other.leave_at else return true
  own < others
}

// When one object, or a group's members, have to leave where they are now.
pub fn rotation(edit survey: Survey, members: [Name]) -> Forecast {
  until = survey.clock.now + horizon
  together(members.map(member => rotation_before(edit survey, member, until)))
}

// The same forecast, or none unless they have to leave by `deadline`. A near one is quicker.
pub fn due(edit survey: Survey, members: [Name], deadline: Minute) -> Forecast? {
  until = min(deadline + 1, survey.clock.now + horizon)
  outlooks = members.map(member => rotation_before(edit survey, member, until))
  joint = together(outlooks)
  if joint.leave_at is none { return none }
  if joint.is_estimate { return joint }

  // A member that could stay longer may meet its estimated light only after the deadline.
  is_estimate = outlooks.any(outlook => {
    outlook.leave_at is none and rotation(edit survey, [outlook.object]).is_estimate
  })

  Forecast { ..joint, is_estimate }
}

// When an object has to leave the place where it is now, if that's before `until`.
fn rotation_before(edit survey: Survey, name: Name, until: Minute) -> Forecast {
  now = survey.clock.now
  object = survey.state.object(name)
  place = object.moves.value_at(now)
  if place is :storage {
    return Forecast { object: name, leave_at: none, is_estimate: false }
  }

  // Light is kept only for the bookings that haven't opened, and the stay ends at the first.
  schedule = survey.state.schedule(name, now)
  unopened = schedule.bookings.filter(booking => now < booking.period.start)
  next = unopened.first_where(booking => booking.period.start < until)
  end = next?.period.start else until
  booked_until = min(on_show_until(survey.state, schedule, place, now), end)
  stay = Visit { place, period: Period(now, end), booked_until }
  forecast = follow(edit survey, Plan(survey, name, object, [stay], unopened), end)

  if forecast.leave_at is none and next is some(booking) {
    staying = Plan(survey, name, object, [Visit(place, Period(now, end + 1))], [])
    return forecast.leave_for(edit survey, booking, staying)
  }

  forecast
}

// The closing of an object's open booking, if that's in the room of `place`, or else `now`.
fn on_show_until(state: State, schedule: Schedule, place: Place, now: Minute) -> Minute {
  open = schedule.bookings.first_where(booking => booking.period.has(now)) else return now
  if state.room_of(state.place(open.place)) == state.room_of(place) { open.period.end } else { now }
}

pub fn fit(edit survey: Survey, name: Name, exhibition: Exhibition) -> Fit {
  period = exhibition.period
  plan = exhibition.plan(survey, name)
  used = plan.route.dose(edit survey, plan.allowance.window(period.start))
  Fit {
    available: plan.allowance.remaining(used.total),
    needed: plan.route.dose(edit survey, period),
    outlook: follow(edit survey, plan, period.end),
  }
}

// The verdict on a group's plan, given the outlook that `fit` found for each of its members.
pub fn fit_together(edit survey: Survey, members: [Forecast], exhibition: Exhibition) -> Forecast {
  joint = together(members)
  leave_at = joint.leave_at else return joint

  // A member that could stay longer may meet its estimated light only after the group has left.
  is_estimate = members.any(member => {
    if not member.is_estimate or member.leave_at == leave_at { return member.is_estimate }
    rests_on_estimates(edit survey, exhibition.plan(survey, member.object), leave_at + 1)
  })

  Forecast { ..joint, is_estimate }
}

// How each of an object's bookings stands, if it's stored from now apart from them.
pub fn prospects(edit survey: Survey, name: Name, schedule: Schedule) -> List<Prospect> {
  now = survey.clock.now
  bookings = schedule.bookings
  if bookings.is_empty() { return [] }

  plan = Plan(survey, name, survey.state.object(name), [], bookings)
  bookings.map(booking => {
    period = booking.remaining(now)
    fits = spending.first_overspent(edit survey, plan, period) is none
    Prospect { object: name, booking, fits, needed: plan.route.dose(edit survey, period) }
  })
}

fn Exhibition.plan(self, survey: Survey, name: Name) -> Plan {
  now = survey.clock.now
  object = survey.state.object(name)
  venue = survey.state.place(@place)
  var others = survey.state.schedule(name, now)
  if @replaces is some(show) { others = others.without(show) }
  others.check_free(name, @period)

  first_opening = others.bookings.first().map(booking => booking.remaining(now).start)
  wait = Period(now, min(@stored_from, first_opening else @period.start))
  visits: List<Visit> = [Visit(object.moves.value_at(now), wait), Visit(venue, @period)]
  Plan(survey, name, object, visits, others.bookings)
}

// Follows a plan from now. The object has to leave at the first minute before `until` that
// overspends or robs. A show is named only if robbing it is the sole reason.
pub fn follow(edit survey: Survey, plan: Plan, until: Minute) -> Forecast {
  overspent = spending.first_overspent(edit survey, plan, Period(survey.clock.now, until))
  robbery = reserve.first_robbery(edit survey, plan, overspent else until)
  leave_at = robbery?.at else overspent

  // The minute that would be one too many is part of what the answer rests on.
  judged_until = leave_at.map(minute => minute + 1) else until
  is_estimate = rests_on_estimates(edit survey, plan, judged_until)
  Forecast { object: plan.object, leave_at, is_estimate, for_show: robbery?.show }
}

// An object that could stay where it is until its next opening has to leave then. That minute is
// judged on the plan of `staying` for it, since again a show is named only if it's the sole reason.
pub fn Forecast.leave_for(self, edit survey: Survey, next: Booking, staying: Plan) -> Forecast {
  opening = Period(next.period.start, next.period.start + 1)
  would_overspend = spending.first_overspent(edit survey, staying, opening) is not none
  Forecast {
    object: @object,
    leave_at: opening.start,
    is_estimate: @is_estimate or rests_on_estimates(edit survey, staying, opening.end),
    for_show: if would_overspend { none } else { next.show },
  }
}

// Whether estimated light counts in a minute out of storage before `until`, or is expected in any
// booking that light is kept for.
pub fn rests_on_estimates(edit survey: Survey, plan: Plan, until: Minute) -> Bool {
  now = survey.clock.now
  counted = plan.route.out_of_storage(Period(now, until))
    .map(outing => Period(plan.allowance.window(outing.start).start, outing.end))
  booked = plan.bookings.map(booking => booking.remaining(now))
  (booked + counted).any(period => plan.route.dose(edit survey, period).estimated_minutes > 0)
}
