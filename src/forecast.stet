// Works out when an object has to return to storage.
import ./allowance { Allowance }
import ./dose { Dose }
import ./itinerary { Itinerary }
import ./minutes { Minute, Period }
import ./reserve { Routes }
import ./schedule { Booking, Schedule }
import ./spending
import ./state { Object, Place, State }
import ./survey { Survey }
import ./timeline { Span }
import ./units { Name }

// How far ahead a forecast looks.
pub const horizon = 10 * minutes.year

// `leave_at` is none if the object can stay for the whole period that was asked about. For a group,
// `object` is the member that has to leave first. `is_estimate` says that the answer rests on light
// that wasn't measured, in the past or in the pattern. If a booking alone sets the time, `for_show`
// is its show.
pub data Forecast { object: Name, leave_at: Minute?, is_estimate: Bool, for_show: Name? = none }

// An object stays where it is now until `stored_from` or its first opening, and then rests between
// shows. The exhibition is judged without any booking for the show that it `replaces`.
pub data Exhibition { place: Name, period: Period, stored_from: Minute, replaces: Name? = none }
  where stored_from <= period.start

// `available` is the lux-hours that will remain at the opening, and `needed` is for the whole run.
pub data Fit { available: Int, needed: Dose, outlook: Forecast }

// `needed` is the light that a booking still has to come.
pub data Prospect { object: Name, booking: Booking, fits: Bool, needed: Dose }

// The forecast for a group, given one for each of its members.
pub fn together(members: [Forecast]) -> Forecast {
  require not members.is_empty()

  // **Groups.** No member is kept on display past its own time.
  claim every member in members {
    if member.leave_at is some(own) { result.leave_at is some(joint) and joint <= own }
  }

  // The group leaves only when the member that's named has to.
  claim any member in members {
    member.object == result.object
      and member.leave_at == result.leave_at
      and member.for_show == result.for_show
  }

  claim result.is_estimate == any member in members { member.is_estimate }

  var first = members[0]
  for member in members {
    if member.leaves_before(first) { first = member }
  }

  Forecast { ..first, is_estimate: members.any(member => member.is_estimate) }
}

fn Forecast.leaves_before(self, other: Forecast) -> Bool {
  own = @leave_at else return false
  others = other.leave_at else return true
  own < others
}

// When one object, or a group's members, have to leave where they are now.
pub fn rotation(edit survey: Survey, members: [Name]) -> Forecast {
  until = survey.clock.now + horizon
  together(members.map(member => rotation_before(edit survey, member, until)))
}

// The same forecast, or none unless they have to leave by `deadline`. A near one is quicker.
pub fn due(edit survey: Survey, members: [Name], deadline: Minute) -> Forecast? {
  until = min(deadline + 1, survey.clock.now + horizon)
  outlooks = members.map(member => rotation_before(edit survey, member, until))
  joint = together(outlooks)
  if joint.leave_at is none { return none }
  if joint.is_estimate { return joint }

  // A member that could stay longer may meet its estimated light only after the deadline.
  is_estimate = outlooks.any(outlook => {
    outlook.leave_at is none and rotation(edit survey, [outlook.object]).is_estimate
  })

  Forecast { ..joint, is_estimate }
}

// When an object has to leave the place where it is now, if that's before `until`.
fn rotation_before(edit survey: Survey, name: Name, until: Minute) -> Forecast {
  now = survey.clock.now
  object = survey.state.object(name)
  place = object.moves.value_at(now)
  if place is :storage {
    return Forecast { object: name, leave_at: none, is_estimate: false }
  }

  // The minute of the next opening is judged too, since a show is named only if it's the sole
  // reason.
  schedule = survey.state.schedule(name, now)
  unopened = schedule.bookings.filter(booking => now < booking.period.start)
  stay = Period(now, min(until, unopened.first().map(next => next.period.start + 1) else until))
  var route = itinerary.recorded(survey.state, object, object.allowance.window(now))
  route.plan(survey.state, place, stay)
  var outlook = follow(edit survey, name, object.allowance, route, stay)

  next = unopened.first() else return outlook
  if outlook.leave_at is none and stay.has(next.period.start) {
    outlook = Forecast { ..outlook, leave_at: next.period.start, for_show: next.show }
  }

  end = outlook.leave_at else until
  closing = min(on_show_until(survey.state, schedule, place, now), end)
  on_show = Span { period: Period(now, closing), value: place }
  visit = Span { period: Period(closing, end), value: place }
  plan = Plan(survey, name, object, [visit], unopened, [on_show])
  if plan.has_estimated_booking(edit survey) { outlook.is_estimate = true }
  plan.keep_reserve(edit survey, outlook)
}

// The closing of an object's open booking, if that's in the room of `place`, or else `now`.
fn on_show_until(state: State, schedule: Schedule, place: Place, now: Minute) -> Minute {
  open = schedule.bookings.first_where(booking => booking.period.has(now)) else return now
  if state.room_of(state.place(open.place)) == state.room_of(place) { open.period.end } else { now }
}

pub fn fit(edit survey: Survey, name: Name, exhibition: Exhibition) -> Fit {
  period = exhibition.period
  plan = exhibition.plan(survey, name)
  used = plan.route.dose(edit survey, plan.allowance.window(period.start))
  Fit {
    available: plan.allowance.remaining(used.total),
    needed: plan.route.dose(edit survey, period),
    outlook: plan.keep_reserve(edit survey, plan.follow_until(edit survey, period.end)),
  }
}

// The verdict on a group's plan, given the outlook that `fit` found for each of its members.
pub fn fit_together(edit survey: Survey, members: [Forecast], exhibition: Exhibition) -> Forecast {
  joint = together(members)
  leave_at = joint.leave_at else return joint

  // A member that could stay longer may meet its estimated light only after the group has left.
  is_estimate = members.any(member => {
    if not member.is_estimate or member.leave_at == leave_at { return member.is_estimate }
    plan = exhibition.plan(survey, member.object)
    plan.follow_until(edit survey, leave_at + 1).is_estimate
  })

  Forecast { ..joint, is_estimate }
}

// How each of an object's bookings stands, if it's stored from now apart from them.
pub fn prospects(edit survey: Survey, name: Name, schedule: Schedule) -> List<Prospect> {
  now = survey.clock.now
  bookings = schedule.bookings
  if bookings.is_empty() { return [] }

  plan = Plan(survey, name, survey.state.object(name), [], bookings)
  bookings.map(booking => {
    period = booking.remaining(now)
    fits = follow(edit survey, name, plan.allowance, plan.route, period).leave_at is none
    Prospect { object: name, booking, fits, needed: plan.route.dose(edit survey, period) }
  })
}

fn Exhibition.plan(self, survey: Survey, name: Name) -> Plan {
  now = survey.clock.now
  object = survey.state.object(name)
  venue = survey.state.place(@place)
  var others = survey.state.schedule(name, now)
  if @replaces is some(show) { others = others.without(show) }
  others.check_free(name, @period)

  first_opening = others.bookings.first().map(booking => booking.remaining(now).start)
  wait = Period(now, min(@stored_from, first_opening else @period.start))
  visits = [
    Span { period: wait, value: object.moves.value_at(now) },
    Span { period: @period, value: venue },
  ]
  Plan(survey, name, object, visits, others.bookings)
}

// `route` is where an object has been while its light still counts, and then where it will be.
// That's in storage, apart from its `bookings` and its visits. `unbooked` has those that can rob.
type Plan {
  object: Name,
  allowance: Allowance,
  bookings: List<Booking>,
  route: Itinerary,
  unbooked: Itinerary,
}

// The light of a visit that's `on_show` counts, but it never robs.
fn Plan.new(
  survey: Survey,
  name: Name,
  object: Object,
  visits: [Span<Place>],
  bookings: [Booking],
  on_show: [Span<Place>] = [],
) -> Plan {
  now = survey.clock.now
  shows = bookings.map(booking => {
    Span { period: booking.remaining(now), value: survey.state.place(booking.place) }
  })

  past = object.allowance.window(now)
  var route = itinerary.recorded(survey.state, object, past)
  route.plan_visits(survey.state, on_show + visits + shows)
  var unbooked = itinerary.in_one_place(survey.state, :storage, past)
  unbooked.plan_visits(survey.state, visits)
  Plan { object: name, allowance: object.allowance, bookings, route, unbooked }
}

// Brings a forecast forward to the first minute that robs a booking, if that's sooner.
fn Plan.keep_reserve(self, edit survey: Survey, take outlook: Forecast) -> Forecast {
  routes = Routes { whole: @route, unbooked: @unbooked }
  robbed = @bookings.filter_map(booking => {
    booked = booking.remaining(survey.clock.now)
    reserve.first_robbing(edit survey, @allowance, routes, booked).map(at => (at, booking.show))
  })

  (minute, show) = robbed.min_by(((at, _)) => at) else return outlook
  if outlook.leave_at is some(own) and own <= minute { return outlook }
  Forecast { ..@follow_until(edit survey, minute + 1), leave_at: minute, for_show: show }
}

fn Plan.follow_until(self, edit survey: Survey, end: Minute) -> Forecast {
  outlook = follow(edit survey, @object, @allowance, @route, Period(survey.clock.now, end))
  Forecast { ..outlook, is_estimate: outlook.is_estimate or @has_estimated_booking(edit survey) }
}

fn Plan.has_estimated_booking(self, edit survey: Survey) -> Bool {
  now = survey.clock.now
  @bookings.any(booking => @route.dose(edit survey, booking.remaining(now)).estimated_minutes > 0)
}

// Follows a route through a period, as far as the first minute out of storage that would exceed
// the allowance.
fn follow(
  edit survey: Survey,
  name: Name,
  limit: Allowance,
  route: Itinerary,
  period: Period,
) -> Forecast {
  leave_at = spending.first_overspent(edit survey, limit, route, period)

  // The minute that would be one too many is part of what the answer rests on.
  judged = Period(period.start, leave_at.map(minute => minute + 1) else period.end)
  is_estimate = route.out_of_storage(judged).any(outing => {
    counting = Period(limit.window(outing.start).start, outing.end)
    route.dose(edit survey, counting).estimated_minutes > 0
  })

  Forecast { object: name, leave_at, is_estimate }
}
