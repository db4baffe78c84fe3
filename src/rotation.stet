// When an object on display has to return to storage, for `ROTATE` and `DUE`.
import ./forecast { Forecast, follow, horizon, together }
import ./minutes { Minute, Period }
import ./plan { Plan, Visit }
import ./schedule { Schedule }
import ./state { Place, State }
import ./survey { Survey }
import ./units { Name }

// When one object, or a group's members, have to leave where they are now.
pub fn when_to_leave(edit survey: Survey, members: [Name]) -> Forecast {
  until = survey.clock.now + horizon
  together(members.map(member => rotation_before(edit survey, member, until)))
}

// The same forecast, or none unless they have to leave by `deadline`. A near one is quicker.
pub fn due(edit survey: Survey, members: [Name], deadline: Minute) -> Forecast? {
  until = min(deadline + 1, survey.clock.now + horizon)
  forecasts = members.map(member => rotation_before(edit survey, member, until))
  joint = together(forecasts)
  if joint.leave_at is none { return none }
  if joint.is_estimate { return joint }

  // A member that could stay longer may meet its estimated light only after the deadline.
  is_estimate = forecasts.any(forecast => {
    forecast.leave_at is none and when_to_leave(edit survey, [forecast.object]).is_estimate
  })

  Forecast { ..joint, is_estimate }
}

// When an object has to leave the place where it is now, if that's before `until`.
fn rotation_before(edit survey: Survey, name: Name, until: Minute) -> Forecast {
  now = survey.clock.now
  object = survey.state.object(name)
  place = object.moves.value_at(now)
  if place is :storage {
    return Forecast { object: name, leave_at: none, is_estimate: false }
  }

  // Light is kept only for the bookings that haven't opened, and the stay ends at the first.
  schedule = survey.state.schedule(name, now)
  unopened = schedule.bookings.filter(booking => now < booking.period.start)
  next = unopened.first_where(booking => booking.period.start < until)
  end = next?.period.start else until
  booked_until = min(on_show_until(survey.state, schedule, place, now), end)
  stay = Visit { place, period: Period(now, end), booked_until }
  forecast = follow(edit survey, Plan(survey, name, object, [stay], unopened), end)

  if forecast.leave_at is none and next is some(booking) {
    staying = Plan(survey, name, object, [Visit(place, Period(now, end + 1))], [])
    return forecast.leave_for(edit survey, booking, staying)
  }

  forecast
}

// The closing of an object's open booking, if that's in the room of `place`, or else `now`.
fn on_show_until(state: State, schedule: Schedule, place: Place, now: Minute) -> Minute {
  open = schedule.bookings.first_where(booking => booking.period.has(now)) else return now
  if state.room_of(state.place(open.place)) == state.room_of(place) { open.period.end } else { now }
}
