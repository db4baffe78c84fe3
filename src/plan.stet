// Lays out where an object is expected to be, for a forecast to follow.
import ./allowance { Allowance }
import ./itinerary { Itinerary }
import ./minutes { Minute, Period }
import ./schedule { Booking }
import ./state { Object, Place }
import ./survey { Survey }
import ./units { Name }

// A time that the object is to spend in one place. Any minutes before `booked_until` are part of a
// show, so their light counts, but they never rob.
pub data Visit { place: Place, period: Period, booked_until: Minute }
  where period.start <= booked_until <= period.end

// A visit that isn't part of any show.
pub fn Visit.new(take place: Place, period: Period) -> Visit {
  Visit { place, period, booked_until: period.start }
}

// `route` is where an object has been while its light still counts, and then where it will be.
// That's in storage, apart from its visits and the `bookings` that light is kept for. `unbooked` is
// the same route with only the minutes that can rob, and darkness in place of the rest.
pub type Plan {
  pub readonly object: Name,
  pub readonly allowance: Allowance,
  pub readonly bookings: List<Booking>,
  pub readonly route: Itinerary,
  pub readonly unbooked: Itinerary,
}

// The visits and the bookings can't overlap.
pub fn Plan.new(
  survey: Survey,
  name: Name,
  object: Object,
  take visits: List<Visit>,
  take bookings: List<Booking>,
) -> Plan {
  state = survey.state
  now = survey.clock.now
  for booking in bookings {
    period = booking.remaining(now)
    visits.push(Visit { place: state.place(booking.place), period, booked_until: period.end })
  }

  visits.sort_by(visit => (visit.period.start, visit.period.end))
  var route = itinerary.recorded(state, object, object.allowance.window(now))
  var unbooked = Itinerary()
  for visit in visits {
    route.plan(state, visit.place, visit.period)
    unbooked.plan(state, visit.place, Period(visit.booked_until, visit.period.end))
  }

  Plan { object: name, allowance: object.allowance, bookings, route, unbooked }
}
