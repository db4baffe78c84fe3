// Keeps a booking's light for it, by finding the first minute that would rob it.
//
// Storing an object after some minute spares it all of its later unbooked light. So the minutes
// that rob a booking are the last lit ones before its opening, as far back as it takes to make up
// its shortfall.
import ./allowance { Allowance }
import ./dose { LuxMinutes }
import ./itinerary { Itinerary }
import ./minutes { Minute, Period }
import ./survey { Survey }
import ./units { Lux }

// An object's whole route, and the same with only the visits to come that aren't booked.
pub data Routes { whole: read Itinerary, unbooked: read Itinerary }

// How an object stands at one time in a booking. `excess` is how far it's over its allowance, and
// `unbooked` is how much of the light that counts could still be avoided.
data Balance { excess: LuxMinutes, unbooked: LuxMinutes }

// The light that has to be given up, until there's no excess or none of that light counts.
fn Balance.shortfall(self) -> LuxMinutes { min(@excess, @unbooked) }

// `booked` is what remains of a booking.
pub fn first_robbing(
  edit survey: Survey,
  limit: Allowance,
  routes: Routes,
  booked: Period,
) -> Minute? {
  window = limit.window(booked.start)
  unbooked = routes.unbooked.dose(edit survey, window).total
  if unbooked == 0 { return none }

  excess = routes.whole.dose(edit survey, window).total - limit.lux_hours * minutes.hour
  opening = Balance { excess, unbooked }
  var shortfall = 0
  _ = search(edit survey, routes, booked, window.length(), opening, edit shortfall)
  routes.unbooked.first_over(edit survey, window, unbooked - shortfall)
}

// Raises `shortfall` to the greatest at the end of any minute in a period. Returns the balance at
// the period's end, given the one at its start. Light counts for `lifetime` minutes.
fn search(
  edit survey: Survey,
  routes: Routes,
  period: Period,
  lifetime: Int,
  start: Balance,
  edit shortfall: LuxMinutes,
) -> Balance {
  expiring = Period(period.start - lifetime, period.end - lifetime)
  at_most = Balance { ..start, excess: start.excess + routes.whole.dose(edit survey, period).total }
  end = Balance {
    excess: at_most.excess - routes.whole.dose(edit survey, expiring).total,
    unbooked: start.unbooked - routes.unbooked.dose(edit survey, expiring).total,
  }

  // The last minute is often the worst, and then no other has to be looked at.
  shortfall = max(shortfall, end.shortfall())
  if at_most.shortfall() <= shortfall { return end }

  // If every minute has enough unbooked light, the shortfall is just the greatest excess.
  if end.unbooked > shortfall {
    floor = shortfall - start.excess
    greatest = start.excess + routes.whole.greatest_rise(edit survey, period, lifetime, floor)
    if greatest <= end.unbooked {
      shortfall = greatest
      return end
    }
  }

  if period.split() is some((earlier, later)) {
    // allow(may-not-terminate): Each split is on a lower bit of the day's number.
    middle = search(edit survey, routes, earlier, lifetime, start, edit shortfall)
    return search(edit survey, routes, later, lifetime, middle, edit shortfall)
  }

  incoming = routes.whole.each_minute(edit survey, period)
  outgoing = routes.whole.each_minute(edit survey, expiring)
  outgoing_unbooked = routes.unbooked.each_minute(edit survey, expiring)
  shortfall = max(shortfall, greatest_shortfall(start, incoming, outgoing, outgoing_unbooked))
  end
}

// Goes through booked minutes, as each one's light is added and an older one's expires.
fn greatest_shortfall(
  start: Balance,
  added: [Lux],
  expiring: [Lux],
  expiring_unbooked: [Lux],
) -> LuxMinutes {
  require added.size == expiring.size, added.size == expiring_unbooked.size

  // **Robbing.** Once that much light is given up, each booked minute either is within the
  // allowance or has no unbooked light counting in it.
  claim every count in 1..=added.size {
    start.excess + added[..count].sum() - expiring[..count].sum() <= result
      or start.unbooked - expiring_unbooked[..count].sum() <= result
  }

  // No less would do.
  claim result >= 0
  claim result == 0 or any count in 1..=added.size {
    start.excess + added[..count].sum() - expiring[..count].sum() >= result
      and start.unbooked - expiring_unbooked[..count].sum() >= result
  }

  var balance = start, shortfall = 0
  for minute, lux in added {
    balance.excess += lux - expiring[minute]
    balance.unbooked -= expiring_unbooked[minute]
    shortfall = max(shortfall, balance.shortfall())
  }

  shortfall
}
