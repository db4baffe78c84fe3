// Keeps a booking's light for it, by finding the first minute that would rob it.
//
// Storing an object after some minute spares it all of its later unbooked light. So the minutes
// that rob a booking are the last lit ones before its opening, as far back as it takes to make up
// its shortfall. search.stet says how that's found.
import ./dose { LuxMinutes }
import ./minutes { Minute, Period }
import ./plan { Plan }
import ./rise
import ./search { Search, Stretch }
import ./survey { Survey }
import ./units { Lux, Name }

pub data Robbery { at: Minute, show: Name }

// The first minute that robs any booking, if that's before `until`. If it robs several, the show is
// the first of them to open.
pub fn first_robbery(edit survey: Survey, plan: Plan, until: Minute) -> Robbery? {
  robberies = plan.bookings.filter_map(booking => {
    booked = booking.remaining(survey.clock.now)

    // Light that has expired by the opening can't rob it.
    if until <= plan.allowance.window(booked.start).start { return none }
    at = try first_robbing(edit survey, plan, booked)
    if at < until { Robbery { at, show: booking.show } } else { none }
  })

  robberies.min_by(robbery => robbery.at)
}

// How an object stands at one time in a booking. `excess` is how far it's over its allowance, and
// `unbooked` is how much of the light that counts could still be avoided.
data Balance { excess: LuxMinutes, unbooked: LuxMinutes }

// The light that has to be given up, until there's no excess or none of that light counts.
fn Balance.shortfall(self) -> LuxMinutes { min(@excess, @unbooked) }

fn Balance.after(
  self,
  added: LuxMinutes,
  expired: LuxMinutes,
  expired_unbooked: LuxMinutes,
) -> Balance {
  Balance { excess: @excess + added - expired, unbooked: @unbooked - expired_unbooked }
}

// `booked` is what remains of a booking.
fn first_robbing(edit survey: Survey, plan: Plan, booked: Period) -> Minute? {
  window = plan.allowance.window(booked.start)
  unbooked = plan.unbooked.dose(edit survey, window).total
  if unbooked == 0 { return none }

  excess = plan.route.dose(edit survey, window).total - plan.allowance.lux_hours * minutes.hour
  var shortfall = Shortfall { plan, balance: Balance { excess, unbooked } }
  search.run(edit shortfall, edit survey, Stretch { period: booked, lifetime: window.length() })
  plan.unbooked.first_over(edit survey, window, unbooked - shortfall.greatest)
}

// `balance` is at the time that the search has reached, and `greatest` is the greatest shortfall
// that it knows any of the booking's minutes to end with.
type Shortfall { plan: read Plan, balance: Balance, greatest: LuxMinutes = 0 }

Shortfall is Search {
  fn skip(edit self, edit survey: Survey, stretch: Stretch) -> Bool {
    added = @plan.route.dose(edit survey, stretch.period).total
    end = @balance.after(
      added,
      @plan.route.dose(edit survey, stretch.expiring()).total,
      @plan.unbooked.dose(edit survey, stretch.expiring()).total,
    )

    // The last minute is often the worst. No other matters if it wouldn't with nothing expiring.
    @greatest = max(@greatest, end.shortfall())
    if @balance.after(added, 0, 0).shortfall() > @greatest {
      // If every minute has enough unbooked light, the shortfall is just the greatest excess.
      if end.unbooked <= @greatest { return false }
      known_rise = @greatest - @balance.excess
      peak = @balance.excess + rise.greatest(edit survey, @plan.route, stretch, known_rise)
      if peak > end.unbooked { return false }
      @greatest = peak
    }

    @balance = end
    true
  }

  fn go_through(edit self, edit survey: Survey, day: Stretch) {
    added = @plan.route.each_minute(edit survey, day.period)
    expiring = @plan.route.each_minute(edit survey, day.expiring())
    expiring_unbooked = @plan.unbooked.each_minute(edit survey, day.expiring())
    @greatest = max(@greatest, greatest_shortfall(@balance, added, expiring, expiring_unbooked))
    @balance = @balance.after(added.sum(), expiring.sum(), expiring_unbooked.sum())
  }
}

// Goes through booked minutes, as each one's light is added and an older one's expires.
fn greatest_shortfall(
  start: Balance,
  added: [Lux],
  expiring: [Lux],
  expiring_unbooked: [Lux],
) -> LuxMinutes {
  require added.size == expiring.size, added.size == expiring_unbooked.size

  // **Robbing.** Once that much light is given up, each booked minute either is within the
  // allowance or has no unbooked light counting in it.
  claim every count in 1..=added.size {
    start.excess + added[..count].sum() - expiring[..count].sum() <= result
      or start.unbooked - expiring_unbooked[..count].sum() <= result
  }

  // No less would do.
  claim result >= 0
  claim result == 0 or any count in 1..=added.size {
    start.excess + added[..count].sum() - expiring[..count].sum() >= result
      and start.unbooked - expiring_unbooked[..count].sum() >= result
  }

  var balance = start, shortfall = 0
  for minute, lux in added {
    balance.excess += lux - expiring[minute]
    balance.unbooked -= expiring_unbooked[minute]
    shortfall = max(shortfall, balance.shortfall())
  }

  shortfall
}
