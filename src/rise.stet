// How far the light that counts against an allowance rises over a period, as each minute's light is
// added and an older one's expires. That doesn't depend on the allowance, or on what had been used,
// so objects with the same light can share the work of finding it.
//
// Finding it exactly can mean looking at many minutes. So a caller gives a `floor`, which is a rise
// that's too small to matter to it, such as what its object has left. A stretch is looked at no
// closer than it takes to show that it stays under the floor, or else to find its rise exactly. The
// bounds are remembered, so only an object with less to spare than those before it has more to do.
import ./dose { LuxMinutes }
import ./itinerary { Itinerary }
import ./minutes { Period }
import ./search { Stretch }
import ./survey { Survey }
import ./units { Lux, Name }

// Whether the rise is at most `limit` at the end of every minute.
pub fn is_within(
  edit survey: Survey,
  route: Itinerary,
  stretch: Stretch,
  limit: LuxMinutes,
) -> Bool {
  greatest(edit survey, route, stretch, floor: limit) <= limit
}

// The greatest rise at the end of any minute, or `floor` if that's more.
pub fn greatest(
  edit survey: Survey,
  route: Itinerary,
  stretch: Stretch,
  floor: LuxMinutes,
) -> LuxMinutes {
  var (turnover, done) = first_turnover(route, stretch)
  var so_far = settle(edit survey, turnover, done, floor)
  while done.period.end < stretch.period.end {
    rest = Stretch { ..stretch, period: Period(done.period.end, stretch.period.end) }
    (turnover, done) = first_turnover(route, rest)
    so_far = so_far.then(settle(edit survey, turnover, done, so_far.next_floor(floor)))
  }

  max(so_far.at_most, floor)
}

// ## Sharing the work

// The room whose light is being added, and the room whose light is expiring. Either is none for
// darkness.
data Turnover { added: Name?, expiring: Name? }

// Takes as much of a stretch as has one stay's light added, and one stay's light expiring.
fn first_turnover(route: Itinerary, stretch: Stretch) -> (Turnover, Stretch) {
  Stretch { period, lifetime } = stretch
  added = route.stay_at(period.start)
  expiring = route.stay_at(stretch.expiring().start)
  end = min(period.end, min(added.period.end, expiring.period.end + lifetime))
  turnover = Turnover { added: added.lit_by, expiring: expiring.lit_by }
  (turnover, Stretch { period: Period(period.start, end), lifetime })
}

// The closest bounds that have been found so far in this request.
pub type KnownRises { bounds: Map<Turnover, Map<Stretch, Rise>> = Map() }

pub fn KnownRises.new() -> KnownRises { KnownRises {} }

fn KnownRises.get(self, turnover: Turnover, stretch: Stretch) -> Rise? {
  (try @bounds.get(turnover)).get(stretch)
}

// Narrows the bounds until they're settled for `floor`. It halves a stretch as `search.run` does,
// but puts the halves' bounds back together, to be remembered for the whole.
fn settle(edit survey: Survey, turnover: Turnover, stretch: Stretch, floor: LuxMinutes) -> Rise {
  known = survey.rises.get(turnover, stretch) else of_totals(
    survey.total(turnover.added, stretch.period),
    survey.total(turnover.expiring, stretch.expiring()),
  )
  if known.is_settled(floor) { return known }

  closer = match stretch.halves() {
    some((earlier, later)) => {
      raised_floor = max(floor, known.at_least)

      // allow(may-not-terminate): Each split is on a lower bit of the day's number.
      first = settle(edit survey, turnover, earlier, raised_floor)
      first.then(settle(edit survey, turnover, later, first.next_floor(raised_floor)))
    }
    none => of_minutes(
      survey.each_minute(turnover.added, stretch.period),
      survey.each_minute(turnover.expiring, stretch.expiring()),
    )
  }

  survey.rises.bounds.get_or_insert(turnover, Map()).put(stretch, closer)
  closer
}

// ## Bounds

// `net` is the rise by the period's end. The greatest rise, at the end of any of its minutes, is
// between `at_least` and `at_most`.
pub data Rise { net: LuxMinutes, at_least: LuxMinutes, at_most: LuxMinutes }

spec fn rise_after(added: [Lux], expiring: [Lux], count: Int) -> Int {
  added[..count].sum() - expiring[..count].sum()
}

spec fn Rise.describes(self, added: [Lux], expiring: [Lux]) -> Bool {
  added.size == expiring.size
    and @net == rise_after(added, expiring, added.size)
    and (every count in 1..=added.size { rise_after(added, expiring, count) <= @at_most })
    and any count in 1..=added.size { rise_after(added, expiring, count) >= @at_least }
}

// As much as can be told without looking at any minute.
fn of_totals(added: LuxMinutes, expiring: LuxMinutes) -> Rise {
  Rise { net: added - expiring, at_least: added - expiring, at_most: added }
}

fn of_minutes(added: [Lux], expiring: [Lux]) -> Rise {
  require added.size == expiring.size, not added.is_empty()
  claim result.describes(added, expiring) and result.at_least == result.at_most

  var net = 0, greatest = added[0] - expiring[0]
  for minute, lux in added {
    invariant any count in 1..=added.size { rise_after(added, expiring, count) >= greatest }

    net += lux - expiring[minute]
    prove net == rise_after(added, expiring, minute + 1)
    greatest = max(greatest, net)
  }

  Rise { net, at_least: greatest, at_most: greatest }
}

// The rise over this period and the one that follows it.
fn Rise.then(self, later: Rise) -> Rise {
  Rise {
    net: @net + later.net,
    at_least: max(@at_least, @net + later.at_least),
    at_most: max(@at_most, @net + later.at_most),
  }
}

// Whether the greatest rise is known exactly, or else known to be no more than `floor`.
fn Rise.is_settled(self, floor: LuxMinutes) -> Bool { @at_most <= max(floor, @at_least) }

// The floor for the period that follows. A rise in it matters only if it tops this one's too.
fn Rise.next_floor(self, floor: LuxMinutes) -> LuxMinutes { max(floor, @at_least) - @net }

// **Skipping.** What's worked out from two periods is true of every minute of both.
pub proof fn rises_join(first: Rise, second: Rise, added: [Lux], expiring: [Lux], cut: Size) {
  require cut <= added.size, added.size == expiring.size
  require first.describes(added[..cut], expiring[..cut])
  require second.describes(added[cut..], expiring[cut..])
  claim first.then(second).describes(added, expiring)

  prove every count in 0..=cut {
    rise_after(added, expiring, count) == rise_after(added[..cut], expiring[..cut], count)
  }

  prove every count in cut..=added.size {
    rise_after(added, expiring, count)
      == first.net + rise_after(added[cut..], expiring[cut..], count - cut)
  }

  prove every count in 0..=added.size - cut {
    rise_after(added, expiring, cut + count)
      == first.net + rise_after(added[cut..], expiring[cut..], count)
  }
}

// A period's totals are right about its minutes too.
pub proof fn totals_bound_the_rise(added: [Lux], expiring: [Lux], gained: Int, lost: Int) {
  require added.size == expiring.size, added.size > 0
  require gained == added.sum(), lost == expiring.sum()
  claim of_totals(gained, lost).describes(added, expiring)
}
