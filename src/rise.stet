// How far the light that counts against an allowance rises over a period, as each minute's light is
// added and an older one's expires. That doesn't depend on the allowance, or on what had been used,
// so objects with the same light can share the work of finding it.
import ./dose { LuxMinutes }
import ./units { Lux }

// `net` is the rise by the period's end. The greatest rise, at the end of any of its minutes, is
// between `at_least` and `at_most`.
pub data Rise { net: LuxMinutes, at_least: LuxMinutes, at_most: LuxMinutes }

spec fn rise_after(added: [Lux], expiring: [Lux], count: Int) -> Int {
  added[..count].sum() - expiring[..count].sum()
}

spec fn Rise.describes(self, added: [Lux], expiring: [Lux]) -> Bool {
  added.size == expiring.size
    and @net == rise_after(added, expiring, added.size)
    and (every count in 1..=added.size { rise_after(added, expiring, count) <= @at_most })
    and any count in 1..=added.size { rise_after(added, expiring, count) >= @at_least }
}

// As much as can be told without looking at any minute.
pub fn of_totals(added: LuxMinutes, expiring: LuxMinutes) -> Rise {
  Rise { net: added - expiring, at_least: added - expiring, at_most: added }
}

pub fn of_minutes(added: [Lux], expiring: [Lux]) -> Rise {
  require added.size == expiring.size, not added.is_empty()
  claim result.describes(added, expiring) and result.at_least == result.at_most

  var net = 0, greatest = added[0] - expiring[0]
  for minute, lux in added {
    invariant any count in 1..=added.size { rise_after(added, expiring, count) >= greatest }

    net += lux - expiring[minute]
    prove net == rise_after(added, expiring, minute + 1)
    greatest = max(greatest, net)
  }

  Rise { net, at_least: greatest, at_most: greatest }
}

// The rise over this period and the one that follows it.
pub fn Rise.then(self, later: Rise) -> Rise {
  Rise {
    net: @net + later.net,
    at_least: max(@at_least, @net + later.at_least),
    at_most: max(@at_most, @net + later.at_most),
  }
}

// Whether the greatest rise is known exactly, or else known to be no more than `floor`.
pub fn Rise.is_settled(self, floor: LuxMinutes) -> Bool { @at_most <= max(floor, @at_least) }

// The floor for the period that follows. A rise in it matters only if it tops this one's too.
pub fn Rise.next_floor(self, floor: LuxMinutes) -> LuxMinutes { max(floor, @at_least) - @net }

// **Skipping.** What's worked out from two periods is true of every minute of both.
pub proof fn rises_join(first: Rise, second: Rise, added: [Lux], expiring: [Lux], cut: Size) {
  require cut <= added.size, added.size == expiring.size
  require first.describes(added[..cut], expiring[..cut])
  require second.describes(added[cut..], expiring[cut..])
  claim first.then(second).describes(added, expiring)

  prove every count in 0..=cut {
    rise_after(added, expiring, count) == rise_after(added[..cut], expiring[..cut], count)
  }

  prove every count in cut..=added.size {
    rise_after(added, expiring, count)
      == first.net + rise_after(added[cut..], expiring[cut..], count - cut)
  }

  prove every count in 0..=added.size - cut {
    rise_after(added, expiring, cut + count)
      == first.net + rise_after(added[cut..], expiring[cut..], count)
  }
}

// A period's totals are right about its minutes too.
pub proof fn totals_bound_the_rise(added: [Lux], expiring: [Lux], gained: Int, lost: Int) {
  require added.size == expiring.size, added.size > 0
  require gained == added.sum(), lost == expiring.sum()
  claim of_totals(gained, lost).describes(added, expiring)
}
