// What's kept of a sensor's readings, which is the brightest in each slot of five minutes.
import server/store
import ./minutes { Minute }
import ./units { Lux, Name }

// A sensor that reports every minute can lose a few datagrams without causing an outage.
pub const slot_length = 5
const slots_per_day = minutes.day / slot_length

pub data Reading { sensor: Name, at: Minute, lux: Lux }

// One sensor's slots for one day in UTC.
pub type DayOfReadings { brightest: List<Lux?> } where brightest.size == slots_per_day

pub DayOfReadings is store.Row

pub fn DayOfReadings.new() -> DayOfReadings {
  DayOfReadings { brightest: List.filled(slots_per_day, none) }
}

fn slot_of(minute: Minute) -> Int { minute.floor_mod(minutes.day) / slot_length }

pub fn slot_end(minute: Minute) -> Minute { minute - minute.floor_mod(slot_length) + slot_length }

// Returns none if the sensor was silent throughout this minute's slot.
pub fn DayOfReadings.at(self, minute: Minute) -> Lux? { @brightest[slot_of(minute)] }

// Whether two times of day are in the same five minutes by the clock.
spec fn shares_slot(a: Minute, b: Minute) -> Bool {
  a.floor_mod(24 * 60) / 5 == b.floor_mod(24 * 60) / 5
}

// Keeping the brightest makes it harmless for datagrams to be repeated or reordered.
pub fn DayOfReadings.add(edit self, minute: Minute, lux: Lux) {
  // The minute's slot keeps the brighter of the two readings, and no other slot changes.
  claim every other: Minute {
    @at(other)
      == if shares_slot(other, minute) {
        some(max((old self).at(other) else 0, lux))
      } else {
        (old self).at(other)
      }
  }

  // **Repeats.** A reading that's no brighter than one already heard changes nothing.
  claim if (old self).at(minute) is some(heard) and heard >= lux { self == old self }

  if @at(minute) is some(heard) and heard >= lux { return }
  @brightest[slot_of(minute)] = lux
}

// Whether each reading in `other` is here too, or else a brighter one in its slot.
pub fn DayOfReadings.is_as_bright_as(self, other: DayOfReadings) -> Bool {
  every slot in 0..slots_per_day {
    match other.brightest[slot] {
      some(heard) => @brightest[slot] is some(kept) and kept >= heard
      none => true
    }
  }
}

// The start of the last slot that has a reading, in minutes from the start of the day.
pub fn DayOfReadings.last_heard(self) -> Int? {
  @brightest.find_last_where(lux => lux is not none).map(slot => slot * slot_length)
}
