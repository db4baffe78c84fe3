// The shows that one object has been promised to.
import server/store
import ./minutes { Minute, Period }
import ./refusal { Refusal }
import ./units { Name }

const max_bookings = 20

pub data Booking { show: Name, place: Name, period: Period }
  where place != "storage" and period.start < period.end

// The part of a booking that's still to come.
pub fn Booking.remaining(self, now: Minute) -> Period {
  Period(max(@period.start, now), @period.end)
}

fn Booking.shifted(self, delay: Int) -> Booking {
  Booking { ..self, period: Period(@period.start + delay, @period.end + delay) }
}

// The same show, place and length, but `delay` minutes later.
pub spec fn Booking.is_shift_of(self, was: Booking, delay: Int) -> Bool {
  @show == was.show
    and @place == was.place
    and @period.start == was.period.start + delay
    and @period.end - @period.start == was.period.end - was.period.start
}

pub type Schedule { pub readonly bookings: List<Booking> = [] }
  // **One show at a time.** Each booking closes by the time that any later one opens.
  // allow(slow-guard): There are at most 20.
  claim every j in 0..@bookings.size {
    every i in 0..j { @bookings[i].period.end <= @bookings[j].period.start }
  }

  claim @bookings.size <= max_bookings

pub Schedule is store.Row

pub fn Schedule.new() -> Schedule { Schedule {} }

// At its closing, a booking ceases to exist.
pub fn Schedule.as_of(self, now: Minute) -> Schedule {
  claim every booking: Booking {
    result.bookings.has(booking) == (@bookings.has(booking) and now < booking.period.end)
  }

  Schedule { bookings: @bookings.filter(booking => now < booking.period.end) }
}

pub fn Schedule.has_show(self, show: Name, now: Minute) -> Bool {
  @bookings.any(booking => booking.show == show and now < booking.period.end)
}

pub fn Schedule.without(self, show: Name) -> Schedule {
  claim every booking: Booking {
    result.bookings.has(booking) == (@bookings.has(booking) and booking.show != show)
  }

  Schedule { bookings: @bookings.filter(booking => booking.show != show) }
}

pub fn Schedule.check_free(self, object: Name, period: Period) {
  if @bookings.first_where(booking => booking.period.overlap(period) is not none) is some(clash) {
    fail Refusal.booked(object, clash.show)
  }
}

pub fn Schedule.check_can_add(self, object: Name, period: Period) {
  @check_free(object, period)
  if @bookings.size >= max_bookings { fail Refusal.full("bookings of {object}") }
}

pub fn Schedule.add(edit self, object: Name, booking: Booking) {
  // Back to back is fine.
  claim succeeds
    == ((old @bookings).size < 20 and every other in old @bookings {
      other.period.end <= booking.period.start or booking.period.end <= other.period.start
    })

  claim every other: Booking {
    @bookings.has(other) == ((old @bookings).has(other) or (succeeds and other == booking))
  }

  @check_can_add(object, booking.period)
  position = @bookings.partition_point(other => other.period.end <= booking.period.start)
  @bookings.insert(position, booking)
}

// Makes one show so many minutes later, or earlier if `delay` is negative.
pub fn Schedule.shifted(self, object: Name, show: Name, delay: Int) -> Schedule {
  claim if succeeds {
    every booking: Booking {
      result.bookings.has(booking)
        == if booking.show == show {
          any was in @bookings { booking.is_shift_of(was, delay) }
        } else {
          @bookings.has(booking)
        }
    }
  }

  var revised = @without(show)
  for booking in @bookings {
    if booking.show == show { revised.add(object, booking.shifted(delay)) }
  }

  revised
}
