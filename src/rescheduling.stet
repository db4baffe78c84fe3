// Decides whether a `RESCHEDULE` is accepted, and what its reply is.
part of approval

// `opening` is to be the show's earliest.
pub data Rescheduling { show: Name, opening: Minute }

fn Rescheduling.approve(self, state: State, clock: LocalClock) -> Approval {
  schedules = schedules_of(state, state.objects_booked_for(@show, clock.now), clock.now)
  delay = @delay(@periods(schedules), clock.now)

  // Every object is checked for an overlap before any light is added up.
  for object, schedule in schedules { _ = schedule.shifted(object, @show, delay) }

  var survey = Survey(state, clock), moved = List<Prospect>()
  for object, schedule in schedules {
    prospects = prospects_of(edit survey, object, schedule.shifted(object, @show, delay))
    @check_others(edit survey, object, schedule, prospects)
    moved.append(prospects.filter(prospect => prospect.booking.show == @show))
  }

  reply = wording.describe_bookings(moved, clock)
  Approval { amendment: :shift(@show, delay), schedules, reply }
}

// The dates of each of the show's bookings.
fn Rescheduling.periods(self, schedules: Map<Name, Schedule>) -> List<Period> {
  schedules.filter_map((_, schedule) => {
    schedule.bookings.first_where(booking => booking.show == @show)?.period
  })
}

// How far a show with those dates has to move.
fn Rescheduling.delay(self, periods: [Period], now: Minute) -> Int {
  // **New dates.** The earliest opening becomes the one that was asked for.
  claim if succeeds {
    (any period in periods { period.start + result == @opening })
      and every period in periods { period.start + result >= @opening }
  }

  // A show that already opens then stays where it is. Any other moves exactly when none of it has
  // opened, and all of its new dates are in the next ten years.
  claim every first in periods {
    is_earliest = every period in periods { first.start <= period.start }
    closes_in_time = every period in periods {
      period.end - first.start + @opening <= now + 10 * minutes.year
    }

    can_move = now < first.start and now <= @opening and closes_in_time
    if is_earliest { succeeds == (first.start == @opening or can_move) }
  }

  earliest = periods.map(period => period.start).min() else fail Refusal.not_booked(@show)
  delay = @opening - earliest
  if delay == 0 { return 0 }

  if earliest <= now { fail Refusal.invalid("a show that hasn't opened") }
  if @opening < now { fail Refusal.invalid("a time that hasn't passed") }
  if periods.any(period => period.end + delay > now + horizon) {
    fail Refusal.invalid("a show that closes in the next ten years")
  }

  delay
}

// The show that moves may be short of light, but it mustn't make another stop fitting. `schedule`
// is from before the move, and `prospects` are for after it.
fn Rescheduling.check_others(
  self,
  edit survey: Survey,
  object: Name,
  schedule: Schedule,
  prospects: [Prospect],
) {
  unfit = prospects.filter(prospect => prospect.booking.show != @show and not prospect.fits)
  if unfit.is_empty() { return }

  before = prospects_of(edit survey, object, schedule)
  for prospect in unfit {
    if before.any(was => was.booking == prospect.booking and was.fits) {
      fail Refusal.unfit(wording.describe_booking(prospect, survey.clock))
    }
  }
}
