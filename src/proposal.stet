// Decides whether a `BOOK` is accepted. That can take seconds, and other writers would have to wait
// for it in a change, so it only reads. The change then checks that it's still up to date.
import ./forecast { Exhibition }
import ./local_clock { LocalClock }
import ./minutes { Minute, Period }
import ./refusal { Refusal }
import ./schedule { Booking, Schedule }
import ./state { State }
import ./survey { Survey }
import ./units { Name }
import ./wording

// `display` is an object or a group.
pub data Proposal { display: Name, booking: Booking, stored_from: Minute }

// `schedules` has each object that's to be booked, with the bookings that it had when it was
// judged.
pub type Approval { pub readonly booking: Booking, pub readonly schedules: Map<Name, Schedule> }

// An object's bookings have changed since the approval, so the request has to be judged again.
pub data Outdated {}

pub fn Proposal.approve(self, state: State, clock: LocalClock) -> Approval {
  // **Booking.** It's for just the objects that were named, and the terms that were asked for.
  claim if succeeds {
    result.booking == @booking and every object: Name {
      result.schedules.has(object) == state.objects_named(@display).has(object)
    }
  }

  // Unless they all have that very booking, the verdict of `FITS` was yes.
  claim if succeeds {
    every object in state.objects_named(@display) { state.is_booked(object, @booking, clock.now) }
      or any forecast.fit_together returned verdict { verdict.leave_at is none }
  }

  members = state.objects_named(@display)
  schedules = Map.of(members, member => (member, state.schedule(member, clock.now)))
  is_repeat = schedules.all((_, schedule) => schedule.bookings.has(@booking))
  if not is_repeat { @judge(state, schedules, clock) }
  Approval { booking: @booking, schedules }
}

fn Proposal.judge(self, state: State, schedules: Map<Name, Schedule>, clock: LocalClock) {
  Booking { show, place, period } = @booking
  keeps_opening = schedules.all((_, schedule) => {
    schedule.bookings.any(booked => booked.show == show and booked.period.start == period.start)
  })

  if @stored_from < clock.now or (period.start < clock.now and not keeps_opening) {
    fail Refusal.invalid("a time in the next ten years")
  }

  _ = state.place(place)
  for member, schedule in schedules {
    var draft = schedule.without(show)
    draft.add(member, @booking)
  }

  exhibition = Exhibition {
    place,
    period: @booking.remaining(clock.now),
    stored_from: @stored_from,
    replaces: show,
  }

  var survey = Survey(state, clock)
  outlooks = schedules.map((member, _) => forecast.fit(edit survey, member, exhibition).outlook)
  outlook = forecast.fit_together(edit survey, outlooks, exhibition)
  if outlook.leave_at is not none {
    fail Refusal.unfit(wording.describe_fit(survey, @display, outlook))
  }
}

pub fn Approval.is_current(self, state: State, now: Minute) -> Bool {
  @schedules.all((object, schedule) => state.schedule(object, now) == schedule)
}
