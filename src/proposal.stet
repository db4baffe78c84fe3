// Decides whether a `BOOK` is accepted.
part of approval

// `display` is an object or a group.
pub data Proposal { display: Name, booking: Booking, stored_from: Minute }

fn Proposal.approve(self, state: State, clock: LocalClock) -> Approval {
  // **Booking.** It's for just the objects that were named, and the terms that were asked for.
  claim if succeeds {
    result.amendment == :book(@booking) and every object: Name {
      result.schedules.has(object) == state.objects_named(@display).has(object)
    }
  }

  // Unless they all have that very booking, the verdict of `FITS` was yes.
  claim if succeeds {
    every object in state.objects_named(@display) { state.is_booked(object, @booking, clock.now) }
      or any Exhibition.fit_together returned verdict { verdict.leave_at is none }
  }

  schedules = schedules_of(state, state.objects_named(@display), clock.now)
  is_repeat = schedules.all((_, schedule) => schedule.bookings.has(@booking))
  if not is_repeat { @judge(state, schedules, clock) }
  Approval { amendment: :book(@booking), schedules }
}

fn Proposal.judge(self, state: State, schedules: Map<Name, Schedule>, clock: LocalClock) {
  Booking { show, place, period } = @booking
  keeps_opening = schedules.all((_, schedule) => {
    schedule.bookings.any(booked => booked.show == show and booked.period.start == period.start)
  })

  if @stored_from < clock.now or (period.start < clock.now and not keeps_opening) {
    fail Refusal.invalid("a time in the next ten years")
  }

  _ = state.place(place)

  // Every member is checked for an overlap or a full schedule before any light is added up.
  for member, schedule in schedules { schedule.without(show).check_can_add(member, period) }

  exhibition = Exhibition {
    place,
    period: @booking.remaining(clock.now),
    stored_from: @stored_from,
    replaces: show,
  }

  var survey = Survey(state, clock)
  forecasts = schedules.map((member, _) => exhibition.fit(edit survey, member).forecast)
  forecast = exhibition.fit_together(edit survey, forecasts)
  if forecast.leave_at is not none {
    fail Refusal.unfit(wording.describe_fit(survey, @display, forecast))
  }
}
