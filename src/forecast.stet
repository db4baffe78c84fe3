// The rules for a forecast's `leave`, `for` and `estimate`. rotation.stet and exhibition.stet lay
// out the plans that they're applied to, and choose how far each member of a group is followed.
import ./minutes { Minute, Period }
import ./plan { Plan }
import ./reserve
import ./schedule { Booking }
import ./spending
import ./survey { Survey }
import ./units { Name }

// How far ahead a forecast looks.
pub const horizon = 10 * minutes.year

// `leave_at` is none if the object can stay for the whole period that was asked about. For a group,
// `object` is the member that has to leave first. `is_estimate` says that the answer rests on light
// that wasn't measured, in the past or in the pattern. If a booking alone sets the time, `for_show`
// is its show.
pub data Forecast { object: Name, leave_at: Minute?, is_estimate: Bool, for_show: Name? = none }

// Follows a plan from now. The object has to leave at the first minute before `until` that
// overspends or robs. A show is named only if robbing it is the sole reason.
pub fn follow(edit survey: Survey, plan: Plan, until: Minute) -> Forecast {
  overspent = spending.first_overspent(edit survey, plan, Period(survey.clock.now, until))
  robbery = reserve.first_robbery(edit survey, plan, overspent else until)
  leave_at = robbery?.at else overspent

  // The minute that would be one too many is part of what the answer rests on.
  judged_until = leave_at.map(minute => minute + 1) else until
  is_estimate = rests_on_estimates(edit survey, plan, judged_until)
  Forecast { object: plan.object, leave_at, is_estimate, for_show: robbery?.show }
}

// An object that could stay where it is until its next opening has to leave then. That minute is
// judged on the plan of `staying` for it, since again a show is named only if it's the sole reason.
pub fn Forecast.leave_for(self, edit survey: Survey, next: Booking, staying: Plan) -> Forecast {
  opening = Period(next.period.start, next.period.start + 1)
  would_overspend = spending.first_overspent(edit survey, staying, opening) is not none
  Forecast {
    object: @object,
    leave_at: opening.start,
    is_estimate: @is_estimate or staying.route.has_estimate(edit survey, opening),
    for_show: if would_overspend { none } else { next.show },
  }
}

// Whether estimated light counts in a minute out of storage before `until`, or is expected in any
// booking that light is kept for.
pub fn rests_on_estimates(edit survey: Survey, plan: Plan, until: Minute) -> Bool {
  now = survey.clock.now
  if plan.bookings.any(booking => plan.route.has_estimate(edit survey, booking.remaining(now))) {
    return true
  }

  plan.route.out_of_storage(Period(now, until)).any(outing => {
    counted = Period(plan.allowance.window(outing.start).start, outing.end)
    plan.route.has_estimate(edit survey, counted)
  })
}

// The forecast for a group, given one for each of its members.
pub fn together(members: [Forecast]) -> Forecast {
  require not members.is_empty()

  // **Groups.** No member is kept on display past its own time.
  claim every member in members {
    if member.leave_at is some(own) { result.leave_at is some(joint) and joint <= own }
  }

  // The group leaves only when the member that's named has to.
  claim any member in members {
    member.object == result.object
      and member.leave_at == result.leave_at
      and member.for_show == result.for_show
  }

  claim result.is_estimate == any member in members { member.is_estimate }

  var first = members[0]
  for member in members {
    if member.leaves_before(first) { first = member }
  }

  Forecast { ..first, is_estimate: members.any(member => member.is_estimate) }
}

fn Forecast.leaves_before(self, other: Forecast) -> Bool {
  own = @leave_at else return false
  others = other.leave_at else return true
  own < others
}
