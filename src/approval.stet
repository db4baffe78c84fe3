// `BOOK` and `RESCHEDULE` are judged first, and saved if nothing has changed. Judging can take
// seconds, and other writers would have to wait for it in a change, so it only reads. The change
// then checks that its approval is still current.
part proposal, rescheduling

import ./exhibition { Exhibition }
import ./forecast { horizon }
import ./local_clock { LocalClock }
import ./minutes { Minute, Period }
import ./prospect { Prospect, prospects_of }
import ./refusal { Refusal }
import ./schedule { Booking, Schedule }
import ./state { State }
import ./survey { Survey }
import ./units { Name }
import ./wording

// A request that has to be judged before it can be saved.
pub type Application = book(Proposal) | reschedule(Rescheduling)

// What's to be done to each object's bookings. `delay` is in minutes, and is negative for an
// earlier date.
pub type Amendment = book(Booking) | shift(show: Name, delay: Int)

// `schedules` has each object that's to be amended, with the bookings that it had when it was
// judged. The `reply` is worked out from those too, since someone else may change them as soon as
// it's saved.
pub type Approval {
  pub readonly amendment: Amendment,
  pub readonly schedules: Map<Name, Schedule>,
  pub readonly reply: List<Text> = [],
}

// The approval is no longer current, so the request has to be judged again.
pub data Outdated {}

pub fn Application.approve(self, state: State, clock: LocalClock) -> Approval {
  match self {
    :book(proposal) => proposal.approve(state, clock)
    :reschedule(rescheduling) => rescheduling.approve(state, clock)
  }
}

fn schedules_of(state: State, objects: [Name], now: Minute) -> Map<Name, Schedule> {
  Map.of(objects, object => (object, state.schedule(object, now)))
}

// Whether the objects' bookings are still those that were judged. A show moves whole, so it also
// mustn't have gained an object.
pub fn Approval.is_current(self, state: State, now: Minute) -> Bool {
  has_every_object = match @amendment {
    :book(_) => true
    :shift(show, _) => state.objects_booked_for(show, now).all(object => @schedules.has(object))
  }

  has_every_object and @schedules.all((object, schedule) => state.schedule(object, now) == schedule)
}
