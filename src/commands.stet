// The requests that write. Each edits a draft of the State, which is discarded if it's refused.
part command_effects

import ./approval { Amendment, Approval, Outdated }
import ./minutes { Minute, Period }
import ./protocol { Command }
import ./refusal { Refusal }
import ./schedule { Booking, Schedule }
import ./state { Case, Object, Place, Room, State, max_reports }
import ./units { Lux, Name }

// What a move or its retraction did to one object's whereabouts. The light of that period is added
// up after the change is saved, since other writers would have to wait for it here.
pub data Revision { object: Name, period: Period, old_place: Place, new_place: Place }

// It's `inline` so that the proofs of `State.rules` read its code, and not only its claims.
pub inline fn run(edit state: State, command: Command, now: Minute) -> List<Revision> {
  // **Writes.** A command makes just the change that it asks for. So a group moves whole, other
  // objects stay where they were, and a report that's sent twice counts once.
  claim if succeeds {
    every name: Name {
      is_room_right(old state, state, command, name)
        and is_case_right(old state, state, command, name)
        and is_sensor_right(old state, state, command, name)
        and is_group_right(old state, state, command, name)
        and is_object_right(old state, state, command, name)
        and is_schedule_right(old state, state, command, name, now)
    }
  }

  // **Retractions.** The moves that one takes back were all to the same place.
  claim if succeeds and command is :retract_move(name, at) { moved_together(old state, name, at) }

  claim state.has_same_readings(old state)

  match command {
    :add_room(name, maximum) => state.add_room(name, maximum)
    :set_maximum(room, maximum, at) => state.set_maximum(room, maximum, at)
    :retract_maximum(room, at) => state.retract_maximum(room, at)
    :add_case(name, room) => state.add_case(name, room)
    :set_cover(case, is_covered, at) => state.set_cover(case, is_covered, at)
    :retract_cover(case, at) => state.retract_cover(case, at)
    :set_sensor(name, sensor) => state.set_sensor(name, sensor)
    :add_object(name, allowance) => state.add_object(name, allowance)
    :set_allowance(name, allowance) => state.set_allowance(name, allowance)
    :add_group(name, members) => state.add_group(name, members)
    :remove_group(name) => state.remove_group(name)
    :amend(approval) => amend(edit state, approval, now)
    :cancel(show, name) => cancel(edit state, show, name, now)
    :move(name, place, at) => return move(edit state, name, state.place(place), at, now)
    :retract_move(name, at) => return retract_move(edit state, name, at, now)
  }

  []
}

fn amend(edit state: State, approval: Approval, now: Minute) {
  // **Races.** An approval is saved only if each object's bookings are still those that were
  // judged.
  claim if succeeds {
    every object: Name {
      if approval.schedules.get(object) is some(judged) {
        (old state).schedule(object, now) == judged
      }
    }
  }

  // **Whole shows.** A shift is saved only if it has every object that's now in the show.
  claim if succeeds and approval.amendment is :shift(show, _) {
    every object: Name {
      approval.schedules.has(object)
        or every booking in (old state).schedule(object, now).bookings { booking.show != show }
    }
  }

  claim state.differs_only_in_schedules(old state)
  claim if succeeds {
    every object: Name {
      is_schedule_right(old state, state, :amend(approval), object, now)
    }
  }

  if not approval.is_current(state, now) { fail Outdated {} }
  for object, _ in approval.schedules {
    invariant state.differs_only_in_schedules(old state)
    invariant every other: Name {
      (old_row, new_row) = ((old state).schedule_row(other), state.schedule_row(other))
      if approval.schedules.has(other) and not _rest.has(other) {
        is_amended(old_row, new_row, approval.amendment, now)
      } else {
        new_row == old_row
      }
    }

    amend_schedule(edit state, object, approval.amendment, now)
  }
}

fn amend_schedule(edit state: State, object: Name, amendment: Amendment, now: Minute) {
  claim state.differs_only_in_schedules(old state)
  claim if succeeds {
    is_amended((old state).schedule_row(object), state.schedule_row(object), amendment, now)
  }

  claim every other: Name {
    other == object or state.schedule_row(other) == (old state).schedule_row(other)
  }

  match amendment {
    :book(booking) => state.book(object, booking, now)
    :shift(_, 0) => {}
    :shift(show, delay) => state.shift(object, show, delay, now)
  }
}

fn cancel(edit state: State, show: Name, name: Name?, now: Minute) {
  claim state.differs_only_in_schedules(old state)
  claim if succeeds {
    every object: Name {
      is_schedule_right(old state, state, :cancel(show, name), object, now)
    }
  }

  var was_booked = false
  objects = state.objects_named_or_booked(name)
  for done, object in objects {
    invariant state.differs_only_in_schedules(old state)
    invariant every other: Name {
      (old_row, new_row) = ((old state).schedule_row(other), state.schedule_row(other))
      if objects[..done].has(other) {
        is_rebooked(old_row, new_row, show, none, now)
      } else {
        new_row == old_row
      }
    }

    if state.cancel(object, show, now) { was_booked = true }
  }

  if not was_booked { fail Refusal.not_booked(show) }
}

// Records the move of an object or a whole group.
fn move(edit state: State, name: Name, place: Place, at: Minute, now: Minute) -> List<Revision> {
  claim state.differs_only_in_objects(old state)
  claim state.objects.size() == (old state).objects.size()
  claim if succeeds {
    are_moved(old state, state, (old state).objects_named(name), at, place)
  }

  members = state.objects_named(name)
  var revisions = List<Revision>()
  for done, object in members {
    invariant state.differs_only_in_objects(old state)
    invariant state.objects.size() == (old state).objects.size()
    invariant are_moved(old state, state, members[..done], at, place)

    was = state.object(object).moves.first_span(Period(at, now))
    state.move(object, place, at)
    revisions.push(Revision { object, period: was.period, old_place: was.value, new_place: place })
  }

  revisions
}

// Takes back the move of an object or a whole group.
fn retract_move(edit state: State, name: Name, at: Minute, now: Minute) -> List<Revision> {
  claim state.differs_only_in_objects(old state)
  claim state.objects.size() == (old state).objects.size()
  claim if succeeds {
    are_moved(old state, state, (old state).objects_named(name), at, none)
  }

  claim if succeeds { moved_together(old state, name, at) }

  check_moved_together(state, name, at)
  members = state.objects_named(name)
  var revisions = List<Revision>()
  for done, object in members {
    invariant state.differs_only_in_objects(old state)
    invariant state.objects.size() == (old state).objects.size()
    invariant are_moved(old state, state, members[..done], at, none)

    was = state.object(object).moves.first_span(Period(at, now))
    state.retract_move(object, at)
    new_place = state.object(object).moves.value_at(at)
    revisions.push(Revision { object, period: was.period, old_place: was.value, new_place })
  }

  revisions
}

// Moves to different places weren't the group's, even if they were in the same minute.
fn check_moved_together(state: State, name: Name, at: Minute) {
  claim if succeeds { moved_together(state, name, at) }

  places = state.objects_named(name).map(member => {
    moves = state.object(member).moves
    if not moves.changes_at(at) { fail Refusal.not_reported(member) }
    moves.value_at(at)
  })

  if places.any(place => place != places[0]) { fail Refusal.moved_apart(name) }
}
