// The requests that write. Each edits a draft of the State, which is discarded if it's refused.
import ./minutes { Minute, Period }
import ./protocol { Command }
import ./state { Place, State }
import ./units { Name }

// What a move or its retraction did to one object's whereabouts. The light of that period is added
// up after the change is saved, since other writers would have to wait for it here.
pub data Revision { object: Name, period: Period, old_place: Place, new_place: Place }

pub fn run(edit state: State, command: Command, now: Minute) -> List<Revision> {
  match command {
    :add_room(name, maximum) => state.add_room(name, maximum)
    :set_maximum(room, maximum, at) => state.set_maximum(room, maximum, at)
    :retract_maximum(room, at) => state.retract_maximum(room, at)
    :add_case(name, room) => state.add_case(name, room)
    :set_cover(case, is_covered, at) => state.set_cover(case, is_covered, at)
    :retract_cover(case, at) => state.retract_cover(case, at)
    :set_sensor(name, sensor) => state.set_sensor(name, sensor)
    :add_object(name, allowance) => state.add_object(name, allowance)
    :set_allowance(name, allowance) => state.set_allowance(name, allowance)
    :add_group(name, members) => state.add_group(name, members)
    :remove_group(name) => state.remove_group(name)
    :move(name, place, at) => return change_moves(edit state, name, at, state.place(place), now)
    :retract_move(name, at) => return change_moves(edit state, name, at, none, now)
  }

  []
}

// Records the move of an object or a whole group, or retracts it if there's no destination.
fn change_moves(
  edit state: State,
  name: Name,
  at: Minute,
  destination: Place?,
  now: Minute,
) -> List<Revision> {
  members = state.objects_named(name)
  members.map(object => {
    affected = state.object(object).moves.first_span(Period(at, now))
    match destination {
      some(place) => state.move(object, place, at)
      none => state.retract_move(object, at)
    }

    new_place = state.object(object).moves.value_at(at)
    Revision { object, period: affected.period, old_place: affected.value, new_place }
  })
}
