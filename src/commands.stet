// The requests that write. Each edits a draft of the State, which is discarded if it's refused.
import ./dose
import ./itinerary
import ./local_clock { LocalClock }
import ./minutes { Minute, Period }
import ./protocol { Command }
import ./state { Object, Place, State }
import ./survey { Survey }
import ./units { Name }

// Returns the lines of the reply that come before its `OK`.
pub fn run(edit state: State, command: Command, clock: LocalClock) -> List<Text> {
  match command {
    :add_room(name, maximum) => state.add_room(name, maximum)
    :set_maximum(room, maximum, at) => state.set_maximum(room, maximum, at)
    :retract_maximum(room, at) => state.retract_maximum(room, at)
    :add_case(name, room) => state.add_case(name, room)
    :set_cover(case, is_covered, at) => state.set_cover(case, is_covered, at)
    :retract_cover(case, at) => state.retract_cover(case, at)
    :set_sensor(name, sensor) => state.set_sensor(name, sensor)
    :add_object(name, allowance) => state.add_object(name, allowance)
    :set_allowance(name, allowance) => state.set_allowance(name, allowance)
    :add_group(name, members) => state.add_group(name, members)
    :remove_group(name) => state.remove_group(name)
    :move(name, place, at) => return change_moves(edit state, name, at, state.place(place), clock)
    :retract_move(name, at) => return change_moves(edit state, name, at, none, clock)
  }

  []
}

// Records the move of an object or a whole group, or retracts it if there's no destination.
fn change_moves(
  edit state: State,
  name: Name,
  at: Minute,
  destination: Place?,
  clock: LocalClock,
) -> List<Text> {
  members = state.objects_named(name).map(member => (member, state.object(member)))
  for (member, _) in members {
    match destination {
      some(place) => state.move(member, place, at)
      none => state.retract_move(member, at)
    }
  }

  var survey = Survey(state, clock)
  members.map(((member, before)) => recalculate(edit survey, member, before, at))
}

// Says which period a change to an object's moves affected, and what that period now costs it.
fn recalculate(edit survey: Survey, name: Name, before: Object, at: Minute) -> Text {
  after = survey.state.object(name)
  affected = before.moves.first_span(Period(at, survey.clock.now)).period
  old_dose = itinerary.exposure(edit survey, before, affected)
  new_dose = itinerary.exposure(edit survey, after, affected)
  amounts = "was={dose.in_lux_hours(old_dose.total)} {new_dose.describe()}"
  "object={name} {survey.clock.format_period(affected)} {amounts}"
}
