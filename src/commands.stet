// The requests that write. Each edits a draft of the State, which is discarded if it's refused.
import ./local_clock { LocalClock }
import ./minutes { Minute, Period }
import ./protocol { Command }
import ./state { State }
import ./units { Name }

// Returns the lines of the reply that come before its `OK`.
pub fn run(edit state: State, command: Command, clock: LocalClock) -> List<Text> {
  match command {
    :add_room(name, maximum) => state.add_room(name, maximum)
    :set_maximum(room, maximum, at) => state.set_maximum(room, maximum, at)
    :retract_maximum(room, at) => state.retract_maximum(room, at)
    :add_case(name, room) => state.add_case(name, room)
    :set_cover(case, is_covered, at) => state.set_cover(case, is_covered, at)
    :retract_cover(case, at) => state.retract_cover(case, at)
    :set_sensor(name, sensor) => state.set_sensor(name, sensor)
    :add_object(name) => state.add_object(name)
    :move(name, place, at) => {
      state.move(name, state.place(place), at)
      return [describe_move(state, name, at, clock)]
    }
    :retract_move(name, at) => {
      state.retract_move(name, at)
      return [describe_move(state, name, at, clock)]
    }
  }

  []
}

// Says which period is affected by a move that has just been reported or retracted.
fn describe_move(state: State, name: Name, at: Minute, clock: LocalClock) -> Text {
  affected = state.object(name).moves.first_span(Period(at, clock.now)).period
  "object={name} {clock.format_period(affected)}"
}
