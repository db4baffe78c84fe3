// The requests that write. Each edits a draft of the State, which is discarded if it's refused.
import ./protocol { Command }
import ./state { State }

// Returns the lines of the reply that come before its `OK`.
pub fn run(edit state: State, command: Command) -> List<Text> {
  match command {
    :add_room(name, maximum) => state.add_room(name, maximum)
  }

  []
}
