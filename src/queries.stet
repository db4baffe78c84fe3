// The requests that only read.
import ./protocol { Query }
import ./state { State }

// Returns the lines of the reply that come before its `OK`.
pub fn run(state: State, query: Query) -> List<Text> {
  match query {
    :rooms => state.rooms.all().map(row => "room={row.key()} maximum={row.value().maximum}")
  }
}
