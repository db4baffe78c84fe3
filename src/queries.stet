// The requests that only read.
import ./local_clock { LocalClock }
import ./protocol { Query }
import ./state { State }

// Returns the lines of the reply that come before its `OK`.
pub fn run(state: State, query: Query, clock: LocalClock) -> List<Text> {
  match query {
    :rooms => state.rooms.all().map(row => "room={row.key()} maximum={row.value().maximum}")
    :moves(name) => state.object(name).moves.changes
      .map(move => "at={clock.format(move.at)} place={move.value.label()}")
    :covers(name) => state.case(name).is_covered.changes
      .map(change => "at={clock.format(change.at)} covered={yes_or_no(change.value)}")
  }
}

fn yes_or_no(answer: Bool) -> Str {
  if answer { "yes" } else { "no" }
}
