// The requests that only read.
import ./local_clock { LocalClock }
import ./minutes { Minute }
import ./protocol { Query }
import ./state { State }
import ./survey { Survey }
import ./units { Name }

// Returns the lines of the reply that come before its `OK`.
pub fn run(state: State, query: Query, clock: LocalClock) -> List<Text> {
  var survey = Survey(state, clock)
  match query {
    :rooms => state.rooms.all()
      .map(row => "room={row.key()} maximum={row.value().maximum.value_at(clock.now)}")
    :moves(name) => state.object(name).moves.changes
      .map(move => "at={clock.format(move.at)} place={move.value.label()}")
    :covers(name) => state.case(name).is_covered.changes
      .map(change => "at={clock.format(change.at)} covered={yes_or_no(change.value)}")
    :sensors(room) => list_sensors(state, room, clock)
    :light(room, period) => {
      _ = state.room(room)
      [survey.dose(room, period).describe()]
    }
  }
}

fn list_sensors(state: State, room: Name, clock: LocalClock) -> List<Text> {
  _ = state.room(room)
  state.sensors_in(room).map(((name, sensor)) => {
    service = "from={clock.format(sensor.installed)} until={time_or_none(sensor.retired, clock)}"
    "sensor={name} {service} heard={time_or_none(state.last_heard(name), clock)}"
  })
}

fn time_or_none(time: Minute?, clock: LocalClock) -> Text {
  if time is some(minute) { clock.format(minute) } else { "none" }
}

fn yes_or_no(answer: Bool) -> Str {
  if answer { "yes" } else { "no" }
}
