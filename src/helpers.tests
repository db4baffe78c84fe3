// A museum for tests, which runs requests on a State with no server and no disk.
import zone
import ./commands
import ./local_clock { LocalClock }
import ./minutes
import ./protocol
import ./queries
import ./readings { Reading }
import ./state { State }
import ./units { Lux, Name }

// Toronto's clocks go forward on 2027-03-14, and back on 2027-11-07.
pub fn toronto_at(time: Str) -> LocalClock {
  toronto = zone.parse_posix("EST5EDT,M3.2.0,M11.1.0") else panic("the rule is valid")
  var clock = LocalClock { zone: toronto, now: 0 }
  clock.now = clock.parse(time)
  clock
}

pub data Museum { state: State, clock: LocalClock }

// It's the start of Monday, February 1.
pub fn Museum.new(setup: [Str]) -> Museum {
  var museum = Museum { state: State.new(), clock: toronto_at("2027-02-01") }
  museum.run(setup)
  museum
}

// Returns the reply without its `OK`.
pub fn Museum.send(edit self, line: Str) -> Text {
  var draft = copy @state
  lines = match protocol.parse(line, @clock) {
    :command(command) => {
      revisions = commands.run(edit draft, command, @clock.now)
      queries.recalculate(draft, revisions, @clock)
    }
    :query(query) => queries.run(draft, query, @clock)
  }

  @state = draft
  lines.join("\n")
}

// Returns the `ERR` line, or none if the request is accepted.
pub fn Museum.refusal(edit self, line: Str) -> Text? {
  _ = @send(line) catch refusal { return refusal.reply() }
  none
}

pub fn Museum.run(edit self, lines: [Str]) {
  for line in lines { _ = @send(line) }
}

// The time that's so many days of 24 hours from now, and then so many minutes.
pub fn Museum.day(self, days: Int, and_minutes: Int = 0) -> Text {
  @clock.format(@clock.now + days * minutes.day + and_minutes)
}

pub fn Museum.hear(edit self, sensor: Name, time: Str, lux: Lux) {
  @state.add_reading(Reading { sensor, at: @clock.parse(time), lux })
}

// Has a sensor report the same level in every slot of a period.
pub fn Museum.shine(edit self, sensor: Name, from: Str, until: Str, lux: Lux) {
  var at = @clock.parse(from)
  end = @clock.parse(until)
  while at < end {
    @state.add_reading(Reading { sensor, at, lux })
    at = readings.slot_end(at)
  }
}

// The room `east` has had 50 lux from 10:00 to 18:00 for the last four weeks, except on Mondays,
// and has otherwise been dark. That's 400 lux-hours a day, and 2,400 a week.
pub fn open_gallery(setup: [Str]) -> Museum {
  var museum = Museum(["ROOM east 200", "SENSOR e1 east 2027-01-04"])
  museum.shine("e1", "2027-01-04", "now", 0)
  for day in 4..=31 {
    date = "2027-01-{day.zero_pad(2)}"
    if day % 7 != 4 { museum.shine("e1", "{date}T10:00", "{date}T18:00", 50) }
  }

  museum.run(setup)
  museum
}
