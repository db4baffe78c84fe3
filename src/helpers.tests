// A museum for tests, which runs requests on a State with no server and no disk.
//
// Wherever it takes a time, `d4` is four days of 24 hours after the museum was made, and `d4+90` is
// 90 minutes later. That doesn't change as its clock moves.
import error
import zone
import ./approval { Application, Approval, Outdated }
import ./commands { Revision }
import ./local_clock { LocalClock }
import ./minutes { Minute }
import ./protocol { Command, Query }
import ./queries
import ./readings { Reading }
import ./refusal { Refusal }
import ./requests { Records }
import ./state { State }
import ./units { Lux, Name }

// Toronto's clocks go forward on 2027-03-14, and back on 2027-11-07.
pub fn toronto_at(time: Str) -> LocalClock {
  toronto = zone.parse_posix("EST5EDT,M3.2.0,M11.1.0") else panic("the rule is valid")
  var clock = LocalClock { zone: toronto, now: 0 }
  clock.now = clock.parse(time)
  clock
}

pub data Museum { state: State, clock: LocalClock }

// It's the start of Monday, February 1.
pub fn Museum.new(setup: [Str]) -> Museum {
  var museum = Museum { state: State.new(), clock: toronto_at("2027-02-01") }
  museum.run(setup)
  museum
}

// Returns the reply without its `OK`, or else the `ERR` line.
pub fn Museum.send(edit self, line: Str) -> Text {
  words = line.words().map(word => parse_days(word).map(at => @clock.format(at)) else "{word}")
  clock = @clock
  lines = requests.carry_out(edit self, protocol.parse(words.join(" "), clock), clock) catch e {
    match e {
      Refusal(refusal) => return refusal.reply()
      error.Error(_) => panic("there's no store to fail")
    }
  }

  lines.join("\n")
}

// The same as `send`, but the reply's times are written like `d4`.
pub fn Museum.ask(edit self, line: Str) -> Text {
  reply = @send(line)
  reply.lines().map(fields => fields.words().map(word => @with_days(word)).join(" ")).join("\n")
}

// Sends requests that all have to be accepted.
pub fn Museum.run(edit self, lines: [Str]) {
  for line in lines {
    reply = @send(line)
    expect not reply.starts_with("ERR")
  }
}

Museum is Records {
  fn answer(self, query: Query, clock: LocalClock) -> List<Text> {
    queries.run(@state, query, clock)
  }

  fn approve(self, application: Application, clock: LocalClock) -> Approval {
    application.approve(@state, clock)
  }

  fn apply(edit self, command: Command, now: Minute) -> List<Revision> {
    var draft = copy @state
    revisions = commands.run(edit draft, command, now) catch Outdated(_) {
      panic("nothing has changed since the approval")
    }

    @state = draft
    revisions
  }
}

// The value of a key in a line of a reply.
pub fn field(line: Str, key: Str) -> Text {
  line.words().filter_map(word => word.strip_prefix("{key}=")).first() else panic("it has no {key}")
}

pub fn number(line: Str, key: Str) -> Int { field(line, key).to_int() else panic("it's a number") }

pub fn Museum.minute(self, time: Str) -> Minute { parse_days(time) else @clock.parse(time) }

pub fn Museum.go_to(edit self, time: Str) { @clock.now = @minute(time) }

const day_zero = 30_024_300  // 2027-02-01T00:00-05:00

fn parse_days(word: Str) -> Minute? {
  (days, extra) = (try word.strip_prefix("d")).cut('+')
  day_zero + (try days.to_int()) * minutes.day + (try (extra else "0").to_int())
}

fn Museum.with_days(self, word: Str) -> Text {
  (key, value) = word.cut('=')
  time = value else return word
  if key is not ("at" | "from" | "until" | "leave") or time == "none" { return word }
  elapsed = @clock.parse(time) - day_zero
  (days, extra) = (elapsed.floor_div(minutes.day), elapsed.floor_mod(minutes.day))
  if extra == 0 { "{key}=d{days}" } else { "{key}=d{days}+{extra}" }
}

pub fn Museum.hear(edit self, sensor: Name, time: Str, lux: Lux) {
  @state.add_reading(Reading { sensor, at: @minute(time), lux })
}

// Has a sensor report the same level in every slot of a period.
pub fn Museum.shine(edit self, sensor: Name, from: Str, until: Str, lux: Lux) {
  var at = @minute(from)
  end = @minute(until)
  while at < end {
    @state.add_reading(Reading { sensor, at, lux })
    at = readings.slot_end(at)
  }
}

// The room `east` has had 50 lux from 10:00 to 18:00 for the last four weeks, except on Mondays,
// and has otherwise been dark. That's 400 lux-hours a day, and 2,400 a week.
pub fn open_gallery(setup: [Str]) -> Museum {
  var museum = Museum(["ROOM east 200", "SENSOR e1 east 2027-01-04"])
  museum.shine("e1", "2027-01-04", "now", 0)
  for day in 4..=31 {
    date = "2027-01-{day.zero_pad(2)}"
    if day % 7 != 4 { museum.shine("e1", "{date}T10:00", "{date}T18:00", 50) }
  }

  museum.run(setup)
  museum
}

// The gown has the larger allowance, but last week left it only 100 lux-hours.
pub fn gallery_with_costume() -> Museum {
  open_gallery([
    "OBJECT fan 1000 5",
    "OBJECT gown 2500 5",
    "MOVE gown east 2027-01-25",
    "GROUP costume fan gown",
    "MOVE costume east now",
  ])
}

// The room `hall` has no sensors, and is charged 1,200 lux-hours a day. Each of the `objects` is in
// storage, and is allowed ten days of that in a year.
pub fn open_hall(objects: Str, setup: [Str] = []) -> Museum {
  var museum = Museum(["ROOM hall 50"])
  for object in objects.words() { museum.run(["OBJECT {object} 12000 1"]) }
  museum.run(setup)
  museum
}

pub fn silk_booked_for_spring() -> Museum { open_hall("silk", ["BOOK spring silk hall d100 d106"]) }
