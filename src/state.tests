// These tests break each rule in `State.rules` on purpose. No request does, so nothing else would
// notice if a rule were weakened.
import ./helpers { Museum }

// The time of every report and reading in the records below.
const new_year = 29_979_360  // 2027-01-01T00:00Z

// Returns the name of the rule that an edit breaks, if it breaks one.
fn broken_by(make_edit: fn(edit State) fails Refusal) -> Text? {
  var museum = Museum([
    "ROOM east 200",
    "ROOM west 50",
    "MAXIMUM east 100 2027-01-01T00:00Z",
    "CASE drawer east",
    "COVER drawer 2027-01-01T00:00Z",
    "SENSOR e1 east 2027-01-01T00:00Z",
    "SENSOR w1 west 2026-12-01 2027-01-01T00:00Z",
    "OBJECT quilt 50000 5",
    "MOVE quilt east 2027-01-01T00:00Z",
    "GROUP bed quilt",
  ])
  museum.hear("e1", "2027-01-01T00:00Z", 40)

  var after = copy museum.state, tx = saved_state.fake_tx("", Moment.epoch())
  make_edit(edit after)
  saved_state.run_rules(museum.state, after, edit tx)
  tx.broken_rule.map(failure => "{failure.text()}")
}

test "a write may add or retract a report, and add a reading" {
  expect broken_by(state => state.move("quilt", :case("drawer"), new_year - 1)) is none
  expect broken_by(state => state.retract_move("quilt", new_year)) is none
  expect broken_by(state => state.add_reading(Reading { sensor: "e1", at: new_year, lux: 41 }))
    is none
}

test "a room can't be removed, or have its maximums rewritten" {
  rule = "a room keeps its reports"
  expect broken_by(state => state.rooms.remove("west")) == rule
  expect broken_by(state => state.rooms.put("west", Room { maximum: Timeline<Lux>.new(5) })) == rule
}

test "a case can't be removed or moved, or have its coverings rewritten" {
  rule = "a case keeps its room and its reports"
  expect broken_by(state => state.cases.remove("drawer")) == rule
  expect broken_by(state => state.edit_case("drawer", case => case.room = "west")) == rule
  expect rule == broken_by(state => {
    state.retract_cover("drawer", new_year)
    state.set_cover("drawer", false, new_year)
  })
}

test "an object can't be removed, or have its moves rewritten" {
  rule = "an object keeps its reports"
  expect broken_by(state => state.objects.remove("quilt")) == rule
  expect rule == broken_by(state => {
    state.retract_move("quilt", new_year)
    state.move("quilt", :storage, new_year)
  })
}

test "a sensor can't be removed or moved" {
  rule = "a sensor stays in its room"
  moved = Sensor { room: "west", installed: new_year, retired: none }
  expect broken_by(state => state.sensors.remove("e1")) == rule
  expect broken_by(state => state.sensors.put("e1", moved)) == rule
}

test "a retired sensor can't be given a start at its retirement or later" {
  returned = Sensor { room: "west", installed: new_year + each(0, 1), retired: none }
  expect broken_by(state => state.sensors.put("w1", returned))
    == "a retired sensor doesn't start again"
}

test "a reading can't be removed, blanked or dimmed" {
  rule = "no reading is lost or dimmed"
  key: (Name, Int) = ("e1", minutes.day_of(new_year))
  expect broken_by(state => state.readings.remove(key)) == rule

  var day = DayOfReadings.new()
  expect broken_by(state => state.readings.put(key, day)) == rule
  day.add(new_year, 39)
  expect broken_by(state => state.readings.put(key, day)) == rule
}

test "a name can't be given to two places, or to an object and a group" {
  rule = "a name means one thing"
  expect broken_by(state => state.put_room(each("storage", "drawer"))) == rule
  expect broken_by(state => state.put_case(each("storage", "east"))) == rule
  expect broken_by(state => state.put_object("bed")) == rule
  expect rule == broken_by(state => {
    state.groups.remove("bed")
    state.groups.put("quilt", Group { members: ["quilt"] })
  })
}

// ## Quotas
// The numbers here are those of NOTES.md, and not the code's constants.

const small_allowance = Allowance { lux_hours: 1, years: 1 }

// A report for each of the first minutes of 1970. Sending so many would take too long.
fn long_history<T: Copy + Equal + Owned>(size: Int, value: T) -> Timeline<T> {
  var history = Timeline<T>.new(value)
  for at in 0..size { history.record(at, value) }
  history
}

fn State.put_room(edit self, name: Name, reports: Int = 0) {
  @rooms.put(name, Room { maximum: long_history<Lux>(reports, 50) })
}

fn State.put_case(edit self, name: Name, reports: Int = 0) {
  @cases.put(name, Case { room: "east", is_covered: long_history(reports, false) })
}

fn State.put_object(edit self, name: Name, reports: Int = 0) {
  @objects.put(name, Object {
    allowance: small_allowance,
    moves: long_history(reports, Place.storage),
  })
}

test "there are at most 1,000 rooms" {
  var museum = Museum([])
  for i in 0..1_000 { museum.run(["ROOM r{i} 50"]) }
  expect museum.send("ROOM extra 50") == "ERR full: there's no room for more rooms"
}

test "there are at most 100,000 cases and 100,000 objects" {
  var museum = Museum(["ROOM east 200"])
  for i in 0..99_999 { museum.state.put_case("c{i}") }
  museum.run(["CASE drawer east"])
  expect museum.send("CASE extra east") == "ERR full: there's no room for more cases"

  for i in 0..99_999 { museum.state.put_object("o{i}") }
  museum.run(["OBJECT quilt 1 1"])
  expect museum.send("OBJECT extra 1 1") == "ERR full: there's no room for more objects"
}

test "a room has at most 100 sensors, counting retired ones, whose dates can still be corrected" {
  var museum = Museum(["ROOM east 200", "ROOM west 50"])
  for i in 0..100 { museum.run(["SENSOR e{i} east 2026-01-01 2027-01-01"]) }
  expect museum.send("SENSOR extra east now")
    == "ERR full: there's no room for more sensors in east"
  expect museum.send(each("SENSOR e0 east 2026-12-31T23:59", "SENSOR w0 west now")) == ""
}

test "a group has at most 200 members" {
  var museum = Museum([])
  names = List.filled_by(201, i => "o{i}")
  for name in names { museum.run(["OBJECT {name} 1 1"]) }
  expect museum.send("GROUP suite {names.join(" ")}")
    == "ERR full: there's no room for more members in suite"
  expect museum.send("GROUP suite {names[1..].join(" ")} o1") == ""
}

test "a full history refuses a new report, but not a repeat or a retraction" {
  var museum = Museum([])
  museum.state.put_room("east", reports: 49_999)
  museum.state.put_case("drawer", reports: 49_999)
  museum.state.put_object("quilt", reports: 49_999)
  (verb, name, value) =
    each(("MAXIMUM", "east", "9"), ("COVER", "drawer", ""), ("MOVE", "quilt", "east"))
  (last_to_fit, extra) = ("{verb} {name} {value} 2027-01-31", "{verb} {name} {value} now")

  museum.run([last_to_fit, last_to_fit])
  expect museum.send(extra) == "ERR full: there's no room for more reports about {name}"
  museum.run(["RETRACT {verb} {name} 2027-01-31", extra])
}

test "no write can go over a quota" {
  rule = "no quota is exceeded"
  sensor = Sensor { room: "east", installed: new_year, retired: none }
  expect broken_by(state => for i in 2..=1_000 { state.put_room("r{i}") }) == rule
  expect broken_by(state => for i in 1..=100_000 { state.put_case("c{i}") }) == rule
  expect broken_by(state => for i in 1..=100_000 { state.put_object("o{i}") }) == rule
  expect broken_by(state => for i in 1..=100 { state.sensors.put("s{i}", sensor) }) == rule
  expect broken_by(state => state.put_room("north", reports: 50_001)) == rule
  expect broken_by(state => state.put_case("box", reports: 50_001)) == rule
  expect broken_by(state => state.put_object("shawl", reports: 50_001)) == rule
  expect rule == broken_by(state => {
    members = List<Name>.filled_by(201, i => "o{i}")
    for member in members { state.put_object(member) }
    state.groups.put("suite", Group { members })
  })
}
