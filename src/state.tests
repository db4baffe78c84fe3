// These tests break each rule in `State.rules` on purpose. No request does, so nothing else would
// notice if a rule were weakened.
import ./helpers { Museum }

// The time of every report and reading in the records below.
const new_year = 29_979_360  // 2027-01-01T00:00Z

// Returns the name of the rule that an edit breaks, if it breaks one.
fn broken_by(make_edit: fn(edit State) fails Refusal) -> Text? {
  var museum = Museum([
    "ROOM east 200",
    "ROOM west 50",
    "MAXIMUM east 100 2027-01-01T00:00Z",
    "CASE drawer east",
    "COVER drawer 2027-01-01T00:00Z",
    "SENSOR e1 east 2027-01-01T00:00Z",
    "OBJECT quilt 50000 5",
    "MOVE quilt east 2027-01-01T00:00Z",
    "GROUP bed quilt",
  ])
  museum.hear("e1", "2027-01-01T00:00Z", 40)

  var after = copy museum.state, tx = saved_state.fake_tx("", Moment.epoch())
  make_edit(edit after)
  saved_state.run_rules(museum.state, after, edit tx)
  tx.broken_rule.map(failure => "{failure.text()}")
}

test "a write may add or retract a report, and add a reading" {
  expect broken_by(state => state.move("quilt", :case("drawer"), new_year - 1)) is none
  expect broken_by(state => state.retract_move("quilt", new_year)) is none
  expect broken_by(state => state.add_reading(Reading { sensor: "e1", at: new_year, lux: 41 }))
    is none
}

test "a room can't be removed, or have its maximums rewritten" {
  rule = "a room keeps its reports"
  expect broken_by(state => state.rooms.remove("west")) == rule
  expect broken_by(state => state.rooms.put("west", Room { maximum: Timeline<Lux>.new(5) })) == rule
}

test "a case can't be removed or moved, or have its coverings rewritten" {
  rule = "a case keeps its room and its reports"
  expect broken_by(state => state.cases.remove("drawer")) == rule
  expect broken_by(state => state.edit_case("drawer", case => case.room = "west")) == rule
  expect rule == broken_by(state => {
    state.retract_cover("drawer", new_year)
    state.set_cover("drawer", false, new_year)
  })
}

test "an object can't be removed, or have its moves rewritten" {
  rule = "an object keeps its reports"
  expect broken_by(state => state.objects.remove("quilt")) == rule
  expect rule == broken_by(state => {
    state.retract_move("quilt", new_year)
    state.move("quilt", :storage, new_year)
  })
}

test "a sensor can't be removed or moved" {
  rule = "a sensor stays in its room"
  moved = Sensor { room: "west", installed: new_year, retired: none }
  expect broken_by(state => state.sensors.remove("e1")) == rule
  expect broken_by(state => state.sensors.put("e1", moved)) == rule
}

test "a reading can't be removed, blanked or dimmed" {
  rule = "no reading is lost or dimmed"
  key: (Name, Int) = ("e1", minutes.day_of(new_year))
  expect broken_by(state => state.readings.remove(key)) == rule

  var day = DayOfReadings.new()
  expect broken_by(state => state.readings.put(key, day)) == rule
  day.add(new_year, 39)
  expect broken_by(state => state.readings.put(key, day)) == rule
}
