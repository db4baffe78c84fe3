// The conditions in `State.rules`. Each compares the records before a write with those after it.
part of state

fn keeps_rooms(before: State, after: State) -> Bool {
  after.rooms.all_changes(before.rooms, (_, old_row, new_row) => {
    was = old_row else return true
    new_row is some(room) and room.maximum.is_within_one_report_of(was.maximum)
  })
}

fn keeps_cases(before: State, after: State) -> Bool {
  after.cases.all_changes(before.cases, (_, old_row, new_row) => {
    was = old_row else return true
    new_row is some(case)
      and case.room == was.room
      and case.is_covered.is_within_one_report_of(was.is_covered)
  })
}

fn keeps_objects(before: State, after: State) -> Bool {
  after.objects.all_changes(before.objects, (_, old_row, new_row) => {
    was = old_row else return true
    new_row is some(object) and object.moves.is_within_one_report_of(was.moves)
  })
}

fn keeps_sensors(before: State, after: State) -> Bool {
  after.sensors.all_changes(before.sensors, (_, old_row, new_row) => {
    was = old_row else return true
    new_row is some(sensor) and sensor.room == was.room
  })
}

fn keeps_readings(before: State, after: State) -> Bool {
  after.readings.all_changes(before.readings, (_, old_row, new_row) => {
    was = old_row else return true
    new_row is some(day) and day.is_as_bright_as(was)
  })
}
