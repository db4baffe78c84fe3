// The conditions in `State.rules`. Each compares the records before a write with those after it.
part of state

fn keeps_rooms(before: State, after: State) -> Bool {
  after.rooms.all_changes(before.rooms, (_, old_row, new_row) => {
    was = old_row else return true
    new_row is some(room) and room.maximum.is_within_one_report_of(was.maximum)
  })
}

fn keeps_cases(before: State, after: State) -> Bool {
  after.cases.all_changes(before.cases, (_, old_row, new_row) => {
    was = old_row else return true
    new_row is some(case)
      and case.room == was.room
      and case.is_covered.is_within_one_report_of(was.is_covered)
  })
}

fn keeps_objects(before: State, after: State) -> Bool {
  after.objects.all_changes(before.objects, (_, old_row, new_row) => {
    was = old_row else return true
    new_row is some(object) and object.moves.is_within_one_report_of(was.moves)
  })
}

fn keeps_sensors(before: State, after: State) -> Bool {
  after.sensors.all_changes(before.sensors, (_, old_row, new_row) => {
    was = old_row else return true
    new_row is some(sensor) and sensor.room == was.room
  })
}

// A sensor has one pair of dates, so a second period of service would hide the first's readings.
fn keeps_service(before: State, after: State) -> Bool {
  after.sensors.all_changes(before.sensors, (_, old_row, new_row) => {
    was = old_row else return true
    retired = was.retired else return true
    new_row is some(sensor) and (sensor.installed == was.installed or sensor.installed < retired)
  })
}

fn keeps_readings(before: State, after: State) -> Bool {
  after.readings.all_changes(before.readings, (_, old_row, new_row) => {
    was = old_row else return true
    new_row is some(day) and day.is_as_bright_as(was)
  })
}

// Otherwise a new name could take the moves that are meant for an older one, or for storage.
fn keeps_names_apart(before: State, after: State) -> Bool {
  after.rooms.all_changes(
    before.rooms,
    (name, was, _) => was is not none or names_one_place(after, name),
  )
    and after.cases.all_changes(
      before.cases,
      (name, was, _) => was is not none or names_one_place(after, name),
    )
    and after.objects.all_changes(
      before.objects,
      (name, was, _) => was is not none or not after.groups.has(name),
    )
    and after.groups.all_changes(
      before.groups,
      (name, was, _) => was is not none or not after.objects.has(name),
    )
}

fn names_one_place(state: State, name: Name) -> Bool {
  name != "storage" and not (state.rooms.has(name) and state.cases.has(name))
}

// A count that was already too high, as after a quota is lowered, doesn't stop other writes.
fn is_within(quota: Int, old_count: Int?, new_count: Int?) -> Bool {
  (new_count else 0) <= max(quota, old_count else 0)
}

fn keeps_quotas(before: State, after: State) -> Bool {
  tables_fit = is_within(max_rooms, before.rooms.size(), after.rooms.size())
    and is_within(max_cases, before.cases.size(), after.cases.size())
    and is_within(max_objects, before.objects.size(), after.objects.size())
  sensors_fit = after.sensors.all_new_values(
    before.sensors,
    sensor => sensor.room,
    room => after.sensors.count_by(it => it.room, room) <= max_sensors,
  )
  members_fit = after.groups.all_changes(before.groups, (_, was, group) => {
    is_within(max_group_size, was?.members.size, group?.members.size)
  })

  maximums_fit = after.rooms.all_changes(before.rooms, (_, was, room) => {
    is_within(max_reports, was?.maximum.changes.size, room?.maximum.changes.size)
  })

  covers_fit = after.cases.all_changes(before.cases, (_, was, case) => {
    is_within(max_reports, was?.is_covered.changes.size, case?.is_covered.changes.size)
  })

  moves_fit = after.objects.all_changes(before.objects, (_, was, object) => {
    is_within(max_reports, was?.moves.changes.size, object?.moves.changes.size)
  })

  tables_fit and sensors_fit and members_fit and maximums_fit and covers_fit and moves_fit
}
