// What each command has to do to the records, for the claims on `run`. Each function says what
// becomes of one row, and its `else` says that any other command leaves that row alone.
part of commands

spec fn is_room_right(before: State, after: State, command: Command, name: Name) -> Bool {
  (old_row, new_row) = (before.rooms.row(name), after.rooms.row(name))
  match command {
    :add_room(named, maximum) if named == name =>
      old_row is none and new_row is some(room) and room.maximum.is_always(maximum)
    :set_maximum(named, maximum, at) if named == name =>
      is_redeclared(old_row, new_row, at, maximum)
    :retract_maximum(named, at) if named == name => is_redeclared(old_row, new_row, at, none)
    else => new_row == old_row
  }
}

spec fn is_redeclared(old_row: Room?, new_row: Room?, at: Minute, maximum: Lux?) -> Bool {
  old_row is some(was)
    and new_row is some(room)
    and room.maximum.is_revision_of(was.maximum, at, maximum)
}

spec fn is_case_right(before: State, after: State, command: Command, name: Name) -> Bool {
  (old_row, new_row) = (before.cases.row(name), after.cases.row(name))
  match command {
    :add_case(named, room) if named == name => old_row is none
      and new_row is some(case)
      and case.room == room
      and case.is_covered.is_always(false)
    :set_cover(named, is_covered, at) if named == name =>
      is_cover_revised(old_row, new_row, at, is_covered)
    :retract_cover(named, at) if named == name => is_cover_revised(old_row, new_row, at, none)
    else => new_row == old_row
  }
}

spec fn is_cover_revised(old_row: Case?, new_row: Case?, at: Minute, is_covered: Bool?) -> Bool {
  old_row is some(was)
    and new_row is some(case)
    and case.room == was.room
    and case.is_covered.is_revision_of(was.is_covered, at, is_covered)
}

spec fn is_sensor_right(before: State, after: State, command: Command, name: Name) -> Bool {
  match command {
    :set_sensor(named, sensor) if named == name => after.sensor_row(name) == sensor
    else => after.sensor_row(name) == before.sensor_row(name)
  }
}

spec fn is_group_right(before: State, after: State, command: Command, name: Name) -> Bool {
  (old_row, new_row) = (before.groups.row(name), after.groups.row(name))
  match command {
    :add_group(named, members) if named == name =>
      old_row is none and new_row is some(group) and group.members == members.keys()
    :remove_group(named) if named == name => new_row is none
    else => new_row == old_row
  }
}

spec fn is_object_right(before: State, after: State, command: Command, name: Name) -> Bool {
  (old_row, new_row) = (before.objects.row(name), after.objects.row(name))
  match command {
    :add_object(named, allowance) if named == name => old_row is none
      and new_row is some(object)
      and object.allowance == allowance
      and object.moves.is_always(:storage)
    :set_allowance(named, allowance) if named == name => old_row is some(was)
      and new_row == Object { allowance, moves: was.moves }
    :move(named, place, at) if stands_for(before, named, name) => place_named(before, place)
        is some(destination)
      and is_moved(old_row, new_row, at, destination)
    :retract_move(named, at) if stands_for(before, named, name) =>
      is_moved(old_row, new_row, at, none)
    else => new_row == old_row
  }
}

spec fn is_schedule_right(
  before: State,
  after: State,
  command: Command,
  name: Name,
  now: Minute,
) -> Bool {
  (old_row, new_row) = (before.schedule_row(name), after.schedule_row(name))
  match command {
    :amend(approval) if approval.schedules.has(name) =>
      is_amended(old_row, new_row, approval.amendment, now)
    :cancel(show, named) if is_among(before, named, name) =>
      is_rebooked(old_row, new_row, show, none, now)
    else => new_row == old_row
  }
}

spec fn is_amended(
  old_row: Schedule?,
  new_row: Schedule?,
  amendment: Amendment,
  now: Minute,
) -> Bool {
  match amendment {
    :book(booking) => is_rebooked(old_row, new_row, booking.show, booking, now)
    :shift(_, 0) => new_row == old_row
    :shift(show, delay) => is_shifted(old_row, new_row, show, delay, now)
  }
}

// Whether `booking` is now an object's only one for that show, and its other shows are as they
// were. Those that have closed no longer exist.
spec fn is_rebooked(
  old_row: Schedule?,
  new_row: Schedule?,
  show: Name,
  booking: Booking?,
  now: Minute,
) -> Bool {
  every other: Booking {
    was_booked = old_row is some(was) and was.bookings.has(other)
    is_booked = new_row is some(revised) and revised.bookings.has(other)
    if now < other.period.end {
      is_booked == if other.show == show { booking == other } else { was_booked }
    }
  }
}

// Whether an object's booking for that show is `delay` minutes later, and its other shows are as
// they were. Those that had closed are gone.
spec fn is_shifted(
  old_row: Schedule?,
  new_row: Schedule?,
  show: Name,
  delay: Int,
  now: Minute,
) -> Bool {
  every booking: Booking {
    is_booked = new_row is some(revised) and revised.bookings.has(booking)
    is_booked
      == (old_row is some(saved) and any was in saved.bookings {
        now < was.period.end and booking.is_shift_of(was, if was.show == show { delay } else { 0 })
      })
  }
}

// With no name, every object is meant.
spec fn is_among(state: State, name: Name?, object: Name) -> Bool {
  if name is some(display) { stands_for(state, display, object) } else { true }
}

spec fn place_named(state: State, name: Name) -> Place? {
  if name == "storage" { return :storage }
  if state.rooms.row(name) is not none { return :room(name) }
  if state.cases.row(name) is not none { :case(name) } else { none }
}

// Whether `name` is that object's, or else its group's.
spec fn stands_for(state: State, name: Name, object: Name) -> Bool {
  if state.objects.row(name) is not none {
    object == name
  } else {
    state.groups.row(name) is some(group) and group.members.has(object)
  }
}

// Whether all of the objects that `name` stands for have the same report for the minute `at`.
spec fn moved_together(state: State, name: Name, at: Minute) -> Bool {
  every one: Name {
    every other: Name {
      if stands_for(state, name, one) and stands_for(state, name, other) {
        move_at(state, one, at) == move_at(state, other, at)
      }
    }
  }
}

spec fn move_at(state: State, object: Name, at: Minute) -> Place? {
  (try state.objects.row(object)).moves.report_at(at)
}

// Whether each of `objects` now has `report` for the minute `at`, and no other object has changed.
spec fn are_moved(
  before: State,
  after: State,
  objects: [Name],
  at: Minute,
  report: Place?,
) -> Bool {
  every name: Name {
    (old_row, new_row) = (before.objects.row(name), after.objects.row(name))
    if objects.has(name) { is_moved(old_row, new_row, at, report) } else { new_row == old_row }
  }
}

// Whether an object's report for the minute `at` is now `destination`, and that's all that changed.
spec fn is_moved(old_row: Object?, new_row: Object?, at: Minute, destination: Place?) -> Bool {
  old_row is some(was)
    and new_row is some(object)
    and object.allowance == was.allowance
    and object.moves.is_revision_of(was.moves, at, destination)
    and object.moves.is_within_one_report_of(was.moves)
    and object.moves.changes.size <= max(was.moves.changes.size, max_reports)
}
