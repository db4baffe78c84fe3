// The museum's saved records.
part state_rules

import server/saved_state
import server/store
import ./allowance { Allowance }
import ./minutes { Minute }
import ./readings { DayOfReadings, Reading }
import ./refusal { Refusal }
import ./schedule { Booking, Schedule }
import ./timeline { Timeline }
import ./units { Lux, Name }

const max_rooms = 1_000
const max_cases = 100_000
const max_sensors = 100  // in one room, counting those that have been retired
const max_objects = 100_000
const max_group_size = 200
pub const max_reports = 50_000  // in one timeline

// The maximum is the most light that the room is declared to have.
pub data Room { maximum: Timeline<Lux> }

// A cover belongs to its case, so it shades whatever is inside, and doesn't follow an object out.
pub data Case { room: Name, is_covered: Timeline<Bool> }

// A sensor stays in one room, so one that's moved takes a new name.
pub data Sensor { room: Name, installed: Minute, retired: Minute? }

data SensorIndexes { room: store.Index<Name> }

SensorIndexes is store.Indexes<Name, Sensor> {
  fn add_keys(edit self, _name: Name, sensor: Sensor) { @room.add(sensor.room) }
}

pub type Place = storage | room(Name) | case(Name)

// An object is in storage until its first move.
pub data Object { allowance: Allowance, moves: Timeline<Place> }

// Objects that are displayed together. An object is in one group at most.
pub data Group { members: List<Name> }

pub data GroupIndexes { member: store.Index<Name> }

pub GroupIndexes is store.Indexes<Name, Group> {
  fn add_keys(edit self, _name: Name, group: Group) {
    for member in group.members { @member.add_unique(member) }
  }
}

pub type State {
  pub readonly rooms: store.Table<Name, Room> = store.Table(),
  pub readonly cases: store.Table<Name, Case> = store.Table(),
  pub readonly objects: store.Table<Name, Object> = store.Table(),
  pub readonly groups: store.Table<Name, Group, store.InMemory, GroupIndexes> = store.Table(),
  sensors: store.Table<Name, Sensor, store.InMemory, SensorIndexes> = store.Table(),

  // The key is a sensor and a day.
  readings: store.Table<(Name, Int), DayOfReadings, store.OnDisk> = store.Table(),

  // The key is an object. A booking that has closed stays here until its row is next written.
  schedules: store.Table<Name, Schedule> = store.Table(),
}

pub State is store.Tables

pub const database = saved_state.Database<State>.new()

pub fn State.new() -> State { State {} }

pub State is saved_state.Stored {
  fn rules(before: State, after: State, edit tx: saved_state.Tx) {
    // **Nothing is lost.** A write removes no room, case or object, and at most one report from
    // each. A rule can't see the request, so the claims on `commands.run` say which one.
    kept_rooms = tx.keeps_rule("a room keeps its reports", keeps_rooms(before, after))
    proved require kept_rooms
    kept_cases = tx.keeps_rule("a case keeps its room and its reports", keeps_cases(before, after))
    proved require kept_cases
    kept_objects = tx.keeps_rule("an object keeps its reports", keeps_objects(before, after))
    proved require kept_objects

    kept_sensors = tx.keeps_rule("a sensor stays in its room", keeps_sensors(before, after))
    proved require kept_sensors
    kept_service =
      tx.keeps_rule("a retired sensor doesn't start again", keeps_service(before, after))
    proved require kept_service
    kept_readings = tx.keeps_rule("no reading is lost or dimmed", keeps_readings(before, after))
    proved require kept_readings

    kept_quotas = tx.keeps_rule("no quota is exceeded", keeps_quotas(before, after))
    proved require kept_quotas
    kept_names = tx.keeps_rule("a name means one thing", keeps_names_apart(before, after))
    proved require kept_names
  }
}

// ## Places

pub fn Place.label(self) -> Text {
  match self {
    :storage => "storage"
    :room(name) | :case(name) => name
  }
}

fn State.find_place(self, name: Name) -> Place? {
  if name == "storage" { return :storage }
  if @rooms.has(name) { return :room(name) }
  if @cases.has(name) { return :case(name) }
  none
}

pub fn State.place(self, name: Name) -> Place {
  @find_place(name) else fail Refusal.missing("place", name)
}

pub fn State.room_of(self, place: Place) -> Name? {
  match place {
    :storage => none
    :room(name) => name
    :case(name) => @case(name).room
  }
}

pub fn State.room(self, name: Name) -> Room {
  @rooms.get(name) else fail Refusal.missing("room", name)
}

fn State.edit_room(edit self, name: Name, change: fn(edit Room) fails Refusal) {
  if not @rooms.update(name, change) { fail Refusal.missing("room", name) }
}

pub fn State.add_room(edit self, name: Name, maximum: Lux) {
  if @find_place(name) is not none { fail Refusal.exists(name) }
  if @rooms.size() >= max_rooms { fail Refusal.full("rooms") }
  @rooms.insert(name, Room { maximum: Timeline<Lux>.new(maximum) })
}

pub fn State.set_maximum(edit self, name: Name, maximum: Lux, at: Minute) {
  @edit_room(name, room => report(edit room.maximum, name, at, maximum))
}

pub fn State.retract_maximum(edit self, name: Name, at: Minute) {
  @edit_room(name, room => retract(edit room.maximum, name, at))
}

pub fn State.case(self, name: Name) -> Case {
  @cases.get(name) else fail Refusal.missing("case", name)
}

fn State.edit_case(edit self, name: Name, change: fn(edit Case) fails Refusal) {
  if not @cases.update(name, change) { fail Refusal.missing("case", name) }
}

pub fn State.add_case(edit self, name: Name, room: Name) {
  _ = @room(room)
  if @find_place(name) is not none { fail Refusal.exists(name) }
  if @cases.size() >= max_cases { fail Refusal.full("cases") }
  @cases.insert(name, Case { room, is_covered: Timeline(false) })
}

pub fn State.set_cover(edit self, name: Name, is_covered: Bool, at: Minute) {
  @edit_case(name, case => report(edit case.is_covered, name, at, is_covered))
}

pub fn State.retract_cover(edit self, name: Name, at: Minute) {
  @edit_case(name, case => retract(edit case.is_covered, name, at))
}

// ## Sensors

pub fn Sensor.is_in_service(self, minute: Minute) -> Bool {
  @installed <= minute and not (@retired is some(retired) and retired <= minute)
}

// When the sensor next enters or leaves service.
pub fn Sensor.next_change(self, after: Minute) -> Minute? {
  if after < @installed { @installed } else if @is_in_service(after) { @retired } else { none }
}

pub spec fn State.sensor_row(self, name: Name) -> Sensor? { @sensors.row(name) }

pub fn State.sensors_in(self, room: Name) -> List<(Name, Sensor)> {
  claim every entry: (Name, Sensor) {
    result.has(entry) == (@sensor_row(entry.0) == entry.1 and entry.1.room == room)
  }

  @sensors.all_with_key(it => it.room, room).to_list()
}

// Adds a sensor, or corrects its dates.
pub fn State.set_sensor(edit self, name: Name, sensor: Sensor) {
  // A sensor that's refused keeps its dates, and every charge is as before.
  claim if fails { identical(self, old self) }

  // Every change of dates is a correction, except a new start at or after the retirement.
  claim if (old self).sensor_row(name) is some(known) and known.room == sensor.room {
    starts_again = sensor.installed != known.installed
      and known.retired is some(retired)
      and retired <= sensor.installed
    succeeds == (@rooms.has(sensor.room) and not starts_again)
  }

  _ = @room(sensor.room)
  if @sensors.get(name) is some(known) {
    if known.room != sensor.room { fail Refusal.exists(name) }
    has_new_start = sensor.installed != known.installed
    if has_new_start and known.retired is some(retired) and sensor.installed >= retired {
      fail Refusal.retired(name)
    }
  } else if @sensors.count_by(it => it.room, sensor.room) >= max_sensors {
    fail Refusal.full("sensors in {sensor.room}")
  }

  @sensors.put(name, sensor)
}

// The brightest reading from a sensor in that minute's slot.
pub spec fn State.heard(self, sensor: Name, minute: Minute) -> Lux? {
  (try @readings.row((sensor, minutes.day_of(minute)))).at(minute)
}

pub spec fn State.has_same_readings(self, was: State) -> Bool { identical(@readings, was.readings) }

pub fn State.readings_on(self, sensor: Name, day: Int) -> DayOfReadings {
  claim every minute: Minute {
    if minutes.day_of(minute) == day { result.at(minute) == @heard(sensor, minute) }
  }

  @readings.get((sensor, day)) else DayOfReadings.new()
}

pub fn State.add_reading(edit self, reading: Reading) {
  // A reading is accepted exactly when it's within its sensor's dates.
  claim succeeds
    == ((old self).sensor_row(reading.sensor) is some(known)
      and known.installed <= reading.at
      and (known.retired is none or (known.retired is some(retired) and reading.at < retired)))

  // **Readings.** Its five minutes keep the brighter reading, and nothing else changes.
  claim identical(self, State { ..old self, readings: @readings })
  claim every name: Name {
    every minute: Minute {
      was = (old self).heard(name, minute)
      if succeeds and name == reading.sensor and minute.floor_div(5) == reading.at.floor_div(5) {
        @heard(name, minute) == some(max(was else 0, reading.lux))
      } else {
        @heard(name, minute) == was
      }
    }
  }

  sensor = @sensors.get(reading.sensor) else fail Refusal.missing("sensor", reading.sensor)
  if not sensor.is_in_service(reading.at) { fail Refusal.invalid("a time in service") }

  day = minutes.day_of(reading.at)
  var row = @readings_on(reading.sensor, day)
  row.add(reading.at, reading.lux)
  @readings.put((reading.sensor, day), row)
}

pub fn State.last_heard(self, sensor: Name) -> Minute? {
  var rows = @readings.all().under(sensor).reversed()
  latest = try rows.next()
  latest.key().1 * minutes.day + (try latest.value().last_heard())
}

// ## Objects

pub fn State.object(self, name: Name) -> Object {
  @objects.get(name) else fail Refusal.missing("object", name)
}

pub spec fn State.differs_only_in_objects(self, was: State) -> Bool {
  identical(self, State { ..was, objects: @objects }) and @objects.has_same_origin(was.objects)
}

fn State.edit_object(edit self, name: Name, change: fn(edit Object) fails Refusal) {
  if not @objects.update(name, change) { fail Refusal.missing("object", name) }
}

pub fn State.add_object(edit self, name: Name, allowance: Allowance) {
  if @objects.has(name) or @groups.has(name) { fail Refusal.exists(name) }
  if @objects.size() >= max_objects { fail Refusal.full("objects") }
  @objects.insert(name, Object { allowance, moves: Timeline(Place.storage) })
}

pub fn State.set_allowance(edit self, name: Name, allowance: Allowance) {
  @edit_object(name, object => object.allowance = allowance)
}

pub fn State.move(edit self, name: Name, place: Place, at: Minute) {
  @edit_object(name, object => report(edit object.moves, name, at, place))
}

pub fn State.retract_move(edit self, name: Name, at: Minute) {
  @edit_object(name, object => retract(edit object.moves, name, at))
}

// ## Groups

pub fn State.group_of(self, object: Name) -> Name? {
  @groups.find(it => it.member, object).map(((name, _)) => name)
}

// The objects that a name stands for, whether it's a group's or an object's.
pub fn State.objects_named(self, name: Name) -> List<Name> {
  if @objects.has(name) { return [name] }
  @groups.get(name)?.members else fail Refusal.missing("object or group", name)
}

pub fn State.add_group(edit self, name: Name, members: Set<Name>) {
  if @objects.has(name) or @groups.has(name) { fail Refusal.exists(name) }
  if members.size > max_group_size { fail Refusal.full("members in {name}") }
  for member in members {
    _ = @object(member)
    if @group_of(member) is some(group) { fail Refusal.grouped(member, group) }
  }

  @groups.insert(name, Group { members: members.keys() })
}

pub fn State.remove_group(edit self, name: Name) {
  if not @groups.has(name) { fail Refusal.missing("group", name) }
  @groups.remove(name)
}

// ## Bookings

pub spec fn State.schedule_row(self, object: Name) -> Schedule? { @schedules.row(object) }

pub spec fn State.is_booked(self, object: Name, booking: Booking, now: Minute) -> Bool {
  @schedule_row(object) is some(saved) and saved.bookings.has(booking) and now < booking.period.end
}

pub spec fn State.differs_only_in_schedules(self, was: State) -> Bool {
  identical(self, State { ..was, schedules: @schedules })
    and @schedules.has_same_origin(was.schedules)
}

pub fn State.schedule(self, object: Name, now: Minute) -> Schedule {
  claim every booking: Booking {
    result.bookings.has(booking) == @is_booked(object, booking, now)
  }

  @schedules.read(object, saved => saved.as_of(now)) else Schedule()
}

// The objects that a name stands for, or with no name, all that may have a booking.
pub fn State.objects_named_or_booked(self, name: Name?) -> List<Name> {
  if name is some(display) { @objects_named(display) } else { @schedules.all().keys() }
}

pub fn State.objects_booked_for(self, show: Name, now: Minute) -> List<Name> {
  claim every object: Name {
    result.has(object)
      == (@schedule_row(object) is some(saved)
        and any booking in saved.bookings { booking.show == show and now < booking.period.end })
  }

  @schedules.all().keys().filter(object => {
    @schedules.read(object, saved => saved.has_show(show, now)) == true
  })
}

// Replaces any booking that the object has for the same show.
pub fn State.book(edit self, object: Name, booking: Booking, now: Minute) {
  var revised = @schedule(object, now).without(booking.show)
  revised.add(object, booking)
  @schedules.put(object, revised)
}

pub fn State.shift(edit self, object: Name, show: Name, delay: Int, now: Minute) {
  @schedules.put(object, @schedule(object, now).shifted(object, show, delay))
}

// Returns false if the object has no booking for that show.
pub fn State.cancel(edit self, object: Name, show: Name, now: Minute) -> Bool {
  current = @schedule(object, now)
  if not current.bookings.any(booking => booking.show == show) { return false }
  @schedules.put(object, current.without(show))
  true
}

// ## Reports

// A report that's repeated counts once, so it's safe to retry. One that contradicts another is
// refused, since only a person can tell which is right.
fn report<T: Copy + Equal + Owned>(edit history: Timeline<T>, name: Name, at: Minute, value: T) {
  // A repeat is accepted even when there's no room for a new report.
  claim succeeds == match (old history).report_at(at) {
    some(reported) => reported == value
    none => (old history).changes.size < max_reports
  }

  if history.changes_at(at) {
    if history.value_at(at) != value { fail Refusal.conflict(name) }
    return
  }

  if history.changes.size >= max_reports { fail Refusal.full("reports about {name}") }
  history.record(at, value)
}

fn retract<T: Copy + Equal + Owned>(edit history: Timeline<T>, name: Name, at: Minute) {
  if not history.changes_at(at) { fail Refusal.not_reported(name) }
  history.retract(at)
}
