// Parses a line from a member of staff into a request. README.md describes the commands.
import ./allowance { Allowance, LuxHours, Years }
import ./approval { Application, Approval, Proposal, Rescheduling }
import ./commands { Revision }
import ./exhibition { Exhibition }
import ./forecast
import ./local_clock { LocalClock }
import ./minutes { Minute, Period }
import ./refusal { Refusal }
import ./schedule { Booking }
import ./state { Sensor }
import ./units { Lux, Name }

// An application becomes the command `amend` once it has been approved.
pub type Request = command(Command) | application(Application) | query(Query)

pub type Command =
  | add_room(name: Name, maximum: Lux)
  | set_maximum(room: Name, maximum: Lux, at: Minute)
  | retract_maximum(room: Name, at: Minute)
  | add_case(name: Name, room: Name)
  | set_sensor(name: Name, sensor: Sensor)
  | add_object(name: Name, allowance: Allowance)
  | set_allowance(name: Name, allowance: Allowance)
  | add_group(name: Name, members: Set<Name>)
  | remove_group(name: Name)
  | move(name: Name, place: Name, at: Minute)
  | retract_move(name: Name, at: Minute)
  | set_cover(case: Name, is_covered: Bool, at: Minute)
  | retract_cover(case: Name, at: Minute)
  | amend(Approval)
  | cancel(show: Name, name: Name?)

pub type Query =
  | rooms
  | maximums(room: Name)
  | moves(object: Name)
  | covers(case: Name)
  | sensors(room: Name)
  | light(room: Name, period: Period)
  | pattern(room: Name)
  | history(object: Name, period: Period)
  | status(name: Name)
  | rotate(name: Name)
  | due(deadline: Minute)
  | fits(name: Name, exhibition: Exhibition)
  | bookings(name: Name?)
  | revised(List<Revision>)  // It isn't sent, but is the reply to a command.

table usage(verb: Str) -> Str? {
  "ROOM"       => "ROOM name maximum-lux"
  "ROOMS"      => "ROOMS"
  "OBJECT"     => "OBJECT name lux-hours years"
  "MOVE"       => "MOVE object-or-group place time"
  "MOVES"      => "MOVES object"
  "RETRACT"    => "RETRACT MOVE|COVER|MAXIMUM name time"
  "CASE"       => "CASE name room"
  "COVER"      => "COVER case time"
  "UNCOVER"    => "UNCOVER case time"
  "COVERS"     => "COVERS case"
  "SENSOR"     => "SENSOR name room from [until]"
  "SENSORS"    => "SENSORS room"
  "MAXIMUM"    => "MAXIMUM room lux time"
  "MAXIMUMS"   => "MAXIMUMS room"
  "LIGHT"      => "LIGHT room from until"
  "HISTORY"    => "HISTORY object from until"
  "ALLOW"      => "ALLOW object lux-hours years"
  "STATUS"     => "STATUS object-or-group"
  "PATTERN"    => "PATTERN room"
  "ROTATE"     => "ROTATE object-or-group"
  "DUE"        => "DUE time"
  "GROUP"      => "GROUP name object..."
  "UNGROUP"    => "UNGROUP group"
  "FITS"       => "FITS object-or-group place from until [stored-from]"
  "BOOK"       => "BOOK show object-or-group place from until [stored-from]"
  "BOOKINGS"   => "BOOKINGS [object-or-group]"
  "CANCEL"     => "CANCEL show [object-or-group]"
  "RESCHEDULE" => "RESCHEDULE show time"
  else         => none
}

pub fn parse(line: [u8], clock: LocalClock) -> Request {
  text = line.utf8() else fail Refusal.unknown_command
  words = text.words().list()
  match words[..] {
    ["ROOM", name, maximum] => :command(:add_room(parse_name(name), parse_lux(maximum)))
    ["ROOMS"] => :query(:rooms)
    ["OBJECT", name, lux_hours, years] =>
      :command(:add_object(parse_name(name), parse_allowance(lux_hours, years)))
    ["ALLOW", name, lux_hours, years] =>
      :command(:set_allowance(parse_name(name), parse_allowance(lux_hours, years)))
    ["GROUP", name, _, ..] =>
      :command(:add_group(parse_name(name), Set.of(words[2..].map(word => parse_name(word)))))
    ["UNGROUP", name] => :command(:remove_group(parse_name(name)))
    ["MOVE", name, place, at] =>
      :command(:move(parse_name(name), parse_name(place), parse_past(at, clock)))
    ["MOVES", object] => :query(:moves(parse_name(object)))
    ["RETRACT", "MOVE", name, at] =>
      :command(:retract_move(parse_name(name), parse_past(at, clock)))
    ["CASE", name, room] => :command(:add_case(parse_name(name), parse_name(room)))
    ["COVER", case, at] => :command(:set_cover(parse_name(case), true, parse_past(at, clock)))
    ["UNCOVER", case, at] => :command(:set_cover(parse_name(case), false, parse_past(at, clock)))
    ["COVERS", case] => :query(:covers(parse_name(case)))
    ["RETRACT", "COVER", case, at] =>
      :command(:retract_cover(parse_name(case), parse_past(at, clock)))
    ["SENSOR", name, room, from] =>
      :command(:set_sensor(parse_name(name), parse_sensor(room, from, none, clock)))
    ["SENSOR", name, room, from, until] =>
      :command(:set_sensor(parse_name(name), parse_sensor(room, from, until, clock)))
    ["SENSORS", room] => :query(:sensors(parse_name(room)))
    ["MAXIMUM", room, lux, at] =>
      :command(:set_maximum(parse_name(room), parse_lux(lux), parse_past(at, clock)))
    ["MAXIMUMS", room] => :query(:maximums(parse_name(room)))
    ["RETRACT", "MAXIMUM", room, at] =>
      :command(:retract_maximum(parse_name(room), parse_past(at, clock)))
    ["LIGHT", room, from, until] =>
      :query(:light(parse_name(room), parse_past_period(from, until, clock)))
    ["PATTERN", room] => :query(:pattern(parse_name(room)))
    ["HISTORY", object, from, until] =>
      :query(:history(parse_name(object), parse_past_period(from, until, clock)))
    ["STATUS", name] => :query(:status(parse_name(name)))
    ["ROTATE", name] => :query(:rotate(parse_name(name)))
    ["DUE", time] => :query(:due(parse_future(time, clock)))
    ["FITS", name, place, from, until] =>
      :query(:fits(parse_name(name), parse_exhibition(place, from, until, from, clock)))
    ["FITS", name, place, from, until, stored] =>
      :query(:fits(parse_name(name), parse_exhibition(place, from, until, stored, clock)))
    ["BOOK", show, name, place, from, until] | ["BOOK", show, name, place, from, until, _] => {
      booking = parse_booking(show, place, from, until, clock)
      :application(:book(parse_proposal(name, booking, words.get(6), clock)))
    }
    ["RESCHEDULE", show, time] =>
      :application(:reschedule(Rescheduling { show: parse_name(show), opening: clock.parse(time) }))
    ["CANCEL", show] => :command(:cancel(parse_name(show), none))
    ["CANCEL", show, name] => :command(:cancel(parse_name(show), parse_name(name)))
    ["BOOKINGS"] => :query(:bookings(none))
    ["BOOKINGS", name] => :query(:bookings(parse_name(name)))
    [verb, ..] if usage(verb) is some(form) => fail Refusal.usage(form)
    else => fail Refusal.unknown_command
  }
}

pub fn parse_name(word: Str) -> Name {
  Name.of(word) else fail Refusal.invalid("a name of up to 64 letters, digits, dots and dashes")
}

pub fn parse_number(word: Str) -> Int {
  word.parse_digits(10) else fail Refusal.invalid("a whole number")
}

pub fn parse_lux(word: Str) -> Lux {
  Lux.of(parse_number(word)) else fail Refusal.invalid("0 to 200000 lux")
}

fn parse_allowance(lux_hours: Str, years: Str) -> Allowance {
  amount =
    LuxHours.of(parse_number(lux_hours)) else fail Refusal.invalid("at most a trillion lux-hours")
  length = Years.of(parse_number(years)) else fail Refusal.invalid("1 to 100 years")
  Allowance { lux_hours: amount, years: length }
}

// The records say what has happened, and not what's planned.
fn parse_past(word: Str, clock: LocalClock) -> Minute {
  minute = clock.parse(word)
  if minute > clock.now { fail Refusal.invalid("a time that isn't in the future") }
  minute
}

fn parse_future(word: Str, clock: LocalClock) -> Minute {
  minute = clock.parse(word)
  if not (clock.now <= minute <= clock.now + forecast.horizon) {
    fail Refusal.invalid("a time in the next ten years")
  }

  minute
}

fn period_of(start: Minute, end: Minute) -> Period {
  if end < start { fail Refusal.invalid("the earlier time first") }
  Period(start, end)
}

fn parse_past_period(from: Str, until: Str, clock: LocalClock) -> Period {
  period_of(clock.parse(from), parse_past(until, clock))
}

fn parse_sensor(room: Str, from: Str, until: Str?, clock: LocalClock) -> Sensor {
  var sensor = Sensor { room: parse_name(room), installed: parse_past(from, clock), retired: none }
  if until is some(word) {
    sensor.retired = period_of(sensor.installed, parse_past(word, clock)).end
  }

  sensor
}

// With one date for both ends, a one-day event would fit any allowance.
fn run_of(opening: Minute, closing: Minute) -> Period {
  if opening == closing {
    fail Refusal.invalid("an exhibition that ends after it begins")
  }

  period_of(opening, closing)
}

fn parse_exhibition(
  place: Str,
  from: Str,
  until: Str,
  stored: Str,
  clock: LocalClock,
) -> Exhibition {
  period = run_of(parse_future(from, clock), parse_future(until, clock))
  rest = period_of(parse_future(stored, clock), period.start)
  Exhibition { place: parse_name(place), period, stored_from: rest.start }
}

// Whether `from` and `stored-from` may have passed depends on what's booked, so that's checked
// later.
fn parse_booking(show: Str, place: Str, from: Str, until: Str, clock: LocalClock) -> Booking {
  period = run_of(clock.parse(from), parse_future(until, clock))
  if place == "storage" { fail Refusal.invalid("a room or a case") }
  Booking { show: parse_name(show), place: parse_name(place), period }
}

fn parse_proposal(name: Str, take booking: Booking, stored: Str?, clock: LocalClock) -> Proposal {
  var stored_from = booking.remaining(clock.now).start
  if stored is some(word) {
    stored_from = period_of(clock.parse(word), stored_from).start
  }

  Proposal { display: parse_name(name), booking, stored_from }
}
