// Compares the replies with a model that goes through every minute, and keeps its reports in the
// order that they came. It calls none of the server's code.
import random { Rng }
import time
import ./helpers { Museum }

const now = 30_024_300  // 2027-02-01T00:00-05:00, as in `Museum`
const one_week = 10_080
const one_year = 525_960
const two_days = 2_880

// Reports are about two stretches of two days. The light of the first is about to expire, and that
// of the second sets the pattern for the next two days. In between, the objects are in storage.
const last_year = now - one_year
const last_week = now - one_week

// The places p0 and p1 are rooms, and p2 is a case in p0.
const the_case = 2
const storage = 3
const first_maximum = 100

type Report { subject: Int, at: Int, value: Int }
type Device { room: Int, from: Int, until: Int, brightest: Map<Int, Int> = Map() }

type Model {
  moves: List<Report> = [],
  covers: List<Report> = [],
  maximums: List<Report> = [],
  devices: List<Device> = [],
}

fn latest(reports: [Report], subject: Int, minute: Int, initial: Int) -> Int {
  var found = Report { subject, at: 0, value: initial }
  for report in reports {
    if report.subject == subject and found.at < report.at <= minute { found = report }
  }

  found.value
}

// The lux that's charged, and whether it was measured.
fn Model.charged(self, room: Int, minute: Int) -> (Int, Bool) {
  var lux = 0, expected = 0, heard = 0
  for device in @devices {
    if device.room != room or not (device.from <= minute < device.until) { continue }
    expected += 1
    lux = max(lux, device.brightest.get(minute / 5) else continue)
    heard += 1
  }

  if 0 < heard and heard == expected { return (lux, true) }
  (max(lux, latest(@maximums, room, minute, first_maximum)), false)
}

// The lux that's expected in an hour that starts in the coming week.
fn Model.expected(self, room: Int, hour_start: Int) -> Int {
  maximum = latest(@maximums, room, now, first_maximum)
  relit =
    @maximums.filter(report => latest(@maximums, room, report.at - 1, first_maximum) != maximum)
  var samples = List<(Int, Bool)>()
  for weeks in 1..=4 {
    start = hour_start - weeks * one_week
    for minute in start..start + 60 {
      if relit.all(report => report.at <= minute) { samples.push(@charged(room, minute)) }
    }
  }

  if samples.any(sample => sample.1) { samples.retain(sample => sample.1) }
  if samples.is_empty() { maximum } else { samples.sum(sample => sample.0).ceil_div(samples.size) }
}

fn Model.received(self, object: Int, minute: Int) -> (Int, Bool) {
  place = latest(@moves, object, minute, storage)
  is_covered = place == the_case and latest(@covers, the_case, minute, 0) == 1
  if place == storage or is_covered { (0, true) } else { @charged(place % 2, minute) }
}

fn Model.past_year(self, object: Int) -> List<(Int, Bool)> {
  List.filled_by(two_days, i => @received(object, last_year + i))
    + List.filled_by(one_week, i => @received(object, last_week + i))
}

// The first minute of the next two days, from `opening` on, that takes an object over its
// allowance. It stays where it is until `opening`, and is then in `venue`.
fn Model.overrun(self, object: Int, lux_hours: Int, opening: Int, venue: Int) -> Int? {
  rooms = List.filled_by(2, room => List.filled_by(48, hour => @expected(room, now + hour * 60)))
  var total = @past_year(object).sum(minute => minute.0)
  for minute in now..now + two_days {
    place = if minute < opening { latest(@moves, object, now, storage) } else { venue }
    if place != storage { total += rooms[place % 2][(minute - now) / 60] }
    total -= @received(object, minute - one_year).0
    if minute >= opening and total > lux_hours * 60 { return minute }
  }

  none
}

fn iso(minute: Int) -> Text { "{Moment.from_seconds(minute * 60)}" }

fn place_name(place: Int) -> Text {
  if place == storage { "storage" } else { "p{place}" }
}

fn leave_time(reply: Str) -> Int? {
  value = try reply.words().filter_map(word => word.strip_prefix("leave=")).first()
  if value == "none" { return none }

  // The reply has no seconds, which `time.parse` needs.
  moment =
    time.parse("{value.first_bytes(16)}:00{value.last_bytes(6)}") else panic("that isn't a time")
  moment.seconds() / 60
}

fn random_time(edit rng: Rng) -> Int {
  (if rng.below(2) == 0 { last_year } else { last_week }) + rng.below(two_days)
}

// Makes ten reports at random times, and retracts a few of them.
fn report_at_random(
  edit museum: Museum,
  edit rng: Rng,
  subject: Int,
  kind: Str,
  choices: Int,
  request: fn(Int) -> Text,
) -> List<Report> {
  times = Set.of(List.filled_by(10, _ => random_time(edit rng))).keys()
  var reports = times.map(at => Report { subject, at, value: rng.below(choices) })
  for report in reports { museum.run(["{request(report.value)} {iso(report.at)}"]) }
  for report in reports.split_off(reports.size - rng.below(4)) {
    museum.run(["RETRACT {kind} {iso(report.at)}"])
  }

  reports
}

fn install_at_random(edit museum: Museum, edit rng: Rng, name: Name, room: Int) -> Device {
  var device = Device {
    room,
    from: last_year + rng.below(two_days),
    until: last_week + rng.below(2 * two_days),
  }

  museum.run(["SENSOR {name} p{room} {iso(device.from)} {iso(device.until)}"])
  for _ in 0..500 {
    at = random_time(edit rng)
    if not (device.from <= at < device.until) { continue }
    lux = rng.below(150)
    museum.hear(name, iso(at), lux)
    device.brightest[at / 5] = max(device.brightest.get(at / 5) else 0, lux)
  }

  device
}

fn fill_at_random(edit museum: Museum, edit rng: Rng) -> Model {
  var model = Model {}
  museum.run(["ROOM p0 {first_maximum}", "ROOM p1 {first_maximum}", "CASE p2 p0"])
  model.covers = report_at_random(
    edit museum,
    edit rng,
    the_case,
    "COVER p2",
    2,
    value => if value == 1 { "COVER p2" } else { "UNCOVER p2" },
  )
  for i in 0..2 {
    museum.run(["OBJECT o{i} 0 1", "MOVE o{i} storage {iso(last_year + two_days)}"])
    model.moves.push(Report { subject: i, at: last_year + two_days, value: storage })
    model.moves += report_at_random(
      edit museum,
      edit rng,
      i,
      "MOVE o{i}",
      4,
      place => "MOVE o{i} {place_name(place)}",
    )
    model.maximums += report_at_random(
      edit museum,
      edit rng,
      i,
      "MAXIMUM p{i}",
      150,
      lux => "MAXIMUM p{i} {lux}",
    )
  }

  for i in 0..3 {
    model.devices.push(install_at_random(edit museum, edit rng, "s{i}", i % 2))
  }

  model
}

test "totals, rotations and exhibitions agree with a model" (seed: u64) {
  set_time_limit(120s)
  var rng = random.new(seed), museum = Museum([])
  model = fill_at_random(edit museum, edit rng)

  var departures = List<Int>()
  for object in 0..2 {
    past = model.past_year(object)
    outages = past.filter(minute => not minute.1)
    used = past.sum(minute => minute.0).ceil_div(60)
    estimated = outages.sum(minute => minute.0).ceil_div(60)
    allowed = max(used - 50 + rng.below(3_000), 0)
    place = latest(model.moves, object, now, storage)
    museum.run(["ALLOW o{object} {allowed} 1"])
    expect museum.send("STATUS o{object}")
      == "object=o{object} place={place_name(place)} allowance={allowed} years=1"
        + " remaining={allowed - used} lux-hours={used}"
        + " estimated={estimated} estimated-minutes={outages.size}"

    departure = if place == storage { none } else { model.overrun(object, allowed, now, place) }
    rotation_time = leave_time(museum.send("ROTATE o{object}"))

    // The model looks only two days ahead.
    is_later = rotation_time is some(later) and later >= now + two_days
    expect (if is_later { none } else { rotation_time }) == departure
    if departure is some(minute) { departures.push(minute) }

    opening = now + rng.below(two_days)
    venue = rng.below(3)
    verdict = museum.send("FITS o{object} p{venue} {iso(opening)} {iso(now + two_days)}")
    overrun = model.overrun(object, allowed, opening, venue)
    expect leave_time(verdict) == overrun
    expect verdict.starts_with("fits=yes") == (overrun is none)
  }

  museum.run(["GROUP pair o0 o1"])
  expect leave_time(museum.send("DUE {iso(now + two_days - 1)}")) == departures.min()
}
