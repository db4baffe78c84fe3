// A model of README.md that adds up every minute, and keeps its reports in the order that they
// came. It calls none of the server's code, and has its own rule for Toronto's clocks.

pub const one_day = 1_440
pub const one_week = 10_080
pub const one_year = 525_960

// The places p0 and p1 are rooms, and p2 is a case in p0.
pub const the_case = 2
pub const storage = 3
pub const first_maximum = 100

pub fn place_name(place: Int) -> Text {
  if place == storage { "storage" } else { "p{place}" }
}

// ## Time

fn sunday_from(day: Int) -> Int { day + (3 - day).floor_mod(7) }

// Summer time is from the second Sunday in March to the first in November.
fn hours_behind_utc(minute: Int) -> Int {
  years = minute / one_year
  march_first = years * 365 + (years + 2) / 4 + 59
  spring = sunday_from(march_first + 7) * one_day + 7 * 60
  fall = sunday_from(march_first + 245) * one_day + 6 * 60
  if spring <= minute < fall { 4 } else { 5 }
}

pub fn hour_of_week(minute: Int) -> Int { (minute / 60 - hours_behind_utc(minute)) % 168 }

pub fn iso(minute: Int) -> Text {
  behind = hours_behind_utc(minute)
  local = "{Moment.from_seconds((minute - behind * 60) * 60)}"
  "{local.first_bytes(16)}-0{behind}:00"
}

// ## Light

pub data Light { lux: Int, is_measured: Bool }

const darkness = Light { lux: 0, is_measured: true }

fn lux_hours(series: [Light]) -> Int { series.sum(light => light.lux).ceil_div(60) }

fn average(samples: [Int]) -> Int? {
  if samples.is_empty() { none } else { samples.sum().ceil_div(samples.size) }
}

fn describe(series: [Light]) -> Text {
  outages = series.filter(light => not light.is_measured)
  "lux-hours={lux_hours(series)} estimated={lux_hours(outages)} estimated-minutes={outages.size}"
}

// ## The records

pub data Report { subject: Int, at: Int, value: Int }
pub data Device { room: Int, from: Int, until: Int, brightest: Map<Int, Int> = Map() }

pub data Model {
  now: Int,
  moves: List<Report> = [],
  covers: List<Report> = [],
  maximums: List<Report> = [],
  devices: List<Device> = [],
}

fn latest(reports: [Report], subject: Int, minute: Int, initial: Int) -> Int {
  var found = Report { subject, at: 0, value: initial }
  for report in reports {
    if report.subject == subject and found.at < report.at <= minute { found = report }
  }

  found.value
}

// Every maximum that the room has had, oldest first.
pub fn Model.maximums_reply(self, room: Int) -> Text {
  var reply = "at=none maximum={first_maximum}"
  for report in @maximums.sorted_by(report => report.at) {
    if report.subject == room { reply += "\nat={iso(report.at)} maximum={report.value}" }
  }

  reply
}

// The brightest reading from the room's sensors that were in service.
fn Model.seen(self, room: Int, minute: Int) -> Int? {
  @devices
    .filter_map(device => {
      if device.room != room or not (device.from <= minute < device.until) { return none }
      device.brightest.get(minute / 5)
    })
    .max()
}

fn Model.charged(self, room: Int, minute: Int) -> Light {
  var lux = 0, expected = 0, heard = 0
  for device in @devices {
    if device.room != room or not (device.from <= minute < device.until) { continue }
    expected += 1
    lux = max(lux, device.brightest.get(minute / 5) else continue)
    heard += 1
  }

  if 0 < heard and heard == expected { return Light { lux, is_measured: true } }
  Light { lux: max(lux, latest(@maximums, room, minute, first_maximum)), is_measured: false }
}

fn Model.has_sensor(self, room: Int, minute: Int) -> Bool {
  @devices.any(device => device.room == room and device.from <= minute < device.until)
}

// The light that's expected in each hour of the week.
fn Model.pattern(self, room: Int) -> List<Light> {
  maximum = latest(@maximums, room, @now, first_maximum)
  var hours = List.filled(168, List<Light>()), sightings = List.filled(168, List<Int>())
  var in_service = List.filled(168, List<Light>())
  for minute in reverse @now - 4 * one_week..@now {
    if latest(@maximums, room, minute, first_maximum) != maximum { break }
    (i, light) = (hour_of_week(minute), @charged(room, minute))
    hours[i].push(light)
    if @seen(room, minute) is some(lux) { sightings[i].push(lux) }
    if @has_sensor(room, minute) { in_service[i].push(light) }
  }

  if maximum > 0 and sightings.all(hour => hour.sum() == 0) {
    return List.filled(168, Light { lux: maximum, is_measured: false })
  }

  List.filled_by(168, i => {
    hour = hours[i]
    is_measured = hour.any(light => light.is_measured)
    samples = hour.filter(light => light.is_measured == is_measured).map(light => light.lux)
    lux = average(samples) else maximum

    // Each of these makes the hour an estimate, and at least that bright.
    var floors = List<Int>()
    if average(sightings[i]) is some(seen) and seen > lux { floors.push(seen) }
    if not @has_sensor(room, @now) { floors.push(maximum) }
    if average(in_service[i].map(light => light.lux)) is some(charged) {
      outages = in_service[i].count(light => not light.is_measured)
      if 2 * outages >= in_service[i].size { floors.push(charged) }
    }

    Light { lux: max(lux, floors.max() else 0), is_measured: is_measured and floors.is_empty() }
  })
}

pub fn Model.pattern_reply(self, room: Int) -> Text {
  hours = @pattern(room).map(light => "{light.lux}{if light.is_measured { "" } else { "*" }}")
  week = hours[4 * 24..] + hours[..4 * 24]  // The model's weeks begin on Thursday.
  days = ["mon", "tue", "wed", "thu", "fri", "sat", "sun"]
  List.filled_by(7, i => "day={days[i]} lux={week[24 * i..24 * (i + 1)].join(",")}").join("\n")
}

fn Model.received(self, object: Int, minute: Int) -> Light {
  place = latest(@moves, object, minute, storage)
  is_covered = place == the_case and latest(@covers, the_case, minute, 0) == 1
  if place == storage or is_covered { darkness } else { @charged(place % 2, minute) }
}

// An object's light in each minute. It's looked up again at every time that any record mentions.
fn Model.past(self, object: Int, from: Int, until: Int) -> List<Light> {
  var times = (@moves + @covers + @maximums).map(report => report.at) + [from, until]
  for device in @devices {
    times.extend([device.from, device.until])
    for slot, _ in device.brightest { times.extend([slot * 5, slot * 5 + 5]) }
  }

  times = times.filter(at => from <= at <= until).sorted()
  times.dedup()
  var series = List<Light>()
  for i in 1..times.size {
    series.grow_by(times[i] - times[i - 1], @received(object, times[i - 1]))
  }

  series
}

// The reply to the move, or the retraction, that made this model out of `earlier`.
pub fn Model.move_reply(self, earlier: Model, object: Int, at: Int) -> Text {
  later_moves = @moves.filter(move => move.subject == object and move.at > at)
  until = later_moves.map(move => move.at).min() else @now
  "object=o{object} from={iso(at)} until={iso(until)}"
    + " was={lux_hours(earlier.past(object, at, until))} {describe(@past(object, at, until))}"
}

// ## Forecasts

// A booking for the show `show{id}`.
pub data Show { id: Int, place: Int, from: Int, until: Int }

// All that bears on one object's future. `past` has each minute of its allowance's years, and
// `shows` has its bookings that haven't closed, by opening. No minute robs before `on_show_until`.
pub data Exhibit {
  name: Text,
  now: Int,
  place: Int,
  past: List<Light>,
  patterns: List<List<Light>>,
  allowed: Int,
  shows: List<Show> = [],
  on_show_until: Int = 0,
}

// Its allowance is `spare` lux-hours more than it has had, which may be negative.
pub fn Model.exhibit(self, object: Int, years: Int, spare: Int) -> Exhibit {
  past = @past(object, @now - years * one_year, @now)
  allowed = max(lux_hours(past) + spare, 0)
  place = latest(@moves, object, @now, storage)
  Exhibit {
    name: "o{object}",
    now: @now,
    place,
    past,
    patterns: [@pattern(0), @pattern(1)],
    allowed,
  }
}

pub fn Exhibit.status(self) -> Text {
  "object={@name} place={place_name(@place)} allowance={@allowed} years={@past.size / one_year}"
    + " remaining={@allowed - lux_hours(@past)} {describe(@past)}"
}

fn Exhibit.expected(self, place: Int, minute: Int) -> Light {
  if place == storage { darkness } else { @patterns[place % 2][hour_of_week(minute)] }
}

pub data Plan { venue: Int, stored_from: Int, opening: Int, closing: Int }
pub data Outlook { name: Text, leave: Int? = none, is_estimate: Bool = false, show: Int? = none }

fn Exhibit.booked_place(self, minute: Int) -> Int? {
  @shows.first_where(show => show.from <= minute < show.until)?.place
}

fn Exhibit.planned_place(self, plan: Plan, minute: Int) -> Int {
  if @booked_place(minute) is some(place) {
    place
  } else if minute < plan.stored_from and @shows.all(show => minute < show.from) {
    @place
  } else if minute < plan.opening {
    storage
  } else {
    plan.venue
  }
}

fn Exhibit.still_to_come(self, show: Show) -> List<Light> {
  from = max(show.from, @now)
  List.filled_by(show.until - from, i => @expected(show.place, from + i))
}

fn Exhibit.has_estimated_show(self) -> Bool {
  @shows.any(show => @still_to_come(show).any(light => not light.is_measured))
}

// Item i is the light of the first i minutes, from the start of `past`, if the object is stored
// from now apart from its bookings.
fn Exhibit.running_totals(self) -> List<Int> {
  var totals: List<Int> = [0]
  for i, light in @past { totals.push(totals[i] + light.lux) }
  for minute in @now..(@shows.last()?.until else @now) {
    totals.push(totals[totals.size - 1] + @expected(@booked_place(minute) else storage, minute).lux)
  }

  totals
}

// The least allowance, in lux-hours, that would let it stay where it is until then.
pub fn Exhibit.needs(self, until: Int) -> Int {
  var series = copy @past, total = @past.sum(light => light.lux), greatest = 0
  for minute in @now..until {
    series.push(@expected(@place, minute))
    total += series[series.size - 1].lux - series[minute - @now].lux
    greatest = max(greatest, total)
  }

  greatest.ceil_div(60)
}

// The first minute of a plan that robs, and the first show to open that it robs.
fn Exhibit.robbery(self, plan: Plan) -> (Int, Int)? {
  last_show = try @shows.last()
  (stored, years) = (@running_totals(), @past.size)
  var planned = copy stored[..years + 1]

  // With the object stored after one minute, a later booked minute's total is a part that depends
  // only on the first, plus a part that depends only on the second. `worst` has each show's
  // greatest second part, among the minutes in which the first still counts.
  var worst = @shows.map(_ => Int.min_value() / 2), next = @shows.map(show => show.from)
  for minute in @now..min(plan.closing, last_show.from) {
    (lux, end) = (@expected(@planned_place(plan, minute), minute).lux, planned.size)
    planned.push(planned[end - 1] + lux)
    if lux == 0 or @booked_place(minute) is not none or minute < @on_show_until { continue }

    for i, show in @shows {
      if show.from <= minute { continue }
      while next[i] < min(show.until, minute + years) {
        next[i] += 1
        worst[i] = max(worst[i], stored[next[i] - @now + years] - planned[next[i] - @now])
      }

      if planned[end] - stored[end] + worst[i] > @allowed * 60 { return (minute, show.id) }
    }
  }

  none
}

// Follows a plan as far as the first minute out of storage that exceeds the allowance or robs.
fn Exhibit.follow(self, plan: Plan) -> Outlook {
  robbery = @robbery(plan)
  var series = copy @past, is_estimate = @has_estimated_show()
  var total = series.sum(light => light.lux)
  var estimates = series.count(light => not light.is_measured)
  for minute in @now..plan.closing {
    place = @planned_place(plan, minute)
    (light, expiring) = (@expected(place, minute), series[minute - @now])
    series.push(light)
    total += light.lux - expiring.lux
    if not light.is_measured { estimates += 1 }
    if place != storage {
      if estimates > 0 { is_estimate = true }
      if total > @allowed * 60 { return Outlook { name: @name, leave: minute, is_estimate } }
      if robbery is some((at, show)) and at == minute {
        return Outlook { name: @name, leave: minute, is_estimate, show }
      }
    }

    if not expiring.is_measured { estimates -= 1 }
  }

  Outlook { name: @name, is_estimate }
}

fn Exhibit.stay(self, until: Int) -> Outlook {
  @follow(Plan { venue: @place, stored_from: @now, opening: @now, closing: until })
}

pub fn Exhibit.rotation(self) -> Outlook {
  until = @now + 10 * one_year
  if @place == storage { return Outlook { name: @name } }
  open_here = @shows.first_where(show => show.from <= @now and show.place % 2 == @place % 2)
  booked = Exhibit {
    ..self,
    shows: @shows.filter(show => show.from > @now),
    on_show_until: open_here?.until else 0,
  }

  next = booked.shows.first_where(show => show.from < until) else return booked.stay(until)
  before_opening = booked.stay(next.from)
  if before_opening.leave is not none { return before_opening }

  unbooked = Exhibit { ..self, shows: [] }.stay(next.from + 1)
  Outlook {
    name: @name,
    leave: next.from,
    is_estimate: before_opening.is_estimate or unbooked.is_estimate,
    show: if unbooked.leave is none { next.id } else { none },
  }
}

// The line for one object, or else for the group `pair`.
pub fn verdict(members: [Outlook]) -> Text {
  first = members.min_by(member => member.leave else Int.max_value()) else panic("no members")
  leave = first.leave.map(iso) else "none"
  estimate = if members.any(member => member.is_estimate) { "yes" } else { "no" }
  answer = "leave={leave} estimate={estimate}"
  reason = first.show.map(id => " for=show{id}") else ""
  if members.size == 1 { return "object={first.name} {answer}{reason}" }
  if first.leave is none {
    "group=pair {answer}"
  } else {
    "group=pair {answer} limited-by={first.name}{reason}"
  }
}

// Each display has the rotation of one object, or those of a group's members.
pub fn due_reply(displays: [[Outlook]], deadline: Int) -> Text {
  due = displays.filter_map(outlooks => {
    leave = try outlooks.filter_map(outlook => outlook.leave).min()
    if leave <= deadline { some((leave, verdict(outlooks))) } else { none }
  })

  due.sorted().map(((_, line)) => line).join("\n")
}

pub fn fits_reply(members: [Exhibit], plan: Plan) -> Text {
  for member in members {
    for show in member.shows {
      if show.from < plan.closing and plan.opening < show.until {
        return "ERR conflict: {member.name} is booked for show{show.id} at that time"
      }
    }
  }

  var outlooks = members.map(member => member.follow(plan))
  leave = outlooks.filter_map(outlook => outlook.leave).min()

  // No member's light after that minute makes the answer an estimate.
  if leave is some(minute) and members.size > 1 {
    outlooks = members.map(member => member.follow(Plan { ..plan, closing: minute + 1 }))
  }

  var reply = "fits={if leave is none { "yes" } else { "no" }} {verdict(outlooks)}"
  for member in members {
    var series = copy member.past
    for minute in member.now..plan.closing {
      series.push(member.expected(member.planned_place(plan, minute), minute))
    }

    needed = series.split_off(series.size - (plan.closing - plan.opening))
    available = member.allowed - lux_hours(series.last_items(member.past.size))
    reply += "\nobject={member.name} available={available} {describe(needed)}"
  }

  reply
}

pub fn bookings_reply(members: [Exhibit]) -> Text {
  var lines = List<(Int, Text)>()
  for member in members {
    (totals, years) = (member.running_totals(), member.past.size)
    for show in member.shows {
      var fits = "yes"
      for minute in max(show.from, member.now)..show.until {
        expired = minute + 1 - member.now
        if totals[expired + years] - totals[expired] > member.allowed * 60 { fits = "no" }
      }

      line = "show=show{show.id} object={member.name} place={place_name(show.place)}"
        + " from={iso(show.from)} until={iso(show.until)} fits={fits}"
      lines.push((show.from, "{line} {describe(member.still_to_come(show))}"))
    }
  }

  lines.sorted().map(((_, line)) => line).join("\n")
}
