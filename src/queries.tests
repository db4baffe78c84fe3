// Compares whole replies with those of the model in model.tests, on random histories.
import random { Rng }
import ./helpers { Museum }
import ./model {
  Device, Exhibit, Model, Plan, Report, Show, bookings_reply, due_reply, first_maximum, fits_reply,
  hour_of_week, iso, one_day, one_week, one_year, place_name, storage, the_case, verdict,
}

const two_days = 2 * one_day

// A museum and its model, which are told the same things. Reports fall in one of the `stretches`.
type Trial { museum: Museum, model: Model, rng: Rng, stretches: List<Period> }

fn Trial.new(take rng: Rng, now: Int, take stretches: List<Period>) -> Trial {
  var museum = Museum(["ROOM p0 {first_maximum}", "ROOM p1 {first_maximum}", "CASE p2 p0"])
  museum.run(["OBJECT o0 0 1", "OBJECT o1 0 1"])
  museum.clock.now = now
  Trial { museum, model: Model { now }, rng, stretches }
}

fn Trial.random_time(edit self) -> Int {
  choice = @rng.below(@stretches.size)
  @stretches[choice].start + @rng.below(@stretches[choice].length())
}

// Returns ten reports at random times, and a few of them to retract.
fn Trial.random_reports(edit self, subject: Int, choices: Int) -> (List<Report>, List<Report>) {
  times = Set.of(List.filled_by(10, _ => @random_time())).keys()
  reports = times.map(at => Report { subject, at, value: @rng.below(choices) })
  mistakes = copy reports.first_items(@rng.below(4))
  (reports, mistakes)
}

fn Trial.cover_at_random(edit self) {
  (reports, mistakes) = @random_reports(the_case, 2)
  for report in reports {
    @museum.run(["{["UNCOVER", "COVER"][report.value]} p2 {iso(report.at)}"])
  }

  for report in mistakes { @museum.run(["RETRACT COVER p2 {iso(report.at)}"]) }
  @model.covers += reports[mistakes.size..]
}

fn Trial.relight_at_random(edit self, room: Int) {
  (reports, mistakes) = @random_reports(room, 150)
  for report in reports {
    @museum.run(["MAXIMUM p{room} {report.value} {iso(report.at)}"])
  }

  for report in mistakes { @museum.run(["RETRACT MAXIMUM p{room} {iso(report.at)}"]) }
  @model.maximums += reports[mistakes.size..]
  expect @museum.send("MAXIMUMS p{room}") == @model.maximums_reply(room)
}

fn Trial.check_move(edit self, move: Report) {
  earlier = copy @model
  @model.moves.push(move)
  expect @museum.send("MOVE o{move.subject} {place_name(move.value)} {iso(move.at)}")
    == @model.move_reply(earlier, move.subject, move.at)
}

fn Trial.check_retraction(edit self, move: Report) {
  earlier = copy @model
  @model.moves.retain(other => other != move)
  expect @museum.send("RETRACT MOVE o{move.subject} {iso(move.at)}")
    == @model.move_reply(earlier, move.subject, move.at)
}

// One of the moves is sent twice.
fn Trial.move_at_random(edit self, object: Int) {
  (reports, mistakes) = @random_reports(object, 4)
  for report in reports + reports[..1] { @check_move(report) }
  for report in mistakes { @check_retraction(report) }
}

// A sensor whose `until` is in the future hasn't been retired.
fn Trial.install(edit self, room: Int, from: Int, until: Int) {
  retired = if until <= @model.now { iso(until) } else { "" }
  @museum.run(["SENSOR s{@model.devices.size} p{room} {iso(from)} {retired}"])
  @model.devices.push(Device { room, from, until })
}

fn Trial.hear(edit self, sensor: Int, at: Int, lux: Int) {
  edit device = @model.devices[sensor]
  if not (device.from <= at < device.until) { return }
  device.brightest[at / 5] = max(device.brightest.get(at / 5) else 0, lux)
  @museum.hear("s{sensor}", iso(at), lux)
}

fn Trial.allow(edit self, object: Int, years: Int, spare: Int) -> Exhibit {
  exhibit = @model.exhibit(object, years, spare)
  @museum.run(["ALLOW o{object} {exhibit.allowed} {years}"])
  exhibit
}

fn Trial.check_display(edit self, name: Str, members: [Exhibit], reach: Int) {
  now = @model.now
  expect @museum.send("STATUS {name}") == members.map(member => member.status()).join("\n")

  opening = now + @rng.below(reach)
  closing = opening + 1 + @rng.below(reach)
  var plan = Plan { venue: @rng.below(4), stored_from: opening, opening, closing }
  request = "FITS {name} {place_name(plan.venue)} {iso(opening)} {iso(closing)}"
  expect @museum.send(request) == fits_reply(members, plan)
  plan.stored_from -= @rng.below(opening - now + 1)
  expect @museum.send("{request} {iso(plan.stored_from)}") == fits_reply(members, plan)
  expect @museum.send("BOOKINGS {name}") == bookings_reply(members)
}

// Books up to two shows in each stretch, of which the first may have begun. That's done earlier and
// with light to spare, so they needn't fit now.
fn Trial.book_at_random(edit self, edit exhibit: Exhibit, stretches: [Period]) {
  @museum.clock.now = stretches[0].start
  @museum.run(["ALLOW {exhibit.name} 1000000000 1"])
  for i, stretch in stretches {
    times =
      Set.of(List.filled_by(5, _ => stretch.start + @rng.below(stretch.length()))).keys().sorted()
    for gap in Set.of(List.filled_by(@rng.below(3), _ => @rng.below(times.size - 1))) {
      show = Show { id: 4 * i + gap, place: @rng.below(3), from: times[gap], until: times[gap + 1] }
      terms = "{place_name(show.place)} {iso(show.from)} {iso(show.until)}"
      @museum.run(["BOOK show{show.id} {exhibit.name} {terms}"])
      if show.until > @model.now { exhibit.shows.push(show) }
    }
  }

  exhibit.shows.sort_by(show => show.from)
  @museum.clock.now = @model.now
  @museum.run(["ALLOW {exhibit.name} {exhibit.allowed} {exhibit.past.size / one_year}"])
}

// Asks about each object, and then about the two as a group. `reach` is how far ahead `DUE` looks,
// and the most that an exhibition is away or lasts.
fn Trial.check_displays(edit self, exhibits: [Exhibit], reach: Int) {
  deadline = @model.now + reach
  outlooks = exhibits.map(exhibit => exhibit.rotation())
  for i in 0..2 {
    @check_display("o{i}", exhibits[i..i + 1], reach)
    expect @museum.send("ROTATE o{i}") == verdict(outlooks[i..i + 1])
  }

  expect @museum.send("DUE {iso(deadline)}") == due_reply([outlooks[..1], outlooks[1..]], deadline)

  @museum.run(["GROUP pair o0 o1"])
  @check_display("pair", exhibits, reach)
  expect @museum.send("ROTATE pair") == verdict(outlooks)
  expect @museum.send("DUE {iso(deadline)}") == due_reply([outlooks], deadline)
  @museum.run(["UNGROUP pair"])
}

// Asks without bookings, and then with some that are soon and some as today's light expires.
fn Trial.check_forecasts(edit self, take exhibits: List<Exhibit>, reach: Int) {
  @check_displays(exhibits, reach)
  now = @model.now
  for edit exhibit in exhibits {
    expiry = now + exhibit.past.size
    soon = Period(now - reach / 2, min(now + 4 * reach, expiry - reach / 2))
    later = Period(max(soon.end, expiry - 8 * reach), expiry + 2 * reach)
    @book_at_random(edit exhibit, [soon, later])
  }

  @check_displays(exhibits, reach)
}

// Reports are about two stretches of two days. The light of the first is about to expire, and that
// of the second sets the pattern for the next two days. In between, the objects are in storage.
test "moves, totals and forecasts agree with a model, over a few crowded days" (seed: u64) {
  set_time_limit(120s)
  now = 30_024_300  // 2027-02-01T00:00-05:00
  (last_year, last_week) = (now - one_year, now - one_week)
  stretches = [last_year, last_week].map(start => Period(start, start + two_days))
  var trial = Trial(random.new(seed), now, stretches)

  trial.cover_at_random()
  for room in 0..2 { trial.relight_at_random(room) }
  for sensor in 0..3 {
    from = last_year + trial.rng.below(two_days)
    retirement = last_week + trial.rng.below(2 * two_days)
    until = if trial.rng.below(2) == 0 { retirement } else { Int.max_value() }
    trial.install(sensor % 2, from, until)
    for _ in 0..500 {
      (at, lux) = (trial.random_time(), trial.rng.below(150))
      trial.hear(sensor, at, lux)
    }
  }

  exhibits = List.filled_by(2, object => {
    trial.check_move(Report { subject: object, at: last_year + two_days, value: storage })
    trial.move_at_random(object)
    spare = trial.rng.below(3_000) - 50
    trial.allow(object, years: 1, spare: spare)
  })

  trial.check_forecasts(exhibits, reach: two_days)
}

// Adds a sensor that sees a different light in each opening hour. Of a thousand hours, it's silent
// for about `lost_hours`.
fn Trial.monitor(edit self, room: Int, from: Int, lost_hours: Int) {
  sensor = @model.devices.size
  @install(room, from, Int.max_value())
  for hour in from.round_up(60) - 60..@model.now by 60 {
    if @rng.below(1_000) < lost_hours { continue }
    lux = if 10 <= hour_of_week(hour) % 24 < 18 { @rng.below(200) } else { 0 }
    for at in hour..min(hour + 60, @model.now) by 5 { @hear(sensor, max(at, from), lux) }
  }
}

// An allowance is for up to five years, and has up to about a year of display left in it.
fn Trial.check_seasons(edit self) {
  exhibits = List.filled_by(2, object => {
    @move_at_random(object)
    (years, spare) = (1 + @rng.below(5), @rng.below(300_000))
    @allow(object, years, spare)
  })

  @check_forecasts(exhibits, reach: one_year / 2)
}

const start_of_2027 = 29_979_360

test "they agree months ahead, after years of moves, outages and new lighting" (seed: u64) {
  set_time_limit(5m)
  var rng = random.new(seed)
  now = start_of_2027 + rng.below(one_year)
  var trial = Trial(rng, now, [Period(now - 6 * one_year, now), Period(now - one_year, now)])

  trial.cover_at_random()
  for room in 0..2 { trial.relight_at_random(room) }
  for sensor, lost_hours in [100, 100, 900] {
    from = now - trial.rng.below(5 * one_week)
    trial.monitor(sensor % 2, from, lost_hours)
  }

  trial.check_seasons()
}

// With so few outages, many forecasts aren't estimates.
test "they agree months ahead, in rooms that have been measured nearly throughout" (seed: u64) {
  set_time_limit(5m)
  var rng = random.new(seed)
  now = start_of_2027 + rng.below(one_year)
  opening = now - 5 * one_week
  var trial = Trial(rng, now, [Period(opening, now)])

  trial.cover_at_random()
  for room in 0..2 { trial.monitor(room, opening, lost_hours: 1) }
  trial.check_seasons()
}

// Each object has just the light to stay where it is, or a little less. Its show is in that room.
test "they agree for objects that only just keep to their allowances" (seed: u64) {
  set_time_limit(5m)
  var rng = random.new(seed)
  now = start_of_2027 + rng.below(one_year)
  var trial = Trial(rng, now, [Period(now - 5 * one_week, now)])
  trial.monitor(0, now - 5 * one_week, lost_hours: 1)

  deadline = now + 2 * one_year
  exhibits = List.filled_by(2, object => {
    trial.check_move(Report { subject: object, at: trial.random_time(), value: 0 })
    var exhibit = trial.model.exhibit(object, years: 1, spare: 0)
    if trial.rng.below(2) == 0 {
      from = now + 1 + trial.rng.below(one_year)
      exhibit.shows = [Show { id: object, place: 0, from, until: deadline }]
      trial.museum.run(["ALLOW o{object} 1000000000 1"])
      trial.museum.run(["BOOK show{object} o{object} p0 {iso(from)} {iso(deadline)}"])
    }

    exhibit.allowed = exhibit.needs(deadline) - trial.rng.below(2) * trial.rng.below(200)
    trial.museum.run(["ALLOW o{object} {exhibit.allowed} 1"])
    exhibit
  })

  expect trial.museum.send("BOOKINGS") == bookings_reply(exhibits)
  outlooks = exhibits.map(exhibit => exhibit.rotation())
  expect trial.museum.send("DUE {iso(deadline)}")
    == due_reply([outlooks[..1], outlooks[1..]], deadline)
}

// Whatever light there is may be too old to count, or from before a change of maximum, or may have
// been seen during another sensor's outage.
test "they agree on the pattern of a room that has seen little light, or none" (seed: u64) {
  set_time_limit(120s)
  var rng = random.new(seed)
  now = start_of_2027 + rng.below(one_year)
  var trial = Trial(rng, now, [Period(now - 5 * one_week, now)])

  for sensor in 0..1 + trial.rng.below(2) {
    from = if trial.rng.below(2) == 0 { now - 5 * one_week } else { trial.random_time() }
    until = from + 1 + trial.rng.below(20 * one_week)
    trial.install(0, from, until)
    silence = trial.rng.below(3)
    for at in from..now by 5 {
      if trial.rng.below(4) >= silence { trial.hear(sensor, at, 0) }
    }

    if trial.rng.below(3) == 0 {
      (at, lux) = (trial.random_time(), 1 + trial.rng.below(150))
      trial.hear(sensor, at, lux)
    }
  }

  if trial.rng.below(2) == 0 {
    report = Report { subject: 0, at: trial.random_time(), value: 50 * trial.rng.below(4) }
    trial.museum.run(["MAXIMUM p0 {report.value} {iso(report.at)}"])
    trial.model.maximums.push(report)
  }

  expect trial.museum.send("PATTERN p0") == trial.model.pattern_reply(0)
}
