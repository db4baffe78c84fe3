// The requests that only read.
import ./commands { Revision }
import ./dose
import ./exhibition { Exhibition }
import ./itinerary
import ./local_clock { LocalClock }
import ./minutes { Minute, Period }
import ./pattern
import ./prospect { prospects_of }
import ./protocol { Query }
import ./rotation
import ./state { State }
import ./survey { Survey }
import ./units { Name }
import ./wording { time_or_none, yes_or_no }

// Returns the lines of the reply that come before its `OK`.
pub fn run(state: State, query: Query, clock: LocalClock) -> List<Text> {
  var survey = Survey(state, clock)
  match query {
    :rooms => state.rooms.all()
      .map(row => "room={row.key()} maximum={row.value().maximum.value_at(clock.now)}")
    :maximums(room) => {
      declared = state.room(room).maximum
      ["at=none maximum={declared.initial}"]
        + declared.changes.map(change => "at={clock.format(change.at)} maximum={change.value}")
    }
    :moves(name) => state.object(name).moves.changes
      .map(move => "at={clock.format(move.at)} place={move.value.label()}")
    :covers(name) => state.case(name).is_covered.changes
      .map(change => "at={clock.format(change.at)} covered={yes_or_no(change.value)}")
    :sensors(room) => list_sensors(state, room, clock)
    :light(room, period) => {
      _ = state.room(room)
      [survey.dose(room, period).describe()]
    }
    :pattern(room) => pattern.learn(state, room, clock).describe()
    :history(name, period) => history(edit survey, name, period)
    :status(name) => state.objects_named(name).map(member => status(edit survey, member))
    :rotate(name) => {
      display = state.group_of(name) else name
      forecast = rotation.when_to_leave(edit survey, state.objects_named(display))
      [wording.describe_forecast(survey, display, forecast)]
    }
    :due(deadline) => list_due(edit survey, deadline)
    :fits(name, exhibition) => check_fit(edit survey, name, exhibition)
    :bookings(name) => list_bookings(edit survey, state.objects_named_or_booked(name))
    :revised(revisions) => revisions.map(revision => recalculate(edit survey, revision))
  }
}

// Says what a revised period was charged before, and what it's charged now.
fn recalculate(edit survey: Survey, revision: Revision) -> Text {
  Revision { object, period, old_place, new_place } = revision
  old_dose = itinerary.in_one_place(survey.state, old_place, period).dose(edit survey, period)
  new_dose = itinerary.in_one_place(survey.state, new_place, period).dose(edit survey, period)
  amounts = "was={dose.in_lux_hours(old_dose.total)} {new_dose.describe()}"
  "object={object} {survey.clock.format_period(period)} {amounts}"
}

fn list_sensors(state: State, room: Name, clock: LocalClock) -> List<Text> {
  _ = state.room(room)
  state.sensors_in(room).map(((name, sensor)) => {
    service = "from={clock.format(sensor.installed)} until={time_or_none(sensor.retired, clock)}"
    "sensor={name} {service} heard={time_or_none(state.last_heard(name), clock)}"
  })
}

fn history(edit survey: Survey, name: Name, period: Period) -> List<Text> {
  route = itinerary.recorded(survey.state, survey.state.object(name), period)
  route.stays.map(stay => {
    exposure = route.dose(edit survey, stay.period)
    situation = "place={stay.place.label()} lit={yes_or_no(stay.lit_by is not none)}"
    "{survey.clock.format_period(stay.period)} {situation} {exposure.describe()}"
  })
}

fn status(edit survey: Survey, name: Name) -> Text {
  object = survey.state.object(name)
  place = object.moves.value_at(survey.clock.now)
  allowance = object.allowance
  window = allowance.window(survey.clock.now)
  used = itinerary.recorded(survey.state, object, window).dose(edit survey, window)
  terms = "allowance={allowance.lux_hours} years={allowance.years}"
  amounts = "remaining={allowance.remaining(used.total)} {used.describe()}"
  "object={name} place={place.label()} {terms} {amounts}"
}

// A display is a group or a single object.
fn list_due(edit survey: Survey, deadline: Minute) -> List<Text> {
  ungrouped = survey.state.objects.all().keys().filter(name => survey.state.group_of(name) is none)
  var due = List<(Minute, Text)>()
  for display in survey.state.groups.all().keys() + ungrouped {
    forecast =
      rotation.due(edit survey, survey.state.objects_named(display), deadline) else continue
    if forecast.leave_at is some(minute) {
      due.push((minute, wording.describe_forecast(survey, display, forecast)))
    }
  }

  due.sorted().map(((_, line)) => line)
}

// The verdict, and then a line for each object.
fn check_fit(edit survey: Survey, display: Name, exhibition: Exhibition) -> List<Text> {
  members = survey.state.objects_named(display)
  fits = members.map(member => exhibition.fit(edit survey, member))
  forecast = exhibition.fit_together(edit survey, fits.map(fit => fit.forecast))

  var lines: List<Text> = [wording.describe_fit(survey, display, forecast)]
  for fit in fits {
    lines.push("object={fit.forecast.object} available={fit.available} {fit.needed.describe()}")
  }

  lines
}

fn list_bookings(edit survey: Survey, objects: [Name]) -> List<Text> {
  prospects = objects.flat_map(object => {
    prospects_of(edit survey, object, survey.state.schedule(object, survey.clock.now))
  })

  wording.describe_bookings(prospects, survey.clock)
}
