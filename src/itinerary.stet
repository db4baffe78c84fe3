// Joins an object's whereabouts to the light there.
import ./dose { Dose }
import ./minutes { Period }
import ./state { Object, Place, State }
import ./survey { Survey }
import ./timeline { Span, Timeline }
import ./units { Lux, Name }

// `lit_by` is the room whose light reaches the object. It's none in storage, and under a cover.
pub data Stay { period: Period, place: Place, lit_by: Name? }

// No stay is empty, and each begins as the one before it ends.
pub type Itinerary { pub readonly stays: List<Stay> }

pub fn recorded(state: State, object: Object, period: Period) -> Itinerary {
  of_visits(state, object.moves.spans(period))
}

pub fn in_one_place(state: State, place: Place, period: Period) -> Itinerary {
  of_visits(state, Timeline(place).spans(period))
}

fn of_visits(state: State, visits: [Span<Place>]) -> Itinerary {
  var stays = List<Stay>()
  for visit in visits {
    place = visit.value
    match place {
      :storage => stays.push(Stay { period: visit.period, place, lit_by: none })
      :room(name) => stays.push(Stay { period: visit.period, place, lit_by: name })
      :case(name) => {
        case = state.case(name)
        for covering in case.is_covered.spans(visit.period) {
          lit_by: Name? = if covering.value { none } else { case.room }
          stays.push(Stay { period: covering.period, place, lit_by })
        }
      }
    }
  }

  Itinerary { stays }
}

// Adds a stay that's still to come. Nobody has promised a cover, so a case counts as uncovered.
pub fn Itinerary.plan(edit self, state: State, place: Place, period: Period) {
  require @stays.last()?.period.end == period.start

  lit_by: Name? = match place {
    :storage => none
    :room(name) => name
    :case(name) => state.case(name).room
  }

  if period.length() > 0 { @stays.push(Stay { period, place, lit_by }) }
}

// The parts of a period that the object spends in the light, each with its room.
fn Itinerary.lit_during(self, period: Period) -> List<Span<Name>> {
  var parts = List<Span<Name>>()
  first = @stays.partition_point(stay => stay.period.end <= period.start)
  for stay in @stays[first..] {
    overlap = stay.period.overlap(period) else break
    if stay.lit_by is some(room) { parts.push(Span { period: overlap, value: room }) }
  }

  parts
}

pub fn Itinerary.dose(self, edit survey: Survey, period: Period) -> Dose {
  var sum = Dose {}
  for lit in @lit_during(period) { sum = sum.plus(survey.dose(lit.value, lit.period)) }
  sum
}

pub fn Itinerary.each_minute(self, edit survey: Survey, period: Period) -> List<Lux> {
  var series = List<Lux>.filled(period.length(), 0)
  for lit in @lit_during(period) {
    for level in survey.levels(lit.value, lit.period) {
      for minute in level.period.start..level.period.end {
        series[minute - period.start] = level.value.lux
      }
    }
  }

  series
}
