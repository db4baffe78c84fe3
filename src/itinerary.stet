// Joins an object's whereabouts to the light there.
import ./dose { Dose, LuxMinutes }
import ./minutes { Minute, Period }
import ./state { Object, Place, State }
import ./survey { Survey }
import ./timeline { Span, Timeline }
import ./units { Lux, Name }

// `lit_by` is the room whose light reaches the object. It's none in storage, and under a cover.
pub data Stay { period: Period, place: Place, lit_by: Name? }

pub type Itinerary { pub readonly stays: List<Stay> }
  claim is_unbroken(@stays)

// No stay is empty, and each begins as the one before it ends.
spec fn is_unbroken(stays: [Stay]) -> Bool {
  every stay in stays { stay.period.start < stay.period.end }
    and every i in 1..stays.size { stays[i - 1].period.end == stays[i].period.start }
}

spec fn runs_between(stays: [Stay], start: Minute, end: Minute) -> Bool {
  (stays.first()?.period.start else end) == start and (stays.last()?.period.end else start) == end
}

// The room whose light reached a place at that minute.
spec fn source_of_light(state: State, place: Place, minute: Minute) -> Name? {
  match place {
    :storage => none
    :room(name) => name
    :case(name) => {
      case = try state.cases.row(name)
      if case.is_covered.value_at(minute) { none } else { case.room }
    }
  }
}

spec fn Stay.agrees_with(self, state: State, moves: Timeline<Place>) -> Bool {
  every minute in @period.start..@period.end {
    @place == moves.value_at(minute) and @lit_by == source_of_light(state, @place, minute)
  }
}

pub fn Itinerary.new() -> Itinerary { Itinerary { stays: [] } }

pub fn recorded(state: State, object: Object, period: Period) -> Itinerary {
  of_moves(state, object.moves, period)
}

pub fn in_one_place(state: State, place: Place, period: Period) -> Itinerary {
  of_moves(state, Timeline(place), period)
}

fn of_moves(state: State, moves: Timeline<Place>, period: Period) -> Itinerary {
  // **The join.** Each minute is in one stay, which has the right place and the right room's light.
  claim if succeeds { runs_between(result.stays, period.start, period.end) }
  claim if succeeds {
    every stay in result.stays { stay.agrees_with(state, moves) }
  }

  visits = moves.spans(period)
  var stays = List<Stay>()
  for i, visit in visits {
    invariant runs_between(stays, period.start, visits.get(i)?.period.start else period.end)

    // The stays of earlier visits are never touched again, so they remain right.
    invariant every stay in stays { stay.agrees_with(state, moves) }

    place = visit.value
    match place {
      :storage => stays.push(Stay { period: visit.period, place, lit_by: none })
      :room(name) => stays.push(Stay { period: visit.period, place, lit_by: name })
      :case(name) => {
        case = state.case(name)
        coverings = case.is_covered.spans(visit.period)
        for j, covering in coverings {
          invariant is_unbroken(stays)
          invariant runs_between(
            stays,
            period.start,
            coverings.get(j)?.period.start else visit.period.end,
          )
          invariant every stay in stays { stay.agrees_with(state, moves) }

          lit_by: Name? = if covering.value { none } else { case.room }
          stays.push(Stay { period: covering.period, place, lit_by })
        }
      }
    }
  }

  Itinerary { stays }
}

// Adds a stay that's still to come, with the object stored until then. Nobody has promised a cover,
// so a case counts as uncovered.
pub fn Itinerary.plan(edit self, state: State, place: Place, period: Period) {
  require (@stays.last()?.period.end else period.start) <= period.start

  if period.length() == 0 { return }
  if @stays.last()?.period.end is some(end) and end < period.start {
    @stays.push(Stay { period: Period(end, period.start), place: :storage, lit_by: none })
  }

  @stays.push(Stay { period, place, lit_by: state.room_of(place) })
}

pub fn Itinerary.stay_at(self, minute: Minute) -> read Stay {
  @stays[@stays.partition_point(stay => stay.period.end <= minute)]
}

// As much of a stay as is within some period.
data Part { period: Period, stay: read Stay }

// Cuts a period into the parts that belong to each stay, in order.
fn Itinerary.parts(self, period: Period) -> List<Part> {
  // Each minute is listed with the place and the light of its stay, and with no other.
  claim every minute: Minute {
    every wanted: Stay {
      is_in = @stays.has(wanted) and wanted.period.has(minute)
      is_listed = any part in result { part.period.has(minute) and part.stay == wanted }
      is_listed == (is_in and period.has(minute))
    }
  }

  claim every i in 1..result.size { result[i - 1].period.end <= result[i].period.start }

  var parts = List<Part>()
  first = @stays.partition_point(stay => stay.period.end <= period.start)
  for stay in @stays[first..] {
    overlap = stay.period.overlap(period) else break
    parts.push(Part { period: overlap, stay })
  }

  parts
}

// The parts of a period that the object spends out of storage, in order.
pub fn Itinerary.out_of_storage(self, period: Period) -> List<Period> {
  // **Plans.** Every minute out of storage is judged, and no other.
  claim every minute: Minute {
    is_out = any stay in @stays { stay.period.has(minute) and stay.place is not :storage }
    is_listed = any outing in result { outing.has(minute) }
    is_listed == (is_out and period.has(minute))
  }

  claim every i in 1..result.size { result[i - 1].end <= result[i].start }

  @parts(period).filter_map(part => if part.stay.place is :storage { none } else { part.period })
}

pub fn Itinerary.dose(self, edit survey: Survey, period: Period) -> Dose {
  var sum = Dose {}
  for part in @parts(period) {
    if part.stay.lit_by is some(room) { sum = sum.plus(survey.dose(room, part.period)) }
  }

  sum
}

pub fn Itinerary.has_estimate(self, edit survey: Survey, period: Period) -> Bool {
  @parts(period).any(part => {
    part.stay.lit_by is some(room) and survey.dose(room, part.period).estimated_minutes > 0
  })
}

// The minute in which a period's light first adds up to more than `limit`.
pub fn Itinerary.first_over(
  self,
  edit survey: Survey,
  period: Period,
  limit: LuxMinutes,
) -> Minute? {
  if @dose(edit survey, period).total <= limit { return none }

  var rest = period, left = limit
  while rest.split() is some((earlier, later)) {
    light = @dose(edit survey, earlier).total
    if light > left {
      rest = earlier
    } else {
      rest = later
      left -= light
    }
  }

  for offset, lux in @each_minute(edit survey, rest) {
    left -= lux
    if left < 0 { return rest.start + offset }
  }

  panic("a day's minutes add up to its dose")
}

// Before its first stay and after its last, the object is in the dark.
pub fn Itinerary.each_minute(self, edit survey: Survey, period: Period) -> List<Lux> {
  var series = List<Lux>()
  for part in @parts(period) {
    series.grow_to(part.period.start - period.start, 0)
    series.append(survey.each_minute(part.stay.lit_by, part.period))
  }

  series.grow_to(period.length(), 0)
  series
}
