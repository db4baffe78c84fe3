fn timeline_of(changes: [(Minute, Int)]) -> Timeline<Int> {
  var timeline = Timeline<Int>.new(0)
  for (at, value) in changes { timeline.record(at, value) }
  timeline
}

fn Timeline.outline(self, start: Minute, end: Minute) -> List<(Minute, Minute, T)> {
  @spans(Period(start, end)).map(span => (span.period.start, span.period.end, span.value))
}

test "a change takes effect in its own minute" {
  timeline = timeline_of([(10, 1)])
  expect timeline.value_at(9) == 0
  expect timeline.value_at(10) == 1
}

test "a backdated change lasts until the next one" {
  timeline = timeline_of([(10, 1), (30, 3), (20, 2)])
  expect timeline.outline(5, 40) == [(5, 10, 0), (10, 20, 1), (20, 30, 2), (30, 40, 3)]
  expect timeline.outline(20, 30) == [(20, 30, 2)]
  expect timeline.outline(20, 20).is_empty()
}

test "a retracted change leaves no trace" {
  var timeline = timeline_of([(10, 1), (20, 2), (30, 3)])
  timeline.retract(20)
  expect timeline == timeline_of([(10, 1), (30, 3)])
}

test "the order of the reports doesn't matter" (changes: Map<Minute, Int>) {
  reports = changes.map((at, value) => (at, value))
  expect timeline_of(reports) == timeline_of(reports.sorted())
}

test "a retraction keeps a later report that has the same value as an earlier one" {
  var timeline = timeline_of([(10, 1), (20, 2), (30, 1)])
  timeline.retract(20)
  expect timeline.changes.map(change => change.at) == [10, 30]
}

// Every set of reports about three minutes, with two values to choose from.
fn small_histories() -> List<List<(Minute, Int)>> {
  var histories: List<List<(Minute, Int)>> = [[]]
  for at in 0..3 {
    histories += histories.flat_map(earlier => [1, 2].map(value => earlier + [(at, value)]))
  }

  histories
}

test "two timelines are within one report if they share all the others" {
  for a in small_histories() {
    for b in small_histories() {
      unshared = a.count(report => not b.has(report)) + b.count(report => not a.has(report))
      expect timeline_of(a).is_within_one_report_of(timeline_of(b)) == (unshared <= 1)
    }
  }
}
