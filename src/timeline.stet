// The history of something that has one value at a time, such as an object's place. Its changes
// can be reported in any order.
import server/store
import ./minutes { Minute, Period }

pub data Change<T> { at: Minute, value: T }

// A period in which nothing changed.
pub data Span<T> { period: Period, value: T }

// Whether the spans run from `start` to `end` with no gap and no overlap, so that each minute is
// charged once. None of them is empty.
pub spec fn fills<T: Copy>(spans: [Span<T>], start: Minute, end: Minute) -> Bool {
  (spans.first()?.period.start else end) == start
    and (spans.last()?.period.end else start) == end
    and every i in 1..spans.size { spans[i - 1].period.end == spans[i].period.start }
    and every span in spans { span.period.start < span.period.end }
}

pub type Timeline<T: Copy + Equal + Owned> {
  pub readonly initial: T,
  pub readonly changes: List<Change<T>> = [],
}
  // **One place at a time.** The changes are in order, and no two are in the same minute.
  claim every i in 1..@changes.size { @changes[i - 1].at < @changes[i].at }

pub Timeline<T: store.Row> is store.Row

pub fn Timeline.new(take initial: T) -> Timeline<T> { Timeline { initial } }

// The number of changes up to and including this minute.
fn Timeline.count_through(self, minute: Minute) -> Int {
  claim 0 <= result <= @changes.size
  claim every i in 0..@changes.size { (i < result) == (@changes[i].at <= minute) }

  @changes.partition_point(change => change.at <= minute)
}

pub fn Timeline.value_at(self, minute: Minute) -> T {
  // It's the value of the latest change, if there has been one.
  claim every change in @changes {
    if @lasts(change.at, minute) { identical(result, change.value) }
  }

  claim if @changes.all(change => minute < change.at) { identical(result, @initial) }

  @value_after(@count_through(minute))
}

// The value once the first `count` changes have been made.
fn Timeline.value_after(self, count: Int) -> T {
  if count == 0 { @initial } else { @changes[count - 1].value }
}

pub fn Timeline.changes_at(self, minute: Minute) -> Bool {
  claim result == any change in @changes { change.at == minute }

  count = @count_through(minute)
  count > 0 and @changes[count - 1].at == minute
}

// Whether `minute` is `start`, or comes after it and before the next change.
pub spec fn Timeline.lasts(self, start: Minute, minute: Minute) -> Bool {
  start <= minute and every change in @changes { not (start < change.at <= minute) }
}

pub spec fn Timeline.is_always(self, value: T) -> Bool {
  identical(@initial, value) and @changes.is_empty()
}

// What was reported for that very minute.
pub spec fn Timeline.report_at(self, minute: Minute) -> T? {
  if @changes_at(minute) { some(@value_at(minute)) } else { none }
}

// Whether this has `report` for the minute `at`, and otherwise just the reports that `was` has.
pub spec fn Timeline.is_revision_of(self, was: Timeline<T>, at: Minute, report: T?) -> Bool {
  identical(@initial, was.initial) and every minute: Minute {
    identical(@report_at(minute), if minute == at { report } else { was.report_at(minute) })
  }
}

// Whether the two are the same, but for at most one report that only one of them has.
pub fn Timeline.is_within_one_report_of(self, other: Timeline<T>) -> Bool {
  @initial == other.initial
    and (@changes == other.changes or @has_one_more_than(other) or other.has_one_more_than(self))
}

fn Timeline.has_one_more_than(self, other: Timeline<T>) -> Bool {
  @changes.size == other.changes.size + 1
    and every i, change in other.changes { change == @changes[i] or change == @changes[i + 1] }
}

pub fn Timeline.record(edit self, at: Minute, value: T) {
  require not @changes_at(at)

  // **Backdating.** The value holds until the next change, and no other minute is affected.
  claim every minute: Minute {
    identical(
      @value_at(minute),
      if (old self).lasts(at, minute) { value } else { (old self).value_at(minute) },
    )
  }

  // No other report is lost or changed.
  claim @is_revision_of(old self, at, some(value))

  @changes.insert(@count_through(at), Change { at, value })
}

pub fn Timeline.retract(edit self, at: Minute) {
  require @changes_at(at), at > Int.min_value()

  // The earlier value carries on until the next change, and no other minute is affected.
  claim every minute: Minute {
    identical(
      @value_at(minute),
      (old self).value_at(if (old self).lasts(at, minute) { at - 1 } else { minute }),
    )
  }

  // That report is gone, and every other remains.
  claim @is_revision_of(old self, at, none)

  _ = @changes.remove(@count_through(at) - 1)
}

pub spec fn Timeline.agrees_with(self, span: Span<T>) -> Bool {
  every minute in span.period.start..span.period.end { identical(@value_at(minute), span.value) }
}

// The part of a period that comes before its first change, apart from one at its very start.
pub fn Timeline.first_span(self, period: Period) -> Span<T> {
  claim result.period.start == period.start and result.period.end <= period.end
  claim every minute in period.start..period.end {
    (minute < result.period.end) == @lasts(period.start, minute)
  }

  claim @agrees_with(result)

  next = @changes.get(@count_through(period.start))
  end = min(next?.at else period.end, period.end)
  Span { period: Period(period.start, end), value: @value_at(period.start) }
}

// Cuts a period at each change.
pub fn Timeline.spans(self, period: Period) -> List<Span<T>> {
  claim fills(result, period.start, period.end)
  claim every span in result {
    period.start <= span.period.start and span.period.end <= period.end
  }

  claim every span in result { @agrees_with(span) }

  var spans = List<Span<T>>(), start = period.start, count = @count_through(period.start)
  while start < period.end {
    invariant count == @count_through(start) or start == period.end

    end = min(@changes.get(count)?.at else period.end, period.end)
    spans.push(Span { period: Period(start, end), value: @value_after(count) })
    start = end
    count += 1
  }

  spans
}
