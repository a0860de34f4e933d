// A scheme is a full set of stages. It starts at 00:00 UTC on its date, and lasts until its
// region's next one. A region's first scheme has no date.
import json { Json }
import time { Date }
import ./grading { Stage }

pub data Scheme { from: Date?, stages: List<Stage> }
pub Scheme is Json { writes_null = true }

// A scheme's date as the tables have it, where a first scheme's comes before every other.
pub data SchemeKey { from: Date? }

pub SchemeKey is Shown {
  fn text(self) -> Text {
    if @from is some(date) { "{date}" } else { "-infinity" }
  }
}

pub SchemeKey is FromText {
  fn read(text: Str) -> SchemeKey? {
    SchemeKey { from: if text == "-infinity" { none } else { try Date.parse(text) } }
  }
}

pub fn key(from: Date?) -> SchemeKey { SchemeKey { from } }

// ## Which is in force
// `dates` are those of all of a region's schemes but the first, in any order.

// Returns the date of the scheme that's in force at `at`, or none if that's the first.
pub fn in_force(dates: [Date], at: Moment) -> Date? {
  // It's the latest that has started, or the first if no other has.
  claim if result is some(date) { dates.has(date) and date.start_of_day() <= at }
  claim every other in dates {
    if other.start_of_day() <= at {
      result is some(date) and other.start_of_day() <= date.start_of_day()
    }
  }

  dates.filter(date => date.start_of_day() <= at).max_by(date => date.start_of_day())
}

// Like a tstzrange in SQL, it includes its start but not its end, and none means no limit.
pub data Period { start: Moment?, end: Moment? }

// Returns the time that the scheme `from` covers, or would cover if the region had it.
pub fn period_of(dates: [Date], from: Date?) -> Period {
  start = from.map(date => date.start_of_day())
  starts = dates.map(date => date.start_of_day())
  Period { start, end: starts.filter(other => start is not some(own) or own < other).min() }
}

// ## For proofs

spec fn is_in(at: Moment, period: Period) -> Bool {
  (period.start is not some(start) or start <= at) and (period.end is not some(end) or at < end)
}

// A scheme's period has just the times at which it's in force.
pub proof fn period_is_when_in_force(dates: [Date], from: Date?, at: Moment) {
  require from is not some(date) or dates.has(date)
  claim is_in(at, period_of(dates, from)) == (in_force(dates, at) == from)
}

// Adding or removing a scheme moves no event outside its period to another scheme, so none is left
// with stale grades.
pub proof fn other_times_keep_their_scheme(
  before: [Date],
  after: [Date],
  changed: Date,
  at: Moment,
) {
  require every date in before { date == changed or after.has(date) }
  require every date in after { date == changed or before.has(date) }
  claim is_in(at, period_of(after, changed)) or in_force(after, at) == in_force(before, at)

  // Two dates that start together are the same date.
  if in_force(after, at) is some(found) { time.epoch_day_round_trip(found) }
}

// Once a scheme is removed, the one in force at its start takes over all of its period.
pub proof fn one_scheme_takes_over(left: [Date], removed: Date, at: Moment) {
  claim if is_in(at, period_of(left, removed)) {
    in_force(left, at) == in_force(left, removed.start_of_day())
  }
}
