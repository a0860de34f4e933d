// A scheme is a full set of stages. It starts at 00:00 UTC on its date, and lasts until its
// region's next one. A region's first scheme has no date.
import json { Json }
import time { Date }
import ./grading { Stage }

pub data Scheme { from: Date?, stages: List<Stage> }
pub Scheme is Json { writes_null = true }

// A scheme's date as the tables have it, where a first scheme's comes before every other.
pub data SchemeKey { from: Date? }

pub SchemeKey is Shown {
  fn text(self) -> Text {
    if @from is some(date) { "{date}" } else { "-infinity" }
  }
}

pub SchemeKey is FromText {
  fn read(text: Str) -> SchemeKey? {
    SchemeKey { from: if text == "-infinity" { none } else { try Date.parse(text) } }
  }
}

pub fn key(from: Date?) -> SchemeKey { SchemeKey { from } }

// ## Which is in force
// `dates` are those of all of a region's schemes but the first, in any order.

// Returns the date of the scheme that's in force at `at`, or none if that's the first.
pub fn in_force(dates: [Date], at: Moment) -> Date? {
  dates.filter(date => date.start_of_day() <= at).max_by(date => date.start_of_day())
}

// Like a tstzrange in SQL, it includes its start but not its end, and none means no limit.
pub data Period { start: Moment?, end: Moment? }

// Returns the time that the scheme `from` covers, or would cover if the region had it.
pub fn period_of(dates: [Date], from: Date?) -> Period {
  start = from.map(date => date.start_of_day())
  starts = dates.map(date => date.start_of_day())
  Period { start, end: starts.filter(other => start is not some(own) or own < other).min() }
}
