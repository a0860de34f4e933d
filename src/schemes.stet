// A scheme is a full set of stages. It starts at 00:00 UTC on its date, and lasts until its
// region's next one. A region's first scheme has no date.
import json { Json }
import time { Date }
import ./grading { Stage }

pub data Scheme { from: Date?, stages: List<Stage> }
pub Scheme is Json { writes_null = true }

// A scheme's date as the tables have it, where a first scheme's comes before every other.
pub data SchemeKey { from: Date? }

pub SchemeKey is Shown {
  fn text(self) -> Text {
    if @from is some(date) { "{date}" } else { "-infinity" }
  }
}

pub SchemeKey is FromText {
  fn read(text: Str) -> SchemeKey? {
    SchemeKey { from: if text == "-infinity" { none } else { try Date.parse(text) } }
  }
}

pub fn key(from: Date?) -> SchemeKey { SchemeKey { from } }
