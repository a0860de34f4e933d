// Grades what each stage did in an event. All of it is exact, in whole kilowatts and basis points.
import json { Json }
import sql { Row }

// ## Units

// Ten terawatts is more than every grid in the world serves together.
pub type Kilowatts = Int where 0 <= it <= 10_000_000_000
pub type ServedKilowatts = Int where 1 <= it <= 10_000_000_000
pub type BasisPoints = Int where 0 <= it <= 10_000

// A request may only have a frequency that a grid could have. Older rows may have lower ones, and
// still have to load, so whatever is read from the database is a plain Millihertz.
pub type GridMillihertz = Int where 40_000 <= it <= 100_000
pub type Millihertz = Int where 0 <= it <= 100_000

// Milliseconds since the recording started, up to a day.
pub type Offset = Int where 0 <= it <= 86_400_000

pub type StageNumber = Int where 1 <= it <= 100

const whole_bp = 10_000

// ## What is graded

// A stage should trip once frequency is at or below its threshold, and shed a share in its band.
pub data Stage is Json, Row {
  stage: StageNumber,
  threshold_mhz: Millihertz,
  min_bp: BasisPoints,
  max_bp: BasisPoints,
} where min_bp <= max_bp, "min_bp can't be above max_bp"

pub data Sample is Json { at_ms: Offset, frequency_mhz: Millihertz }
pub data Trip is Json, Row { stage: StageNumber, at_ms: Offset, shed_kw: Kilowatts }

// The samples and the trips may be in any order.
pub data Recording { served_kw: ServedKilowatts, trace: List<Sample>, trips: List<Trip> }

// ## Grades

pub type Verdict = passed | failed | not_required
pub Verdict is Json
pub Verdict is Row

// What one stage did in one event, with the settings that it was graded against.
pub data Grade {
  stage: StageNumber,
  threshold_mhz: Millihertz,
  min_bp: BasisPoints,
  max_bp: BasisPoints,
  reached_at_ms: Offset?,
  tripped_at_ms: Offset?,
  shed_kw: Kilowatts,
  share_bp: Int,
  verdict: Verdict,
  flagged: Bool,
}

pub Grade is Json { writes_null = true }
pub Grade is Row

// Returns a grade for each of `stages`, in their order.
pub fn grade_all(stages: [Stage], recording: Recording) -> List<Grade> {
  claim result.size == stages.size
  claim every at, stage in stages { result[at] == grade(stage, recording) }

  // No load that was shed is lost or counted twice, if each trip has a stage to itself.
  claim if has_own_stages(recording.trips, stages) {
    result.sum(its => its.shed_kw) == recording.trips.sum(trip => trip.shed_kw)
  } by {
    loads_add_up(stages, recording.trips)
  }

  stages.map(stage => grade(stage, recording))
}

pub fn grade(stage: Stage, recording: Recording) -> Grade {
  spec trip = recording.trips.first_where(each_trip => each_trip.stage == stage.stage)

  // The grade names the settings that it was given, and the stage's own trip.
  claim result.stage == stage.stage and result.threshold_mhz == stage.threshold_mhz
  claim result.min_bp == stage.min_bp and result.max_bp == stage.max_bp
  claim if trip is some(its) {
    result.tripped_at_ms == some(its.at_ms) and result.shed_kw == its.shed_kw
  } else {
    result.tripped_at_ms is none and result.shed_kw == 0
  }

  // It passes just if it tripped, and its share is in the band, both ends included.
  claim (result.verdict == :passed)
    == (trip is some(its)
      and stage.min_bp * recording.served_kw <= its.shed_kw * 10_000
      and its.shed_kw * 10_000 <= stage.max_bp * recording.served_kw)

  // It's flagged just if it tripped while every sample so far was above its threshold.
  claim result.flagged
    == (trip is some(its) and recording.trace.all(sample => {
      sample.at_ms > its.at_ms or sample.frequency_mhz > stage.threshold_mhz
    }))

  // The time that's shown for the threshold is that of the earliest sample at or below it.
  claim every sample in recording.trace {
    if sample.frequency_mhz <= stage.threshold_mhz {
      result.reached_at_ms is some(reached) and reached <= sample.at_ms
    }
  }

  claim if result.reached_at_ms is some(reached) {
    any sample in recording.trace {
      sample.at_ms == reached and sample.frequency_mhz <= stage.threshold_mhz
    }
  }

  // An auditor who compares the two times that are shown comes to the same flag.
  claim result.flagged
    == (result.tripped_at_ms is some(tripped)
      and not (result.reached_at_ms is some(reached) and reached <= tripped))

  // It's excused just if it didn't trip, and frequency stayed above its threshold throughout.
  claim (result.verdict == :not_required)
    == (trip is none and recording.trace.all(sample => sample.frequency_mhz > stage.threshold_mhz))

  // An auditor who compares the share that's shown with the band comes to the same verdict.
  claim if trip is not none {
    (result.verdict == :passed) == (result.min_bp <= result.share_bp <= result.max_bp)
  }

  // The share that's shown is off by less than one basis point.
  claim (result.share_bp * recording.served_kw - result.shed_kw * 10_000).abs()
    < recording.served_kw

  // It's rounded down, except above the band.
  claim if result.shed_kw * 10_000 <= stage.max_bp * recording.served_kw {
    result.share_bp * recording.served_kw <= result.shed_kw * 10_000
  } else {
    result.share_bp * recording.served_kw >= result.shed_kw * 10_000
  }

  reached_at_ms = time_reached(recording.trace, stage.threshold_mhz)
  found = recording.trips.first_where(each_trip => each_trip.stage == stage.stage)
  shed_kw = found?.shed_kw else 0
  share_bp = share(shed_kw, recording.served_kw, stage.max_bp)
  verdict: Verdict = if found is none {
    if reached_at_ms is none { :not_required } else { :failed }
  } else {
    if stage.min_bp <= share_bp <= stage.max_bp { :passed } else { :failed }
  }

  Grade {
    stage: stage.stage,
    threshold_mhz: stage.threshold_mhz,
    min_bp: stage.min_bp,
    max_bp: stage.max_bp,
    reached_at_ms,
    tripped_at_ms: found?.at_ms,
    shed_kw,
    share_bp,
    verdict,
    flagged: found is some(its) and is_early(its.at_ms, reached_at_ms),
  }
}

// Returns the time of the earliest sample that's at or below the threshold.
fn time_reached(trace: [Sample], threshold_mhz: Millihertz) -> Offset? {
  claim every sample in trace {
    if sample.frequency_mhz <= threshold_mhz { result is some(at_ms) and at_ms <= sample.at_ms }
  }

  claim if result is some(at_ms) {
    any sample in trace {
      sample.at_ms == at_ms and sample.frequency_mhz <= threshold_mhz
    }
  }

  var earliest: Offset? = none
  for sample in trace {
    if sample.frequency_mhz <= threshold_mhz and is_early(sample.at_ms, earliest) {
      earliest = sample.at_ms
    }
  }

  earliest
}

// Every time is early for something that never happened.
fn is_early(at_ms: Offset, happened_at_ms: Offset?) -> Bool {
  if happened_at_ms is some(happened) { at_ms < happened } else { true }
}

// Rounds down, except above the band, so that rounding never brings a share into the band.
fn share(shed_kw: Kilowatts, served_kw: ServedKilowatts, max_bp: BasisPoints) -> Int {
  scaled = shed_kw * whole_bp
  if scaled > max_bp * served_kw { scaled.ceil_div(served_kw) } else { scaled / served_kw }
}

// ## For proofs

// No stage trips twice, and each that trips is listed once.
spec fn has_own_stages(trips: [Trip], stages: [Stage]) -> Bool {
  every at, trip in trips {
    stages.count(stage => stage.stage == trip.stage) == 1
      and trips[at + 1..].all(later => later.stage != trip.stage)
  }
}

spec fn load_of(stage: Stage, trips: [Trip]) -> Int {
  trips.first_where(trip => trip.stage == stage.stage)?.shed_kw else 0
}

proof fn loads_add_up(stages: [Stage], trips: [Trip]) {
  claim if has_own_stages(trips, stages) {
    stages.sum(stage => load_of(stage, trips)) == trips.sum(trip => trip.shed_kw)
  }

  if trips.size > 0 and has_own_stages(trips, stages) {
    loads_add_up(stages, trips[1..])
    first_trip_adds_its_load(stages, trips)
  }
}

proof fn first_trip_adds_its_load(stages: [Stage], trips: [Trip]) {
  require trips.size > 0 and trips[1..].all(later => later.stage != trips[0].stage)
  claim stages.sum(stage => load_of(stage, trips))
    == stages.sum(stage => load_of(stage, trips[1..]))
      + trips[0].shed_kw * stages.count(stage => stage.stage == trips[0].stage)

  if stages.size > 0 { first_trip_adds_its_load(stages[1..], trips) }
}
