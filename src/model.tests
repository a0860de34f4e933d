// A plain model of the service, for tests/against_model.tests. It keeps just what was sent, and
// grades it afresh for each report, from the spec's words and with none of the server's code. The
// ranges are small, so that ties and the ends of bands come up often.
import json { Json }

// ## What is sent

pub type Place = north | south
pub type StageIndex = Int where 0 <= it <= 2  // one less than the stage's number

pub type Day = Int where 1 <= it <= 3
type Tick = Int where 0 <= it <= 3
type Level = Int where 48_999 <= it <= 49_002
type Quarters = Int where 0 <= it <= 2
type Load = Int where 0 <= it <= 3
type Served = Int where 6 <= it <= 8

pub data Stage { threshold_mhz: Level, low: Quarters, width: Quarters }
pub type Stages = [Stage?; 3]

pub fn Stage.min_bp(self) -> Int { @low * 2_500 }
pub fn Stage.max_bp(self) -> Int { (@low + @width) * 2_500 }

// A scheme's day, or 0 for a first scheme. As a day, 0 stands for all that are before day 1.
pub type Start = Int where 0 <= it <= 3

pub fn date_of(start: Int) -> Text? {
  if start == 0 { none } else { "2027-01-0{start}" }
}

pub data Trip { at_ms: Tick, shed_kw: Load }

// Each is at one end of its day, or about a second from it.
pub table TimeOfDay | clock: Str        | micros: Int {
  first             | "00:00:00.000"    | 0
  just_under        | "00:00:00.999999" | 999_999
  second_in         | "00:00:01.000"    | 1_000_000
  second_to_go      | "23:59:59.000"    | 86_399_000_000
  last              | "23:59:59.999999" | 86_399_999_999
}

pub data Event {
  place: Place,
  day: Day,
  time: TimeOfDay,
  served_kw: Served,
  frequencies: [Level; 3],  // one for each millisecond
  trips: [Trip?; 3],        // one for each stage
}

pub fn Event.started_at(self) -> Text { "2027-01-0{@day}T{@time.clock}Z" }

fn Event.micros(self) -> Int { @day * 86_400_000_000 + @time.micros }

type Few<T> = List<T> where it.size <= 3

pub data Search {
  places: Few<Place> = [],
  first: Day? = none,
  last: Day? = none,
  failed_stages: Few<StageIndex> = [],
  failed: Bool? = none,
  flagged: Bool? = none,
}

pub fn Search.query(self) -> Text {
  var terms = @places.map(place => "region={place.name}")
  if @first is some(day) { terms.push("from=2027-01-0{day}") }
  if @last is some(day) { terms.push("to=2027-01-0{day}") }
  for at in @failed_stages { terms.push("failed_stage={at + 1}") }
  if @failed is some(wanted) { terms.push("failed={wanted}") }
  if @flagged is some(wanted) { terms.push("flagged={wanted}") }
  terms.join("&")
}

pub fn Search.is_backward(self) -> Bool { (@first else 1) > (@last else 3) }

// Returns a search for each of this one's filters alone. Together they often find nothing.
pub fn Search.parts(self) -> List<Search> {
  parts: List<Search> = [
    Search { places: @places },
    Search { first: @first, last: @last },
    Search { failed_stages: @failed_stages },
    Search { failed: @failed },
    Search { flagged: @flagged },
  ]
  parts.filter(part => part != Search {} and part != self)
}

// ## What is stored

// Each region has a place for its first scheme and for one on each day, which has no stages if
// there's no such scheme.
pub data Model {
  schemes: [[Stages; 4]; 2] = [[[none; 3]; 4]; 2],
  events: List<(Int, Event)> = [],
  records: [List<Record>; 2] = [[], []],
  withdrawn: List<(Int, Event)> = [],
  entries: List<Entry> = [],
}

pub fn exists(stages: Stages) -> Bool { stages.any(stage => stage is not none) }

pub fn Model.has_region(self, place: Place) -> Bool { exists(@schemes[Int(place)][0]) }

pub fn Model.has_several_schemes(self, place: Place) -> Bool {
  @schemes[Int(place)].count(stages => exists(stages)) > 1
}

fn Model.start_on(self, place: Place, day: Start) -> Int {
  @schemes[Int(place)][..day + 1].find_last_where(stages => exists(stages)) else 0
}

pub fn Model.stages_on(self, place: Place, day: Start) -> Stages {
  @schemes[Int(place)][@start_on(place, day)]
}

// The reason that's sent with the next change, withdrawal or restoring. Every third has none.
pub fn Model.next_reason(self) -> Text? {
  count = @records.sum(records => Int(records.size)) + @entries.size
  if count % 3 == 0 { none } else { "Reason {count}" }
}

// Gives the scheme these stages, or removes it if there are none. Returns false, and changes
// nothing, if that would leave a trip without its stage.
pub fn Model.change(edit self, place: Place, start: Start, stages: Stages) -> Bool {
  var changed = copy self
  changed.schemes[Int(place)][start] = stages
  if @events.any(((_, event)) => not fits(event, changed.stages_on(event.place, event.day))) {
    return false
  }

  before = @schemes[Int(place)][start]
  if before != stages {
    whole_region = Search { places: [place] }
    (was, now) = (@find(whole_region), changed.find(whole_region))
    changed.records[Int(place)].push(Record {
      from: date_of(start),
      reason: @next_reason(),
      before: shown(before),
      after: shown(stages),
      total_before: total(was),
      total_after: total(now),
      failures_removed: failures(was).difference(failures(now)).size,
      failures_added: failures(now).difference(failures(was)).size,
    })
  }

  self = changed
  true
}

pub fn Model.status_of_upload(self, event: Event) -> Int {
  if not fits(event, @stages_on(event.place, event.day)) { return 400 }
  if event.trips.sum(trip => Int(trip?.shed_kw else 0)) > event.served_kw { return 400 }
  if @has_event_near(event) { 409 } else { 201 }
}

fn Model.has_event_near(self, event: Event) -> Bool {
  @events.any(
    ((_, stored)) => stored.place == event.place
      and (stored.micros() - event.micros()).abs() < 1_000_000
  )
}

// Returns false if there's no such event.
pub fn Model.withdraw(edit self, id: Int) -> Bool {
  at = @events.find_where(stored => stored.0 == id) else return false
  @entries.push(Entry { action: "withdrawn", reason: @next_reason(), event: @graded(id) })
  @withdrawn.push(@events.remove(at))
  true
}

pub type Restoring = done | not_found | not_withdrawn | already_uploaded | unknown_stage

pub fn Model.restore(edit self, id: Int) -> Restoring {
  if @events.any(stored => stored.0 == id) { return :not_withdrawn }
  at = @withdrawn.find_where(kept => kept.0 == id) else return :not_found
  event = @withdrawn[at].1
  if @has_event_near(event) { return :already_uploaded }
  if not fits(event, @stages_on(event.place, event.day)) { return :unknown_stage }

  @events.push(@withdrawn.remove(at))
  @entries.push(Entry { action: "restored", reason: @next_reason(), event: @graded(id) })
  :done
}

// Whether any region that the search covers has the stage on any of its days.
pub fn Model.has_stage(self, search: Search, at: StageIndex) -> Bool {
  for place in Place.all {
    if not search.places.is_empty() and not search.places.has(place) { continue }
    for day in (search.first else 0)..=(search.last else 3) {
      if @stages_on(place, day)[at] is not none { return true }
    }
  }

  false
}

fn fits(event: Event, stages: Stages) -> Bool {
  [0, 1, 2].all(at => event.trips[at] is none or stages[at] is not none)
}

// ## What is shown

pub data ShownStage is Json { stage: Int, threshold_mhz: Int, min_bp: Int, max_bp: Int }

pub fn shown(stages: Stages) -> List<ShownStage>? {
  var found = List<ShownStage>()
  for at, stage in stages {
    if stage is some(its) {
      (min_bp, max_bp) = (its.min_bp(), its.max_bp())
      found.push(ShownStage { stage: at + 1, threshold_mhz: its.threshold_mhz, min_bp, max_bp })
    }
  }

  if found.is_empty() { none } else { found }
}

pub data Scheme is Json { from: Text?, stages: List<ShownStage> }

pub fn Model.schemes_of(self, place: Place) -> List<Scheme> {
  starts: List<Start> = [0, 1, 2, 3]
  starts.filter_map(start => {
    Scheme { from: date_of(start), stages: try shown(@schemes[Int(place)][start]) }
  })
}

pub data Record is Json {
  from: Text?,
  reason: Text?,
  before: List<ShownStage>?,
  after: List<ShownStage>?,
  total_before: Tally,
  total_after: Tally,
  failures_removed: Int,
  failures_added: Int,
}

pub data Entry is Json { action: Text, reason: Text?, event: Graded }

data Grade {
  stage: Int,
  threshold_mhz: Int,
  min_bp: Int,
  max_bp: Int,
  reached_at_ms: Int?,
  tripped_at_ms: Int?,
  shed_kw: Int,
  share_bp: Int,
  verdict: Text,
  flagged: Bool,
}

Grade is Json { writes_null = true }

pub data Graded {
  id: Int,
  region: Text,
  started_at: Text,
  served_kw: Int,
  scheme_from: Text?,
  total_shed_kw: Int,
  stages: List<Grade>,
}

pub Graded is Json { writes_null = true }

fn grade(event: Event, at: Int, stage: Stage) -> Grade {
  trip = event.trips[at]
  shed_kw = trip?.shed_kw else 0
  reached_at_ms = event.frequencies.find_where(mhz => mhz <= stage.threshold_mhz)

  // These loads are small enough for floats to compare them exactly.
  share = 10_000.0 * F64(shed_kw) / F64(event.served_kw)
  rounded = if share > F64(stage.max_bp()) { share.ceil() } else { share.floor() }
  verdict = if trip is none {
    if reached_at_ms is none { "not_required" } else { "failed" }
  } else {
    if F64(stage.min_bp()) <= share <= F64(stage.max_bp()) { "passed" } else { "failed" }
  }

  Grade {
    stage: at + 1,
    threshold_mhz: stage.threshold_mhz,
    min_bp: stage.min_bp(),
    max_bp: stage.max_bp(),
    reached_at_ms,
    tripped_at_ms: trip?.at_ms,
    shed_kw,
    share_bp: rounded.to_int() else panic("a share is finite"),
    verdict,
    flagged: trip is some(its)
      and event.frequencies.first_items(its.at_ms + 1).all(mhz => mhz > stage.threshold_mhz),
  }
}

fn Search.finds(self, event: Event, grades: [Grade]) -> Bool {
  failed = grades.filter(its => its.verdict == "failed").map(its => its.stage - 1)
  is_flagged = grades.any(its => its.flagged)
  (@places.is_empty() or @places.has(event.place))
    and (@first else 1) <= event.day <= (@last else 3)
    and (@failed_stages.is_empty() or @failed_stages.any(at => failed.has(at)))
    and (@failed is none or @failed == some(not failed.is_empty()))
    and (@flagged is none or @flagged == some(is_flagged))
}

// Returns the events that the search should find, oldest first.
pub fn Model.find(self, search: Search) -> List<Graded> {
  var found = List<Graded>()
  for (id, event) in @events {
    var grades = List<Grade>()
    for at, stage in @stages_on(event.place, event.day) {
      if stage is some(settings) { grades.push(grade(event, at, settings)) }
    }

    if not search.finds(event, grades) { continue }
    found.push(Graded {
      id,
      region: event.place.name,
      started_at: event.started_at(),
      served_kw: event.served_kw,
      scheme_from: date_of(@start_on(event.place, event.day)),
      total_shed_kw: event.trips.sum(trip => Int(trip?.shed_kw else 0)),
      stages: grades,
    })
  }

  found.sorted_by(event => (event.started_at[..], event.id))
}

pub fn Model.graded(self, id: Int) -> Graded {
  @find(Search {}).first_where(event => event.id == id) else panic("it isn't withdrawn")
}

pub data Tally is Json { passed: Int, failed: Int, not_required: Int, flagged: Int, shed_kw: Int }
pub data Summary is Json { region: Text, stage: Int, total: Tally }

fn tally(grades: [Grade]) -> Tally {
  Tally {
    passed: grades.count(its => its.verdict == "passed"),
    failed: grades.count(its => its.verdict == "failed"),
    not_required: grades.count(its => its.verdict == "not_required"),
    flagged: grades.count(its => its.flagged),
    shed_kw: grades.sum(its => its.shed_kw),
  }
}

pub fn total(events: [Graded]) -> Tally { tally(events.flat_map(event => event.stages)) }

// Returns the event's id and the stage's number for each grade that failed.
fn failures(events: [Graded]) -> Set<(Int, Int)> {
  Set.of(events.flat_map(event => {
    event.stages.filter(its => its.verdict == "failed").map(its => (event.id, its.stage))
  }))
}

pub fn summaries(events: [Graded]) -> List<Summary> {
  var found = List<Summary>()
  for place in Place.all {
    local = events.filter(event => event.region == place.name).flat_map(event => event.stages)
    for stage in 1..=3 {
      own = local.filter(its => its.stage == stage)
      if not own.is_empty() {
        found.push(Summary { region: place.name, stage, total: tally(own) })
      }
    }
  }

  found
}

// Returns the spreadsheet's rows below its header, each with its cells joined by commas.
pub fn sheet_rows(events: [Graded], filters: Str) -> List<Text> {
  rows = events.flat_map(event => event.stages.map(its => {
    "{event.id},{event.region},{event.started_at},{event.served_kw},{its.stage},"
      + "{its.threshold_mhz},{its.min_bp},{its.max_bp},{cell(its.reached_at_ms)},"
      + "{cell(its.tripped_at_ms)},{its.shed_kw},{its.share_bp},{its.verdict},{its.flagged},"
      + "{event.scheme_from else ""},"
  }))

  rows + ["total,,,,,,,,,,{total(events).shed_kw},,,,,{filters}"]
}

fn cell(at_ms: Int?) -> Text {
  if at_ms is some(ms) { "{ms}" } else { "" }
}
