// A plain model of the service, for main.tests. It keeps just what was sent, and grades it afresh
// for each report, from the spec's words and with none of the server's code. The ranges are small,
// so that ties and the ends of bands come up often.
import json { Json }

// ## What is sent

pub type Place = north | south
pub type StageIndex = Int where 0 <= it <= 2  // one less than the stage's number

type Day = Int where 1 <= it <= 3
type Tick = Int where 0 <= it <= 3
type Level = Int where 48_999 <= it <= 49_002
type Quarters = Int where 0 <= it <= 2
type Load = Int where 0 <= it <= 3
type Served = Int where 6 <= it <= 8

pub data Stage { threshold_mhz: Level, low: Quarters, width: Quarters }
pub type Stages = [Stage?; 3]

pub fn Stage.min_bp(self) -> Int { @low * 2_500 }
pub fn Stage.max_bp(self) -> Int { (@low + @width) * 2_500 }

pub data Trip { at_ms: Tick, shed_kw: Load }

pub data Event {
  place: Place,
  day: Day,
  ends_day: Bool,  // It starts in the day's last microsecond, and otherwise in its first.
  served_kw: Served,
  frequencies: [Level; 3],  // one for each millisecond
  trips: [Trip?; 3],        // one for each stage
}

pub fn Event.started_at(self) -> Text {
  "2027-01-0{@day}T" + if @ends_day { "23:59:59.999999Z" } else { "00:00:00.000Z" }
}

type Few<T> = List<T> where it.size <= 3

pub data Search {
  places: Few<Place> = [],
  first: Day? = none,
  last: Day? = none,
  failed_stages: Few<StageIndex> = [],
  failed: Bool? = none,
  flagged: Bool? = none,
}

pub fn Search.query(self) -> Text {
  var terms = @places.map(place => "region={place.name}")
  if @first is some(day) { terms.push("from=2027-01-0{day}") }
  if @last is some(day) { terms.push("to=2027-01-0{day}") }
  for at in @failed_stages { terms.push("failed_stage={at + 1}") }
  if @failed is some(wanted) { terms.push("failed={wanted}") }
  if @flagged is some(wanted) { terms.push("flagged={wanted}") }
  terms.join("&")
}

pub fn Search.is_backward(self) -> Bool { (@first else 1) > (@last else 3) }

// Returns a search for each of this one's filters alone. Together they often find nothing.
pub fn Search.parts(self) -> List<Search> {
  parts: List<Search> = [
    Search { places: @places },
    Search { first: @first, last: @last },
    Search { failed_stages: @failed_stages },
    Search { failed: @failed },
    Search { flagged: @flagged },
  ]
  parts.filter(part => part != Search {} and part != self)
}

// ## What is stored

pub data Model { stages: [Stages; 2], events: List<(Int, Event)> = [] }

pub fn Model.status_of_stages(self, place: Place, stages: Stages) -> Int {
  if stages.all(stage => stage is none) { return 400 }
  drops_trip = @events.any(((_, event)) => event.place == place and not fits(event, stages))
  if drops_trip { 409 } else { 200 }
}

pub fn Model.status_of_upload(self, event: Event) -> Int {
  if not fits(event, @stages[Int(event.place)]) { return 400 }
  if event.trips.sum(trip => Int(trip?.shed_kw else 0)) > event.served_kw { return 400 }
  is_repeat = @events.any(
    ((_, stored)) => stored.place == event.place and stored.started_at() == event.started_at()
  )
  if is_repeat { 409 } else { 201 }
}

// Whether any region that the search covers has the stage.
pub fn Model.has_stage(self, search: Search, at: StageIndex) -> Bool {
  Place.all.any(place => {
    (search.places.is_empty() or search.places.has(place)) and @stages[Int(place)][at] is not none
  })
}

fn fits(event: Event, stages: Stages) -> Bool {
  [0, 1, 2].all(at => event.trips[at] is none or stages[at] is not none)
}

// ## What is shown

data Grade {
  stage: Int,
  threshold_mhz: Int,
  min_bp: Int,
  max_bp: Int,
  reached_at_ms: Int?,
  tripped_at_ms: Int?,
  shed_kw: Int,
  share_bp: Int,
  verdict: Text,
  flagged: Bool,
}

Grade is Json { writes_null = true }

pub data Graded {
  id: Int,
  region: Text,
  started_at: Text,
  served_kw: Int,
  scheme_from: Text? = none,
  total_shed_kw: Int,
  stages: List<Grade>,
}

pub Graded is Json { writes_null = true }

fn grade(event: Event, at: Int, stage: Stage) -> Grade {
  trip = event.trips[at]
  shed_kw = trip?.shed_kw else 0
  reached_at_ms = event.frequencies.find_where(mhz => mhz <= stage.threshold_mhz)

  // These loads are small enough for floats to compare them exactly.
  share = 10_000.0 * F64(shed_kw) / F64(event.served_kw)
  rounded = if share > F64(stage.max_bp()) { share.ceil() } else { share.floor() }
  verdict = if trip is none {
    if reached_at_ms is none { "not_required" } else { "failed" }
  } else {
    if F64(stage.min_bp()) <= share <= F64(stage.max_bp()) { "passed" } else { "failed" }
  }

  Grade {
    stage: at + 1,
    threshold_mhz: stage.threshold_mhz,
    min_bp: stage.min_bp(),
    max_bp: stage.max_bp(),
    reached_at_ms,
    tripped_at_ms: trip?.at_ms,
    shed_kw,
    share_bp: rounded.to_int() else panic("a share is finite"),
    verdict,
    flagged: trip is some(its)
      and event.frequencies.first_items(its.at_ms + 1).all(mhz => mhz > stage.threshold_mhz),
  }
}

fn Search.finds(self, event: Event, grades: [Grade]) -> Bool {
  failed = grades.filter(its => its.verdict == "failed").map(its => its.stage - 1)
  is_flagged = grades.any(its => its.flagged)
  (@places.is_empty() or @places.has(event.place))
    and (@first else 1) <= event.day <= (@last else 3)
    and (@failed_stages.is_empty() or @failed_stages.any(at => failed.has(at)))
    and (@failed is none or @failed == some(not failed.is_empty()))
    and (@flagged is none or @flagged == some(is_flagged))
}

// Returns the events that the search should find, oldest first.
pub fn Model.find(self, search: Search) -> List<Graded> {
  var found = List<Graded>()
  for (id, event) in @events {
    var grades = List<Grade>()
    for at, stage in @stages[Int(event.place)] {
      if stage is some(settings) { grades.push(grade(event, at, settings)) }
    }

    if not search.finds(event, grades) { continue }
    found.push(Graded {
      id,
      region: event.place.name,
      started_at: event.started_at(),
      served_kw: event.served_kw,
      total_shed_kw: event.trips.sum(trip => Int(trip?.shed_kw else 0)),
      stages: grades,
    })
  }

  found.sorted_by(event => (event.started_at[..], event.id))
}

pub data Tally is Json { passed: Int, failed: Int, not_required: Int, flagged: Int, shed_kw: Int }
pub data Summary is Json { region: Text, stage: Int, total: Tally }

fn tally(grades: [Grade]) -> Tally {
  Tally {
    passed: grades.count(its => its.verdict == "passed"),
    failed: grades.count(its => its.verdict == "failed"),
    not_required: grades.count(its => its.verdict == "not_required"),
    flagged: grades.count(its => its.flagged),
    shed_kw: grades.sum(its => its.shed_kw),
  }
}

pub fn total(events: [Graded]) -> Tally { tally(events.flat_map(event => event.stages)) }

pub fn summaries(events: [Graded]) -> List<Summary> {
  var found = List<Summary>()
  for place in Place.all {
    local = events.filter(event => event.region == place.name).flat_map(event => event.stages)
    for stage in 1..=3 {
      own = local.filter(its => its.stage == stage)
      if not own.is_empty() {
        found.push(Summary { region: place.name, stage, total: tally(own) })
      }
    }
  }

  found
}

// Returns the spreadsheet's rows below its header, each with its cells joined by commas.
pub fn sheet_rows(events: [Graded], filters: Str) -> List<Text> {
  rows = events.flat_map(event => event.stages.map(its => {
    "{event.id},{event.region},{event.started_at},{event.served_kw},{its.stage},"
      + "{its.threshold_mhz},{its.min_bp},{its.max_bp},{cell(its.reached_at_ms)},"
      + "{cell(its.tripped_at_ms)},{its.shed_kw},{its.share_bp},{its.verdict},{its.flagged},"
      + "{event.scheme_from else ""},"
  }))

  rows + ["total,,,,,,,,,,{total(events).shed_kw},,,,,{filters}"]
}

fn cell(at_ms: Int?) -> Text {
  if at_ms is some(ms) { "{ms}" } else { "" }
}
