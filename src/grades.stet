// Keeps each stored event's grades. They're stored so that a search can go by them.
import sql { Row }
import server/db { Tx }
import server/row
import ./access { LockedRegion, Reader }
import ./grading { Grade, Recording, StageNumber }
import ./recordings { max_samples }
import ./report { GradedEvent, Heading, Tally }
import ./schemes { Period, Scheme, SchemeKey }

data GradeRow is Row { event_id: Int, region: Text, scheme_from: SchemeKey, grade: Grade }

// ## Grading

// Recordings by their events' ids. A batch is graded without a pause, and a request or a
// transaction that goes on for seconds without one is ended. So it's no more work than the longest
// upload.
pub type Batch = Map<Int, Recording>
  where it.map((_, recording) => recording.trace.size).sum() <= max_samples

// Grades the recordings, and saves the grades.
pub fn add(edit tx: Tx, region: LockedRegion, scheme: Scheme, batch: Batch) {
  scheme_from = schemes.key(scheme.from)
  var rows = List<GradeRow>()
  for event_id, recording in batch {
    for grade in grading.grade_all(scheme.stages, recording) {
      rows.push(GradeRow { event_id, region: region.name, scheme_from, grade })
    }
  }

  _ = tx.insert_all(region.grades_to_change(), rows)
}

data EventSize is Row { id: Int, samples: Size }

// Replaces the grades of the region's events that start in the period.
pub fn regrade(edit tx: Tx, reader: Reader, region: LockedRegion, period: Period, scheme: Scheme) {
  // Each grade looks its event up by id. Postgres runs a join here in quadratic time, if the region
  // is newer than its statistics.
  tx.execute("""
    delete from {region.grades_to_change()}
    where (select started_at from {access.events(reader)} where event.id = grade.event_id)
      <@ tstzrange({period.start}, {period.end})
    """)
  events = tx.all<EventSize>("""
    select id, cardinality(trace_at_ms) as samples from {access.events(reader)}
    where region = {region.name} and started_at <@ tstzrange({period.start}, {period.end})
    order by id
    """)
  for batch in in_batches(events, max_samples) {
    loaded = recordings.load(edit tx, reader, batch.map(event => event.id))

    // allow(slow-guard): it only adds up a size for each event.
    add(edit tx, region, scheme, loaded)
  }
}

// Short traces may still have many trips and grades.
const max_batch_events = 16

// Splits the events into runs, each with a single event or at most `sample_limit` samples.
fn in_batches(events: [EventSize], sample_limit: Size) -> List<List<EventSize>> {
  var batches = List<List<EventSize>>()
  for event in events {
    if edit batches.last() is some(batch)
        and batch.size < max_batch_events
        and batch.sum(its => Int(its.samples)) + event.samples <= sample_limit {
      batch.push(event)
    } else {
      batches.push([event])
    }
  }

  batches
}

// ## What a re-grading changed

// The totals and the counts are of the whole region.
pub data Effect {
  total_before: Tally,
  total_after: Tally,
  failures_removed: Int,
  failures_added: Int,
}

pub fn regrade_and_count(
  edit tx: Tx,
  reader: Reader,
  region: LockedRegion,
  period: Period,
  scheme: Scheme,
) -> Effect {
  claim if succeeds { regrade returned _ }

  total_before = total(edit tx, reader, region)
  failed_before = failures(edit tx, reader, region, period)
  regrade(edit tx, reader, region, period, scheme)
  failed_after = failures(edit tx, reader, region, period)
  Effect {
    total_before,
    total_after: total(edit tx, reader, region),
    failures_removed: count_only_in(failed_before, failed_after),
    failures_added: count_only_in(failed_after, failed_before),
  }
}

// Returns the total of a report on the whole region, which may be too long to make.
fn total(edit tx: Tx, reader: Reader, region: LockedRegion) -> Tally {
  row.required(tx.one<Tally>("""
    select
      count(*) filter (where verdict = 'passed') as passed,
      count(*) filter (where verdict = 'failed') as failed,
      count(*) filter (where verdict = 'not_required') as not_required,
      count(*) filter (where flagged) as flagged,
      coalesce(sum(shed_kw), 0)::bigint as shed_kw
    from {access.grades(reader)} where region = {region.name}
    """))
}

// The numbers of the stages that failed, by their events' ids.
type Failures = Map<Int, List<StageNumber>>

data FailedStages is Row { event_id: Int, stages: List<StageNumber> }

// Returns the failures in the region's events that start in the period.
fn failures(edit tx: Tx, reader: Reader, region: LockedRegion, period: Period) -> Failures {
  // It avoids a join, as regrade does.
  rows = tx.all<FailedStages>("""
    select event_id, array_agg(stage) as stages from {access.grades(reader)}
    where region = {region.name} and verdict = 'failed' group by event_id
    having (select started_at from {access.events(reader)} where event.id = grade.event_id)
      <@ tstzrange({period.start}, {period.end})
    """)
  Map.of(rows, found => (found.event_id, found.stages))
}

// Counts the failures that are in `these` and not in `others`.
fn count_only_in(these: Failures, others: Failures) -> Int {
  counts = these.map((event_id, stages) => {
    shared = others.get(event_id) else return stages.size
    stages.count(stage => not shared.has(stage))
  })

  counts.sum()
}

// ## Reading

// Returns each of the events with its grades, in the same order.
pub fn load(edit tx: Tx, reader: Reader, headings: [Heading]) -> List<GradedEvent> {
  ids = headings.map(heading => heading.id)
  rows = tx.all<GradeRow>(
    "select * from {access.grades(reader)} where event_id = any({ids}) order by event_id, stage"
  )

  // The database holds all of an event's grades to one scheme.
  var by_event = Map<Int, (SchemeKey, List<Grade>)>()
  for its in rows {
    by_event.get_or_insert(its.event_id, (its.scheme_from, [])).1.push(its.grade)
  }

  headings.map(heading => {
    (scheme, stages) = by_event.swap_remove(heading.id) else panic("every scheme has a stage")
    GradedEvent(heading, scheme.from, stages)
  })
}
