// Keeps each stored event's grades. They're stored so that a search can go by them.
import sql { Row }
import server/db { Tx }
import ./access { LockedRegion, Reader }
import ./grading { Grade, Recording, Stage }
import ./recordings { max_samples }
import ./report { GradedEvent, Heading }

data GradeRow is Row { event_id: Int, region: Text, grade: Grade }

// Recordings by their events' ids. A batch is graded without a pause, and a request or a
// transaction that goes on for seconds without one is ended. So it's no more work than the longest
// upload.
pub type Batch = Map<Int, Recording>
  where it.map((_, recording) => recording.trace.size).sum() <= max_samples

// Grades the recordings, and saves the grades.
pub fn add(edit tx: Tx, region: LockedRegion, stages: [Stage], recorded: Batch) {
  var rows = List<GradeRow>()
  for event_id, recording in recorded {
    for grade in grading.grade_all(stages, recording) {
      rows.push(GradeRow { event_id, region: region.name, grade })
    }
  }

  _ = tx.insert_all(region.grades_to_change(), rows)
}

// A region's traces may not fit in memory together.
const events_per_batch = 16

// Replaces the grades of all of the region's events.
pub fn regrade(edit tx: Tx, reader: Reader, region: LockedRegion, stages: [Stage]) {
  tx.execute("delete from {region.grades_to_change()}")
  ids = tx.all<Int>("select id from {access.events(reader)} where region = {region.name}")
  for batch in ids.chunks(events_per_batch) {
    recorded = recordings.load(edit tx, reader, batch)
    add(edit tx, region, stages, recorded)
  }
}

// Returns each of the events with its grades, in the same order.
pub fn load(edit tx: Tx, reader: Reader, headings: [Heading]) -> List<GradedEvent> {
  ids = headings.map(heading => heading.id)
  rows = tx.all<GradeRow>(
    "select * from {access.grades(reader)} where event_id = any({ids}) order by event_id, stage"
  )

  var by_event = Map<Int, List<Grade>>()
  for row in rows { by_event.get_or_insert(row.event_id, []).push(row.grade) }

  headings.map(heading => {
    stages = by_event.swap_remove(heading.id) else panic("every region has a stage to grade")
    GradedEvent(heading, stages)
  })
}
