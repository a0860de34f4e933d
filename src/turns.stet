// Work that may hold a database connection for long waits its turn here, before it takes one. If
// writes waited at their region's lock, a queue for one region could hold every connection.
import error
import server/db { Tx }
import server/marks
import server/slots

// How many of each kind one copy of the server does at a time. Together they take 12 of its pool's
// 16 connections. The library keeps 2 for statements outside a transaction, which leaves 2 for the
// other routes' transactions.
// - There are more event writes than re-gradings, since each of another copy's re-gradings may keep
//   one of them waiting.
// - A report is built in memory, so their limit also bounds what they take together.
pub table Work | queue: Str     | max_at_once: Int {
  regrading    | "re-gradings"  | 4
  event_write  | "event writes" | 6
  report       | "reports"      | 2
}

// How long a write to a region may take, including its wait. Its route has to allow that.
pub const write_time_limit = 10m

// Runs `change` as one transaction, once it's first among the region's writes and there's room for
// another of its kind.
pub fn write<R: Owned>(region: Str, work: Work, change: marks.Change<Tx, R>) -> R {
  in_write_slot("region {region}", 1, () => {
    in_write_slot(work.queue, work.max_at_once, () => db.transaction(change))
  })
}

fn in_write_slot<R: Owned>(key: Str, slot_count: Int, run: fn() -> R fails error.Error) -> R {
  slots.run_when_free(key, () => slot_count, write_time_limit, run)
    else fail error.unavailable("a write waited too long for its turn")
}

// Runs `make` once there's room for another report.
pub fn report<R: Owned>(make: fn() -> R fails error.Error) -> R {
  slots.run_when_free(Work.report.queue, () => Work.report.max_at_once, 1m, make)
    else fail error.unavailable("too many reports are being made")
}
