// The record of each change to a region's schemes. The database lets rows be added, and no more.
import format
import json { AsText, Json }
import sql { Row }
import time { Date }
import server/db { Page, Tx }
import server/owned
import ./access { Admin, LockedRegion, Reader }
import ./grades { Effect }
import ./grading { Stage }
import ./reasons { Reason }
import ./report { Tally }

// The stages are none where the scheme didn't exist. The totals and counts are of the whole
// region, and the counts are none only in a record that an older build wrote.
pub data Change {
  from: Date?,
  reason: Reason?,
  before: AsText<List<Stage>>?,
  after: AsText<List<Stage>>?,
  total_before: AsText<Tally>,
  total_after: AsText<Tally>,
  failures_removed: Int?,
  failures_added: Int?,
}

pub Change is Json { writes_null = true }
pub Change is Row { from as "scheme_from" }

pub fn Change.new(
  from: Date?,
  reason: Reason?,
  before: List<Stage>?,
  after: List<Stage>?,
  effect: Effect,
) -> Change {
  Change {
    from,
    reason,
    before: before.map(stages => AsText(stages)),
    after: after.map(stages => AsText(stages)),
    total_before: AsText(effect.total_before),
    total_after: AsText(effect.total_after),
    failures_removed: effect.failures_removed,
    failures_added: effect.failures_added,
  }
}

// The region is locked, so its records' ids and times are in the order that they took effect.
// now() wouldn't be, since it's from before the wait for the lock.
pub fn add_record(edit tx: Tx, admin: Admin, region: LockedRegion, change: Change) {
  tx.execute("""
    insert into {region.changes_to_add(admin)}
      (region, at, by, scheme_from, reason, before, after, total_before, total_after,
        failures_removed, failures_added)
    values (
      {region.name}, clock_timestamp(),
      (select name from {access.own_account(admin)}),
      {change.from}, {change.reason}, {change.before}, {change.after},
      {change.total_before}, {change.total_after},
      {change.failures_removed}, {change.failures_added})
    """)
}

data ChangeRow is Row { id: Int, at: Moment, by: Text, change: Change }
pub data Record { at: Moment, by: Text, change: format.Flat<Change> }
pub Record is Json

// Returns a page of the region's records, oldest first.
pub fn page(reader: Reader, name: Str, paging: owned.Wanted<100>) -> Page<Record> {
  found = db.page<ChangeRow>(access.changes(reader).where("region = {name}"), "id", paging.page())
  items = found.items.map(row => Record { at: row.at, by: row.by, change: format.Flat(row.change) })
  Page { items, next: found.next }
}
