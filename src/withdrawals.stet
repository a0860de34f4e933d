// An entry for each withdrawal and restoring of an event. The database lets rows be added, and no
// more.
import json { AsText, Json, RawJson }
import sql { Row }
import server/db { Page, Tx }
import server/owned
import ./access { Admin, LockedRegion, Reader }
import ./reasons { Reason }
import ./report { GradedEvent }

pub type Action = withdrawn | restored
pub Action is Json
pub Action is Row

// The region is locked, so its entries' ids and times are in the order that they happened.
pub fn add_entry(
  edit tx: Tx,
  admin: Admin,
  region: LockedRegion,
  action: Action,
  reason: Reason?,
  event: GradedEvent,
) {
  tx.execute("""
    insert into {region.withdrawals_to_add(admin)} (region, event_id, action, at, by, reason, event)
    values (
      {region.name}, {event.id}, {action}, clock_timestamp(),
      (select name from {access.own_account(admin)}),
      {reason}, {json.encode(event)})
    """)
}

// The event is passed on unread, so an entry stays the same if a later build shows events
// otherwise.
pub data Entry is Row {
  action: Action,
  at: Moment,
  by: Text,
  reason: Reason?,
  event: AsText<RawJson>,
}

pub Entry is Json { writes_null = true }

data EntryRow is Row { id: Int, entry: Entry }

// Returns a page of the region's entries, oldest first.
pub fn page(reader: Reader, name: Str, paging: owned.Wanted<100>) -> Page<Entry> {
  rows = access.withdrawals(reader).where("region = {name}")
  found = db.page<EntryRow>(rows, "id", paging.page())
  Page { items: found.items.map(row => row.entry), next: found.next }
}
