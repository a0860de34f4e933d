// Which rows each caller may reach. A statement takes each table from one of these functions, so a
// handler can't write to a table without the caller that the function asks for.
//
// Signing in and refusing ended tokens are parts of this module, because they read accounts before
// there's a caller to ask for. Their unchecked reads stay private that way.
part access/sign_in, access/ended_tokens

import error
import json { Json }
import keys
import sql { Row }
import server/auth
import server/db { Tx }
import server/http { SignedIn }
import server/marks
import server/row
import server/tables
import server/verbs
import ./turns

// ## Tables

pub type Accounts {}
Accounts is tables.Shared { name = "account" }

pub type Regions {}
Regions is tables.Shared { name = "region" }

pub type Stages {}
Stages is tables.Shared { name = "stage" }

pub type Events {}
Events is tables.Shared { name = "event" }

pub type Trips {}
Trips is tables.Shared { name = "trip" }

pub type Grades {}
Grades is tables.Shared { name = "grade" }

pub type Changes {}
Changes is tables.Shared { name = "scheme_change" }

pub type WithdrawnEvents {}
WithdrawnEvents is tables.Shared { name = "withdrawn_event" }

pub type Withdrawals {}
Withdrawals is tables.Shared { name = "withdrawal" }

pub fn accounts(_: Admin) -> sql.Rows<Accounts> { Accounts.rows().read_only() }

// The one row of the admin who is calling, whose name goes in a record or an entry.
pub fn own_account(admin: Admin) -> sql.Rows<Accounts> {
  accounts(admin).where("id = {admin.caller.id.account_id}")
}

pub fn accounts_to_change(_: CurrentAdmin) -> sql.Writable<Accounts, sql.Everyone> {
  Accounts.rows()
}

pub fn regions(_: Reader) -> sql.Rows<Regions> { Regions.rows().read_only() }

pub fn stages(_: Reader) -> sql.Rows<Stages> { Stages.rows().read_only() }

pub fn events(_: Reader) -> sql.Rows<Events> { Events.rows().read_only() }

pub fn trips(_: Reader) -> sql.Rows<Trips> { Trips.rows().read_only() }

pub fn grades(_: Reader) -> sql.Rows<Grades> { Grades.rows().read_only() }

pub fn changes(_: Reader) -> sql.Rows<Changes> { Changes.rows().read_only() }

pub fn withdrawn_events(_: Admin) -> sql.Rows<WithdrawnEvents> {
  WithdrawnEvents.rows().read_only()
}

pub fn withdrawals(_: Reader) -> sql.Rows<Withdrawals> { Withdrawals.rows().read_only() }

// ## Changing a region

// Transactions run at read committed, so every write to a region's rows first locks the region.
// They then take turns, and each sees all that the last one saved.
pub check LockedRegion { pub name: Text }

type RegionChange<R> = pure fn(edit Tx, LockedRegion) -> R fails error.Error allowing marks.InTx

// Runs `change` as one transaction, to add or remove one of the region's events.
pub fn change_events<R: Owned>(name: Str, change: RegionChange<R>) -> R {
  turns.write(name, :event_write, tx => {
    region = lock_region(edit tx, name)
      else fail error.bad_request("there's no such region", code: "unknown_region")
    change(edit tx, region)
  })
}

// Runs `change` as one transaction, which may be long. It adds the region if that's new.
pub fn change_stages<R: Owned>(_: Admin, name: Str, change: RegionChange<R>) -> R {
  turns.write(name, :regrading, tx => {
    tx.execute("insert into {Regions.rows()} (name) values ({name}) on conflict do nothing")
    region = lock_region(edit tx, name) else panic("a region is never deleted")
    change(edit tx, region)
  })
}

fn lock_region(edit tx: Tx, name: Str) -> LockedRegion? {
  found = tx.one<Text>("select name from {Regions.rows()} where name = {name} for update")
  LockedRegion { name: try found }
}

pub fn LockedRegion.stages_to_change(self, _: Admin) -> sql.Writable<Stages, sql.Everyone> {
  Stages.rows().where("region = {@name}")
}

pub fn LockedRegion.changes_to_add(self, _: Admin) -> sql.Writable<Changes, sql.Everyone> {
  Changes.rows().where("region = {@name}")
}

pub fn LockedRegion.withdrawals_to_add(self, _: Admin) -> sql.Writable<Withdrawals, sql.Everyone> {
  Withdrawals.rows().where("region = {@name}")
}

pub fn LockedRegion.events_to_add(self, _: Engineer) -> sql.Writable<Events, sql.Everyone> {
  Events.rows().where("region = {@name}")
}

pub fn LockedRegion.events_to_move(self, _: Admin) -> sql.Writable<Events, sql.Everyone> {
  Events.rows().where("region = {@name}")
}

pub fn LockedRegion.withdrawn_to_move(
  self,
  _: Admin,
) -> sql.Writable<WithdrawnEvents, sql.Everyone> {
  WithdrawnEvents.rows().where("region = {@name}")
}

pub fn LockedRegion.trips_to_add(self, _: Engineer) -> sql.Writable<Trips, sql.Everyone> {
  Trips.rows().where("region = {@name}")
}

pub fn LockedRegion.trips_to_put_back(self, _: Admin) -> sql.Writable<Trips, sql.Everyone> {
  Trips.rows().where("region = {@name}")
}

pub fn LockedRegion.grades_to_change(self) -> sql.Writable<Grades, sql.Everyone> {
  Grades.rows().where("region = {@name}")
}
