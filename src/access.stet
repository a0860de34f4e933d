// Who is calling, and which rows they may reach. A statement takes each table from one of these
// functions, so a handler can't write to a table without the caller that the function asks for.

import json { Json }
import keys
import sql { Row }
import server/auth
import server/db { Tx }
import server/http { SignedIn }
import server/tables
import server/verbs

// ## Callers

// In order of rank, since the library knows a role by its number. Each may do all that those before
// it may.
pub type Role = auditor | engineer | admin
pub Role is Json
pub Role is Row

pub type Reader = SignedIn<Text>
pub type Engineer = verbs.HasRole<Text, 1>
pub type Admin = verbs.HasRole<Text, 2>

expect Int(Role.engineer) == 1 and Int(Role.admin) == 2

// A migration adds this account.
pub const first_admin_id = 1

data TokenOwner is Row { id: Int, role: Role }

// The first admin's token is a setting. Every other is stored, as its hash.
pub fn sign_in(request: http.SignInRequest, admin_token: keys.Key) -> auth.SignIn<Text> {
  proof = auth.verify_key("ADMIN_TOKEN", request.bearer(), admin_token) catch e {
    return auth.key_unavailable(e)
  }

  if proof is not none {
    return auth.by_proof_lookup(proof, _ => :found("{first_admin_id}", Int(Role.admin)))
  }

  auth.by_hash(request.bearer(), hash => {
    owner = Accounts.whole().find_by_token<TokenOwner>("token_hash", hash) else return :unknown
    :found("{owner.id}", Int(owner.role))
  })
}

// ## Tables

pub type Accounts {}
Accounts is tables.Shared { name = "account" }

pub type Regions {}
Regions is tables.Shared { name = "region" }

pub type Stages {}
Stages is tables.Shared { name = "stage" }

pub type Events {}
Events is tables.Shared { name = "event" }

pub type Trips {}
Trips is tables.Shared { name = "trip" }

pub type Grades {}
Grades is tables.Shared { name = "grade" }

pub fn accounts(_: Admin) -> sql.Writable<Accounts, sql.Everyone> { Accounts.rows() }

pub fn regions(_: Reader) -> sql.Rows<Regions> { Regions.rows().read_only() }

pub fn stages(_: Reader) -> sql.Rows<Stages> { Stages.rows().read_only() }

pub fn events(_: Reader) -> sql.Rows<Events> { Events.rows().read_only() }

pub fn trips(_: Reader) -> sql.Rows<Trips> { Trips.rows().read_only() }

pub fn grades(_: Reader) -> sql.Rows<Grades> { Grades.rows().read_only() }

// ## Changing a region

// Transactions run at read committed, so every write to a region's rows first locks the region.
// They then take turns, and each sees all that the last one saved.
pub check LockedRegion { pub name: Text }

pub fn lock_region(edit tx: Tx, name: Str) -> LockedRegion? {
  found = tx.one<Text>("select name from {Regions.rows()} where name = {name} for update")
  LockedRegion { name: try found }
}

pub fn add_or_lock_region(_: Admin, edit tx: Tx, name: Str) -> LockedRegion {
  tx.execute("insert into {Regions.rows()} (name) values ({name}) on conflict do nothing")
  lock_region(edit tx, name) else panic("a region is never deleted")
}

pub fn LockedRegion.stages_to_change(self, _: Admin) -> sql.Writable<Stages, sql.Everyone> {
  Stages.rows().where("region = {@name}")
}

pub fn LockedRegion.events_to_add(self, _: Engineer) -> sql.Writable<Events, sql.Everyone> {
  Events.rows().where("region = {@name}")
}

pub fn LockedRegion.events_to_delete(self, _: Admin) -> sql.Writable<Events, sql.Everyone> {
  Events.rows().where("region = {@name}")
}

pub fn LockedRegion.trips_to_add(self, _: Engineer) -> sql.Writable<Trips, sql.Everyone> {
  Trips.rows().where("region = {@name}")
}

pub fn LockedRegion.grades_to_change(self) -> sql.Writable<Grades, sql.Everyone> {
  Grades.rows().where("region = {@name}")
}
