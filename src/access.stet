// Who is calling, and which rows they may reach. A statement takes each table from one of these
// functions, so a handler can't write to a table without the caller that the function asks for.

import error
import json { Json }
import keys
import sql { Row }
import server/auth
import server/db { Tx }
import server/http { SignedIn }
import server/marks
import server/row
import server/tables
import server/verbs
import ./turns

// ## Callers

// In order of rank, since the library knows a role by its number. Each may do all that those before
// it may.
pub type Role = auditor | engineer | admin
pub Role is Json
pub Role is Row

// An account, and the token that its request came with. The first admin's has no stored hash.
pub type Bearer { pub readonly account_id: Int, token_hash: [u8; 32]? }

pub type Reader = SignedIn<Bearer>
pub type Engineer = verbs.HasRole<Bearer, 1>
pub type Admin = verbs.HasRole<Bearer, 2>

expect Int(Role.engineer) == 1 and Int(Role.admin) == 2

// A migration adds this account.
pub const first_admin_id = 1

data TokenOwner is Row { id: Int, role: Role }

// The first admin's token is a setting. Every other is stored, as its hash.
pub fn sign_in(request: http.SignInRequest, admin_token: keys.Key) -> auth.SignIn<Bearer> {
  proof = auth.verify_key("ADMIN_TOKEN", request.bearer(), admin_token) catch e {
    return auth.key_unavailable(e)
  }

  if proof is not none {
    first_admin = Bearer { account_id: first_admin_id, token_hash: none }
    return auth.by_proof_lookup_with_id(
      proof,
      _ => :found(first_admin, Int(Role.admin)),
      account_of,
    )
  }

  auth.by_hash_with_id(request.bearer(), find_bearer, account_of)
}

fn find_bearer(take hash: [u8; 32]) -> auth.LookupResult<Bearer> {
  owner = Accounts.whole().find_by_token<TokenOwner>("token_hash", hash) else return :unknown
  :found(Bearer { account_id: owner.id, token_hash: hash }, Int(owner.role))
}

fn account_of(bearer: Bearer) -> Text { "{bearer.account_id}" }

// An admin whose token still works, and can't be ended by anyone else until this transaction is
// done. Signing in isn't enough to change who has access, since a token can end after that.
pub check CurrentAdmin {}

pub CurrentAdmin is verbs.Caller<Bearer> {
  role = Int(Role.admin)
  checks = ["current token"]

  fn admit(take by: Reader, _given: (), edit tx: Tx) -> CurrentAdmin {
    // Changes of access take turns by locking the first admin's row, which is always there.
    _ = row.required(
      tx.one<Int>("select id from {Accounts.rows()} where id = {first_admin_id} for update")
    )

    hash = by.id.token_hash else return CurrentAdmin {}
    if tx.one<Int>(owner_of(hash)) is none { fail token_ended() }
    CurrentAdmin {}
  }
}

fn owner_of(hash: [u8; 32]) -> sql.Statement<Int> {
  "select id from {Accounts.rows()} where token_hash = {hash}"
}

fn token_ended() -> error.Error { error.new(401, "sign in to do this") }

// The library signs a request in again if it has waited for over 3 s, and gives 503 if its token
// has ended. This makes that a 401 for the accounts' routes, as it is after a shorter wait.
pub data RefusingEndedTokens {}

pub RefusingEndedTokens is http.Order<Bearer> {
  fn answer(
    self,
    edit arrived: http.Arrived<Bearer>,
    steps: http.OrderSteps<Bearer>,
  ) -> http.Response {
    arrived.require_path()
    route = arrived.require_route()
    if not arrived.pattern(route).starts_with("/accounts") { return arrived.run(steps, route) }

    bearer = arrived.caller()
    arrived.run(steps, route) catch e {
      if e.cause is :not_started
          and bearer?.token_hash is some(hash)
          and db.one<Int>(owner_of(hash)) is none {
        fail token_ended()
      }

      fail e
    }
  }
}

// ## Tables

pub type Accounts {}
Accounts is tables.Shared { name = "account" }

pub type Regions {}
Regions is tables.Shared { name = "region" }

pub type Stages {}
Stages is tables.Shared { name = "stage" }

pub type Events {}
Events is tables.Shared { name = "event" }

pub type Trips {}
Trips is tables.Shared { name = "trip" }

pub type Grades {}
Grades is tables.Shared { name = "grade" }

pub type Changes {}
Changes is tables.Shared { name = "scheme_change" }

pub type WithdrawnEvents {}
WithdrawnEvents is tables.Shared { name = "withdrawn_event" }

pub type Withdrawals {}
Withdrawals is tables.Shared { name = "withdrawal" }

pub fn accounts(_: Admin) -> sql.Rows<Accounts> { Accounts.rows().read_only() }

pub fn accounts_to_change(_: CurrentAdmin) -> sql.Writable<Accounts, sql.Everyone> {
  Accounts.rows()
}

pub fn regions(_: Reader) -> sql.Rows<Regions> { Regions.rows().read_only() }

pub fn stages(_: Reader) -> sql.Rows<Stages> { Stages.rows().read_only() }

pub fn events(_: Reader) -> sql.Rows<Events> { Events.rows().read_only() }

pub fn trips(_: Reader) -> sql.Rows<Trips> { Trips.rows().read_only() }

pub fn grades(_: Reader) -> sql.Rows<Grades> { Grades.rows().read_only() }

pub fn changes(_: Reader) -> sql.Rows<Changes> { Changes.rows().read_only() }

pub fn withdrawn_events(_: Admin) -> sql.Rows<WithdrawnEvents> {
  WithdrawnEvents.rows().read_only()
}

pub fn withdrawals(_: Reader) -> sql.Rows<Withdrawals> { Withdrawals.rows().read_only() }

// ## Changing a region

// Transactions run at read committed, so every write to a region's rows first locks the region.
// They then take turns, and each sees all that the last one saved.
pub check LockedRegion { pub name: Text }

type RegionChange<R> = pure fn(edit Tx, LockedRegion) -> R fails error.Error allowing marks.InTx

// Runs `change` as one transaction, to add or remove one of the region's events.
pub fn change_events<R: Owned>(name: Str, change: RegionChange<R>) -> R {
  turns.write(name, :event_write, tx => {
    region = lock_region(edit tx, name)
      else fail error.bad_request("there's no such region", code: "unknown_region")
    change(edit tx, region)
  })
}

// Runs `change` as one transaction, which may be long. It adds the region if that's new.
pub fn change_stages<R: Owned>(_: Admin, name: Str, change: RegionChange<R>) -> R {
  turns.write(name, :regrading, tx => {
    tx.execute("insert into {Regions.rows()} (name) values ({name}) on conflict do nothing")
    region = lock_region(edit tx, name) else panic("a region is never deleted")
    change(edit tx, region)
  })
}

fn lock_region(edit tx: Tx, name: Str) -> LockedRegion? {
  found = tx.one<Text>("select name from {Regions.rows()} where name = {name} for update")
  LockedRegion { name: try found }
}

pub fn LockedRegion.stages_to_change(self, _: Admin) -> sql.Writable<Stages, sql.Everyone> {
  Stages.rows().where("region = {@name}")
}

pub fn LockedRegion.changes_to_add(self, _: Admin) -> sql.Writable<Changes, sql.Everyone> {
  Changes.rows().where("region = {@name}")
}

pub fn LockedRegion.withdrawals_to_add(self, _: Admin) -> sql.Writable<Withdrawals, sql.Everyone> {
  Withdrawals.rows().where("region = {@name}")
}

pub fn LockedRegion.events_to_add(self, _: Engineer) -> sql.Writable<Events, sql.Everyone> {
  Events.rows().where("region = {@name}")
}

pub fn LockedRegion.events_to_move(self, _: Admin) -> sql.Writable<Events, sql.Everyone> {
  Events.rows().where("region = {@name}")
}

pub fn LockedRegion.withdrawn_to_move(
  self,
  _: Admin,
) -> sql.Writable<WithdrawnEvents, sql.Everyone> {
  WithdrawnEvents.rows().where("region = {@name}")
}

pub fn LockedRegion.trips_to_add(self, _: Engineer) -> sql.Writable<Trips, sql.Everyone> {
  Trips.rows().where("region = {@name}")
}

pub fn LockedRegion.trips_to_put_back(self, _: Admin) -> sql.Writable<Trips, sql.Everyone> {
  Trips.rows().where("region = {@name}")
}

pub fn LockedRegion.grades_to_change(self) -> sql.Writable<Grades, sql.Everyone> {
  Grades.rows().where("region = {@name}")
}
