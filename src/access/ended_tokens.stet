// A token can be revoked or replaced after its request was signed in. That request mustn't then
// change who has access, and gets 401 from one of two places:
// - CurrentAdmin, once the request has started. A handler can't write to accounts without one.
// - RefusingEndedTokens, if the library refused to start it. That can't see a handler's types, so
//   it goes by the route's path.
// So a route that changes access has to be under /accounts. package.stet lets only accounts.stet
// write to accounts, and a claim there holds all of its routes to that path.
part of access

// An admin whose token still works, and can't be ended by anyone else until this transaction is
// done. Signing in isn't enough to change who has access, since a token can end after that.
pub check CurrentAdmin {}

pub CurrentAdmin is verbs.Caller<Bearer> {
  role = Int(Role.admin)
  checks = ["current token"]

  fn admit(take by: Reader, _given: (), edit tx: Tx) -> CurrentAdmin {
    // Changes of access take turns by locking the first admin's row, which is always there.
    _ = row.required(
      tx.one<Int>("select id from {Accounts.rows()} where id = {first_admin_id} for update")
    )

    hash = by.id.token_hash else return CurrentAdmin {}
    if tx.one<Int>(owner_of(hash)) is none { fail token_ended() }
    CurrentAdmin {}
  }
}

fn owner_of(hash: [u8; 32]) -> sql.Statement<Int> {
  "select id from {Accounts.rows()} where token_hash = {hash}"
}

fn token_ended() -> error.Error { error.new(401, "sign in to do this") }

pub const accounts_path: Str = "/accounts"

// The library signs a request in again if it has waited for over 3 s, and gives 503 if its token
// has ended. This makes that a 401 for the accounts' routes, as it is after a shorter wait.
pub data RefusingEndedTokens {}

pub RefusingEndedTokens is http.Order<Bearer> {
  fn answer(
    self,
    edit arrived: http.Arrived<Bearer>,
    steps: http.OrderSteps<Bearer>,
  ) -> http.Response {
    arrived.require_path()
    route = arrived.require_route()
    if not arrived.pattern(route).starts_with(accounts_path) { return arrived.run(steps, route) }

    bearer = arrived.caller()
    arrived.run(steps, route) catch e {
      if e.cause is :not_started
          and bearer?.token_hash is some(hash)
          and db.one<Int>(owner_of(hash)) is none {
        fail token_ended()
      }

      fail e
    }
  }
}
