// Admins add accounts, and hand out and revoke their tokens.
import error
import json { Json }
import sql { Row }
import server/auth
import server/db { Page, Tx }
import server/http { Created }
import server/owned
import server/verbs { Verbs }
import ./access { Admin, CurrentAdmin, Role }

pub fn add_routes(edit router: http.Router<access.Bearer>) {
  // Only under this path does an ended token always get 401 (see access/ended_tokens.stet).
  claim before http.Router.adds(_, route, _) {
    route.text.cut(' ').1 is some(path) and path.starts_with(access.accounts_path)
  }

  router.read("GET /accounts", list_accounts)
  router.change("POST /accounts", add_account)
  router.change("POST /accounts/:id/token", replace_token)
  router.change("DELETE /accounts/:id/token", revoke_token)
}

type Name = Text where 1 <= it.char_count() <= 100

data NewAccount is Json { name: Name, role: Role }
data Account is Json, Row { id: Int, name: Text, role: Role }

fn list_accounts(admin: Admin, paging: owned.Wanted<100>) -> Page<Account> {
  db.page<Account>(access.accounts(admin), "id", paging.page())
}

fn add_account(admin: CurrentAdmin, edit tx: Tx, new: NewAccount) -> Created<Account> {
  added = tx.execute_one<Account>("""
    insert into {access.accounts_to_change(admin)} (name, role) values ({new.name}, {new.role})
    on conflict (name) do nothing returning id, name, role
    """)
  Created(added else fail error.conflict("another account has that name", code: "name_taken"))
}

// The account's last token stops working.
fn replace_token(admin: CurrentAdmin, edit tx: Tx, id: Int) -> http.Response {
  refuse_first_admin(id)
  token = auth.new_token()
  tx.must_change(
    "update {access.accounts_to_change(admin)} set token_hash = {token.hash} where id = {id}"
  )
  http.json_with_token(201, "token", token)
}

fn revoke_token(admin: CurrentAdmin, edit tx: Tx, id: Int) {
  refuse_first_admin(id)
  tx.must_change("update {access.accounts_to_change(admin)} set token_hash = null where id = {id}")
}

// No route can end the token in ADMIN_TOKEN, so none should seem to.
fn refuse_first_admin(id: Int) {
  if id == access.first_admin_id {
    fail error.conflict("the first admin's token is a setting", code: "first_admin")
  }
}
