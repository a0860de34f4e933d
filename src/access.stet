// Who is calling, and which rows they may reach. A statement takes each table from one of these
// functions, so a handler can't write to a table without the caller that the function asks for.

import keys
import sql
import server/auth
import server/http { SignedIn }
import server/tables

// ## Callers

const first_admin_id: Str = "1"

// The admin's token is a setting.
pub fn sign_in(request: http.SignInRequest, admin_token: keys.Key) -> auth.SignIn<Text> {
  proof = auth.verify_key("ADMIN_TOKEN", request.bearer(), admin_token) catch e {
    return auth.key_unavailable(e)
  }

  auth.by_proof_lookup(proof, _ => :found(copy first_admin_id, 0))
}

// ## Tables

pub type Regions {}
Regions is tables.Shared { name = "region" }

pub fn regions(_: SignedIn<Text>) -> sql.Rows<Regions> { Regions.rows().read_only() }
