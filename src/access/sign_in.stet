// Who is calling: the roles, and signing a request in by its token.
part of access

// In order of rank, since the library knows a role by its number. Each may do all that those before
// it may.
pub type Role = auditor | engineer | admin
pub Role is Json
pub Role is Row

// An account, and the token that its request came with. The first admin's has no stored hash.
pub type Bearer { pub readonly account_id: Int, token_hash: [u8; 32]? }

pub type Reader = SignedIn<Bearer>
pub type Engineer = verbs.HasRole<Bearer, 1>
pub type Admin = verbs.HasRole<Bearer, 2>

expect Int(Role.engineer) == 1 and Int(Role.admin) == 2

// A migration adds this account.
pub const first_admin_id = 1

data TokenOwner is Row { id: Int, role: Role }

// The first admin's token is a setting. Every other is stored, as its hash.
pub fn sign_in(request: http.SignInRequest, admin_token: keys.Key) -> auth.SignIn<Bearer> {
  proof = auth.verify_key("ADMIN_TOKEN", request.bearer(), admin_token) catch e {
    return auth.key_unavailable(e)
  }

  if proof is not none {
    first_admin = Bearer { account_id: first_admin_id, token_hash: none }
    return auth.by_proof_lookup_with_id(
      proof,
      _ => :found(first_admin, Int(Role.admin)),
      account_of,
    )
  }

  auth.by_hash_with_id(request.bearer(), find_bearer, account_of)
}

fn find_bearer(take hash: [u8; 32]) -> auth.LookupResult<Bearer> {
  owner = Accounts.whole().find_by_token<TokenOwner>("token_hash", hash) else return :unknown
  :found(Bearer { account_id: owner.id, token_hash: hash }, Int(owner.role))
}

fn account_of(bearer: Bearer) -> Text { "{bearer.account_id}" }
