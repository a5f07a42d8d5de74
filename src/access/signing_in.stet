// Who sent a request. A handler's first parameter is a `Member` or an `Organizer`, unless it's for
// anyone who's signed in and only reads.
part of access

// Who a request's token belongs to. The admin's token is a setting, so it has no stored hash.
// `lookup_time` is how long the request waited for its token to be looked up.
pub type Bearer { account_id: Int, token_hash: [u8; 32]?, pub readonly lookup_time: Duration = 0s }

// A token is looked up before its request's body has arrived, and may be revoked in between. So
// `Member` and `Organizer` look it up again, in the handler's transaction.
fn current_account(by: SignedIn<Bearer>, edit tx: Tx) -> Account {
  account = tx.one<Account>("""
    select * from {Accounts.readable(by.owner())}
    where token_hash is not distinct from {by.id.token_hash}
    """)
  account else fail error.new(401, "That token has been revoked.")
}

// Anyone with an account. They make the calls of `household_id`, and lead `block_id`.
pub check Member { pub account: Account }

pub Member is verbs.Caller<Bearer> {
  checks = ["account"]
  fn admit(take by: SignedIn<Bearer>, _given: (), edit tx: Tx) -> Member {
    Member { account: current_account(by, edit tx) }
  }
}

pub check Organizer { pub account: Account, staff: Staff<Bearer> }

pub Organizer is verbs.Caller<Bearer> {
  checks = ["account"]
  fn admit(take staff: Staff<Bearer>, _given: (), edit tx: Tx) -> Organizer {
    Organizer { account: current_account(http.caller_of_staff(staff), edit tx), staff }
  }
}

// A caller of a route that may change a tree.
pub trait Writer: verbs.Caller<Bearer> { bearer(by: Self.By) -> Bearer }

pub Member is Writer {
  fn bearer(by: SignedIn<Bearer>) -> Bearer { by.id }
}

pub Organizer is Writer {
  fn bearer(by: Staff<Bearer>) -> Bearer { by.id }
}

// A migration adds this account, which is an organizer's.
const admin_id = 1

data TokenOwner is Row { id: Int, role: Role }

pub fn sign_in(request: http.SignInRequest, admin_token: keys.Key) -> auth.SignIn<Bearer> {
  proof = auth.verify_key("ADMIN_TOKEN", request.bearer(), admin_token) catch e {
    return auth.key_unavailable(e)
  }

  if proof is not none {
    admin = Bearer { account_id: admin_id, token_hash: none }
    return auth.by_proof_lookup_with_id(proof, _ => :found(admin, Int(Role.organizer)), name_of)
  }

  auth.by_hash_with_id(request.bearer(), find_bearer, name_of)
}

fn find_bearer(take hash: [u8; 32]) -> auth.LookupResult<Bearer> {
  began_at = Clock.monotonic()
  owner = Accounts.whole().find_by_token<TokenOwner>("token_hash", hash) else return :unknown
  lookup_time = Clock.monotonic() - began_at
  :found(Bearer { account_id: owner.id, token_hash: hash, lookup_time }, Int(owner.role))
}

fn name_of(bearer: Bearer) -> Text { "{bearer.account_id}" }
