// Who sent a request. A handler's first parameter is a `Member` or an `Organizer`, unless it's for
// anyone who's signed in and only reads.
part of access

// Who a request's token belongs to. The admin's token is a setting, so it has no stored hash.
// `sign_in_time` is carried here for turns.stet, which says when a write arrived.
pub type Bearer { account_id: Int, token_hash: [u8; 32]?, pub readonly sign_in_time: Duration }

// A token is looked up before its request's body has arrived, and may be revoked in between. So
// `Member` and `Organizer` look it up again, in the handler's transaction.
fn current_account(by: SignedIn<Bearer>, edit tx: Tx) -> Account {
  account = tx.one<Account>("""
    select * from {Accounts.readable(by.owner())}
    where token_hash is not distinct from {by.id.token_hash}
    """)
  account else fail error.new(401, "That token has been revoked.")
}

// Anyone with an account. They make the calls of `household_id`, and lead `block_id`.
pub check Member { pub account: Account }

pub Member is verbs.Caller<Bearer> {
  checks = ["account"]
  fn admit(take by: SignedIn<Bearer>, _given: (), edit tx: Tx) -> Member {
    Member { account: current_account(by, edit tx) }
  }
}

pub check Organizer { pub account: Account, staff: Staff<Bearer> }

pub Organizer is verbs.Caller<Bearer> {
  checks = ["account"]
  fn admit(take staff: Staff<Bearer>, _given: (), edit tx: Tx) -> Organizer {
    Organizer { account: current_account(http.caller_of_staff(staff), edit tx), staff }
  }
}

// A migration adds this account, which is an organizer's.
const admin_id = 1

data TokenOwner is Row { id: Int, role: Role }

pub fn sign_in(
  request: http.SignInRequest,
  admin_token: keys.Key,
  time_taken: fn() -> Duration,
) -> auth.SignIn<Bearer> {
  proof = auth.verify_key("ADMIN_TOKEN", request.bearer(), admin_token) catch e {
    return auth.key_unavailable(e)
  }

  if proof is not none {
    admin = Bearer { account_id: admin_id, token_hash: none, sign_in_time: time_taken() }
    return auth.by_proof_lookup_with_id(proof, _ => :found(admin, Int(Role.organizer)), name_of)
  }

  auth.by_hash_with_id(request.bearer(), hash => find_bearer(hash, time_taken), name_of)
}

fn find_bearer(take hash: [u8; 32], time_taken: fn() -> Duration) -> auth.LookupResult<Bearer> {
  owner = Accounts.whole().find_by_token<TokenOwner>("token_hash", hash) else return :unknown
  bearer = Bearer { account_id: owner.id, token_hash: hash, sign_in_time: time_taken() }
  :found(bearer, Int(owner.role))
}

fn name_of(bearer: Bearer) -> Text { "{bearer.account_id}" }
