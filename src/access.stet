// Who is calling, and which rows they may reach. A statement takes each table from one of these
// functions, so a handler can't forget the rule.

import error
import json { Json }
import keys
import sql { Row }
import server/auth
import server/db { Tx }
import server/http { SignedIn, Staff }
import server/row_ids { Id }
import server/tables
import server/verbs
import ./tree { Pause, Status }

// ## Callers

// In order of rank, since the library knows a role by its number.
pub type Role = resident | leader | organizer
pub Role is Json
pub Role is Row

// Who a request's token belongs to. The admin's token is a setting, so it has no stored hash.
// `lookup_time` is how long the request waited for its token to be looked up.
pub type Bearer { account_id: Int, token_hash: [u8; 32]?, pub readonly lookup_time: Duration = 0s }

// A token is looked up before its request's body has arrived, and may be revoked in between. So
// each of the callers below looks it up again, in the handler's transaction.
fn current_account(by: SignedIn<Bearer>, edit tx: Tx) -> Account {
  account = tx.one<Account>("""
    select * from {Accounts.readable(by.owner())}
    where token_hash is not distinct from {by.id.token_hash}
    """)
  account else fail error.new(401, "That token has been revoked.")
}

// Anyone with an account. They make the calls of `household_id`, and lead `block_id`.
pub check Member { pub account: Account }

pub Member is verbs.Caller<Bearer> {
  checks = ["account"]
  fn admit(take by: SignedIn<Bearer>, _given: (), edit tx: Tx) -> Member {
    Member { account: current_account(by, edit tx) }
  }
}

pub check Organizer { pub account: Account, staff: Staff<Bearer> }

pub Organizer is verbs.Caller<Bearer> {
  checks = ["account"]
  fn admit(take staff: Staff<Bearer>, _given: (), edit tx: Tx) -> Organizer {
    Organizer { account: current_account(http.caller_of_staff(staff), edit tx), staff }
  }
}

// A caller of a route that may change a tree.
pub trait Writer: verbs.Caller<Bearer> { bearer(by: Self.By) -> Bearer }

pub Member is Writer {
  fn bearer(by: SignedIn<Bearer>) -> Bearer { by.id }
}

pub Organizer is Writer {
  fn bearer(by: Staff<Bearer>) -> Bearer { by.id }
}

// A migration adds this account, which is an organizer's.
const admin_id = 1

data TokenOwner is Row { id: Int, role: Role }

pub fn sign_in(request: http.SignInRequest, admin_token: keys.Key) -> auth.SignIn<Bearer> {
  proof = auth.verify_key("ADMIN_TOKEN", request.bearer(), admin_token) catch e {
    return auth.key_unavailable(e)
  }

  if proof is not none {
    admin = Bearer { account_id: admin_id, token_hash: none }
    return auth.by_proof_lookup_with_id(proof, _ => :found(admin, Int(Role.organizer)), name_of)
  }

  auth.by_hash_with_id(request.bearer(), find_bearer, name_of)
}

fn find_bearer(take hash: [u8; 32]) -> auth.LookupResult<Bearer> {
  began_at = Clock.monotonic()
  owner = Accounts.whole().find_by_token<TokenOwner>("token_hash", hash) else return :unknown
  lookup_time = Clock.monotonic() - began_at
  :found(Bearer { account_id: owner.id, token_hash: hash, lookup_time }, Int(owner.role))
}

fn name_of(bearer: Bearer) -> Text { "{bearer.account_id}" }

// ## Who may see what

pub spec fn oversees(account: Account, block_id: Int) -> Bool {
  account.role == :organizer or account.role == :leader and account.block_id == block_id
}

// An organizer may stand in for any caller, such as one who phones their results in.
pub spec fn speaks_for(account: Account, caller_id: Int) -> Bool {
  account.role == :organizer or account.household_id == caller_id
}

fn Member.may_see_block(self, block_id: Int) -> Bool {
  claim result == oversees(@account, block_id)

  match @account.role {
    :organizer => true
    :leader => @account.block_id == block_id
    :resident => false
  }
}

pub fn check_is_overseer(member: Member) {
  claim succeeds == (member.account.role is :organizer | :leader)

  if member.account.role == :resident { fail error.forbidden() }
}

pub fn check_speaks_for(member: Member, caller_id: Int) {
  claim succeeds == speaks_for(member.account, caller_id)

  if member.account.role == :organizer { return }
  if member.account.household_id != caller_id { fail error.forbidden() }
}

// ## Tables

pub type Blocks {}
pub data Block is Json, Row { id: Id<Blocks>, name: Text }

Blocks is tables.Unowned {
  name = "block"
  Public = Block
}

pub Blocks is row_ids.Table {
  Key = Int
  fn column() -> row_ids.Column { Blocks.whole().ids_in("id") }
}

pub fn blocks() -> sql.Rows<Block> { Blocks.readable() }

pub fn blocks_to_edit(organizer: Organizer) -> sql.Writable<Blocks, sql.Everyone> {
  Blocks.whole().for_staff(organizer.staff)
}

pub type Households {}
Households is tables.Shared { name = "household" }

pub Households is row_ids.Table {
  Key = Int
  fn column() -> row_ids.Column { Households.whole().ids_in("id") }
}

pub fn households_to_edit(organizer: Organizer) -> sql.Writable<Households, sql.Everyone> {
  Households.whole().for_staff(organizer.staff)
}

pub type Accounts {}

pub data Account is Json, Row {
  id: Id<Accounts>,
  name: Text,
  role: Role,
  household_id: Int?,
  block_id: Int?,
}

Accounts is tables.OfMember {
  name = "account"
  member_column = "id"
}

pub Accounts is row_ids.Table {
  Key = Int
  fn column() -> row_ids.Column { Accounts.whole().ids_in("id") }
}

// The admin's is left out, so that it can't be removed, or get a token that outlasts ADMIN_TOKEN.
pub fn accounts_to_edit(organizer: Organizer) -> sql.Writable<Accounts, sql.Everyone> {
  Accounts.whole().for_staff(organizer.staff).where("id <> {admin_id}")
}

pub type Drills {}
Drills is tables.Shared { name = "drill" }

pub Drills is row_ids.Table {
  Key = Int
  fn column() -> row_ids.Column { Drills.whole().ids_in("id") }
}

pub fn drills() -> sql.Rows<Drills> { Drills.rows().read_only() }

pub fn drills_to_edit(organizer: Organizer) -> sql.Writable<Drills, sql.Everyone> {
  Drills.whole().for_staff(organizer.staff)
}

pub type Entries {}
Entries is tables.Shared { name = "entry" }

// An organizer oversees all of a drill's households, and a leader those who live in their block.
pub fn overseen_entries(member: Member, drill_id: Int) -> sql.Rows<Entries> {
  entries = Entries.rows().where("drill_id = {drill_id}").read_only()
  match member.account.role {
    :organizer => entries
    :leader => entries.where("""
      household_id in (
        select home.id from {Households.rows()} home where home.block_id = {member.account.block_id})
      """)
    :resident => fail error.forbidden()
  }
}

// What a drill's lists show of a household's caller.
pub data CallerDetails is Json, Row { name: Text, phone: Text }

// `called_by` is this caller's own caller in the open drill.
data CallerRow is Row { id: Int, block_id: Int, called_by: Int?, details: CallerDetails }

spec fn may_see_caller(account: Account, row: CallerRow) -> Bool {
  oversees(account, row.block_id) or row.called_by is some(id) and speaks_for(account, id)
}

// Returns the details of these callers by id, if they're still registered and this member may see
// them. Calls cross blocks, so a leader who oversees a household may not oversee its caller.
pub fn visible_callers(member: Member, edit tx: Tx, ids: [Int]) -> Map<Int, CallerDetails> {
  claim if succeeds {
    any read_callers(_, asked) returned rows {
      asked == ids
        and (every row in rows {
          result.has(row.id) or not may_see_caller(member.account, row)
        })
        and every id, details in result {
          any row in rows {
            row.id == id and row.details == details and may_see_caller(member.account, row)
          }
        }
    }
  }

  // A leader who makes no calls never gets a name or a phone from another block.
  claim if succeeds and member.account.role == :leader and member.account.household_id is none {
    any read_callers(_, _) returned rows {
      every id, _ in result {
        any row in rows { row.id == id and member.account.block_id == row.block_id }
      }
    }
  }

  visible = read_callers(edit tx, ids).filter(
    row => member.may_see_block(row.block_id)
      or row.called_by is some(id) and member.account.household_id == id
  )
  Map.of(visible, row => (row.id, row.details))
}

pub fn caller_among(callers: Map<Int, CallerDetails>, caller_id: Int?) -> CallerDetails? {
  callers.get(try caller_id)
}

fn read_callers(edit tx: Tx, ids: [Int]) -> List<CallerRow> {
  tx.all<CallerRow>("""
    select household.id, block_id, caller_id as called_by, name, phone
    from {Households.rows()}
      left join {Entries.rows()} on entry.household_id = household.id
        and entry.drill_id = (select drill.id from {drills()} where drill.ended_at is null)
    where household.id = any({ids})
    """)
}

// Where a household stands in a drill. It has no name once it has been removed from the register.
pub data DrillHousehold is Json {
  household_id: Int,
  name: Text?,
  status: Status,
  caller_id: Int?,
  caller: CallerDetails? = none,  // It's filled in from `visible_callers`.
  calls: Int,
  paused: Pause?,
  due_at: Moment?,
}

pub DrillHousehold is Row { skip caller }

pub fn overseen_households(member: Member, drill_id: Int) -> sql.Rows<DrillHousehold> {
  """
    select household_id, name, status, caller_id, calls, paused, due_at
    from {overseen_entries(member, drill_id)}
      left join {Households.rows()} on household.id = entry.household_id
    """
}

// A household in another block gets the same 404 as one that doesn't exist.
pub fn check_oversees(member: Member, edit tx: Tx, drill_id: Int, household_id: Int) {
  claim if succeeds {
    any find_block(_, asked_drill, asked) returned found {
      asked_drill == drill_id
        and asked == household_id
        and found is some(block_id)
        and oversees(member.account, block_id)
    }
  }

  block_id = error.found(find_block(edit tx, drill_id, household_id))
  if not member.may_see_block(block_id) { fail error.not_found() }
}

fn find_block(edit tx: Tx, drill_id: Int, household_id: Int) -> Int? {
  tx.one<Int>("""
    select block_id from {Entries.rows()} join {Households.rows()} on household.id = household_id
    where drill_id = {drill_id} and household_id = {household_id}
    """)
}

// A household may be paused or resumed by whoever speaks for it, and by its block's leaders. Anyone
// else gets the same 403 whether or not it exists.
pub fn check_may_pause(member: Member, edit tx: Tx, household_id: Int) {
  claim if succeeds {
    speaks_for(member.account, household_id) or any registered_block(_, asked) returned found {
      asked == household_id and found is some(block_id) and oversees(member.account, block_id)
    }
  }

  if registered_block(edit tx, household_id) is some(block_id) and member.may_see_block(block_id) {
    return
  }

  check_speaks_for(member, household_id)
}

fn registered_block(edit tx: Tx, household_id: Int) -> Int? {
  tx.one<Int>("select block_id from {Households.rows()} where id = {household_id}")
}

// A household's details, with where it stands in a drill.
pub data Contact is Row {
  household_id: Int,
  name: Text,
  block_id: Int,
  address: Text,
  phone: Text,
  languages: List<Text>,
  needs_assistance: Bool,
  status: Status,
  caller_id: Int? = none,
}

pub Contact is Json { skip caller_id }

// The households of a drill that this member oversees, in one block or in all. The statement picks
// out the same ones, for speed, but a proof can't see what a statement does.
pub fn overseen_contacts(
  member: Member,
  edit tx: Tx,
  drill_id: Int,
  block_id: Int?,
) -> List<Contact> {
  claim if succeeds {
    any read_contacts(_, _, _, _) returned rows {
      result == rows.filter(contact => oversees(member.account, contact.block_id))
    }
  }

  read_contacts(member, edit tx, drill_id, block_id)
    .filter(contact => member.may_see_block(contact.block_id))
}

fn read_contacts(member: Member, edit tx: Tx, drill_id: Int, block_id: Int?) -> List<Contact> {
  var contacts: sql.Rows<Contact> = """
    select household_id, name, block_id, address, phone, languages, needs_assistance, status,
      caller_id
    from {overseen_entries(member, drill_id)}
      join {Households.rows()} on household.id = entry.household_id
    """
  if block_id is some(id) { contacts = contacts.where("block_id = {id}") }
  tx.all<Contact>("select * from {contacts} contact order by household_id")
}

// A caller is told only what they need to make the call.
pub data Call is Json, Row {
  household_id: Int,
  name: Text,
  phone: Text,
  languages: List<Text>,
  status: Status,
}

data CallRow is Row { caller_id: Int?, call: Call }

// The calls that a caller has made or is to make, with the latter first.
pub fn calls_of(member: Member, edit tx: Tx, drill_id: Int, caller_id: Int) -> List<Call> {
  claim if succeeds { speaks_for(member.account, caller_id) }
  claim if succeeds {
    any read_calls(_, _, _) returned rows {
      result == rows.filter(row => row.caller_id == caller_id).map(row => row.call)
    }
  }

  check_speaks_for(member, caller_id)
  read_calls(edit tx, drill_id, caller_id)
    .filter(row => row.caller_id == caller_id)
    .map(row => row.call)
}

fn read_calls(edit tx: Tx, drill_id: Int, caller_id: Int) -> List<CallRow> {
  tx.all<CallRow>("""
    select caller_id, household_id, name, phone, languages, status
    from {Entries.rows()} join {Households.rows()} on household.id = entry.household_id
    where drill_id = {drill_id} and caller_id = {caller_id}
    order by status <> 'assigned', needs_assistance desc, household_id
    """)
}

// Where a household stands as a caller.
pub data Standing is Row { paused: Pause? = none, due_at: Moment? = none }

pub fn standing_of(member: Member, edit tx: Tx, drill_id: Int, caller_id: Int) -> Standing {
  claim if succeeds { speaks_for(member.account, caller_id) }

  check_speaks_for(member, caller_id)
  found = tx.one<Standing>("""
    select paused, due_at from {Entries.rows()}
    where drill_id = {drill_id} and household_id = {caller_id}
    """)

  // An organizer may ask for the list of a household that doesn't exist, which is empty.
  found else Standing {}
}

pub type Reports {}
Reports is tables.Shared { name = "report" }

pub fn reports(organizer: Organizer, drill_id: Int) -> sql.Rows<Reports> {
  Reports.whole().for_staff(organizer.staff).where("drill_id = {drill_id}").read_only()
}

// ## For the tree
// A change to a tree may touch any household, whoever asked for it. package.stet lets only
// tree_store.stet call these.

pub fn households_for_tree() -> sql.Rows<Households> { Households.rows().read_only() }
pub fn drills_for_tree() -> sql.Writable<Drills, sql.Everyone> { Drills.rows() }
pub fn entries_for_tree() -> sql.Writable<Entries, sql.Everyone> { Entries.rows() }
pub fn reports_for_tree() -> sql.Writable<Reports, sql.Everyone> { Reports.rows() }
