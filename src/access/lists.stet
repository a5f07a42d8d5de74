// The rows of a drill's three lists, and the queries that give a member just those they may see.
part of access

// ## A drill's households

// Where a household stands in a drill. It has no name once it has been removed from the register.
pub data DrillHousehold is Json {
  household_id: Int,
  name: Text?,
  status: Status,
  caller_id: Int?,
  caller: CallerDetails? = none,  // It's filled in from `visible_callers`.
  calls: Int,
  paused: Pause?,
  due_at: Moment?,
}

pub DrillHousehold is Row { skip caller }

pub fn overseen_households(member: Member, drill_id: Int) -> sql.Rows<DrillHousehold> {
  """
    select household_id, name, status, caller_id, calls, paused, due_at
    from {overseen_entries(member, drill_id)}
      left join {Households.rows()} on household.id = entry.household_id
    """
}

// ## The door-knock list

// A household's details, with where it stands in a drill.
pub data Contact is Row {
  household_id: Int,
  name: Text,
  block_id: Int,
  address: Text,
  phone: Text,
  languages: List<Text>,
  needs_assistance: Bool,
  status: Status,
  caller_id: Int? = none,
}

pub Contact is Json { skip caller_id }

// The households of a drill that this member oversees, in one block or in all. The statement picks
// out the same ones, for speed, but a proof can't see what a statement does.
pub fn overseen_contacts(
  member: Member,
  edit tx: Tx,
  drill_id: Int,
  block_id: Int?,
) -> List<Contact> {
  claim if succeeds {
    any read_contacts(_, _, _, _) returned rows {
      result == rows.filter(contact => oversees(member.account, contact.block_id))
    }
  }

  read_contacts(member, edit tx, drill_id, block_id)
    .filter(contact => member.may_see_block(contact.block_id))
}

fn read_contacts(member: Member, edit tx: Tx, drill_id: Int, block_id: Int?) -> List<Contact> {
  var contacts: sql.Rows<Contact> = """
    select household_id, name, block_id, address, phone, languages, needs_assistance, status,
      caller_id
    from {overseen_entries(member, drill_id)}
      join {Households.rows()} on household.id = entry.household_id
    """
  if block_id is some(id) { contacts = contacts.where("block_id = {id}") }
  tx.all<Contact>("select * from {contacts} contact order by household_id")
}

// ## A household's caller, in those two lists

// What a drill's lists show of a household's caller.
pub data CallerDetails is Json, Row { name: Text, phone: Text }

// `called_by` is this caller's own caller in the open drill.
data CallerRow is Row { id: Int, block_id: Int, called_by: Int?, details: CallerDetails }

spec fn may_see_caller(account: Account, row: CallerRow) -> Bool {
  oversees(account, row.block_id) or row.called_by is some(id) and speaks_for(account, id)
}

// Returns the details of these callers by id, if they're still registered and this member may see
// them. Calls cross blocks, so a leader who oversees a household may not oversee its caller.
pub fn visible_callers(member: Member, edit tx: Tx, ids: [Int]) -> Map<Int, CallerDetails> {
  claim if succeeds {
    any read_callers(_, asked) returned rows {
      asked == ids
        and (every row in rows {
          result.has(row.id) or not may_see_caller(member.account, row)
        })
        and every id, details in result {
          any row in rows {
            row.id == id and row.details == details and may_see_caller(member.account, row)
          }
        }
    }
  }

  // A leader who makes no calls never gets a name or a phone from another block.
  claim if succeeds and member.account.role == :leader and member.account.household_id is none {
    any read_callers(_, _) returned rows {
      every id, _ in result {
        any row in rows { row.id == id and member.account.block_id == row.block_id }
      }
    }
  }

  visible = read_callers(edit tx, ids).filter(
    row => member.may_see_block(row.block_id)
      or row.called_by is some(id) and member.account.household_id == id
  )
  Map.of(visible, row => (row.id, row.details))
}

pub fn caller_among(callers: Map<Int, CallerDetails>, caller_id: Int?) -> CallerDetails? {
  callers.get(try caller_id)
}

fn read_callers(edit tx: Tx, ids: [Int]) -> List<CallerRow> {
  tx.all<CallerRow>("""
    select household.id, block_id, caller_id as called_by, name, phone
    from {Households.rows()}
      left join {Entries.rows()} on entry.household_id = household.id
        and entry.drill_id = (select drill.id from {drills()} where drill.ended_at is null)
    where household.id = any({ids})
    """)
}

// ## A caller's own list

// A caller is told only what they need to make the call.
pub data Call is Json, Row {
  household_id: Int,
  name: Text,
  phone: Text,
  languages: List<Text>,
  status: Status,
}

data CallRow is Row { caller_id: Int?, call: Call }

// The calls that a caller has made or is to make, with the latter first.
pub fn calls_of(member: Member, edit tx: Tx, drill_id: Int, caller_id: Int) -> List<Call> {
  claim if succeeds { speaks_for(member.account, caller_id) }
  claim if succeeds {
    any read_calls(_, _, _) returned rows {
      result == rows.filter(row => row.caller_id == caller_id).map(row => row.call)
    }
  }

  check_speaks_for(member, caller_id)
  read_calls(edit tx, drill_id, caller_id)
    .filter(row => row.caller_id == caller_id)
    .map(row => row.call)
}

fn read_calls(edit tx: Tx, drill_id: Int, caller_id: Int) -> List<CallRow> {
  tx.all<CallRow>("""
    select caller_id, household_id, name, phone, languages, status
    from {Entries.rows()} join {Households.rows()} on household.id = entry.household_id
    where drill_id = {drill_id} and caller_id = {caller_id}
    order by status <> 'assigned', needs_assistance desc, household_id
    """)
}

// Where a household stands as a caller.
pub data Standing is Row { paused: Pause? = none, due_at: Moment? = none }

pub fn standing_of(member: Member, edit tx: Tx, drill_id: Int, caller_id: Int) -> Standing {
  claim if succeeds { speaks_for(member.account, caller_id) }

  check_speaks_for(member, caller_id)
  found = tx.one<Standing>("""
    select paused, due_at from {Entries.rows()}
    where drill_id = {drill_id} and household_id = {caller_id}
    """)

  // An organizer may ask for the list of a household that doesn't exist, which is empty.
  found else Standing {}
}
