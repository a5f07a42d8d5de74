// What each role may see and do.
part of access

// In order of rank, since the library knows a role by its number.
pub type Role = resident | leader | organizer
pub Role is Json
pub Role is Row

pub spec fn oversees(account: Account, block_id: Int) -> Bool {
  account.role == :organizer or account.role == :leader and account.block_id == block_id
}

// An organizer may stand in for any caller, such as one who phones their results in.
pub spec fn speaks_for(account: Account, caller_id: Int) -> Bool {
  account.role == :organizer or account.household_id == caller_id
}

fn Member.may_see_block(self, block_id: Int) -> Bool {
  claim result == oversees(@account, block_id)

  match @account.role {
    :organizer => true
    :leader => @account.block_id == block_id
    :resident => false
  }
}

pub fn check_is_overseer(member: Member) {
  claim succeeds == (member.account.role is :organizer | :leader)

  if member.account.role == :resident { fail error.forbidden() }
}

pub fn check_speaks_for(member: Member, caller_id: Int) {
  claim succeeds == speaks_for(member.account, caller_id)

  if member.account.role == :organizer { return }
  if member.account.household_id != caller_id { fail error.forbidden() }
}

// A household in another block gets the same 404 as one that doesn't exist.
pub fn check_oversees(member: Member, edit tx: Tx, drill_id: Int, household_id: Int) {
  claim if succeeds {
    any find_block(_, asked_drill, asked) returned found {
      asked_drill == drill_id
        and asked == household_id
        and found is some(block_id)
        and oversees(member.account, block_id)
    }
  }

  block_id = error.found(find_block(edit tx, drill_id, household_id))
  if not member.may_see_block(block_id) { fail error.not_found() }
}

fn find_block(edit tx: Tx, drill_id: Int, household_id: Int) -> Int? {
  tx.one<Int>("""
    select block_id from {Entries.rows()} join {Households.rows()} on household.id = household_id
    where drill_id = {drill_id} and household_id = {household_id}
    """)
}

// A household may be paused or resumed by whoever speaks for it, and by its block's leaders. Anyone
// else gets the same 403 whether or not it exists.
pub fn check_may_pause(member: Member, edit tx: Tx, household_id: Int) {
  claim if succeeds {
    speaks_for(member.account, household_id) or any registered_block(_, asked) returned found {
      asked == household_id and found is some(block_id) and oversees(member.account, block_id)
    }
  }

  if registered_block(edit tx, household_id) is some(block_id) and member.may_see_block(block_id) {
    return
  }

  check_speaks_for(member, household_id)
}

fn registered_block(edit tx: Tx, household_id: Int) -> Int? {
  tx.one<Int>("select block_id from {Households.rows()} where id = {household_id}")
}
