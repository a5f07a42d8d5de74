// Organizers add accounts, and hand out their tokens.
import error
import json { Json }
import server/auth
import server/db { Page, Tx }
import server/http { Created }
import server/row
import server/verbs { Verbs }
import ./access { Account, Bearer, Member, Organizer, Role }
import ./blocks
import ./fields { Name, Paging }

pub fn add_routes(edit router: http.Router<Bearer>) {
  router.query("GET /me", show_own_account)
  router.read("GET /accounts", list_accounts)
  router.change("POST /accounts", add_account)
  router.change("DELETE /accounts/:id", remove_account)

  // A token is never stored, so a retry can't be sent the same one. It gets a new one.
  router.change("POST /accounts/:id/token", replace_token, key: :ignored)
}

fn show_own_account(member: Member, edit _tx: Tx) -> Account { member.account }

fn list_accounts(organizer: Organizer, paging: Paging) -> Page<Account> {
  db.page<Account>(access.accounts_to_edit(organizer), "id", paging.page())
}

data NewAccount is Json { name: Name, role: Role, household_id: Int? = none, block_id: Int? = none }

fn add_account(organizer: Organizer, edit tx: Tx, new: NewAccount) -> Created<Account> {
  if new.role == :resident and new.household_id is none {
    fail error.bad_request("A resident needs a household_id.")
  }

  if (new.role == :leader) != (new.block_id is not none) {
    fail error.bad_request("A leader needs a block_id, and nobody else has one.")
  }

  if new.block_id is some(id) { blocks.check_exists(edit tx, id) }
  if new.household_id is some(id) {
    found = tx.one<Int>("select id from {access.households_to_edit(organizer)} where id = {id}")
    _ = error.check_field("household_id", found, "isn't a household")
  }

  Created(row.required(tx.execute_one<Account>("""
    insert into {access.accounts_to_edit(organizer)} (name, role, household_id, block_id)
    values ({new.name}, {new.role}, {new.household_id}, {new.block_id})
    returning *
    """)))
}

fn remove_account(organizer: Organizer, edit tx: Tx, id: Int) {
  tx.must_change("delete from {access.accounts_to_edit(organizer)} where id = {id}")
}

// The account's last token stops working.
fn replace_token(organizer: Organizer, edit tx: Tx, id: Int) -> http.Response {
  token = auth.new_token()
  tx.must_change(
    "update {access.accounts_to_edit(organizer)} set token_hash = {token.hash} where id = {id}"
  )
  http.json_with_token(201, "token", token)
}
