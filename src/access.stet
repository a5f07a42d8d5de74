// The tables, and which of their rows a request may reach. A statement takes each table from one of
// these functions, so a handler can't forget the rule. The files in access/ are parts of this
// module, since package.stet lets no other module use a table directly.
part access/lists, access/roles, access/signing_in

import error
import json { Json }
import keys
import sql { Row }
import server/auth
import server/db { Tx }
import server/http { SignedIn, Staff }
import server/row_ids { Id }
import server/tables
import server/verbs
import ./tree { Pause, Status }

// ## Tables

pub type Blocks {}
pub data Block is Json, Row { id: Id<Blocks>, name: Text }

Blocks is tables.Unowned {
  name = "block"
  Public = Block
}

pub Blocks is row_ids.Table {
  Key = Int
  fn column() -> row_ids.Column { Blocks.whole().ids_in("id") }
}

pub fn blocks() -> sql.Rows<Block> { Blocks.readable() }

pub fn blocks_to_edit(organizer: Organizer) -> sql.Writable<Blocks, sql.Everyone> {
  Blocks.whole().for_staff(organizer.staff)
}

pub type Households {}
Households is tables.Shared { name = "household" }

pub Households is row_ids.Table {
  Key = Int
  fn column() -> row_ids.Column { Households.whole().ids_in("id") }
}

pub fn households_to_edit(organizer: Organizer) -> sql.Writable<Households, sql.Everyone> {
  Households.whole().for_staff(organizer.staff)
}

pub type Accounts {}

pub data Account is Json, Row {
  id: Id<Accounts>,
  name: Text,
  role: Role,
  household_id: Int?,
  block_id: Int?,
}

Accounts is tables.OfMember {
  name = "account"
  member_column = "id"
}

pub Accounts is row_ids.Table {
  Key = Int
  fn column() -> row_ids.Column { Accounts.whole().ids_in("id") }
}

// The admin's is left out, so that it can't be removed, or get a token that outlasts ADMIN_TOKEN.
pub fn accounts_to_edit(organizer: Organizer) -> sql.Writable<Accounts, sql.Everyone> {
  Accounts.whole().for_staff(organizer.staff).where("id <> {admin_id}")
}

pub type Drills {}
Drills is tables.Shared { name = "drill" }

pub Drills is row_ids.Table {
  Key = Int
  fn column() -> row_ids.Column { Drills.whole().ids_in("id") }
}

pub fn drills() -> sql.Rows<Drills> { Drills.rows().read_only() }

pub fn drills_to_edit(organizer: Organizer) -> sql.Writable<Drills, sql.Everyone> {
  Drills.whole().for_staff(organizer.staff)
}

pub type Entries {}
Entries is tables.Shared { name = "entry" }

// An organizer oversees all of a drill's households, and a leader those who live in their block.
pub fn overseen_entries(member: Member, drill_id: Int) -> sql.Rows<Entries> {
  entries = Entries.rows().where("drill_id = {drill_id}").read_only()
  match member.account.role {
    :organizer => entries
    :leader => entries.where("""
      household_id in (
        select home.id from {Households.rows()} home where home.block_id = {member.account.block_id})
      """)
    :resident => fail error.forbidden()
  }
}

pub type Reports {}
Reports is tables.Shared { name = "report" }

pub fn reports(organizer: Organizer, drill_id: Int) -> sql.Rows<Reports> {
  Reports.whole().for_staff(organizer.staff).where("drill_id = {drill_id}").read_only()
}

// ## For the tree
// A change to a tree may touch any household, whoever asked for it. package.stet lets only
// tree_store.stet call these.

pub fn households_for_tree() -> sql.Rows<Households> { Households.rows().read_only() }
pub fn drills_for_tree() -> sql.Writable<Drills, sql.Everyone> { Drills.rows() }
pub fn entries_for_tree() -> sql.Writable<Entries, sql.Everyone> { Entries.rows() }
pub fn reports_for_tree() -> sql.Writable<Reports, sql.Everyone> { Reports.rows() }
