// Who is calling, and which rows they may reach. A statement takes each table from one of these
// functions, so a handler can't forget the rule.

import json { Json }
import keys
import sql { Row }
import server/auth
import server/http { Staff }
import server/row_ids { Id }
import server/tables

// ## Callers

// In order of rank, since the library knows a role by its number.
pub type Role = resident | leader | organizer
pub Role is Json
pub Role is Row

pub type Organizer = Staff<Text>

// The organizer who signs in with ADMIN_TOKEN.
pub const admin_id = 1

pub fn sign_in(request: http.SignInRequest, admin_token: keys.Key) -> auth.SignIn<Text> {
  proof = auth.verify_key("ADMIN_TOKEN", request.bearer(), admin_token) catch e {
    return auth.key_unavailable(e)
  }

  auth.by_proof_lookup(proof, _ => :found("{admin_id}", Int(Role.organizer)))
}

// ## Tables

pub type Blocks {}
pub data Block is Json, Row { id: Id<Blocks>, name: Text }

Blocks is tables.Unowned {
  name = "block"
  Public = Block
}

pub Blocks is row_ids.Table {
  Key = Int
  fn column() -> row_ids.Column { Blocks.whole().ids_in("id") }
}

pub fn blocks() -> sql.Rows<Block> { Blocks.readable() }

pub fn blocks_to_edit(organizer: Organizer) -> sql.Writable<Blocks, sql.Everyone> {
  Blocks.whole().for_staff(organizer)
}

pub type Households {}
Households is tables.Shared { name = "household" }

pub Households is row_ids.Table {
  Key = Int
  fn column() -> row_ids.Column { Households.whole().ids_in("id") }
}

pub fn households_to_edit(organizer: Organizer) -> sql.Writable<Households, sql.Everyone> {
  Households.whole().for_staff(organizer)
}
