// The register of households, which organizers keep.
import error
import json { Json }
import sql { Row }
import server/db { Page, Tx }
import server/http { Created }
import server/row
import server/row_ids { Id }
import server/verbs { Verbs }
import ./access { Bearer, Block, Households, Organizer }
import ./blocks
import ./drills
import ./fields { Address, Languages, MaxCalls, Name, Paging, Phone }
import ./tree_routes
import ./tree_store

pub fn add_routes(edit router: http.Router<Bearer>) {
  router.read("GET /households", list_households)
  router.read("GET /households/:id", show_household)
  tree_routes.change(edit router, "POST /households", add_household)
  tree_routes.change(edit router, "PATCH /households/:id", edit_household)
  tree_routes.change(edit router, "DELETE /households/:id", remove_household)
}

// A drill is planned and changed as a whole, so this bounds the work of one request.
const max_households = 5_000

// What an organizer records about a household.
data Details is Json, Row {
  name: Name,
  block_id: Int,
  address: Address,
  phone: Phone,
  languages: Languages,
  max_calls: MaxCalls = 0,
  needs_assistance: Bool = false,
}

// Callers are chosen by how many languages they speak, so each is stored once.
fn Details.without_repeats(self) -> Details {
  Details { ..self, languages: Set.of(@languages).keys() }
}

data Household is Json, Row {
  id: Id<Households>,
  name: Text,
  block_id: Int,
  address: Text,
  phone: Text,
  languages: List<Text>,
  max_calls: Int,
  needs_assistance: Bool,
}

data Filter is http.Query { block_id: Int? = none }

fn list_households(organizer: Organizer, filter: Filter, paging: Paging) -> Page<Household> {
  var rows = access.households_to_edit(organizer).read_only()
  if filter.block_id is some(block_id) { rows = rows.where("block_id = {block_id}") }
  db.page<Household>(rows, "id", paging.page())
}

fn show_household(organizer: Organizer, id: Int) -> Household {
  error.found(db.find<Household>(access.households_to_edit(organizer), id))
}

fn add_household(organizer: Organizer, edit tx: Tx, given: Details) -> Created<Household> {
  new = given.without_repeats()
  rows = access.households_to_edit(organizer)
  blocks.check_exists(edit tx, new.block_id)
  if row.required(tx.one<Int>("select count(*) from {rows}")) >= max_households {
    fail error.conflict("The register is full.", code: "register_full")
  }

  added = row.required(tx.execute_one<Household>("""
    insert into {rows} (name, block_id, address, phone, languages, max_calls, needs_assistance)
    values ({new.name}, {new.block_id}, {new.address}, {new.phone}, {new.languages}::text[],
      {new.max_calls}, {new.needs_assistance})
    returning *
    """))

  if drills.open_drill_id(edit tx) is some(drill_id) {
    tree_store.add_household(edit tx, drill_id, added.id.value)
  }

  Created(added)
}

data Editable is Row { id: Int, details: Details }

fn edit_household(
  organizer: Organizer,
  edit tx: Tx,
  id: Int,
  patch: http.Patch<Details>,
) -> Household {
  rows = access.households_to_edit(organizer)
  stored = error.found(tx.find<Editable>(rows, id))
  details = patch.applied_to(stored.details).without_repeats()
  blocks.check_exists(edit tx, details.block_id)

  tx.save(rows, stored, Editable { id, details })
  if drills.open_drill_id(edit tx) is some(drill_id) {
    was = stored.details
    if details.languages != was.languages or details.max_calls != was.max_calls {
      tree_store.correct(edit tx, drill_id, id)
    } else {
      tree_store.follow_register(edit tx, drill_id)
    }
  }

  row.required(tx.find<Household>(rows, id))
}

// This removes its accounts too.
fn remove_household(organizer: Organizer, edit tx: Tx, id: Int) {
  if drills.open_drill_id(edit tx) is not none {
    fail error.conflict("Nobody can be removed while a drill is open.", code: "drill_open")
  }

  tx.must_change("delete from {access.households_to_edit(organizer)} where id = {id}")
}
