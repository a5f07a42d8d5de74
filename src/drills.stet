// Starting a drill, following how it goes, and ending it.
import error
import json { Json }
import sql { Row }
import server/db { Page, Tx }
import server/http { Created, SignedIn }
import server/row
import server/row_ids { Id }
import server/verbs { Verbs }
import ./access { Bearer, DrillHousehold, Drills, Member, Organizer }
import ./fields { CallSeconds, Name, Paging }
import ./tree { Outcome, Status }
import ./tree_routes
import ./tree_store

pub fn add_routes(edit router: http.Router<Bearer>) {
  router.read("GET /drills", list_drills)
  router.query("GET /drills/:drill_id", show_progress)
  router.query("GET /drills/:drill_id/households", list_households)
  router.query("GET /drills/:drill_id/reports", list_reports)
  tree_routes.change(edit router, "POST /drills", start_drill)
  tree_routes.change(edit router, "PATCH /drills/:drill_id", edit_drill)
  tree_routes.change(edit router, "POST /drills/:drill_id/end", end_drill)
}

pub data Drill is Json, Row {
  id: Id<Drills>,
  name: Text,
  started_at: Moment,
  ended_at: Moment?,
  call_seconds: Int?,
}

pub fn find(edit tx: Tx, drill_id: Int) -> Drill {
  error.found(tx.find<Drill>(access.drills(), drill_id))
}

pub fn check_open(edit tx: Tx, drill_id: Int) {
  if find(edit tx, drill_id).ended_at is not none {
    fail error.conflict("That drill has ended.", code: "drill_ended")
  }
}

pub fn open_drill_id(edit tx: Tx) -> Int? {
  tx.one<Int>("select id from {access.drills()} where ended_at is null")
}

fn list_drills(_: SignedIn<Bearer>, paging: Paging) -> Page<Drill> {
  db.page<Drill>(access.drills(), "id desc", paging.page())
}

type HouseholdIds = List<Int> where not it.is_empty(), "must list at least one household"

data NewDrill is Json {
  name: Name,
  confirmed_safe: HouseholdIds,
  call_seconds: CallSeconds? = none,
}

fn start_drill(organizer: Organizer, edit tx: Tx, new: NewDrill) -> Created<Drill> {
  if open_drill_id(edit tx) is not none {
    fail error.conflict("Another drill is still open.", code: "drill_open")
  }

  drill = row.required(tx.execute_one<Drill>("""
    insert into {access.drills_to_edit(organizer)} (name, call_seconds)
    values ({new.name}, {new.call_seconds})
    returning *
    """))
  tree_store.start(edit tx, drill.id.value, Set.of(new.confirmed_safe), organizer.account.id.value)
  Created(drill)
}

// A null removes the deadline, and leaving the field out keeps it.
data DrillChanges is Json { call_seconds: CallSeconds?? = none }

fn edit_drill(_: Organizer, edit tx: Tx, drill_id: Int, changes: DrillChanges) -> Drill {
  check_open(edit tx, drill_id)
  if changes.call_seconds is some(call_seconds) {
    tree_store.set_deadline(edit tx, drill_id, call_seconds)
  }

  find(edit tx, drill_id)
}

fn end_drill(organizer: Organizer, edit tx: Tx, drill_id: Int) -> Drill {
  check_open(edit tx, drill_id)
  tree_store.stop_calling(edit tx, drill_id)
  tx.must_change(
    "update {access.drills_to_edit(organizer)} set ended_at = now() where id = {drill_id}"
  )
  find(edit tx, drill_id)
}

data Counts is Json { reached: Int, assigned: Int, door_knock: Int }
data Progress is Json { drill: Drill, households: Counts }

fn count_statuses(statuses: [Status]) -> Counts {
  claim result.reached == statuses.count(status => status == :reached)
  claim result.assigned == statuses.count(status => status == :assigned)

  // Everyone else is counted as needing a knock.
  claim result.reached + result.assigned + result.door_knock == statuses.size

  Counts {
    reached: statuses.count(status => status == :reached),
    assigned: statuses.count(status => status == :assigned),
    door_knock: statuses.count(status => status.needs_knock),
  }
}

fn show_progress(member: Member, edit tx: Tx, drill_id: Int) -> Progress {
  drill = find(edit tx, drill_id)
  statuses = tx.all<Status>("select status from {access.overseen_entries(member, drill_id)}")
  Progress { drill, households: count_statuses(statuses) }
}

fn list_households(
  member: Member,
  edit tx: Tx,
  drill_id: Int,
  paging: Paging,
) -> Page<DrillHousehold> {
  // The reply is the page that was read, with nothing changed but its callers.
  claim if succeeds {
    any read_households(_, _, _, _) returned page {
      result.next == page.next
        and result.items.size == page.items.size
        and every at, item in page.items {
          result.items[at] == DrillHousehold { ..item, caller: result.items[at].caller }
        }
    }
  }

  // Each household has its own caller, of those that this member may see.
  claim if succeeds {
    any access.visible_callers(asker, _, asked) returned callers {
      asker.account == member.account and every item in result.items {
        match item.caller_id {
          some(id) => asked.has(id) and item.caller == callers.get(id)
          none => item.caller is none
        }
      }
    }
  }

  page = read_households(member, edit tx, drill_id, paging)
  callers = access.visible_callers(member, edit tx, page.items.filter_map(item => item.caller_id))
  items = page.items.map(item => DrillHousehold {
    ..item,
    caller: access.caller_among(callers, item.caller_id),
  })

  Page { items, next: page.next }
}

fn read_households(
  member: Member,
  edit tx: Tx,
  drill_id: Int,
  paging: Paging,
) -> Page<DrillHousehold> {
  households = access.overseen_households(member, drill_id)
  _ = find(edit tx, drill_id)
  tx.page<DrillHousehold>(households, "household_id", paging.page())
}

data LoggedReport is Json, Row {
  id: Int,
  household_id: Int,
  outcome: Outcome,
  caller_id: Int?,
  account_id: Int,
  reported_at: Moment,
}

fn list_reports(
  organizer: Organizer,
  edit tx: Tx,
  drill_id: Int,
  paging: Paging,
) -> Page<LoggedReport> {
  _ = find(edit tx, drill_id)
  tx.page<LoggedReport>(access.reports(organizer, drill_id), "id", paging.page())
}
