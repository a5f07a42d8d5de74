// The door-knock list, and block leaders' reports from the door.
import format { Flat }
import json { Json }
import server/db { Tx }
import server/http
import server/verbs { Verbs }
import ./access { Bearer, CallerDetails, Contact, Member }
import ./drills
import ./report_routes { NewReport }
import ./tree_store { Recorded }

pub fn add_routes(edit router: http.Router<Bearer>) {
  router.query("GET /drills/:drill_id/door-knocks", list_knocks)
  report_routes.add(edit router, "POST /drills/:drill_id/door-knocks", report_knock)
}

spec fn is_urgent(contact: Contact) -> Bool {
  contact.needs_assistance or contact.status == :needs_help
}

// First are those who have asked for help, and then those who are registered as needing assistance.
// After that, a silence comes before a household that hasn't been tried, which may yet get a
// caller.
spec fn may_come_before(first: Contact, second: Contact) -> Bool {
  if (first.status == :needs_help) != (second.status == :needs_help) {
    first.status == :needs_help
  } else if first.needs_assistance != second.needs_assistance {
    first.needs_assistance
  } else {
    not (first.status == :no_caller and second.status == :no_answer)
  }
}

// Picks out those who need a knock, in the order that they should get one.
fn knock_list(contacts: [Contact]) -> List<Contact> {
  claim is_permutation(
    result,
    contacts.filter(contact => contact.status is not :reached | :assigned),
  )
  claim every later in 0..result.size {
    every earlier in 0..later { may_come_before(result[earlier], result[later]) }
  }

  // Nobody who needs help or assistance waits behind someone who needs neither.
  claim every later in 0..result.size {
    every earlier in 0..later { is_urgent(result[earlier]) or not is_urgent(result[later]) }
  }

  contacts
    .filter(contact => contact.status.needs_knock)
    .sorted_by(
      contact => (
        contact.status != :needs_help,
        not contact.needs_assistance,
        contact.status == :no_caller,
      )
    )
}

data Filter is http.Query { block_id: Int? = none }
data Knock is Json { contact: Flat<Contact>, caller: CallerDetails? }
data Knocks is Json { items: List<Knock> }

// It isn't paged, since it's reordered as reports come in, and a later page could skip someone.
fn list_knocks(member: Member, edit tx: Tx, drill_id: Int, filter: Filter) -> Knocks {
  // Nobody is shown a household in a block that they don't oversee.
  claim if succeeds {
    every knock in result.items {
      access.oversees(member.account, knock.contact.value.block_id)
    }
  }

  // The reply is the whole list, for the drill and the block that were asked about.
  claim if succeeds {
    any access.overseen_contacts(_, _, asked_drill, asked_block) returned contacts {
      asked_drill == drill_id
        and asked_block == filter.block_id
        and result.items.map(knock => knock.contact.value) == knock_list(contacts)
    }
  }

  // Each household has its own caller, of those that this member may see.
  claim if succeeds {
    any access.visible_callers(asker, _, asked) returned callers {
      asker.account == member.account and every knock in result.items {
        match knock.contact.value.caller_id {
          some(id) => asked.has(id) and knock.caller == callers.get(id)
          none => knock.caller is none
        }
      }
    }
  }

  contacts = access.overseen_contacts(member, edit tx, drill_id, filter.block_id)
  _ = drills.find(edit tx, drill_id)
  listed = knock_list(contacts)
  callers = access.visible_callers(member, edit tx, listed.filter_map(contact => contact.caller_id))
  items = listed.map(contact => Knock {
    contact: Flat(contact),
    caller: access.caller_among(callers, contact.caller_id),
  })

  Knocks { items }
}

// The household needn't be on the list. So a leader can correct a mistaken report, or say that a
// volunteer has gone silent since they were reached.
fn report_knock(member: Member, edit tx: Tx, drill_id: Int, new: NewReport) -> Recorded {
  access.check_is_overseer(member)
  drills.check_open(edit tx, drill_id)
  access.check_oversees(member, edit tx, drill_id, new.household_id)
  tree_store.record(edit tx, drill_id, new.made_by(caller_id: none), member.account.id.value)
}
