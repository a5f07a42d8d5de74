// A neighborhood's calling tree, as an HTTP API on Postgres. Any number of copies can share the
// database. database.stet has the tables, and access/roles.stet says who may do what. NOTES.md
// lists the rules that must always hold, and README.md says what's proved of them.

import cores
import keys
import settings
import system
import server/config
import server/db { Db, Tx }
import server/http
import ./access { Bearer, Role }
import ./blocks
import ./database
import ./door_knocks
import ./calls
import ./drills
import ./accounts
import ./households
import ./time_outs
import ./tree_store
import ./turns { Line }

// A tree is written only by the function that's proved to keep its rules, except that a household
// which joins an open drill is first added to it with no caller.
claim never uses tree_store.save except [tree_store.apply]

claim never uses access.entries_for_tree except [
  tree_store.load,
  tree_store.save,
  tree_store.add_uncalled,
]

// A report is recorded only in an open drill, and in the name of someone who may make it. That's
// checked in the same transaction.
claim before tree_store.record(_, drill_id, report, account_id) inside db.change {
  drills.check_open(_, drill_id) returned _ and match report.caller_id {
    some(caller_id) => any access.check_speaks_for(member, checked) returned _ {
      member.account.id.value == account_id and checked == caller_id
    }
    none => any access.check_oversees(member, _, checked_drill, checked) returned _ {
      member.account.id.value == account_id
        and checked_drill == drill_id
        and checked == report.household_id
    }
  }
}

// The same goes for pausing a household, or resuming it.
claim before tree_store.set_paused(_, drill_id, household_id, _) inside db.change {
  drills.check_open(_, drill_id) returned _
    and access.check_may_pause(_, _, household_id) returned _
}

// Only the job times anyone out, since only it knows which reports are still in line.
claim never uses tree_store.time_out except [time_outs.pause_overdue]

fn add_routes(edit router: http.Router<Bearer>) {
  blocks.add_routes(edit router)
  accounts.add_routes(edit router)

  // These work on a whole tree, which for a full register can take more than the usual 250 ms.
  router.with(http.Options { cpu: 3s }, group => {
    households.add_routes(edit group)
    drills.add_routes(edit group)
    calls.add_routes(edit group)
    door_knocks.add_routes(edit group)
  })

  router.background(time_outs.keep_time)
  router.health("/healthz", () => true)
}

// HOSTS lists the names that the server answers to, and DATABASE_URL names the database.
fn main() {
  system.private_file_modes()  // so that this machine's other users can't read what it saves
  host = settings.host("HOST") else "127.0.0.1"
  port = settings.port("PORT") else 8080
  admin_token = Keys.get("ADMIN_TOKEN") else fail config.invalid("ADMIN_TOKEN", "it isn't set")
  if not keys.has_min_size(admin_token, 16) {
    fail config.invalid("ADMIN_TOKEN", "it's under 16 bytes, so it could be guessed")
  }

  http_config = http.Config { max_body: 65_536, staff_role: Int(Role.organizer) }

  // Check the settings first, since a migration can't be undone.
  http_config.validate(host)

  // Transactions behave as if they ran one at a time, across all copies of the server. So what a
  // handler has checked is still true when it commits.
  var opened = db.open_from_settings(db.all_serializable())

  // A change can conflict with another copy's more often than the usual 16 tries.
  opened.max_attempts = 100
  opened.migrate<database.Migrations>()

  // Up to four cores serve requests. They share what's created above, and the database's
  // connections. Each has its own copy of anything that's created inside this call
  // (`stet doc SERVICE.cores`).
  with Line = turns.Waiting.new() {
    cores.each(config.core_count(port), _ => {
      with Db = opened {
        http.serve(
          host,
          port,
          http_config,
          request => turns.sign_in(request, admin_token),
          http.json_errors,
          add_routes,
        )
      }
    })
  }
}
