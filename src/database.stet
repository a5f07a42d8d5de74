// The tables. `stet test` checks every statement in the program against them.
import server/db
import server/db_rules
import server/idempotency_sql
import server/jobs_sql

pub type Migrations {}

// At startup the server runs any of these that it hasn't run before. To change a table, add a step
// at the end, and never edit one that has run. For a rule that spans rows, such as a total, add a
// step from server/db_rules (`stet doc SQL-RULES.checked`).
pub Migrations is db.Schema {
  steps = [
    // Another app has another id, so neither starts on the other's database. Only change it if you
    // copy this project to begin a new app.
    db.app_id("5fe059e05a705b17"),
    idempotency_sql.create_table,
    db.step(
      "create_block",
      "create table block (id bigserial primary key, name text not null unique)",
    ),
    db.step(
      "create_household",
      """
        create table household (
          id bigserial primary key,
          name text not null,
          block_id bigint not null references block,
          address text not null,
          phone text not null,
          languages text[] not null check (cardinality(languages) > 0),
          max_calls bigint not null check (max_calls >= 0),
          needs_assistance boolean not null);
        create index household_by_block on household (block_id, id)
        """,
    ),
    db.step(
      "create_account",
      """
        create table account (
          id bigserial primary key,
          name text not null,
          role text not null check (role in ('resident', 'leader', 'organizer')),
          household_id bigint references household on delete cascade,
          block_id bigint references block,
          token_hash bytea unique,
          check (role <> 'resident' or household_id is not null),
          check ((role = 'leader') = (block_id is not null)));
        create index account_by_household on account (household_id);
        insert into account (name, role) values ('admin', 'organizer')
        """,
    ),
    // An entry has no foreign key to its household, since an ended drill outlasts those who move.
    db.step(
      "create_drill",
      """
        create table drill (
          id bigserial primary key,
          name text not null,
          started_at timestamptz not null default now(),
          ended_at timestamptz);
        create unique index one_open_drill on drill ((true)) where ended_at is null;

        create table entry (
          drill_id bigint not null references drill,
          household_id bigint not null,
          status text not null
            check (status in ('reached', 'assigned', 'no_caller', 'no_answer', 'needs_help')),
          caller_id bigint check (status <> 'assigned' or caller_id is not null),
          calls bigint not null check (calls >= 0),
          tier bigint not null,
          primary key (drill_id, household_id));
        create index entry_by_caller on entry (drill_id, caller_id)
        """,
    ),
    db.step(
      "create_report",
      """
        create table report (
          id bigserial primary key,
          drill_id bigint not null,
          household_id bigint not null,
          outcome text not null check (outcome in ('safe', 'needs_help', 'no_answer')),
          caller_id bigint,
          account_id bigint not null,
          reported_at timestamptz not null default now(),
          foreign key (drill_id, household_id) references entry);
        create index report_by_household on report (drill_id, household_id, id)
        """,
    ),
    db_rules.on_update("report_is_final", "report", "false"),
    db_rules.always(
      "reached_only_if_reported_safe",
      "entry",
      """
        (status = 'reached') = coalesce((
          select outcome = 'safe' from report
          where report.drill_id = entry.drill_id and report.household_id = entry.household_id
          order by report.id desc limit 1), false)
        """,
    ),
    db_rules.always(
      "everyone_is_in_the_open_drill",
      "household",
      """
        not exists (
          select 1 from drill
          where drill.ended_at is null and not exists (
            select 1 from entry
            where entry.drill_id = drill.id and entry.household_id = household.id))
        """,
    ),
    db_rules.always(
      "help_stands_until_a_visit",
      "entry",
      """
        (status = 'needs_help') = coalesce((
          select outcome = 'needs_help' from report
          where report.drill_id = entry.drill_id and report.household_id = entry.household_id
            and (outcome = 'needs_help' or outcome = 'safe' and report.caller_id is null)
          order by report.id desc limit 1), false)
        """,
    ),
    db_rules.on_update(
      "replacement_caller_is_reached",
      "entry",
      """
        new.caller_id is null or new.caller_id is not distinct from old.caller_id or exists (
          select 1 from entry caller
          where caller.drill_id = new.drill_id and caller.household_id = new.caller_id
            and caller.status = 'reached')
        """,
    ),
    db_rules.on_delete("report_is_kept", "report", "false"),
    db_rules.on_delete("entry_is_kept", "entry", "false"),
    // A door-knock list is read from the register, so this household would drop off it.
    db_rules.on_delete(
      "nobody_leaves_an_open_drill",
      "household",
      "not exists (select 1 from drill where ended_at is null)",
    ),
    db.step(
      "add_entry_former_callers",
      "alter table entry add column former_callers bigint[] not null default array[]::bigint[]",
    ),
    db.step(
      "add_entry_paused",
      "alter table entry add column paused text check (paused in ('asked', 'overdue'))",
    ),
    // An older build that's still serving knows nothing of pauses, and would damage the tree.
    db_rules.always(
      "no_call_waits_on_a_pause",
      "entry",
      """
        paused is null or not exists (
          select 1 from entry callee
          where callee.drill_id = entry.drill_id and callee.caller_id = entry.household_id
            and callee.status = 'assigned')
        """,
    ),
    db.step(
      "add_drill_call_seconds",
      "alter table drill add column call_seconds bigint check (call_seconds > 0)",
    ),
    db.step("add_entry_due_at", "alter table entry add column due_at timestamptz"),
    // The earliest of its entries' times. One time for the whole drill lets one transaction, in
    // one copy of the service, pause everyone who's overdue.
    db.step(
      "add_drill_next_due_at",
      """
        alter table drill add column next_due_at timestamptz
          check (next_due_at is null or ended_at is null);
        create index drill_by_next_due_at on drill (next_due_at, id) where next_due_at is not null
        """,
    ),
    // Time-outs once ran on the job library, and nothing uses its tables now. But existing
    // databases have run this, and a step that has shipped stays in the list.
    jobs_sql.create_calls_table,
  ]
}
