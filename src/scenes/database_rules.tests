// What the database refuses. These send what no route does today, as a route that's added later
// might.
import sql
import server/db
import server/test_db
import ../main { with_server }
import ./clients { add_town, admin, leg, street }
import ./fixtures {
  first_town, office, town_with_approval, town_with_mended_plan, town_with_mismatch,
}

with main

// Runs the statements in one transaction, and says how that ended.
fn outcome_of(statements: [sql.Statement]) -> Text {
  with db.Pool = db.new_pool(), db.Db = test_db.of_scene() {
    db.transaction(tx => for statement in statements { tx.execute(statement) }) catch e {
      return "{e}"
    }
  }

  "it was saved"
}

fn breaks(rule: Str, statements: [sql.Statement]) {
  expect outcome_of(statements) == "it broke the rule {rule}"
}

// The failure of a check constraint doesn't name it.
fn breaks_check(statement: sql.Statement) { expect outcome_of([statement]) == "a value is invalid" }

const database_source: Str = embed "../database.stet"

// Each entry of the list at the top of that file, up to its colon and on one line.
fn listed_in_source() -> List<Text> {
  entries = database_source.split_text("\n// - ").list()
  entries[1..].map(entry => entry.cut(':').0.replace("\n//  ", ""))
}

test "database.stet lists just the tables, indexes, checks and rules that are in force" {
  with_server(() => {
    // The server library's own tables and functions are left out.
    in_force = test_db.rows("""
      with ours as (
        select oid, relname from pg_class
        where relnamespace = 'public'::regnamespace and relkind = 'r' and relname !~ '^(st_|acted_once)')
      select format('table %s (%s)', relname, string_agg(attname, ', ' order by attnum))
        from ours join pg_attribute on attrelid = ours.oid
        where attnum > 0 and not attisdropped group by relname
      union select format('%s %s %s', case when indisunique then 'unique' else 'index' end,
          indexrelid::regclass, replace(columns, chr(34), ''))
        from ours join pg_index on indrelid = ours.oid,
          substring(pg_get_indexdef(indexrelid) from '[(].*') columns
        where not (indisprimary and columns = '(id)')
      union select 'check ' || conname
        from ours join pg_constraint on conrelid = ours.oid where contype = 'c'
      union select 'rule ' || substring(tgname from '^st_rule_(.*)_[0-9]+$')
        from pg_trigger where not tgisinternal
      union select 'function ' || proname
        from pg_proc where pronamespace = 'public'::regnamespace and proname !~ '^st_'
      """)
    expect in_force.map(row => copy (row[0] else "no name")).sorted() == listed_in_source().sorted()
  })
}

test "the database itself refuses to change an approved plan" {
  with_server(() => {
    (town, plan) = town_with_approval()
    breaks("approved_plan_is_final", ["update plan set status = 'draft', approved_by = null"])
    breaks("approved_plan_is_kept", ["delete from plan"])
    breaks("street_is_added_in_draft", ["insert into street values (9, 1, 1, 'New', 90)"])
    breaks("street_is_changed_in_draft", ["update street set cycle = 80"])
    breaks("street_is_removed_in_draft", ["delete from street"])
    breaks("new_link_is_in_draft", ["insert into link values (9, 1, 1, 2, 4, 1, 7, 0, false)"])
    breaks("changed_link_was_in_draft", ["update link set is_dropped = false"])
    breaks("removed_link_was_in_draft", ["delete from link"])
    breaks("approved_light_is_final", ["update approved_light set name = 'New'"])
    breaks("approved_light_is_kept", ["delete from approved_light"])

    town.add_street(town.add_plan("Night"), street("Cross", 90, 1, [leg(4, 7)]))
    breaks("street_stays_in_its_plan", ["update street set plan_id = 1 where plan_id = 2"])
    breaks("link_stays_on_its_street", ["update link set street_id = 1, position = 2 where id = 5"])

    expect town.timings(plan) == ["90: A*0 B20 D40 C70"]
  })
}

test "the database keeps each offset within its tolerance of a wanted offset that never moves" {
  with_server(() => {
    (town, plan) = first_town()
    town.add_street(plan, street("North", 90, 1, [leg(2, 20, tolerance: 2)]))
    breaks_check("update link set offset_seconds = 23, shift = 3")
    breaks_check("update link set offset_seconds = 17, shift = -3")
    breaks_check("update link set tolerance = -1")
    breaks_check("update link set tolerance = 3581")
    breaks("link_keeps_its_wanted_offset", ["update link set offset_seconds = 21"])

    expect outcome_of(["update link set offset_seconds = 18, shift = -2"]) == "it was saved"
    breaks_check("update link set tolerance = 1")
    expect town.offsets(plan) == ["18 of 20±2"]
  })
}

test "the database refuses a repeated name or position, and a link on another town's street" {
  with_server(() => {
    _ = town_with_mismatch()
    _ = add_town("Wels").add_junctions(["Y", "Z"])
    repeats: List<sql.Statement> = [
      "update junction set name = 'A' where id = 2",
      "update street set name = 'North'",
      "update link set position = 0",
    ]
    for statement in repeats { expect outcome_of([statement]) == "it already exists" }

    expect outcome_of(["insert into link values (9, 2, 1, 5, 7, 8, 0, 0, false)"])
      == "a link to another record doesn't allow this change"
  })
}

test "the database refuses a token for account 1" {
  with_server(() => breaks_check("update account set token_hash = 'new' where id = 1"))
}

test "the database keeps a closed account closed, with no token and no duty" {
  with_server(() => {
    _ = office()
    expect admin().delete("/accounts/2").status() == 204
    breaks("closed_account_stays_closed", ["update account set is_closed = false"])
    breaks("closed_account_has_no_duty", ["insert into membership values (1, 2, 'reviewer')"])
    breaks("closed_account_has_no_duty", [
      "update account set is_closed = true, token_hash = null, token_issued_by = null where id = 4",
    ])

    breaks_check("update account set token_hash = 'new' where id = 2")
    breaks_check("update account set token_issued_by = 1 where id = 2")
    breaks_check("update account set is_closed = true where id = 1")
  })
}

test "the database refuses a draft that gives a junction two cycles" {
  with_server(() => {
    (town, plan) = first_town()
    town.add_street(plan, street("Ring", 90, 1, [leg(2, 20)]))
    town.add_street(plan, street("Far", 60, 5, [leg(6, 20)]))

    // Each end of Far in turn meets each end of Ring.
    (junction, is_dropped) = (each(1, 2), each(false, true))
    breaks("changed_plan_shares_cycles", [
      "update plan set revision = revision + 1",
      "update link set is_dropped = {is_dropped} where id = 2",
      if each(false, true) {
        "update link set from_id = {junction} where id = 2"
      } else {
        "update link set to_id = {junction} where id = 2"
      },
    ])

    breaks("new_plan_shares_cycles", [
      "insert into plan (id, town_id, name) values (9, 1, 'New')",
      "insert into street values (8, 1, 9, 'Ring', 90), (9, 1, 9, 'Cross', 60)",
      "insert into link values (8, 1, 8, 0, 1, 2, 5, 0, false), (9, 1, 9, 0, 2, 3, 5, 0, false)",
    ])

    // Another plan may give the same junctions another cycle.
    town.add_street(town.add_plan("Night"), street("Ring", 70, 1, [leg(2, 20)]))
    expect town.timings(plan) == ["90: A*0 B20", "60: E*0 F20"]
  })
}

// Saves a time for each of A to D that has one, and approves plan 1. Account 3 is its reviewer.
fn approval_with(greens: [Int], account: Int = 3) -> List<sql.Statement> {
  [
    """
      insert into approved_light
      select 1, 1, id, name, ({greens}::int[])[id] from junction where id <= {greens.size}
      """,
    "update plan set status = 'approved', approved_by = {account}, approved_at = now() where id = 1",
  ]
}

test "the database refuses to approve a plan unless its lights meet every saved link" {
  with_server(() => {
    (town, plan) = town_with_mismatch()
    rule = "approved_times_meet_every_link"

    // Each of these misses just one of the four links.
    for greens in [[0, 15, 70, 40], [0, 20, 70, 40], [0, 20, 75, 45], [0, 20, 70, 45]] {
      breaks(rule, approval_with(greens))
    }

    breaks(rule, approval_with([]))
    breaks("plan_begins_as_draft", [
      "insert into plan values (9, 1, 'New', 'approved', 0, 3, now())",
    ])

    // D's links ask for nothing once they're dropped, but it's still one of the plan's lights.
    for link in [2, 4] { _ = town.set_dropped(plan, link, true) }
    breaks(rule, approval_with([0, 20, 70]))
    expect outcome_of(approval_with([30, 50, 10, 7])) == "it was saved"
  })
}

test "the database refuses an approval that isn't a reviewer's, or that changes the plan" {
  with_server(() => {
    (town, plan) = town_with_mended_plan()
    _ = add_town("Wels")
    greens = [0, 20, 70, 40]

    // The admin, the town's engineer, the other town's reviewer, and nobody.
    for account in [1, 2, 5, 99] {
      breaks("plan_is_approved_by_its_reviewer", approval_with(greens, account))
    }

    breaks_along("approval_changes_nothing_else", "update plan set revision = 4", greens)
    breaks_along("approval_changes_nothing_else", "update plan set name = 'New'", greens)
    breaks_along(
      "approval_changes_nothing_else",
      "update plan set chosen_masters = array[2]",
      greens,
    )
    breaks_along("changed_link_was_in_draft", "update link set priority = 9", greens)
    breaks(
      "approved_lights_have_their_names",
      approval_with(greens) + ["update junction set name = 'Z' where id = 1"],
    )
    expect outcome_of(approval_with(greens)) == "it was saved"
  })
}

// Makes a change just before an approval, in the same transaction.
fn breaks_along(rule: Str, change: sql.Statement, greens: [Int]) {
  breaks(rule, [change] + approval_with(greens))
}
