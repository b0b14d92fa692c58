// Rows that an earlier release saved read as before, once the server has migrated them (rule 18).
import sql
import server/scenarios { start }
import ../main { with_upgrade_from }
import ./clients { Town, admin, approve, column, fitted, leg, named, street, with_token }

with main

// Town 1's engineer is account 1. Its reviewer, if it has one, has the token "old-2".
fn old_town() -> Town {
  Town { path: "/towns/1", engineer: admin(), reviewer: with_token("Rudi", "old-2") }
}

// ## The first release

// An approved plan and a draft, as the first release saved them.
const first_release_rows: Sql = """
  insert into town values (1, 'Steyr');
  insert into membership values (1, 1, 'engineer');
  insert into junction values (1, 1, 'A'), (2, 1, 'B'), (3, 1, 'C'), (4, 1, 'D');
  insert into plan (id, town_id, name) values (1, 1, 'Morning'), (2, 1, 'Night');
  insert into street values (1, 1, 1, 'Ring', 90), (2, 1, 2, 'Ring', 60);
  insert into link values
    (1, 1, 1, 0, 1, 2, 10, 0, false), (2, 1, 1, 1, 2, 3, 10, 0, true), (3, 1, 2, 0, 4, 2, 5, 0, false);
  """

const first_release_approval: Sql =
  "update plan set status = 'approved', approved_by = 1, approved_at = now() where id = 1"

test "a plan that the first release approved keeps its names from the upgrade on" {
  with_upgrade_from(:first, [first_release_rows, first_release_approval], () => {
    town = Town { ..old_town(), reviewer: admin() }
    expect town.rename(2, "Z").status() == 200
    expect town.timings("/towns/1/plans/1") == ["90: A*0 B10", "90: C*0"]
    expect town.timings("/towns/1/plans/2") == ["60: D*0 Z5"]
  })
}

test "if the first release's approval hides a mismatch, the upgrade at least shows it" {
  way_back: Sql = "insert into link values (4, 1, 1, 2, 2, 1, 10, 0, false)"
  with_upgrade_from(:first, [first_release_rows, way_back, first_release_approval], () => {
    expect admin().get("/towns/1/plans/1/mismatches").int_at("mismatches.0.off_by") == 20
  })
}

test "names that looked alike before the upgrade stay, and get no third" {
  twins: Sql = "update junction set name = 'A ' where id = 2"
  with_upgrade_from(:first, [first_release_rows, twins], () => {
    town = Town { ..old_town(), reviewer: admin() }
    expect town.rename(2, "A ").status() == 200 and town.rename(1, "Z").status() == 200
    expect town.rename(3, "A").status() == 409
  })
}

// ## Before accounts could be listed or closed

// Account 1 has the token "old-1", and account 2, a member, has "old-2".
fn with_old_tokens(scene: fn()) {
  rows: Sql = """
    update account set token_hash = sha256('old-1');
    insert into account (name, role, token_hash) values ('Eva', 'member', sha256('old-2'))
    """
  with_upgrade_from(:before_closed_accounts, [rows], scene)
}

test "a token that account 1 had before the upgrade is refused, and ADMIN_TOKEN can be changed" {
  with_old_tokens(() => {
    expect admin().get("/towns").status() == 200
    Keys.put("ADMIN_TOKEN", "the admin's next token".bytes)
    start([])

    expect with_token("next", "the admin's next token").get("/towns").status() == 200
    expect with_token("Eva", "old-2").get("/towns").status() == 200
    expect admin().get("/towns").status() == 401
    expect with_token("leaver", "old-1").get("/towns").status() == 401
  })
}

test "a token from before the upgrade is listed with no issuer" {
  with_old_tokens(() => {
    list = admin().get("/accounts")
    expect column(list, "has_token") == "false true"
    expect column(list, "token_issued_by") == "null null"
  })
}

// ## Before links had tolerances

// Plan 1 is approved, and plan 2 is a draft with two mismatches.
fn with_old_plans(scene: fn(Town)) {
  rows: Sql = """
    insert into town values (1, 'Steyr');
    insert into account (name, role, token_hash) values ('Rudi', 'member', sha256('old-2'));
    insert into membership values (1, 1, 'engineer'), (1, 2, 'reviewer');
    insert into junction values (1, 1, 'A'), (2, 1, 'B'), (3, 1, 'C');
    insert into plan (id, town_id, name, revision) values (1, 1, 'Morning', 1), (2, 1, 'Night', 4);
    insert into street values (1, 1, 1, 'Ring', 90), (2, 1, 2, 'Ring', 60);
    insert into link values
      (1, 1, 1, 0, 1, 2, 3600, 0, false), (2, 1, 1, 1, 2, 1, -5, 0, true),
      (3, 1, 2, 0, 1, 2, 20, 5, false), (4, 1, 2, 1, 2, 3, 25, 5, false),
      (5, 1, 2, 2, 3, 1, 10, 1, false), (6, 1, 2, 3, 1, 2, -10, 1, false)
    """
  approval: Sql = """
    insert into approved_light values (1, 1, 1, 'A', 0), (1, 1, 2, 'B', 0);
    update plan set status = 'approved', approved_by = 2, approved_at = now() where id = 1
    """
  with_upgrade_from(:before_tolerances, [rows, approval], () => {
    scene(Town { path: "/towns/1", engineer: admin(), reviewer: with_token("Rudi", "old-2") })
  })
}

test "links from before the upgrade have no tolerance, and their plans read as they did" {
  with_old_plans(town => {
    (approved, draft) = ("/towns/1/plans/1", "/towns/1/plans/2")
    expect town.offsets(approved) == ["3600 of 3600±0", "-5 of -5±0"]
    expect town.timings(approved) == ["90: A*0 B0"]
    expect town.reviewer.get("{approved}/mismatches").body == `{"revision":1,"mismatches":[]}`

    expect town.offsets(draft) == ["20 of 20±0", "25 of 25±0", "10 of 10±0", "-10 of -10±0"]
    expect town.timings(draft) == ["60: A*0 B20 C45"]
    expect town.mismatches(draft) == ["5 by -5", "6 by 30"]
    expect town.reviewer.get(draft).int_at("revision") == 4
  })
}

test "the misfits of a draft from before the upgrade are its mismatches" {
  with_old_plans(town => {
    fit = town.reviewer.get("/towns/1/plans/2/fit")
    expect fitted(fit) == ["20", "25", "10 needs 5", "-10 needs 30"]
    expect fit.int_at("misfits") == 2 and fit.int_at("total_shift") == 0
  })
}

// ## Before the wider rule for names

test "names that a wider rule would refuse stay, and their plan is edited, copied and approved" {
  rows: Sql = """
    insert into town (name) values (chr(173));
    insert into account (name, role, token_hash) values (chr(173), 'member', sha256('old-2'));
    insert into membership values (1, 1, 'engineer'), (1, 2, 'reviewer');
    insert into junction (town_id, name) values (1, 'St. Pölten'), (1, 'St.Pölten'), (1, chr(173));
    insert into plan (town_id, name) values (1, chr(173)), (1, 'Night');
    insert into street (town_id, plan_id, name, cycle)
      values (1, 1, 'A / B', 90), (1, 1, 'A/B', 90), (1, 1, chr(173), 90), (1, 2, 'A - B', 60);
    insert into link (town_id, street_id, position, from_id, to_id, offset_seconds, priority, is_dropped)
      select 1, id, 0, 1, 2, 10, 0, false from street
    """
  approval: Sql = """
    insert into approved_light values (1, 2, 1, 'St. Pölten', 0), (1, 2, 2, 'St.Pölten', 10);
    update plan set status = 'approved', approved_by = 2, approved_at = now() where id = 2
    """
  with_upgrade_from(:before_wider_names, [rows, approval], () => {
    town = Town { path: "/towns/1", engineer: admin(), reviewer: with_token("Rudi", "old-2") }

    (draft, approved) = ("/towns/1/plans/1", "/towns/1/plans/2")
    expect names_at("/towns", "items") == ["\u{ad}"]
    expect names_at("/accounts", "items") == ["admin", "\u{ad}"]
    expect names_at("/towns/1/plans", "items") == ["\u{ad}", "Night"]
    expect names_at("/towns/1/junctions", "items") == ["St. Pölten", "St.Pölten", "\u{ad}"]
    expect town.timings(approved) == ["60: St. Pölten*0 St.Pölten10"]

    for (id, name, status) in [(2, "A/B", 200), (2, "A /B", 409), (3, "\u{ad}", 400)] {
      body = street(name, 90, 1, [leg(2, 10, priority: 5)])
      expect town.engineer.put("{draft}/streets/{id}", body).status() == status
    }

    expect town.engineer.post("/towns/1/junctions", named("St . Pölten")).status() == 409
    for plan in [draft, town.add_copy(draft)] {
      expect names_at("{plan}/streets", "streets") == ["A / B", "A/B", "\u{ad}"]
    }

    expect approve(town.reviewer, draft, 1).status() == 200
  })
}

fn names_at(path: Str, list: Str) -> List<Text> {
  reply = admin().get(path)
  List.filled_by(reply.int_at("{list}.size"), at => reply.text_at("{list}.{at}.name"))
}
