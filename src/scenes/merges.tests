// Merging a junction that was entered twice. Junction 5, E, is usually the duplicate.
import tasks
import server/scenarios { Reply }
import ../main { with_server }
import ./clients { Town, add_town, approve, column, fitted, hire, leg, refusal, street, wording }
import ./fixtures { first_town, town_with_mismatch }

with main

test "a merge shows the loop that a duplicate hid, and frees its name" {
  with_server(() => {
    (town, plan) = first_town()
    legs = [leg(2, 20, tolerance: 2, priority: 5), leg(3, 25, tolerance: 2, priority: 5)]
    town.add_street(plan, street("North", 90, 1, legs))
    town.add_street(plan, street("South", 90, 1, [leg(5, 40, tolerance: 3, priority: 1)]))
    expect town.timings(plan) == ["90: A*0 B20 C45 E40"] and town.mismatches(plan).is_empty()
    before = town.reviewer.get("{plan}/streets").body

    merged = town.merge(5, 3)
    expect merged.status() == 200 and merged.body == `{"id":3,"name":"C"}`
    expect town.reviewer.get("{plan}/streets").body
      == before.replace(`"to":5`, `"to":3`).replace(`"revision":2`, `"revision":3`)
    expect town.timings(plan) == ["90: A*0 B20 C45"] and town.mismatches(plan) == ["3 by -5"]
    expect fitted(town.reviewer.get("{plan}/fit")) == ["20", "23", "43"]
    expect refusal(approve(town.reviewer, plan, 2)) == "409 plan_changed"

    list = "{town.path}/junctions"
    expect column(town.reviewer.get(list), "id") == "1 2 3 4 6"
    expect town.merge(5, 3).status() == 404
    expect refusal(town.engineer.post("{plan}/streets", street("New", 90, 1, [leg(5, 10)])))
      == "400 unknown_junction"

    // No street passes the junction that takes its name.
    expect town.merge(town.add_junctions(["E"])[0], 3).status() == 200
    expect column(town.reviewer.get(list), "id") == "1 2 3 4 6" and town.revisions() == "3"
  })
}

test "a merge moves only the ends of links, and starts one revision of each plan that has those" {
  with_server(() => {
    (town, first) = first_town()
    paths: List<Text> = [first, town.add_plan("Noon"), town.add_plan("Night")]
    legs = [leg(5, 22, wanted_offset: 20, tolerance: 3), leg(3, 25, is_dropped: true)]
    town.add_street(first, street("Ring", 90, 1, legs))
    town.add_street(paths[1], street("Ring", 90, 5, [leg(3, 10)]))
    town.add_street(paths[2], street("Ring", 90, 1, [leg(2, 15)]))
    before = paths.map(plan => town.reviewer.get("{plan}/streets").json_at("streets"))

    expect town.merge(5, 2).status() == 200 and town.revisions() == "2 2 1"
    for at, plan in paths {
      expect town.reviewer.get("{plan}/streets").json_at("streets")
        == before[at].replace(`"from":5`, `"from":2`).replace(`"to":5`, `"to":2`)
    }
  })
}

test "a choice of the duplicate as master keeps its place among the others after a merge" {
  with_server(() => {
    (town, plan) = first_town()
    town.add_street(plan, street("North", 80, 1, [leg(2, 20)]))
    town.add_street(plan, street("South", 80, 5, [leg(3, 30)]))
    (from_b, from_c) = ("80: A60 B*0 C30", "80: A30 B50 C*0")
    cases: List<(List<Int>, Text)> = [
      ([5], from_b),
      ([5, 3], from_c),
      ([2, 3, 5], from_b),
      ([5, 3, 2], from_b),
    ]
    (chosen, timings) = cases[each(0..cases.size)]
    for junction in chosen { _ = town.choose_master(plan, junction) }

    expect town.merge(5, 2).status() == 200
    expect town.timings(plan) == [timings] and town.revisions() == "{3 + chosen.size}"
  })
}

test "a merge doesn't change a plan that chose the duplicate, but no longer passes it" {
  with_server(() => {
    (town, plan) = first_town()
    town.add_street(plan, street("Ring", 90, 1, [leg(5, 20)]))
    _ = town.choose_master(plan, 5)
    _ = town.engineer.put("{plan}/streets/1", street("Ring", 90, 1, [leg(2, 20)]))
    if each(false, true) { expect approve(town.reviewer, plan, 3).status() == 200 }

    expect town.merge(5, 2).status() == 200
    expect town.timings(plan) == ["90: A*0 B20"] and town.revisions() == "3"
  })
}

test "two junctions aren't merged while a link of any plan leads from one to the other" {
  with_server(() => {
    (town, plan) = first_town()
    other = town.add_plan("Night")
    town.add_street(plan, street("Ring", 90, 1, [leg(5, 20)]))
    town.add_street(other, street("Ring", 90, 2, [leg(5, 5)]))
    _ = town.set_dropped(other, 2, each(true, false))

    before = town.snapshot([plan, other])
    expect refusal(town.merge(5, 2)) == "400 self_link"
    expect refusal(town.merge(2, 5)) == "400 self_link"
    expect town.snapshot([plan, other]) == before

    _ = town.engineer.delete("{other}/streets/2")
    expect town.merge(5, 2).status() == 200
  })
}

test "a merge takes one of the town's engineers, and two of its junctions" {
  with_server(() => {
    (town, plan) = town_with_mismatch()
    wels = add_town("Wels")
    foreign = wels.add_junctions(["Z"])[0]
    before = town.snapshot([plan]) + wels.snapshot([])

    path = "{town.path}/junctions/1/merge"
    expect refusal(town.merge(1, 1)) == "400 self_link"
    expect town.engineer.post(path, `{}`).status() == 400
    expect refusal(town.merge(1, foreign)) == "400 unknown_junction"
    for into in [1, foreign] { expect town.merge(foreign, into).status() == 404 }
    expect town.reviewer.post(path, `{"into":5}`).status() == 403
    expect wels.engineer.post(path, `{"into":5}`).status() == 404
    expect town.snapshot([plan]) + wels.snapshot([]) == before
  })
}

test "a merge changes up to 100 plans" {
  with_server(() => {
    (town, plan) = first_town()
    town.add_street(plan, street("Ring", 90, 1, [leg(5, 20)]))
    paths = [plan] + List.filled_by(100, _ => town.add_copy(plan))
    town.add_street(town.add_plan("Doesn't count"), street("Ring", 90, 1, [leg(2, 20)]))
    expect refusal(town.merge(5, 2)) == "409 too_large"

    _ = town.engineer.delete(paths[100])
    expect town.merge(5, 2).status() == 200
    for path in paths[..100] { expect town.timings(path) == ["90: A*0 B20"] }
  })
}

test "a merge gets self_link, then too_large, then plan_approved, and only then cycle_clash" {
  with_server(() => {
    (town, plan) = first_town()
    town.add_street(plan, street("Ring", 90, 1, [leg(2, 20)]))
    town.add_street(plan, street("Far", 60, 3, [leg(4, 10)]))
    copies = List.filled_by(100, _ => town.add_copy(plan))
    expect approve(town.reviewer, copies[99], 0).status() == 200
    expect refusal(town.merge(2, 1)) == "400 self_link"
    expect refusal(town.merge(2, 3)) == "409 too_large"

    expect town.engineer.delete(plan).status() == 204
    expect refusal(town.merge(2, 3)) == "409 plan_approved"
  })
}

test "a junction that an approved plan passes can stay in a merge, but can't go" {
  with_server(() => {
    (town, draft) = first_town()
    approved = town.add_plan("Night")
    town.add_street(draft, street("Ring", 90, 2, [leg(3, 10), leg(5, 10)]))
    town.add_street(approved, street("Ring", 90, 1, [leg(5, 20)]))
    _ = town.set_dropped(approved, 3, each(false, true))
    expect approve(town.reviewer, approved, 2).status() == 200

    before = town.snapshot([approved, draft])
    refused = town.merge(5, 2)
    expect refusal(refused) == "409 plan_approved"
    expect wording(refused) == "409 approved plan 2 passes the duplicate"
    expect town.snapshot([approved, draft]) == before

    expect town.merge(2, 5).status() == 200 and town.timings(draft) == ["90: E*0 C10"]
    expect town.snapshot([approved])[..2] == before[..2]
  })
}

test "a merge that would give a junction two cycles in one plan changes no plan" {
  with_server(() => {
    (town, plan) = first_town()
    other = town.add_plan("Night")
    for path in [plan, other] { town.add_street(path, street("Ring", 90, 1, [leg(5, 20)])) }
    town.add_street(other, street("Far", 60, 2, [leg(3, 10)]))
    _ = town.set_dropped(other, 3, each(false, true))

    before = town.snapshot([plan, other])
    for refused in [town.merge(5, 2), town.merge(2, 5)] {
      expect refusal(refused) == "409 cycle_clash"
      expect wording(refused) == "409 plan 2 has the two on different cycles"
    }

    expect town.snapshot([plan, other]) == before

    // Each plan may give it a cycle of its own.
    _ = town.engineer.delete("{other}/streets/2")
    expect town.merge(5, 2).status() == 200 and town.timings(plan) == ["90: A*0 B20"]
  })
}

test "whatever fails, a merge happens in full or not at all, and a retry doesn't repeat it" {
  set_time_limit(5m)
  with_server(() => {
    (town, plan) = first_town()
    town.add_street(plan, street("Ring", 90, 1, [leg(5, 20), leg(3, 10)]))
    _ = town.choose_master(plan, 5)
    paths: List<Text> = [plan, town.add_copy(plan)]
    keyed = Town { ..town, engineer: town.engineer.with_header("idempotency-key", "k") }

    before = town.snapshot(paths)
    reply = simulate(() => keyed.merge(5, 2))
    between = town.snapshot(paths)

    expect keyed.merge(5, 2).body == `{"id":2,"name":"B"}` and town.revisions() == "3 1"
    for path in paths { expect town.timings(path) == ["90: A70 B*0 C10"] }
    expect between == town.snapshot(paths) or (between == before and reply.end is not :status(200))
  })
}

// Merges E into B while `rival` is sent, in a plan that has A to E. Returns the plan's timings, and
// the statuses of the merge and its rival.
fn race_merge(rival: concurrent fn(Town, Str) -> Reply) -> Text {
  (town, plan) = first_town()
  town.add_street(plan, street("Ring", 90, 1, [leg(5, 20)]))
  colleagues = Town { ..town, engineer: hire(town, :engineer).client }
  first = each(0, 1)
  replies = simulate(only: [], () => tasks.map_index(2, i => {
    if i == first { town.merge(5, 2) } else { rival(colleagues, plan) }
  }))

  "{town.timings(plan).join(", ")} after {replies[first].status()} {replies[1 - first].status()}"
}

test "when a merge races an approval, only one of them happens" {
  with_server(() => {
    outcome = race_merge((town, plan) => approve(town.reviewer, plan, 1))
    expect outcome is "90: A*0 B20 after 200 409" | "90: A*0 E20 after 409 200"
  })
}

test "when a merge races the opposite one, only one of them happens" {
  with_server(() => {
    outcome = race_merge((town, _) => town.merge(2, 5))
    expect outcome is "90: A*0 B20 after 200 400" | "90: A*0 E20 after 400 200"
  })
}

test "a street to the duplicate that races a merge is either moved or refused" {
  with_server(() => {
    body = street("Cross", 90, 5, [leg(3, 10)])
    outcome = race_merge((town, plan) => town.engineer.post("{plan}/streets", body))
    expect outcome is "90: A*0 B20 C30 after 200 201" | "90: A*0 B20 after 200 400"
  })
}
