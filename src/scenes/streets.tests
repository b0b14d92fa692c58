// Engineers enter, replace and remove streets, and change their cycle.
import tasks
import ../main { with_server }
import ./clients { add_town, approve, hire, leg, refusal, save_fit, street, wording }
import ./fixtures { first_town, ring }

with main

test "a street is a chain of links, and keeps its junctions from being deleted" {
  with_server(() => {
    (town, plan) = first_town()
    body = street("Ring", 90, 1, [leg(2, 20, priority: 5), leg(3, -15, priority: 1)])
    expect town.reviewer.post("{plan}/streets", body).status() == 403
    added = town.engineer.post("{plan}/streets", body)
    expect added.json_at("links.1")
      == `{"id":2,"from":2,"to":3,"offset":-15,"wanted_offset":-15,"tolerance":0,"priority":1,`
        + `"is_dropped":false}`

    listed = town.reviewer.get("{plan}/streets")
    expect listed.json_at("streets.0") == added.body and listed.int_at("revision") == 1
    expect town.engineer.post("{plan}/streets", body).status() == 409

    expect refusal(town.engineer.delete("{town.path}/junctions/3")) == "409 junction_in_use"
    expect town.engineer.delete(plan).status() == 204
    expect town.engineer.delete("{town.path}/junctions/3").status() == 204
  })
}

test "a street that makes no sense is refused, and leaves nothing behind" {
  with_server(() => {
    (town, plan) = first_town()
    foreign = add_town("Wels").add_junctions(["Z"])[0]
    streets = "{plan}/streets"
    expect refusal(town.engineer.post(streets, street("Ring", 90, 1, [leg(1, 0)])))
      == "400 self_link"
    expect refusal(town.engineer.post(streets, street("Ring", 90, 1, [leg(foreign, 0)])))
      == "400 unknown_junction"
    for body in [
      street("Ring", 90, 1, []),
      street("Ring", 0, 1, [leg(2, 0)]),
      street("Ring", 90, 1, [leg(2, Int.min_value())]),
      street("Ring", 90, 1, [leg(2, 0, priority: -1)]),
    ] {
      expect town.engineer.post(streets, body).status() == 400
    }

    expect town.engineer.get(streets).body == `{"revision":0,"streets":[]}`
  })
}

test "of two streets that meet with different cycles, only one is saved" {
  with_server(() => {
    (town, plan) = first_town()
    bodies = [street("Ring", 90, 1, [leg(2, 20)]), street("Cross", 60, 3, [leg(2, 20)])]
    replies = tasks.map_index(2, i => town.engineer.post("{plan}/streets", bodies[i]))
    expect replies.filter(reply => reply.status() != 201).map(reply => refusal(reply))
      == ["409 cycle_clash"]
    expect town.engineer.get("{plan}/streets").int_at("streets.size") == 1
    expect town.engineer.post("{plan}/streets", street("Far", 75, 5, [leg(6, 20)])).status() == 201
  })
}

test "a street is replaced or removed only through its own plan" {
  with_server(() => {
    (town, plan) = first_town()
    other = town.add_plan("Night")
    _ = town.engineer.post("{plan}/streets", street("Ring", 90, 1, [leg(2, 20), leg(3, 20)]))
    body = street("Outer ring", 80, 4, [leg(5, 10)])
    expect town.engineer.put("{other}/streets/1", body).status() == 404
    expect town.engineer.delete("{other}/streets/1").status() == 404

    replaced = town.engineer.put("{plan}/streets/1", body)
    expect replaced.int_at("cycle") == 80 and replaced.int_at("links.size") == 1
    expect town.engineer.get("{plan}/streets").json_at("streets") == "[{replaced.body}]"
    expect town.engineer.delete("{plan}/streets/1").status() == 204
    expect town.engineer.get("{plan}/streets").body == `{"revision":3,"streets":[]}`
  })
}

test "an engineer who names the revision that they read can't undo a colleague's edit" {
  with_server(() => {
    (town, plan) = first_town()
    (colleague, path) = (hire(town, :engineer).client, "{plan}/streets/1")
    town.add_street(plan, ring(20, 25))

    saved = town.engineer.put(path, ring(22, 25, revision: 1))
    expect saved.status() == 200
    for revision in [1, 3] {
      expect refusal(colleague.put(path, ring(20, 30, revision: revision))) == "409 plan_changed"
    }

    listed = colleague.get("{plan}/streets")
    expect listed.int_at("revision") == 2 and listed.json_at("streets") == "[{saved.body}]"

    expect colleague.put(path, ring(22, 30, revision: 2)).status() == 200
    expect colleague.put(path, ring(21, 30)).status() == 200
    expect town.timings(plan) == ["90: A*0 B21 C51"] and town.revisions() == "4"
  })
}

test "a replacement gets plan_approved before plan_changed, and that before 404" {
  with_server(() => {
    (town, plan) = first_town()
    town.add_street(plan, ring(20, 25))
    for _ in 0..3 { _ = town.engineer.put("{plan}/streets/1", ring(21, 30)) }
    town.add_street(plan, street("Far", 90, 5, [leg(6, 20)]))
    _ = town.engineer.delete("{plan}/streets/2")

    stale = street("Far", 90, 5, [leg(6, 20)], revision: 5)
    current = street("Far", 90, 5, [leg(6, 20)], revision: 6)
    expect refusal(town.engineer.put("{plan}/streets/2", stale)) == "409 plan_changed"
    expect town.engineer.put("{plan}/streets/2", current).status() == 404

    expect approve(town.reviewer, plan, 6).status() == 200
    expect refusal(town.engineer.put("{plan}/streets/1", ring(20, 25, revision: 1)))
      == "409 plan_approved"
  })
}

test "a replacement, a fit and an approval each say why their revision is refused" {
  with_server(() => {
    (town, plan) = first_town()
    town.add_street(plan, street("Ring", 90, 1, [leg(2, 20)]))
    stale = street("Ring", 90, 1, [leg(2, 20)], revision: 0)

    changed = "409 the plan is now at revision 1"
    expect wording(town.engineer.put("{plan}/streets/1", stale)) == changed
    expect wording(save_fit(town.engineer, plan, 0)) == changed
    expect wording(approve(town.reviewer, plan, 0)) == changed

    expect approve(town.reviewer, plan, 1).status() == 200
    approved = "409 an approved plan can't change, so copy it"
    expect wording(town.engineer.put("{plan}/streets/1", stale)) == approved
    expect wording(save_fit(town.engineer, plan, 0)) == approved
    expect wording(approve(town.reviewer, plan, 0)) == "409 it's already approved"
  })
}

test "of engineers who replace a street at once, from the same revision, just one is saved" {
  set_time_limit(5m)
  with_server(() => {
    (town, plan) = first_town()
    town.add_street(plan, ring(20, 25))
    engineers = List.filled_by(3, _ => hire(town, :engineer).client)
    replies = simulate(only: [], () => tasks.map_index(3, i => {
      engineers[i].put("{plan}/streets/1", ring(i, 25, revision: 1))
    }))

    saved = replies.filter(reply => reply.status() == 200).map(reply => reply.body)
    expect replies.filter(reply => reply.status() != 200).map(reply => refusal(reply))
      == ["409 plan_changed", "409 plan_changed"]
    expect town.engineer.get("{plan}/streets").json_at("streets.0") == saved[0]
    expect town.revisions() == "2"
  })
}

test "a revision that wouldn't be checked is refused" {
  with_server(() => {
    (town, plan) = first_town()
    expect town.engineer.post("{plan}/streets", ring(20, 25, revision: 0)).status() == 400
    town.add_street(plan, ring(20, 25))
    for field in [`"revision":null`, `"revision":"1"`, `"revison":1`] {
      body = ring(22, 25, revision: 1).replace(`"revision":1`, field)
      expect town.engineer.put("{plan}/streets/1", body).status() == 400
    }

    expect town.revisions() == "1"
  })
}

test "streets that meet change their cycle together" {
  with_server(() => {
    (town, plan) = first_town()
    _ = town.engineer.post("{plan}/streets", street("Ring", 90, 1, [leg(2, 20)]))
    _ = town.engineer.post("{plan}/streets", street("Cross", 90, 2, [leg(3, 20)]))
    _ = town.engineer.post("{plan}/streets", street("Far", 90, 5, [leg(6, 20)]))

    cycle = "{plan}/cycle"
    expect refusal(town.engineer.put("{plan}/streets/1", street("Ring", 70, 1, [leg(2, 20)])))
      == "409 cycle_clash"
    expect refusal(town.engineer.put(cycle, `{"cycle":70,"streets":[1]}`)) == "409 cycle_clash"
    expect refusal(town.engineer.put(cycle, `{"cycle":70,"streets":[3,9]}`)) == "400 unknown_street"
    expect town.cycles(plan) == [90, 90, 90]

    expect town.engineer.put(cycle, `{"cycle":70,"streets":[1,2,2]}`).status() == 204
    expect town.cycles(plan) == [70, 70, 90]
    expect town.engineer.put(cycle, `{"cycle":60}`).status() == 204
    expect town.cycles(plan) == [60, 60, 60]
  })
}

// This runs many times, and loses a different reply each time.
test "a retry doesn't add a street twice, even if a reply is lost" {
  with_server(() => {
    (town, plan) = first_town()
    engineer = town.engineer.with_header("idempotency-key", "k")
    body = street("Ring", 90, 1, [leg(2, 20)])
    _ = simulate(only: [:lost_reply], () => engineer.post("{plan}/streets", body))
    expect engineer.post("{plan}/streets", body).status() == 201
    expect town.engineer.get(plan).int_at("revision") == 1
  })
}
