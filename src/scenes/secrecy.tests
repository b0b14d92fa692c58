// No reply to an outsider depends on what a town has planned. This takes minutes.
import server/two_worlds
import ../main { with_server }
import ./clients { add_town, admin, approve, leg, street }
import ./fixtures { first_town }

with main

// Steyr's work differs in every name, number and status. It has as many rows either way, since ids
// count up across towns (NOTES.md).
test "outsiders and staff can't tell what a town has planned, even by a refusal" {
  set_time_limit(20m)
  two_worlds.run(with_server, worlds => {
    (steyr, plan) = first_town()
    wels = add_town("Wels")
    _ = worlds.secretly_either(
      owner: steyr.engineer,
      outsiders: [wels.engineer, wels.reviewer, admin()],
      () => {
        _ = steyr.rename(1, "Bahnhof")
        _ = steyr.add_plan("Parade")
        both_ways = street("Ring", 90, 1, [leg(2, 20, priority: 1), leg(1, 70, priority: 1)])
        steyr.add_street(plan, both_ways)
        approve(steyr.reviewer, plan, 1)
      },
      () => {
        _ = steyr.rename(2, "Tabor")
        _ = steyr.add_plan("Roadworks")
        steyr.add_street(plan, street("Cross", 60, 3, [leg(4, 20), leg(3, 20, priority: 5)]))
        steyr.choose_master(plan, 4)
      },
    )

    // Wels tries Steyr's names and ids in its own town, where it's let in.
    ids = wels.add_junctions(["Bahnhof", "Tabor"])
    own = wels.add_plan("Parade")
    wels.add_street(own, street("Ring", 60, ids[0], [leg(ids[1], 5)]))
    for junction in [1, 3] {
      _ = wels.engineer.post("{own}/streets", street("Cross", 60, junction, [leg(ids[0], 5)]))
      _ = wels.engineer.delete("{wels.path}/junctions/{junction}")
      _ = wels.rename(junction, "Mine")
    }

    _ = wels.merge(1, ids[0])
    _ = wels.merge(ids[0], 1)

    _ = wels.engineer.post("{wels.path}/plans", `{"name":"Copy","copy_of":1}`)
    _ = wels.set_dropped("{wels.path}/plans/1", 1, true)
    _ = approve(wels.reviewer, "{wels.path}/plans/1", 1)

    // A change to a link has no required field, so the test can't make one up. This one would be
    // saved in just one of the two worlds.
    for outsider in [wels.engineer, wels.reviewer, admin()] {
      _ = outsider.patch("{plan}/links/2", `{"tolerance":5,"is_dropped":true}`)
    }

    worlds.also_get(["{plan}/fit/cycles?from=40&to=42"])
  })
}
