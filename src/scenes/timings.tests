// The timings and mismatches that a plan shows, and the choice of masters.
import ../main { with_server }
import ./clients { leg, refusal, street }
import ./fixtures { first_town, town_with_mismatch }

with main

// ## Masters

test "each group is timed from its one master" {
  with_server(() => {
    (town, plan) = first_town()
    expect town.timings(plan).is_empty()
    town.add_street(plan, street("Ring", 90, 2, [leg(1, 50), leg(3, 60)]))
    town.add_street(plan, street("Far", 60, 5, [leg(6, -10)]))
    expect town.timings(plan) == ["90: B*0 A50 C20", "60: E*0 F50"]

    for junction in [1, 6, 3] { expect town.choose_master(plan, junction).status() == 204 }
    expect town.timings(plan) == ["90: B70 A30 C*0", "60: E10 F*0"]
    expect refusal(town.choose_master(plan, 4)) == "400 unknown_junction"
    expect town.reviewer.post("{plan}/masters", `{"junction":1}`).status() == 403
  })
}

test "joined groups keep the master that was chosen last, and get their own back when they part" {
  with_server(() => {
    (town, plan) = first_town()
    town.add_street(plan, street("North", 90, 1, [leg(2, 10)]))
    town.add_street(plan, street("South", 90, 3, [leg(4, 10)]))
    for junction in [4, 2] { _ = town.choose_master(plan, junction) }

    town.add_street(plan, street("Bridge", 90, 2, [leg(3, 30)]))
    expect town.timings(plan) == ["90: A80 B*0 C30 D40"]
    _ = town.engineer.delete("{plan}/streets/3")
    expect town.timings(plan) == ["90: A80 B*0", "90: C80 D*0"]

    _ = town.engineer.put("{plan}/streets/1", street("North", 90, 1, [leg(5, 10)]))
    expect town.timings(plan) == ["90: A*0 E10", "90: C80 D*0"]
  })
}

test "choosing one group's master doesn't cost another group its own" {
  with_server(() => {
    (town, plan) = first_town()
    north = street("North", 90, 1, [leg(2, 10)])
    town.add_street(plan, north)
    town.add_street(plan, street("South", 90, 3, [leg(4, 10)]))
    _ = town.choose_master(plan, 2)

    _ = town.engineer.delete("{plan}/streets/1")
    if each(false, true) { _ = town.choose_master(plan, 3) }
    town.add_street(plan, north)
    expect town.timings(plan) == ["90: C*0 D10", "90: A80 B*0"]
  })
}

// ## Mismatches

test "a reviewer sees a mismatch, its loop and the link to drop" {
  with_server(() => {
    (town, plan) = town_with_mismatch()
    review = town.reviewer.get("{plan}/mismatches")
    expect review.int_at("revision") == 2 and review.int_at("mismatches.size") == 1
    expect review.json_at("mismatches.0")
      == `{"drop":{"link":2,"street":{"id":1,"name":"North"},"from":{"id":2,"name":"B"},`
        + `"to":{"id":4,"name":"D"},"offset":25,"priority":1},"cycle":90,"off_by":5,"actual_offset":20}`

    found = town.reviewer.get("{plan}/mismatches/2")
    expect found.int_at("total") == -85 and found.int_at("off_by") == 5
    steps = List.filled_by(
      found.int_at("steps.size"),
      at => "{found.text_at("steps.{at}.to.name")} {found.int_at("steps.{at}.offset")}",
    )
    expect steps == ["D 25", "C -60", "A -70", "B 20"]
    expect town.reviewer.get("{plan}/mismatches/1").status() == 404
  })
}

test "dropping the suggested link removes the mismatch, and moves no light" {
  with_server(() => {
    (town, plan) = town_with_mismatch()
    expect town.timings(plan) == ["90: A*0 B20 D40 C70"]
    expect town.reviewer.patch("{plan}/links/2", `{"is_dropped":true}`).status() == 403
    expect town.set_dropped(town.add_plan("Night"), 2, true).status() == 404

    expect town.set_dropped(plan, 2, true).status() == 204
    expect town.reviewer.get("{plan}/mismatches").body == `{"revision":3,"mismatches":[]}`
    expect town.timings(plan) == ["90: A*0 B20 D40 C70"]

    expect town.set_dropped(plan, 2, false).status() == 204
    expect town.reviewer.get("{plan}/mismatches").int_at("mismatches.size") == 1
  })
}

test "of two links that tie, the later street's gives way, even once the earlier is replaced" {
  with_server(() => {
    (town, plan) = first_town()
    north = street("North", 90, 1, [leg(2, 20)])
    town.add_street(plan, north)
    town.add_street(plan, street("South", 90, 1, [leg(2, 30)]))
    expect town.engineer.put("{plan}/streets/1", north).int_at("links.0.id") == 3
    expect town.reviewer.get("{plan}/mismatches").int_at("mismatches.0.drop.link") == 2
  })
}
