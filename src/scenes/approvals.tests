// A reviewer approves a plan, which is then exactly what they reviewed (rule 6).
import json
import tasks
import server/scenarios { kill, start }
import server/test_db
import ../main { with_server }
import ./clients { add_town, admin, approve, column, leg, refusal, street }
import ./fixtures { first_town, town_with_approval, town_with_mended_plan, town_with_mismatch }

with main

test "a reviewer approves a plan once its loops agree" {
  with_server(() => {
    (town, plan) = town_with_mismatch()
    expect refusal(approve(town.reviewer, town.add_plan("Night"), 0)) == "409 plan_empty"
    expect refusal(approve(town.reviewer, plan, 2)) == "409 loop_mismatch"

    north = street("North", 90, 1, [leg(2, 20, priority: 5), leg(4, 20, priority: 1)])
    _ = town.engineer.put("{plan}/streets/1", north)
    expect approve(town.engineer, plan, 3).status() == 403
    expect approve(add_town("Wels").reviewer, plan, 3).status() == 404
    expect approve(admin(), plan, 3).status() == 404
    expect refusal(approve(town.reviewer, plan, 2)) == "409 plan_changed"

    approved = approve(town.reviewer, plan, 3)
    expect approved.text_at("status") == "approved" and approved.int_at("approved_by") == 3
    expect refusal(approve(town.reviewer, plan, 3)) == "409 plan_approved"

    kill()
    start([])
    expect town.engineer.get(plan).body == approved.body
  })
}

test "an engineer who's made a reviewer approves their own plan, whatever others are approved" {
  with_server(() => {
    (town, first) = first_town()
    second = town.add_plan("Night")
    town.add_street(first, street("Ring", 90, 1, [leg(2, 20)]))
    town.add_street(second, street("Ring", 60, 1, [leg(2, 20)]))
    expect approve(town.reviewer, first, 1).status() == 200

    expect admin().put("{town.path}/members/2", `{"duty":"reviewer"}`).status() == 204
    expect approve(town.engineer, second, 1).int_at("approved_by") == 2
    expect column(town.reviewer.get("{town.path}/plans"), "status") == `"approved" "approved"`
  })
}

test "renaming a junction has each draft that passes it reviewed again" {
  with_server(() => {
    (town, plan) = first_town()
    (dropped, elsewhere) = (town.add_plan("Noon"), town.add_plan("Night"))
    town.add_street(plan, street("Ring", 90, 1, [leg(2, 10)]))
    town.add_street(dropped, street("Ring", 90, 3, [leg(2, 10)]))
    _ = town.set_dropped(dropped, 2, true)
    town.add_street(elsewhere, street("Far", 90, 5, [leg(6, 10)]))
    expect town.timings(plan) == ["90: A*0 B10"]

    town.swap_names_of_a_and_b()
    expect town.timings(plan) == ["90: B*0 A10"]
    expect refusal(approve(town.reviewer, plan, 1)) == "409 plan_changed"
    expect refusal(approve(town.reviewer, dropped, 2)) == "409 plan_changed"

    // A rename that's refused, or that changes nothing, costs nobody their review.
    expect town.rename(5, "F").status() == 409 and town.rename(5, "E").status() == 200
    expect town.rename(99, "Z").status() == 404
    expect approve(town.reviewer, elsewhere, 1).status() == 200
    expect approve(town.reviewer, plan, 4).status() == 200
  })
}

test "an approved plan keeps the names that were reviewed, and its copy has the new ones" {
  with_server(() => {
    (town, plan) = town_with_approval()
    reviewed = town.reviewer.get("{plan}/timings").body
    town.swap_names_of_a_and_b()
    expect town.reviewer.get("{plan}/timings").body == reviewed

    _ = town.engineer.post("{town.path}/plans", `{"name":"Summer","copy_of":1}`)
    expect town.timings("{town.path}/plans/2") == ["90: B*0 A20 D40 C70"]
  })
}

test "an approved plan shows the times that were saved and checked" {
  with_server(() => {
    (town, plan) = town_with_mismatch()
    town.add_street(plan, street("Far", 60, 6, [leg(5, -10)]))
    _ = town.set_dropped(plan, 2, true)
    _ = town.choose_master(plan, each(1..=6))
    expect approve(town.reviewer, plan, 5).status() == 200

    reply = json.parse(town.reviewer.get("{plan}/timings").body)
    var shown = List<Text>()
    for group in reply.at("groups").items() {
      for light in group.at("lights").items() {
        shown.push("{light.at("name").text()}{light.at("green_at").int()}")
      }
    }

    saved = test_db.rows("select name || green_at from approved_light order by name")
    expect shown.sorted() == saved.map(row => copy (row[0] else "no time"))
  })
}

test "when an approval races a rename, the reviewer never approves a name that they didn't see" {
  with_server(() => {
    (town, plan) = first_town()
    town.add_street(plan, street("Ring", 90, 1, [leg(2, 10)]))
    first = each(0, 1)
    replies = simulate(only: [], () => tasks.map_index(2, i => {
      if i == first { approve(town.reviewer, plan, 1) } else { town.rename(2, "Z") }
    }))

    expect replies[1 - first].status() == 200
    if replies[first].status() == 200 {
      expect town.timings(plan) == ["90: A*0 B10"]
    } else {
      expect refusal(replies[first]) == "409 plan_changed"
      expect town.timings(plan) == ["90: A*0 Z10"]
    }
  })
}

test "when an approval races a change that breaks a loop, only one of them happens" {
  with_server(() => {
    (town, plan) = town_with_mended_plan()
    first = each(0, 1)
    replies = tasks.map_index(2, i => {
      if i == first { approve(town.reviewer, plan, 3) } else { town.set_dropped(plan, 2, false) }
    })

    expect replies.count(reply => reply.status() == 409) == 1
    is_approved = town.reviewer.get(plan).text_at("status") == "approved"
    expect is_approved == (replies[first].status() == 200)
    expect town.reviewer.get("{plan}/mismatches").int_at("mismatches.size")
      == if is_approved { 0 } else { 1 }
  })
}
