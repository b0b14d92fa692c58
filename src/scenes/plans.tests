// Engineers add, copy and delete plans.
import ../main { with_server }
import ./clients { add_town, approve, leg, named, street }
import ./fixtures { town_with_mismatch }

with main

test "engineers add and delete drafts" {
  with_server(() => {
    steyr = add_town("Steyr")
    list = "{steyr.path}/plans"
    expect steyr.reviewer.post(list, named("Morning")).status() == 403
    expect steyr.engineer.post(list, named("Morning")).status() == 201
    expect steyr.reviewer.get(list).json_at("items")
      == `[{"id":1,"name":"Morning","status":"draft","revision":0}]`

    expect steyr.reviewer.delete("{list}/1").status() == 403
    expect steyr.engineer.delete("{list}/1").status() == 204
    expect steyr.engineer.get("{list}/1").status() == 404
  })
}

test "a copy of an approved plan is a draft with the same timings, and changes alone" {
  with_server(() => {
    (town, plan) = town_with_mismatch()
    town.add_street(plan, street("Alley", 60, 6, [leg(5, 10)]))
    _ = town.choose_master(plan, 4)
    _ = town.set_dropped(plan, 2, true)
    expect approve(town.reviewer, plan, 5).status() == 200
    timings: List<Text> = ["90: A50 B70 D*0 C30", "60: F*0 E10"]

    body = `{"name":"Summer","copy_of":1}`
    expect town.engineer.post("{town.path}/plans", body).body
      == `{"id":2,"name":"Summer","status":"draft","revision":0}`
    summer = "{town.path}/plans/2"
    expect town.timings(summer) == timings
    expect town.reviewer.get("{summer}/mismatches").int_at("mismatches.size") == 0

    expect town.engineer.put("{summer}/cycle", `{"cycle":100}`).status() == 204
    expect town.timings(summer) == ["100: A70 B90 D*0 C40", "100: F*0 E10"]
    expect town.timings(plan) == timings

    wels = add_town("Wels")
    expect wels.engineer.post("{wels.path}/plans", body).status() == 404
  })
}
