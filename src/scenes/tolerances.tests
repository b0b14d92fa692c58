// A link's wanted offset and tolerance (rule 11).
import json
import ../main { with_server }
import ./clients { leg, refusal, street }
import ./fixtures { first_town }

with main

test "a link shows its wanted offset and its tolerance, and so does its copy" {
  with_server(() => {
    (town, plan) = first_town()
    town.add_street(plan, street("Ring", 90, 1, [leg(2, 23, wanted_offset: 20, tolerance: 3)]))
    legs = [leg(3, 3598, tolerance: 2), leg(4, -3598, tolerance: 2), leg(5, 0, tolerance: 3600)]
    town.add_street(plan, street("North", 90, 2, legs))
    offsets: List<Text> = ["23 of 20±3", "3598 of 3598±2", "-3598 of -3598±2", "0 of 0±3600"]
    expect town.offsets(plan) == offsets and town.offsets(town.add_copy(plan)) == offsets
    expect town.timings(plan) == ["90: A*0 B23 C21 D23 E23"]
  })
}

test "a tolerance has to allow the link's offset, and none that's out of range" {
  with_server(() => {
    (town, plan) = first_town()
    town.add_street(plan, street("North", 90, 1, [leg(2, 20, tolerance: 2)]))
    for bad in [
      leg(2, 24, wanted_offset: 20, tolerance: 3),
      leg(2, 16, wanted_offset: 20, tolerance: 3, is_dropped: true),
      leg(2, 21, wanted_offset: 20),
      leg(2, 20, tolerance: -1),
      leg(2, 3599, tolerance: 2),
      leg(2, -3599, tolerance: 2),
      leg(2, 3598, wanted_offset: 3599, tolerance: 2),
      leg(2, 3600, wanted_offset: 3601, tolerance: 1),
      leg(2, 20, tolerance: Int.max_value()),
      leg(2, 20, wanted_offset: Int.min_value()),
    ] {
      body = street("Ring", 90, 1, [bad])
      expect refusal(town.engineer.post("{plan}/streets", body)) == "400 bad_tolerance"
      expect refusal(town.engineer.put("{plan}/streets/1", body)) == "400 bad_tolerance"
    }

    expect town.offsets(plan) == ["20 of 20±2"] and town.engineer.get(plan).int_at("revision") == 1
  })
}

test "an offset that a new tolerance doesn't allow goes back to the wanted one" {
  with_server(() => {
    (town, plan) = first_town()
    offset = each(18, 22)
    town.add_street(plan, street("Ring", 90, 1, [leg(2, offset, wanted_offset: 20, tolerance: 3)]))
    expect town.set_tolerance(plan, 1, 2).status() == 204
    expect town.set_dropped(plan, 1, false).status() == 204
    expect town.offsets(plan) == ["{offset} of 20±2"]

    expect town.engineer.patch("{plan}/links/1", `{"tolerance":1,"is_dropped":true}`).status()
      == 204
    expect town.offsets(plan) == ["20 of 20±1"] and town.timings(plan) == ["90: A*0", "90: B*0"]
    expect town.engineer.get(plan).int_at("revision") == 4
  })
}

test "a change to a link that's refused changes nothing" {
  with_server(() => {
    (town, plan) = first_town()
    town.add_street(plan, street("Ring", 90, 1, [leg(2, 3596, wanted_offset: 3598, tolerance: 2)]))
    before = town.engineer.get("{plan}/streets").body
    for tolerance in [-1, 3, Int.min_value(), Int.max_value()] {
      body = json.object().put("is_dropped", true).put("tolerance", tolerance).finish()
      expect refusal(town.engineer.patch("{plan}/links/1", body)) == "400 bad_tolerance"
    }

    for body in [`{}`, `{"is_dropped":null}`, `{"tolerance":null,"is_dropped":true}`] {
      expect town.engineer.patch("{plan}/links/1", body).status() == 400
    }

    expect town.set_tolerance(town.add_plan("Night"), 1, 0).status() == 404
    expect town.reviewer.patch("{plan}/links/1", `{"tolerance":0}`).status() == 403
    expect town.engineer.get("{plan}/streets").body == before
  })
}
