// Showing and saving a fit, and searching for a cycle. ../fit.tests checks the arithmetic.
import tasks
import ../main { with_server }
import ./clients { Town, add_town, approve, column, fitted, leg, refusal, save_fit, street }
import ./fixtures { first_town, town_with_approval }

with main

// Links 1 and 2 lead from A to C in 20±2 and 25±2 s, and the weaker link 3 asks for 40 s.
fn town_with_triangle(tolerance: Int) -> (Town, Text) {
  (town, plan) = first_town()
  legs = [leg(2, 20, tolerance: 2, priority: 5), leg(3, 25, tolerance: 2, priority: 5)]
  town.add_street(plan, street("North", 90, 1, legs))
  town.add_street(plan, street("South", 90, 1, [leg(3, 40, tolerance: tolerance, priority: 1)]))
  (town, plan)
}

// A wave in each direction between A and B, on a cycle of 80 s.
fn town_with_two_ways() -> (Town, Text) {
  (town, plan) = first_town()
  town.add_street(plan, street("North", 80, 1, [leg(2, 38, tolerance: 3, priority: 1)]))
  town.add_street(plan, street("South", 80, 2, [leg(1, 38, tolerance: 5)]))
  (town, plan)
}

test "a reviewer sees a fit, which changes nothing" {
  with_server(() => {
    (town, plan) = town_with_triangle(3)
    expect town.reviewer.get("{plan}/fit").body
      == `{"revision":2,"misfits":0,"total_shift":5,"links":[`
        + `{"link":1,"offset":20,"shift":0,"needs":null},`
        + `{"link":2,"offset":23,"shift":-2,"needs":null},`
        + `{"link":3,"offset":43,"shift":3,"needs":null}]}`

    expect town.timings(plan) == ["90: A*0 B20 C45"]
    expect refusal(approve(town.reviewer, plan, 2)) == "409 loop_mismatch"
    expect town.reviewer.get("{town.add_plan("Night")}/fit").body
      == `{"revision":0,"misfits":0,"total_shift":0,"links":[]}`
    expect town.reviewer.get("{town.path}/plans/9/fit").status() == 404
  })
}

test "a fit can be tried at another cycle" {
  with_server(() => {
    (town, plan) = town_with_two_ways()
    expect fitted(town.engineer.get("{plan}/fit")) == ["38", "42"]
    expect fitted(town.engineer.get("{plan}/fit?cycle=90")) == ["38", "38 needs 11"]
    expect town.cycles(plan) == [80, 80]
    for cycle in ["0", "3601", "ninety"] {
      expect town.engineer.get("{plan}/fit?cycle={cycle}").status() == 400
    }
  })
}

test "of two aims that tie, a fit takes the later" {
  with_server(() => {
    (town, plan) = first_town()
    town.add_street(plan, street("North", 80, 1, [leg(2, 20, tolerance: 10)]))
    town.add_street(plan, street("South", 80, 2, [leg(1, 20, tolerance: 30)]))
    fit = town.reviewer.get("{plan}/fit")
    expect fitted(fit) == ["10", "-10"] and fit.int_at("total_shift") == 40
  })
}

test "a fit that's saved can be approved, and then survives copying and fitting again" {
  with_server(() => {
    (town, plan) = town_with_triangle(3)
    shown = town.reviewer.get("{plan}/fit").body
    saved = save_fit(town.engineer, plan, 2)
    expect saved.status() == 200 and saved.body == shown.replace(`"revision":2`, `"revision":3`)

    offsets: List<Text> = ["20 of 20±2", "23 of 25±2", "43 of 40±3"]
    expect town.offsets(plan) == offsets and town.timings(plan) == ["90: A*0 B20 C43"]
    expect refusal(approve(town.reviewer, plan, 2)) == "409 plan_changed"
    expect approve(town.reviewer, plan, 3).status() == 200

    // This has the links' ids too.
    expect town.reviewer.get("{plan}/fit").body == saved.body
    expect refusal(save_fit(town.engineer, plan, each(2, 3))) == "409 plan_approved"
    expect refusal(town.set_tolerance(plan, 1, 5)) == "409 plan_approved"

    summer = town.add_copy(plan)
    expect town.offsets(summer) == offsets
    expect save_fit(town.engineer, summer, 0).int_at("revision") == 1
    expect town.offsets(summer) == offsets

    as_shown = street("Ring", 90, 1, [
      leg(2, 20, wanted_offset: 20, tolerance: 2, priority: 5),
      leg(3, 23, wanted_offset: 25, tolerance: 2, priority: 5),
    ])
    expect town.engineer.put("{summer}/streets/3", as_shown).status() == 200
    expect town.offsets(summer) == offsets
  })
}

test "a misfit fits once it has the tolerance that it needs, until another link's is narrowed" {
  with_server(() => {
    (town, plan) = town_with_triangle(0)
    fit = town.engineer.get("{plan}/fit")
    expect fitted(fit) == ["20", "25", "40 needs 1"]
    expect fit.int_at("misfits") == 1 and fit.int_at("total_shift") == 0

    expect town.set_tolerance(plan, 3, 1).status() == 204
    expect fitted(save_fit(town.engineer, plan, 3)) == ["18", "23", "41"]

    expect town.set_tolerance(plan, 1, 1).status() == 204
    expect town.offsets(plan) == ["20 of 20±1", "23 of 25±2", "41 of 40±1"]
    expect town.engineer.get(plan).int_at("revision") == 5 and town.mismatches(plan) == ["3 by -2"]

    // It's a misfit again, so it goes back to its wanted offset.
    expect fitted(save_fit(town.engineer, plan, 5)) == ["20", "25", "40 needs 2"]
    expect town.offsets(plan) == ["20 of 20±1", "25 of 25±2", "40 of 40±1"]
  })
}

test "a misfit is shown what it needs, even if it can't be given that tolerance" {
  with_server(() => {
    (town, plan) = first_town()
    town.add_street(plan, street("North", 90, 1, [leg(2, 10, priority: 5)]))
    town.add_street(plan, street("South", 90, 1, [leg(2, 3595)]))
    expect town.engineer.get("{plan}/fit").json_at("links.1")
      == `{"link":2,"offset":3595,"shift":0,"needs":15}`
    expect refusal(town.set_tolerance(plan, 2, 15)) == "400 bad_tolerance"

    // Only a fit can be tried at another cycle.
    at_84 = town.engineer.get("{plan}/timings?cycle=84")
    expect at_84.status() == 200 and at_84.body == town.engineer.get("{plan}/timings").body
  })
}

test "a fit starts from the wanted offsets, even if the offsets that were set by hand agree" {
  with_server(() => {
    (town, plan) = first_town()
    for body in [
      street("North", 90, 1, [leg(2, -20, wanted_offset: 0, tolerance: 25, priority: 2)]),
      street("Middle", 90, 1, [leg(2, 70, wanted_offset: 45, tolerance: 25, priority: 1)]),
      street("South", 90, 1, [leg(2, 70)]),
    ] {
      town.add_street(plan, body)
    }

    expect town.mismatches(plan).is_empty()
    expect fitted(save_fit(town.engineer, plan, 3)) == ["20", "20", "70 needs 40"]
    expect town.offsets(plan) == ["20 of 0±25", "20 of 45±25", "70 of 70±0"]
    expect refusal(approve(town.reviewer, plan, 4)) == "409 loop_mismatch"
  })
}

test "a fit is saved with its cycle, for every street, as one revision" {
  with_server(() => {
    (town, plan) = town_with_two_ways()
    town.add_street(plan, street("Far", 60, 5, [leg(6, 10, tolerance: 1)]))
    expect save_fit(town.engineer, plan, 3).status() == 200 and town.cycles(plan) == [80, 80, 60]

    expect fitted(save_fit(town.engineer, plan, 4, 84)) == ["41", "43", "10"]
    expect town.cycles(plan) == [84, 84, 84] and town.engineer.get(plan).int_at("revision") == 5
    expect town.offsets(plan) == ["41 of 38±3", "43 of 38±5", "10 of 10±1"]
  })
}

test "a cycle that's misspelled or misplaced in a query doesn't get the fit of another cycle" {
  with_server(() => {
    (town, plan) = first_town()
    town.add_street(plan, street("North", 90, 1, [leg(2, 42, tolerance: 3)]))
    town.add_street(plan, street("South", 90, 2, [leg(1, 42, tolerance: 3)]))
    expect fitted(town.engineer.get("{plan}/fit")) == ["45", "45"]
    expect fitted(town.engineer.get("{plan}/fit?cycle=84")) == ["42", "42"]

    for path in ["fit?cylce=84", "fit?Cycle=84", "fit/cycles?from=84&to=85&step=2"] {
      expect town.engineer.get("{plan}/{path}").status() == 400
    }

    for body in [`{"revision":2}`, `{"revision":2,"cycle":84}`] {
      expect town.engineer.post("{plan}/fit?cycle=84", body).status() == 400
    }

    expect town.revisions() == "2" and save_fit(town.engineer, plan, 2, 84).status() == 200
    expect town.offsets(plan) == ["42 of 42±3", "42 of 42±3"]
    expect town.cycles(plan) == [84, 84] and town.revisions() == "3"
  })
}

type Parameter = Text where 1 <= it.char_count() <= 8

test "no fit's route ignores a query parameter, and its refusal names it" (drawn: Parameter) {
  with_server(() => {
    (town, plan) = town_with_two_ways()
    before = town.snapshot([plan])
    routes: List<(Text, Text, List<Text>)> = [
      ("POST", "fit", []),
      ("GET", "fit", ["cycle"]),
      ("GET", "fit/cycles", ["from", "to"]),
    ]

    for (method, path, known) in routes {
      body = if method == "POST" { `{"revision":2}` } else { "" }
      rest = known.map(name => "{name}=84").join("&")
      for name in [drawn[..], "cycle", "from", "revision"].filter(name => not known.has(name)) {
        sent = name.percent_encode()
        for query in ["{sent}=84", "{sent}=&{rest}", "{rest}&{sent}"] {
          reply = town.engineer.call(method, "{plan}/{path}?{query}", body)
          expect reply.status() == 400 and reply.text_at("field") == name
        }
      }
    }

    expect town.snapshot([plan]) == before
    expect town.engineer.get("{plan}/fit?cylce=84").text_at("error").contains("cylce")

    // An escaped name is the same name, and an empty query has no parameter.
    expect fitted(town.engineer.get("{plan}/fit?%63ycle=84&")) == ["41", "43"]
    expect town.engineer.post("{plan}/fit?", `{"revision":2}`).status() == 200
  })
}

test "a fit drops nothing, and leaves a dropped link as it is" {
  with_server(() => {
    (town, plan) = first_town()
    for (offset, tolerance, priority) in [(20, 5, 9), (26, 2, 5), (14, 2, 1)] {
      to_b = leg(2, offset, tolerance: tolerance, priority: priority)
      town.add_street(plan, street("Street {priority}", 90, 1, [to_b]))
    }

    expect fitted(save_fit(town.engineer, plan, 3)) == ["24", "24", "14 needs 10"]
    expect town.mismatches(plan) == ["3 by -10"]

    _ = town.set_dropped(plan, 2, true)
    fit = save_fit(town.engineer, plan, 5)
    expect fitted(fit) == ["16", "16"] and fit.int_at("links.1.link") == 3
    expect town.offsets(plan) == ["16 of 20±5", "24 of 26±2", "16 of 14±2"]
  })
}

test "a fit that's refused changes nothing" {
  with_server(() => {
    (town, plan) = town_with_triangle(3)
    outsider = add_town("Wels").engineer
    before = town.engineer.get("{plan}/streets").body
    expect save_fit(town.reviewer, plan, 2, 80).status() == 403
    expect save_fit(outsider, plan, 2, 80).status() == 404
    expect outsider.get("{plan}/fit").status() == 404
    for revision in [1, 3] {
      expect refusal(save_fit(town.engineer, plan, revision, 80)) == "409 plan_changed"
    }

    expect save_fit(town.engineer, plan, 2, 0).status() == 400
    expect town.engineer.post("{plan}/fit", `{"cycle":80}`).status() == 400
    expect town.engineer.get("{plan}/streets").body == before
  })
}

test "when a fit races another and a narrower tolerance, it's only saved as it was seen" {
  set_time_limit(5m)
  with_server(() => {
    (town, plan) = town_with_triangle(3)
    first = each(0..3)
    replies = simulate(only: [], () => tasks.map_index(3, i => {
      if i == first { town.set_tolerance(plan, 3, 1) } else { save_fit(town.engineer, plan, 2) }
    }))

    saved = replies.count(reply => reply.status() == 200)
    refused = replies.filter(reply => reply.status() == 409).map(reply => refusal(reply))
    expect replies[first].status() == 204 and saved <= 1
    expect refused == List<Text>.filled(2 - saved, "409 plan_changed")
    expect town.offsets(plan) == ["20 of 20±2", "{25 - 2 * saved} of 25±2", "40 of 40±1"]
    expect town.engineer.get(plan).int_at("revision") == 3 + saved
  })
}

test "a plan of 1,000 links is fitted, but not one that has a dropped link too" {
  with_server(() => {
    (town, plan) = first_town()
    legs = List.filled_by(1000, at => leg(2 - at % 2, 45, tolerance: 1))
    town.add_street(plan, street("Ring", 90, 1, legs))
    expect town.reviewer.get("{plan}/fit").int_at("links.size") == 1000

    town.add_street(plan, street("Cross", 90, 1, [leg(2, 45, is_dropped: true)]))
    expect refusal(town.reviewer.get("{plan}/fit")) == "409 too_large"
    expect refusal(save_fit(town.engineer, plan, 2)) == "409 too_large"
    expect refusal(town.reviewer.get("{plan}/fit/cycles?from=90&to=90")) == "409 too_large"
    expect town.engineer.get(plan).int_at("revision") == 2
  })
}

test "saving a fit gets plan_approved before plan_changed, and that before too_large" {
  with_server(() => {
    (town, plan) = first_town()
    town.add_street(plan, street("Ring", 90, 1, List.filled_by(1001, at => leg(2 - at % 2, 45))))
    expect refusal(save_fit(town.engineer, plan, 0)) == "409 plan_changed"
    expect refusal(save_fit(town.engineer, plan, 1)) == "409 too_large"

    expect approve(town.reviewer, plan, 1).status() == 200
    expect refusal(save_fit(town.engineer, plan, 0)) == "409 plan_approved"
    expect refusal(town.engineer.get("{plan}/fit")) == "409 too_large"
  })
}

test "a search lists the fewest misfits first, then the least shift, then the shortest cycle" {
  with_server(() => {
    (town, plan) = town_with_two_ways()
    found = town.reviewer.get("{plan}/fit/cycles?from=74&to=78")
    expect column(found, "cycle") == "76 75 77 74 78"
    expect column(found, "misfits") == "0 0 0 0 0" and column(found, "total_shift") == "0 1 1 2 2"

    expect town.engineer.get("{plan}/fit/cycles?from=84&to=85").body
      == `{"revision":2,"items":[{"cycle":84,"misfits":0,"total_shift":8},`
        + `{"cycle":85,"misfits":1,"total_shift":0}]}`
    expect town.cycles(plan) == [80, 80]
  })
}

test "a search takes 1 to 61 lengths, of any plan of the caller's town" {
  with_server(() => {
    (town, plan) = town_with_approval()
    search = "{each(plan, town.add_plan("Night"))}/fit/cycles"
    for (from, to) in [(60, 120), (1, 1), (3540, 3600)] {
      expect town.reviewer.get("{search}?from={from}&to={to}").int_at("items.size") == to - from + 1
    }

    for ends in [
      "from=60&to=121", "from=90&to=80", "from=0&to=10", "from=3600&to=3601", "from=60", "to=60",
      "from=60&to=", "from=60.5&to=70",
    ] {
      expect town.reviewer.get("{search}?{ends}").status() == 400
    }

    expect add_town("Wels").engineer.get("{search}?from=60&to=120").status() == 404
    expect town.reviewer.get("{town.path}/plans/9/fit/cycles?from=60&to=120").status() == 404
  })
}
