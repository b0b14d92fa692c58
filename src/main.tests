// These tests run the real server beside an empty database, on a simulated network and clock.
import json
import random
import sql
import tasks
import server/db
import server/scenarios { Reply, TestClient }
import server/test_db
import ./account_model
import ./model { Change, Corner }
import ./scenes/clients {
  Town, add_town, admin, approve, at_revision, column, fitted, hire, named, refusal, save_fit,
  street, with_token, wording,
}
import ./scenes/fixtures { first_town, office, town_with_approval, town_with_mismatch }

with main

// ## Merges
// Junction 5, E, is usually the duplicate.

test "a merge shows the loop that a duplicate hid, and frees its name" {
  with_server(() => {
    (town, plan) = first_town()
    town.add_wave(plan, 90, 5, 1, [(2, 20, 2), (3, 25, 2)])
    town.add_wave(plan, 90, 1, 1, [(5, 40, 3)])
    expect town.timings(plan) == ["90: A*0 B20 C45 E40"] and town.mismatches(plan).is_empty()
    before = town.reviewer.get("{plan}/streets").body

    merged = town.merge(5, 3)
    expect merged.status() == 200 and merged.body == `{"id":3,"name":"C"}`
    expect town.reviewer.get("{plan}/streets").body
      == before.replace(`"to":5`, `"to":3`).replace(`"revision":2`, `"revision":3`)
    expect town.timings(plan) == ["90: A*0 B20 C45"] and town.mismatches(plan) == ["3 by -5"]
    expect fitted(town.reviewer.get("{plan}/fit")) == ["20", "23", "43"]
    expect refusal(approve(town.reviewer, plan, 2)) == "409 plan_changed"

    list = "{town.path}/junctions"
    expect column(town.reviewer.get(list), "id") == "1 2 3 4 6"
    expect town.merge(5, 3).status() == 404
    expect refusal(town.engineer.post("{plan}/streets", street("New", 90, 1, [(5, 10, 0)])))
      == "400 unknown_junction"

    // No street passes the junction that takes its name.
    expect town.merge(town.add_junctions(["E"])[0], 3).status() == 200
    expect column(town.reviewer.get(list), "id") == "1 2 3 4 6" and town.revisions() == "3"
  })
}

test "a merge moves only the ends of links, and starts one revision of each plan that has those" {
  with_server(() => {
    (town, first) = first_town()
    paths: List<Text> = [first, town.add_plan("Noon"), town.add_plan("Night")]
    town.add_street(
      first,
      `{"name":"Ring","cycle":90,"start":1,"links":[`
        + `{"to":5,"offset":22,"wanted_offset":20,"tolerance":3},`
        + `{"to":3,"offset":25,"is_dropped":true}]}`,
    )
    town.add_street(paths[1], street("Ring", 90, 5, [(3, 10, 0)]))
    town.add_street(paths[2], street("Ring", 90, 1, [(2, 15, 0)]))
    before = paths.map(plan => town.reviewer.get("{plan}/streets").json_at("streets"))

    expect town.merge(5, 2).status() == 200 and town.revisions() == "2 2 1"
    for at, plan in paths {
      expect town.reviewer.get("{plan}/streets").json_at("streets")
        == before[at].replace(`"from":5`, `"from":2`).replace(`"to":5`, `"to":2`)
    }
  })
}

test "a choice of the duplicate as master keeps its place among the others after a merge" {
  with_server(() => {
    (town, plan) = first_town()
    town.add_street(plan, street("North", 80, 1, [(2, 20, 0)]))
    town.add_street(plan, street("South", 80, 5, [(3, 30, 0)]))
    (from_b, from_c) = ("80: A60 B*0 C30", "80: A30 B50 C*0")
    cases: List<(List<Int>, Text)> = [
      ([5], from_b),
      ([5, 3], from_c),
      ([2, 3, 5], from_b),
      ([5, 3, 2], from_b),
    ]
    (chosen, timings) = cases[each(0..cases.size)]
    for junction in chosen { _ = town.choose_master(plan, junction) }

    expect town.merge(5, 2).status() == 200
    expect town.timings(plan) == [timings] and town.revisions() == "{3 + chosen.size}"
  })
}

test "a merge doesn't change a plan that chose the duplicate, but no longer passes it" {
  with_server(() => {
    (town, plan) = first_town()
    town.add_street(plan, street("Ring", 90, 1, [(5, 20, 0)]))
    _ = town.choose_master(plan, 5)
    _ = town.engineer.put("{plan}/streets/1", street("Ring", 90, 1, [(2, 20, 0)]))
    if each(false, true) { expect approve(town.reviewer, plan, 3).status() == 200 }

    expect town.merge(5, 2).status() == 200
    expect town.timings(plan) == ["90: A*0 B20"] and town.revisions() == "3"
  })
}

test "two junctions aren't merged while a link of any plan leads from one to the other" {
  with_server(() => {
    (town, plan) = first_town()
    other = town.add_plan("Night")
    town.add_street(plan, street("Ring", 90, 1, [(5, 20, 0)]))
    town.add_street(other, street("Ring", 90, 2, [(5, 5, 0)]))
    _ = town.set_dropped(other, 2, each(true, false))

    before = town.snapshot([plan, other])
    expect refusal(town.merge(5, 2)) == "400 self_link"
    expect refusal(town.merge(2, 5)) == "400 self_link"
    expect town.snapshot([plan, other]) == before

    _ = town.engineer.delete("{other}/streets/2")
    expect town.merge(5, 2).status() == 200
  })
}

test "a merge takes one of the town's engineers, and two of its junctions" {
  with_server(() => {
    (town, plan) = town_with_mismatch()
    wels = add_town("Wels")
    foreign = wels.add_junctions(["Z"])[0]
    before = town.snapshot([plan]) + wels.snapshot([])

    path = "{town.path}/junctions/1/merge"
    expect refusal(town.merge(1, 1)) == "400 self_link"
    expect town.engineer.post(path, `{}`).status() == 400
    expect refusal(town.merge(1, foreign)) == "400 unknown_junction"
    for into in [1, foreign] { expect town.merge(foreign, into).status() == 404 }
    expect town.reviewer.post(path, `{"into":5}`).status() == 403
    expect wels.engineer.post(path, `{"into":5}`).status() == 404
    expect town.snapshot([plan]) + wels.snapshot([]) == before
  })
}

test "a merge changes up to 100 plans" {
  with_server(() => {
    (town, plan) = first_town()
    town.add_street(plan, street("Ring", 90, 1, [(5, 20, 0)]))
    paths = [plan] + List.filled_by(100, _ => town.add_copy(plan))
    town.add_street(town.add_plan("Doesn't count"), street("Ring", 90, 1, [(2, 20, 0)]))
    expect refusal(town.merge(5, 2)) == "409 too_large"

    _ = town.engineer.delete(paths[100])
    expect town.merge(5, 2).status() == 200
    for path in paths[..100] { expect town.timings(path) == ["90: A*0 B20"] }
  })
}

test "a merge gets self_link, then too_large, then plan_approved, and only then cycle_clash" {
  with_server(() => {
    (town, plan) = first_town()
    town.add_street(plan, street("Ring", 90, 1, [(2, 20, 0)]))
    town.add_street(plan, street("Far", 60, 3, [(4, 10, 0)]))
    copies = List.filled_by(100, _ => town.add_copy(plan))
    expect approve(town.reviewer, copies[99], 0).status() == 200
    expect refusal(town.merge(2, 1)) == "400 self_link"
    expect refusal(town.merge(2, 3)) == "409 too_large"

    expect town.engineer.delete(plan).status() == 204
    expect refusal(town.merge(2, 3)) == "409 plan_approved"
  })
}

test "a junction that an approved plan passes can stay in a merge, but can't go" {
  with_server(() => {
    (town, draft) = first_town()
    approved = town.add_plan("Night")
    town.add_street(draft, street("Ring", 90, 2, [(3, 10, 0), (5, 10, 0)]))
    town.add_street(approved, street("Ring", 90, 1, [(5, 20, 0)]))
    _ = town.set_dropped(approved, 3, each(false, true))
    expect approve(town.reviewer, approved, 2).status() == 200

    before = town.snapshot([approved, draft])
    refused = town.merge(5, 2)
    expect refusal(refused) == "409 plan_approved"
    expect wording(refused) == "409 approved plan 2 passes the duplicate"
    expect town.snapshot([approved, draft]) == before

    expect town.merge(2, 5).status() == 200 and town.timings(draft) == ["90: E*0 C10"]
    expect town.snapshot([approved])[..2] == before[..2]
  })
}

test "a merge that would give a junction two cycles in one plan changes no plan" {
  with_server(() => {
    (town, plan) = first_town()
    other = town.add_plan("Night")
    for path in [plan, other] { town.add_street(path, street("Ring", 90, 1, [(5, 20, 0)])) }
    town.add_street(other, street("Far", 60, 2, [(3, 10, 0)]))
    _ = town.set_dropped(other, 3, each(false, true))

    before = town.snapshot([plan, other])
    for refused in [town.merge(5, 2), town.merge(2, 5)] {
      expect refusal(refused) == "409 cycle_clash"
      expect wording(refused) == "409 plan 2 has the two on different cycles"
    }

    expect town.snapshot([plan, other]) == before

    // Each plan may give it a cycle of its own.
    _ = town.engineer.delete("{other}/streets/2")
    expect town.merge(5, 2).status() == 200 and town.timings(plan) == ["90: A*0 B20"]
  })
}

test "whatever fails, a merge happens in full or not at all, and a retry doesn't repeat it" {
  set_time_limit(5m)
  with_server(() => {
    (town, plan) = first_town()
    town.add_street(plan, street("Ring", 90, 1, [(5, 20, 0), (3, 10, 0)]))
    _ = town.choose_master(plan, 5)
    paths: List<Text> = [plan, town.add_copy(plan)]
    keyed = Town { ..town, engineer: town.engineer.with_header("idempotency-key", "k") }

    before = town.snapshot(paths)
    reply = simulate(() => keyed.merge(5, 2))
    between = town.snapshot(paths)

    expect keyed.merge(5, 2).body == `{"id":2,"name":"B"}` and town.revisions() == "3 1"
    for path in paths { expect town.timings(path) == ["90: A70 B*0 C10"] }
    expect between == town.snapshot(paths) or (between == before and reply.end is not :status(200))
  })
}

// Merges E into B while `rival` is sent, in a plan that has A to E. Returns the plan's timings, and
// the statuses of the merge and its rival.
fn race_merge(rival: concurrent fn(Town, Str) -> Reply) -> Text {
  (town, plan) = first_town()
  town.add_street(plan, street("Ring", 90, 1, [(5, 20, 0)]))
  colleagues = Town { ..town, engineer: hire(town, "engineer").client }
  first = each(0, 1)
  replies = simulate(only: [], () => tasks.map_index(2, i => {
    if i == first { town.merge(5, 2) } else { rival(colleagues, plan) }
  }))

  "{town.timings(plan).join(", ")} after {replies[first].status()} {replies[1 - first].status()}"
}

test "when a merge races an approval, only one of them happens" {
  with_server(() => {
    outcome = race_merge((town, plan) => approve(town.reviewer, plan, 1))
    expect outcome is "90: A*0 B20 after 200 409" | "90: A*0 E20 after 409 200"
  })
}

test "when a merge races the opposite one, only one of them happens" {
  with_server(() => {
    outcome = race_merge((town, _) => town.merge(2, 5))
    expect outcome is "90: A*0 B20 after 200 400" | "90: A*0 E20 after 400 200"
  })
}

test "a street to the duplicate that races a merge is either moved or refused" {
  with_server(() => {
    body = street("Cross", 90, 5, [(3, 10, 0)])
    outcome = race_merge((town, plan) => town.engineer.post("{plan}/streets", body))
    expect outcome is "90: A*0 B20 C30 after 200 201" | "90: A*0 B20 after 200 400"
  })
}

// ## Against a plain model

type Action = change(Change) | rename(Corner) | mend | fit(model.ShortCycle?) | approve | start_copy

// Each case of Action is as likely as another, so a round has a few changes before one of any kind.
type Changes = List<Change> where it.size <= 3
type Rounds = List<(Changes, Action)> where it.size <= 8

test "the server agrees with a plain model after every action" (
  first: model.Street,
  rounds: Rounds,
) {
  set_time_limit(5m)
  with_server(() => {
    (town, path) = first_town()
    var trial = Trial { town, path }
    trial.act(:change(:add(first)))
    for (edits, action) in rounds {
      for change in edits { trial.act(:change(change)) }
      trial.act(action)
    }
  })
}

// The plan's one street keeps moving, and its far end is then made the master.
test "the server agrees with the model on masters whose junctions come and go" (seed: u64) {
  set_time_limit(5m)
  with_server(() => {
    (town, path) = first_town()
    var trial = Trial { town, path }
    trial.act(:change(:add(short_street(1, 2))))
    var rng = random.new(seed)
    for _ in 0..30 {
      (from, to) = (1 + rng.below(4), 1 + rng.below(4))
      trial.act(:change(:replace(0, short_street(from, to), none)))
      trial.act(:change(:choose(to)))
    }
  })
}

fn short_street(from: Corner, to: Corner) -> model.Street {
  leg = model.Leg { to, offset: 1, wanted_offset: 1, tolerance: 0, priority: 0, is_dropped: false }
  model.Street { cycle: 4, start: from, legs: [leg] }
}

// Each seed plays four rounds, which take over a second each.
type MergeSeed = u64 where it < 12

// Streets that go anywhere have most merges refused. So in most rounds they only join an odd
// junction to an even one, which leaves two pairs that have no link.
test "the server agrees with the model on every plan, after each merge" (seed: MergeSeed) {
  set_time_limit(5m)
  with_server(() => {
    (town, _) = first_town()
    round: u64 = each(0, 1, 2, 3)
    var rng = random.new(seed * 4 + round)
    var trials = List<Trial>()
    var in_town: List<Int> = [1, 2, 3, 4]
    for _ in 0..3 {
      var trial = Trial { town, path: town.add_plan("Plan") }
      for _ in 0..2 {
        trial.act(:change(:add(random_street(edit rng, round == 0))))
      }

      for _ in 0..5 { trial.act(:change(:choose(1 + rng.below(4)))) }
      if rng.below(4) == 0 { trial.act(:change(:remove(0))) }
      if rng.below(6) == 0 { trial.act(:approve) }
      trials.push(trial)
    }

    for _ in 0..12 {
      (duplicate, into) = (1 + rng.below(4), 1 + rng.below(4))
      reply = town.merge(duplicate, into)
      outcome = if reply.status() is 400 | 409 { refusal(reply) } else { "{reply.status()}" }
      expect outcome
        == model.outcome_of_merge(trials.map(trial => trial.plan), in_town, duplicate, into)
      if reply.status() == 200 {
        in_town.retain(junction => junction != duplicate)
        for edit trial in trials { trial.plan = trial.plan.merged(duplicate, into) }
      }

      for edit trial in trials { trial.compare() }
    }
  })
}

fn random_street(edit rng: random.Rng, goes_anywhere: Bool) -> model.Street {
  (first, wanted_offset) = (rng.below(4), rng.below(4))
  step = if goes_anywhere { 1 + rng.below(3) } else { 1 + 2 * rng.below(2) }
  leg = model.Leg {
    to: 1 + (first + step) % 4,
    offset: wanted_offset + rng.below(2),
    wanted_offset,
    tolerance: 1,
    priority: rng.below(3),
    is_dropped: rng.below(4) == 0,
  }

  model.Street { cycle: 3 + rng.below(2), start: 1 + first, legs: [leg] }
}

type Trial {
  town: Town,
  path: Text,
  plan: model.Plan = model.Plan {},
  names: List<Text> = ["A", "B", "C", "D"],  // the town's, which an approved plan doesn't follow
  street_ids: List<Int> = [],
  link_ids: List<Int> = [],
  actions: Int = 0,
}

fn Trial.act(edit self, action: Action) {
  @actions += 1
  (_, refused) = @plan.sort_out()
  match action {
    :change(change) => {
      status = @send(change).status()
      expect status < 500 and (status < 300) == @plan.apply(change)
    }
    :rename(junction) => {
      @names[junction - 1] = "N{@actions}."
      expect @town.rename(junction, @names[junction - 1]).status() == 200
      @plan.rename(junction, @names[junction - 1])
    }
    :mend => for at in refused {
      expect @town.set_dropped(@path, @link_ids[at], true).status() == 204
      @plan.toggle(at)
      @plan.revision += 1
    }
    :fit(cycle) => {
      @compare_search()
      seconds = cycle.map(short => Int(short))
      expect save_fit(@town.engineer, @path, @plan.revision - 1, seconds).status() == 409
      reply = save_fit(@town.engineer, @path, @plan.revision, seconds)
      if @plan.save_fit(cycle) {
        @compare_fit(reply, seconds)
      } else {
        expect refusal(reply) == "409 plan_approved"
      }
    }
    :approve => {
      may = not @plan.is_approved and not @plan.streets.is_empty() and refused.is_empty()
      expect approve(@town.reviewer, @path, @plan.revision - 1).status() == 409
      expect approve(@town.reviewer, @path, @plan.revision).status() == if may { 200 } else { 409 }
      if may { @plan.is_approved = true }
    }
    :start_copy => {
      @path = @town.add_copy(@path)
      @plan = model.Plan { streets: @plan.streets, chosen: @plan.chosen, names: @names }
    }
  }

  @compare()
}

fn Trial.compare(edit self) {
  @compare_streets()
  expect @town.timings(@path) == @plan.timings()
  @compare_mismatches()
  @compare_fit(@town.reviewer.get("{@path}/fit"), none)
}

fn Trial.send(self, change: Change) -> Reply {
  engineer = @town.engineer
  match change {
    :add(new) => engineer.post("{@path}/streets", @body_of(new))
    :replace(pick, new, age) => {
      var body = @body_of(new)
      if age is some(behind) { body = at_revision(body, @plan.revision - behind) }
      engineer.put("{@path}/streets/{one_of(@street_ids, pick)}", body)
    }
    :remove(pick) => engineer.delete("{@path}/streets/{one_of(@street_ids, pick)}")
    :set_cycle(cycle) => engineer.put("{@path}/cycle", json.object().put("cycle", cycle).finish())
    :toggle(pick) => {
      was_dropped = one_of(@plan.wishes().map(wish => Int(wish.leg.is_dropped)), pick) == 1
      @town.set_dropped(@path, one_of(@link_ids, pick), not was_dropped)
    }
    :set_tolerance(pick, tolerance) =>
      @town.set_tolerance(@path, one_of(@link_ids, pick), tolerance)
    :choose(junction) => @town.choose_master(@path, junction)
  }
}

fn one_of(ids: [Int], pick: Int) -> Int {
  if ids.is_empty() { 0 } else { ids[pick % ids.size] }
}

fn Trial.body_of(self, new: model.Street) -> Text {
  json.object()
    .put("name", "Street {@actions}")
    .put("cycle", new.cycle)
    .put("start", new.start)
    .put("links", new.legs)
    .finish()
}

// This also learns the ids that the server gave out.
fn Trial.compare_streets(edit self) {
  reply = json.parse(@town.reviewer.get("{@path}/streets").body)
  expect reply.at("revision").int() == @plan.revision

  var wishes = List<model.Wish>()
  @street_ids = []
  @link_ids = []
  for saved in reply.at("streets").items() {
    @street_ids.push(saved.at("id").int())
    for link in saved.at("links").items() {
      @link_ids.push(link.at("id").int())
      leg = link.decode<model.Leg>()
      wishes.push(model.Wish { from: link.at("from").int(), leg, cycle: saved.at("cycle").int() })
    }
  }

  expect wishes == @plan.wishes()
}

// Each mismatch's loop is added up from the model's own links.
fn Trial.compare_mismatches(self) {
  (wishes, refused) = (@plan.wishes(), @plan.sort_out().1)
  review = @town.reviewer.get("{@path}/mismatches")
  expect review.int_at("mismatches.size") == refused.size
  for number, position in refused {
    (id, weakest) = (@link_ids[position], wishes[position])
    expect review.int_at("mismatches.{number}.drop.link") == id

    shown = json.parse(@town.reviewer.get("{@path}/mismatches/{id}").body)
    var here = weakest.from, total = 0
    for step in shown.at("steps").items() {
      at = @link_ids.find(step.at("link").int()) else panic("a step takes one of the plan's links")
      model.Wish { from, leg, .. } = wishes[at]
      expect at == position or not refused.has(at)
      expect not leg.is_dropped and leg.priority >= weakest.leg.priority
      expect here == from or here == leg.to
      total += if here == from { leg.offset } else { -leg.offset }
      here = if here == from { leg.to } else { from }
      expect step.at("to").at("name").text() == @plan.names[here - 1]
    }

    expect here == weakest.from and total == shown.at("total").int() and total % weakest.cycle != 0
    off_by = review.int_at("mismatches.{number}.off_by")
    actual_offset = review.int_at("mismatches.{number}.actual_offset")
    expect (total - off_by) % weakest.cycle == 0
    expect (total - weakest.leg.offset + actual_offset) % weakest.cycle == 0
  }
}

fn Trial.compare_fit(self, reply: Reply, cycle: Int?) {
  (wishes, fit) = (@plan.wishes(), @plan.fit(cycle))
  expect reply.int_at("revision") == @plan.revision and reply.int_at("links.size") == fit.size
  expect reply.int_at("misfits") == fit.count(((_, outcome)) => outcome.needs is not none)
  expect reply.int_at("total_shift") == fit.sum(((_, outcome)) => outcome.shift.abs())
  for number, (at, outcome) in fit {
    expect reply.int_at("links.{number}.link") == @link_ids[at]
    expect reply.int_at("links.{number}.offset") == wishes[at].leg.wanted_offset + outcome.shift
    expect reply.int_at("links.{number}.shift") == outcome.shift
    expect reply.json_at("links.{number}.needs").to_int() == outcome.needs
  }
}

fn Trial.compare_search(self) {
  var expected = List<(Int, Int, Int)>()
  for cycle in 2..=12 {
    fit = @plan.fit(cycle).map(((_, outcome)) => outcome)
    misfits = fit.count(outcome => outcome.needs is not none)
    expected.push((misfits, fit.sum(outcome => outcome.shift.abs()), cycle))
  }

  reply = @town.reviewer.get("{@path}/fit/cycles?from=2&to=12")
  expect reply.int_at("revision") == @plan.revision
  expect expected.sorted() == List.filled_by(reply.int_at("items.size"), at => {
    item = "items.{at}"
    (
      reply.int_at("{item}.misfits"),
      reply.int_at("{item}.total_shift"),
      reply.int_at("{item}.cycle"),
    )
  })
}

// Requests are mostly sent with a token that works, and sometimes with any that was ever issued.
test "the list shows every way to sign in, whatever staff have done" (seed: u64) {
  set_time_limit(5m)
  with_server(() => {
    for name in ["Steyr", "Wels"] { _ = admin().post("/towns", named(name)) }
    var registry = account_model.Registry {}, rng = random.new(seed)
    var holders: List<TestClient> = [admin()]
    for _ in 0..40 {
      var token = rng.below(holders.size)
      while not registry.tokens[token].works and rng.below(8) > 0 {
        token = rng.below(holders.size)
      }

      request = registry.draw(edit rng)
      reply = send_as(holders[token], request)
      outcome = if reply.status() == 409 { refusal(reply) } else { "{reply.status()}" }
      expect outcome == registry.apply(token, request)
      if request is :issue(id) and reply.status() == 201 {
        holders.push(with_token("account {id}", reply.text_at("token")))
      }

      list = admin().get("/accounts")
      expect list.json_at("items") == json.encode(registry.accounts)
      for at, issued in registry.tokens {
        expect holders[at].get("/towns").status() == if issued.works { 200 } else { 401 }
        if at > 0 and issued.works {
          expect list.json_at("items.{issued.account - 1}.has_token") == "true"
        }
      }
    }
  })
}

fn send_as(client: TestClient, request: account_model.Request) -> Reply {
  match request {
    :add(name, role) =>
      client.post("/accounts", json.object().put("name", name).put("role", role).finish())
    :issue(id) => client.post("/accounts/{id}/token", "")
    :appoint(id, seat) =>
      client.put("/towns/{seat.town}/members/{id}", json.object().put("duty", seat.duty).finish())
    :dismiss(id, town) => client.delete("/towns/{town}/members/{id}")
    :close(id) => client.delete("/accounts/{id}")
  }
}

// ## What the database refuses
// These send what no route does today, as a route that's added later might.

// Runs the statements in one transaction, and says how that ended.
fn outcome_of(statements: [sql.Statement]) -> Text {
  with db.Pool = db.new_pool(), db.Db = test_db.of_scene() {
    db.transaction(tx => for statement in statements { tx.execute(statement) }) catch e {
      return "{e}"
    }
  }

  "it was saved"
}

fn breaks(rule: Str, statements: [sql.Statement]) {
  expect outcome_of(statements) == "it broke the rule {rule}"
}

// The failure of a check constraint doesn't name it.
fn breaks_check(statement: sql.Statement) { expect outcome_of([statement]) == "a value is invalid" }

test "the database itself refuses to change an approved plan" {
  with_server(() => {
    (town, plan) = town_with_approval()
    breaks("approved_plan_is_final", ["update plan set status = 'draft', approved_by = null"])
    breaks("approved_plan_is_kept", ["delete from plan"])
    breaks("street_is_added_in_draft", ["insert into street values (9, 1, 1, 'New', 90)"])
    breaks("street_is_changed_in_draft", ["update street set cycle = 80"])
    breaks("street_is_removed_in_draft", ["delete from street"])
    breaks("new_link_is_in_draft", ["insert into link values (9, 1, 1, 2, 4, 1, 7, 0, false)"])
    breaks("changed_link_was_in_draft", ["update link set is_dropped = false"])
    breaks("removed_link_was_in_draft", ["delete from link"])
    breaks("approved_light_is_final", ["update approved_light set name = 'New'"])
    breaks("approved_light_is_kept", ["delete from approved_light"])

    town.add_street(town.add_plan("Night"), street("Cross", 90, 1, [(4, 7, 0)]))
    breaks("street_stays_in_its_plan", ["update street set plan_id = 1 where plan_id = 2"])
    breaks("link_stays_on_its_street", ["update link set street_id = 1, position = 2 where id = 5"])

    expect town.timings(plan) == ["90: A*0 B20 D40 C70"]
  })
}

test "the database keeps each offset within its tolerance of a wanted offset that never moves" {
  with_server(() => {
    (town, plan) = first_town()
    town.add_wave(plan, 90, 0, 1, [(2, 20, 2)])
    breaks_check("update link set offset_seconds = 23, shift = 3")
    breaks_check("update link set offset_seconds = 17, shift = -3")
    breaks_check("update link set tolerance = -1")
    breaks_check("update link set tolerance = 3581")
    breaks("link_keeps_its_wanted_offset", ["update link set offset_seconds = 21"])

    expect outcome_of(["update link set offset_seconds = 18, shift = -2"]) == "it was saved"
    breaks_check("update link set tolerance = 1")
    expect town.offsets(plan) == ["18 of 20±2"]
  })
}

test "the database refuses a repeated name or position, and a link on another town's street" {
  with_server(() => {
    _ = town_with_mismatch()
    _ = add_town("Wels").add_junctions(["Y", "Z"])
    repeats: List<sql.Statement> = [
      "update junction set name = 'A' where id = 2",
      "update street set name = 'North'",
      "update link set position = 0",
    ]
    for statement in repeats { expect outcome_of([statement]) == "it already exists" }

    expect outcome_of(["insert into link values (9, 2, 1, 5, 7, 8, 0, 0, false)"])
      == "a link to another record doesn't allow this change"
  })
}

test "the database refuses a token for account 1" {
  with_server(() => breaks_check("update account set token_hash = 'new' where id = 1"))
}

test "the database keeps a closed account closed, with no token and no duty" {
  with_server(() => {
    _ = office()
    expect admin().delete("/accounts/2").status() == 204
    breaks("closed_account_stays_closed", ["update account set is_closed = false"])
    breaks("closed_account_has_no_duty", ["insert into membership values (1, 2, 'reviewer')"])
    breaks("closed_account_has_no_duty", [
      "update account set is_closed = true, token_hash = null, token_issued_by = null where id = 4",
    ])

    breaks_check("update account set token_hash = 'new' where id = 2")
    breaks_check("update account set token_issued_by = 1 where id = 2")
    breaks_check("update account set is_closed = true where id = 1")
  })
}

test "the database refuses a draft that gives a junction two cycles" {
  with_server(() => {
    (town, plan) = first_town()
    town.add_street(plan, street("Ring", 90, 1, [(2, 20, 0)]))
    town.add_street(plan, street("Far", 60, 5, [(6, 20, 0)]))

    // Each end of Far in turn meets each end of Ring.
    (junction, is_dropped) = (each(1, 2), each(false, true))
    breaks("changed_plan_shares_cycles", [
      "update plan set revision = revision + 1",
      "update link set is_dropped = {is_dropped} where id = 2",
      if each(false, true) {
        "update link set from_id = {junction} where id = 2"
      } else {
        "update link set to_id = {junction} where id = 2"
      },
    ])

    breaks("new_plan_shares_cycles", [
      "insert into plan (id, town_id, name) values (9, 1, 'New')",
      "insert into street values (8, 1, 9, 'Ring', 90), (9, 1, 9, 'Cross', 60)",
      "insert into link values (8, 1, 8, 0, 1, 2, 5, 0, false), (9, 1, 9, 0, 2, 3, 5, 0, false)",
    ])

    // Another plan may give the same junctions another cycle.
    town.add_street(town.add_plan("Night"), street("Ring", 70, 1, [(2, 20, 0)]))
    expect town.timings(plan) == ["90: A*0 B20", "60: E*0 F20"]
  })
}

// Saves a time for each of A to D that has one, and approves plan 1. Account 3 is its reviewer.
fn approval_with(greens: [Int], account: Int = 3) -> List<sql.Statement> {
  [
    """
      insert into approved_light
      select 1, 1, id, name, ({greens}::int[])[id] from junction where id <= {greens.size}
      """,
    "update plan set status = 'approved', approved_by = {account}, approved_at = now() where id = 1",
  ]
}

test "the database refuses to approve a plan unless its lights meet every saved link" {
  with_server(() => {
    (town, plan) = town_with_mismatch()
    rule = "approved_times_meet_every_link"

    // Each of these misses just one of the four links.
    for greens in [[0, 15, 70, 40], [0, 20, 70, 40], [0, 20, 75, 45], [0, 20, 70, 45]] {
      breaks(rule, approval_with(greens))
    }

    breaks(rule, approval_with([]))
    breaks("plan_begins_as_draft", [
      "insert into plan values (9, 1, 'New', 'approved', 0, 3, now())",
    ])

    // D's links ask for nothing once they're dropped, but it's still one of the plan's lights.
    for link in [2, 4] { _ = town.set_dropped(plan, link, true) }
    breaks(rule, approval_with([0, 20, 70]))
    expect outcome_of(approval_with([30, 50, 10, 7])) == "it was saved"
  })
}

test "the database refuses an approval that isn't a reviewer's, or that changes the plan" {
  with_server(() => {
    (town, plan) = town_with_mismatch()
    _ = town.set_dropped(plan, 2, true)
    _ = add_town("Wels")
    greens = [0, 20, 70, 40]

    // The admin, the town's engineer, the other town's reviewer, and nobody.
    for account in [1, 2, 5, 99] {
      breaks("plan_is_approved_by_its_reviewer", approval_with(greens, account))
    }

    breaks_along("approval_changes_nothing_else", "update plan set revision = 4", greens)
    breaks_along("approval_changes_nothing_else", "update plan set name = 'New'", greens)
    breaks_along(
      "approval_changes_nothing_else",
      "update plan set chosen_masters = array[2]",
      greens,
    )
    breaks_along("changed_link_was_in_draft", "update link set priority = 9", greens)
    breaks(
      "approved_lights_have_their_names",
      approval_with(greens) + ["update junction set name = 'Z' where id = 1"],
    )
    expect outcome_of(approval_with(greens)) == "it was saved"
  })
}

// Makes a change just before an approval, in the same transaction.
fn breaks_along(rule: Str, change: sql.Statement, greens: [Int]) {
  breaks(rule, [change] + approval_with(greens))
}
