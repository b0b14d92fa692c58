// Takes generated actions on a plan, in the server and in ../model.tests, and compares the two.
import json
import random
import server/scenarios { Reply }
import ../main { with_server }
import ../model { Change, Corner }
import ./clients { Town, approve, refusal, save_fit, street }
import ./fixtures { first_town }

with main

type Action = change(Change) | rename(Corner) | mend | fit(model.ShortCycle?) | approve | start_copy

// Each case of Action is as likely as another, so a round has a few changes before one of any kind.
type Changes = List<Change> where it.size <= 3
type Rounds = List<(Changes, Action)> where it.size <= 8

test "the server agrees with a plain model after every action" (
  first: model.Street,
  rounds: Rounds,
) {
  set_time_limit(5m)
  with_server(() => {
    (town, path) = first_town()
    var trial = Trial { town, path }
    trial.act(:change(:add(first)))
    for (edits, action) in rounds {
      for change in edits { trial.act(:change(change)) }
      trial.act(action)
    }
  })
}

// The plan's one street keeps moving, and its far end is then made the master.
test "the server agrees with the model on masters whose junctions come and go" (seed: u64) {
  set_time_limit(5m)
  with_server(() => {
    (town, path) = first_town()
    var trial = Trial { town, path }
    trial.act(:change(:add(short_street(1, 2))))
    var rng = random.new(seed)
    for _ in 0..30 {
      (from, to) = (1 + rng.below(4), 1 + rng.below(4))
      trial.act(:change(:replace(0, short_street(from, to), none)))
      trial.act(:change(:choose(to)))
    }
  })
}

fn short_street(from: Corner, to: Corner) -> model.Street {
  leg = model.Leg { to, offset: 1, wanted_offset: 1, tolerance: 0, priority: 0, is_dropped: false }
  model.Street { cycle: 4, start: from, legs: [leg] }
}

// Each seed plays four rounds, which take over a second each.
type MergeSeed = u64 where it < 12

// Streets that go anywhere have most merges refused. So in most rounds they only join an odd
// junction to an even one, which leaves two pairs that have no link.
test "the server agrees with the model on every plan, after each merge" (seed: MergeSeed) {
  set_time_limit(5m)
  with_server(() => {
    (town, _) = first_town()
    round: u64 = each(0, 1, 2, 3)
    var rng = random.new(seed * 4 + round)
    var trials = List<Trial>()
    var in_town: List<Int> = [1, 2, 3, 4]
    for _ in 0..3 {
      var trial = Trial { town, path: town.add_plan("Plan") }
      for _ in 0..2 {
        trial.act(:change(:add(random_street(edit rng, round == 0))))
      }

      for _ in 0..5 { trial.act(:change(:choose(1 + rng.below(4)))) }
      if rng.below(4) == 0 { trial.act(:change(:remove(0))) }
      if rng.below(6) == 0 { trial.act(:approve) }
      trials.push(trial)
    }

    for _ in 0..12 {
      (duplicate, into) = (1 + rng.below(4), 1 + rng.below(4))
      reply = town.merge(duplicate, into)
      outcome = if reply.status() is 400 | 409 { refusal(reply) } else { "{reply.status()}" }
      expect outcome
        == model.outcome_of_merge(trials.map(trial => trial.plan), in_town, duplicate, into)
      if reply.status() == 200 {
        in_town.retain(junction => junction != duplicate)
        for edit trial in trials { trial.plan = trial.plan.merged(duplicate, into) }
      }

      for edit trial in trials { trial.compare() }
    }
  })
}

fn random_street(edit rng: random.Rng, goes_anywhere: Bool) -> model.Street {
  (first, wanted_offset) = (rng.below(4), rng.below(4))
  step = if goes_anywhere { 1 + rng.below(3) } else { 1 + 2 * rng.below(2) }
  leg = model.Leg {
    to: 1 + (first + step) % 4,
    offset: wanted_offset + rng.below(2),
    wanted_offset,
    tolerance: 1,
    priority: rng.below(3),
    is_dropped: rng.below(4) == 0,
  }

  model.Street { cycle: 3 + rng.below(2), start: 1 + first, legs: [leg] }
}

type Trial {
  town: Town,
  path: Text,
  plan: model.Plan = model.Plan {},
  names: List<Text> = ["A", "B", "C", "D"],  // the town's, which an approved plan doesn't follow
  street_ids: List<Int> = [],
  link_ids: List<Int> = [],
  actions: Int = 0,
}

fn Trial.act(edit self, action: Action) {
  @actions += 1
  (_, refused) = @plan.sort_out()
  match action {
    :change(change) => {
      status = @send(change).status()
      expect status < 500 and (status < 300) == @plan.apply(change)
    }
    :rename(junction) => {
      @names[junction - 1] = "N{@actions}."
      expect @town.rename(junction, @names[junction - 1]).status() == 200
      @plan.rename(junction, @names[junction - 1])
    }
    :mend => for at in refused {
      expect @town.set_dropped(@path, @link_ids[at], true).status() == 204
      @plan.toggle(at)
      @plan.revision += 1
    }
    :fit(cycle) => {
      @compare_search()
      seconds = cycle.map(short => Int(short))
      expect save_fit(@town.engineer, @path, @plan.revision - 1, seconds).status() == 409
      reply = save_fit(@town.engineer, @path, @plan.revision, seconds)
      if @plan.save_fit(cycle) {
        @compare_fit(reply, seconds)
      } else {
        expect refusal(reply) == "409 plan_approved"
      }
    }
    :approve => {
      may = not @plan.is_approved and not @plan.streets.is_empty() and refused.is_empty()
      expect approve(@town.reviewer, @path, @plan.revision - 1).status() == 409
      expect approve(@town.reviewer, @path, @plan.revision).status() == if may { 200 } else { 409 }
      if may { @plan.is_approved = true }
    }
    :start_copy => {
      @path = @town.add_copy(@path)
      @plan = model.Plan { streets: @plan.streets, chosen: @plan.chosen, names: @names }
    }
  }

  @compare()
}

fn Trial.compare(edit self) {
  @compare_streets()
  expect @town.timings(@path) == @plan.timings()
  @compare_mismatches()
  @compare_fit(@town.reviewer.get("{@path}/fit"), none)
}

fn Trial.send(self, change: Change) -> Reply {
  (engineer, name) = (@town.engineer, "Street {@actions}")
  match change {
    :add(new) => engineer.post("{@path}/streets", street(name, new.cycle, new.start, legs_of(new)))
    :replace(pick, new, age) => {
      revision = age.map(behind => @plan.revision - behind)
      body = street(name, new.cycle, new.start, legs_of(new), revision)
      engineer.put("{@path}/streets/{one_of(@street_ids, pick)}", body)
    }
    :remove(pick) => engineer.delete("{@path}/streets/{one_of(@street_ids, pick)}")
    :set_cycle(cycle) => engineer.put("{@path}/cycle", json.object().put("cycle", cycle).finish())
    :toggle(pick) => {
      was_dropped = one_of(@plan.wishes().map(wish => Int(wish.leg.is_dropped)), pick) == 1
      @town.set_dropped(@path, one_of(@link_ids, pick), not was_dropped)
    }
    :set_tolerance(pick, tolerance) =>
      @town.set_tolerance(@path, one_of(@link_ids, pick), tolerance)
    :choose(junction) => @town.choose_master(@path, junction)
  }
}

fn one_of(ids: [Int], pick: Int) -> Int {
  if ids.is_empty() { 0 } else { ids[pick % ids.size] }
}

fn legs_of(new: model.Street) -> List<clients.Leg> {
  new.legs.map(each => {
    model.Leg { to, offset, wanted_offset, tolerance, priority, is_dropped } = each
    clients.Leg { to, offset, wanted_offset, tolerance, priority, is_dropped }
  })
}

// This also learns the ids that the server gave out.
fn Trial.compare_streets(edit self) {
  reply = json.parse(@town.reviewer.get("{@path}/streets").body)
  expect reply.at("revision").int() == @plan.revision

  var wishes = List<model.Wish>()
  @street_ids = []
  @link_ids = []
  for saved in reply.at("streets").items() {
    @street_ids.push(saved.at("id").int())
    for link in saved.at("links").items() {
      @link_ids.push(link.at("id").int())
      leg = link.decode<model.Leg>()
      wishes.push(model.Wish { from: link.at("from").int(), leg, cycle: saved.at("cycle").int() })
    }
  }

  expect wishes == @plan.wishes()
}

// Each mismatch's loop is added up from the model's own links.
fn Trial.compare_mismatches(self) {
  (wishes, refused) = (@plan.wishes(), @plan.sort_out().1)
  review = @town.reviewer.get("{@path}/mismatches")
  expect review.int_at("mismatches.size") == refused.size
  for number, position in refused {
    (id, weakest) = (@link_ids[position], wishes[position])
    expect review.int_at("mismatches.{number}.drop.link") == id

    shown = json.parse(@town.reviewer.get("{@path}/mismatches/{id}").body)
    var here = weakest.from, total = 0
    for step in shown.at("steps").items() {
      at = @link_ids.find(step.at("link").int()) else panic("a step takes one of the plan's links")
      model.Wish { from, leg, .. } = wishes[at]
      expect at == position or not refused.has(at)
      expect not leg.is_dropped and leg.priority >= weakest.leg.priority
      expect here == from or here == leg.to
      total += if here == from { leg.offset } else { -leg.offset }
      here = if here == from { leg.to } else { from }
      expect step.at("to").at("name").text() == @plan.names[here - 1]
    }

    expect here == weakest.from and total == shown.at("total").int() and total % weakest.cycle != 0
    off_by = review.int_at("mismatches.{number}.off_by")
    actual_offset = review.int_at("mismatches.{number}.actual_offset")
    expect (total - off_by) % weakest.cycle == 0
    expect (total - weakest.leg.offset + actual_offset) % weakest.cycle == 0
  }
}

fn Trial.compare_fit(self, reply: Reply, cycle: Int?) {
  (wishes, fit) = (@plan.wishes(), @plan.fit(cycle))
  expect reply.int_at("revision") == @plan.revision and reply.int_at("links.size") == fit.size
  expect reply.int_at("misfits") == fit.count(((_, outcome)) => outcome.needs is not none)
  expect reply.int_at("total_shift") == fit.sum(((_, outcome)) => outcome.shift.abs())
  for number, (at, outcome) in fit {
    expect reply.int_at("links.{number}.link") == @link_ids[at]
    expect reply.int_at("links.{number}.offset") == wishes[at].leg.wanted_offset + outcome.shift
    expect reply.int_at("links.{number}.shift") == outcome.shift
    expect reply.json_at("links.{number}.needs").to_int() == outcome.needs
  }
}

fn Trial.compare_search(self) {
  var expected = List<(Int, Int, Int)>()
  for cycle in 2..=12 {
    fit = @plan.fit(cycle).map(((_, outcome)) => outcome)
    misfits = fit.count(outcome => outcome.needs is not none)
    expected.push((misfits, fit.sum(outcome => outcome.shift.abs()), cycle))
  }

  reply = @town.reviewer.get("{@path}/fit/cycles?from=2&to=12")
  expect reply.int_at("revision") == @plan.revision
  expect expected.sorted() == List.filled_by(reply.int_at("items.size"), at => {
    item = "items.{at}"
    (
      reply.int_at("{item}.misfits"),
      reply.int_at("{item}.total_shift"),
      reply.int_at("{item}.cycle"),
    )
  })
}
