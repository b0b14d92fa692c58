// A plain model of one town's work on a plan, written from NOTES.md. It uses none of the server's
// code, and scenes/against_model.tests takes the same actions in both.
import json { Json }
import ./fit_model

// Few values, so that streets often meet, tie and clash.
pub type Corner = Int where 1 <= it <= 4
type Seconds = Int where -3 <= it <= 3
type Shifted = Int where -4 <= it <= 4
type Give = Int where 0 <= it <= 1
type Rank = Int where 0 <= it <= 2
pub type ShortCycle = Int where 3 <= it <= 4
type Pick = Int where 0 <= it <= 5  // It counts round the streets or the links that there are.
type Age = Int where -1 <= it <= 1  // How far a revision that's named is behind the plan's.

pub data Leg is Json {
  to: Corner,
  offset: Shifted,
  wanted_offset: Seconds,
  tolerance: Give,
  priority: Rank,
  is_dropped: Bool,
} where (offset - wanted_offset).abs() <= tolerance

type Legs = List<Leg> where 1 <= it.size <= 3
pub data Street { cycle: ShortCycle, start: Corner, legs: Legs }

pub data Wish { from: Corner, leg: Leg, cycle: Int }

pub type Change =
  | add(Street)
  | replace(Pick, Street, Age?)
  | remove(Pick)
  | set_cycle(ShortCycle)
  | toggle(Pick)
  | set_tolerance(Pick, Give)
  | choose(Corner)

pub data Plan {
  streets: List<Street> = [],
  chosen: List<Corner> = [],
  names: List<Text> = ["A", "B", "C", "D"],
  revision: Int = 0,
  is_approved: Bool = false,
}

pub fn Plan.wishes(self) -> List<Wish> {
  var wishes = List<Wish>()
  for street in @streets {
    for at, leg in street.legs {
      from = if at == 0 { street.start } else { street.legs[at - 1].to }
      wishes.push(Wish { from, leg, cycle: street.cycle })
    }
  }

  wishes
}

// In the order that they were entered.
pub fn Plan.junctions(self) -> List<Corner> {
  Set.of(@wishes().flat_map(wish => [wish.from] + [wish.leg.to])).keys()
}

// Returns false, and changes nothing, if the change has to be refused.
pub fn Plan.apply(edit self, change: Change) -> Bool {
  if @is_approved { return false }

  var next = Plan { ..copy self, revision: @revision + 1 }
  match change {
    :add(street) => next.streets.push(street)
    :replace(pick, street, age) => {
      if age is some(behind) and behind != 0 { return false }
      if @streets.is_empty() { return false }
      next.streets[pick % @streets.size] = street
    }
    :remove(pick) => {
      if @streets.is_empty() { return false }
      _ = next.streets.remove(pick % @streets.size)
    }
    :set_cycle(cycle) => for edit street in next.streets { street.cycle = cycle }
    :toggle(pick) => {
      if @streets.is_empty() { return false }
      next.toggle(pick % @wishes().size)
    }
    :set_tolerance(pick, tolerance) => {
      if @streets.is_empty() { return false }
      next.change_leg(pick % @wishes().size, leg => {
        is_allowed = (leg.offset - leg.wanted_offset).abs() <= tolerance
        Leg { ..leg, tolerance, offset: if is_allowed { leg.offset } else { leg.wanted_offset } }
      })
    }
    :choose(junction) => {
      if not @junctions().has(junction) { return false }
      next.chosen.push(junction)
    }
  }

  if not next.makes_sense() { return false }
  self = next
  true
}

pub fn Plan.toggle(edit self, position: Int) {
  @change_leg(position, leg => Leg { ..leg, is_dropped: not leg.is_dropped })
}

fn Plan.change_leg(edit self, position: Int, changed: fn(Leg) -> Leg) {
  var at = position
  for edit street in @streets {
    if 0 <= at < street.legs.size {
      var legs = copy street.legs
      legs[at] = changed(legs[at])
      street.legs = legs
    }

    at -= street.legs.size
  }
}

fn Plan.makes_sense(self) -> Bool {
  wishes = @wishes()
  wishes.all(
    a => a.from != a.leg.to and wishes.all(b => {
      a.cycle == b.cycle or not [a.from, a.leg.to].any(end => end == b.from or end == b.leg.to)
    })
  )
}

pub fn Plan.rename(edit self, junction: Corner, name: Str) {
  if @is_approved { return }
  @names[junction - 1] = name
  if @junctions().has(junction) { @revision += 1 }
}

pub fn Plan.merged(self, duplicate: Corner, into: Corner) -> Plan {
  if not @junctions().has(duplicate) { return self }

  var next = Plan { ..copy self, revision: @revision + 1 }
  for edit street in next.streets {
    if street.start == duplicate { street.start = into }
    street.legs =
      street.legs.map(leg => if leg.to == duplicate { Leg { ..leg, to: into } } else { leg })
  }

  for edit choice in next.chosen {
    if choice == duplicate { choice = into }
  }

  next
}

// The status and any code that a merge gets, in a town that has these plans and junctions.
pub fn outcome_of_merge(plans: [Plan], junctions: [Int], duplicate: Corner, into: Corner) -> Str {
  if not junctions.has(duplicate) { return "404" }
  if not junctions.has(into) { return "400 unknown_junction" }

  merged = plans.map(plan => plan.merged(duplicate, into))
  if duplicate == into or merged.any(plan => plan.wishes().any(wish => wish.from == wish.leg.to)) {
    return "400 self_link"
  }

  if plans.any(plan => plan.is_approved and plan.junctions().has(duplicate)) {
    return "409 plan_approved"
  }

  if merged.all(plan => plan.makes_sense()) { "200" } else { "409 cycle_clash" }
}

// The time of each junction that can be reached from `start`.
fn times_from(start: Corner, kept: [Wish]) -> Map<Int, Int> {
  var times = Map<Int, Int>()
  times[start] = 0
  for _ in kept {
    for Wish { from, leg, cycle } in kept {
      if times.get(from) is some(time) { times[leg.to] = (time + leg.offset).floor_mod(cycle) }
      if times.get(leg.to) is some(time) { times[from] = (time - leg.offset).floor_mod(cycle) }
    }
  }

  times
}

// Returns the wishes that are met, and the positions of those that have to give way.
pub fn Plan.sort_out(self) -> (List<Wish>, List<Int>) {
  var kept = List<Wish>(), refused = List<Int>()
  for priority in [2, 1, 0] {
    for at, wish in @wishes() {
      if wish.leg.is_dropped or wish.leg.priority != priority { continue }
      if times_from(wish.from, kept).get(wish.leg.to) is some(time)
          and time != wish.leg.offset.floor_mod(wish.cycle) {
        refused.push(at)
      } else {
        kept.push(wish)
      }
    }
  }

  (kept, refused.sorted())
}

// The position of each wish that isn't dropped, and what a fit does with it.
pub fn Plan.fit(self, cycle: Int?) -> List<(Int, fit_model.Outcome)> {
  var positions = List<Int>(), live = List<fit_model.Wish>()
  for at, wish in @wishes() {
    Leg { to, wanted_offset, tolerance, priority, is_dropped, .. } = wish.leg
    if is_dropped { continue }
    positions.push(at)
    live.push(fit_model.Wish {
      from: wish.from,
      to,
      wanted: wanted_offset,
      tolerance,
      priority,
      cycle: cycle else wish.cycle,
    })
  }

  outcomes = fit_model.fit(live)
  List.filled_by(live.size, at => (positions[at], outcomes[at]))
}

// Returns false, and changes nothing, if that has to be refused.
pub fn Plan.save_fit(edit self, cycle: ShortCycle?) -> Bool {
  if @is_approved { return false }

  for (at, outcome) in @fit(cycle.map(seconds => Int(seconds))) {
    @change_leg(at, leg => Leg { ..leg, offset: leg.wanted_offset + outcome.shift })
  }

  for edit street in @streets { street.cycle = cycle else street.cycle }
  @revision += 1
  true
}

// In the form of `clients.Town.timings`.
pub fn Plan.timings(self) -> List<Text> {
  (kept, _) = @sort_out()
  var lines = List<Text>()
  for first in @junctions() {
    group = @junctions().filter(junction => times_from(first, kept).has(junction))
    if group[0] != first { continue }

    master = @chosen.last_where(junction => group.has(junction)) else first
    times = times_from(master, kept)
    var line = "{@wishes().filter(wish => wish.from == first or wish.leg.to == first)[0].cycle}:"
    for junction in group {
      star = if junction == master { "*" } else { "" }
      line += " {@names[junction - 1]}{star}{times[junction]}"
    }

    lines.push(line)
  }

  lines
}
