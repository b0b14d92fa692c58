// A network with its times worked out, and the timing that each junction gets from its master.
part proofs/waves

import ./forest { Forest, are_grouped, lag }
import ./network { Cycle, JunctionId, Link, Network }
import ./walks { Step, Walk, joins, leads }

pub type Waves { pub readonly network: Network, pub readonly forest: Forest }
  claim every junction: JunctionId {
    @forest.places.has(junction) == @network.cycles.has(junction)
  }
  claim every link in @forest.followed { @network.links.has(link) and not link.is_dropped }
  claim every link in @network.links { link.is_dropped or @forest.spans(link) }

pub fn Waves.of(take network: Network) -> Waves {
  claim identical(result.network, old network)

  forest = Forest.of(network)
  Waves { network, forest }
}

// The junction turns green `green_at` seconds after its master, and again in each cycle.
pub data Timing { master: JunctionId, cycle: Cycle, green_at: Int }
pub type Timings = Map<JunctionId, Timing>

// How long after `a` turns green `b` next does.
pub spec fn relative(a: Timing, b: Timing) -> Int { (b.green_at - a.green_at).floor_mod(a.cycle) }

// `chosen` has the junctions that engineers have made masters, oldest first.
pub fn Waves.timings(self, chosen: [JunctionId]) -> Timings {
  claim @is_timed_by(result)

  // Linked junctions have the same master, and a master has no other master.
  claim every link in @network.links {
    link.is_dropped or result[link.from].master == result[link.to].master
  }

  claim every _, timing in result {
    result.get(timing.master) is some(own) and own.master == timing.master and own.green_at == 0
  }

  claim every junction, timing in result { result[timing.master].cycle == timing.cycle } by {
    group_shares_cycle(self, timing.master, junction)
  }

  // Links lead from a junction's master to it, so groups that aren't linked don't share one.
  claim every junction, timing in result {
    joins(
      @forest.followed,
      0,
      timing.master,
      junction,
      lag(@forest.places, timing.master, junction),
    )
  } by {
    forest.joins_in_group(@forest, 0, timing.master, junction)
  }

  // The latest choice takes effect.
  claim if chosen.last() is some(latest) and result.get(latest) is some(timing) {
    timing.master == latest
  }

  // A choice only gives way to a later one.
  claim every at, choice in chosen {
    if result.get(choice) is some(timing) { is_chosen_since(chosen, at, timing.master) }
  }

  masters = @masters(chosen)
  var timings = Timings()
  for junction, cycle in @network.cycles {
    invariant every done: JunctionId {
      timings.has(done) == (@network.cycles.has(done) and not _rest.has(done))
    }

    invariant every done, timing in timings {
      @is_timing_of(done, timing) and masters.get(@forest.places[done].root) == timing.master
    }

    place = @forest.places[junction]
    master = masters[place.root]
    green_at = (place.time - @forest.places[master].time).floor_mod(cycle)
    timings[junction] = Timing { master, cycle, green_at }
  }

  timings
}

pub spec fn is_chosen_since(chosen: [JunctionId], at: Int, junction: JunctionId) -> Bool {
  any later, choice in chosen { later >= at and choice == junction }
}

// Every junction has a timing, from its group's one master.
pub spec fn Waves.is_timed_by(self, timings: Timings) -> Bool {
  every junction: JunctionId { timings.has(junction) == @network.cycles.has(junction) }
    and every junction, timing in timings { @is_timing_of(junction, timing) }
    and every a, first in timings {
      every b, second in timings {
        if are_grouped(@forest.places, a, b) { first.master == second.master }
      }
    }
}

pub spec fn Waves.is_timing_of(self, junction: JunctionId, timing: Timing) -> Bool {
  @network.cycles.get(junction) == timing.cycle
    and are_grouped(@forest.places, timing.master, junction)
    and timing.green_at == lag(@forest.places, timing.master, junction).floor_mod(timing.cycle)
}

// Returns each group's master, by its root. If none was chosen, it's the one that was entered
// first.
fn Waves.masters(self, chosen: [JunctionId]) -> Map<JunctionId, JunctionId> {
  claim every root, master in result { @forest.places.get(master)?.root == root }
  claim if chosen.last() is some(latest) and @forest.places.get(latest) is some(place) {
    result.get(place.root) == latest
  }

  claim every at, choice in chosen {
    if @forest.places.get(choice) is some(place) {
      result.get(place.root) is some(master) and is_chosen_since(chosen, at, master)
    }
  }

  var masters = Map<JunctionId, JunctionId>()
  for junction, place in @forest.places {
    if not masters.has(place.root) { masters[place.root] = junction }
  }

  for at, junction in chosen {
    invariant every done in 0..at {
      if @forest.places.get(chosen[done]) is some(place) {
        masters.get(place.root) is some(master) and is_chosen_since(chosen, done, master)
      }
    }

    // A junction may have left the plan since it was chosen.
    if @forest.places.get(junction) is some(place) { masters[place.root] = junction }
  }

  masters
}

// Choosing different masters never changes which lights are in one group, or their relative timing.
pub proof fn masters_change_nothing(
  waves: Waves,
  one: [JunctionId],
  other: [JunctionId],
  a: JunctionId,
  b: JunctionId,
) {
  require waves.network.cycles.has(a), waves.network.cycles.has(b)

  claim if waves.timings(one) returns before
      and waves.timings(other) returns after
      and before[a].master == before[b].master {
    after[a].master == after[b].master
      and relative(before[a], before[b]) == relative(after[a], after[b])
  }

  prove every timings: Timings {
    if waves.is_timed_by(timings) and are_grouped(waves.forest.places, a, b) {
      relative(timings[a], timings[b])
        == lag(waves.forest.places, a, b).floor_mod(waves.network.cycles[a])
    }
  } by {
    relative_is_lag(waves, timings, a, b)
  }
}
