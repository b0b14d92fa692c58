// Lemmas about cycles, and about arithmetic modulo a cycle.
part of waves

proof fn difference_mod(a: Int, b: Int, cycle: Cycle) {
  claim (b.floor_mod(cycle) - a.floor_mod(cycle)).floor_mod(cycle) == (b - a).floor_mod(cycle)
}

proof fn walk_shares_cycle(network: Network, steps: [Step], from: JunctionId, to: JunctionId) {
  require leads(steps, from, to), every step in steps { network.links.has(step.link) }
  claim network.cycles.get(from) == network.cycles.get(to)

  if steps.last() is some(last) {
    walk_shares_cycle(network, steps[..steps.size - 1], from, last.from())
  }
}

proof fn group_shares_cycle(waves: Waves, a: JunctionId, b: JunctionId) {
  require are_grouped(waves.forest.places, a, b)
  claim waves.network.cycles.get(a) == waves.network.cycles.get(b)

  forest.joins_in_group(waves.forest, 0, a, b)
  prove every walk: Walk {
    if walk.joins(waves.forest.followed, 0, a, b, lag(waves.forest.places, a, b)) {
      waves.network.cycles.get(a) == waves.network.cycles.get(b)
    }
  } by {
    walk_shares_cycle(waves.network, walk.steps, a, b)
  }
}

pub proof fn relative_is_lag(waves: Waves, timings: Timings, a: JunctionId, b: JunctionId) {
  require waves.is_timed_by(timings), are_grouped(waves.forest.places, a, b)
  claim relative(timings[a], timings[b])
    == lag(waves.forest.places, a, b).floor_mod(waves.network.cycles[a])

  group_shares_cycle(waves, a, b)
  Timing { master, cycle, .. } = timings[a]
  difference_mod(lag(waves.forest.places, master, a), lag(waves.forest.places, master, b), cycle)
}
