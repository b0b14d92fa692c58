// If each link's offset matches its junctions' times, the times cancel out around any loop.
part of mismatches

proof fn same_remainder(a: Int, b: Int, cycle: Cycle) {
  claim if (a - b).floor_mod(cycle) == 0 { a.floor_mod(cycle) == b.floor_mod(cycle) }
}

proof fn total_is_lag(waves: Waves, steps: [Step], from: JunctionId, to: JunctionId, cycle: Cycle) {
  require leads(steps, from, to),
    waves.network.cycles.get(from) == cycle,
    every step in steps {
      waves.network.links.has(step.link) and is_met(waves, step.link)
    }

  claim waves.network.cycles.get(to) == cycle
  claim (total(steps) - lag(waves.forest.places, from, to)).floor_mod(cycle) == 0

  if steps.last() is some(last) {
    rest = steps[..steps.size - 1]
    total_is_lag(waves, rest, from, last.from(), cycle)
    prove last.link.cycle == cycle
    prove total(steps) == total(rest) + last.offset()
  }
}

proof fn met_links_agree(waves: Waves, extra: [Link]) {
  require every link in waves.network.links {
    link.is_dropped or extra.has(link) or is_met(waves, link)
  }

  claim loops_are_whole(waves.network.links, extra)

  prove every walk: Walk {
    if walk.steps.first() is some(first)
        and leads(walk.steps, first.from(), first.from())
        and keeps_to(walk.steps, waves.network.links, extra) {
      total(walk.steps).floor_mod(first.link.cycle) == 0
    }
  } by {
    total_is_lag(
      waves,
      walk.steps,
      walk.steps[0].from(),
      walk.steps[0].from(),
      walk.steps[0].link.cycle,
    )
  }
}

// A link that isn't met closes a loop with the way between its junctions, and that loop isn't
// whole.
proof fn unmet_link_breaks_a_loop(waves: Waves, link: Link) {
  require waves.network.links.has(link), not link.is_dropped, not is_met(waves, link)
  claim not loops_are_whole(waves.network.links, [])

  other_way = lag(waves.forest.places, link.from, link.to)
  prove every walk: Walk {
    if walk.joins(waves.forest.followed, link.priority, link.from, link.to, other_way) {
      not loops_are_whole(waves.network.links, [])
    }
  } by {
    closed_loop_is_broken(waves.network.links, link, walk.steps)
  }
}

proof fn closed_loop_is_broken(links: [Link], link: Link, way: [Step]) {
  require links.has(link), not link.is_dropped
  require leads(way, link.from, link.to), keeps_to(way, links, [])
  require (link.offset - total(way)).floor_mod(link.cycle) != 0
  claim not loops_are_whole(links, [])

  back = Step { link, is_forward: false }
  around = Walk { steps: [back] + way }
  walks.leads_on([back], way, link.to, link.from, link.to)
  prove total(around.steps) == total(way) - link.offset
}
