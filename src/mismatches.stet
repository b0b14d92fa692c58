// Finds the links that can't have their offsets, because a loop doesn't add up to whole cycles.
part proofs/mismatches

import ./forest { are_grouped, lag }
import ./network { Cycle, JunctionId, Link }
import ./walks { Step, Walk, joins, leads, total }
import ./waves { Timings, Waves, relative, relative_is_lag }

// Around every loop, the offsets add up to a whole number of cycles, once the `extra` links have
// been dropped too.
pub spec fn loops_are_whole(links: [Link], extra: [Link]) -> Bool {
  every walk: Walk {
    if walk.steps.first() is some(first)
        and leads(walk.steps, first.from(), first.from())
        and keeps_to(walk.steps, links, extra) {
      total(walk.steps).floor_mod(first.link.cycle) == 0
    }
  }
}

pub spec fn keeps_to(steps: [Step], links: [Link], extra: [Link]) -> Bool {
  every step in steps {
    links.has(step.link) and not step.link.is_dropped and not extra.has(step.link)
  }
}

// Returns the lowest-priority link of each loop that can't agree, in the order that they were
// entered.
pub fn links_to_drop(waves: Waves) -> List<Link> {
  claim every link: Link {
    result.has(link)
      == (waves.network.links.has(link) and not link.is_dropped and not is_met(waves, link))
  }

  // Dropping these leaves no mismatch.
  claim loops_are_whole(waves.network.links, result) by { met_links_agree(waves, result) }

  // If every loop agrees, there's nothing to drop.
  claim if not result.is_empty() { not loops_are_whole(waves.network.links, []) } by {
    unmet_link_breaks_a_loop(waves, result[0])
  }

  // Each mismatch is real. Other links, which all stay and have no lower priority, lead between the
  // same two junctions, and their offsets add up to a different point in the cycle.
  claim every link in waves.forest.followed { not result.has(link) }
  claim every link in result {
    spec other_way = lag(waves.forest.places, link.from, link.to)
    joins(waves.forest.followed, link.priority, link.from, link.to, other_way)
      and (link.offset - other_way).floor_mod(link.cycle) != 0
  }

  waves.network.links.filter(link => {
    not link.is_dropped and actual_offset(waves, link) != link.offset.floor_mod(link.cycle)
  })
}

pub spec fn is_met(waves: Waves, link: Link) -> Bool {
  (link.offset - lag(waves.forest.places, link.from, link.to)).floor_mod(link.cycle) == 0
}

// How long after the link's first junction its second really turns green.
pub fn actual_offset(waves: Waves, link: Link) -> Int {
  claim result == lag(waves.forest.places, link.from, link.to).floor_mod(link.cycle)

  (from, to) = (waves.forest.places[link.from], waves.forest.places[link.to])
  (to.time - from.time).floor_mod(link.cycle)
}

// Whichever masters are chosen, the lights keep the offset of every link that stays.
pub proof fn timings_keep_offsets(waves: Waves, chosen: [JunctionId], link: Link) {
  require waves.network.links.has(link), not link.is_dropped

  claim if waves.timings(chosen) returns timings
      and links_to_drop(waves) returns extra
      and not extra.has(link) {
    relative(timings[link.from], timings[link.to]) == link.offset.floor_mod(link.cycle)
  }

  prove every timings: Timings {
    if waves.is_timed_by(timings) {
      relative(timings[link.from], timings[link.to])
        == lag(waves.forest.places, link.from, link.to).floor_mod(link.cycle)
    }
  } by {
    relative_is_lag(waves, timings, link.from, link.to)
  }

  same_remainder(link.offset, lag(waves.forest.places, link.from, link.to), link.cycle)
}
