// A plan's links, which join junctions that share a cycle length. All times are whole seconds.

import sql

// The ranges are far wider than any street needs.
pub type Cycle = Int where 1 <= it <= 3600
pub type Offset = Int where -3600 <= it <= 3600
pub type Tolerance = Int where 0 <= it <= 3600
pub type Priority = Int where 0 <= it <= 1_000_000  // The higher, the more it matters.

pub type JunctionId = Int

// The wish that `to` turns green `offset` seconds after `from`. A dropped link asks for nothing,
// but its junctions stay in the plan. Only a fit goes by `wanted_offset` and `tolerance`.
pub data Link {
  id: Int,
  street_id: Int,
  from: JunctionId,
  to: JunctionId,
  offset: Offset,
  wanted_offset: Offset,
  tolerance: Tolerance,
  priority: Priority,
  cycle: Cycle,
  is_dropped: Bool = false,
} where is_tolerated(offset, wanted_offset, tolerance)

// The tolerance allows this offset, and none that's out of range. The numbers may be any at all.
pub fn is_tolerated(offset: Offset, wanted: Int, tolerance: Int) -> Bool {
  claim result == (-3600 <= wanted - tolerance <= offset <= wanted + tolerance <= 3600)

  0 <= tolerance <= 3600
    and tolerance - 3600 <= wanted <= 3600 - tolerance
    and (offset - wanted).abs() <= tolerance
}

pub Link is sql.Row {
  from as "from_id"
  to as "to_id"
  offset as "offset_seconds"
}

pub fn Link.touches(self, junction: JunctionId) -> Bool { @from == junction or @to == junction }

// The links and the junctions are both in the order that they were entered.
pub type Network { pub readonly links: List<Link>, pub readonly cycles: Map<JunctionId, Cycle> }
  // Linked junctions share one cycle length.
  claim every link in @links {
    @cycles.get(link.from) == link.cycle and @cycles.get(link.to) == link.cycle
  }

  // The plan has no junctions but those that its links pass.
  claim every junction, _ in @cycles {
    any link in @links { link.touches(junction) }
  }

// The links that aren't dropped, in the order that they're honored. The sort is stable, so of two
// that tie, the older comes first.
pub fn Network.ranked(self) -> List<Link> {
  @links.filter(link => not link.is_dropped).sorted_by(link => -link.priority)
}

pub data CycleClash { junction: JunctionId, first: Cycle, second: Cycle }

pub spec fn has_clash(links: [Link]) -> Bool {
  any a in links {
    any b in links {
      a.cycle != b.cycle and (a.touches(b.from) or a.touches(b.to))
    }
  }
}

// Fails if two links would give one junction different cycle lengths.
pub fn Network.of(links: [Link]) -> Network {
  claim fails == has_clash(links)
  claim if succeeds { result.links == links }

  var cycles = Map<JunctionId, Cycle>()
  for at, link in links {
    invariant every done in links[..at] {
      cycles.get(done.from) == done.cycle and cycles.get(done.to) == done.cycle
    }

    invariant every junction, cycle in cycles {
      any done in links[..at] { done.touches(junction) and done.cycle == cycle }
    }

    set_cycle(edit cycles, link.from, link.cycle)
    set_cycle(edit cycles, link.to, link.cycle)
  }

  Network { links, cycles }
}

fn set_cycle(edit cycles: Map<JunctionId, Cycle>, junction: JunctionId, cycle: Cycle) {
  if cycles.get(junction) is some(first) and first != cycle {
    fail CycleClash { junction, first, second: cycle }
  }

  cycles[junction] = cycle
}
