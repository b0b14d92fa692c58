// Small networks for the tests of the core.
import ./network { Cycle, JunctionId, Link, Offset, Priority }

// Makes a link of each (from, to, offset, priority), with ids from 1.
pub fn links_of(cycle: Cycle, rows: [(JunctionId, JunctionId, Offset, Priority)]) -> List<Link> {
  var links = List<Link>()
  for at, (from, to, offset, priority) in rows {
    links.push(Link {
      id: at + 1,
      street_id: 1,
      from,
      to,
      offset,
      wanted_offset: offset,
      tolerance: 0,
      priority,
      cycle,
    })
  }

  links
}
