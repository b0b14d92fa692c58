// Works out when each junction turns green relative to the others in its group. It follows the
// links in order of priority, and passes over any whose junctions are already joined. That's
// Kruskal's algorithm, so each link that's passed over has the lowest priority in the loop that it
// closes.
//
// Nothing here knows about masters, which is why choosing one can't change a relative timing.

part proofs/forest

import ./network { JunctionId, Link, Network }
import ./walks { joins }

// A junction turns green `time` seconds after its group's root, which is any one of the group. The
// time isn't reduced to one cycle.
pub data Place { root: JunctionId, time: Int }

// `followed` has the links that fix the times.
pub type Forest { pub readonly places: Map<JunctionId, Place>, pub readonly followed: List<Link> }
  claim every link in @followed { is_exact(@places, link) }
  claim every junction, place in @places { joins(@followed, 0, place.root, junction, place.time) }

pub spec fn are_grouped(places: Map<JunctionId, Place>, a: JunctionId, b: JunctionId) -> Bool {
  places.has(a) and places.has(b) and places[a].root == places[b].root
}

pub spec fn lag(places: Map<JunctionId, Place>, from: JunctionId, to: JunctionId) -> Int {
  (places.get(to)?.time else 0) - (places.get(from)?.time else 0)
}

pub spec fn is_exact(places: Map<JunctionId, Place>, link: Link) -> Bool {
  are_grouped(places, link.from, link.to) and lag(places, link.from, link.to) == link.offset
}

// The link's junctions are in one group, and their lag was fixed by links of no lower priority.
pub spec fn Forest.spans(self, link: Link) -> Bool {
  are_grouped(@places, link.from, link.to)
    and joins(@followed, link.priority, link.from, link.to, lag(@places, link.from, link.to))
}

pub fn Forest.of(network: Network) -> Forest {
  claim every junction: JunctionId { result.places.has(junction) == network.cycles.has(junction) }
  claim every link in result.followed { network.links.has(link) and not link.is_dropped }
  claim every link in network.links { link.is_dropped or result.spans(link) }

  ranked = network.ranked()
  var forest = Forest.unlinked(network)
  for at, link in ranked {
    invariant every done in forest.followed { ranked[..at].has(done) }
    invariant every done in ranked[..at] { forest.spans(done) }

    forest.add(link)
  }

  forest
}

fn Forest.unlinked(network: Network) -> Forest {
  claim every junction: JunctionId { result.places.has(junction) == network.cycles.has(junction) }
  claim result.followed.is_empty()

  var places = Map<JunctionId, Place>()
  for junction, _ in network.cycles {
    proof walks.joins_itself([], 0, junction)
    places[junction] = Place { root: junction, time: 0 }
  }

  Forest { places, followed: [] }
}

fn Forest.add(edit self, link: Link) {
  proved require every done in @followed { done.priority >= link.priority }
  claim every junction: JunctionId { @places.has(junction) == (old @places).has(junction) }
  claim every done in @followed { done == link or (old @followed).has(done) }
  claim every done: Link {
    if (old self).spans(done) { @spans(done) }
  }

  claim @spans(link)

  spec before = self
  (from, to) = (@places[link.from], @places[link.to])
  if from.root == to.root {
    proof joins_in_group(self, link.priority, link.from, link.to)
    return
  }

  move_group(edit @places, to.root, from.root, from.time + link.offset - to.time)
  @followed.push(link)

  proof walks.joins_ends(@followed, link)
  prove every junction, place in @places {
    joins(@followed, 0, place.root, junction, place.time)
  } by {
    joins_after_merge(before, link, junction)
  }

  prove every done: Link {
    if before.spans(done) {
      joins(@followed, done.priority, done.from, done.to, lag(before.places, done.from, done.to))
    }
  } by {
    walks.still_joins(
      before.followed,
      done.priority,
      @followed,
      done.priority,
      done.from,
      done.to,
      lag(before.places, done.from, done.to),
    )
  }
}

fn move_group(
  edit places: Map<JunctionId, Place>,
  old_root: JunctionId,
  root: JunctionId,
  shift: Int,
) {
  claim every junction: JunctionId { places.has(junction) == (old places).has(junction) }
  claim every junction, place in old places {
    if place.root == old_root {
      places[junction].root == root and places[junction].time == place.time + shift
    } else {
      places[junction] == place
    }
  }

  for _, edit place in places {
    if place.root == old_root { place = Place { root, time: place.time + shift } }
  }
}
