// Why the junctions of a group are always joined by the links that were followed.
part of forest

pub proof fn joins_in_group(forest: Forest, least: Int, a: JunctionId, b: JunctionId) {
  require are_grouped(forest.places, a, b), every link in forest.followed { link.priority >= least }
  claim joins(forest.followed, least, a, b, lag(forest.places, a, b))

  (first, second) = (forest.places[a], forest.places[b])
  walks.joins_back(forest.followed, 0, first.root, a, first.time)
  walks.joins_on(forest.followed, 0, a, first.root, b, -first.time, second.time)
}

// A junction keeps its walk from its root, or gets one from the other root by way of the new link.
proof fn joins_after_merge(forest: Forest, link: Link, junction: JunctionId) {
  require forest.places.has(link.from), forest.places.has(link.to), forest.places.has(junction)

  spec links = forest.followed + [link]
  spec from = forest.places[link.from]
  spec place = forest.places[junction]
  claim joins(links, 0, place.root, junction, place.time)
  claim if are_grouped(forest.places, link.to, junction) {
    joins(
      links,
      0,
      from.root,
      junction,
      from.time + link.offset + lag(forest.places, link.to, junction),
    )
  }

  if are_grouped(forest.places, link.to, junction) {
    rest = lag(forest.places, link.to, junction)
    walks.joins_ends(links, link)
    joins_in_group(forest, 0, link.to, junction)
    walks.joins_on(links, 0, from.root, link.from, link.to, from.time, link.offset)
    walks.joins_on(links, 0, from.root, link.to, junction, from.time + link.offset, rest)
  }
}
