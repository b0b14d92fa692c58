// How walks are put together.
part of walks

proof fn joins_by(
  walk: Walk,
  links: [Link],
  least: Int,
  from: JunctionId,
  to: JunctionId,
  lag: Int,
) {
  require walk.joins(links, least, from, to, lag)
  claim joins(links, least, from, to, lag)
}

pub proof fn joins_itself(links: [Link], least: Int, junction: JunctionId) {
  claim joins(links, least, junction, junction, 0)

  joins_by(Walk { steps: [] }, links, least, junction, junction, 0)
}

pub proof fn joins_ends(links: [Link], link: Link) {
  require links.has(link)
  claim joins(links, link.priority, link.from, link.to, link.offset)

  joins_by(
    Walk { steps: [Step { link, is_forward: true }] },
    links,
    link.priority,
    link.from,
    link.to,
    link.offset,
  )
}

pub proof fn leads_on(
  first: [Step],
  second: [Step],
  from: JunctionId,
  via: JunctionId,
  to: JunctionId,
) {
  require leads(first, from, via), leads(second, via, to)
  claim leads(first + second, from, to)

  if second.last() is some(last) {
    leads_on(first, second[..second.size - 1], from, via, last.from())
  }
}

pub proof fn joins_on(
  links: [Link],
  least: Int,
  from: JunctionId,
  via: JunctionId,
  to: JunctionId,
  lag: Int,
  more: Int,
) {
  require joins(links, least, from, via, lag), joins(links, least, via, to, more)
  claim joins(links, least, from, to, lag + more)
  prove every first: Walk {
    every second: Walk {
      if first.joins(links, least, from, via, lag) and second.joins(links, least, via, to, more) {
        joins(links, least, from, to, lag + more)
      }
    }
  } by {
    leads_on(first.steps, second.steps, from, via, to)
  }
}

proof fn walk_back(steps: [Step], links: [Link], least: Int, from: JunctionId, to: JunctionId) {
  require Walk { steps }.joins(links, least, from, to, total(steps))
  claim joins(links, least, to, from, -total(steps))

  if steps.last() is some(last) {
    rest = steps[..steps.size - 1]
    walk_back(rest, links, least, from, last.from())
    back = Step { link: last.link, is_forward: not last.is_forward }
    joins_by(Walk { steps: [back] }, links, least, to, last.from(), -last.offset())
    joins_on(links, least, to, last.from(), from, -last.offset(), -total(rest))
  } else {
    joins_itself(links, least, from)
  }
}

pub proof fn joins_back(links: [Link], least: Int, from: JunctionId, to: JunctionId, lag: Int) {
  require joins(links, least, from, to, lag)
  claim joins(links, least, to, from, -lag)
  prove every walk: Walk {
    if walk.joins(links, least, from, to, lag) { joins(links, least, to, from, -lag) }
  } by {
    walk_back(walk.steps, links, least, from, to)
  }
}

// A walk remains if each link that it could have taken may still be taken.
pub proof fn still_joins(
  links: [Link],
  least: Int,
  more: [Link],
  other: Int,
  from: JunctionId,
  to: JunctionId,
  lag: Int,
) {
  require joins(links, least, from, to, lag),
    every link in links {
      link.priority < least or (more.has(link) and link.priority >= other)
    }

  claim joins(more, other, from, to, lag)
}
