// Walks along links, in either direction. The rules about loops are stated in these terms.
part proofs/walks

import ./network { JunctionId, Link }

pub data Step { link: Link, is_forward: Bool }

pub fn Step.from(self) -> JunctionId {
  if @is_forward { @link.from } else { @link.to }
}

pub fn Step.to(self) -> JunctionId {
  if @is_forward { @link.to } else { @link.from }
}

// Against a link's direction, its offset counts as negative.
pub fn Step.offset(self) -> Int {
  if @is_forward { @link.offset } else { -@link.offset }
}

// Each step begins where the last one ended. A walk that leads from a junction to itself is a loop.
pub spec fn leads(steps: [Step], from: JunctionId, to: JunctionId) -> Bool {
  last = steps.last() else return from == to
  last.to() == to and leads(steps[..steps.size - 1], from, last.from())
}

pub spec fn total(steps: [Step]) -> Int { steps.sum(step => step.offset()) }

// A walk of any length.
pub spec data Walk { steps: List<Step> }

// The walk only takes `links` whose priority is at least `least`, and its offsets add up to `lag`.
pub spec fn Walk.joins(
  self,
  links: [Link],
  least: Int,
  from: JunctionId,
  to: JunctionId,
  lag: Int,
) -> Bool {
  leads(@steps, from, to)
    and total(@steps) == lag
    and every step in @steps { links.has(step.link) and step.link.priority >= least }
}

pub spec fn joins(links: [Link], least: Int, from: JunctionId, to: JunctionId, lag: Int) -> Bool {
  any walk: Walk { walk.joins(links, least, from, to, lag) }
}
