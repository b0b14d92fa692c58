// Traces the loop behind a mismatch, so that a reviewer can add it up by hand.
import ./forest { Forest }
import ./network { Cycle, JunctionId, Link }
import ./walks { Step }

// The step from a junction toward its group's root, and how many steps away that is.
data Ascent { step: Step, depth: Size }

// The forest's links, hung from each group's root. A root has no ascent.
pub type Tracer { ascents: Map<JunctionId, Ascent> }

pub fn Tracer.of(forest: Forest) -> Tracer {
  var arrivals = Map<JunctionId, List<Step>>()
  for link in forest.followed {
    arrivals.get_or_insert(link.to, []).push(Step { link, is_forward: true })
    arrivals.get_or_insert(link.from, []).push(Step { link, is_forward: false })
  }

  var tracer = Tracer { ascents: Map() }
  var waiting = arrivals.keys().filter(junction => forest.places[junction].root == junction)
  while waiting.pop() is some(parent) {
    for step in arrivals[parent] {
      child = step.from()
      if child == forest.places[child].root or tracer.ascents.has(child) { continue }
      tracer.ascents[child] = Ascent { step, depth: tracer.depth(parent) + 1 }
      waiting.push(child)
    }
  }

  tracer
}

fn Tracer.depth(self, junction: JunctionId) -> Size { @ascents.get(junction)?.depth else 0 }

// Returns the loop that begins with `link`, which has to be one of the links to drop.
pub fn Tracer.broken_loop(self, link: Link) -> List<Step> {
  claim is_broken_loop(result, link)

  // Climb from both of the link's ends until they meet.
  var ahead = link.to, behind = link.from
  var steps: List<Step> = [Step { link, is_forward: true }], descent = List<Step>()
  while ahead != behind {
    if @depth(ahead) >= @depth(behind) {
      step = @ascents[ahead].step
      steps.push(step)
      ahead = step.to()
    } else {
      step = @ascents[behind].step
      descent.push(Step { link: step.link, is_forward: not step.is_forward })
      behind = step.to()
    }
  }

  steps.append(descent.reversed())
  if not is_broken_loop(steps, link) { panic("a link to drop is the weakest of a broken loop") }
  steps
}

// The steps begin with `weakest` and come back to where they began. None has a lower priority, and
// they don't add up to a whole number of cycles.
fn is_broken_loop(steps: [Step], weakest: Link) -> Bool {
  if steps.first()?.link != weakest { return false }
  for at, step in steps {
    next = steps[(at + 1) % steps.size]
    if step.to() != next.from() or step.link.priority < weakest.priority { return false }
  }

  steps.sum(step => step.offset()) % weakest.cycle != 0
}

// How far `total` is above the nearest whole number of cycles. Half a cycle counts as above.
pub fn off_by(total: Int, cycle: Cycle) -> Int {
  claim (total - result).floor_mod(cycle) == 0
  claim -cycle < 2 * result <= cycle

  excess = total.floor_mod(cycle)
  if 2 * excess > cycle { excess - cycle } else { excess }
}
