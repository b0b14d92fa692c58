// What a reviewer sees of a plan: each mismatch, its loop, and the link that could be dropped.
import error
import json { Json }
import server/db { Tx }
import server/http
import server/verbs { Verbs }
import ./access { Login, Member }
import ./forest { lag }
import ./junctions
import ./layout
import ./loops { Tracer }
import ./mismatches
import ./network { Cycle, JunctionId, Link, Network, Priority }
import ./plans { Plan }
import ./walks { Step }
import ./waves { Waves }

pub fn add_routes(edit router: http.Router<Login>) {
  router.query("GET /towns/:town/plans/:plan/mismatches", list_mismatches)
  router.query("GET /towns/:town/plans/:plan/mismatches/:link", show_loop)
}

// ## Links as people know them

data Named is Json { id: Int, name: Text }

data StepView is Json {
  link: Int,
  street: Named,
  from: Named,
  to: Named,
  offset: Int,
  priority: Priority,
}

type Labels { streets: Map<Int, Text>, junctions: Map<JunctionId, Text> }

fn Labels.load(member: Member, edit tx: Tx, plan: Plan, network: Network) -> Labels {
  Labels {
    streets: Map.of(
      layout.streets_of(member, edit tx, plan.id.value),
      street => (street.id.value, street.name),
    ),
    junctions: junctions.names_in(member, edit tx, plan, network),
  }
}

fn Labels.view(self, step: Step) -> StepView {
  StepView {
    link: step.link.id,
    street: Named { id: step.link.street_id, name: @streets[step.link.street_id] },
    from: Named { id: step.from(), name: @junctions[step.from()] },
    to: Named { id: step.to(), name: @junctions[step.to()] },
    offset: step.offset(),
    priority: step.link.priority,
  }
}

// ## Mismatches

// `actual_offset` is what the lights do in place of the link's offset, so it would also mend the
// loop.
data Mismatch is Json { drop: StepView, cycle: Cycle, off_by: Int, actual_offset: Int }
data Review is Json { revision: Int, mismatches: List<Mismatch> }

// It names the link, and doesn't say that its loop is off by nothing.
spec fn Mismatch.is_about(self, link: Link) -> Bool {
  @drop.link == link.id
    and @drop.from.id == link.from
    and @drop.to.id == link.to
    and @drop.offset == link.offset
    and @drop.priority == link.priority
    and @off_by != 0
}

// Its numbers are those of the link's loop, whose other links add up to `other_way`.
spec fn Mismatch.measures(self, link: Link, other_way: Int) -> Bool {
  @cycle == link.cycle
    and @actual_offset == other_way.floor_mod(link.cycle)
    and (link.offset - @actual_offset - @off_by).floor_mod(link.cycle) == 0
    and -link.cycle < 2 * @off_by <= link.cycle
}

// A loop can have thousands of links, so each has a route of its own.
fn list_mismatches(member: Member, edit tx: Tx, plan: Int) -> Review {
  // The reply has just the links to drop, of the links that were read for this plan.
  claim if succeeds {
    any mismatches.links_to_drop(waves) returned to_drop {
      result.mismatches.size == to_drop.size
        and every at, link in to_drop { result.mismatches[at].is_about(link) }
        and every at, link in to_drop {
          result.mismatches[at].measures(link, lag(waves.forest.places, link.from, link.to))
        }
        and any layout.network_of(_, _, id) returned network {
          id == plan and identical(network, waves.network)
        }
    }
  }

  found = plans.find(member, edit tx, plan)
  waves = Waves.of(layout.network_of(member, edit tx, plan))
  labels = Labels.load(member, edit tx, found, waves.network)
  listed = mismatches.links_to_drop(waves).map(link => {
    actual_offset = mismatches.actual_offset(waves, link)
    Mismatch {
      drop: labels.view(Step { link, is_forward: true }),
      cycle: link.cycle,
      off_by: loops.off_by(link.offset - actual_offset, link.cycle),
      actual_offset,
    }
  })

  Review { revision: found.revision, mismatches: listed }
}

data Loop is Json { revision: Int, cycle: Cycle, total: Int, off_by: Int, steps: List<StepView> }

fn show_loop(member: Member, edit tx: Tx, plan: Int, link: Int) -> Loop {
  found = plans.find(member, edit tx, plan)
  waves = Waves.of(layout.network_of(member, edit tx, plan))
  to_drop = mismatches.links_to_drop(waves)
  weakest = to_drop.first_where(each => each.id == link)
    else fail error.not_found("that link has no mismatch")

  labels = Labels.load(member, edit tx, found, waves.network)
  steps = Tracer.of(waves.forest).broken_loop(weakest).map(step => labels.view(step))
  total = steps.sum(step => step.offset)
  off_by = loops.off_by(total, weakest.cycle)
  Loop { revision: found.revision, cycle: weakest.cycle, total, off_by, steps }
}
