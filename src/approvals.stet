// A reviewer approves the revision of a plan that they've looked at, if all of its loops agree.
import error
import json { Json }
import server/db { Tx }
import server/http
import server/verbs { Verbs }
import ./access { ApprovedLight, Reviewer }
import ./junctions
import ./layout
import ./mismatches { loops_are_whole }
import ./plans { Plan }
import ./waves { Waves }

pub fn add_routes(edit router: http.Router<Text>) {
  router.change("POST /towns/:town/plans/:plan/approval", approve)
}

data Reviewed is Json { revision: Int }

fn approve(reviewer: Reviewer, edit tx: Tx, plan: Int, reviewed: Reviewed) -> Plan {
  // The plan that's approved is the one whose links were read, and all of their loops agree.
  claim before Reviewer.approve(_, _, approved, _) {
    any layout.network_of(_, _, loaded) returned network {
      loaded == approved and loops_are_whole(network.links, [])
    }
  }

  found = plans.find(reviewer.member, edit tx, plan)
  if found.status is :approved {
    fail error.conflict("it's already approved", code: "plan_approved")
  }

  if found.revision != reviewed.revision {
    fail error.conflict("the plan is now at revision {found.revision}", code: "plan_changed")
  }

  waves = Waves.of(layout.network_of(reviewer.member, edit tx, plan))
  require_agreement(waves)

  names = junctions.names_in(reviewer.member, edit tx, found, waves.network)
  chosen = layout.chosen_masters(reviewer.member, edit tx, plan)
  lights = waves.timings(chosen).map((junction, timing) => ApprovedLight {
    plan_id: plan,
    junction_id: junction,
    name: names[junction],
    green_at: timing.green_at,
  })

  reviewer.approve(edit tx, plan, lights)
  plans.find(reviewer.member, edit tx, plan)
}

fn require_agreement(waves: Waves) {
  claim if succeeds { loops_are_whole(waves.network.links, []) }

  if waves.network.links.is_empty() {
    fail error.conflict("the plan has no streets", code: "plan_empty")
  }

  to_drop = mismatches.links_to_drop(waves)
  if not to_drop.is_empty() {
    fail error.conflict("the plan has mismatches: {to_drop.size} to mend", code: "loop_mismatch")
  }
}
