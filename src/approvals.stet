// A reviewer approves the revision of a plan that they've looked at, if all of its loops agree.
import error
import json { Json }
import server/db { Tx }
import server/http
import server/verbs { Verbs }
import ./access { ApprovedLight, Login, Reviewer }
import ./junctions
import ./layout
import ./mismatches { loops_are_whole }
import ./network { Link }
import ./plans { Plan }
import ./waves { Waves }

pub fn add_routes(edit router: http.Router<Login>) {
  router.change("POST /towns/:town/plans/:plan/approval", approve)
}

data Reviewed is Json { revision: Int }

fn approve(reviewer: Reviewer, edit tx: Tx, plan: Int, reviewed: Reviewed) -> Plan {
  // The plan that's approved is the one whose links were read, and all of their loops agree.
  claim before Reviewer.approve(_, _, approved, _) {
    any layout.network_of(_, _, loaded) returned network {
      loaded == approved and loops_are_whole(network.links, [])
    }
  }

  // It's a draft, at the revision that the reviewer named.
  claim before Reviewer.approve(_, _, approved, _) {
    approved == plan
      and last plans.find(_, _, id) returned found
      and id == plan
      and is_as_reviewed(found, reviewed)
  }

  claim if succeeds { Reviewer.approve returned _ }

  // Nothing else stands in a plan's way.
  claim if fails and not has_query_failed() {
    Reviewer.approve never called
      and (any plans.find(_, _, _) returned found { not is_as_reviewed(found, reviewed) }
        or any layout.network_of(_, _, _) returned network { not is_sound(network.links) })
  }

  found = plans.find(reviewer.member, edit tx, plan)
  if found.status is :approved {
    fail error.conflict("it's already approved", code: "plan_approved")
  }

  found.require_revision(reviewed.revision)

  waves = Waves.of(layout.network_of(reviewer.member, edit tx, plan))
  require_agreement(waves)

  names = junctions.names_in(reviewer.member, edit tx, found, waves.network)
  chosen = layout.chosen_masters(reviewer.member, edit tx, plan)
  lights = waves.timings(chosen).map((junction, timing) => ApprovedLight {
    plan_id: plan,
    junction_id: junction,
    name: names[junction],
    green_at: timing.green_at,
  })

  reviewer.approve(edit tx, plan, lights)
  plans.find(reviewer.member, edit tx, plan)
}

spec fn is_as_reviewed(found: Plan, reviewed: Reviewed) -> Bool {
  found.status is :draft and found.revision == reviewed.revision
}

spec fn is_sound(links: [Link]) -> Bool { not links.is_empty() and loops_are_whole(links, []) }

// There's no such plan, or the database didn't answer or refused.
spec fn has_query_failed() -> Bool {
  plans.find failed _
    or layout.network_of failed _
    or junctions.names_in failed _
    or layout.chosen_masters failed _
    or Reviewer.approve failed _
}

fn require_agreement(waves: Waves) {
  claim succeeds == is_sound(waves.network.links)

  if waves.network.links.is_empty() {
    fail error.conflict("the plan has no streets", code: "plan_empty")
  }

  to_drop = mismatches.links_to_drop(waves)
  if not to_drop.is_empty() {
    fail error.conflict("the plan has mismatches: {to_drop.size} to mend", code: "loop_mismatch")
  }
}
