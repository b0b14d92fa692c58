// The timing that a plan gives each junction, and the choice of masters.
import error
import json { Json }
import server/db { Tx }
import server/http
import server/verbs { Verbs }
import ./access { Engineer, Login, Member }
import ./groups { Group, groups_of }
import ./junctions
import ./layout
import ./network { JunctionId }
import ./plans { Status }
import ./waves { Waves }

pub fn add_routes(edit router: http.Router<Login>) {
  router.query("GET /towns/:town/plans/:plan/timings", show_timings)
  router.change("POST /towns/:town/plans/:plan/masters", choose_master)
}

data Schedule is Json { status: Status, revision: Int, groups: List<Group> }

fn show_timings(member: Member, edit tx: Tx, plan: Int) -> Schedule {
  // The reply has just the groups of the links and the masters that were read for this plan.
  claim if succeeds {
    any groups_of(waves, chosen, _) returned groups {
      groups == result.groups
        and any layout.network_of(_, _, id) returned network {
          id == plan and identical(network, waves.network)
        }
        and any layout.chosen_masters(_, _, id) returned saved { id == plan and saved == chosen }
    }
  }

  found = plans.find(member, edit tx, plan)
  network = layout.network_of(member, edit tx, plan)
  names = junctions.names_in(member, edit tx, found, network)
  chosen = layout.chosen_masters(member, edit tx, plan)
  groups = groups_of(Waves.of(network), chosen, names)
  Schedule { status: found.status, revision: found.revision, groups }
}

data NewMaster is Json { junction: JunctionId }

// The junction takes over from its group's master. Other groups keep theirs.
fn choose_master(engineer: Engineer, edit tx: Tx, plan: Int, new: NewMaster) {
  draft = plans.open_draft(engineer, edit tx, plan)
  network = layout.network_of(draft.member, edit tx, plan)
  if not network.cycles.has(new.junction) {
    fail error.bad_request(
      "no street of the plan passes junction {new.junction}",
      code: "unknown_junction",
    )
  }

  // A junction that has left the plan may come back, but not one that the town has deleted.
  var chosen = layout.chosen_masters(draft.member, edit tx, plan)
  in_town = junctions.names_of(draft.member, edit tx, chosen)
  chosen.retain(junction => junction != new.junction and in_town.has(junction))
  chosen.push(new.junction)
  draft.set_chosen_masters(edit tx, chosen)
}
