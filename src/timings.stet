// The timing that a plan gives each junction, and the choice of masters.
import error
import json { Json }
import server/db { Tx }
import server/http
import server/verbs { Verbs }
import ./access { Engineer, Member }
import ./junctions
import ./layout
import ./network { Cycle, JunctionId }
import ./plans { Status }
import ./waves { Waves }

pub fn add_routes(edit router: http.Router<Text>) {
  router.query("GET /towns/:town/plans/:plan/timings", show_timings)
  router.change("POST /towns/:town/plans/:plan/masters", choose_master)
}

data Light is Json { junction: JunctionId, name: Text, green_at: Int }
data Group is Json { master: JunctionId, cycle: Cycle, lights: List<Light> }
data Schedule is Json { status: Status, revision: Int, groups: List<Group> }

fn show_timings(member: Member, edit tx: Tx, plan: Int) -> Schedule {
  found = plans.find(member, edit tx, plan)
  network = layout.network_of(member, edit tx, plan)
  names = junctions.names_in(member, edit tx, found, network)
  chosen = layout.chosen_masters(member, edit tx, plan)

  var groups = Map<JunctionId, Group>()
  for junction, timing in Waves.of(network).timings(chosen) {
    edit group = groups.get_or_insert(timing.master, Group {
      master: timing.master,
      cycle: timing.cycle,
      lights: [],
    })

    group.lights.push(Light { junction, name: names[junction], green_at: timing.green_at })
  }

  Schedule { status: found.status, revision: found.revision, groups: groups.values() }
}

data NewMaster is Json { junction: JunctionId }

// The junction takes over from its group's master. Other groups keep theirs.
fn choose_master(engineer: Engineer, edit tx: Tx, plan: Int, new: NewMaster) {
  draft = engineer.open_draft(edit tx, plan)
  network = layout.network_of(draft.member, edit tx, plan)
  if not network.cycles.has(new.junction) {
    fail error.bad_request(
      "no street of the plan passes junction {new.junction}",
      code: "unknown_junction",
    )
  }

  var chosen = layout.chosen_masters(draft.member, edit tx, plan)
  chosen.retain(junction => junction != new.junction and network.cycles.has(junction))
  chosen.push(new.junction)
  draft.set_chosen_masters(edit tx, chosen)
}
