// Members try how a plan's offsets could be fitted within their tolerances.
import error
import json { Json }
import server/db { Tx }
import server/http
import server/verbs { Verbs }
import ./access { Login, Member }
import ./fit { Fit }
import ./layout
import ./network { Cycle, Network, Offset }
import ./plans

const max_links = 1000

pub fn add_routes(edit router: http.Router<Login>) {
  router.query("GET /towns/:town/plans/:plan/fit", show_fit)
}

data FitView is Json { revision: Int, misfits: Int, total_shift: Int, links: List<FittedView> }
data FittedView { link: Int, offset: Offset, shift: Int, needs: Int? }
FittedView is Json { writes_null = true }

fn view(revision: Int, fit: Fit) -> FitView {
  FitView {
    revision,
    misfits: fit.misfits().size,
    total_shift: fit.total_shift(),
    links: fit.links.map(each => FittedView {
      link: each.link.id,
      offset: each.offset(),
      shift: each.shift,
      needs: each.needs,
    }),
  }
}

fn network_to_fit(member: Member, edit tx: Tx, plan: Int) -> Network {
  network = layout.network_of(member, edit tx, plan)
  if network.links.size > max_links {
    fail error.conflict("a plan can only be fitted with up to {max_links} links", code: "too_large")
  }

  network
}

data AtCycle is http.Query { cycle: Cycle? = none }

fn show_fit(member: Member, edit tx: Tx, plan: Int, at: AtCycle) -> FitView {
  revision = plans.find(member, edit tx, plan).revision
  view(revision, Fit.of(network_to_fit(member, edit tx, plan), at.cycle))
}
