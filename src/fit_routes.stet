// The routes by which members try a fit or search for a cycle, and engineers save a fit. fit.stet
// works it out.
import cores
import error
import json { Json }
import server/db { Tx }
import server/http
import server/verbs { Verbs }
import ./access { Draft, Engineer, Login, Member }
import ./fit { Fit }
import ./layout
import ./mismatches
import ./network { Cycle, Link, Network, Offset }
import ./plans
import ./queries { Only }
import ./steering
import ./waves { Waves }

const max_fitted_links = 1000
const max_lengths = 61

pub fn add_routes(edit router: http.Router<Login>) {
  router.query("GET /towns/:town/plans/:plan/fit", show_fit)
  router.change("POST /towns/:town/plans/:plan/fit", save_fit)

  // The slowest search that we know of takes about 3 s of CPU time.
  router.with(http.Options { cpu: 20s }, group => {
    group.read("GET /towns/:town/plans/:plan/fit/cycles", search_cycles)
  })
}

data FitView is Json { revision: Int, misfits: Int, total_shift: Int, links: List<FittedView> }
data FittedView { link: Int, offset: Offset, shift: Int, needs: Int? }
FittedView is Json { writes_null = true }

// It lists just the links that aren't dropped, each with an offset that its tolerance allows.
spec fn FitView.is_about(self, links: [Link]) -> Bool {
  live = links.filter(link => not link.is_dropped)
  @links.size == live.size and every at, link in live {
    @links[at].link == link.id
      and @links[at].offset == link.wanted_offset + @links[at].shift
      and -link.tolerance <= @links[at].shift <= link.tolerance
  }
}

fn view(revision: Int, fit: Fit) -> FitView {
  claim result.misfits == result.links.count(each => each.needs is not none)
  claim result.total_shift == result.links.sum(each => max(each.shift, -each.shift))

  FitView {
    revision,
    misfits: fit.misfits().size,
    total_shift: fit.total_shift(),
    links: fit.links.map(each => FittedView {
      link: each.link.id,
      offset: each.offset(),
      shift: each.shift,
      needs: each.needs,
    }),
  }
}

fn network_to_fit(member: Member, edit tx: Tx, plan: Int) -> Network {
  network = layout.network_of(member, edit tx, plan)
  if network.links.size > max_fitted_links {
    fail error.conflict(
      "a plan can only be fitted with up to {max_fitted_links} links",
      code: "too_large",
    )
  }

  network
}

data AtCycle is http.Query { cycle: Cycle? = none }
AtCycle is queries.KnownParameters { names = ["cycle"] }

fn show_fit(member: Member, edit tx: Tx, plan: Int, _: Only<AtCycle>, at: AtCycle) -> FitView {
  claim if succeeds {
    any layout.network_of(_, _, id) returned network {
      id == plan and result.is_about(network.links)
    }
  }

  revision = plans.find(member, edit tx, plan).revision
  view(revision, Fit.of(network_to_fit(member, edit tx, plan), at.cycle))
}

data FitToSave is Json { revision: Int, cycle: Cycle? = none }

type NoQuery {}
NoQuery is queries.KnownParameters { names = [] }

fn save_fit(
  engineer: Engineer,
  edit tx: Tx,
  plan: Int,
  _: Only<NoQuery>,
  seen: FitToSave,
) -> FitView {
  // It's only saved in this plan's draft, which was at the revision that the engineer named.
  claim before save_offsets(draft, _, _) {
    draft.id == plan
      and any plans.find(_, _, id) returned found { id == plan and found.revision == seen.revision }
  }

  claim if succeeds {
    any layout.network_of(_, _, id) returned network {
      id == plan and result.is_about(network.links)
    }
  }

  // The links to drop, of the plan as it was read back, are the misfits of the fit that was saved.
  claim if succeeds {
    any save_offsets(_, _, fit) returned _ {
      any mismatches.links_to_drop(waves) returned to_drop {
        to_drop.map(link => link.id) == fit.misfits().map(link => link.id)
          and any layout.checked_network(_, _) returned network {
            identical(network, waves.network)
          }
      }
    }
  }

  draft = plans.open_draft_at(engineer, edit tx, plan, seen.revision)
  fit = Fit.of(network_to_fit(draft.member, edit tx, plan), seen.cycle)
  save_offsets(draft, edit tx, fit)
  if seen.cycle is some(cycle) { tx.execute("update {draft.streets()} set cycle = {cycle}") }

  // The panic rolls the change back.
  to_drop = mismatches.links_to_drop(Waves.of(layout.checked_network(draft, edit tx)))
  if to_drop.map(link => link.id) != fit.misfits().map(link => link.id) {
    panic("the links to drop from a fitted plan are its misfits")
  }

  view(plans.find(draft.member, edit tx, plan).revision, fit)
}

fn save_offsets(draft: Draft, edit tx: Tx, fit: Fit) {
  moved = fit.links.filter(each => each.offset() != each.link.offset)
  ids = moved.map(each => each.link.id)
  offsets = moved.map(each => each.offset())
  shifts = moved.map(each => each.shift)
  tx.execute("""
    update {draft.links()}
    set offset_seconds = ({offsets}::bigint[])[array_position({ids}::bigint[], id)],
      shift = ({shifts}::bigint[])[array_position({ids}::bigint[], id)]
    where id = any({ids})
    """)
}

data Lengths is http.Query { from: Cycle, to: Cycle }
  where 0 <= to - from < max_lengths, "needs 1 to 61 lengths between from and to"

Lengths is queries.KnownParameters { names = ["from", "to"] }

data Candidate is Json { cycle: Cycle, misfits: Int, total_shift: Int }
data Candidates is Json { revision: Int, items: List<Candidate> }

spec fn Candidate.is_no_worse_than(self, other: Candidate) -> Bool {
  if @misfits != other.misfits { return @misfits < other.misfits }
  if @total_shift != other.total_shift { return @total_shift < other.total_shift }
  @cycle <= other.cycle
}

// This can take seconds, so it gives up its connection first, and fits on helper threads.
fn search_cycles(member: Member, plan: Int, _: Only<Lengths>, lengths: Lengths) -> Candidates {
  // It lists each length once, and the best first.
  claim if succeeds {
    result.items.size == lengths.to - lengths.from + 1
      and every cycle in lengths.from..=lengths.to {
        any item in result.items { item.cycle == cycle }
      }
      and every at in 1..result.items.size {
        result.items[at - 1].is_no_worse_than(result.items[at])
      }
  }

  (revision, network) = db.snapshot(tx => {
    // The member was admitted in another transaction, and the setting ended with that.
    steering.prefer_indexes(edit tx)
    (plans.find(member, edit tx, plan).revision, network_to_fit(member, edit tx, plan))
  })

  cycles = List.filled_by(lengths.to - lengths.from + 1, at => lengths.from + at)
  candidates = cores.map(cycles, cycle => {
    fit = Fit.of(network, cycle)
    Candidate { cycle, misfits: fit.misfits().size, total_shift: fit.total_shift() }
  })

  items = candidates.sorted_by(each => (each.misfits, each.total_shift, each.cycle))
  Candidates { revision, items }
}
