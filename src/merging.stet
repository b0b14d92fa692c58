// Engineers merge a junction that was entered twice, so that the streets which cross there meet.
import error
import json { Json }
import server/db { Tx }
import server/http
import server/verbs { Verbs }
import ./access { Draft, Engineer, Login, Member, PlanIsApproved }
import ./junctions { Junction }
import ./layout
import ./network { CycleClash, JunctionId, Network }

const max_merged_plans = 100

pub fn add_routes(edit router: http.Router<Login>) {
  // The largest merge moves 500,000 links, which takes longer than a request usually may.
  router.with(http.Options { time_limit: 5m }, group => {
    group.change("POST /towns/:town/junctions/:junction/merge", merge)
  })
}

data Merge is Json { into: JunctionId }

// The path's junction is the duplicate. A failure at any step rolls the whole merge back.
fn merge(engineer: Engineer, edit tx: Tx, junction: Int, asked: Merge) -> Junction {
  // No link moves until each plan that passes the duplicate has been opened as a draft.
  claim before Engineer.move_links(_, _, duplicate, into) {
    duplicate == junction
      and into == asked.into
      and into != duplicate
      and any Member.plans_passing(_, _, passed) returned found {
        passed == duplicate and every plan in found {
          any Engineer.open_draft(_, _, opened) returned _ { opened == plan }
        }
      }
  }

  // No other plan starts a revision.
  claim before Engineer.open_draft(_, _, opened) {
    any Member.plans_passing(_, _, passed) returned found {
      passed == junction and found.has(opened)
    }
  }

  // It never deletes the junction that's to stay.
  claim before Engineer.remove_junction(_, _, removed) {
    removed == junction and removed != asked.into
  }

  _ = junctions.find(engineer.member, edit tx, junction)
  junctions.require_known(engineer.member, edit tx, [asked.into])
  require_apart(engineer.member, edit tx, junction, asked.into)

  plans = engineer.member.plans_passing(edit tx, junction)
  if plans.size > max_merged_plans {
    fail error.conflict("a merge can change up to {max_merged_plans} plans", code: "too_large")
  }

  var drafts = List<Draft>()
  for at, plan in plans {
    invariant every done in plans[..at] {
      any Engineer.open_draft(_, _, opened) returned _ { opened == done }
    }

    drafts.push(open_draft(engineer, edit tx, plan))
  }

  engineer.move_links(edit tx, junction, asked.into)
  for draft in drafts {
    require_shared_cycles(draft, edit tx)
    move_choices(draft, edit tx, junction, asked.into)
  }

  engineer.remove_junction(edit tx, junction)
  junctions.find(engineer.member, edit tx, asked.into)
}

// Fails if they're one junction, or a link of any plan leads straight from one to the other.
fn require_apart(member: Member, edit tx: Tx, a: JunctionId, b: JunctionId) {
  if a == b {
    fail error.bad_request("a junction can't be merged into itself", code: "self_link")
  }

  between =
    member.links().where("(from_id = {a} and to_id = {b}) or (from_id = {b} and to_id = {a})")
  if tx.one<Int>("select id from {between} limit 1") is some(link) {
    fail error.bad_request("link {link} would lead from a junction to itself", code: "self_link")
  }
}

// A merge's path has no plan, so its refusals name the one that's in the way.
fn open_draft(engineer: Engineer, edit tx: Tx, plan: Int) -> Draft {
  engineer.open_draft(edit tx, plan) catch PlanIsApproved(_) {
    fail error.conflict("approved plan {plan} passes the duplicate", code: "plan_approved")
  }
}

fn require_shared_cycles(draft: Draft, edit tx: Tx) {
  _ = Network.of(layout.links_of(draft.member, edit tx, draft.id)) catch CycleClash(_) {
    fail error.conflict("plan {draft.id} has the two on different cycles", code: "cycle_clash")
  }
}

fn move_choices(draft: Draft, edit tx: Tx, duplicate: JunctionId, into: JunctionId) {
  chosen = layout.chosen_masters(draft.member, edit tx, draft.id)
  if chosen.has(duplicate) {
    draft.set_chosen_masters(edit tx, merged_choices(chosen, duplicate, into))
  }
}

// The choices of master are oldest first. If both junctions were chosen, only the later is kept.
fn merged_choices(
  chosen: [JunctionId],
  duplicate: JunctionId,
  into: JunctionId,
) -> List<JunctionId> {
  // Whichever junctions make a group, the last of them to be chosen is the same as if each choice
  // of the duplicate had been one of `into`.
  claim every group: Set<JunctionId> {
    result.last_where(each => group.has(each))
      == chosen
        .map(each => if each == duplicate { into } else { each })
        .last_where(each => group.has(each))
  }

  // No other junction loses its choice or gains one.
  claim every other: JunctionId {
    other == duplicate or other == into or result.has(other) == chosen.has(other)
  }

  last = chosen.find_last_where(each => each == duplicate or each == into) else return chosen
  earlier = chosen[..last].filter(each => each != duplicate and each != into)
  earlier + [into] + chosen[last + 1..]
}

expect merged_choices([], 5, 2).is_empty()
expect merged_choices([1, 5, 3], 5, 2) == [1, 2, 3]
expect merged_choices([2, 1, 5, 3], 5, 2) == [1, 2, 3]
expect merged_choices([5, 1, 2, 3], 5, 2) == [1, 2, 3]
