// A plan is one way to time a town's lights, such as for the morning peak. It's a draft until a
// reviewer approves it, and then it never changes.
import error
import json { Json }
import sql { Row }
import server/db { Page, Tx }
import server/http { Created }
import server/owned
import server/row
import server/row_ids { Id }
import server/verbs { Verbs }
import ./access { Draft, Engineer, Login, Member, PlanIsApproved, Plans }
import ./layout
import ./names { Name }

const max_plans_in_town = 10_000

pub fn add_routes(edit router: http.Router<Login>) {
  router.query("GET /towns/:town/plans", list_plans)
  router.change("POST /towns/:town/plans", add_plan)
  router.query("GET /towns/:town/plans/:plan", find)
  router.change("DELETE /towns/:town/plans/:plan", remove_plan)
}

pub type Status = draft | approved
pub Status is Json
pub Status is Row

// `revision` goes up with each change to the plan.
pub data Plan is Json, Row {
  id: Id<Plans>,
  name: Text,
  status: Status,
  revision: Int,
  approved_by: Int?,
  approved_at: Moment?,
}

fn list_plans(member: Member, edit tx: Tx, paging: owned.Wanted<100>) -> Page<Plan> {
  tx.page<Plan>(member.plans(), "id", paging.page())
}

pub fn find(member: Member, edit tx: Tx, plan: Int) -> Plan {
  error.found(tx.find<Plan>(member.plans(), plan))
}

// Fails unless the plan is at the revision that the caller saw.
pub fn Plan.require_revision(self, seen: Int) {
  claim succeeds == (@revision == seen)

  if @revision != seen {
    fail error.conflict("the plan is now at revision {@revision}", code: "plan_changed")
  }
}

// Starts a new revision of the plan, or refuses the request if it's approved.
pub fn open_draft(engineer: Engineer, edit tx: Tx, plan: Int) -> Draft {
  engineer.open_draft(edit tx, plan) catch PlanIsApproved(_) {
    fail error.conflict("an approved plan can't change, so copy it", code: "plan_approved")
  }
}

// Like `open_draft`, but fails if the plan isn't at the revision that the engineer saw.
pub fn open_draft_at(engineer: Engineer, edit tx: Tx, plan: Int, seen: Int?) -> Draft {
  found = find(engineer.member, edit tx, plan)
  draft = open_draft(engineer, edit tx, plan)
  if seen is some(revision) { found.require_revision(revision) }
  draft
}

data NewPlan is Json { name: Name, copy_of: Int? = none }

fn add_plan(engineer: Engineer, edit tx: Tx, new: NewPlan) -> Created<Plan> {
  count = row.required(tx.one<Int>("select count(*) from {engineer.member.plans()}"))
  if count >= max_plans_in_town {
    fail error.conflict("a town can have {max_plans_in_town} plans", code: "over_quota")
  }

  if new.copy_of is some(source) { _ = find(engineer.member, edit tx, source) }

  draft = engineer.add_plan(edit tx, new.name)
  if new.copy_of is some(source) { layout.copy_into(draft, edit tx, source) }
  Created(find(engineer.member, edit tx, draft.id))
}

fn remove_plan(engineer: Engineer, edit tx: Tx, plan: Int) {
  open_draft(engineer, edit tx, plan).delete(edit tx)
}
