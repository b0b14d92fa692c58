// A town's junctions, which all of its plans share. Streets name them by id, so that a misspelled
// name can't make a second junction and hide a loop.
import error
import json { Json }
import sql { Row }
import server/db { Page, Tx }
import server/http { Created }
import server/owned
import server/row
import server/row_ids { Id }
import server/verbs { Verbs }
import ./access { Engineer, Junctions, Login, Member }
import ./names { Name }
import ./network { Network }
import ./plans { Plan }

const max_junctions = 10_000

pub fn add_routes(edit router: http.Router<Login>) {
  router.query("GET /towns/:town/junctions", list_junctions)
  router.change("POST /towns/:town/junctions", add_junction)
  router.change("PUT /towns/:town/junctions/:junction", rename_junction)
  router.change("DELETE /towns/:town/junctions/:junction", remove_junction)
}

pub data Junction is Json, Row { id: Id<Junctions>, name: Text }
data NewJunction is Json { name: Name }

fn list_junctions(member: Member, edit tx: Tx, paging: owned.Wanted<1000>) -> Page<Junction> {
  tx.page<Junction>(member.junctions(), "id", paging.page())
}

pub fn names_of(member: Member, edit tx: Tx, ids: [Int]) -> Map<Int, Text> {
  found = tx.all<Junction>("select id, name from {member.junctions()} where id = any({ids})")
  Map.of(found, junction => (junction.id.value, junction.name))
}

pub fn require_known(member: Member, edit tx: Tx, ids: [Int]) {
  known = names_of(member, edit tx, ids)
  if ids.first_where(junction => not known.has(junction)) is some(unknown) {
    fail error.bad_request("the town has no junction {unknown}", code: "unknown_junction")
  }
}

// What a plan calls its junctions. An approved plan keeps the names that it was approved with.
pub fn names_in(member: Member, edit tx: Tx, plan: Plan, network: Network) -> Map<Int, Text> {
  if plan.status is :draft { return names_of(member, edit tx, network.cycles.keys()) }

  kept = tx.all<Junction>(
    "select junction_id as id, name from {member.approved_lights()} where plan_id = {plan.id}"
  )
  Map.of(kept, junction => (junction.id.value, junction.name))
}

pub fn find(member: Member, edit tx: Tx, junction: Int) -> Junction {
  error.found(tx.find<Junction>(member.junctions(), junction))
}

fn add_junction(engineer: Engineer, edit tx: Tx, new: NewJunction) -> Created<Junction> {
  junctions = engineer.member.junctions()
  if row.required(tx.one<Int>("select count(*) from {junctions}")) >= max_junctions {
    fail error.conflict("a town can have {max_junctions} junctions", code: "over_quota")
  }

  id = engineer.add_junction(edit tx, new.name)
  names.require_unique(edit tx, junctions, "junction", id)
  Created(find(engineer.member, edit tx, id))
}

fn rename_junction(engineer: Engineer, edit tx: Tx, junction: Int, new: NewJunction) -> Junction {
  found = find(engineer.member, edit tx, junction)
  if found.name != new.name {
    engineer.rename_junction(edit tx, junction, new.name)
    names.require_unique(edit tx, engineer.member.junctions(), "junction", junction)
  }

  Junction { ..found, name: new.name }
}

fn remove_junction(engineer: Engineer, edit tx: Tx, junction: Int) {
  links = engineer.member.links()
  if tx.one<Int>("select id from {links} where from_id = {junction} or to_id = {junction} limit 1")
      is not none {
    fail error.conflict("a street passes that junction", code: "junction_in_use")
  }

  engineer.remove_junction(edit tx, junction)
}
