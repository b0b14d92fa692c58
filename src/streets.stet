// Engineers enter a street as the junctions along it, with the offset from each to the next.
import error
import format
import json { Json }
import server/db { Tx }
import server/http { Created }
import server/row
import server/row_ids { Id }
import server/verbs { Verbs }
import ./access { Draft, Engineer, Login, Member, Streets }
import ./junctions
import ./layout { LinkRow, Street }
import ./names { Name }
import ./network { Cycle, JunctionId, Link, Offset, Priority, Tolerance, is_tolerated }
import ./plans

pub fn add_routes(edit router: http.Router<Login>) {
  router.query("GET /towns/:town/plans/:plan/streets", list_streets)
  router.change("POST /towns/:town/plans/:plan/streets", add_street)
  router.change("PUT /towns/:town/plans/:plan/streets/:street", replace_street)
  router.change("DELETE /towns/:town/plans/:plan/streets/:street", remove_street)
  router.change("PUT /towns/:town/plans/:plan/cycle", set_cycle)
  router.change("PATCH /towns/:town/plans/:plan/links/:link", change_link)
}

data StreetView is Json { id: Id<Streets>, name: Text, cycle: Cycle, links: List<LinkView> }

data LinkView is Json {
  id: Int,
  from: JunctionId,
  to: JunctionId,
  offset: Offset,
  wanted_offset: Offset,
  tolerance: Tolerance,
  priority: Priority,
  is_dropped: Bool,
}

fn view(street: Street, links: [Link]) -> StreetView {
  StreetView {
    id: street.id,
    name: street.name,
    cycle: street.cycle,
    links: links.map(link => {
      Link { id, from, to, offset, wanted_offset, tolerance, priority, is_dropped, .. } = link
      LinkView { id, from, to, offset, wanted_offset, tolerance, priority, is_dropped }
    }),
  }
}

data StreetList is Json { revision: Int, streets: List<StreetView> }

fn list_streets(member: Member, edit tx: Tx, plan: Int) -> StreetList {
  revision = plans.find(member, edit tx, plan).revision
  links = layout.links_of(member, edit tx, plan).group_by(link => link.street_id)
  streets = layout.streets_of(member, edit tx, plan)
  StreetList { revision, streets: streets.map(street => view(street, links[street.id.value])) }
}

// The next junction along the street, and how long after the one before it turns green. The
// wanted offset and the tolerance have no ranges here, so that any bad one gets `bad_tolerance`.
data Leg is Json {
  to: JunctionId,
  offset: Offset,
  wanted_offset: Int? = none,
  tolerance: Int = 0,
  priority: Priority = 0,
  is_dropped: Bool = false,
}

type Legs = List<Leg> where not it.is_empty(), "can't be empty"

data NewStreet is Json { name: Name, cycle: Cycle, start: JunctionId, links: Legs }

fn add_street(engineer: Engineer, edit tx: Tx, plan: Int, new: NewStreet) -> Created<StreetView> {
  draft = plans.open_draft(engineer, edit tx, plan)
  street = row.required(tx.execute_one<Street>("""
    insert into {draft.streets()} (plan_id, name, cycle) values ({draft.id}, {new.name}, {new.cycle})
    returning id, name, cycle
    """))

  names.require_unique(edit tx, draft.streets().read_only(), "street", street.id.value)
  Created(lay_links(draft, edit tx, street, new))
}

// `revision` is the plan's, as the engineer read it.
data Replacement { street: format.Flat<NewStreet>, revision: Int? = none }
Replacement is Json { null_is_none = false }

// The street keeps its place among the others, and its links get new ids.
fn replace_street(
  engineer: Engineer,
  edit tx: Tx,
  plan: Int,
  street: Int,
  asked: Replacement,
) -> StreetView {
  // If the engineer named a revision, the plan was at it.
  claim if succeeds and asked.revision is some(seen) {
    any plans.find(_, _, id) returned found { id == plan and found.revision == seen }
  }

  draft = plans.open_draft_at(engineer, edit tx, plan, asked.revision)
  new = asked.street.value
  old_name = error.found(tx.one<Text>("select name from {draft.streets()} where id = {street}"))
  saved = row.required(tx.execute_one<Street>("""
    update {draft.streets()} set name = {new.name}, cycle = {new.cycle} where id = {street}
    returning id, name, cycle
    """))

  // A look-alike from an earlier release may keep its name.
  if saved.name != old_name {
    names.require_unique(edit tx, draft.streets().read_only(), "street", street)
  }

  tx.execute("delete from {draft.links()} where street_id = {street}")
  lay_links(draft, edit tx, saved, new)
}

fn remove_street(engineer: Engineer, edit tx: Tx, plan: Int, street: Int) {
  draft = plans.open_draft(engineer, edit tx, plan)
  tx.must_change("delete from {draft.streets()} where id = {street}")
}

type StreetIds = List<Int> where not it.is_empty(), "can't be empty"
data NewCycle is Json { cycle: Cycle, streets: StreetIds? = none }

// Streets that meet can only change their cycle together. With no list, all of the plan's do.
fn set_cycle(engineer: Engineer, edit tx: Tx, plan: Int, new: NewCycle) {
  draft = plans.open_draft(engineer, edit tx, plan)
  var streets = draft.streets()
  if new.streets is some(ids) { streets = streets.where("id = any({ids})") }

  changed = tx.execute_and_count("update {streets} set cycle = {new.cycle}")
  if new.streets is some(ids) and changed != Set.of(ids).size {
    fail error.bad_request("one of those streets isn't in the plan", code: "unknown_street")
  }

  _ = layout.checked_network(draft, edit tx)
}

data LinkChange { tolerance: Int? = none, is_dropped: Bool? = none }
  where tolerance is not none or is_dropped is not none, "needs a tolerance, is_dropped or both"

LinkChange is Json { null_is_none = false }

fn change_link(engineer: Engineer, edit tx: Tx, plan: Int, link: Int, change: LinkChange) {
  draft = plans.open_draft(engineer, edit tx, plan)
  if change.tolerance is some(tolerance) { set_tolerance(draft, edit tx, link, tolerance) }
  if change.is_dropped is some(is_dropped) {
    tx.must_change("update {draft.links()} set is_dropped = {is_dropped} where id = {link}")
  }
}

// An offset that the new tolerance doesn't allow goes back to the one that's wanted.
fn set_tolerance(draft: Draft, edit tx: Tx, link: Int, tolerance: Int) {
  links = draft.links()
  wanted =
    error.found(tx.one<Offset>("select offset_seconds - shift from {links} where id = {link}"))
  require_tolerated(wanted, wanted, tolerance)
  tx.execute("""
    update {links} set offset_seconds = {wanted}, shift = 0
    where id = {link} and abs(shift) > {tolerance}
    """)

  tx.must_change("update {links} set tolerance = {tolerance} where id = {link}")
}

fn lay_links(draft: Draft, edit tx: Tx, street: Street, new: NewStreet) -> StreetView {
  junctions.require_known(draft.member, edit tx, [new.start] + new.links.map(leg => leg.to))

  var links = List<LinkRow>(), from = new.start
  for position, leg in new.links {
    if leg.to == from {
      fail error.bad_request("junction {from} can't follow itself", code: "self_link")
    }

    wanted = leg.wanted_offset else leg.offset
    require_tolerated(leg.offset, wanted, leg.tolerance)
    links.push(LinkRow {
      street_id: street.id.value,
      position,
      from_id: from,
      to_id: leg.to,
      offset_seconds: leg.offset,
      shift: leg.offset - wanted,
      tolerance: leg.tolerance,
      priority: leg.priority,
      is_dropped: leg.is_dropped,
    })

    from = leg.to
  }

  _ = tx.insert_all(draft.links(), links)
  network = layout.checked_network(draft, edit tx)
  view(street, network.links.filter(link => link.street_id == street.id.value))
}

fn require_tolerated(offset: Offset, wanted: Int, tolerance: Int) {
  if not is_tolerated(offset, wanted, tolerance) {
    fail error.bad_request(
      "{wanted} s, give or take {tolerance} s, has to include {offset} s and stay within 3600 s of 0",
      code: "bad_tolerance",
    )
  }
}
