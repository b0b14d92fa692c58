// A plan's streets and their links, as they're stored.
import error
import sql { Row }
import server/db { Tx }
import server/row_ids { Id }
import ./access { Draft, Member, Streets }
import ./network { Cycle, JunctionId, Link, Network, Offset, Priority, Tolerance }

// Vienna has about 1,300 sets of lights.
const max_links_in_plan = 5000

pub data Street is Row { id: Id<Streets>, name: Text, cycle: Cycle }

pub fn streets_of(member: Member, edit tx: Tx, plan: Int) -> List<Street> {
  tx.all<Street>(
    "select id, name, cycle from {member.streets()} where plan_id = {plan} order by id"
  )
}

// In the order that the streets were added, and then along each.
// `offset 0` keeps the subquery from becoming a join (steering.stet).
pub fn links_of(member: Member, edit tx: Tx, plan: Int) -> List<Link> {
  tx.all<Link>("""
    select link.id, street_id, from_id, to_id, offset_seconds, offset_seconds - shift as wanted_offset,
      tolerance, priority, cycle, is_dropped
    from {member.streets()}
      cross join lateral (select * from {member.links()} where street_id = street.id offset 0) link
    where street.plan_id = {plan}
    order by street_id, position
    """)
}

pub fn network_of(member: Member, edit tx: Tx, plan: Int) -> Network {
  links = links_of(member, edit tx, plan)
  Network.of(links) catch _ { panic("streets are only saved if their cycles agree") }
}

// The junctions that engineers have made masters, oldest first.
pub fn chosen_masters(member: Member, edit tx: Tx, plan: Int) -> List<JunctionId> {
  error.found(tx.one<List<Int>>("select chosen_masters from {member.plans()} where id = {plan}"))
}

pub data LinkRow is Row {
  street_id: Int,
  position: Int,
  from_id: JunctionId,
  to_id: JunctionId,
  offset_seconds: Offset,
  shift: Int,  // how far that is from the wanted offset
  tolerance: Tolerance,
  priority: Priority,
  is_dropped: Bool,
}

// Call this after a change to the draft's streets. If they're no longer a network, it fails, which
// rolls that change back.
pub fn checked_network(draft: Draft, edit tx: Tx) -> Network {
  links = links_of(draft.member, edit tx, draft.id)
  if links.size > max_links_in_plan {
    fail error.conflict("a plan can have {max_links_in_plan} links", code: "over_quota")
  }

  Network.of(links) catch clash {
    fail error.conflict(
      "junction {clash.junction} would have cycles of both {clash.first} s and {clash.second} s",
      code: "cycle_clash",
    )
  }
}

data StreetRow is Row { plan_id: Int, name: Text, cycle: Cycle }

// Fills an empty draft. The streets keep their order, since that settles ties and masters.
pub fn copy_into(draft: Draft, edit tx: Tx, source: Int) {
  originals = streets_of(draft.member, edit tx, source)
  _ = tx.insert_all(
    draft.streets(),
    originals.map(street => StreetRow {
      plan_id: draft.id,
      name: street.name,
      cycle: street.cycle,
    }),
  )

  copies =
    Map.of(streets_of(draft.member, edit tx, draft.id), street => (street.name, street.id.value))
  new_ids = Map.of(originals, street => (street.id.value, copies[street.name]))
  var links = tx.all<LinkRow>("""
    select street_id, position, from_id, to_id, offset_seconds, shift, tolerance, priority, is_dropped
    from {draft.member.links()} where street_id = any({new_ids.keys()})
    order by street_id, position
    """)

  for edit link in links { link.street_id = new_ids[link.street_id] }
  _ = tx.insert_all(draft.links(), links)
  draft.set_chosen_masters(edit tx, chosen_masters(draft.member, edit tx, source))
}
