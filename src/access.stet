// Who is calling, and which rows they may reach. A statement takes each table from one of these
// functions, and the library adds the owner's condition, so a handler can't forget it.

import error
import json { Json }
import keys
import sql { Row }
import server/auth
import server/db { Tx }
import server/http { SignedIn }
import server/owned
import server/row
import server/row_ids
import server/tables
import server/verbs
import ./steering

// ## Callers
// In order of rank, since the library knows a role by its number.
pub type Role = member | staff
pub Role is Json
pub Role is Row

// The first migration adds this account, which is staff.
pub const admin_id = 1

data TokenOwner is Row { id: Int, role: Role }

// Who signed in, and with which stored token. The admin's setting isn't one.
pub type Login { account: Int, token_hash: [u8; 32]? }
  // No stored token signs in as account 1, and the setting signs in as no other.
  claim (@account == admin_id) == (@token_hash is none)

fn Login.account_id(self) -> Text { "{@account}" }

// The admin's token is a setting. Every other is stored, as its hash.
pub fn sign_in(request: http.SignInRequest, admin_token: keys.Key) -> auth.SignIn<Login> {
  proof = auth.verify_key("ADMIN_TOKEN", request.bearer(), admin_token) catch e {
    return auth.key_unavailable(e)
  }

  if proof is not none {
    admin = Login { account: admin_id, token_hash: none }
    return auth.by_proof_lookup_with_id(
      proof,
      _ => :found(admin, Int(Role.staff)),
      Login.account_id,
    )
  }

  auth.by_hash_with_id(request.bearer(), hash => {
    owner = Accounts.whole().find_by_token<TokenOwner>("token_hash", hash) else return :unknown
    if owner.id == admin_id { return :unknown }
    :found(Login { account: owner.id, token_hash: hash }, Int(owner.role))
  }, Login.account_id)
}

// A caller signs in before their transaction begins, so their token may have ended since.
fn check_token(by: SignedIn<Login>, edit tx: Tx) {
  hash = by.id.token_hash else return
  own = Accounts.readable(by.owner())
  if tx.one<Int>("select id from {own} where token_hash = {hash}") is none { fail token_ended() }
}

// Like `check_token`, but the token then can't end until the change does. The lock isn't a shared
// one, since a thief's overlapping requests could hold that for ever.
fn hold_token(by: SignedIn<Login>, edit tx: Tx) {
  hash = by.id.token_hash else return
  own = Accounts.writable(by.owner())
  if tx.one<Int>("select id from {own} where token_hash = {hash} for no key update") is none {
    fail token_ended()
  }
}

fn token_ended() -> error.Error {
  error.new(401, "that token has been replaced, or its account closed")
}

// One of the maker's staff, in a change. Those take turns, by locking account 1, and nothing else
// writes accounts or memberships. So what one reads of them stays true until it commits, including
// its own token. If each held its own account instead, two could wait for each other's.
pub check Staff { by: http.Staff<Login> }

pub fn Staff.account(self) -> Int { @by.id.account }

pub Staff is verbs.Caller<Login> {
  checks = ["token"]
  fn admit(take by: http.Staff<Login>, _given: (), edit tx: Tx) -> Staff {
    staff = Staff { by }
    _ = tx.one<Int>(
      "select id from {accounts_for_staff(staff)} where id = {admin_id} for no key update"
    )
    check_token(http.caller_of_staff(staff.by), edit tx)
    staff
  }
}

// One of the staff, in a query, which can't take a lock.
pub check StaffReader { staff: Staff }

pub StaffReader is verbs.Caller<Login> {
  checks = ["token"]
  may_write = false
  fn admit(take by: http.Staff<Login>, _given: (), edit tx: Tx) -> StaffReader {
    check_token(http.caller_of_staff(by), edit tx)
    StaffReader { staff: Staff { by } }
  }
}

// What a member does in one town. An engineer may work for several towns.
pub type Duty = engineer | reviewer
pub Duty is Json
pub Duty is Row

data Membership is Row { duty: Duty }
data InTown { town: Int }

// Anyone who has a duty in the path's town. Others get 404. In a change, this locks the town, so
// its changes take turns, and what one has read stays true until it commits.
pub check Member { town: owned.TenantOf<Town>, duty: Duty }

pub Member is verbs.Caller<Login> {
  checks = ["member"]
  may_write = false  // A change takes an Engineer or a Reviewer, whose token is held.
  fn admit(take by: SignedIn<Login>, given: InTown, edit tx: Tx) -> Member {
    enter_town(by, given, edit tx)
  }
}

// Each request of a Member, an Engineer or a Reviewer begins here, so no route can miss either
// step.
fn enter_town(by: SignedIn<Login>, given: InTown, edit tx: Tx) -> Member {
  member = admit_member(by, given, edit tx)
  steering.prefer_indexes(edit tx)
  member
}

fn admit_member(by: SignedIn<Login>, given: InTown, edit tx: Tx) -> Member {
  // The caller's own membership of the path's town was found.
  claim if succeeds {
    any tables.Admits.admit_in<Memberships>(_, who, id, _) returned _ {
      SignedIn<Login>.owner(by) returned who and id == "{given.town}"
    }
  }

  (town, membership) = Memberships.admit_in(edit tx, by.owner(), "{given.town}") catch e {
    // If the membership went with their account, they get 401 and not 404.
    if e.status == 404 { check_token(by, edit tx) }
    fail e
  }

  Member { town, duty: membership.duty }
}

fn admit_for(duty: Duty, by: SignedIn<Login>, given: InTown, edit tx: Tx) -> Member {
  claim if succeeds { result.duty == duty }

  // The token comes second, so that replacing it needn't wait for the town's turn.
  member = enter_town(by, given, edit tx)
  hold_token(by, edit tx)
  if member.duty != duty { fail error.forbidden("only the town's {duty}s may do that") }
  member
}

pub check Engineer { pub readonly member: Member } where member.duty is :engineer

pub Engineer is verbs.Caller<Login> {
  checks = ["member", "token", "engineer"]
  fn admit(take by: SignedIn<Login>, given: InTown, edit tx: Tx) -> Engineer {
    Engineer { member: admit_for(:engineer, by, given, edit tx) }
  }
}

pub check Reviewer { pub readonly member: Member, account: Int } where member.duty is :reviewer

pub Reviewer is verbs.Caller<Login> {
  checks = ["member", "token", "reviewer"]
  fn admit(take by: SignedIn<Login>, given: InTown, edit tx: Tx) -> Reviewer {
    Reviewer { member: admit_for(:reviewer, by, given, edit tx), account: by.id.account }
  }
}

// ## Tables
// Each has a line that says whose its rows are.

pub type Accounts {}

Accounts is tables.OfMember {
  name = "account"
  member_column = "id"
}

pub type Town {}
pub Town is auth.TenantKind { name = "town" }

pub type Towns {}

Towns is tables.OfTenant {
  Tenant = Town
  name = "town"
  tenant_column = "id"
}

pub type Memberships {}

Memberships is tables.OfTenant {
  Tenant = Town
  name = "membership"
  tenant_column = "town_id"
}

Memberships is tables.Admits {
  Row = Membership
  member_column = "account_id"
}

pub fn accounts_for_staff(staff: Staff) -> sql.Writable<Accounts, sql.Everyone> {
  Accounts.whole().for_staff(staff.by)
}

pub fn towns_for_staff(staff: Staff) -> sql.Writable<Towns, sql.Everyone> {
  Towns.whole().for_staff(staff.by)
}

pub fn memberships_for_staff(staff: Staff) -> sql.Writable<Memberships, sql.Everyone> {
  Memberships.whole().for_staff(staff.by)
}

pub fn StaffReader.accounts(self) -> sql.Rows<Accounts> { accounts_for_staff(@staff).read_only() }

pub fn StaffReader.memberships(self) -> sql.Rows<Memberships> {
  memberships_for_staff(@staff).read_only()
}

pub fn towns_of(user: SignedIn<Login>) -> sql.Rows<Towns> {
  Towns.readable_in(Memberships.tenants_of(user.owner()))
}

pub fn Member.memberships(self) -> sql.Rows<Memberships> { Memberships.readable(@town) }

pub type Junctions {}

Junctions is tables.OfTenant {
  Tenant = Town
  name = "junction"
  tenant_column = "town_id"
}

pub Junctions is row_ids.Table {
  Key = Int
  fn column() -> row_ids.Column { Junctions.whole().ids_in("id") }
}

pub fn Member.junctions(self) -> sql.Rows<Junctions> { Junctions.readable(@town) }

pub type Plans {}

Plans is tables.OfTenant {
  Tenant = Town
  name = "plan"
  tenant_column = "town_id"
}

pub Plans is row_ids.Table {
  Key = Int
  fn column() -> row_ids.Column { Plans.whole().ids_in("id") }
}

pub fn Member.plans(self) -> sql.Rows<Plans> { Plans.readable(@town) }

pub type Streets {}

Streets is tables.OfTenant {
  Tenant = Town
  name = "street"
  tenant_column = "town_id"
  fixed = ["plan_id"]
}

pub Streets is row_ids.Table {
  Key = Int
  fn column() -> row_ids.Column { Streets.whole().ids_in("id") }
}

pub type Links {}

Links is tables.OfTenant {
  Tenant = Town
  name = "link"
  tenant_column = "town_id"

  // Members read all of their town's streets, and `Draft.links` limits writes.
  mentions = ["street_id"]
  fixed = ["street_id"]
}

pub fn Member.streets(self) -> sql.Rows<Streets> { Streets.readable(@town) }
pub fn Member.links(self) -> sql.Rows<Links> { Links.readable(@town) }

// Whether one of a plan's links, dropped or not, passes the junction. It has subqueries and an
// array in place of a join (steering.stet).
fn Member.plan_passes(self, junction: Int) -> sql.Where<Plans> {
  """
    id = any(array(
      select distinct (select plan_id from {@streets()} where street.id = passing.street_id)
      from (
        select street_id from {@links()} where from_id = {junction}
        union select street_id from {@links()} where to_id = {junction}) passing))
    """
}

pub fn Member.plans_passing(self, edit tx: Tx, junction: Int) -> List<Int> {
  tx.all<Int>("select id from {@plans().where(@plan_passes(junction))} order by id")
}

pub type ApprovedLights {}

ApprovedLights is tables.OfTenant {
  Tenant = Town
  name = "approved_light"
  tenant_column = "town_id"
}

pub fn Member.approved_lights(self) -> sql.Rows<ApprovedLights> { ApprovedLights.readable(@town) }

// ## Changing a junction
// People know a plan's lights by their junctions' names, so no other module can write those.

pub fn Engineer.add_junction(self, edit tx: Tx, name: Str) -> Int {
  row.required(
    tx.execute_one<Int>(
      "insert into {Junctions.writable(@member.town)} (name) values ({name}) returning id"
    )
  )
}

// This starts a new revision of each draft that passes the junction.
pub fn Engineer.rename_junction(self, edit tx: Tx, id: Int, name: Str) {
  tx.must_change("update {Junctions.writable(@member.town)} set name = {name} where id = {id}")
  tx.execute("""
    update {Plans.writable(@member.town)} set revision = revision + 1, renames = renames + 1
    where status = 'draft' and {@member.plan_passes(id)}
    """)
}

// main.stet lets only `merging.merge` call this, which first opens a Draft of each plan that it
// changes. It moves all of their links at once, and not by each one's `Draft.links`
// (steering.stet).
pub fn Engineer.move_links(self, edit tx: Tx, duplicate: Int, into: Int) {
  links = Links.writable(@member.town)
  tx.execute("update {links} set from_id = {into} where from_id = {duplicate}")
  tx.execute("update {links} set to_id = {into} where to_id = {duplicate}")
}

pub fn Engineer.remove_junction(self, edit tx: Tx, id: Int) {
  tx.must_change("delete from {Junctions.writable(@member.town)} where id = {id}")
}

// ## Changing a plan

// The only way for an engineer to write to a plan. Opening one starts a new revision, so that a
// reviewer can't approve a change that they haven't seen.
pub check Draft { pub readonly member: Member, pub readonly id: Int } where member.duty is :engineer

pub fn Engineer.add_plan(self, edit tx: Tx, name: Str) -> Draft {
  plans = Plans.writable(@member.town)
  id = row.required(tx.execute_one<Int>("insert into {plans} (name) values ({name}) returning id"))
  Draft { member: @member, id }
}

pub data PlanIsApproved {}

// Fails with PlanIsApproved if it isn't a draft. `plans.open_draft` gives that its usual wording.
pub fn Engineer.open_draft(self, edit tx: Tx, id: Int) -> Draft {
  plans = Plans.writable(@member.town)
  if error.found(tx.one<Bool>("select status = 'approved' from {plans} where id = {id}")) {
    fail PlanIsApproved {}
  }

  tx.must_change("update {plans} set revision = revision + 1 where id = {id}")
  Draft { member: @member, id }
}

pub fn Draft.delete(self, edit tx: Tx) {
  tx.must_change("delete from {Plans.writable(@member.town)} where id = {@id}")
}

pub fn Draft.set_chosen_masters(self, edit tx: Tx, junctions: [Int]) {
  tx.must_change("""
    update {Plans.writable(@member.town)} set chosen_masters = {junctions}::bigint[] where id = {@id}
    """)
}

pub fn Draft.streets(self) -> sql.Writable<Streets> {
  Streets.writable(@member.town).restrict_to("plan_id = {@id}")
}

// `is true` keeps this from becoming a join (steering.stet).
pub fn Draft.links(self) -> sql.Writable<Links> {
  Links.writable(@member.town).restrict_to("(street_id in (select id from {@streets()})) is true")
}

// ## Approving a plan

pub data ApprovedLight is Row { plan_id: Int, junction_id: Int, name: Text, green_at: Int }

// The only write to a plan's status. main.stet lets only `approvals.approve` call this, and the
// database checks `lights` against the plan's links.
pub fn Reviewer.approve(self, edit tx: Tx, plan: Int, lights: [ApprovedLight]) {
  _ = tx.insert_all(ApprovedLights.writable(@member.town), lights)
  tx.must_change("""
    update {Plans.writable(@member.town)}
    set status = 'approved', approved_by = {@account}, approved_at = now()
    where id = {plan}
    """)
}
