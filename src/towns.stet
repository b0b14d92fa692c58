// Staff add the towns that the maker serves, and say who works on each one's plans.
import error
import json { Json }
import sql { Row }
import server/db { Page, Tx }
import server/http { Created, SignedIn }
import server/owned
import server/row
import server/verbs { Verbs }
import ./access { Duty, Login, Member, Staff }
import ./accounts
import ./names { Name }
import ./replies { Added }

pub fn add_routes(edit router: http.Router<Login>) {
  router.read("GET /towns", list_towns)
  router.change("POST /towns", add_town)
  router.query("GET /towns/:town/members", list_members)
  router.change("PUT /towns/:town/members/:account", set_duty)
  router.change("DELETE /towns/:town/members/:account", remove_member)
}

data TownView is Json, Row { id: Int, name: Text }

fn list_towns(user: SignedIn<Login>, paging: owned.Wanted<100>) -> Page<TownView> {
  db.page<TownView>(access.towns_of(user), "id", paging.page())
}

data NewTown is Json { name: Name }

fn add_town(staff: Staff, edit tx: Tx, new: NewTown) -> Created<Added> {
  Created(
    row.required(
      tx.execute_one<Added>(
        "insert into {access.towns_for_staff(staff)} (name) values ({new.name}) returning id"
      )
    )
  )
}

data MemberView is Json, Row { account_id: Int, duty: Duty }

fn list_members(member: Member, edit tx: Tx, paging: owned.Wanted<100>) -> Page<MemberView> {
  tx.page<MemberView>(member.memberships(), "account_id", paging.page())
}

data NewDuty is Json { duty: Duty }

fn set_duty(staff: Staff, edit tx: Tx, town: Int, account: Int, new: NewDuty) {
  _ = error.found(tx.one<Int>("select id from {access.towns_for_staff(staff)} where id = {town}"))
  accounts.require_open(staff, edit tx, account)
  tx.execute("""
    insert into {access.memberships_for_staff(staff)} (town_id, account_id, duty)
    values ({town}, {account}, {new.duty})
    on conflict (town_id, account_id) do update set duty = excluded.duty
    """)
}

fn remove_member(staff: Staff, edit tx: Tx, town: Int, account: Int) {
  tx.must_change("""
    delete from {access.memberships_for_staff(staff)} where town_id = {town} and account_id = {account}
    """)
}
