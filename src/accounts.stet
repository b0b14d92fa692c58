// Staff add, list and close accounts, and hand out their tokens.
import error
import format
import json { Json }
import sql { Row }
import server/auth
import server/db { Page, Tx }
import server/http { Created }
import server/owned
import server/row
import server/verbs { Verbs }
import ./access { Duty, Login, Role, Staff, StaffReader }
import ./names { Name }
import ./replies { Added }

pub fn add_routes(edit router: http.Router<Login>) {
  router.query("GET /accounts", list_accounts)
  router.change("POST /accounts", add_account)
  router.change("DELETE /accounts/:id", close_account)

  // A token is never stored, so a retry can't be sent the same one. It gets a new one.
  router.change("POST /accounts/:id/token", replace_token, key: :ignored)
}

data Account is Row {
  id: Int,
  name: Text,
  role: Role,
  is_closed: Bool,
  has_token: Bool,
  token_issued_by: Int?,
}

Account is Json { writes_null = true }

data Membership is Row { account_id: Int, town_id: Int, duty: Duty }

data TownDuty is Json { town: Int, duty: Duty }
data AccountView is Json { account: format.Flat<Account>, duties: List<TownDuty> }

fn list_accounts(staff: StaffReader, edit tx: Tx, paging: owned.Wanted<100>) -> Page<AccountView> {
  accounts: sql.Rows<Account> = """
    select id, name, role, is_closed, token_hash is not null as has_token, token_issued_by
    from {staff.accounts()}
    """
  page = tx.page<Account>(accounts, "id", paging.page())

  ids = page.items.map(account => account.id)
  var duties = Map.of(ids, id => (id, List<TownDuty>()))
  for held in tx.all<Membership>("""
    select account_id, town_id, duty from {staff.memberships()}
    where account_id = any({ids}) order by account_id, town_id
    """) {
    duties[held.account_id].push(TownDuty { town: held.town_id, duty: held.duty })
  }

  items = page.items.map(account => AccountView {
    account: format.Flat(account),
    duties: duties[account.id],
  })

  Page { items, next: page.next }
}

data NewAccount is Json { name: Name, role: Role }

fn add_account(staff: Staff, edit tx: Tx, new: NewAccount) -> Created<Added> {
  Created(row.required(tx.execute_one<Added>("""
    insert into {access.accounts_for_staff(staff)} (name, role) values ({new.name}, {new.role})
    returning *
    """)))
}

// The account's last token stops working.
fn replace_token(staff: Staff, edit tx: Tx, id: Int) -> http.Response {
  refuse_admin(id)
  require_open(staff, edit tx, id)
  token = auth.new_token()
  tx.must_change("""
    update {access.accounts_for_staff(staff)}
    set token_hash = {token.hash}, token_issued_by = {staff.account()} where id = {id}
    """)
  http.json_with_token(201, "token", token)
}

// The duties go first, since an engineer's or a reviewer's change locks their membership before
// their account. `must_change` fails with 404 if no row matches.
fn close_account(staff: Staff, edit tx: Tx, id: Int) {
  refuse_admin(id)
  tx.execute("delete from {access.memberships_for_staff(staff)} where account_id = {id}")
  tx.must_change("""
    update {access.accounts_for_staff(staff)}
    set is_closed = true, token_hash = null, token_issued_by = null where id = {id}
    """)
}

pub fn require_open(staff: Staff, edit tx: Tx, id: Int) {
  accounts = access.accounts_for_staff(staff)
  if error.found(tx.one<Bool>("select is_closed from {accounts} where id = {id}")) {
    fail error.conflict("that account is closed", code: "account_closed")
  }
}

fn refuse_admin(id: Int) {
  if id == access.admin_id {
    fail error.conflict("only the setting ADMIN_TOKEN controls that account", code: "admin_account")
  }
}
