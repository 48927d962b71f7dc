// Admins add accounts, move people between roles and departments, and hand out their tokens.
import error
import json { Json }
import sql { Row }
import server/auth
import server/db { Page, Tx }
import server/http { Created }
import server/row
import ./access { Admin, Credential, Person, Role }
import ./fields { Name, Paging }
import ./replies { Saved, saved }
import ./routes { Routes }

pub fn add_routes(edit router: any Routes of Credential) {
  router.add_query("GET /me", show_own_account)
  router.add_query("GET /accounts", list_accounts)
  router.add_change_then("POST /accounts", add_account, show_added)
  router.add_change_then("PATCH /accounts/:id", change_account, show_changed)

  // A token is never stored, so a retry can't be sent the same one. It gets a new one.
  router.add_change("POST /accounts/:id/token", replace_token, key: :ignored)
  router.add_change("DELETE /accounts/:id/token", end_token)
}

data Account is Json, Row { id: Int, name: Text, role: Role, department_id: Int? }
data Details is Json, Row { name: Name, role: Role, department_id: Int? }
data Editable is Row { id: Int, details: Details }

fn show_own_account(person: Person, edit tx: Tx) -> Account {
  row.required(tx.find<Account>(access.own_account(person), person.id))
}

fn list_accounts(admin: Admin, edit tx: Tx, paging: Paging) -> Page<Account> {
  tx.page<Account>(access.accounts(admin), "id", paging.page())
}

fn add_account(admin: Admin, edit tx: Tx, new: Details) -> Saved {
  check_department(edit tx, new)
  saved(row.required(tx.execute_one<Int>("""
    insert into {access.accounts(admin)} (name, role, department_id)
    values ({new.name}, {new.role}, {new.department_id}) returning id
    """)))
}

fn change_account(admin: Admin, edit tx: Tx, id: Int, patch: http.Patch<Details>) -> Saved {
  refuse_first_admin(id)
  before = error.found(tx.find<Editable>(access.accounts(admin), id))
  details = patch.applied_to(before.details)
  check_department(edit tx, details)
  tx.save(access.accounts(admin), before, Editable { id, details })
  saved(id)
}

fn show_changed(admin: Admin, edit tx: Tx, id: Int) -> Account? {
  tx.find<Account>(access.accounts(admin), id)
}

fn show_added(admin: Admin, edit tx: Tx, id: Int) -> Created<Account>? {
  Created(try show_changed(admin, edit tx, id))
}

// The account's last token stops working.
fn replace_token(admin: Admin, edit tx: Tx, id: Int) -> http.Response {
  refuse_first_admin(id)
  token = auth.new_token()
  tx.must_change("update {access.accounts(admin)} set token_hash = {token.hash} where id = {id}")
  http.json_with_token(201, "token", token)
}

fn end_token(admin: Admin, edit tx: Tx, id: Int) {
  refuse_first_admin(id)
  tx.must_change("update {access.accounts(admin)} set token_hash = null where id = {id}")
}

fn check_department(edit tx: Tx, details: Details) {
  if details.department_id is some(id) {
    found = tx.one<Int>("select id from department where id = {id}")
    _ = error.check_field("department_id", found, "isn't a department")
  } else {
    error.check(details.role is :buyer | :admin, "Staff and managers need a department_id.")
  }
}

// No route can change this account, so the service's operator can't be locked out.
fn refuse_first_admin(id: Int) {
  if id == access.first_admin_id {
    fail error.conflict("The first admin is set by ADMIN_TOKEN.", code: "first_admin")
  }
}
