// Who is calling, and which rows they may reach. A statement can only take accounts and requests
// from one of these functions.

import error
import json { Json }
import keys
import sql { Row }
import server/auth
import server/db { Tx }
import server/http { SignedIn }
import server/jobs_sql
import server/tables
import server/verbs
import ./locks

// ## Callers

// In order of rank, since the library knows a role by its number.
pub type Role = staff | manager | buyer | admin
pub Role is Json
pub Role is Row

// A migration adds this account.
pub const first_admin_id = 1

// What a caller signed in with. The first admin's token isn't stored, so it has no hash.
pub type Credential { account_id: Int, token_hash: [u8; 32]? }

fn Credential.account(self) -> Text { "{@account_id}" }

data TokenOwner is Row { id: Int, role: Role }

// The first admin's token is a setting. Every other is stored, as its hash.
pub fn sign_in(request: http.SignInRequest, admin_token: keys.Key) -> auth.SignIn<Credential> {
  proof = auth.verify_key("ADMIN_TOKEN", request.bearer(), admin_token) catch e {
    return auth.key_unavailable(e)
  }

  if proof is not none {
    first_admin = Credential { account_id: first_admin_id, token_hash: none }
    return auth.by_proof_lookup_with_id(
      proof,
      _ => :found(first_admin, Int(Role.admin)),
      found => found.account(),
    )
  }

  auth.by_hash_with_id(
    request.bearer(),
    hash => {
      owner = Accounts.whole().find_by_token<TokenOwner>("token_hash", hash) else return :unknown
      :found(Credential { account_id: owner.id, token_hash: hash }, Int(owner.role))
    },
    found => found.account(),
  )
}

// Anyone who's signed in, with their role and department as the request's transaction sees them.
pub check Person { pub readonly id: Int, pub readonly department_id: Int?, pub readonly role: Role }

data Standing is Row { id: Int, department_id: Int?, role: Role }

pub Person is verbs.Caller<Credential> {
  checks = ["account"]

  fn admit(take by: SignedIn<Credential>, _given: (), edit tx: Tx) -> Person {
    locks.accounts_shared(edit tx)

    // The token may have been ended or replaced since `sign_in` saw it.
    holders = Accounts.rows().where("token_hash is not distinct from {by.id.token_hash}")
    found = tx.find<Standing>(holders, by.id.account_id)
      else fail error.new(401, "That token has been ended or replaced.")
    Person { id: found.id, department_id: found.department_id, role: found.role }
  }

  fn rank(self) -> Int { Int(@role) }
}

// Someone who runs purchasing for every department. An admin may too.
pub check Buyer { pub readonly person: Person }

pub Buyer is verbs.Caller<Credential> {
  checks = ["buyer"]

  fn admit(take by: SignedIn<Credential>, _given: (), edit tx: Tx) -> Buyer {
    claim if succeeds { result.person.role is :buyer | :admin }

    person = Person.admit(by, (), edit tx)
    if not person.is_buyer() { fail error.forbidden("Only a buyer may do that.") }
    Buyer { person }
  }

  fn rank(self) -> Int { Int(@person.role) }
}

pub check Admin { pub readonly person: Person }

pub Admin is verbs.Caller<Credential> {
  checks = ["admin"]

  // Staff is the library's name for its highest rank, whose writes it notes in the log.
  fn admit(take by: http.Staff<Credential>, _given: (), edit tx: Tx) -> Admin {
    claim if succeeds { result.person.role == :admin }

    locks.accounts_exclusive(edit tx)  // An admin's routes are the ones that change accounts.
    person = Person.admit(http.caller_of_staff(by), (), edit tx)
    if person.role != :admin { fail error.forbidden("Only an admin may do that.") }
    Admin { person }
  }

  fn rank(self) -> Int { Int(@person.role) }
}

pub fn Person.is_buyer(self) -> Bool { @role is :buyer | :admin }

// An admin can stand in for a manager, as for the request of a department's only one.
pub fn Person.may_decide(self, requester_id: Int, department_id: Int) -> Bool {
  claim if result { @id != requester_id }
  claim if result and @role != :admin { @role == :manager and @department_id == department_id }
  claim if @role == :manager and @department_id == department_id and @id != requester_id { result }

  if @id == requester_id { return false }
  match @role {
    :staff | :buyer => false
    :manager => @department_id == department_id
    :admin => true
  }
}

// ## Tables

pub type Accounts {}
Accounts is tables.Shared { name = "account" }

pub fn accounts(_: Admin) -> sql.Writable<Accounts, sql.Everyone> { Accounts.rows() }

pub fn own_account(person: Person) -> sql.Rows<Accounts> {
  Accounts.rows().where("id = {person.id}").read_only()
}

pub data Named { id: Int, name: Text }
pub Named is Row

pub fn names() -> sql.Rows<Named> { "select id, name from {Accounts.rows()}" }

pub type Requests {}

Requests is tables.Shared {
  name = "request"
  fixed = ["requester_id", "department_id"]
}

pub fn own_requests(person: Person) -> sql.Writable<Requests, sql.Everyone> {
  Requests.rows().restrict_to("requester_id = {person.id}")
}

fn managed_requests(person: Person) -> sql.Writable<Requests, sql.Everyone> {
  Requests.rows()
    .where_any(["requester_id = {person.id}", "department_id = {person.department_id}"])
}

fn department_requests(person: Person) -> sql.Rows<Requests> {
  all_requests().where("department_id = {person.department_id}")
}

// Everyone sees their own requests, a manager their department's too, and a buyer all of them.
pub fn visible_requests(person: Person) -> sql.Writable<Requests, sql.Everyone> {
  claim if person.role == :staff {
    any own_requests(who) returned rows { identical(who, person) and identical(result, rows) }
  }

  claim if person.role == :manager {
    any managed_requests(who) returned rows { identical(who, person) and identical(result, rows) }
  }

  match person.role {
    :staff => own_requests(person)
    :manager => managed_requests(person)
    :buyer | :admin => Requests.rows()
  }
}

// The requests of the departments whose charges someone may see in total.
pub fn charged_requests(person: Person) -> sql.Rows<Requests> {
  claim fails == (person.role == :staff)
  claim if succeeds and person.role == :manager {
    any department_requests(who) returned rows {
      identical(who, person) and identical(result, rows)
    }
  }

  match person.role {
    :staff => fail error.forbidden("Only managers and buyers see a department's charges.")
    :manager => department_requests(person)
    :buyer | :admin => all_requests()
  }
}

// Pooling is across departments. package.stet says which modules may call this.
pub fn all_requests() -> sql.Rows<Requests> { Requests.rows().read_only() }

pub type Reviews {}
Reviews is tables.Shared { name = "review" }

pub fn reviews() -> sql.Writable<Reviews, sql.Everyone> { Reviews.rows() }

pub fn review_times() -> jobs_sql.Times<Reviews, tables.Nobody> {
  jobs_sql.times(Reviews.whole(), "due_at", key: "supplier_id")
}
