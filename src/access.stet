// Who is calling, and which rows they may reach. A statement takes each table from one of these
// functions, so a handler can't reach further than its caller's type allows.

import error
import json { Json }
import keys
import sql { Everyone, Row, Rows, Writable }
import server/auth
import server/db { Tx }
import server/http { SignedIn }
import server/row_ids { Id }
import server/tables
import server/verbs { Caller, NoDatabase }

// ## Signing in

// Each role has its own job, and none includes another's. The library knows one by its position.
pub type Role = owner | inspector | supervisor | admin
pub Role is Json
pub Role is Row

// The first migration adds this account.
const admin_id = 1

// Whose token a request has. The admin's has no hash.
pub type Login { account_id: Int, token_hash: [u8; 32]? }

fn Login.account(self) -> Text { "{@account_id}" }

data TokenOwner is Row { id: Int, role: Role }

// The admin's token is a setting. Every other is stored, as its hash.
pub fn sign_in(request: http.SignInRequest, admin_token: keys.Key) -> auth.SignIn<Login> {
  proof = auth.verify_key("ADMIN_TOKEN", request.bearer(), admin_token) catch e {
    return auth.key_unavailable(e)
  }

  if proof is not none {
    admin = Login { account_id: admin_id, token_hash: none }
    return auth.by_proof_lookup_with_id(proof, _ => :found(admin, Int(Role.admin)), Login.account)
  }

  auth.by_hash_with_id(request.bearer(), hash => {
    owner = Accounts.whole().find_by_token<TokenOwner>("token_hash", hash) else return :unknown
    :found(Login { account_id: owner.id, token_hash: hash }, Int(owner.role))
  }, Login.account)
}

// A token can be revoked or replaced after a request has signed in with it. So this checks it
// again, and locks the account, which makes the admin wait until the request's change is saved.
fn hold_token(edit tx: Tx, login: Login) {
  // `admit` also runs in a snapshot, as for a read, which can't lock or save anything.
  if tx.one<Bool>("select current_setting('transaction_read_only') = 'on'") is some(true) { return }

  // With a shared lock, a stream of overlapping requests could keep the admin waiting.
  holder = tx.one<Int>("""
    select id from {Accounts.rows()}
    where id = {login.account_id} and token_hash = {login.token_hash} for no key update
    """)
  if holder is none { fail error.new(401, code: "token_revoked") }
}

// ## Callers
// A handler's first parameter is one of these types, and anyone else gets 403. Each `admit` claims
// which roles it lets in, and that its `user` is whoever signed in. One that may write has to call
// `hold_token`, except the admin's, whose token lasts as long as the server runs.

pub check User { pub id: Int, pub role: Role }

spec fn role_of(caller: SignedIn<Login>) -> Role? {
  Role.all.first_where(role => Int(role) == caller.role)
}

spec fn is_caller(user: User, caller: SignedIn<Login>) -> Bool {
  Int(user.role) == caller.role and caller.id.account_id == user.id
}

fn user_among(allowed: [Role], caller: SignedIn<Login>) -> User {
  role = Role.all[caller.role]
  if not allowed.has(role) {
    fail error.forbidden("Your role can't do that.", code: "wrong_role")
  }

  User { id: caller.id.account_id, role }
}

// Names the roles that a caller's type refuses, so that a review notices if it lets in another.
fn all_but(allowed: [Role]) -> List<Str> {
  Role.all.filter(role => not allowed.has(role)).map(role => role.name)
}

pub check Admin { pub user: User }

pub Admin is Caller<Login> {
  checks = all_but([:admin])
  fn admit(take by: SignedIn<Login>, _given: (), edit _tx: NoDatabase) -> Admin {
    claim succeeds == (role_of(old by) is some(:admin))
    claim if succeeds { is_caller(result.user, old by) }

    Admin { user: user_among([:admin], by) }
  }
}

pub check Supervisor { pub user: User }

pub Supervisor is Caller<Login> {
  checks = all_but([:supervisor])
  fn admit(take by: SignedIn<Login>, _given: (), edit tx: Tx) -> Supervisor {
    claim succeeds
      == (role_of(old by) is some(:supervisor) and hold_token(login: old by.id) returned _)
    claim if role_of(old by) is some(:supervisor) { hold_token called }
    claim if succeeds { is_caller(result.user, old by) }

    user = user_among([:supervisor], by)
    hold_token(edit tx, by.id)
    Supervisor { user }
  }
}

pub check Inspector { pub user: User }

pub Inspector is Caller<Login> {
  checks = all_but([:inspector])
  fn admit(take by: SignedIn<Login>, _given: (), edit tx: Tx) -> Inspector {
    claim succeeds
      == (role_of(old by) is some(:inspector) and hold_token(login: old by.id) returned _)
    claim if role_of(old by) is some(:inspector) { hold_token called }
    claim if succeeds { is_caller(result.user, old by) }

    user = user_among([:inspector], by)
    hold_token(edit tx, by.id)
    Inspector { user }
  }
}

pub check Owner { pub user: User }

pub Owner is Caller<Login> {
  checks = all_but([:owner])
  fn admit(take by: SignedIn<Login>, _given: (), edit tx: Tx) -> Owner {
    claim succeeds == (role_of(old by) is some(:owner) and hold_token(login: old by.id) returned _)
    claim if role_of(old by) is some(:owner) { hold_token called }
    claim if succeeds { is_caller(result.user, old by) }

    user = user_among([:owner], by)
    hold_token(edit tx, by.id)
    Owner { user }
  }
}

// Those who may void a report.
pub check Voider { pub user: User }

pub Voider is Caller<Login> {
  checks = all_but([:inspector, :supervisor])
  fn admit(take by: SignedIn<Login>, _given: (), edit tx: Tx) -> Voider {
    claim succeeds
      == (role_of(old by) is some(:inspector | :supervisor)
        and hold_token(login: old by.id) returned _)
    claim if role_of(old by) is some(:inspector | :supervisor) { hold_token called }
    claim if succeeds { is_caller(result.user, old by) }

    user = user_among([:inspector, :supervisor], by)
    hold_token(edit tx, by.id)
    Voider { user }
  }
}

pub fn Voider.may_void_any(self) -> Bool { @user.role is :supervisor }

// Anyone who has a part in inspections, which the admin doesn't.
pub check Viewer { pub user: User }

pub Viewer is Caller<Login> {
  checks = all_but([:owner, :inspector, :supervisor])
  may_write = false
  fn admit(take by: SignedIn<Login>, _given: (), edit _tx: NoDatabase) -> Viewer {
    claim succeeds == (role_of(old by) is some(:owner | :inspector | :supervisor))
    claim if succeeds { is_caller(result.user, old by) }

    Viewer { user: user_among([:owner, :inspector, :supervisor], by) }
  }
}

// Supervisors need the accounts too, to say who owns a kitchen.
pub check AdminOrSupervisor { pub user: User }

pub AdminOrSupervisor is Caller<Login> {
  checks = all_but([:admin, :supervisor])
  may_write = false
  fn admit(take by: SignedIn<Login>, _given: (), edit _tx: NoDatabase) -> AdminOrSupervisor {
    claim succeeds == (role_of(old by) is some(:admin | :supervisor))
    claim if succeeds { is_caller(result.user, old by) }

    AdminOrSupervisor { user: user_among([:admin, :supervisor], by) }
  }
}

// ## Accounts

pub type Accounts {}

Accounts is tables.Shared {
  name = "account"
  fixed = ["role"]
}

// The admin's own account isn't among these, so there's never a second admin, or a stored token
// for the first.
pub fn accounts_to_manage(_: Admin) -> Writable<Accounts, Everyone> {
  Accounts.rows().restrict_to("role <> 'admin'")
}

pub fn account_directory(_: AdminOrSupervisor) -> Rows<Accounts> { Accounts.rows().read_only() }

pub fn owners(_: Supervisor) -> Rows<Accounts> {
  Accounts.rows().where("role = 'owner'").read_only()
}

pub fn inspectors(_: Supervisor) -> Rows<Accounts> {
  Accounts.rows().where("role = 'inspector'").read_only()
}

pub fn voiders(_: Supervisor) -> Rows<Accounts> {
  Accounts.rows().where("role in ('inspector', 'supervisor')").read_only()
}

// ## Checklists
// They're no secret, since owners have to know what they're graded on.

pub type Checklists {}
Checklists is tables.Shared { name = "checklist" }

pub Checklists is row_ids.Table {
  Key = Int
  fn column() -> row_ids.Column { Checklists.whole().ids_in("id") }
}

pub type ChecklistItems {}
ChecklistItems is tables.Shared { name = "checklist_item" }

pub fn checklists() -> Rows<Checklists> { Checklists.rows().read_only() }
pub fn checklist_items() -> Rows<ChecklistItems> { ChecklistItems.rows().read_only() }
pub fn checklists_to_publish(_: Supervisor) -> Writable<Checklists, Everyone> { Checklists.rows() }

pub fn items_to_publish(_: Supervisor) -> Writable<ChecklistItems, Everyone> {
  ChecklistItems.rows()
}

// ## Premises

pub type Premises {}
Premises is tables.Shared { name = "premises" }

pub Premises is row_ids.Table {
  Key = Int
  fn column() -> row_ids.Column { Premises.whole().ids_in("id") }
}

// This is the one rule for who sees a kitchen, and with it everything about that kitchen.
fn premises_of(user: User) -> Writable<Premises, Everyone> {
  match user.role {
    :owner => Premises.rows().where("owner_id = {user.id}")
    :inspector | :supervisor => Premises.rows()
    :admin => Premises.rows().where("false")
  }
}

pub fn premises(user: User) -> Rows<Premises> { premises_of(user).read_only() }
pub fn premises_to_manage(_: Supervisor) -> Writable<Premises, Everyone> { Premises.rows() }

// Fails with 404 if there's no such kitchen, or it's another owner's.
pub fn check_sees_premises(edit tx: Tx, user: User, id: Id<Premises>) {
  _ = error.found(tx.one<Int>("select id from {premises(user)} where id = {id}"))
}

// ## Inspections

pub type Inspections {}
Inspections is tables.Shared { name = "inspection" }

pub Inspections is row_ids.Table {
  Key = Int
  fn column() -> row_ids.Column { Inspections.whole().ids_in("id") }
}

pub type Findings {}
Findings is tables.Shared { name = "finding" }

pub fn inspections(user: User) -> Rows<Inspections> {
  Inspections.rows()
    .read_only()
    .where("exists (select 1 from {premises(user)} where premises.id = inspection.premises_id)")
}

pub fn findings(user: User) -> Rows<Findings> {
  Findings.rows()
    .read_only()
    .where("exists (select 1 from {inspections(user)} where inspection.id = finding.inspection_id)")
}

pub fn inspections_to_record(inspector: Inspector) -> Writable<Inspections, Everyone> {
  Inspections.rows().restrict_to("inspector_id = {inspector.user.id}")
}

pub fn findings_to_record(_: Inspector) -> Writable<Findings, Everyone> { Findings.rows() }

// ## Appeals

pub type Appeals {}
Appeals is tables.Shared { name = "appeal" }

pub fn appeals(user: User) -> Rows<Appeals> {
  Appeals.rows()
    .read_only()
    .where("exists (select 1 from {inspections(user)} where inspection.id = appeal.inspection_id)")
}

pub fn appeals_to_file(owner: Owner) -> Writable<Appeals, Everyone> {
  Appeals.rows().restrict_to(
    "exists (select 1 from {inspections(owner.user)} where inspection.id = appeal.inspection_id)"
  )
}

pub type Decisions {}
Decisions is tables.Shared { name = "decision" }

pub fn decisions(user: User) -> Rows<Decisions> {
  Decisions.rows()
    .read_only()
    .where(
      "exists (select 1 from {inspections(user)} where inspection.id = decision.inspection_id)"
    )
}

pub fn decisions_to_make(_: Supervisor) -> Writable<Decisions, Everyone> { Decisions.rows() }

// ## Void reports

pub type Voidings {}
Voidings is tables.Shared { name = "voiding" }

pub fn voidings(user: User) -> Rows<Voidings> {
  Voidings.rows()
    .read_only()
    .where("exists (select 1 from {inspections(user)} where inspection.id = voiding.inspection_id)")
}

pub data VoidId is Row { inspection_id: Int }

// The ids of every owner's void reports, to join to reports that the caller already sees. Asking
// again whose each one is would make the lists several times slower. package.stet keeps this to
// visits.stet.
pub fn void_ids() -> Rows<VoidId> { "select inspection_id from {Voidings.rows()}" }

pub fn voidings_to_make(voider: Voider) -> Writable<Voidings, Everyone> {
  Voidings.rows().restrict_to("voided_by = {voider.user.id}")
}
