// Who is calling, and which tables they may reach. A statement takes each table from one of these
// functions, and each function takes the kind of caller who may use it.
import error
import json { Json }
import keys
import sql { Row }
import server/auth
import server/http { SignedIn, Staff }
import server/row_ids
import server/tables
import server/verbs { NoDatabase }

// ## Callers

// The library knows a role by its position here.
pub type Role = probe | operator | admin
pub Role is Json
pub Role is Row

pub type Admin = Staff<Text>

pub check Probe { pub readonly id: Int }

pub Probe is verbs.Caller<Text> {
  checks = ["probe"]
  fn admit(take by: SignedIn<Text>, _given: (), edit _tx: NoDatabase) -> Probe {
    Probe { id: account_with_role(by, :probe) }
  }
}

pub check Operator { pub readonly id: Int }

pub Operator is verbs.Caller<Text> {
  checks = ["operator"]
  fn admit(take by: SignedIn<Text>, _given: (), edit _tx: NoDatabase) -> Operator {
    Operator { id: account_with_role(by, :operator) }
  }
}

// An operator or an administrator. Probes run unattended, so their tokens can read nothing.
pub check Reader {}

pub Reader is verbs.Caller<Text> {
  checks = ["operator or admin"]
  fn admit(take by: SignedIn<Text>, _given: (), edit _tx: NoDatabase) -> Reader {
    if by.role == Int(Role.probe) { fail error.forbidden() }
    Reader {}
  }
}

pub fn Operator.as_reader(self) -> Reader { Reader {} }
pub fn admin_as_reader(_: Admin) -> Reader { Reader {} }

pub fn account_id(admin: Admin) -> Int {
  admin.id.to_int() else panic("sign_in gives an account's id")
}

fn account_with_role(caller: SignedIn<Text>, role: Role) -> Int {
  if caller.role != Int(role) { fail error.forbidden() }
  caller.id.to_int() else panic("sign_in gives an account's id")
}

// The first migration adds this account, whose token is the setting ADMIN_TOKEN.
pub const first_admin_id = 1

data TokenOwner is Row { id: Int, role: Role }

// Every token but the first administrator's is stored, as its hash.
pub fn sign_in(request: http.SignInRequest, admin_token: keys.Key) -> auth.SignIn<Text> {
  proof = auth.verify_key("ADMIN_TOKEN", request.bearer(), admin_token) catch e {
    return auth.key_unavailable(e)
  }

  if proof is not none {
    return auth.by_proof_lookup(proof, _ => :found("{first_admin_id}", Int(Role.admin)))
  }

  auth.by_hash(request.bearer(), hash => {
    owner = Accounts.whole().find_by_token<TokenOwner>("token_hash", hash) else return :unknown
    :found("{owner.id}", Int(owner.role))
  })
}

// ## Tables

pub type Accounts {}

Accounts is tables.Shared {
  name = "account"
  fixed = ["role"]
}

pub Accounts is row_ids.Table {
  Key = Int
  fn column() -> row_ids.Column { Accounts.whole().ids_in("id") }
}

pub fn accounts(_: Admin) -> sql.Writable<Accounts, sql.Everyone> { Accounts.rows() }

pub type Devices {}
Devices is tables.Shared { name = "device" }

pub Devices is row_ids.Table {
  Key = Int
  fn column() -> row_ids.Column { Devices.whole().ids_in("id") }
}

pub fn devices(_: Reader) -> sql.Rows<Devices> { Devices.rows().read_only() }
pub fn devices_to_report(_: Probe) -> sql.Rows<Devices> { Devices.rows().read_only() }
pub fn devices_to_edit(_: Admin) -> sql.Writable<Devices, sql.Everyone> { Devices.rows() }

pub type Customers {}
Customers is tables.Shared { name = "customer" }

pub Customers is row_ids.Table {
  Key = Int
  fn column() -> row_ids.Column { Customers.whole().ids_in("id") }
}

pub fn customers(_: Reader) -> sql.Rows<Customers> { Customers.rows().read_only() }
pub fn customers_to_edit(_: Admin) -> sql.Writable<Customers, sql.Everyone> { Customers.rows() }

pub type Links {}
Links is tables.Shared { name = "link" }

pub fn links(_: Reader) -> sql.Rows<Links> { Links.rows().read_only() }
pub fn links_to_edit(_: Admin) -> sql.Writable<Links, sql.Everyone> { Links.rows() }

pub type Reports {}
Reports is tables.Shared { name = "report" }

pub fn reports(_: Reader) -> sql.Rows<Reports> { Reports.rows().read_only() }

pub fn own_reports(probe: Probe) -> sql.Writable<Reports, sql.Everyone> {
  Reports.rows().restrict_to("probe_id = {probe.id}")
}

pub type Windows {}
Windows is tables.Shared { name = "maintenance_window" }

pub fn windows(_: Reader) -> sql.Rows<Windows> { Windows.rows().read_only() }
pub fn windows_to_edit(_: Operator) -> sql.Writable<Windows, sql.Everyone> { Windows.rows() }

pub type Revisions {}
Revisions is tables.Shared { name = "revision" }

pub fn revisions(_: Reader) -> sql.Rows<Revisions> { Revisions.rows().read_only() }

pub fn own_revisions(operator: Operator) -> sql.Writable<Revisions, sql.Everyone> {
  Revisions.rows().restrict_to("operator_id = {operator.id}")
}

pub type Caps {}
Caps is tables.Shared { name = "cap" }

pub fn caps(_: Reader) -> sql.Rows<Caps> { Caps.rows().read_only() }
pub fn caps_to_edit(_: Admin) -> sql.Writable<Caps, sql.Everyone> { Caps.rows() }

pub type Versions {}
Versions is tables.Shared { name = "month_version" }

pub fn versions(_: Reader) -> sql.Rows<Versions> { Versions.rows().read_only() }
pub fn versions_to_issue(_: Admin) -> sql.Writable<Versions, sql.Everyone> { Versions.rows() }

pub type Statements {}
Statements is tables.Shared { name = "issued_statement" }

pub fn statements(_: Reader) -> sql.Rows<Statements> { Statements.rows().read_only() }
pub fn statements_to_issue(_: Admin) -> sql.Writable<Statements, sql.Everyone> { Statements.rows() }

pub type IssuedNames {}
IssuedNames is tables.Shared { name = "issued_names" }

pub fn issued_names(_: Reader) -> sql.Rows<IssuedNames> { IssuedNames.rows().read_only() }
pub fn names_to_issue(_: Admin) -> sql.Writable<IssuedNames, sql.Everyone> { IssuedNames.rows() }

pub type Places {}
Places is tables.Shared { name = "issuing_place" }

pub fn places_in_line(_: Admin) -> sql.Writable<Places, sql.Everyone> { Places.rows() }
