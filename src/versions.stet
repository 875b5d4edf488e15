// The record of each closed month. A version has a row for each customer that it changed, and the
// rest have what they had in the one before. Their names are kept in the same way, in rows of their
// own. No row is ever altered, so a version can be read piecemeal, outside any transaction.
import error
import json { Json }
import sql { Row }
import time { YearMonth }
import server/db { Page, Tx }
import server/http
import server/verbs { Verbs }
import ./access { Admin, Customers, Reader }
import ./figures { Figures, Totals }
import ./inputs { Month, Paging }
import ./names { Names }

pub fn add_routes(edit router: http.Router<Text>) {
  router.read("GET /months/:month/versions", list_versions)
}

pub data Version {
  month: YearMonth,
  version: Int,
  issued_at: Moment,
  account_id: Int,
  changed_customers: Int,
  reason: Text?,         // Only a correction has one.
  cap_minutes: Int = 0,  // This is for the statements of customers who have no row.
}

pub Version is Json { skip cap_minutes }
pub Version is Row

fn list_versions(reader: Reader, month: Month, paging: Paging) -> Page<Version> {
  db.page<Version>(access.versions(reader).where("month = {month}"), "version", paging.page())
}

// This is none if the month is open.
pub fn latest(reader: Reader, edit tx: Tx, month: Month) -> Version? {
  tx.one<Version>(
    "select * from {access.versions(reader)} where month = {month} order by version desc limit 1"
  )
}

// Returns the latest version, or fails if the month is open.
pub fn require_closed(reader: Reader, edit tx: Tx, month: Month) -> Version {
  latest(reader, edit tx, month)
    else fail error.conflict("that month isn't closed", code: "not_closed")
}

// What a query or a reply calls the live figures. Issued versions count from 1.
pub const live_version = 0

// A query's choice of version.
pub data Wanted is http.Query { version: Int? = none }

// Returns the version that's wanted, or else the latest. It's none for the live figures.
pub fn find(reader: Reader, edit tx: Tx, month: Month, wanted: Wanted) -> Version? {
  number = wanted.version else return latest(reader, edit tx, month)
  if number == live_version { return none }
  error.found(
    tx.one<Version>(
      "select * from {access.versions(reader)} where month = {month} and version = {number}"
    )
  )
}

// ## Reading statements

// Versions 1 to `last` of a month.
pub data Record { month: YearMonth, last: Int, cap_minutes: Int }

// A record that has no version yet, in which nobody has any downtime.
pub fn Record.empty(month: YearMonth, cap_minutes: Int) -> Record {
  Record { month, last: 0, cap_minutes }
}

pub fn Version.record(self) -> Record {
  Record { month: @month, last: @version, cap_minutes: @cap_minutes }
}

pub fn Version.record_before(self) -> Record { Record { ..@record(), last: @version - 1 } }

pub fn Version.customers_changed(self, reader: Reader) -> sql.Rows<Customers> {
  access.customers(reader).where("""
    id in (select issued_statement.customer_id from {access.statements(reader)}
      where issued_statement.month = {@month} and issued_statement.version = {@version})
    """)
}

data Stored is Row { customer_id: Int, totals: json.AsText<Totals>, stretches: List<u8> }
data StoredTotals is Row { customer_id: Int, totals: json.AsText<Totals> }

// The newest row of each of `customers` who has any.
fn Record.rows(self, reader: Reader, customers: [Int]) -> sql.Rows<Stored> {
  """
    select distinct on (customer_id) customer_id, totals, stretches from {access.statements(reader)}
    where month = {@month} and customer_id = any({customers}) and version <= {@last}
    order by customer_id, version desc
    """
}

// Returns what each of `customers` has in the last of these versions, in that order.
pub fn Record.figures(self, reader: Reader, customers: [Int]) -> List<Figures> {
  rows = db.all<Stored>("select * from {@rows(reader, customers)}")
  found = Map.of(rows, row => {
    (row.customer_id, Figures { totals: row.totals.value, packed: row.stretches })
  })

  customers.map(id => found.get(id) else Figures.without_downtime(@cap_minutes))
}

// Like `figures`, but by customer, and it doesn't read the stretches.
pub fn Record.totals(self, reader: Reader, customers: [Int]) -> Map<Int, Totals> {
  rows = db.all<StoredTotals>("select customer_id, totals from {@rows(reader, customers)}")
  found = Map.of(rows, row => (row.customer_id, row.totals.value))
  Map.of(customers, id => (id, found.get(id) else Totals { cap_minutes: @cap_minutes }))
}

data StoredNames is Row { id: Int, first_name: Text, names: json.AsText<Names>? }

// Returns the names that go with each of `customers`' figures. Until a version issues others, a
// customer has the name that they were added with.
pub fn Record.names(self, reader: Reader, customers: [Int]) -> Map<Int, Names> {
  rows = db.all<StoredNames>("""
    select id, coalesce(first_name, name) as first_name, (
        select names from {access.issued_names(reader)}
        where month = {@month} and customer_id = customer.id and version <= {@last}
        order by version desc limit 1) as names
    from {access.customers(reader)} where id = any({customers})
    """)

  Map.of(rows, row => (row.id, row.names?.value else Names { customer: row.first_name }))
}

// ## Issuing

// A version that has been worked out, with just the figures and the names that it changes.
pub data Draft {
  month: YearMonth,
  version: Int,
  reason: Text?,
  cap_minutes: Int,
  changed: List<(Int, Figures)>,
  renamed: List<(Int, Names)>,
}

data NewStatement is Row {
  month: YearMonth,
  version: Int,
  customer_id: Int,
  totals: json.AsText<Totals>,
  stretches: List<u8>,
}

data NewNames is Row { month: YearMonth, version: Int, customer_id: Int, names: json.AsText<Names> }

// A row can have a megabyte of stretches.
const rows_at_once = 20

// Saves nothing, and returns none, if another request has issued that version first.
pub fn issue(admin: Admin, edit tx: Tx, draft: Draft) -> Version? {
  issued = try tx.execute_one<Version>("""
    insert into {access.versions_to_issue(admin)}
      (month, version, account_id, changed_customers, renamed_statements, reason, cap_minutes)
    values ({draft.month}, {draft.version}, {access.account_id(admin)}, {draft.changed.size},
      {draft.renamed.size}, {draft.reason}, {draft.cap_minutes})
    on conflict do nothing returning *
    """)

  for batch in draft.changed.chunks(rows_at_once) {
    rows = batch.map(((customer_id, figures)) => NewStatement {
      month: draft.month,
      version: draft.version,
      customer_id,
      totals: json.AsText(figures.totals),
      stretches: figures.packed,
    })

    _ = tx.insert_all(access.statements_to_issue(admin), rows)
  }

  for batch in draft.renamed.chunks(rows_at_once) {
    rows = batch.map(((customer_id, names)) => {
      NewNames {
        month: draft.month,
        version: draft.version,
        customer_id,
        names: json.AsText(names),
      }
    })

    _ = tx.insert_all(access.names_to_issue(admin), rows)
  }

  issued
}
