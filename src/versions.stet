// The record of each closed month. A version has a row for each customer that it changed, and the
// rest have what they had in the one before. No row is ever altered, so a version can be read
// piecemeal, outside any transaction.
import json { Json }
import sql { Row }
import time { YearMonth }
import server/db { Page, Tx }
import server/http
import server/verbs { Verbs }
import ./access { Admin, Reader }
import ./figures { Figures, Totals }
import ./inputs { Month, Paging }

pub fn add_routes(edit router: http.Router<Text>) {
  router.read("GET /months/:month/versions", list_versions)
}

pub data Version {
  month: YearMonth,
  version: Int,
  issued_at: Moment,
  account_id: Int,
  changed_customers: Int,
  reason: Text?,         // Only a correction has one.
  cap_minutes: Int = 0,  // This is for the statements of customers who have no row.
}

pub Version is Json { skip cap_minutes }
pub Version is Row

fn list_versions(reader: Reader, month: Month, paging: Paging) -> Page<Version> {
  db.page<Version>(access.versions(reader).where("month = {month}"), "version", paging.page())
}

// This is none if the month is open.
pub fn latest(reader: Reader, edit tx: Tx, month: Month) -> Version? {
  tx.one<Version>(
    "select * from {access.versions(reader)} where month = {month} order by version desc limit 1"
  )
}

// ## Issuing

// A version that has been worked out, with the figures of just the customers that it changes.
pub data Draft {
  month: YearMonth,
  version: Int,
  reason: Text?,
  cap_minutes: Int,
  changed: List<(Int, Figures)>,
}

data NewStatement is Row {
  month: YearMonth,
  version: Int,
  customer_id: Int,
  totals: json.AsText<Totals>,
  stretches: List<u8>,
}

// A row can have a megabyte of stretches.
const rows_at_once = 20

// Saves nothing, and returns none, if another request has issued that version first.
pub fn issue(admin: Admin, edit tx: Tx, draft: Draft) -> Version? {
  issued = try tx.execute_one<Version>("""
    insert into {access.versions_to_issue(admin)}
      (month, version, account_id, changed_customers, reason, cap_minutes)
    values ({draft.month}, {draft.version}, {access.account_id(admin)}, {draft.changed.size},
      {draft.reason}, {draft.cap_minutes})
    on conflict do nothing returning *
    """)

  for batch in draft.changed.chunks(rows_at_once) {
    rows = batch.map(((customer_id, figures)) => NewStatement {
      month: draft.month,
      version: draft.version,
      customer_id,
      totals: json.AsText(figures.totals),
      stretches: figures.packed,
    })

    _ = tx.insert_all(access.statements_to_issue(admin), rows)
  }

  issued
}
