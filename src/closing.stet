// Administrators close a month, which issues its first version, and correct it, which issues the
// next.
//
// A version takes too long to work out inside a transaction, and one that read a month's reports
// would conflict with every probe. So it's drafted from a snapshot, and then saved only if no other
// version of the month has been issued since. If one has, it's drafted afresh.
import error
import json { Json }
import server/db { Tx }
import server/http { Created }
import server/slots
import server/verbs { Verbs }
import ./access { Admin, Reader }
import ./database
import ./evidence
import ./figures { Figures }
import ./inputs { Month, NoQuery }
import ./minutes
import ./versions { Draft, Record, Version }

const time_limit = 10m

pub fn add_routes(edit router: http.Router<Text>) {
  // A draft holds every changed customer's stretches.
  router.with(http.Options { time_limit, memory: 1 << 30 }, group => {
    group.write("POST /months/:month/close", close_month)
    group.write("POST /months/:month/corrections", correct_month)
  })
}

type Reason = Text where 1 <= it.char_count() <= 500
type CustomerIds = List<Int> where 1 <= it.size <= 1000, "must have 1 to 1000 ids"
data Correction is Json { reason: Reason, customer_ids: CustomerIds? = none }

type Action = close | correct(Correction)

fn close_month(
  admin: Admin,
  request: http.Request,
  month: Month,
  _: NoQuery,
  body: http.Body,
) -> Created<Version> {
  inputs.check_is_empty(body)
  Created(issue(admin, request, month, :close))
}

fn correct_month(
  admin: Admin,
  request: http.Request,
  month: Month,
  _: NoQuery,
  correction: Correction,
) -> Created<Version> {
  Created(issue(admin, request, month, :correct(correction)))
}

// Requests take turns, so that they don't spoil each other's drafts or use up the connections that
// probes need. Only another copy of the server can then make the loop go round again.
fn issue(admin: Admin, request: http.Request, month: Month, action: Action) -> Version {
  slots.run_when_free("issuing", () => 1, time_limit, () => {
    loop {
      draft = draft_of(access.admin_as_reader(admin), request, month, action)
      if db.transaction(tx => versions.issue(admin, edit tx, draft)) is some(issued) {
        return issued
      }
    }
  }) else fail error.new(503, code: "busy")
}

// ## Drafting

fn draft_of(reader: Reader, request: http.Request, month: Month, action: Action) -> Draft {
  (last, ids, found) = db.snapshot(tx => {
    version = version_to_follow(reader, edit tx, month, action)
    covered = customers_covered(reader, edit tx, action)
    (version, covered, evidence.gather(reader, edit tx, covered, month))
  })

  record = Record { month, last, cap_minutes: found.history.cap }
  var changed = List<(Int, Figures)>()
  for batch in ids.chunks(figures.statements_at_once) {
    before = record.figures(reader, batch)
    for at, revised in take request.compute(() => figures.revised(found, batch, before)) {
      if take revised is some(live) { changed.push((batch[at], live)) }
    }
  }

  if action is :correct(_) and changed.is_empty() {
    fail error.conflict("none of those customers has changed", code: "no_change")
  }

  reason: Text? = if action is :correct(correction) { correction.reason } else { none }
  Draft { month, version: last + 1, reason, cap_minutes: record.cap_minutes, changed }
}

// Returns the number of the month's latest version, or 0 if it's to be closed.
fn version_to_follow(reader: Reader, edit tx: Tx, month: Month, action: Action) -> Int {
  if action is :correct(_) {
    return versions.require_closed(reader, edit tx, month).version
  }

  if database.now(edit tx) < minutes.start_of(minutes.of_month(month).end) {
    fail error.conflict("that month isn't over", code: "month_not_over")
  }

  if versions.latest(reader, edit tx, month) is not none {
    fail error.conflict("that month is already closed", code: "already_closed")
  }

  0
}

// Returns the customers who are named, each once, or else all of them.
fn customers_covered(reader: Reader, edit tx: Tx, action: Action) -> List<Int> {
  customers = access.customers(reader)
  :correct(Correction { customer_ids: some(named), .. }) =
    action else return tx.all<Int>("select id from {customers} order by id")

  ids = tx.all<Int>("select id from {customers} where id = any({named}) order by id")
  if named.find_where(id => not ids.has(id)) is some(index) {
    fail error.with_field(error.bad_request("isn't a customer"), "customer_ids[{index}]")
  }

  ids
}
