// Administrators close a month, which issues its first version, and correct it, which issues the
// next.
//
// A version takes too long to work out inside a transaction, and one that read a month's reports
// would conflict with every probe. So it's drafted from a snapshot, and then saved only if no other
// version of the month has been issued since. Requests take turns at a month (turns.stet), so as
// not to spoil each other's drafts. If a turn lapses and another gets in first, it's drafted
// afresh.
import error
import json { Json }
import server/db { Tx }
import server/http
import server/repeats
import server/slots
import ./access { Admin, Reader }
import ./comparison { Live }
import ./database
import ./figures { Figures }
import ./inputs { Month, NoQuery }
import ./inventory { Customer }
import ./keyed
import ./minutes
import ./names { Names }
import ./turns
import ./versions { Draft, Record, Version }

const time_limit = 10m

pub fn add_routes(edit router: http.Router<Text>) {
  // A draft holds every changed customer's stretches. A write may only compute for 40 times its
  // `cpu` between two statements, even off the core, so that's set to fit the time limit.
  router.with(http.Options { time_limit, cpu: 15s, memory: 1 << 30 }, group => {
    keyed.add_write(edit group, "POST /months/:month/close", close_month)
    keyed.add_write(edit group, "POST /months/:month/corrections", correct_month)
  })
}

type Reason = Text where 1 <= it.char_count() <= 500
type CustomerIds = List<Int> where 1 <= it.size <= 1000, "must have 1 to 1000 ids"
data Correction is Json { reason: Reason, customer_ids: CustomerIds? = none }

type Action = close | correct(Correction)

fn close_month(
  admin: Admin,
  key: repeats.Key?,
  request: http.Request,
  month: Month,
  _: NoQuery,
  body: http.Body,
) -> http.Response {
  inputs.check_is_empty(body)
  in_turn(admin, month, () => issue(admin, key, request, month, :close))
}

fn correct_month(
  admin: Admin,
  key: repeats.Key?,
  request: http.Request,
  month: Month,
  _: NoQuery,
  correction: Correction,
) -> http.Response {
  in_turn(admin, month, () => issue(admin, key, request, month, :correct(correction)))
}

// Waits for this server's other closes and corrections, and then for other servers' of this month.
// A server works on one at a time, so as not to use up the connections that probes need.
fn in_turn(
  admin: Admin,
  month: Month,
  work: fn() -> http.Response fails error.Error | json.Error,
) -> http.Response {
  slots.run_when_free("issuing", () => 1, time_limit, () => turns.take_turn(admin, month, work))
    else fail error.new(503, code: "busy")
}

// ## Issuing a version once for its key

// A held key makes a repeat wait. `db.while_holding` keeps renewing the hold, so this needn't cover
// a draft. It's what the library asks for, and is how soon a repeat takes over if this server dies.
const key_hold = 5s

// These transactions are at read committed, since a long serializable one would keep losing to
// other writes, over the table of keys. They need no more: the key is locked, and only one version
// can have each number.
fn issue(
  admin: Admin,
  key: repeats.Key?,
  request: http.Request,
  month: Month,
  action: Action,
) -> http.Response {
  if db.read_committed(tx => hold_unless_repeat(edit tx, key)) is some(earlier) { return earlier }

  reader = access.admin_as_reader(admin)
  loop {
    draft = db.while_holding(key, () => draft_of(reader, request, month, action))
    if db.read_committed(tx => save(admin, edit tx, key, draft)) is some(reply) { return reply }
  }
}

// Returns the first reply to a repeat. Otherwise it holds the key, and returns none.
fn hold_unless_repeat(edit tx: Tx, key: repeats.Key?) -> http.Response? {
  if claim_key(edit tx, key) is some(earlier) { return earlier }

  tx.hold_key(key_hold)
  none
}

// Returns the reply. If another version got in first, it holds the key again, and returns none.
fn save(admin: Admin, edit tx: Tx, key: repeats.Key?, draft: Draft) -> http.Response? {
  if claim_key(edit tx, key) is some(earlier) { return earlier }

  issued = versions.issue(admin, edit tx, draft) else {
    tx.hold_key(key_hold)
    return none
  }

  reply = http.json(201, json.encode(issued))
  tx.remember(json.encode(repeats.SavedResponse.of(reply)))
  reply
}

// Takes the key for this transaction, or returns the reply that this request has already had under
// it. Each transaction has to ask, since a repeat may have taken over if the hold lapsed.
fn claim_key(edit tx: Tx, key: repeats.Key?) -> http.Response? {
  match tx.claim_key(key) {
    :first | :lapsed => none
    :same(kept) => json.decode<repeats.SavedResponse>(kept.text()).replay()
    :different(refusal) => fail refusal
    :running => fail repeats.still_running()
    :unsettled => fail repeats.unsettled()
  }
}

// ## Drafting

// The network's history is replayed once for each batch. These routes have the memory for a larger
// one than a read does.
const customers_at_once = 100

fn draft_of(reader: Reader, request: http.Request, month: Month, action: Action) -> Draft {
  (latest, live) = db.snapshot(tx => {
    version = version_to_follow(reader, edit tx, month, action)
    (version, Live.read(reader, edit tx, customers_covered(reader, edit tx, action), month))
  })

  cap_minutes = live.cap_minutes()
  record = latest?.record() else Record.empty(month, cap_minutes)
  var changed = List<(Int, Figures)>(), renamed = List<(Int, Names)>()
  live.compare(reader, request, record, customers_at_once, batch => {
    issued_names = record.names(reader, batch.map(compared => compared.customer_id))
    for compared in take batch {
      id = compared.customer_id
      if take compared.revised is some(revised) { changed.push((id, revised)) }
      if compared.names != issued_names[id] { renamed.push((id, compared.names)) }
    }
  })

  if action is :correct(_) and changed.is_empty() {
    fail error.conflict("none of those customers has changed", code: "no_change")
  }

  reason: Text? = if action is :correct(correction) { correction.reason } else { none }
  Draft { month, version: record.last + 1, reason, cap_minutes, changed, renamed }
}

// Returns the month's latest version, or none if it's to be closed.
fn version_to_follow(reader: Reader, edit tx: Tx, month: Month, action: Action) -> Version? {
  if action is :correct(_) { return versions.require_closed(reader, edit tx, month) }

  if database.now(edit tx) < minutes.start_of(minutes.of_month(month).end) {
    fail error.conflict("that month isn't over", code: "month_not_over")
  }

  if versions.latest(reader, edit tx, month) is not none {
    fail error.conflict("that month is already closed", code: "already_closed")
  }

  none
}

// Returns the customers who are named, each once, or else all of them.
fn customers_covered(reader: Reader, edit tx: Tx, action: Action) -> List<Customer> {
  customers = access.customers(reader)
  :correct(Correction { customer_ids: some(named), .. }) =
    action else return tx.all<Customer>("select id, name from {customers} order by id")

  found = tx.all<Customer>("select id, name from {customers} where id = any({named}) order by id")
  if named.find_where(id => not found.any(customer => customer.id == id)) is some(index) {
    fail error.with_field(error.bad_request("isn't a customer"), "customer_ids[{index}]")
  }

  found
}
