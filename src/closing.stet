// Administrators close a month, which issues its first version.
//
// A version takes too long to work out inside a transaction, and one that read a month's reports
// would conflict with every probe. So it's drafted from a snapshot, and then saved only if no other
// version of the month has been issued since.
import error
import server/db
import server/http { Created }
import server/verbs { Verbs }
import ./access { Admin, Reader }
import ./database
import ./evidence
import ./figures { Figures }
import ./inputs { Month, NoQuery }
import ./minutes
import ./versions { Draft, Version }

pub fn add_routes(edit router: http.Router<Text>) {
  // A draft holds every changed customer's stretches.
  router.with(http.Options { time_limit: 10m, memory: 1 << 30 }, group => {
    group.write("POST /months/:month/close", close_month)
  })
}

fn close_month(
  admin: Admin,
  request: http.Request,
  month: Month,
  _: NoQuery,
  body: http.Body,
) -> Created<Version> {
  inputs.check_is_empty(body)
  loop {
    draft = draft_first(access.admin_as_reader(admin), request, month)
    if db.transaction(tx => versions.issue(admin, edit tx, draft)) is some(issued) {
      return Created(issued)
    }
  }
}

fn draft_first(reader: Reader, request: http.Request, month: Month) -> Draft {
  (ids, found) = db.snapshot(tx => {
    if database.now(edit tx) < minutes.start_of(minutes.of_month(month).end) {
      fail error.conflict("that month isn't over", code: "month_not_over")
    }

    if versions.latest(reader, edit tx, month) is not none {
      fail error.conflict("that month is already closed", code: "already_closed")
    }

    everyone = tx.all<Int>("select id from {access.customers(reader)} order by id")
    (everyone, evidence.gather(reader, edit tx, everyone, month))
  })

  var changed = List<(Int, Figures)>()
  for batch in ids.chunks(figures.statements_at_once) {
    before = batch.map(_ => Figures.without_downtime(found.history.cap))
    for at, revised in take request.compute(() => figures.revised(found, batch, before)) {
      if take revised is some(live) { changed.push((batch[at], live)) }
    }
  }

  Draft { month, version: 1, reason: none, cap_minutes: found.history.cap, changed }
}
