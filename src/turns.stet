// Has a month's closes and corrections take turns, across all copies of the server, in the order
// that they ask. Each keeps its place in line by renewing it, so one whose server dies soon loses
// it.
//
// A turn only saves work. If two requests have one at once, just one of them issues each version.
import error
import tasks
import server/db { Tx }
import server/marks
import server/row
import ./access { Admin }
import ./inputs { Month }

const place_lasts = 10s
const between_renewals = 2s
const between_looks = 100ms

// A place that has lapsed counts again if its request renews it, so its row is kept until no
// request could still be running. Any time that's well over a request's ten minutes would do.
const abandoned_after = 24h

// Runs `work` once those who asked earlier have finished, or lost their places.
pub fn take_turn<R: Owned, E>(
  admin: Admin,
  month: Month,
  work: fn() -> R fails E | error.Error,
) -> R fails E | error.Error {
  place = join(admin, month)
  outcome = tasks.cancel_when(
    () => {
      while is_anyone_ahead(admin, month, place) {
        if tasks.sleep(between_looks) is not :woke { fail error.new(503, code: "busy") }
      }

      work()
    },
    () => while tasks.sleep(between_renewals) is :woke { renew(admin, place) },
  ) catch e {
    leave(admin, place)
    fail e
  }

  leave(admin, place)
  outcome
}

// Runs a write to the line, in a transaction of its own.
//
// A request that claims an idempotency key may make no other write, unless that's beside the
// request. That's safe here, since a place isn't what was asked for, and a repeat takes and leaves
// its own.
//
// Serializable writes to this small table could cancel each other. Read committed is enough, since
// `join` takes a lock, and the others decide nothing from what they read.
fn change_line<R: Owned>(change: marks.Change<Tx, R>) -> R {
  db.beside_the_request(() => db.read_committed(change))
}

fn join(admin: Admin, month: Month) -> Int {
  change_line(tx => {
    // Places have to be committed in order, or two requests could each see nobody ahead.
    tx.execute("select pg_advisory_xact_lock(hashtext(current_schema() || '.issuing_place'))")
    row.required(tx.execute_one<Int>("""
      insert into {access.places_in_line(admin)} (month, held_until)
      values ({month}, now() + {place_lasts}) returning id
      """))
  })
}

fn is_anyone_ahead(admin: Admin, month: Month, place: Int) -> Bool {
  ahead = db.one<Int>("""
    select id from {access.places_in_line(admin)}
    where month = {month} and id < {place} and held_until > now() limit 1
    """)
  ahead is not none
}

// A failure to renew or to leave is no reason to fail the request, since the place just lapses.
fn renew(admin: Admin, place: Int) {
  change_line(tx => {
    tx.execute(
      "update {access.places_in_line(admin)} set held_until = now() + {place_lasts} where id = {place}"
    )
  }) catch e {
    Log.line("couldn't renew a place in line: {e}")
  }
}

// This also clears the places of servers that died.
fn leave(admin: Admin, place: Int) {
  as_cleanup(() => change_line(tx => {
    tx.execute(
      "delete from {access.places_in_line(admin)} where id = {place} or held_until < now() - {abandoned_after}"
    )
  })) catch e {
    Log.line("couldn't leave a place in line: {e}")
  }
}
