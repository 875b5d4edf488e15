import keys
import tasks
import server/scenarios { Reply, wait }
import server/test_db
import ./scene { admin, close, with_december }

with scenarios
with Keys, keys.KeyChecks = scene.test_keys()

// Does what another copy of the server would, to take a place in line that lasts for `time`.
fn join_elsewhere(month: Str, time: Duration) {
  _ = scene.execute(
    "insert into issuing_place (month, held_until) values ({month}, now() + {time})"
  )
}

// The seconds until the reply, and its status.
fn timed(request: fn() -> Reply) -> (Int, Int) {
  began = Clock.monotonic()
  status = request().status()
  ((Clock.monotonic() - began).seconds(), status)
}

fn places_held() -> Int {
  test_db.rows("select id from issuing_place where held_until > now()").size
}

test "a close waits for an earlier place in its own month, until that lapses" {
  with_december(_ => {
    join_elsewhere("2026-12", 20500ms)
    expect timed(() => close("2026-11")) == (0, 201)
    expect timed(() => close()) == (20, 201)
  })
}

test "a request keeps its place while it waits, and doesn't wait for a later one" {
  with_december(_ => {
    join_elsewhere("2026-12", 30500ms)
    (closed, _) = tasks.all(
      () => timed(() => close()),
      () => {
        wait(25s)
        expect places_held() == 2
        join_elsewhere("2026-12", 1h)
      },
    )

    expect closed == (30, 201)
  })
}

test "a request gives up its place, whether it's granted or refused" {
  with_december(_ => {
    expect close().status() == 201 and places_held() == 0

    refused = close()
    expect refused.status() == 409 and places_held() == 0
    expect not refused.contains("x-partly-done")
  })
}

test "a correction is drafted afresh if a server whose turn has lapsed gets in first" {
  with_december(probe => {
    expect close().status() == 201
    scene.say(probe, 1, "down", "2026-12-31T23:00")

    // The other server's version is committed after this one's draft has been made.
    (_, corrected) = tasks.all(
      () => scene.while_uncommitted(
        "insert into month_version values ('2026-12', 2, now(), 1, 0, 'other', 240)",
        () => wait(3s),
      ),
      () => {
        wait(1s)
        admin()
          .with_header("idempotency-key", "a")
          .post("/months/2026-12/corrections", `{"reason":"late"}`)
      },
    )

    expect corrected.int_at("version") == 3 and corrected.int_at("changed_customers") == 2
    expect scene.downtime(1, "?version=2") == (60, 2) and scene.downtime(1) == (120, 3)
  })
}
