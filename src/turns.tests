import keys
import tasks
import server/db
import server/scenarios { Reply, wait }
import server/test_db
import ./scene { close, with_december }

with scenarios
with Keys, keys.KeyChecks = scene.test_keys()

// Does what another copy of the server would, to take a place in line that lasts for `time`.
fn join_elsewhere(month: Str, time: Duration) {
  with db.Pool = db.new_pool(), db.Db = test_db.of_scene() {
    _ = db.execute("insert into issuing_place (month, held_until) values ({month}, now() + {time})")
  }
}

// The seconds until the reply, and its status.
fn timed(request: fn() -> Reply) -> (Int, Int) {
  began = Clock.monotonic()
  status = request().status()
  ((Clock.monotonic() - began).seconds(), status)
}

fn places_held() -> Int {
  test_db.rows("select id from issuing_place where held_until > now()").size
}

test "a close waits for an earlier place in its own month, until that lapses" {
  with_december(_ => {
    join_elsewhere("2026-12", 20500ms)
    expect timed(() => close("2026-11")) == (0, 201)
    expect timed(() => close()) == (20, 201)
  })
}

test "a request keeps its place while it waits, and doesn't wait for a later one" {
  with_december(_ => {
    join_elsewhere("2026-12", 30500ms)
    (closed, _) = tasks.all(
      () => timed(() => close()),
      () => {
        wait(25s)
        expect places_held() == 2
        join_elsewhere("2026-12", 1h)
      },
    )

    expect closed == (30, 201)
  })
}

test "a request gives up its place, whether it's granted or refused" {
  with_december(_ => {
    expect close().status() == 201 and places_held() == 0

    refused = close()
    expect refused.status() == 409 and places_held() == 0
    expect not refused.contains("x-partly-done")
  })
}
