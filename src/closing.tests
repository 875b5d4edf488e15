import json
import keys
import tasks
import server/scenarios { Reply, TestClient, becomes_true, wait }
import server/test_db
import ./every_route
import ./scene {
  admin, changes, close, correct, downtime, is_refused, report_outage, say, signed_in, stretches,
  with_december,
}

with scenarios
with Keys, keys.KeyChecks = scene.test_keys()

test "an administrator closes a month once, and that's on the record" {
  with_december(_ => {
    operator = signed_in("olga", :operator)
    expect operator.get("/months/2026-12/versions").json_at("items") == "[]"
    expect operator.post("/months/2026-12/close", "").status() == 403

    closed = signed_in("ada", :admin).post("/months/2026-12/close", "")
    issued_at = closed.text_at("issued_at")
    expect closed.status() == 201 and issued_at.starts_with("2027-03-01T09:0")
    expect closed.body
      == `{"month":"2026-12","version":1,"issued_at":"`
        + issued_at
        + `","account_id":4,"changed_customers":1}`

    expect scene.refusal(close()) == (409, "already_closed")
    expect operator.get("/months/2026-12/versions").json_at("items") == "[{closed.body}]"
  })
}

test "months close in any order, once they're over" {
  with_december(_ => {
    for month in ["2027-02", "1970-01", "2026-11"] {
      expect close(month).int_at("changed_customers") == 0
    }

    for month in ["2027-03", "2027-04", "9999-12"] {
      expect scene.refusal(close(month)) == (409, "month_not_over")
    }

    expect admin().get("/months/2026-12/versions").int_at("items.size") == 0

    scene.skip_time(30 * 24h + 14h + 59m)
    expect scene.refusal(close("2027-03")) == (409, "month_not_over")
    wait(1m)
    expect close("2027-03").status() == 201
  })
}

test "closing takes no query and no body" {
  with_december(_ => {
    expect admin().post("/months/2026-12/close?dry_run=true", "").status() == 400
    expect admin().post("/months/2026-12/close", `{"customer_ids":[1]}`).status() == 400
    expect admin().get("/months/2026-12/versions").int_at("items.size") == 0
  })
}

test "a month that several close at once is closed by one" {
  with_december(_ => {
    replies = tasks.map_index(4, _ => close())
    expect replies.filter(reply => reply.status() != 201).map(scene.refusal)
      == List.filled(3, (409, "already_closed"))
    expect admin().get("/months/2026-12/versions").int_at("items.size") == 1
  })
}

test "the database refuses to alter a version, or to keep part of one" {
  with_december(_ => {
    expect close().status() == 201
    expect is_refused("update month_version set cap_minutes = 0")
    expect is_refused("update issued_statement set stretches = ''")
    expect is_refused("delete from issued_statement")
    expect is_refused("""
      insert into issued_statement select month, version, 2, totals, stretches from issued_statement
      """)
    expect is_refused("insert into month_version values ('2026-11', 1, now(), 1, 1, null, 240)")

    expect not is_refused("insert into month_version values ('2026-11', 1, now(), 1, 0, null, 240)")
    expect is_refused("delete from month_version where month = '2026-11'")
  })
}

test "the database refuses to alter a version's names, or to add to them" {
  with_december(probe => {
    expect close().status() == 201 and scene.rename("/devices/2", "X2").status() == 200
    say(probe, 3, "down", "2026-12-31T23:00")
    expect correct().status() == 201
    expect is_refused("update issued_names set names = '[]'")
    expect is_refused("delete from issued_names")
    expect is_refused("insert into issued_names select month, version, 2, names from issued_names")
    expect is_refused("update customer set name = 'A2' where id = 1")
  })
}

// ## Correcting

// The version that was issued, and how many customers it changed.
fn issued(reply: Reply) -> (Int, Int) {
  expect reply.status() == 201
  (reply.int_at("version"), reply.int_at("changed_customers"))
}

test "a correction issues the changes, and leaves the earlier version as it was" {
  with_december(probe => {
    expect scene.refusal(correct()) == (409, "not_closed")
    closed = close()
    say(probe, 2, "up", "2026-12-10T10:20")
    expect changes() == ["A (-40, 0, -40) X (-40, 0)"]

    corrected = correct()
    expect issued(corrected) == (2, 1) and corrected.text_at("reason") == "late reports"
    expect downtime(1) == (20, 2) and downtime(1, "?version=1") == (60, 1)
    expect stretches("?version=1") == ["12-10T10:00 to 12-10T11:00 unplanned"]
    expect changes() == [] and changes("?version=2") == ["A (-40, 0, -40) X (-40, 0)"]

    expect scene.refusal(correct()) == (409, "no_change")
    expect admin().get("/months/2026-12/versions").json_at("items")
      == "[{closed.body},{corrected.body}]"
  })
}

test "a correction that names customers leaves the rest as they were" {
  with_december(probe => {
    expect issued(close()) == (1, 1)
    report_outage(probe, 1, "2026-12-11T12:00", "2026-12-11T12:30")
    expect changes() == ["A (30, 0, 30) K (30, 0)", "B (30, 0, 30) K (30, 0)"]

    expect issued(correct([2, 2])) == (2, 1)
    expect downtime(1) == (60, 2) and downtime(2) == (30, 2)
    expect changes() == ["A (30, 0, 30) K (30, 0)"]
    expect scene.refusal(correct([2])) == (409, "no_change")
    expect correct([1, 99]).status() == 400

    expect issued(correct()) == (3, 1) and downtime(1) == (90, 3)
  })
}

test "a correction says which of its ids is unknown, and covers everyone if they're null" {
  with_december(probe => {
    expect issued(close()) == (1, 1)
    report_outage(probe, 1, "2026-12-11T12:00", "2026-12-11T12:30")
    unknown = correct([1, 99])
    expect unknown.status() == 400 and unknown.text_at("field") == "customer_ids[1]"
    expect issued(admin().post(corrections, `{"reason":"late","customer_ids":null}`)) == (2, 2)
  })
}

test "a customer has changed if their stretches have, even with equal totals" {
  with_december(probe => {
    expect issued(close()) == (1, 1)
    report_outage(probe, 1, "2026-12-10T10:00", "2026-12-10T10:30")
    expect changes() == ["A (0, 0, 0) K (30, 0) X (-30, 0)", "B (30, 0, 30) K (30, 0)"]
    expect issued(correct()) == (2, 2)

    say(probe, 2, "up", "2026-12-10T10:50")
    report_outage(probe, 2, "2026-12-10T14:00", "2026-12-10T14:10")
    expect changes() == ["A (0, 0, 0)"]
    expect issued(correct()) == (3, 1) and changes("?version=3") == ["A (0, 0, 0)"]
  })
}

test "a correction applies the cap to the whole month afresh" {
  with_december(probe => {
    operator = signed_in("olga", :operator)
    scenarios.move_clock(-110 * 24h)
    window = scene.declare(operator, 2, "2026-12-01T00:00", "2026-12-31T00:00")
    expect window.text_at("revisions.0.declared_at").starts_with("2026-11")
    scenarios.move_clock(110 * 24h)

    expect issued(close()) == (1, 1) and changes("?version=1") == ["A (60, 60, 0) X (60, 60)"]
    report_outage(probe, 2, "2026-12-05T00:00", "2026-12-05T04:00")
    expect changes() == ["A (240, 180, 60) X (240, 180)"]

    expect issued(correct()) == (2, 1) and downtime(1) == (300, 2)
    expect admin().get("/customers/1/downtime/2026-12").int_at("exempt_minutes") == 240
    expect stretches()
      == ["12-05T00:00 to 12-05T04:00 exempt", "12-10T10:00 to 12-10T11:00 over_cap"]
    expect stretches("?version=1") == ["12-10T10:00 to 12-10T11:00 exempt"]
  })
}

test "a backdated link is a change, and a new customer has nothing in earlier versions" {
  with_december(_ => {
    expect issued(close()) == (1, 1)
    line = admin().get("/links?customer_id=1").int_at("items.0.id")
    expect admin().delete("/links/{line}?at=2026-12-01T00:00:00Z").status() == 200
    _ = scene.add_link(2, "customer_id", scene.add_customer("C"))

    expect downtime(1) == (60, 1) and downtime(3) == (0, 1)
    newcomer = admin().get("/customers/3/downtime/2026-12")
    expect newcomer.json_at("devices") == "[]" and newcomer.json_at("stretches") == "[]"
    expect changes() == ["A (-60, 0, -60) X (-60, 0)", "C (60, 0, 60) X (60, 0)"]

    expect issued(correct()) == (2, 2)
    expect downtime(1) == (0, 2) and downtime(3) == (60, 2) and downtime(3, "?version=1") == (0, 1)
  })
}

test "a correction has a reason of 1 to 500 characters, and names 1 to 1,000 customers or none" {
  with_december(probe => {
    expect issued(close()) == (1, 1)
    say(probe, 1, "down", "2026-12-31T23:00")
    path = "/months/2026-12/corrections"
    for body in [
      "",
      `{}`,
      `{"reason":""}`,
      `{"reason":"a\u0000b"}`,
      json.object().put("reason", "x".repeat(501)).finish(),
      `{"reason":"late","customer_ids":[]}`,
      `{"reason":"late","customer_id":1}`,
    ] {
      expect admin().post(path, body).status() == 400
    }

    expect correct(List.filled(1001, 1)).status() == 400
    expect issued(correct(List.filled(1000, 1))) == (2, 1)

    longest = "é".repeat(500)
    expect admin().post(path, json.object().put("reason", longest).finish()).text_at("reason")
      == longest
  })
}

// ## Repeats, races and failures

const corrections: Str = "/months/2026-12/corrections"

fn with_key(key: Str) -> TestClient { admin().with_header("idempotency-key", key) }

fn version_count() -> Int { admin().get("/months/2026-12/versions").int_at("items.size") }

test "a repeat gets the first reply, even if there's more to issue by then" {
  with_december(probe => {
    for (path, body) in [("/months/2026-12/close", ""), (corrections, `{"reason":"late"}`)] {
      twins = tasks.map_index(2, _ => with_key(path).post(path, body))
      expect twins[0].status() == 201 and twins[1].body == twins[0].body

      day = "2026-12-2{version_count()}"
      report_outage(probe, 1, "{day}T10:00", "{day}T11:00")
      again = with_key(path).post(path, body)
      expect again.status() == 201 and again.body == twins[0].body
    }

    expect version_count() == 2
  })
}

test "a key is for one request on any route, and a refusal doesn't use it up" {
  with_december(probe => {
    expect with_key("a").post("/customers", `{"name":"C"}`).status() == 201
    expect scene.refusal(with_key("a").post("/months/2026-12/close", "")) == (409, "key_reused")

    expect issued(close()) == (1, 1)
    expect scene.refusal(with_key("b").post(corrections, `{"reason":"late"}`)) == (409, "no_change")
    say(probe, 1, "down", "2026-12-31T23:00")
    expect issued(with_key("b").post(corrections, `{"reason":"late"}`)) == (2, 2)
    expect scene.refusal(with_key("b").post(corrections, `{"reason":"new"}`)) == (409, "key_reused")
  })
}

test "simultaneous corrections issue each change once" {
  with_december(probe => {
    expect issued(close()) == (1, 1)
    say(probe, 1, "down", "2026-12-31T23:00")
    named: List<List<Int>> = [[1], [2], [], [1], [1, 2]]
    for reply in tasks.map(named, ids => correct(ids)) {
      expect reply.status() == 201 or scene.refusal(reply) == (409, "no_change")
    }

    all_issued = List.filled_by(version_count() - 1, i => changes("?version={i + 2}"))
    expect all_issued.flat_map(items => items).sorted()
      == ["A (60, 0, 60) K (60, 0)", "B (60, 0, 60) K (60, 0)"]
  })
}

test "whatever fails, a version is issued whole or not at all, and once for its key" {
  set_time_limit(120s)
  with_december(probe => {
    expect issued(close()) == (1, 1)
    say(probe, 1, "down", "2026-12-31T23:00")
    simulate(() => {
      _ = tasks.all(
        () => with_key("a").post(corrections, `{"reason":"late"}`),
        () => scene.report(probe, [(1, "up", "2027-01-01T00:00:00Z")]),
      )
    })

    wait(1m)
    expect [downtime(1), downtime(2)] is [(60, 1), (0, 1)] | [(120, 2), (60, 2)]
    expect issued(with_key("a").post(corrections, `{"reason":"late"}`)) == (2, 2)
    expect version_count() == 2 and changes() == []
  })
}

// ## Other requests, while a version is saved

// The last step of saving a version is its new names. That counts a try, and then waits for
// advisory lock 1.
fn add_gate() {
  _ = scene.execute("create sequence tries")
  _ = scene.execute("""
    create function gate() returns trigger language plpgsql
      as $$ begin perform nextval('tries'), pg_advisory_xact_lock(1); return null; end $$
    """)
  _ = scene.execute("create trigger gate after insert on issued_names execute function gate()")
}

fn tries() -> Text? { test_db.rows("select pg_sequence_last_value('tries')")[0][0] }

// Runs `meanwhile` after `issue` has written a version that has new names, and before it commits.
fn while_saving(issue: concurrent fn() -> Reply, meanwhile: fn()) -> Reply {
  add_gate()
  _ = scene.execute("analyze")  // Postgres then scans these small tables, which conflicts the most.
  (_, reply) = tasks.all(
    () => scene.while_uncommitted("select pg_advisory_xact_lock(1)", () => {
      expect becomes_true(10s, () => tries() is not none)
      meanwhile()
    }),
    () => {
      wait(1s)
      issue()
    },
  )

  reply
}

test "a version is saved at the first try, and no other request waits for it" {
  scene.with_server(() => {
    clients = every_route.set_up_requests()
    expect scene.rename("/customers/1", "Acme plc").status() == 200
    has_keys = each(true, false)

    // This is account 4, whose token the other requests replace and revoke.
    keyed = signed_in("ada", :admin).with_header("idempotency-key", "correction")
    corrected = while_saving(
      () => keyed.post("/months/2027-01/corrections", `{"reason":"late"}`),
      () => for index, (method, path, body, roles) in every_route.requests {
        if path.starts_with("/months") { continue }
        var client = clients[Int(roles[0])]
        if has_keys {
          client = client.with_header("idempotency-key", "key-{index}")
        }

        expect client.call(method, path, body).status() < 300
      },
    )

    expect corrected.status() == 201 and tries() == "1"
  })
}
