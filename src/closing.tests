import error
import keys
import sql
import tasks
import server/db
import server/scenarios { wait }
import server/test_db
import ./scene { admin, close, signed_in, with_december }

with scenarios
with Keys, keys.KeyChecks = scene.test_keys()

test "an administrator closes a month once, and that's on the record" {
  with_december(_ => {
    operator = signed_in("olga", :operator)
    expect operator.get("/months/2026-12/versions").json_at("items") == "[]"
    expect operator.post("/months/2026-12/close", "").status() == 403

    closed = signed_in("ada", :admin).post("/months/2026-12/close", "")
    issued_at = closed.text_at("issued_at")
    expect closed.status() == 201 and issued_at.starts_with("2027-03-01T09:0")
    expect closed.body
      == `{"month":"2026-12","version":1,"issued_at":"`
        + issued_at
        + `","account_id":4,"changed_customers":1}`

    expect scene.refusal(close()) == (409, "already_closed")
    expect operator.get("/months/2026-12/versions").json_at("items") == "[{closed.body}]"
  })
}

test "months close in any order, once they're over" {
  with_december(_ => {
    for month in ["2027-02", "1970-01", "2026-11"] {
      expect close(month).int_at("changed_customers") == 0
    }

    for month in ["2027-03", "2027-04", "9999-12"] {
      expect scene.refusal(close(month)) == (409, "month_not_over")
    }

    expect admin().get("/months/2026-12/versions").int_at("items.size") == 0

    // Time passes quickest while the server is off.
    scenarios.kill()
    wait(30 * 24h + 14h + 59m)
    scenarios.start([])
    expect scene.refusal(close("2027-03")) == (409, "month_not_over")
    wait(1m)
    expect close("2027-03").status() == 201
  })
}

test "closing takes no query and no body" {
  with_december(_ => {
    expect admin().post("/months/2026-12/close?dry_run=true", "").status() == 400
    expect admin().post("/months/2026-12/close", `{"customer_ids":[1]}`).status() == 400
    expect admin().get("/months/2026-12/versions").int_at("items.size") == 0
  })
}

test "a month that several close at once is closed by one" {
  with_december(_ => {
    replies = tasks.map_index(4, _ => close())
    expect replies.filter(reply => reply.status() != 201).map(scene.refusal)
      == List.filled(3, (409, "already_closed"))
    expect admin().get("/months/2026-12/versions").int_at("items.size") == 1
  })
}

fn is_refused(statement: sql.Statement) -> Bool {
  with db.Pool = db.new_pool(), db.Db = test_db.of_scene() {
    _ = db.execute(statement) catch error.Error { status: 500, .. } { return true }
    false
  }
}

test "the database refuses to alter a version, or to keep part of one" {
  with_december(_ => {
    expect close().status() == 201
    expect is_refused("update month_version set cap_minutes = 0")
    expect is_refused("update issued_statement set stretches = ''")
    expect is_refused("delete from issued_statement")
    expect is_refused("""
      insert into issued_statement select month, version, 2, totals, stretches from issued_statement
      """)
    expect is_refused("insert into month_version values ('2026-11', 1, now(), 1, 1, null, 240)")

    expect not is_refused("insert into month_version values ('2026-11', 1, now(), 1, 0, null, 240)")
    expect is_refused("delete from month_version where month = '2026-11'")
  })
}
