import keys
import tasks
import server/scenarios { Reply, TestClient, wait }
import ./scene { add_device, admin, declare, is_refused, reschedule, signed_in, with_server }

with scenarios
with Keys, keys.KeyChecks = scene.test_keys()

fn with_operator(then: fn(TestClient)) {
  with_server(() => {
    _ = (add_device("core", is_core: true), add_device("edge"))
    then(signed_in("olga", :operator))
  })
}

fn excuses(window: Reply) -> List<Text> { scene.spans(window, "excuses") }

test "declaring, editing and canceling a window each take effect from then on" {
  with_operator(operator => {
    expect excuses(declare(operator, 1, "2027-03-01T08:00", "2027-03-01T09:10"))
      == ["03-01T09:01 to 03-01T09:10"]

    wait(20m)
    edited = reschedule(operator, 1, "2027-03-01T07:00", "2027-03-01T11:00")
    expect excuses(edited) == ["03-01T09:01 to 03-01T09:10", "03-01T09:21 to 03-01T11:00"]
    expect edited.text_at("start") == "2027-03-01T07:00:00.000Z"

    wait(10m)
    expect excuses(operator.delete("/windows/1"))
      == ["03-01T09:01 to 03-01T09:10", "03-01T09:21 to 03-01T09:31"]
    shown = admin().get("/windows/1")
    expect shown.int_at("revisions.size") == 3 and shown.int_at("revisions.2.operator_id") == 2
  })
}

test "another operator may give a canceled window new times" {
  with_operator(operator => {
    expect declare(operator, 2, "2099-01-01T10:00", "2099-01-01T11:00").status() == 201
    canceled = operator.delete("/windows/1")
    expect json.parse(canceled.body).at("start").opt_text() is none and excuses(canceled) == []

    revived = reschedule(signed_in("omar", :operator), 1, "2099-01-01T14:00", "2099-01-01T15:00")
    expect revived.status() == 200 and revived.int_at("device_id") == 2
    expect revived.int_at("revisions.size") == 3
    expect revived.json_at("excuses")
      == `[{"start":"2099-01-01T14:00:00.000Z","end":"2099-01-01T15:00:00.000Z"}]`
  })
}

// The database dates a revision by when its transaction began, so that mustn't be any earlier.
test "a request that's sent slowly counts from when its last byte arrived" {
  with_operator(operator => {
    slow = operator.with_slow_body(20s)
    wait(50s)
    expect excuses(declare(slow, 1, "2027-03-01T08:00", "2027-03-01T09:03"))
      == ["03-01T09:02 to 03-01T09:03"]

    wait(160s)
    expect excuses(reschedule(slow, 1, "2027-03-01T08:00", "2027-03-01T10:00"))
      == ["03-01T09:02 to 03-01T09:03", "03-01T09:05 to 03-01T10:00"]
  })
}

test "a window needs a device, and an end after its start" {
  with_operator(operator => {
    expect declare(operator, 9, "2027-03-02T08:00", "2027-03-02T09:00").text_at("field")
      == "device_id"
    expect declare(operator, 1, "2027-03-02T08:00", "2027-03-02T08:00").text_at("field") == "end"
    expect reschedule(operator, 1, "2027-03-02T08:00", "2027-03-02T09:00").status() == 404

    for device in [1, 2] {
      _ = declare(operator, device, "2027-03-02T08:00", "2027-03-02T09:00")
    }

    expect reschedule(operator, 1, "2027-03-02T09:00", "2027-03-02T08:00").text_at("field") == "end"
    expect operator.get("/windows").int_at("items.size") == 2
    expect operator.get("/windows?device_id=2").int_at("items.0.id") == 2
  })
}

test "a window may reach from the earliest time to the latest" {
  with_operator(operator => {
    body = `{"device_id":1,"start":"1970-01-01T00:00:00Z","end":"9999-12-31T23:59:00Z"}`
    expect operator.post("/windows", body).text_at("excuses.0.end") == "9999-12-31T23:59:00.000Z"
    expect operator.post("/windows", body.replace("59:00Z", "59:01Z")).status() == 400
  })
}

test "edits that are made at once are all kept, and one of them wins" {
  with_operator(first => {
    operators = [first, signed_in("omar", :operator), signed_in("oona", :operator)]
    _ = declare(first, 1, "2027-03-02T08:00", "2027-03-02T09:00")
    statuses = tasks.map_index(
      3,
      i => reschedule(operators[i], 1, "2027-03-02T08:00", "2027-03-02T1{i}:00").status(),
    )
    expect statuses == [200, 200, 200]

    window = first.get("/windows/1")
    expect window.int_at("revisions.size") == 4
    expect excuses(window) == ["03-02T08:00 to {window.text_at("revisions.3.end")[5..16]}"]
  })
}

test "a retry doesn't declare a window twice, even if a reply is lost" {
  with_operator(plain => {
    operator = plain.with_header("idempotency-key", "k")
    _ = simulate(
      only: [:lost_reply],
      () => declare(operator, 1, "2027-03-02T08:00", "2027-03-02T09:00"),
    )
    expect declare(operator, 1, "2027-03-02T08:00", "2027-03-02T09:00").status() == 201
    expect operator.get("/windows").int_at("items.size") == 1
  })
}

test "the database refuses to backdate, alter, delete or move a revision" {
  with_operator(operator => {
    _ = declare(operator, 1, "2027-03-02T08:00", "2027-03-02T09:00")
    before = operator.get("/windows/1").body
    expect is_refused("""
      insert into revision (window_id, operator_id, declared_at) values (1, 2, now() - interval '1s')
      """)
    expect is_refused("update revision set starts_at = starts_at - interval '1h'")
    expect is_refused("delete from revision")
    expect is_refused("update maintenance_window set device_id = 2")
    expect operator.get("/windows/1").body == before

    expect scene.execute("insert into revision (window_id, operator_id) values (1, 2)") == 1
  })
}

test "a window isn't canceled now when a time is given" {
  with_server(() => {
    operator = signed_in("olga", :operator)
    _ = scene.declare(operator, scene.add_device("edge"), "2027-03-02T08:00", "2027-03-02T09:00")
    expect operator.delete("/windows/1?at=2030-01-01T00:00:00Z").status() == 400
    expect operator.get("/windows/1").int_at("revisions.size") == 1
  })
}
