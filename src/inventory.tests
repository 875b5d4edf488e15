import keys
import tasks
import server/scenarios { TestClient }
import server/test_db
import ./scene { admin, charges, refusal, rename, report_outage, signed_in, with_server }

with scenarios
with Keys, keys.KeyChecks = scene.test_keys()

test "devices and customers are added under free names, and listed in pages" {
  with_server(() => {
    operator = signed_in("olga", :operator)
    _ = (
      scene.add_device("core", is_core: true),
      scene.add_device("edge"),
      scene.add_customer("Acme"),
    )
    expect admin().post("/devices", `{"name":"edge"}`).text_at("code") == "name_taken"
    expect admin().post("/customers", `{"name":"Acme"}`).text_at("code") == "name_taken"
    expect admin().post("/devices", `{"name":""}`).status() == 400
    expect admin().post("/devices", `{"name":"a\u0000b"}`).status() == 400

    first = operator.get("/devices?limit=1")
    expect first.json_at("items") == `[{"id":1,"name":"core","is_core":true}]`
    expect operator.get("/devices?after={first.text_at("next")}").text_at("items.0.name") == "edge"
    expect operator.get("/customers").json_at("items") == `[{"id":1,"name":"Acme"}]`
  })
}

test "a device isn't added if its `is_core` is given in the query" {
  with_server(() => {
    expect admin().post("/devices?is_core=true", `{"name":"core"}`).status() == 400
    expect admin().get("/devices").int_at("items.size") == 0
  })
}

// ## Renaming

// The core (1) feeds sw-1 (2) and sw-2 (3), which feed Acme (1) and Birch (2). The probe that's
// passed on has reported sw-1 down from 10:00 to 11:00 on 10 December 2026.
fn with_network(then: fn(TestClient)) {
  scene.with_december(then, devices: ["core", "sw-1", "sw-2"], customers: ["Acme", "Birch"])
}

// The name of each item in a list.
fn names_at(path: Str) -> List<Text> {
  page = admin().get(path)
  List.filled_by(page.int_at("items.size"), i => page.text_at("items.{i}.name"))
}

test "a renamed device keeps its id, its links and its reports" {
  with_network(probe => {
    (leeds, hub) = (rename("/devices/2", "leeds-1"), rename("/devices/1", "hub"))
    expect leeds.status() == 200 and leeds.body == `{"id":2,"name":"leeds-1","is_core":false}`
    expect hub.status() == 200 and hub.body == `{"id":1,"name":"hub","is_core":true}`
    expect names_at("/devices") == ["hub", "leeds-1", "sw-2"]

    report_outage(probe, 2, "2026-12-10T14:00", "2026-12-10T14:10")
    expect scene.downtime(1) == (70, 0)
    expect admin().get("/customers/1/downtime/2026-12").json_at("devices")
      == `[{"device_id":2,"name":"leeds-1","minutes":70,"exempt_minutes":0}]`
  })
}

test "a device may take any name but another device's, and frees its old one" {
  with_network(_ => {
    expect refusal(rename("/devices/2", "sw-2")) == (409, "name_taken")
    for name in ["sw-1", "SW-2", "Birch"] { expect rename("/devices/2", name).status() == 200 }

    expect rename("/devices/3", "sw-1").status() == 200
    expect admin().post("/devices", `{"name":"sw-2"}`).status() == 201
    expect names_at("/devices") == ["core", "Birch", "sw-1", "sw-2"]
  })
}

test "a renamed customer keeps their id and their downtime, and frees their old name" {
  with_network(_ => {
    renamed = rename("/customers/1", "Acme Ltd")
    expect renamed.status() == 200 and renamed.body == `{"id":1,"name":"Acme Ltd"}`
    expect names_at("/customers") == ["Acme Ltd", "Birch"]
    expect names_at("/downtime/2026-12") == ["Acme Ltd", "Birch"] and scene.downtime(1) == (60, 0)

    added = admin().post("/customers", `{"name":"Acme"}`)
    expect added.status() == 201 and added.int_at("id") == 3
    expect names_at("/downtime/2026-12") == ["Acme Ltd", "Birch", "Acme"]
    expect scene.downtime(1) == (60, 0) and scene.downtime(3) == (0, 0)
  })
}

test "a customer may take any name but another customer's" {
  with_network(_ => {
    expect refusal(rename("/customers/1", "Birch")) == (409, "name_taken")
    before = test_db.rows("select * from customer order by id")
    expect rename("/customers/1", "Acme").status() == 200
    expect test_db.rows("select * from customer order by id") == before

    for name in ["birch", "sw-1"] { expect rename("/customers/1", name).status() == 200 }
    expect rename("/customers/2", "Acme").status() == 200
    expect names_at("/customers") == ["sw-1", "Acme"]
  })
}

const lists: List<Text> = ["/devices", "/customers"]

test "a rename takes a known id, a name of 1 to 200 characters, and no unknown field" {
  with_network(_ => {
    for list in lists {
      before = names_at(list)
      expect rename("{list}/99", "x").status() == 404
      expect rename("{list}/99", before[0]).status() == 404
      expect rename("{list}/1", "x".repeat(201)).status() == 400
      for body in [
        "",
        `{}`,
        `{"name":""}`,
        `{"name":null}`,
        `{"name":"a\u0000b"}`,
        `{"name":"x","id":9}`,
      ] {
        expect admin().patch("{list}/1", body).status() == 400
      }

      expect names_at(list) == before

      longest = "𝄞".repeat(200)
      expect rename("{list}/1", longest).text_at("name") == longest
    }

    expect rename("/accounts/2", "x").status() == 404
  })
}

test "a repeated rename gets the first reply, and doesn't undo a later one" {
  with_network(_ => {
    for list in lists {
      keyed = admin().with_header("idempotency-key", list)
      first = keyed.patch("{list}/1", `{"name":"One"}`)
      expect first.text_at("name") == "One" and rename("{list}/1", "Two").status() == 200

      again = keyed.patch("{list}/1", `{"name":"One"}`)
      expect again.status() == 200 and again.body == first.body
      expect names_at(list)[0] == "Two"
    }
  })
}

test "of two that are given one name at once, one gets it and the other keeps its own" {
  with_network(_ => {
    for list in lists {
      var expected = names_at(list)
      replies = tasks.map_index(2, i => rename("{list}/{i + 1}", "Cedar"))
      winner = if replies[0].status() == 200 { 0 } else { 1 }
      expect replies[winner].status() == 200 and refusal(replies[1 - winner]) == (409, "name_taken")

      expected[winner] = "Cedar"
      expect names_at(list) == expected
    }
  })
}

test "a name that's added and given at once goes to one of them" {
  with_network(_ => {
    for list in lists {
      (added, renamed) =
        tasks.all(() => admin().post(list, `{"name":"Elm"}`), () => rename("{list}/1", "Elm"))
      expect (added.status(), renamed.status()) is (201, 409) | (409, 200)
      expect (if added.status() == 409 { added } else { renamed }).text_at("code") == "name_taken"
      expect names_at(list).count(name => name == "Elm") == 1
    }
  })
}

// ## Moving a device into or out of the core

// K (1) feeds X (2), which feeds A (1), and both were added to the core. On 3 December 2026, K is
// down from 10:00 to 11:00, and X from 10:30 to 11:30.
fn with_mistaken_core(then: fn()) {
  with_server(() => {
    (k, x) = (scene.add_device("K", is_core: true), scene.add_device("X", is_core: true))
    _ = (
      scene.add_link(k, "device_id", x),
      scene.add_link(x, "customer_id", scene.add_customer("A")),
    )

    probe = signed_in("pip", :probe)
    report_outage(probe, k, "2026-12-03T10:00", "2026-12-03T11:00")
    report_outage(probe, x, "2026-12-03T10:30", "2026-12-03T11:30")
    then()
  })
}

fn device_x() -> Text { admin().get("/devices").json_at("items.1") }

test "a device that's taken out of the core stops hiding the failures above it" {
  with_mistaken_core(() => {
    before = admin().get("/customers/1/downtime/2026-12").body
    expect charges(1) == "60: X 60"

    patched = scene.set_core(2, false)
    expect patched.status() == 200 and patched.body == `{"id":2,"name":"X","is_core":false}`
    expect charges(1) == "90: K 60, X 30"

    after = admin().get("/customers/1/downtime/2026-12")
    expect after.json_at("stretches.0.device_ids") == "[1]"
    expect after.text_at("stretches.0.start") == "2026-12-03T10:00:00.000Z"
    expect after.text_at("stretches.0.end") == "2026-12-03T11:00:00.000Z"

    expect scene.set_core(2, true).status() == 200
    expect admin().get("/customers/1/downtime/2026-12").body == before
  })
}

test "the last core device can be taken out, which leaves no recorded path" {
  with_mistaken_core(() => {
    expect scene.set_core(2, false).status() == 200 and scene.set_core(1, false).status() == 200
    expect charges(1) == "60: X 60"
  })
}

test "a change to the core leaves an issued version as it was, and a correction issues it" {
  with_mistaken_core(() => {
    expect scene.close().status() == 201 and scene.set_core(2, false).status() == 200
    expect scene.downtime(1) == (60, 1) and scene.downtime(1, "?version=0") == (90, 0)
    expect scene.changes() == ["A (30, 0, 30) K (60, 0) X (-30, 0)"]

    expect scene.correct().int_at("version") == 2
    expect scene.downtime(1) == (90, 2) and charges(1, "?version=1") == "60: X 60"
  })
}

test "a device's patch keeps what it leaves out, and one that's refused changes nothing" {
  with_mistaken_core(() => {
    for body in [`{}`, `{"is_core":null}`, `{"is_core":"no"}`, `{"name":null,"is_core":null}`] {
      expect admin().patch("/devices/2", body).status() == 400
    }

    expect admin().patch("/devices/2", `{"name":"","is_core":false}`).status() == 400
    expect refusal(admin().patch("/devices/2", `{"name":"K","is_core":false}`))
      == (409, "name_taken")
    expect signed_in("olga", :operator).patch("/devices/2", `{"is_core":false}`).status() == 403
    expect scene.set_core(99, false).status() == 404
    expect device_x() == `{"id":2,"name":"X","is_core":true}`

    for (body, expected) in [
      (`{"name":"Y"}`, `{"id":2,"name":"Y","is_core":true}`),
      (`{"name":"Z","is_core":false}`, `{"id":2,"name":"Z","is_core":false}`),
      (`{"name":null,"is_core":true}`, `{"id":2,"name":"Z","is_core":true}`),
      (`{"name":"W","is_core":null}`, `{"id":2,"name":"W","is_core":true}`),
    ] {
      patched = admin().patch("/devices/2", body)
      expect patched.status() == 200 and patched.body == expected and device_x() == expected
    }

    expect admin().patch("/customers/1", `{"name":"B","is_core":true}`).status() == 400
  })
}

test "a repeated change to the core gets the first reply, and doesn't undo a later one" {
  scene.with_december(probe => {
    report_outage(probe, 1, "2026-12-11T12:00", "2026-12-11T12:30")
    expect scene.downtime(1) == (90, 0)

    keyed = admin().with_header("idempotency-key", "a")
    first = keyed.patch("/devices/2", `{"is_core":true}`)
    expect first.status() == 200 and scene.downtime(1) == (60, 0)
    expect scene.set_core(2, false).status() == 200

    again = keyed.patch("/devices/2", `{"is_core":true}`)
    expect again.status() == 200 and again.body == first.body
    expect device_x() == `{"id":2,"name":"X","is_core":false}` and scene.downtime(1) == (90, 0)
  })
}

test "a rename and a change to the core that arrive together both hold" {
  with_mistaken_core(() => {
    (renamed, moved) = tasks.all(() => rename("/devices/2", "Y"), () => scene.set_core(2, false))
    expect renamed.status() == 200 and moved.status() == 200
    expect device_x() == `{"id":2,"name":"Y","is_core":false}`
  })
}
