import keys
import tasks
import server/scenarios
import ./scene { add_customer, add_device, admin, with_server }

with scenarios
with Keys, keys.KeyChecks = scene.test_keys()

fn with_two_devices(then: fn()) {
  with_server(() => {
    _ = (add_device("core", is_core: true), add_device("edge"), add_customer("Acme"))
    then()
  })
}

test "a link joins a device to one other device or customer" {
  with_two_devices(() => {
    expect admin()
      .post("/links", `{"upstream_id":1,"device_id":2}`)
      .text_at("since")
      .starts_with("2027-03-01T09:0")
    expect admin().post("/links", `{"upstream_id":2,"customer_id":1}`).status() == 201
    expect admin().get("/links?customer_id=1").int_at("items.0.upstream_id") == 2
    expect admin().get("/links?upstream_id=1&device_id=2").int_at("items.size") == 1

    for body in [
      `{"upstream_id":1}`,
      `{"upstream_id":1,"device_id":2,"customer_id":1}`,
      `{"upstream_id":1,"device_id":1}`,
      `{"upstream_id":9,"device_id":1}`,
      `{"upstream_id":1,"device_id":9}`,
      `{"upstream_id":1,"customer_id":9}`,
      `{"upstream_id":2,"device_id":1,"since":"0000-01-01T00:00:00Z"}`,
    ] {
      expect admin().post("/links", body).status() == 400
    }
  })
}

test "a link with an unknown id isn't added, and the first such field is named" {
  with_two_devices(() => {
    for (body, field) in [
      (`{"upstream_id":9,"device_id":8}`, "upstream_id"),
      (`{"upstream_id":1,"device_id":9}`, "device_id"),
      (`{"upstream_id":1,"customer_id":9}`, "customer_id"),
    ] {
      refused = admin().post("/links", body)
      expect refused.status() == 400 and refused.text_at("field") == field
    }

    expect admin().get("/links").int_at("items.size") == 0
  })
}

test "a link's end can be brought forward, as far as its start" {
  with_two_devices(() => {
    id = scene.add_link(1, "device_id", 2)
    expect admin().delete("/links/{id}?at=").status() == 400
    for (at, until) in [("2027-01", "2027-01"), ("2027-02", "2027-01"), ("2020-01", "2026-01")] {
      ended = admin().delete("/links/{id}?at={at}-01T00:00:00Z")
      expect ended.text_at("until") == "{until}-01T00:00:00.000Z"
    }

    expect scene.add_link(1, "device_id", 2) != id
    expect admin().delete("/links/99").status() == 404
  })
}

test "a link's time is refused if it's given the wrong way" {
  with_two_devices(() => {
    id = scene.add_link(1, "device_id", 2)
    before = admin().get("/links").body
    expect admin().delete("/links/{id}?until=2026-12-01T00:00:00Z").status() == 400
    expect admin().call("DELETE", "/links/{id}", `{"at":"2026-12-01T00:00:00Z"}`).status() == 400
    expect admin().get("/links").body == before

    ended = admin().delete("/links/{id}?at=2026-12-01T00:00:00Z")
    expect ended.text_at("until") == "2026-12-01T00:00:00.000Z"

    pair = `{"upstream_id":2,"customer_id":1}`
    expect admin().post("/links?since=2026-01-01T00:00:00Z", pair).status() == 400
    expect admin().get("/links").int_at("items.size") == 1
  })
}

// Each is a query and a body that give a time under `name`. `pair` is JSON's other fields, if any.
fn ways_to_give(name: Str, time: Str, pair: Str) -> List<(Text, Text)> {
  usual = if pair.is_empty() { "" } else { "\{{pair}}" }
  member = "\"{name}\":\"{time}\""
  [
    ("?{name}={time}", usual),
    ("?{name}={time}&{name}={time}", usual),
    ("?at=&{name}={time}", usual),
    ("?{time}", usual),
    ("", if pair.is_empty() { "\{{member}}" } else { "\{{pair},{member}}" }),
    ("", "{name}={time}"),
    ("", "\"{time}\""),
    ("", "[\"{time}\"]"),
  ]
}

test "however a link's time is given, it's either used or refused" {
  (method, path, pair, field) = each(
    ("POST", "/links", `"upstream_id":2,"customer_id":1`, "since"),
    ("DELETE", "/links/1", "", "until"),
  )

  name = each("at", "since", "until", "AT", "at%20", "")
  time = "2026-12-01T00:00:00.000Z"
  with_two_devices(() => {
    _ = scene.add_link(1, "device_id", 2)
    for (query, body) in ways_to_give(name, time, pair) {
      before = admin().get("/links").body
      reply = admin().call(method, "{path}{query}", body)
      if reply.status() < 300 {
        expect reply.text_at(field) == time
      } else {
        expect reply.status() == 400 and admin().get("/links").body == before
      }
    }
  })
}

test "ending a link takes no query but `at`, and no body but an empty one" {
  with_two_devices(() => {
    _ = scene.add_link(1, "device_id", 2)
    path = "/links/1?at=2026-12-01T00:00:00Z"
    for extra in ["&force", "&until=", "&=1"] {
      expect admin().delete("{path}{extra}").status() == 400
    }

    for body in [`{"at":null}`, "null", "[]", `{}{}`, " "] {
      expect admin().call("DELETE", path, body).status() == 400
    }

    expect not admin().get("/links").contains("until")

    expect admin().call("DELETE", "/links/1?", `{}`).text_at("until").starts_with("2027-03-01T09:0")
    ended = admin().call("DELETE", "/links/1?%61t=2026-12-01T00:00:00Z", "\{ }\n")
    expect ended.text_at("until") == "2026-12-01T00:00:00.000Z"
  })
}

test "a link that's added twice at once is only kept once" {
  with_two_devices(() => {
    statuses =
      tasks.map_index(2, _ => admin().post("/links", `{"upstream_id":1,"device_id":2}`).status())
    expect statuses.sorted() == [201, 409]
  })
}
