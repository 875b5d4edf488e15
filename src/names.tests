import keys
import sql
import server/scenarios
import server/test_db
import ./database
import ./main
import ./scene { admin, changes, close, correct, rename, say, with_december }

with scenarios
with Keys, keys.KeyChecks = scene.test_keys()

// The names in a customer's statement, as in "A: X K", on which both routes have to agree.
fn names_in(customer: Int, query: Str = "") -> Text {
  _ = scene.downtime(customer, query)
  reply = admin().get("/customers/{customer}/downtime/2026-12{query}")
  devices = List.filled_by(reply.int_at("devices.size"), i => reply.text_at("devices.{i}.name"))
  "{reply.text_at("name")}: {devices.join(" ")}".trim()
}

fn rename_all(renames: [(Str, Str)]) {
  for (path, name) in renames { expect rename(path, name).status() == 200 }
}

test "renaming a device leaves an issued version as it was, and isn't a change" {
  with_december(_ => {
    expect close().status() == 201
    rename_all([("/devices/2", "X2")])
    expect names_in(1) == "A: X" and names_in(1, "?version=0") == "A: X2"
    expect changes() == [] and changes("?version=1") == ["A (60, 0, 60) X (60, 0)"]
    expect scene.refusal(correct()) == (409, "no_change")
  })
}

test "a correction gives today's device names to those it covers, even if they haven't changed" {
  with_december(probe => {
    expect close().status() == 201
    rename_all([("/devices/2", "X2")])
    say(probe, 3, "down", "2026-12-31T23:00")
    expect correct([2]).int_at("version") == 2

    say(probe, 3, "up", "2026-12-31T23:30")
    expect correct().int_at("changed_customers") == 1
    expect changes("?version=3") == ["B (-30, 0, -30) Y (-30, 0)"]

    rename_all([("/devices/2", "X")])
    say(probe, 3, "up", "2026-12-31T23:20")
    expect correct().int_at("version") == 4
    expect [1, 2, 3, 4].map(n => names_in(1, "?version={n}")) == ["A: X", "A: X", "A: X2", "A: X"]
  })
}

test "a change has the name of its own time, even for a device that has left the statement" {
  with_december(probe => {
    expect close().status() == 201
    line = admin().get("/links?customer_id=1").int_at("items.0.id")
    expect admin().delete("/links/{line}?at=2026-12-01T00:00:00Z").status() == 200
    rename_all([("/devices/2", "X2")])
    expect changes() == ["A (-60, 0, -60) X2 (-60, 0)"]
    expect correct().int_at("version") == 2

    rename_all([("/devices/2", "X3")])
    _ = scene.add_link(2, "customer_id", 1)
    say(probe, 2, "up", "2026-12-10T10:20")
    expect correct().int_at("version") == 3
    expect changes("?version=2") == ["A (-60, 0, -60) X2 (-60, 0)"]
    expect changes("?version=3") == ["A (20, 0, 20) X3 (20, 0)"] and names_in(1) == "A: X3"
  })
}

test "renaming a customer leaves an issued version as it was, even if they had no downtime" {
  with_december(_ => {
    rename_all([("/customers/1", "A1")])
    expect close().int_at("changed_customers") == 1
    rename_all([("/customers/1", "A2"), ("/customers/2", "B2")])

    expect names_in(1) == "A1: X" and names_in(2) == "B:"
    expect names_in(1, "?version=0") == "A2: X" and names_in(2, "?version=0") == "B2:"
    expect changes() == [] and changes("?version=1") == ["A1 (60, 0, 60) X (60, 0)"]
    expect scene.refusal(correct()) == (409, "no_change")

    expect close("2026-11").status() == 201
    expect admin().get("/customers/2/downtime/2026-11").text_at("name") == "B2"
  })
}

test "a correction gives today's names to just the customers that it covers" {
  with_december(probe => {
    expect close().status() == 201
    rename_all([("/customers/1", "A2"), ("/customers/2", "B2")])
    say(probe, 2, "up", "2026-12-10T10:20")
    expect changes() == ["A2 (-40, 0, -40) X (-40, 0)"]
    expect correct([1]).int_at("version") == 2

    rename_all([("/customers/1", "A")])
    say(probe, 2, "up", "2026-12-10T10:10")
    expect correct().int_at("changed_customers") == 1
    expect [1, 2, 3].map(n => names_in(1, "?version={n}")) == ["A: X", "A2: X", "A: X"]
    expect [1, 2, 3].map(n => names_in(2, "?version={n}")) == ["B:", "B:", "B2:"]
    expect changes("?version=2") == ["A2 (-40, 0, -40) X (-40, 0)"]
  })
}

test "a customer who was added after a version keeps their first name in it" {
  with_december(_ => {
    expect close().status() == 201
    expect scene.add_customer("C") == 3 and names_in(3) == "C:"
    for name in ["C2", "C3", "C", "C4"] {
      rename_all([("/customers/3", name)])
      expect names_in(3) == "C:"
    }
  })
}

test "a version shows two customers under one name, if it has passed from one to the other" {
  with_december(_ => {
    expect close().status() == 201
    rename_all([("/customers/1", "A2")])
    expect scene.add_customer("A") == 3
    expect [1, 2, 3].map(id => names_in(id)) == ["A: X", "B:", "A:"]
    expect [1, 2, 3].map(id => names_in(id, "?version=0")) == ["A2: X", "B:", "A:"]
    for query in ["", "?version=0"] {
      expect [1, 2, 3].map(id => scene.downtime(id, query).0) == [60, 0, 0]
    }
  })
}

// The steps up to the rule "version_is_whole".
const steps_before_renaming = 18

test "a version that was issued before there were renames keeps its names too" {
  rows: Sql = """
    insert into customer (name) values ('A');
    insert into month_version values ('2026-12', 1, now(), 1, 0, null, 240)
    """

  test_db.run(
    main.main,
    database.Migrations.steps[..steps_before_renaming],
    inserts: [rows],
    () => {
      rename_all([("/customers/1", "A2")])
      expect names_in(1) == "A:" and names_in(1, "?version=0") == "A2:"
    },
  )
}
