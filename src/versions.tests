import keys
import server/scenarios
import ./scene { admin, close, downtime, report_outage, say, with_december }

with scenarios
with Keys, keys.KeyChecks = scene.test_keys()

fn is_not_found(query: Str) -> Bool {
  ["/customers/1/downtime/2026-12", "/downtime/2026-12"].all(
    path => admin().get("{path}{query}").status() == 404
  )
}

test "an open month is read live, and has no other version" {
  with_december(_ => {
    expect downtime(1) == (60, 0) and downtime(1, "?version=0") == (60, 0)
    expect is_not_found("?version=1")
  })
}

test "a closed month is read as it was issued, whatever arrives later" {
  with_december(probe => {
    paths = ["/customers/1/downtime/2026-12", "/customers/2/downtime/2026-12", "/downtime/2026-12"]
    live = paths.map(path => admin().get(path).body)
    expect close().status() == 201

    say(probe, 2, "up", "2026-12-10T10:20")
    say(probe, 3, "down", "2026-12-31T23:00")
    expect admin().put("/caps/2027-03", `{"minutes":5}`).status() == 200
    expect paths.map(path => admin().get(path).body)
      == live.map(body => body.replace(`"version":0`, `"version":1`))

    expect downtime(1) == (60, 1) and downtime(1, "?version=1") == (60, 1)
    expect downtime(1, "?version=0") == (20, 0) and downtime(2, "?version=0") == (60, 0)
    for number in [2, -1, Int.max_value()] { expect is_not_found("?version={number}") }
    expect admin().get("/downtime/2026-12?version=latest").status() == 400
  })
}

test "an empty version is the default" {
  with_december(probe => {
    expect close().status() == 201
    report_outage(probe, 1, "2026-12-11T12:00", "2026-12-11T12:30")
    expect downtime(1, "?version=") == (60, 1)
    expect scene.changes("?version=") == ["A (30, 0, 30) K (30, 0)", "B (30, 0, 30) K (30, 0)"]
  })
}
