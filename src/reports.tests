import keys
import tasks
import server/scenarios { TestClient }
import ./scene { add_device, admin, report, signed_in, with_server }

with scenarios
with Keys, keys.KeyChecks = scene.test_keys()

const went_down = (1, "down", "2027-02-10T10:00:00Z")
const came_up = (1, "up", "2027-02-10T13:30:00+02:00")

fn with_probe(then: fn(TestClient)) {
  with_server(() => {
    _ = add_device("core", is_core: true)
    then(signed_in("pip", :probe))
  })
}

fn stored_count() -> Int { admin().get("/devices/1/reports").int_at("items.size") }

test "reports are listed in order of time, and each only once" {
  with_probe(probe => {
    expect report(probe, [came_up, came_up]).int_at("added") == 1
    expect report(probe, [came_up, went_down]).int_at("added") == 1
    expect report(probe, []).int_at("added") == 0

    listed = admin().get("/devices/1/reports")
    expect listed.text_at("items.0.status") == "down" and listed.int_at("items.0.probe_id") == 2
    expect listed.text_at("items.1.at") == "2027-02-10T11:30:00.000Z"
    expect admin().get("/devices/1/reports?since=2027-02-10T11:00:00Z").int_at("items.size") == 1
    expect admin().get("/devices/2/reports").status() == 404
  })
}

test "one bad report refuses its whole batch, and is named" {
  with_probe(probe => {
    unknown = report(probe, [went_down, (2, "up", "2027-02-10T10:00:00Z")])
    expect unknown.status() == 400 and unknown.text_at("field") == "reports[1].device_id"
    early = report(probe, [went_down, (1, "up", "2027-03-01T09:06:00Z")])
    expect early.status() == 400 and early.text_at("field") == "reports[1].at"
    expect report(probe, [went_down, (1, "flaky", "2027-02-10T10:00:00Z")]).status() == 400
    expect report(probe, List.filled(1001, went_down)).status() == 400
    expect stored_count() == 0

    expect report(probe, [(1, "up", "2027-03-01T09:04:00Z")]).status() == 200
  })
}

test "batches that are sent at once are stored once" {
  with_probe(probe => {
    batches = [[went_down, came_up], [came_up, went_down], [went_down, came_up]]
    added = tasks.map_index(3, i => report(probe, batches[i]).int_at("added"))
    expect added.sum() == 2 and stored_count() == 2
  })
}

test "a batch that's sent again after a lost reply is stored once" {
  with_probe(probe => {
    _ = simulate(only: [:lost_reply], () => report(probe, [went_down, came_up]))
    expect report(probe, [went_down, came_up]).status() == 200
    expect stored_count() == 2
  })
}
