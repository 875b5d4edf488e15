import keys
import server/scenarios { Reply, day }
import ./scene { admin, declare, report_outage, signed_in, with_server }

with scenarios
with Keys, keys.KeyChecks = scene.test_keys()

fn put_cap(month: Str, minutes: Int) -> Reply {
  admin().put("/caps/{month}", json.object().put("minutes", minutes).finish())
}

fn exempt_in(month: Str) -> Int {
  admin().get("/customers/1/downtime/{month}").int_at("exempt_minutes")
}

test "the cap covers all of a customer's windows, and begins again each month" {
  with_server(() => {
    scene.add_diamond()
    (probe, operator) = (signed_in("pip", :probe), signed_in("olga", :operator))
    work = [
      (1, "2027-03-02T00:00", "2027-03-02T03:00"),
      (4, "2027-03-31T22:00", "2027-04-01T02:00"),
    ]
    for (device, from, to) in work { _ = declare(operator, device, from, to) }
    scene.skip_time(32 * day)
    for (device, from, to) in work { report_outage(probe, device, from, to) }

    march = admin().get("/customers/1/downtime/2027-03")
    expect march.int_at("downtime_minutes") == 300 and march.int_at("exempt_minutes") == 240
    expect march.text_at("stretches.2.treatment") == "over_cap"
    expect march.text_at("stretches.2.start") == "2027-03-31T23:00:00.000Z"
    expect exempt_in("2027-04") == 120

    expect put_cap("2027-03", 300).text_at("code") == "month_is_over"
    expect put_cap("2027-04", 45).status() == 200 and put_cap("2027-05", 0).status() == 200
    expect exempt_in("2027-03") == 240 and exempt_in("2027-04") == 45
  })
}

test "a cap is a number of minutes that a month can have" {
  with_server(() => {
    expect [-1, 0, 44_640, 44_641].map(minutes => put_cap("2027-03", minutes).status())
      == [400, 200, 200, 400]
    expect admin().get("/caps").json_at("items")
      == `[{"month":"1970-01","minutes":240},{"month":"2027-03","minutes":44640}]`
    expect admin().get("/downtime/1970-01").status() == 200
  })
}
