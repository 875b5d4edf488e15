import keys
import server/scenarios
import ./scene { admin, signed_in, with_server }

with scenarios
with Keys, keys.KeyChecks = scene.test_keys()

test "devices and customers are added under free names, and listed in pages" {
  with_server(() => {
    operator = signed_in("olga", :operator)
    _ = (
      scene.add_device("core", is_core: true),
      scene.add_device("edge"),
      scene.add_customer("Acme"),
    )
    expect admin().post("/devices", `{"name":"edge"}`).text_at("code") == "name_taken"
    expect admin().post("/customers", `{"name":"Acme"}`).text_at("code") == "name_taken"
    expect admin().post("/devices", `{"name":""}`).status() == 400
    expect admin().post("/devices", `{"name":"a\u0000b"}`).status() == 400

    first = operator.get("/devices?limit=1")
    expect first.json_at("items") == `[{"id":1,"name":"core","is_core":true}]`
    expect operator.get("/devices?after={first.text_at("next")}").text_at("items.0.name") == "edge"
    expect operator.get("/customers").json_at("items") == `[{"id":1,"name":"Acme"}]`
  })
}

test "a device isn't added if its `is_core` is given in the query" {
  with_server(() => {
    expect admin().post("/devices?is_core=true", `{"name":"core"}`).status() == 400
    expect admin().get("/devices").int_at("items.size") == 0
  })
}
