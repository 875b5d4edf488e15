import keys
import server/scenarios { anonymous }
import ./scene { signed_in, admin, with_server, with_token }

with scenarios
with Keys, keys.KeyChecks = scene.test_keys()

test "an administrator adds an account under a free name" {
  with_server(() => {
    ann = `{"name":"ann","role":"operator"}`
    expect anonymous().post("/accounts", ann).status() == 401
    expect with_token("eve", "a guess at the admin's token").post("/accounts", ann).status() == 401
    expect admin().post("/accounts", ann).body == `{"id":2,"name":"ann","role":"operator"}`
    expect admin().post("/accounts", ann).text_at("code") == "name_taken"
    expect admin().post("/accounts", `{"name":"bo","role":"owner"}`).status() == 400
  })
}

test "a token works until it's replaced or revoked" {
  with_server(() => {
    first = signed_in("ann", :admin)
    expect first.get("/accounts").text_at("items.1.name") == "ann"

    second = with_token("ann", admin().post("/accounts/2/token", "").text_at("token"))
    expect first.get("/accounts").status() == 401 and second.get("/accounts").status() == 200

    expect admin().delete("/accounts/2/token").status() == 204
    expect second.get("/accounts").status() == 401
    expect admin().post("/accounts/3/token", "").status() == 404
  })
}

test "a repeated request for a token neither cancels that token nor undoes its revocation" {
  with_server(() => {
    _ = signed_in("ann", :admin)
    keyed = admin().with_header("idempotency-key", "k")
    ann = with_token("ann", keyed.post("/accounts/2/token", "").text_at("token"))
    repeat = keyed.post("/accounts/2/token", "")
    expect ann.get("/accounts").status() == 200
    expect repeat.text_at("code") == "already_done"

    expect admin().delete("/accounts/2/token").status() == 204
    expect keyed.post("/accounts/2/token", "").text_at("code") == "already_done"
  })
}

test "the list of accounts shows nothing of their tokens" {
  with_server(() => {
    expect signed_in("ann", :admin).get("/accounts").json_at("items")
      == `[{"id":1,"name":"admin","role":"admin"},{"id":2,"name":"ann","role":"admin"}]`
  })
}

test "the first administrator's token can only be changed in the settings" {
  with_server(() => {
    expect admin().post("/accounts/1/token", "").text_at("code") == "token_is_setting"
    expect admin().delete("/accounts/1/token").text_at("code") == "token_is_setting"
  })
}
