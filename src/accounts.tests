import keys
import server/scenarios { anonymous }
import ./scene { admin, with_server, with_token }

with scenarios
with Keys, keys.KeyChecks = scene.test_keys()

test "an administrator adds an account under a free name" {
  with_server(() => {
    ann = `{"name":"ann","role":"operator"}`
    expect anonymous().post("/accounts", ann).status() == 401
    expect with_token("eve", "a guess at the admin's token").post("/accounts", ann).status() == 401
    expect admin().post("/accounts", ann).body == `{"id":2,"name":"ann","role":"operator"}`
    expect admin().post("/accounts", ann).text_at("code") == "name_taken"
    expect admin().post("/accounts", `{"name":"bo","role":"owner"}`).status() == 400
  })
}
