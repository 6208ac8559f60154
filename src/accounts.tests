import keys
import server/scenarios { anonymous }
import ./scenes { add_lead, add_linguist, admin, with_server }

with scenarios
with Keys, keys.KeyChecks = scenes.server_keys()

test "only an admin hands out tokens, and a new token ends the last one" {
  with_server(() => {
    (ann, lee) = (add_linguist(), add_lead())
    expect ann.get("/dialects").status() == 200 and anonymous().get("/dialects").status() == 401
    expect lee.post("/accounts", `{"name":"eve","role":"admin"}`).status() == 403
    expect lee.post("/accounts/2/token", "").status() == 403
    expect admin().post("/accounts/2/token", "").status() == 201
    expect ann.get("/dialects").status() == 401
  })
}
