import keys
import server/scenarios
import ./scenes { add_lead, add_linguist, with_server }

with scenarios
with Keys, keys.KeyChecks = scenes.server_keys()

test "only a lead adds a dialect, under a name of its own" {
  with_server(() => {
    (ann, lee) = (add_linguist(), add_lead())
    body = `{"name":"Boston"}`
    expect ann.post("/dialects", body).status() == 403
    expect lee.post("/dialects", body).status() == 201
    expect lee.post("/dialects", body).text_at("code") == "name_taken"
    expect ann.get("/dialects").json_at("items") == `[{"id":1,"name":"Boston","revision":1}]`
  })
}
