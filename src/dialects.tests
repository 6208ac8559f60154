import keys
import server/scenarios
import ./scenes { add_lead, add_linguist, refusal, with_server }

with scenarios
with Keys, keys.KeyChecks = scenes.server_keys()

test "only a lead adds a dialect, under a name of its own" {
  with_server(() => {
    (ann, lee) = (add_linguist(), add_lead())
    body = `{"name":"Boston"}`
    expect ann.post("/dialects", body).status() == 403
    expect lee.post("/dialects", body).status() == 201
    expect lee.post("/dialects", body).text_at("code") == "name_taken"
    expect ann.get("/dialects").json_at("items") == `[{"id":1,"name":"Boston","revision":1}]`
  })
}

test "only a lead adds sounds, and an inventory has each once" {
  with_server(() => {
    (ann, lee) = (add_linguist(), add_lead())
    _ = lee.post("/dialects", `{"name":"Boston","sounds":["t","ã","t"]}`)
    _ = lee.post("/dialects", `{"name":"Leeds","sounds":["ʊ"]}`)
    more = `{"sounds":["k","a\u0303"]}`
    expect ann.post("/dialects/1/sounds", more).status() == 403
    expect lee.post("/dialects/3/sounds", more).status() == 404
    expect lee.post("/dialects/1/sounds", `{"sounds":["ˈa"]}`).status() == 400
    expect lee.post("/dialects/1/sounds", more).status() == 200
    expect ann.get("/dialects/1").body
      == `{"id":1,"name":"Boston","revision":2,"sounds":["k","t","ã"]}`
    expect ann.get("/dialects/2").json_at("sounds") == `["ʊ"]`
  })
}

test "a dialect's name is trimmed and put in NFC, so one that looks the same is taken" {
  path = each("/dialects", "/dialects/1/copies")
  with_server(() => {
    lee = add_lead()
    scenes.add_dialect(lee, "Québec", "k")
    second = lee.post(path, `{"name":"Québec"}`)
    expect refusal(second) == "409 name_taken"
    for body in [`{"name":"Québec "}`, `{"name":"Que\u0301bec"}`] {
      refused = lee.post(path, body)
      expect refused.status() == 409 and refused.body == second.body
    }

    id = lee.post(path, `{"name":" Denver "}`).int_at("id")
    expect lee.get("/dialects/{id}").text_at("name") == "Denver"
  })
}

test "each kind of write but a copy raises its dialect's revision by one" {
  (method, path, body) = scenes.writes[each(0..scenes.writes.size)]
  with_server(() => {
    lee = scenes.set_up_for_write(method, path)
    before = scenes.revision_of(lee)
    expect lee.call(method, "/dialects/1/{path}", body).status() < 300
    expect scenes.revision_of(lee) == before + Int(path != "copies")
  })
}

test "a write to a dialect that isn't there gets 404" {
  with_server(() => {
    lee = scenes.set_up_two_dialects()
    expect lee.put("/dialects/{each("3", "-1", "x")}/words/1/lock", "").status() == 404
  })
}
