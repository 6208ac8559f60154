import keys
import server/scenarios { Reply }
import ./scenes { everything, set_up_london, with_server }

with scenarios
with keys.Keys, KeyChecks = scenes.server_keys()

const merging: Str = `{"change":{"type":"merge","sounds":["ɑ","ɔ"],"into":"ɑ"}}`

fn is_unknown(reply: Reply, name: Str) -> Bool {
  reply.status() == 400
    and reply.text_at("code") == "unknown_name"
    and reply.text_at("field") == name
}

test "a guard or a filter that's in the wrong place is refused, and not ignored" {
  with_server(() => {
    lee = set_up_london()
    before = everything(lee)
    misplaced: List<(Text, Text, Text, Text)> = [
      ("POST", "changes?revision=999&fingerprint=x", merging, "revision"),
      ("DELETE", "words/3?pronunciation={"ˈɔ n".percent_encode()}", "", "pronunciation"),
      ("GET", "words?spelling=cot&sound=t", "", "sound"),
      ("GET", "words/3?limit=1", "", "limit"),
      ("GET", "recordings?needs-check=true", "", "needs-check"),
    ]
    for (method, path, body, name) in misplaced {
      expect is_unknown(lee.call(method, "/dialects/1/{path}", body), name)
      expect scenarios.anonymous().call(method, "/dialects/1/{path}", body).status() == 401
    }

    expect everything(lee) == before
    expect lee.post("/dialects/1/previews?limit=1", merging).status() == 200
    expect scenarios.anonymous().get("/healthz?x=1").status() == 200
  })
}
