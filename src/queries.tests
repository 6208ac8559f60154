import keys
import server/scenarios { Reply, TestClient }
import ./scenes { everything, refusal, set_up_london, with_server }

with scenarios
with keys.Keys, KeyChecks = scenes.server_keys()

const merging: Str = `{"change":{"type":"merge","sounds":["ɑ","ɔ"],"into":"ɑ"}}`

test "a guard or a filter that's in the wrong place is refused, and not ignored" {
  with_server(() => {
    lee = set_up_london()
    before = everything(lee)
    misplaced: List<(Text, Text, Text, Text)> = [
      ("POST", "changes?revision=999&fingerprint=x", merging, "revision"),
      ("DELETE", "words/3?pronunciation={"ˈɔ n".percent_encode()}", "", "pronunciation"),
      ("GET", "words?spelling=cot&sound=t", "", "sound"),
      ("GET", "words/3?limit=1", "", "limit"),
      ("GET", "recordings?needs-check=true", "", "needs-check"),
    ]
    for (method, path, body, name) in misplaced {
      expect refusal(lee.call(method, "/dialects/1/{path}", body)) == "400 unknown_name: {name}"
      expect scenarios.anonymous().call(method, "/dialects/1/{path}", body).status() == 401
    }

    expect everything(lee) == before
    expect lee.post("/dialects/1/previews?limit=1", merging).status() == 200
    expect scenarios.anonymous().get("/healthz?x=1").status() == 200
  })
}

data Route { method: Str, path: Str, takes: Str = "" }

// README.md's table of routes, with the names that each takes in its query.
const routes = [
  Route { method: "POST", path: "/accounts" },
  Route { method: "POST", path: "/accounts/2/token" },
  Route { method: "GET", path: "/dialects", takes: "after limit" },
  Route { method: "GET", path: "/dialects/1" },
  Route { method: "POST", path: "/dialects" },
  Route { method: "POST", path: "/dialects/1/sounds" },
  Route { method: "POST", path: "/dialects/1/copies" },
  Route { method: "GET", path: "/dialects/1/words", takes: "spelling after limit" },
  Route { method: "GET", path: "/dialects/1/words/3" },
  Route { method: "POST", path: "/dialects/1/words" },
  Route { method: "POST", path: "/dialects/1/imports" },
  Route { method: "DELETE", path: "/dialects/1/words/3" },
  Route { method: "PUT", path: "/dialects/1/words/3/spelling" },
  Route { method: "POST", path: "/dialects/1/words/3/pronunciations" },
  Route { method: "DELETE", path: "/dialects/1/words/3/pronunciations", takes: "pronunciation" },
  Route { method: "PUT", path: "/dialects/1/words/3/lock" },
  Route { method: "DELETE", path: "/dialects/1/words/3/lock" },
  Route { method: "GET", path: "/dialects/1/recordings", takes: "word_id needs_check after limit" },
  Route { method: "POST", path: "/dialects/1/recordings" },
  Route { method: "POST", path: "/dialects/1/recordings/1/check" },
  Route { method: "DELETE", path: "/dialects/1/recordings/1" },
  Route { method: "POST", path: "/dialects/1/previews", takes: "after limit" },
  Route { method: "POST", path: "/dialects/1/changes" },
]

// Only a preview needs a body, since it's the one route that reads both that and its query.
fn Route.send(self, client: TestClient, query: Str) -> Reply {
  client.call(@method, "{@path}?{query}", if @path.ends_with("previews") { merging } else { "" })
}

// No value can be %ff, so a route that reads a name has to refuse that.
test "no route ignores a name in its query: it reads it, or refuses it as unknown" {
  names = "after limit spelling pronunciation word_id needs_check revision id dialect_id Limit"
  with_server(() => {
    lee = set_up_london()
    expect scenes.post_recording(lee, 3, "ˈɑ n").status() == 201
    before = everything(lee)
    for route in routes {
      for name in names.words() {
        refused = route.send(scenes.admin(), "{name}=%ff")
        expect refused.status() == 400 and refused.text_at("field") == name
        expect refused.contains("unknown_name") == not route.takes.words().has(name)
      }

      expect refusal(route.send(scenes.admin(), "zork&aardvark=1")) == "400 unknown_name: zork"
      expect route.send(scenarios.anonymous(), "zork=1").status() == 401
    }

    expect everything(lee) == before
  })
}

test "a name is judged once it's decoded, and an empty query has none" {
  with_server(() => {
    lee = set_up_london()
    expect lee.get("/dialects/1/words?%73pelling=cot").int_at("items.size") == 1
    expect lee.get("/dialects/1/words?spelling=a%26b=c?d").int_at("items.size") == 0
    expect lee.get("/dialects/1/words/3{each("?", "?&&")}").status() == 200
    expect lee.call("HEAD", "/dialects/1/words?limit=1", "").status() == 200
    expect lee.call("HEAD", "/dialects/1/words?sound=t", "").status() == 400
    expect refusal(lee.get("/dialects/1/words?%C9%94+%7B1%7D=1")) == "400 unknown_name: ɔ \{1}"
    for odd in ["=cot", "%ff=1", "%zz", "a%0Ab", "spelling%00=cot", "x".repeat(5000)[..]] {
      expect lee.get("/dialects/1/words?{odd}").text_at("code") == "unknown_name"
    }
  })
}

test "a wrong route or role is refused ahead of an unknown name, as it is for one in the body" {
  with_server(() => {
    (lee, ann) = (set_up_london(), scenes.add_linguist())
    expect lee.get("/dialects/1/nothing?zork=1").status() == 404
    expect lee.put("/dialects/1/words?zork=1", "").status() == 405
    expect ann.post("/dialects/1/changes?zork=1", merging).status() == 403
    expect lee.post("/accounts/2/token?zork=1", "").status() == 403
  })
}

// ## Names with no value

test "an empty filter is refused, and doesn't find everything" {
  with_server(() => {
    lee = set_up_london()
    for (query, field) in [
      ("words?spelling="[..], "spelling"[..]),
      ("words?spelling", "spelling"),
      ("recordings?word_id=", "word_id"),
      ("recordings?needs_check=", "needs_check"),
    ] {
      refused = lee.get("/dialects/1/{query}")
      expect refused.status() == 400 and refused.text_at("field") == field
    }

    expect lee.get("/dialects/1/words").int_at("items.size") == 5
    expect lee.get("/dialects/1/words?after=").int_at("items.size") == 5
    expect lee.get("/dialects/1/words?spelling=cot").int_at("items.size") == 1
  })
}

test "no route takes a name with no value as left out, but for the first page's `after`" {
  with_server(() => {
    lee = set_up_london()
    for route in routes {
      for name in route.takes.words() {
        for query in ["{name}", "{name}="] {
          reply = route.send(lee, query)
          if name == "after" {
            expect reply.status() == 200 and reply.body == route.send(lee, "").body
          } else {
            expect reply.status() == 400 and reply.text_at("field") == name
          }
        }
      }
    }
  })
}

// ## Pages

test "each page of words names the next, up to the last" {
  with_server(() => {
    lee = set_up_london()
    first = lee.get("/dialects/1/words?limit=2")
    second = lee.get("/dialects/1/words?limit=2&after={first.text_at("next")}")
    third = lee.get("/dialects/1/words?limit=2&after={second.text_at("next")}")
    pages = [first, second, third].map(page => scenes.spellings_in(page, "items").join(" "))
    expect pages == ["cot caught", "on tune", "car"] and not third.contains(`"next"`)
  })
}

test "each list has a largest limit" {
  largest_limits = [
    (Route { method: "GET", path: "/dialects" }, 100),
    (Route { method: "GET", path: "/dialects/1/words" }, 1000),
    (Route { method: "GET", path: "/dialects/1/recordings" }, 1000),
    (Route { method: "POST", path: "/dialects/1/previews" }, 10_000),
  ]
  with_server(() => {
    lee = set_up_london()
    for (route, largest) in largest_limits {
      expect route.send(lee, "limit={largest}").status() == 200
      for limit in [0, largest + 1] {
        refused = route.send(lee, "limit={limit}")
        expect refused.status() == 400 and refused.text_at("field") == "limit"
      }
    }
  })
}
