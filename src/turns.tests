// A busy dialect mustn't hold up the others.
import keys
import sql
import tasks
import server/scenarios { TestClient, wait }
import server/test_db
import ./scenes { add_dialect, add_lead, add_words, hold, post_import, refusal, with_server }

with scenarios
with keys.Keys, KeyChecks = scenes.server_keys()

const crowd = 20  // That's more than the server has connections to the database.

// Boston is dialect 1, and Leeds is 2.
fn set_up() -> TestClient {
  lee = add_lead()
  for name in ["Boston", "Leeds"] { add_dialect(lee, name, "n ɑ ɔ") }
  add_words(lee, ["on: ˈɑ n, ˈɔ n"])
  lee
}

const bostons_lock: Sql = "update dialect set name = name where id = 1"

// While Boston is stuck, a crowd sends it requests, and someone else reads and edits Leeds. Returns
// the crowd's statuses.
fn crowd_boston(lee: TestClient, stuck_by: Sql, send: concurrent fn(Int) -> Int) -> List<Int> {
  (_, statuses, _) = tasks.all(
    () => hold(stuck_by, 8s),
    () => {
      wait(1s)
      tasks.map_index(crowd, send)
    },
    () => {
      wait(2s)
      hurried = lee.with_timeout(1s)
      expect hurried.get("/dialects/2/words").end is :status(200)
      expect hurried.post("/dialects/2/sounds", `{"sounds":["t"]}`).end is :status(200)
    },
  )

  statuses
}

test "edits that wait for one dialect don't hold up another, and are then all made" {
  with_server(() => {
    lee = set_up()
    statuses = crowd_boston(lee, bostons_lock, n => scenes.post_word(lee, "w{n}", "n").status())
    expect statuses.all(status => status == 201)
    expect scenes.listed_words(lee).size == 1 + crowd
  })
}

test "previews of one dialect don't hold up another, and are then all answered" {
  with_server(() => {
    lee = set_up()
    change = scenes.merge("ɑ", "ɔ", "ɑ")
    slow_reads: Sql = "lock table recording"  // Listing words and adding sounds don't use it.
    statuses = crowd_boston(lee, slow_reads, _ => scenes.preview(lee, change).status())
    expect statuses.all(status => status == 200)
  })
}

// Each of the routes under a dialect that write, with a body that it can read.
const writes: List<(Text, Text, Text)> = [
  ("POST", "sounds", `{"sounds":["t"]}`),
  ("POST", "copies", `{"name":"Denver"}`),
  ("POST", "changes", `{"change":{"type":"remove","sound":"ɔ"}}`),
  ("POST", "imports", `{"words":[{"spelling":"ah","pronunciations":["ɑ"]}]}`),
  ("POST", "words", `{"spelling":"ah","pronunciations":["ɑ"]}`),
  ("DELETE", "words/1", ""),
  ("POST", "words/1/pronunciations", `{"pronunciation":"n"}`),
  ("DELETE", "words/1/pronunciations?pronunciation=n", ""),
  ("PUT", "words/1/spelling", `{"spelling":"awn"}`),
  ("PUT", "words/1/lock", ""),
  ("DELETE", "words/1/lock", ""),
  ("POST", "recordings", `{"word_id":1,"pronunciation":"ˈɑ n","location":"on.wav"}`),
  ("POST", "recordings/1/check", `{"pronunciation":"ˈɑ n","version":1}`),
  ("DELETE", "recordings/1", ""),
]

test "no kind of write holds up another dialect, however its own is numbered" {
  (method, path, body) = writes[each(0..writes.size)]
  with_server(() => {
    lee = set_up()
    statuses = crowd_boston(lee, bostons_lock, n => {
      lee.call(method, "/dialects/{"0".repeat(n)}1/{path}", body).status()
    })

    expect statuses.all(status => status < 500 and status != 400)
  })
}

test "an import doesn't wait for another dialect's many words to be committed" {
  many_words: Sql = """
    insert into word (dialect_id, spelling, pronunciations)
    select 1, 'w' || n, array['n'] from generate_series(1, 5000) n
    """
  with_server(() => {
    lee = set_up()
    _ = tasks.all(
      () => hold(many_words, 8s),
      () => {
        wait(1s)
        entries = List.filled_by(2000, n => "new {n}: n")
        expect post_import(lee.with_timeout(500ms), entries, dialect: 2).end is :status(201)
      },
    )
  })
}

// A hash of 20 bits, such as db_rules locks by, doesn't tell these two apart.
test "dialect 1172 doesn't wait for dialect 929" {
  add_both: Sql = """
    with added as (insert into dialect (id, name) values (929, 'York'), (1172, 'Hull') returning id)
    insert into sound select id, 'n' from added
    """
  one_word: Sql =
    "insert into word (dialect_id, spelling, pronunciations) values (929, 'en', array['n'])"
  with_server(() => {
    lee = set_up()
    hold(add_both, 0s)
    _ = tasks.all(
      () => hold(one_word, 8s),
      () => {
        wait(1s)
        expect post_import(lee.with_timeout(500ms), ["new: n"], dialect: 1172).end is :status(201)
      },
    )
  })
}

// Each row of any table that isn't Boston's or its copy's, with the transaction that wrote it.
fn rows_of_others() -> List<List<Text?>> {
  test_db.rows("""
    select tablename, query_to_xml(format(
      'select xmin::text, %1$I::text from %1$I
      where (to_jsonb(%1$I) ->> %2$L in (''1'', ''3'')) is not true order by 2',
      tablename, case tablename when 'dialect' then 'id' else 'dialect_id' end), false, false, '')::text
    from pg_tables where schemaname = 'public' order by 1
    """)
}

// A row that two dialects could both write is one that either could have to wait for.
test "each kind of write raises its dialect's revision, and touches no row that isn't that dialect's" {
  (method, path, body) = writes[each(0..writes.size)]
  with_server(() => {
    lee = set_up()
    add_words(lee, ["on: ˈɑ n"], dialect: 2)
    if path.contains("?") { expect scenes.add_variant(lee, 1, "n").status() == 200 }
    if (method, path) != ("DELETE", "words/1") {
      expect scenes.post_recording(lee, 1, "ˈɔ n").status() == 201
    }

    (before, revision) = (rows_of_others(), scenes.revision_of(lee))
    expect lee.call(method, "/dialects/1/{path}", body).status() < 300
    expect rows_of_others() == before
    expect scenes.revision_of(lee) == revision + Int(path != "copies")
  })
}

test "an edit that waits for 30 seconds is refused, and can be sent again" {
  with_server(() => {
    lee = set_up().with_timeout(2m)
    (_, removed, late) = tasks.all(
      () => hold(bostons_lock, 40s),
      () => {
        wait(1s)
        scenes.apply(lee, scenes.removal("ɔ")).status()
      },
      () => {
        wait(2s)
        scenes.post_word(lee, "ah", "ɑ")
      },
    )

    expect removed == 200
    expect refusal(late) == "503 busy"
    add_words(lee, ["ah: ɑ"])
  })
}

test "a write to a dialect that isn't there gets 404" {
  with_server(() => {
    expect set_up().put("/dialects/{each("3", "-1", "x")}/words/1/lock", "").status() == 404
  })
}

test "a change waits for another server's edit, and then compares its fingerprint" {
  edit_elsewhere: Sql = """
    with locked as (update dialect set revision = revision + 1 where id = 1)
    insert into word (dialect_id, spelling, pronunciations) values (1, 'awe', array['ɔ'])
    """
  with_server(() => {
    (lee, change) = (set_up(), scenes.merge("ɑ", "ɔ", "ɑ"))
    add_words(lee, ["ah: ɑ"])
    seen = scenes.fingerprint_of(lee, change)
    (_, applied) = tasks.all(
      () => hold(edit_elsewhere, 2s),
      () => {
        wait(1s)
        scenes.apply(lee, change, fingerprint: seen)
      },
    )

    expect applied.text_at("code") == "stale"
  })
}

test "a fingerprint outlasts another server's edit that it waited for, but not its change" {
  an_edit: Sql = "update dialect set revision = revision + 1 where id = 1"
  a_change: Sql = "update dialect set revision = revision + 1, applied_changes = 1 where id = 1"
  (elsewhere, status) = each((an_edit, 200), (a_change, 409))
  with_server(() => {
    (lee, change) = (set_up(), scenes.merge("ɑ", "ɔ", "ɑ"))
    seen = scenes.fingerprint_of(lee, change)
    (_, applied) = tasks.all(
      () => hold(elsewhere, 2s),
      () => {
        wait(1s)
        scenes.apply(lee, change, fingerprint: seen)
      },
    )

    expect applied.status() == status
  })
}

// One server's own requests never meet at the dialect's lock, since they've taken turns by then.
test "a write waits for another server's change, and then sees all of it" {
  (path, body, status) = each(
    ("copies", `{"name":"Denver"}`, 201),
    ("words", `{"spelling":"awe","pronunciations":["ɔ"]}`, 422),
    ("imports", `{"words":[{"spelling":"awe","pronunciations":["ɔ"]}]}`, 422),
    ("words/1/pronunciations", `{"pronunciation":"ɔ"}`, 422),
    ("recordings", `{"word_id":1,"pronunciation":"ˈɔ n","location":"on.wav"}`, 409),
    ("recordings/1/check", `{"pronunciation":"ˈɑ n","version":1}`, 409),
    ("changes", `{"change":{"type":"remove","sound":"ɑ"}}`, 409),
  )

  removal: Sql = """
    with locked as (update dialect set revision = revision + 1 where id = 1),
      rewritten as (update word set pronunciations = array['ˈɑ n'], version = 2)
    delete from sound where dialect_id = 1 and symbol = 'ɔ'
    """
  with_server(() => {
    lee = set_up()
    expect scenes.post_recording(lee, 1, "ˈɑ n").status() == 201
    (_, written) = tasks.all(
      () => hold(removal, 2s),
      () => {
        wait(1s)
        lee.post("/dialects/1/{path}", body).status()
      },
    )

    expect written == status
    expect scenes.listed_words(lee, if path == "copies" { 3 } else { 1 }) == ["on: ˈɑ n"]
  })
}

test "a correction waits for another server's edit, and then finds the word that it added" {
  edit_elsewhere: Sql = """
    with locked as (update dialect set revision = revision + 1 where id = 1)
    insert into word (dialect_id, spelling, pronunciations) values (1, 'awn', array['ɔ n'])
    """
  with_server(() => {
    lee = set_up()
    (_, entry) = tasks.all(
      () => hold(edit_elsewhere, 2s),
      () => {
        wait(1s)
        scenes.join(lee, 1, "awn")
      },
    )

    expect entry.status() == 200 and scenes.listed_words(lee) == ["awn: ɔ n, ˈɑ n, ˈɔ n"]
  })
}
