// A busy dialect mustn't hold up the others.
import keys
import sql
import tasks
import server/scenarios { TestClient, wait }
import server/test_db
import ./scenes { add_words, hold, post_import, refusal, set_up_two_dialects, with_server, writes }

with scenarios
with keys.Keys, KeyChecks = scenes.server_keys()

const crowd = 20  // That's more than the server has connections to the database.

const bostons_lock: Sql = "update dialect set name = name where id = 1"

// While Boston is stuck, a crowd sends it requests, and someone else reads and edits Leeds. Returns
// the crowd's statuses.
fn crowd_boston(lee: TestClient, stuck_by: Sql, send: concurrent fn(Int) -> Int) -> List<Int> {
  (_, statuses, _) = tasks.all(
    () => hold(stuck_by, 8s),
    () => {
      wait(1s)
      tasks.map_index(crowd, send)
    },
    () => {
      wait(2s)
      hurried = lee.with_timeout(1s)
      expect hurried.get("/dialects/2/words").end is :status(200)
      expect hurried.post("/dialects/2/sounds", `{"sounds":["t"]}`).end is :status(200)
    },
  )

  statuses
}

test "edits that wait for one dialect don't hold up another, and are then all made" {
  with_server(() => {
    lee = set_up_two_dialects()
    statuses = crowd_boston(lee, bostons_lock, n => scenes.post_word(lee, "w{n}", "n").status())
    expect statuses.all(status => status == 201)
    expect scenes.listed_words(lee).size == 1 + crowd
  })
}

test "previews of one dialect don't hold up another, and are then all answered" {
  with_server(() => {
    lee = set_up_two_dialects()
    change = scenes.merge("ɑ", "ɔ", "ɑ")
    slow_reads: Sql = "lock table recording"  // Listing words and adding sounds don't use it.
    statuses = crowd_boston(lee, slow_reads, _ => scenes.preview(lee, change).status())
    expect statuses.all(status => status == 200)
  })
}

test "no kind of write holds up another dialect, however its own is numbered" {
  (method, path, body) = writes[each(0..writes.size)]
  with_server(() => {
    lee = set_up_two_dialects()
    statuses = crowd_boston(lee, bostons_lock, n => {
      lee.call(method, "/dialects/{"0".repeat(n)}1/{path}", body).status()
    })

    expect statuses.all(status => status < 500 and status != 400)
  })
}

test "an import doesn't wait for another dialect's many words to be committed" {
  many_words: Sql = """
    insert into word (dialect_id, spelling, pronunciations)
    select 1, 'w' || n, array['n'] from generate_series(1, 5000) n
    """
  with_server(() => {
    lee = set_up_two_dialects()
    _ = tasks.all(
      () => hold(many_words, 8s),
      () => {
        wait(1s)
        entries = List.filled_by(2000, n => "new {n}: n")
        expect post_import(lee.with_timeout(500ms), entries, dialect: 2).end is :status(201)
      },
    )
  })
}

// A hash of 20 bits, such as db_rules locks by, doesn't tell these two apart.
test "dialect 1172 doesn't wait for dialect 929" {
  add_both: Sql = """
    with added as (insert into dialect (id, name) values (929, 'York'), (1172, 'Hull') returning id)
    insert into sound select id, 'n' from added
    """
  one_word: Sql =
    "insert into word (dialect_id, spelling, pronunciations) values (929, 'en', array['n'])"
  with_server(() => {
    lee = set_up_two_dialects()
    hold(add_both, 0s)
    _ = tasks.all(
      () => hold(one_word, 8s),
      () => {
        wait(1s)
        expect post_import(lee.with_timeout(500ms), ["new: n"], dialect: 1172).end is :status(201)
      },
    )
  })
}

// Each row of any table that isn't Boston's or its copy's, with the transaction that wrote it.
fn rows_of_others() -> List<List<Text?>> {
  test_db.rows("""
    select tablename, query_to_xml(format(
      'select xmin::text, %1$I::text from %1$I
      where (to_jsonb(%1$I) ->> %2$L in (''1'', ''3'')) is not true order by 2',
      tablename, case tablename when 'dialect' then 'id' else 'dialect_id' end), false, false, '')::text
    from pg_tables where schemaname = 'public' order by 1
    """)
}

// A row that two dialects could both write is one that either could have to wait for.
test "no kind of write touches a row that isn't its own dialect's" {
  (method, path, body) = writes[each(0..writes.size)]
  with_server(() => {
    lee = scenes.set_up_for_write(method, path)
    before = rows_of_others()
    expect lee.call(method, "/dialects/1/{path}", body).status() < 300
    expect rows_of_others() == before
  })
}

test "an edit that waits for 30 seconds is refused, and can be sent again" {
  with_server(() => {
    lee = set_up_two_dialects().with_timeout(2m)
    (_, removed, late) = tasks.all(
      () => hold(bostons_lock, 40s),
      () => {
        wait(1s)
        scenes.apply(lee, scenes.removal("ɔ")).status()
      },
      () => {
        wait(2s)
        scenes.post_word(lee, "ah", "ɑ")
      },
    )

    expect removed == 200
    expect refusal(late) == "503 busy"
    add_words(lee, ["ah: ɑ"])
  })
}
