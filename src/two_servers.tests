// Requests that wait for another server's write, which `hold` stands in for. One server's own
// requests never meet at the dialect's lock, since they've taken turns by then.
import keys
import sql
import tasks
import server/scenarios { wait }
import ./scenes { add_words, hold, set_up_two_dialects, with_server }

with scenarios
with keys.Keys, KeyChecks = scenes.server_keys()

test "a change waits for another server's edit, and then compares its fingerprint" {
  edit_elsewhere: Sql = """
    with locked as (update dialect set revision = revision + 1 where id = 1)
    insert into word (dialect_id, spelling, pronunciations) values (1, 'awe', array['ɔ'])
    """
  with_server(() => {
    (lee, change) = (set_up_two_dialects(), scenes.merge("ɑ", "ɔ", "ɑ"))
    add_words(lee, ["ah: ɑ"])
    seen = scenes.fingerprint_of(lee, change)
    (_, applied) = tasks.all(
      () => hold(edit_elsewhere, 2s),
      () => {
        wait(1s)
        scenes.apply(lee, change, fingerprint: seen)
      },
    )

    expect applied.text_at("code") == "stale"
  })
}

test "a fingerprint outlasts another server's edit that it waited for, but not its change" {
  an_edit: Sql = "update dialect set revision = revision + 1 where id = 1"
  a_change: Sql = "update dialect set revision = revision + 1, applied_changes = 1 where id = 1"
  (elsewhere, status) = each((an_edit, 200), (a_change, 409))
  with_server(() => {
    (lee, change) = (set_up_two_dialects(), scenes.merge("ɑ", "ɔ", "ɑ"))
    seen = scenes.fingerprint_of(lee, change)
    (_, applied) = tasks.all(
      () => hold(elsewhere, 2s),
      () => {
        wait(1s)
        scenes.apply(lee, change, fingerprint: seen)
      },
    )

    expect applied.status() == status
  })
}

test "a write waits for another server's change, and then sees all of it" {
  (path, body, status) = each(
    ("copies", `{"name":"Denver"}`, 201),
    ("words", `{"spelling":"awe","pronunciations":["ɔ"]}`, 422),
    ("imports", `{"words":[{"spelling":"awe","pronunciations":["ɔ"]}]}`, 422),
    ("words/1/pronunciations", `{"pronunciation":"ɔ"}`, 422),
    ("recordings", `{"word_id":1,"pronunciation":"ˈɔ n","location":"on.wav"}`, 409),
    ("recordings/1/check", `{"pronunciation":"ˈɑ n","version":1}`, 409),
    ("changes", `{"change":{"type":"remove","sound":"ɑ"}}`, 409),
  )

  removal: Sql = """
    with locked as (update dialect set revision = revision + 1 where id = 1),
      rewritten as (update word set pronunciations = array['ˈɑ n'], version = 2)
    delete from sound where dialect_id = 1 and symbol = 'ɔ'
    """
  with_server(() => {
    lee = set_up_two_dialects()
    expect scenes.post_recording(lee, 1, "ˈɑ n").status() == 201
    (_, written) = tasks.all(
      () => hold(removal, 2s),
      () => {
        wait(1s)
        lee.post("/dialects/1/{path}", body).status()
      },
    )

    expect written == status
    expect scenes.listed_words(lee, if path == "copies" { 3 } else { 1 }) == ["on: ˈɑ n"]
  })
}

test "a correction waits for another server's edit, and then finds the word that it added" {
  edit_elsewhere: Sql = """
    with locked as (update dialect set revision = revision + 1 where id = 1)
    insert into word (dialect_id, spelling, pronunciations) values (1, 'awn', array['ɔ n'])
    """
  with_server(() => {
    lee = set_up_two_dialects()
    (_, entry) = tasks.all(
      () => hold(edit_elsewhere, 2s),
      () => {
        wait(1s)
        scenes.join(lee, 1, "awn")
      },
    )

    expect entry.status() == 200 and scenes.listed_words(lee) == ["awn: ɔ n, ˈɑ n, ˈɔ n"]
  })
}
