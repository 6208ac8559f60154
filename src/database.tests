// The rules that the database itself keeps, against writes that go past the server.
import keys
import sql
import tasks
import server/db { Db }
import server/scenarios { wait }
import server/test_db
import ./scenes { with_server }

with scenarios
with keys.Keys, KeyChecks = scenes.server_keys()

// Dialect 1 doesn't use ə, and dialect 2 has only k and a. Recording 1 is of word 4's "ˈɑ n".
fn set_up() { scenes.add_dialect(scenes.set_up_boston(), "Leeds", "k a") }

// Sends the statements in one transaction, and returns the reason if that's refused.
fn database_refusal(statements: [Sql], is_serializable: Bool = false) -> Text? {
  with db.Pool = db.new_pool(), Db = test_db.of_scene() {
    if is_serializable {
      db.serializable(tx => send(edit tx, statements)) catch e { return e.operator_message() }
    } else {
      db.read_committed(tx => send(edit tx, statements)) catch e { return e.operator_message() }
    }
  }

  none
}

fn send(edit tx: db.Tx, statements: [Sql]) {
  for statement in statements { _ = tx.execute_and_count(db.unchecked(statement)) }
}

const between_names = ascii_set_where(c => c is not 'a'..='z' | '_')

// It looks for the whole name, since one rule's may begin with another's.
fn names_rule(reason: Text?, rule: Str) -> Bool {
  reason is some(text) and text.split_in(between_names).has(rule)
}

fn breaks(rule: Str, statements: [Sql]) -> Bool { names_rule(database_refusal(statements), rule) }

// ## Constraints, and rules about one row

test "a word has a pronunciation, and none that's empty" {
  with_server(() => {
    set_up()
    expect breaks("word_has_pronunciation", ["update word set pronunciations = array[]::text[]"])
    expect breaks("variant_has_sounds", ["update word set pronunciations = array['']"])
    expect breaks("variant_has_sounds", ["update word set pronunciations = array['k ˈɑ t', null]"])
  })
}

test "a dialect has one entry for a spelling" {
  with_server(() => {
    set_up()
    expect breaks("word_spelling_dialect_id_key", ["update word set spelling = 'not' where id = 1"])
  })
}

test "a locked word isn't altered, respelled or deleted, even by a write that unlocks it" {
  with_server(() => {
    lee = scenes.set_up_boston()
    scenes.lock(lee, 1)
    before = scenes.everything(lee)
    expect breaks("locked_word_is_unchanged", [
      "update word set pronunciations = array['n'], version = 2, locked_by = null where id = 1",
    ])
    expect breaks("locked_word_keeps_its_spelling", [
      "update word set spelling = 'kot', locked_by = null where id = 1",
    ])
    expect breaks("locked_word_is_kept", ["delete from word where id = 1"])
    expect scenes.everything(lee) == before
  })
}

test "a word's version counts its alterations, and the versions that it has skipped" {
  miscounts: [Sql] = [
    "update word set pronunciations = array['ˈɔ n', 'ˈɑ n'] where id = 4",
    "update word set pronunciations = array['n'], version = 3 where id = 1",
    "update word set version = 2",
    "update word set version = 3, skipped_versions = 1",
    "update word set version = 0, skipped_versions = -1",
  ]
  with_server(() => {
    set_up()
    for miscount in miscounts {
      expect breaks("version_counts_alterations_and_skips", [miscount])
    }
  })
}

test "a recording isn't given another pronunciation, or none, without a mark" {
  rewritten: Sql = """
    with changed as (update word set pronunciations = array['ˈə n', 'ˈɔ n'], version = 2 where id = 4)
    update recording set pronunciation = 'ˈə n'
    """
  folded: Sql = """
    with changed as (update word set pronunciations = array['ˈɔ n'], version = 2 where id = 4)
    update recording set pronunciation = 'ˈɔ n'
    """
  moved: Sql = "update recording set pronunciation = 'ˈɔ n'"
  with_server(() => {
    lee = scenes.set_up_boston()
    for relink in [rewritten, folded, moved] {
      expect breaks("relinked_recording_is_marked", [relink])
    }

    expect breaks("unlinked_needs_check", ["update recording set pronunciation = null"])
    expect scenes.listed_recordings(lee) == ["ˈɑ n"]
  })
}

// ## The two rules that span tables

const inventory: Str = "word_uses_inventory"
const variant: Str = "recording_is_of_a_variant"

const add_word_with_schwa: Sql =
  "insert into word (dialect_id, spelling, pronunciations) values (1, 'a', array['n', 'ˌə'])"

const delete_schwa: Sql = "delete from sound where symbol = 'ə'"
const record_second_variant: Sql = """
  insert into recording (dialect_id, word_id, location, pronunciation) values (1, 4, 'on.wav', 'ˈɔ n')
  """

const delete_second_variant: Sql =
  "update word set pronunciations = array['ˈɑ n'], version = 2 where id = 4"

test "no write of a word or a sound leaves a word outside its inventory" {
  with_server(() => {
    set_up()
    expect breaks(inventory, [
      "update word set pronunciations = array['k ˈa t'], version = 2 where id = 1",
    ])
    expect breaks(inventory, ["delete from sound where symbol = 'ɔ'"])
    expect breaks(inventory, [delete_schwa, add_word_with_schwa])
    expect breaks(inventory, [add_word_with_schwa, delete_schwa])
    expect breaks(inventory, ["update word set dialect_id = 2 where id = 1"])
    expect breaks(inventory, ["update sound set symbol = 'd' where symbol = 't'"])
    expect breaks(inventory, ["update sound set dialect_id = 2 where symbol = 't'"])
    expect breaks(inventory, [
      "update word set pronunciations = array['x'], version = 2 where id = 1",
      "update word set id = 99 where id = 1",
    ])
    expect database_refusal(["truncate sound"]) is not none
    expect database_refusal(["truncate word cascade"]) is not none
  })
}

test "no write of a word or a recording links a recording to what isn't a variant" {
  with_server(() => {
    set_up()
    expect breaks(variant, ["update word set pronunciations = array['n'], version = 2"])
    expect breaks(variant, [delete_second_variant, record_second_variant])
    expect breaks(variant, [record_second_variant, delete_second_variant])
    expect breaks(variant, ["update recording set word_id = 1"])
    expect breaks(variant, [
      "update recording set pronunciation = 'n', needs_check = true",
      "update recording set id = 99",
    ])
    expect breaks(variant, [
      """
        with gone as (delete from word where id = 4 returning id)
        insert into word (id, dialect_id, spelling, pronunciations) select id, 1, 'an', array['n'] from gone
        """,
    ])
  })
}

test "a rule may be broken until the commit" {
  with_server(() => {
    set_up()
    expect database_refusal([
      "delete from sound where symbol = 't'",
      "update word set pronunciations = array['x'], version = 2 where id = 4",
      "update word set pronunciations = array['d'], version = 3 where id = 4",
      "update recording set pronunciation = 'd', needs_check = true",
      "insert into sound values (1, 'd'), (1, 't')",
    ]) is none
  })
}

test "of two writes that break a rule only together, just one is saved, at any isolation level" {
  (first, second) = each(
    (add_word_with_schwa, delete_schwa),
    (delete_schwa, add_word_with_schwa),
    (record_second_variant, delete_second_variant),
    (delete_second_variant, record_second_variant),
  )

  is_serializable = each(false, true)
  with_server(() => {
    set_up()

    // The second is sent once the first has been checked, and before that commits.
    pause: Sql = "select pg_advisory_xact_lock(1)"
    (_, first_reason, reason) = tasks.all(
      () => scenes.hold(pause, 3s),
      () => {
        wait(1s)
        database_refusal([first, "set constraints all immediate", pause])
      },
      () => {
        wait(2s)
        database_refusal([second], is_serializable)
      },
    )

    expect first_reason is none
    expect names_rule(reason, inventory) or names_rule(reason, variant)
  })
}
