// A busy dialect mustn't hold up the others.
import keys
import sql
import tasks
import server/db { Db }
import server/scenarios { TestClient, wait }
import server/test_db
import ./scenes { add_dialect, add_lead, add_words, with_server }

with scenarios
with keys.Keys, KeyChecks = scenes.server_keys()

const crowd = 20  // That's more than the server has connections to the database.

// Boston is dialect 1, and Leeds is 2.
fn set_up() -> TestClient {
  lee = add_lead()
  for name in ["Boston", "Leeds"] { add_dialect(lee, name, "n ɑ ɔ") }
  add_words(lee, ["on: ˈɑ n, ˈɔ n"])
  lee
}

// Holds the locks that a statement takes, as a long change on another server would.
fn hold(statement: Sql, time: Duration) {
  var database = test_db.of_scene()
  database.idle_transaction_timeout = none
  with db.Pool = db.new_pool(), Db = database {
    db.transaction_no_retry(tx => {
      _ = tx.execute_and_count(db.unchecked(statement))
      wait(time)
    })
  }
}

const bostons_lock: Sql = "update dialect set name = name where id = 1"

// While Boston is stuck, a crowd sends it requests, and someone else reads and edits Leeds. Returns
// the crowd's statuses.
fn crowd_boston(lee: TestClient, stuck_by: Sql, send: concurrent fn(Int) -> Int) -> List<Int> {
  (_, statuses, _) = tasks.all(
    () => hold(stuck_by, 8s),
    () => {
      wait(1s)
      tasks.map_index(crowd, send)
    },
    () => {
      wait(2s)
      hurried = lee.with_timeout(1s)
      expect hurried.get("/dialects/2/words").end is :status(200)
      add_words(hurried, ["awn: ˈɔ n"], dialect: 2)
    },
  )

  statuses
}

test "edits that wait for one dialect don't hold up another, and are then all made" {
  with_server(() => {
    lee = set_up()
    statuses = crowd_boston(lee, bostons_lock, n => scenes.post_word(lee, "w{n}", "n").status())
    expect statuses.all(status => status == 201)
    expect scenes.listed_words(lee).size == 1 + crowd
  })
}

test "previews of one dialect don't hold up another, and are then all answered" {
  with_server(() => {
    lee = set_up()
    change = scenes.merge("ɑ", "ɔ", "ɑ")
    slow_reads: Sql = "lock table recording"
    statuses = crowd_boston(lee, slow_reads, _ => scenes.preview(lee, change).status())
    expect statuses.all(status => status == 200)
  })
}

// Each of the routes under a dialect that write, with a body that it can read.
const writes: List<(Text, Text, Text)> = [
  ("POST", "sounds", `{"sounds":["t"]}`),
  ("POST", "copies", `{"name":"Denver"}`),
  ("POST", "changes", `{"change":{"type":"remove","sound":"ɔ"}}`),
  ("POST", "imports", `{"words":[{"spelling":"ah","pronunciations":["ɑ"]}]}`),
  ("POST", "words", `{"spelling":"ah","pronunciations":["ɑ"]}`),
  ("DELETE", "words/1", ""),
  ("POST", "words/1/pronunciations", `{"pronunciation":"n"}`),
  ("DELETE", "words/1/pronunciations?pronunciation=n", ""),
  ("PUT", "words/1/lock", ""),
  ("DELETE", "words/1/lock", ""),
  ("POST", "recordings", `{"word_id":1,"pronunciation":"ˈɑ n","location":"on.wav"}`),
  ("POST", "recordings/1/check", `{"pronunciation":"ˈɑ n"}`),
  ("DELETE", "recordings/1", ""),
]

test "no kind of write holds up another dialect, however its own is numbered" {
  (method, path, body) = writes[each(0..writes.size)]
  with_server(() => {
    lee = set_up()
    statuses = crowd_boston(lee, bostons_lock, n => {
      lee.call(method, "/dialects/{"0".repeat(n)}1/{path}", body).status()
    })

    expect statuses.all(status => status < 500 and status != 400)
  })
}
