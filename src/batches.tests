// A dialect of more than two batches, with what matters on either side of each boundary.
import keys
import server/db { Db }
import server/scenarios { TestClient }
import server/test_db
import ./replacements { rule }
import ./scenes { ids_in, listed_pairs, listed_recordings, listed_sounds, merge, with_server }

with scenarios
with keys.Keys, KeyChecks = scenes.server_keys()

const last_word = 2 * batch_size + 1
const boundary_words: List<Int> = [1, batch_size, batch_size + 1, last_word]

// The last word is "ɑ", the others at a boundary are "ɔ", and all the rest are "n".
fn pronunciation_of(word: Int) -> Text {
  if word == last_word { "ɑ" } else if boundary_words.has(word) { "ɔ" } else { "n" }
}

// Returns the lead of a dialect in which each word at a boundary has a recording.
fn set_up() -> TestClient {
  lee = scenes.add_lead()
  scenes.add_dialect(lee, "Boston", "n ɑ ɔ")
  entries = List.filled_by(last_word, at => "w{at + 1}: {pronunciation_of(at + 1)}")
  expect scenes.post_import(lee, entries).status() == 201
  for word in boundary_words {
    expect scenes.post_recording(lee, word, pronunciation_of(word)).status() == 201
  }

  lee
}

test "a preview has the pairs, and the words in the way, from every batch" {
  with_server(() => {
    lee = set_up()
    stranding = scenes.preview(lee, scenes.removal("ɔ"))
    expect ids_in(stranding, "stranded") == boundary_words[..3]
    expect stranding.json_at("can_apply") == "false"  // Though the last batch is clear.

    for word in boundary_words { scenes.lock(lee, word) }
    merging = scenes.preview(lee, merge("ɑ", "ɔ", "ɒ"))
    expect ids_in(merging, "locked") == boundary_words
    expect listed_pairs(merging) == boundary_words[..3].map(word => "w{word}=w{last_word}")

    many = scenes.preview(lee, merge("n", "ɑ", "ɑ"))
    expect many.int_at("counts.rewritten_words") == last_word - boundary_words.size
    expect many.int_at("examples.size") == 20
  })
}

test "a replace's counts and unclear words are from every batch, and the last undoes the rest" {
  with_server(() => {
    lee = set_up()
    previewed =
      scenes.preview(lee, scenes.replacing([rule("ɔ", "n"), rule("ɔ", ""), rule("n", "")]))
    expect ids_in(previewed, "unclear") == boundary_words[..3]
    expect previewed.json_at("words_per_rule") == "[3,3,{last_word - boundary_words.size}]"

    late = scenes.replacing([rule("ɔ", "ɒ"), rule("ɑ", "n"), rule("ɑ", "")])
    expect scenes.apply(lee, late).text_at("code") == "unclear"
    expect listed_recordings(lee) == ["ɔ", "ɔ", "ɔ", "ɑ"] and listed_sounds(lee) == "n ɑ ɔ"
  })
}

test "a fingerprint covers the words of the last batch" {
  with_server(() => {
    (lee, change) = (set_up(), merge("ɑ", "ɔ", "ɒ"))
    seen = scenes.preview(lee, change, "?limit=1").text_at("fingerprint")
    expect scenes.add_variant(lee, last_word, "n n").status() == 200
    expect scenes.apply(lee, change, fingerprint: seen).text_at("code") == "stale"
    expect scenes.delete_variant(lee, last_word, "n n").status() == 200
    expect scenes.apply(lee, change, fingerprint: seen).int_at("counts.rewritten_words") == 4
  })
}

test "a lock in the last batch undoes the earlier ones, in a copy too" {
  with_server(() => {
    lee = set_up()
    scenes.lock(lee, last_word)
    expect scenes.post_copy(lee).status() == 201
    for dialect in [1, 2] {
      expect scenes.apply(lee, merge("ɑ", "ɔ", "ɒ"), dialect).text_at("code") == "locked"
      expect listed_recordings(lee, dialect) == ["ɔ", "ɔ", "ɔ", "ɑ"]
      expect listed_sounds(lee, dialect) == "n ɑ ɔ"
      expect scenes.listed_words(lee, dialect)[0] == "w1: ɔ"
    }

    _ = lee.delete("/dialects/1/words/{last_word}/lock")
    expect scenes.apply(lee, merge("ɑ", "ɔ", "ɒ")).json_at("counts")
      == `{"rewritten_words":4,"folded_variants":0,"dropped_variants":0,"marked_recordings":4}`
    expect listed_recordings(lee) == ["ɒ?", "ɒ?", "ɒ?", "ɒ?"]
    expect listed_recordings(lee, 2) == ["ɔ", "ɔ", "ɔ", "ɑ"]
  })
}

test "a change that rewrites nearly every word of each batch is whole, or isn't made" {
  with_server(() => {
    (lee, change) = (set_up(), merge("n", "ɑ", "ɒ"))
    scenes.lock(lee, last_word)
    expect scenes.apply(lee, change).text_at("code") == "locked"
    expect scenes.listed_words(lee)[1] == "w2: n"

    _ = lee.delete("/dialects/1/words/{last_word}/lock")
    untouched = boundary_words.size - 1
    expect scenes.apply(lee, change).int_at("counts.rewritten_words") == last_word - untouched
  })
}

test "a copy and a change go on after a batch that ends early" {
  set_time_limit(120s)
  with_server(() => {
    lee = scenes.add_lead()
    scenes.add_dialect(lee, "Boston", "n ɑ ɔ")
    scenes.add_words(lee, ["awe: ɔ", "on: ɔ n"])
    expect scenes.post_recording(lee, 2, "ɔ n").status() == 201
    with db.Pool = db.new_pool(), Db = test_db.of_scene() {
      added = db.execute(db.unchecked("""
        insert into recording (dialect_id, word_id, location, pronunciation)
        select 1, 1, 'awe.wav', 'ɔ' from generate_series(1, 20001)
        """))
      expect added == batch_recordings + 1
    }

    expect scenes.post_copy(lee).status() == 201
    merged = scenes.apply(lee, merge("ɑ", "ɔ", "ɑ"), dialect: 2)
    expect merged.int_at("counts.marked_recordings") == batch_recordings + 2
    expect scenes.listed_words(lee, 2) == ["awe: ɑ", "on: ɑ n"]
    expect lee.get("/dialects/2/recordings?word_id=4").text_at("items.0.pronunciation") == "ɑ n"
  })
}

type Few = Int where 0 <= it <= 3

fn read_all(take unread: Batches) -> List<Batch> {
  with db.Pool = db.new_pool(), Db = test_db.of_scene() {
    db.snapshot(tx => {
      var rest = copy unread, found = List<Batch>()
      while rest.next(edit tx) is some(batch) { found.push(batch) }
      found
    })
  }
}

// `counts` says how many recordings each word has.
test "batches are small, and have each word once and in order, with all of its recordings" (
  counts: [Few; 5],
  more_words: Few,
  max_recordings: Few,
) {
  set_time_limit(120s)
  with_server(() => {
    lee = scenes.add_lead()
    scenes.add_dialect(lee, "Boston", "n")
    for at in 0..counts.size { scenes.add_words(lee, ["w{at}: n"]) }

    // Speakers go through the words in turn, so a word's recordings aren't next to each other.
    for speaker in 0..3 {
      for at, count in reverse counts {
        if speaker < count {
          expect scenes.post_recording(lee, at + 1, "n").status() == 201
        }
      }
    }

    max_words = 1 + more_words
    var seen = List<(Int, Int)>()
    for batch in read_all(Batches { dialect_id: Id { value: 1 }, max_words, max_recordings }) {
      sizes = batch.words.map(word => batch.recordings.count(linked => linked.word_id == word.id))
      expect 1 <= sizes.size <= max_words and sizes.sum() == batch.recordings.size
      expect sizes[..sizes.size - 1].sum() <= max_recordings
      for at, word in batch.words { seen.push((word.id.value, sizes[at])) }
    }

    expect seen == List.filled_by(counts.size, at => (at + 1, Int(counts[at])))
  })
}
