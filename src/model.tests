// Runs generated edits and changes on the server, and on a plain model that's written from SPEC.md
// and NOTES.md. The model keeps sounds as letters, and uses none of the program's own rules.
import keys
import server/scenarios { Reply, TestClient }
import ./replacements
import ./scenes {
  ids_in, listed_pairs, listed_recordings, listed_sounds, listed_words, refusal, with_server,
}

with scenarios
with keys.Keys, KeyChecks = scenes.server_keys()

// With so few sounds, words often come to sound alike, and variants often fold.
type Letter = a | b | c
type Variant = List<Letter>

type Source = List<Letter> where 1 <= it.size <= 2
type Target = List<Letter> where it.size <= 2
data Rule { from: Source, into: Target, left: Letter? }
type Rules = List<Rule> where 1 <= it.size <= 3

// `after` turns its sound into `into` where it follows `left`, and `before` where it precedes
// `right`.
type Change =
  | merge(kept: Letter, lost: Letter)
  | split_after(sound: Letter, left: Letter, into: Letter)
  | split_before(sound: Letter, right: Letter, into: Letter)
  | remove(sound: Letter)
  | replace(rules: Rules)

fn Change.json(self) -> Text {
  match self {
    :merge(kept, lost) => scenes.merge(kept.name, lost.name, into: kept.name)
    :split_after(sound, left, into) => split_json(sound, "left", left, into)
    :split_before(sound, right, into) => split_json(sound, "right", right, into)
    :remove(sound) => scenes.removal(sound.name)
    :replace(rules) => scenes.replacing(rules.map(rule => rule.json()))
  }
}

fn Rule.json(self) -> Text {
  condition = @left.map(left => "\"left\":\{\"sounds\":[\"{left.name}\"]}") else ""
  replacements.rule(written(@from), written(@into), condition)
}

fn split_json(sound: Letter, side: Str, neighbor: Letter, into: Letter) -> Text {
  rule = "\{\"into\":\"{into.name}\",\"{side}\":\{\"sounds\":[\"{neighbor.name}\"]}}"
  "\{\"type\":\"split\",\"sound\":\"{sound.name}\",\"rules\":[{rule}]}"
}

data Stretch { start: Int, end: Int, into: Variant }

// Returns none if the variant is unclear. Letters have no stress to lose.
fn replaced(rules: [Rule], was: Variant) -> Variant? {
  var stretches = List<Stretch>()
  for start in 0..was.size {
    for rule in rules {
      if rule.from == was[start..].first_items(rule.from.size)
          and (rule.left is none or rule.left == was.get(start - 1)) {
        stretches.push_unique(Stretch { start, end: start + rule.from.size, into: rule.into })
      }
    }
  }

  for at in 0..was.size {
    if stretches.count(stretch => stretch.start <= at < stretch.end) > 1 { return none }
  }

  var now = copy was
  for stretch in reverse stretches {
    now = now[..stretch.start] + stretch.into + now[stretch.end..]
  }

  if now.size > 100 { none } else { now }
}

fn Change.rewrite(self, was: Variant) -> Variant? {
  if self is :replace(rules) {
    now = replaced(rules, was) else panic("an unclear word isn't rewritten")
    return if now.is_empty() { none } else { now }
  }

  if self is :remove(sound) and was.has(sound) { return none }
  List.filled_by(was.size, at => match self {
    :merge(kept, lost) if was[at] == lost => kept
    :split_after(sound, left, into) if was[at] == sound and was.get(at - 1) == left => into
    :split_before(sound, right, into) if was[at] == sound and was.get(at + 1) == right => into
    else => was[at]
  })
}

fn written(variant: Variant) -> Text { variant.map(letter => letter.name).join(" ") }

data Word {
  id: Int,
  spelling: Text,
  variants: List<Variant>,
  is_locked: Bool = false,
  version: Int = 1,
}

data Recording { word: Size, variant: Variant?, is_marked: Bool = false }

// A recording's `word` is a position. No recording is deleted here, so its id is one more than its
// own.
data Model { words: List<Word> = [], recordings: List<Recording> = [], applied_changes: Int = 0 }

fn Word.set_variants(edit self, take variants: List<Variant>) {
  if variants != @variants { @version += 1 }
  @variants = variants
}

fn Word.is_unclear(self, change: Change) -> Bool {
  change is :replace(rules) and @variants.any(variant => replaced(rules, variant) is none)
}

fn Word.after(self, change: Change) -> List<Variant> {
  if @is_unclear(change) { return @variants }
  var kept = List<Variant>()
  for variant in @variants { kept.push_unique(change.rewrite(variant) else continue) }
  kept
}

fn Word.dropped(self, change: Change) -> List<Variant> {
  if @is_unclear(change) {
    []
  } else {
    @variants.filter(variant => change.rewrite(variant) is none)
  }
}

fn Model.new_pairs(self, change: Change) -> List<Text> {
  var pairs = List<Text>()
  for first, one in @words {
    for second, other in @words {
      was_alike = one.variants.any(variant => other.variants.has(variant))
      is_alike = one.after(change).any(variant => other.after(change).has(variant))
      if first < second and is_alike and not was_alike {
        pairs.push("{one.spelling}={other.spelling}")
      }
    }
  }

  pairs
}

// What a fingerprint stands for, beside the dialect and the change.
data Reviewed { applied_changes: Int, words: List<(Int, Text, List<Variant>)> }

fn Model.reviewed(self, change: Change) -> Reviewed {
  names = @new_pairs(change).flat_map(pair => pair.split('=').map(name => Text(name)))
  words = @words
    .filter(word => names.has(word.spelling) or not word.dropped(change).is_empty())
    .map(word => (word.id, copy word.spelling, copy word.variants))
  Reviewed { applied_changes: @applied_changes, words }
}

fn Model.ids_where(self, wanted: fn(Word) -> Bool) -> List<Int> {
  @words.filter(wanted).map(word => word.id)
}

fn Model.apply(edit self, change: Change) {
  for edit recording in @recordings {
    was = copy recording.variant else continue
    sources = @words[recording.word].variants.filter(variant => change.rewrite(variant) == was)
    if sources != [copy was] { recording.is_marked = true }
    recording.variant = change.rewrite(was)
  }

  for edit word in @words { word.set_variants(word.after(change)) }
  @applied_changes += 1
}

fn Model.expect_listed(self, lee: TestClient, dialect: Int = 1) {
  expect listed_words(lee, dialect) == @words.map(word => {
    "{word.spelling}: {word.variants.map(variant => written(variant)).join(", ")}"
  })

  expect scenes.listed_versions(lee, dialect) == @words.map(word => word.version)
  expect listed_recordings(lee, dialect) == @recordings.map(recording => {
    linked = recording.variant.map(variant => written(variant)) else "nothing"
    "{linked}{if recording.is_marked { "?" } else { "" }}"
  })

  word_ids = ids_in(lee.get("/dialects/{dialect}/words"), "items")
  linked = scenes.get_recordings(lee, dialect)
  expect linked.map(item => item.word_id) == @recordings.map(recording => word_ids[recording.word])
}

fn Model.try_change(edit self, lee: TestClient, change: Change) {
  previewed = scenes.preview(lee, change.json())
  applied = scenes.apply(lee, change.json())
  if change is :merge(kept, lost) and kept == lost {
    expect previewed.status() == 422 and applied.status() == 422
    return
  }

  locked = @ids_where(
    word => word.is_locked and (word.is_unclear(change) or word.after(change) != word.variants)
  )
  stranded = @ids_where(word => not word.is_locked and word.after(change).is_empty())
  expect ids_in(previewed, "locked") == locked and ids_in(previewed, "stranded") == stranded
  unclear = @ids_where(word => word.is_unclear(change))
  expect ids_in(previewed, "unclear") == unclear
  expect listed_pairs(previewed) == @new_pairs(change)
  if not (locked + stranded + unclear).is_empty() {
    expect previewed.json_at("can_apply") == "false" and applied.status() == 409
    expect listed_sounds(lee) == "a b c"
    return
  }

  expect previewed.json_at("can_apply") == "true"
  expect applied.json_at("counts") == previewed.json_at("counts")
  @apply(change)

  // A sound that has gone is put back, so that later steps can use it.
  left =
    Letter.all.filter(letter => change is not :merge(_, lost) | :remove(lost) or letter != lost)
  expect listed_sounds(lee) == written(left)
  restore_sounds(lee)
}

fn restore_sounds(lee: TestClient) {
  expect lee.post("/dialects/1/sounds", `{"sounds":["a","b","c"]}`).status() == 200
}

fn Model.try_correction(edit self, lee: TestClient, at: Size, spelling: Str, join: Bool) {
  word = copy @words[at]
  reply = if join {
    scenes.join(lee, word.id, spelling)
  } else {
    scenes.correct(lee, word.id, spelling)
  }

  var after = copy self
  if @words.find_where(other => other.spelling == spelling and other.id != word.id) is some(right) {
    if not join {
      expect reply.text_at("code") == "word_exists"
      return
    }

    after.join(at, right)
  } else {
    after.words[at].spelling = spelling
  }

  if @words.any(other => other.is_locked and not after.words.has(other)) {
    expect reply.text_at("code") == "locked"
    return
  }

  self = after
  expect [reply.int_at("id")] == @ids_where(other => other.spelling == spelling)
}

// So few steps never make more than 20 variants.
fn Model.join(edit self, misspelled: Size, right: Size) {
  gone = copy @words[misspelled]
  var variants = copy @words[right].variants
  for variant in gone.variants { variants.push_unique(variant) }
  @words[right].set_variants(variants)
  for edit recording in @recordings {
    if recording.word == misspelled {
      recording.word = right
      if @words[right].version < gone.version { @words[right].version = gone.version + 1 }
    }

    if recording.word > misspelled { recording.word -= 1 }
  }

  _ = @words.remove(misspelled)
}

type Said = List<Letter> where 1 <= it.size <= 3
type Variants = List<Said> where 1 <= it.size <= 3

// A number picks among the words, the variants, six spellings or the recordings that there are.
type Step =
  | change(Change)
  | add_variant(word: u8, variant: Said)
  | delete_variant(word: u8, variant: u8)
  | switch_lock(word: u8)
  | correct(word: u8, spelling: u8, join: Bool)
  | check(recording: u8, heard: u8)

fn Model.take_step(edit self, lee: TestClient, step: Step) {
  match step {
    :change(change) => @try_change(lee, change)
    :add_variant(pick, variant) => {
      at = Int(pick) % @words.size
      edit word = @words[at]
      status = scenes.add_variant(lee, word.id, written(variant)).status()
      expect status == if word.is_locked { 409 } else { 200 }
      if status == 200 and not word.variants.has(variant) {
        word.set_variants(word.variants + [copy variant])
      }
    }
    :delete_variant(pick, which) => {
      at = Int(pick) % @words.size
      edit word = @words[at]
      gone = copy word.variants[Int(which) % word.variants.size]
      status = scenes.delete_variant(lee, word.id, written(gone)).status()
      expect status == if word.is_locked or word.variants.size == 1 { 409 } else { 200 }
      if status != 200 { return }
      word.set_variants(word.variants.filter(variant => variant != gone))
      for edit recording in @recordings {
        if recording.word == at and recording.variant == gone {
          recording = Recording { word: at, variant: none, is_marked: true }
        }
      }
    }
    :switch_lock(pick) => {
      at = Int(pick) % @words.size
      edit word = @words[at]
      path = "/dialects/1/words/{word.id}/lock"
      expect (if word.is_locked { lee.delete(path) } else { lee.put(path, "") }).status() == 200
      word.is_locked = not word.is_locked
    }
    :correct(pick, spelling, join) => {
      @try_correction(lee, Int(pick) % @words.size, "w{spelling % 6}", join)
    }
    :check(pick, which) => {
      at = Int(pick) % @recordings.size
      word = @recordings[at].word
      heard = @words[word].variants[Int(which) % @words[word].variants.size]
      expect scenes.check(lee, at + 1, written(heard), @words[word].version).status() == 200
      @recordings[at] = Recording { word, variant: heard }
    }
  }
}

// Adds the words, with a recording of each variant.
fn set_up(lee: TestClient, words: [Variants]) -> Model {
  scenes.add_dialect(lee, "Boston", "a b c")
  var model = Model {}
  for at, given in words {
    entry = given.map(variant => written(variant)).join(",")
    expect scenes.post_word(lee, "w{at}", entry).status() == 201
    var variants = List<Variant>()
    for variant in given {
      if variants.has(variant) { continue }
      variants.push(variant)
      expect scenes.post_recording(lee, at + 1, written(variant)).status() == 201
      model.recordings.push(Recording { word: at, variant })
    }

    model.words.push(Word { id: at + 1, spelling: "w{at}", variants })
  }

  model
}

type Steps = List<Step> where it.size <= 8

test "the server agrees with a plain model" (words: [Variants; 4], steps: Steps, last: Change) {
  set_time_limit(120s)
  with_server(() => {
    lee = scenes.add_lead()
    var model = set_up(lee, words)
    for step in steps {
      model.take_step(lee, step)
      model.expect_listed(lee)
    }

    // A copy has all that's there, and a later change of the original leaves it alone.
    expect scenes.post_copy(lee).status() == 201
    var copied = copy model
    for edit word in copied.words { word.version = 1 }
    model.try_change(lee, last)
    model.expect_listed(lee)
    copied.expect_listed(lee, dialect: 2)
  })
}

// Linguists open every word, and send their checks only after others have been at work.
test "a late check counts just if its word's pronunciations haven't changed since it was seen" (
  words: [Variants; 2],
  drawn: Steps,
) {
  set_time_limit(120s)

  // Few drawn steps are joins.
  steps = each(drawn, drawn + [Step.correct(1, 0, true)])
  with_server(() => {
    lee = scenes.add_lead()
    var model = set_up(lee, words)
    seen = copy model
    shown = scenes.listed_versions(lee)

    // A correction changes no pronunciation, but may put a recording's word at another version.
    var outdated = Set<Int>()
    for step in steps {
      before = copy model
      model.take_step(lee, step)
      if step is :correct(_, _, _) { continue }
      for at, recording in model.recordings {
        if model.words[recording.word].variants != before.words[recording.word].variants {
          outdated.add(at)
        }
      }
    }

    for at, recording in seen.recordings {
      heard = recording.variant else panic("each recording begins with a variant")
      checked = scenes.check(lee, at + 1, written(heard), shown[recording.word])
      word = model.recordings[at].word
      if model.words[word].version == seen.words[recording.word].version {
        expect checked.status() == 200 and not outdated.has(at)
        model.recordings[at] = Recording { word, variant: heard }
      } else {
        expect refusal(checked) == "409 stale"
      }
    }

    model.expect_listed(lee)
  })
}

// Every merge makes a pair of two of these.
const one_sound_words: List<Variants> = [[[:a]], [[:b]], [[:c]]]

// A lead previews a change, and sends it only after others have been at work.
test "a fingerprint is stale just if what it stands for has changed, and lets one change through" (
  words: [Variants; 2],
  drawn: Change,
  steps: Steps,
) {
  set_time_limit(120s)

  // Most drawn changes make no pair and drop nothing, and few make no sense.
  change = each(drawn, Change.merge(:a, :b), Change.remove(:c), Change.merge(:a, :a))
  with_server(() => {
    lee = scenes.add_lead()
    var model = set_up(lee, one_sound_words + words)
    previewed = scenes.preview(lee, change.json())
    if change is :merge(kept, lost) and kept == lost {
      expect scenes.apply(lee, change.json(), fingerprint: "none").text_at("code") == "same_sound"
      return
    }

    (seen, reviewed) = (previewed.text_at("fingerprint"), model.reviewed(change))
    var latest = copy previewed, history: List<(Text, Reviewed)> = [(copy seen, copy reviewed)]
    for step in steps {
      model.take_step(lee, step)
      latest = scenes.preview(lee, change.json())
      (now, stands_for) = (latest.text_at("fingerprint"), model.reviewed(change))
      for (earlier, stood_for) in history { expect (now == earlier) == (stands_for == stood_for) }
      history.push((now, stands_for))
    }

    is_fresh = model.reviewed(change) == reviewed
    applied = scenes.apply(lee, change.json(), fingerprint: seen)
    if is_fresh and latest.json_at("can_apply") == "true" {
      expect applied.status() == 200 and model.new_pairs(change) == listed_pairs(previewed)
      model.apply(change)

      // No earlier fingerprint lets it through again, even once it makes sense again.
      restore_sounds(lee)
      for (earlier, _) in history {
        expect scenes.apply(lee, change.json(), fingerprint: earlier).text_at("code") == "stale"
      }
    } else {
      expect applied.status() == 409 and (applied.text_at("code") == "stale") == not is_fresh
    }

    model.expect_listed(lee)
  })
}
