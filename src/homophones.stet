// Finds the pairs of words that share no pronunciation before a change, and share one after it.
// A group of n words can make n² pairs, so they're found a page at a time.
import json { Json }

// One of a word's variants. `after` is none if the change drops it.
pub data Shift { before: Text, after: Text? }

// A fingerprint hashes this JSON, with that of the shifts. So renaming, adding or reordering a
// field of either would change fingerprints.
pub data Entry is Json { id: Int, spelling: Text, shifts: List<Shift> }

// `first` and `second` are positions among the entries, and `shared` is how both would be said.
pub data Pair { first: Size, second: Size, shared: Text }

// The ids of the two words in the last pair of a page.
pub data Cursor { first: Int, second: Int }

pub Cursor is Shown {
  fn text(self) -> Text { "{@first}-{@second}" }
}

pub Cursor is FromText {
  misfit = "must be the `next` of an earlier page"

  fn read(text: Str) -> Cursor? {
    (first, second) = text.cut('-')
    Cursor { first: try first.to_int(), second: try (try second).to_int() }
  }
}

// Whether two words share no pronunciation before the change, and share one after it.
pub spec fn is_new_pair(one: Entry, other: Entry) -> Bool {
  (every ours in one.shifts {
    every theirs in other.shifts { ours.before != theirs.before }
  })
    and any ours in one.shifts {
      any theirs in other.shifts { ours.after is not none and ours.after == theirs.after }
    }
}

spec fn Entry.will_have(self, pronunciation: Text) -> Bool {
  any shift in @shifts { shift.after == pronunciation }
}

// Whether the words at these positions are a new pair that follows the cursor.
pub spec fn is_due(entries: [Entry], cursor: Cursor?, first: Int, second: Int) -> Bool {
  0 <= first < second < entries.size
    and is_new_pair(entries[first], entries[second])
    and if cursor is some(last) {
      (entries[first].id, entries[second].id) > (last.first, last.second)
    }
}

pub spec fn lists(pairs: [Pair], first: Int, second: Int) -> Bool {
  any pair in pairs { pair.first == first and pair.second == second }
}

pub spec fn Pair.is_before(self, first: Int, second: Int) -> Bool {
  (@first, @second) < (first, second)
}

pub spec fn is_in_order(pairs: [Pair]) -> Bool {
  every later, pair in pairs {
    every earlier in 0..later { pairs[earlier].is_before(pair.first, pair.second) }
  }
}

spec fn ids_ascend(entries: [Entry]) -> Bool {
  every later, entry in entries {
    every earlier in 0..later { entries[earlier].id < entry.id }
  }
}

pub type PageSize = Int where 1 <= it <= 10_000

// `next` is none on the last page.
pub data Page { pairs: List<Pair>, next: Cursor? }

// `entries` are in the order of their ids.
pub fn page(entries: [Entry], cursor: Cursor?, size: PageSize) -> Page {
  claim is_in_order(result.pairs) and every pair in result.pairs {
    is_due(entries, cursor, pair.first, pair.second)
      and entries[pair.first].will_have(pair.shared)
      and entries[pair.second].will_have(pair.shared)
  }

  claim result.pairs.size <= size and (result.next is none or result.pairs.size == size)

  // Each pair that's due is on this page, or else is left for a later one. No other is.
  claim if ids_ascend(entries) {
    every first in 0..entries.size {
      every second in 0..entries.size {
        is_left = is_due(entries, cursor, first, second) and not lists(result.pairs, first, second)
        is_left == (result.next is not none and is_due(entries, result.next, first, second))
      }
    }
  }

  // One pair more than a page shows whether there's another page.
  var pairs = new_pairs(entries, cursor, size + 1)
  if pairs.size <= size { return Page { pairs, next: none } }
  pairs.truncate(size)
  last = pairs[size - 1]
  Page { next: Cursor { first: entries[last.first].id, second: entries[last.second].id }, pairs }
}

// Returns the first `limit` pairs that follow the cursor.
fn new_pairs(entries: [Entry], cursor: Cursor?, limit: Size) -> List<Pair> {
  claim result.size <= limit and is_in_order(result)
  claim every pair in result {
    is_due(entries, cursor, pair.first, pair.second)
      and entries[pair.first].will_have(pair.shared)
      and entries[pair.second].will_have(pair.shared)
  }

  // A pair is only left out if the list is full, and it comes after all that are there.
  claim every first in 0..entries.size {
    every second in 0..entries.size {
      if is_due(entries, cursor, first, second) and not lists(result, first, second) {
        result.size == limit and every pair in result { pair.is_before(first, second) }
      }
    }
  }

  arrivals = arrivals_of(entries)
  var pairs = List<Pair>()
  for first, entry in entries {
    // No pair that starts with an earlier word has been missed.
    invariant lists_all_before(pairs, entries, cursor, first)
    invariant every pair in pairs {
      pair.first < first and is_due(entries, cursor, pair.first, pair.second)
    }

    if cursor is some(last) and entry.id < last.first { continue }
    later = candidates(entries, arrivals, first)
    for done, second in later {
      invariant every pair in pairs {
        every at in done..later.size { pair.is_before(first, later[at]) }
      }

      invariant lists_all_before(pairs, entries, cursor, first)
      invariant every at in 0..done {
        if is_due(entries, cursor, first, later[at]) { lists(pairs, first, later[at]) }
      }

      other = entries[second]
      if cursor is some(last) and entry.id == last.first and other.id <= last.second { continue }
      if pairs.size >= limit { return pairs }
      if newly_shared(entry, other) is some(shared) { pairs.push(Pair { first, second, shared }) }
    }
  }

  pairs
}

spec fn lists_all_before(pairs: [Pair], entries: [Entry], cursor: Cursor?, end: Int) -> Bool {
  every first in 0..end {
    every second in 0..entries.size {
      if is_due(entries, cursor, first, second) { lists(pairs, first, second) }
    }
  }
}

fn Entry.had(self, pronunciation: Str) -> Bool {
  @shifts.any(shift => shift.before == pronunciation)
}

// Returns a pronunciation that the two would share, unless they already share one.
fn newly_shared(one: Entry, other: Entry) -> Text? {
  claim (result is not none) == is_new_pair(one, other)
  claim if result is some(shared) { one.will_have(shared) and other.will_have(shared) }

  if one.shifts.any(shift => other.had(shift.before)) { return none }
  for shift in one.shifts {
    if shift.after is some(after) and other.shifts.any(theirs => theirs.after == after) {
      return after
    }
  }

  none
}

// ## The words that are in a pair on any page

pub spec fn is_paired(entries: [Entry], entry: Entry) -> Bool {
  any other in entries { is_new_pair(entry, other) }
}

pub fn paired(entries: [Entry]) -> List<read Entry> {
  claim result == entries.filter(entry => is_paired(entries, entry))

  positions = paired_positions(entries)
  var found = List<read Entry>()
  for at, entry in entries {
    if positions.has(at) { found.push(entry) }
  }

  found
}

fn paired_positions(entries: [Entry]) -> Set<Size> {
  claim every at, entry in entries { result.has(at) == is_paired(entries, entry) }

  groups = by_new_pronunciation(entries)
  var positions = Set<Size>()
  for _, alike in groups {
    invariant every at, entry in entries {
      if positions.has(at) { is_paired(entries, entry) }
    }

    invariant every done: Text {
      if groups.get(done) is some(group) and not _rest.has(done) {
        every at in group {
          if has_stranger(entries, at, group) { positions.has(at) }
        }
      }
    }

    positions.extend(with_a_stranger(entries, alike, alike))
  }

  // Two words that would be a new pair are in one group, and are strangers there.
  prove every at, entry in entries {
    every there, other in entries {
      every shift in entry.shifts {
        if shift.after is some(after) and other.will_have(after) and is_new_pair(entry, other) {
          is_listed(groups, after, at) and is_listed(groups, after, there) and positions.has(at)
        }
      }
    }
  }

  positions
}

spec fn is_listed(groups: Map<Str, List<Size>>, after: Text, at: Size) -> Bool {
  groups.get(after) is some(group) and group.has(at)
}

// For each pronunciation, the positions of the words that would have it.
fn by_new_pronunciation(entries: [Entry]) -> Map<Str, List<Size>> {
  claim every after: Text {
    every at: Size {
      is_listed(result, after, at) == (at < entries.size and entries[at].will_have(after))
    }
  }

  var groups = Map<Str, List<Size>>()
  for at, entry in entries {
    for done, shift in entry.shifts {
      invariant every after: Text {
        every other: Size {
          is_listed(groups, after, other)
            == if other == at {
              any earlier in 0..done { entry.shifts[earlier].after == after }
            } else {
              other < at and entries[other].will_have(after)
            }
        }
      }

      groups.get_or_insert(shift.after else continue, []).push(at)
    }
  }

  groups
}

// Whether the word at `at` shares no pronunciation today with some one of the others.
spec fn has_stranger(entries: [Entry], at: Size, others: [Size]) -> Bool {
  any other in others {
    every theirs in entries[other].shifts { not entries[at].had(theirs.before) }
  }
}

// Returns the `seekers` that have a stranger among the `others`, without comparing every two. The
// first of the others will do for all but the seekers that share a pronunciation with it, and those
// go on together among the others that lack that one.
fn with_a_stranger(entries: [Entry], seekers: [Size], others: [Size]) -> List<Size> {
  proved require every at in seekers { at < entries.size }
  proved require every at in others { at < entries.size }

  claim terminates
  claim every at: Size {
    result.has(at) == (seekers.has(at) and has_stranger(entries, at, others))
  }

  decreases others.size

  first = entries[others.first() else return []]
  var strangers = copy seekers, found = List<Size>()
  for done, shift in first.shifts {
    invariant every at: Size {
      strangers.has(at)
        == (seekers.has(at)
          and every earlier in 0..done { not entries[at].had(first.shifts[earlier].before) })
    }

    invariant every at: Size {
      found.has(at)
        == (seekers.has(at) and not strangers.has(at) and has_stranger(entries, at, others))
    }

    sharing = strangers.filter(at => entries[at].had(shift.before))
    if sharing.is_empty() { continue }
    strangers.retain(at => not entries[at].had(shift.before))
    lacking = others[1..].filter(at => not entries[at].had(shift.before))

    // allow(deep-input): each level is for another of a seeker's variants, and a word has 20 at most.
    found.append(with_a_stranger(entries, sharing, lacking))
  }

  found + strangers
}

// ## The index that saves comparing every two words

// For each pronunciation that the change writes, the positions of the words that would have it, in
// ascending order. They're grouped by what they had before, so that thousands of words that already
// sound alike can be passed over at once.
type Arrivals = Map<Text, Origins>
type Origins = Map<Text, List<Size>>

spec fn is_index_of(arrivals: Arrivals, entries: [Entry]) -> Bool {
  ascends_below(arrivals, entries.size)
    and has_targets(arrivals, entries, entries.size)
    and has_words(arrivals, entries, entries.size)
}

spec fn ascends_below(arrivals: Arrivals, end: Int) -> Bool {
  every after: Text {
    if arrivals.get(after) is some(origins) {
      groups_ascend(origins) and every at: Size {
        if is_in_a_group(origins, at) { at < end }
      }
    }
  }
}

spec fn groups_ascend(origins: Origins) -> Bool {
  every before: Text {
    if origins.get(before) is some(positions) {
      every later, at in positions {
        every earlier in 0..later { positions[earlier] <= at }
      }
    }
  }
}

spec fn is_in_a_group(origins: Origins, at: Size) -> Bool {
  any before: Text { origins.get(before) is some(positions) and positions.has(at) }
}

// Whether it has each pronunciation that the change writes in the first `count` words.
spec fn has_targets(arrivals: Arrivals, entries: [Entry], count: Int) -> Bool {
  every at, entry in entries {
    if at < count {
      every shift in entry.shifts { has_target(arrivals, shift) }
    }
  }
}

spec fn has_target(arrivals: Arrivals, shift: Shift) -> Bool {
  if shift.after is some(after) and after != shift.before { arrivals.has(after) }
}

// Whether the first `count` words are listed under each of its pronunciations that they'd have.
spec fn has_words(arrivals: Arrivals, entries: [Entry], count: Int) -> Bool {
  every at, entry in entries {
    if at < count {
      every shift in entry.shifts { has_word(arrivals, shift, at) }
    }
  }
}

spec fn has_word(arrivals: Arrivals, shift: Shift, at: Int) -> Bool {
  if shift.after is some(after) and arrivals.get(after) is some(origins) {
    origins.get(shift.before) is some(positions) and has_position(positions, at)
  }
}

spec fn has_position(positions: [Size], at: Int) -> Bool {
  any position in positions { position == at }
}

fn arrivals_of(entries: [Entry]) -> Arrivals {
  claim is_index_of(result, entries)

  var arrivals = Arrivals()
  for at, entry in entries {
    invariant ascends_below(arrivals, 0) and has_targets(arrivals, entries, at)

    for done, shift in entry.shifts {
      invariant ascends_below(arrivals, 0) and has_targets(arrivals, entries, at)
      invariant every earlier in 0..done { has_target(arrivals, entry.shifts[earlier]) }

      if shift.after is some(after) and after != shift.before { arrivals[after] = Map() }
    }
  }

  for at, entry in entries {
    invariant ascends_below(arrivals, at) and has_targets(arrivals, entries, entries.size)
    invariant has_words(arrivals, entries, at)

    for done, shift in entry.shifts {
      invariant ascends_below(arrivals, at + 1) and has_targets(arrivals, entries, entries.size)
      invariant has_words(arrivals, entries, at)
      invariant every earlier in 0..done { has_word(arrivals, entry.shifts[earlier], at) }

      edit origins = arrivals.get(shift.after else continue) else continue
      origins.get_or_insert(shift.before, []).push(at)
    }
  }

  arrivals
}

// Returns the later words that may come to sound like the one at `first`, in order.
fn candidates(entries: [Entry], arrivals: Arrivals, first: Size) -> List<Size> {
  proved require is_index_of(arrivals, entries)

  claim every second in result { first < second < entries.size }
  claim every later, second in result {
    every earlier in 0..later { result[earlier] < second }
  }

  claim every second in first + 1..entries.size {
    if is_new_pair(entries[first], entries[second]) { has_position(result, second) }
  }

  entry = entries[first]
  var found = List<Size>()
  for done, shift in entry.shifts {
    invariant every second in found { first < second < entries.size }
    invariant every second in first + 1..entries.size {
      every earlier in 0..done {
        if meets(entry, entry.shifts[earlier], entries[second]) { has_position(found, second) }
      }
    }

    origins = arrivals.get(shift.after else continue) else continue
    add_strangers(edit found, origins, entry, first)
  }

  spec unsorted = found
  found.sort()
  found.dedup()
  prove every second in unsorted { found.has(second) }
  found
}

// Whether `ours` becomes what one of the other word's variants does, which `entry` didn't have.
spec fn meets(entry: Entry, ours: Shift, other: Entry) -> Bool {
  any theirs in other.shifts {
    ours.after is not none and ours.after == theirs.after and not entry.had(theirs.before)
  }
}

// Adds the words after `first`, in the groups whose old pronunciation `entry` didn't have.
fn add_strangers(edit found: List<Size>, origins: Origins, entry: Entry, first: Size) {
  proved require groups_ascend(origins)

  claim every second in found {
    (old found).has(second) or (second > first and is_in_a_group(origins, second))
  }

  claim every second in old found { has_position(found, second) }
  claim every before: Text { has_strangers(found, origins, entry, first, before) }

  for before, positions in origins {
    invariant every done: Text {
      _rest.has(done) or has_strangers(found, origins, entry, first, done)
    }

    if entry.had(before) { continue }
    found.extend(positions[positions.partition_point(at => at <= first)..])
  }
}

spec fn has_strangers(
  found: [Size],
  origins: Origins,
  entry: Entry,
  first: Size,
  before: Text,
) -> Bool {
  if origins.get(before) is some(positions) and not entry.had(before) {
    every second in positions {
      if second > first { has_position(found, second) }
    }
  }
}
