// Finds the pairs of words that share no pronunciation before a change, and share one after it.
// A group of n words can make n² pairs, so they're found a page at a time.

// One of a word's variants. `after` is none if the change drops it.
pub data Shift { before: Text, after: Text? }

pub data Entry { id: Int, spelling: Text, shifts: List<Shift> }

// `first` and `second` are positions among the entries, and `shared` is how both would be said.
pub data Pair { first: Size, second: Size, shared: Text }

// The ids of the two words in the last pair of a page.
pub data Cursor { first: Int, second: Int }

pub Cursor is Shown {
  fn text(self) -> Text { "{@first}-{@second}" }
}

pub Cursor is FromText {
  misfit = "must be the `next` of an earlier page"

  fn read(text: Str) -> Cursor? {
    (first, second) = text.cut('-')
    Cursor { first: try first.to_int(), second: try (try second).to_int() }
  }
}

// For each pronunciation that the change writes, the positions of the words that would have it, in
// ascending order. They're grouped by what they had before, so that thousands of words that already
// sound alike can be passed over at once.
type Arrivals = Map<Text, Map<Text, List<Size>>>

fn arrivals_of(entries: [Entry]) -> Arrivals {
  var arrivals = Arrivals()
  for entry in entries {
    for shift in entry.shifts {
      if shift.after is some(after) and after != shift.before { arrivals[after] = Map() }
    }
  }

  for at, entry in entries {
    for shift in entry.shifts {
      edit origins = arrivals.get(shift.after else continue) else continue
      origins.get_or_insert(shift.before, []).push(at)
    }
  }

  arrivals
}

fn Entry.had(self, pronunciation: Str) -> Bool {
  @shifts.any(shift => shift.before == pronunciation)
}

// Returns a pronunciation that the two would share, unless they already share one.
fn newly_shared(one: Entry, other: Entry) -> Text? {
  if one.shifts.any(shift => other.had(shift.before)) { return none }
  for shift in one.shifts {
    if shift.after is some(after) and other.shifts.any(theirs => theirs.after == after) {
      return after
    }
  }

  none
}

// Returns the later words that may come to sound like the one at `first`, in order.
fn candidates(entries: [Entry], arrivals: Arrivals, first: Size) -> List<Size> {
  entry = entries[first]
  var found = List<Size>()
  for shift in entry.shifts {
    origins = arrivals.get(shift.after else continue) else continue
    for before, positions in origins {
      if entry.had(before) { continue }
      found.extend(positions[positions.partition_point(at => at <= first)..])
    }
  }

  found.sort()
  found.dedup()
  found
}

spec fn come_to_share(one: Entry, other: Entry, shared: Text) -> Bool {
  (any shift in one.shifts { shift.after == shared })
    and (any shift in other.shifts { shift.after == shared })
    and every ours in one.shifts {
      every theirs in other.shifts { ours.before != theirs.before }
    }
}

// Returns the first `limit` pairs that follow the cursor. `entries` are in the order of their ids.
pub fn new_pairs(entries: [Entry], cursor: Cursor?, limit: Size) -> List<Pair> {
  claim every pair in result {
    pair.first < entries.size
      and pair.second < entries.size
      and come_to_share(entries[pair.first], entries[pair.second], pair.shared)
  }

  arrivals = arrivals_of(entries)
  var pairs = List<Pair>()
  for first, entry in entries {
    if cursor is some(last) and entry.id < last.first { continue }
    for second in candidates(entries, arrivals, first) {
      other = entries[second]
      if cursor is some(last) and entry.id == last.first and other.id <= last.second { continue }
      if pairs.size >= limit { return pairs }
      if newly_shared(entry, other) is some(shared) { pairs.push(Pair { first, second, shared }) }
    }
  }

  pairs
}
