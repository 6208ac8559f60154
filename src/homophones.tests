// Each word is a list of its variants, and "a>b" is one that goes from a to b.
fn entries_of(words: [Str]) -> List<Entry> {
  List.filled_by(words.size, at => {
    shifts = words[at].words().map(variant => {
      (before, after) = variant.cut('>')
      Shift { before, after: after else before }
    })

    Entry { id: at + 1, spelling: "word", shifts }
  })
}

fn positions(pairs: [Pair]) -> List<(Int, Int)> {
  pairs.map(pair => (Int(pair.first), Int(pair.second)))
}

test "words that already sound alike aren't a new pair" {
  words = entries_of(["cot", "caught>cot", "court>cot", "kat", "kot>cot kat"])
  expect positions(new_pairs(words, none, 99)) == [(0, 1), (0, 2), (0, 4), (1, 2), (1, 4), (2, 4)]
  expect new_pairs(entries_of(["a>b", "a>b"]), none, 99).is_empty()
  expect new_pairs(entries_of(["a>b c", "b c"]), none, 99).is_empty()
}

test "a pair that would share two pronunciations is listed once" {
  expect new_pairs(entries_of(["a>b c>d", "d b"]), none, 99)
    == [Pair { first: 0, second: 1, shared: "b" }]
}

test "thousands of words that already sound alike take no time" {
  words = entries_of(List.filled(20_000, "a>b"[..]) + ["b"[..]])
  expect new_pairs(words, none, 30_000).size == 20_000
}

test "the words in a pair are found without going through a hundred million pairs" {
  crowd = entries_of(List.filled(10_000, "a>b"[..]) + List.filled(10_000, "b"[..]) + ["c"[..]])
  expect paired(crowd).size == 20_000

  // These already share "x", so each is in a pair with just one of the last two.
  written = List.filled_by(20_000, n => "own{n} x {if n % 2 == 0 { "a>b" } else { "b" }}")
  alike = written.map(word => word[..])
  expect paired(entries_of(alike)).is_empty()
  expect paired(entries_of(alike + ["a>b"[..], "b"[..]])).size == 20_002
}

type Small = Int where 0 <= it <= 5

test "the pages have just the pairs that comparing every two words finds" (
  words: List<List<Small>>,
  becomes: [Small?; 6],
  page_size: Small,
) {
  entries = List.filled_by(words.size, at => {
    shifts = words[at].first_items(3)
      .map(n => Shift { before: "{n}", after: becomes[n].map(to => "{to}") })
    Entry { id: 2 * at + 1, spelling: "word", shifts }
  })

  var expected = List<(Int, Int)>()
  for first, one in words {
    for second, other in words {
      (ours, theirs) = (one.first_items(3), other.first_items(3))
      was_alike = ours.any(n => theirs.has(n))
      is_alike = ours.any(n => becomes[n] is not none and theirs.any(m => becomes[m] == becomes[n]))
      if first < second and is_alike and not was_alike { expected.push((first, second)) }
    }
  }

  var found = List<Pair>()
  var cursor: Cursor? = none
  loop {
    Page { pairs, next } = page(entries, cursor, page_size + 1)
    expect pairs.size <= page_size + 1 and (cursor is none or not pairs.is_empty())
    found.extend(pairs)
    cursor = Cursor.read("{next else break}")
  }

  expect positions(found) == expected
  in_a_pair = entries.filter(entry => expected.any(((first, second)) => {
    entries[first] == entry or entries[second] == entry
  }))

  expect paired(entries).map(entry => entry.id) == in_a_pair.map(entry => entry.id)
}
