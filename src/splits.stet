// Splitting one sound into several, according to its neighbors and its stress.
import json { Json }
import ./phones { Phone, Pronunciation, Stress, Symbol }

// What stands next to a sound: another, or the start or the end of the word.
pub type Beside = edge | sound(Symbol)

pub Beside is Shown {
  fn text(self) -> Text {
    match self {
      :edge => phones.edge_mark
      :sound(symbol) => "{symbol}"
    }
  }
}

pub Beside is FromText {
  misfit = "must be a symbol, or # for the edge of the word"

  fn read(text: Str) -> Beside? {
    if text == phones.edge_mark { :edge } else { :sound(try Symbol.read(text)) }
  }
}

// A condition is met by anything that it lists, or by anything at all if it's left out.
pub type Stresses = List<Stress> where 1 <= it.size <= 3
pub type Besides = List<Beside> where 1 <= it.size <= 1000

pub data Neighbor { sounds: Besides? = none, stress: Stresses? = none }

pub data Rule {
  into: Symbol,
  stress: Stresses? = none,
  left: Neighbor = Neighbor {},
  right: Neighbor = Neighbor {},
}

pub type Rules = List<Rule> where 1 <= it.size <= 100

// Where no rule fits, `sound` becomes `otherwise`, or stays as it is if that's left out.
pub data Split is Json { sound: Symbol, rules: Rules, otherwise: Symbol? = none }

// What a rule means, for the claims. `left` and `right` are none at the edge of the word.
pub spec fn Rule.covers(self, left: Phone?, stress: Stress, right: Phone?) -> Bool {
  (if @stress is some(listed) { listed.has(stress) })
    and @left.describes(left)
    and @right.describes(right)
}

pub spec fn Neighbor.describes(self, neighbor: Phone?) -> Bool {
  match neighbor {
    none => if @sounds is some(listed) { listed.has(:edge) } else { @stress is none }
    some(phone) => (if @sounds is some(listed) { listed.has(:sound(phone.symbol)) })
      and (if @stress is some(listed) { listed.has(phone.stress) })
  }
}

pub fn allows_stress(wanted: Stresses?, stress: Stress) -> Bool {
  listed = wanted else return true
  listed.has(stress)
}

// The edge has no stress, so a condition on stress alone leaves it out.
fn Neighbor.allows_edge(self) -> Bool {
  listed = @sounds else return @stress is none
  listed.has(:edge)
}

fn Neighbor.allows_symbol(self, symbol: Symbol) -> Bool {
  listed = @sounds else return true
  listed.any(beside => beside is :sound(named) and named.matches(symbol))
}

pub fn Neighbor.fits(self, sequence: [Phone], at: Int) -> Bool {
  phone = sequence.get(at) else return @allows_edge()
  @allows_symbol(phone.symbol) and allows_stress(@stress, phone.stress)
}

fn Rule.fits(self, sequence: [Phone], at: Size) -> Bool {
  require at < sequence.size

  claim result == @covers(
    left: sequence[..at].last(),
    stress: sequence[at].stress,
    right: sequence[at + 1..].first(),
  )

  allows_stress(@stress, sequence[at].stress)
    and @left.fits(sequence, at - 1)
    and @right.fits(sequence, at + 1)
}

fn Split.symbol_at(self, sequence: [Phone], at: Size) -> Symbol {
  require at < sequence.size

  if sequence[at].symbol != @sound { return sequence[at].symbol }
  rule = @rules.first_where(rule => rule.fits(sequence, at)) else return @fallback()
  rule.into
}

fn Split.fallback(self) -> Symbol { @otherwise else @sound }

pub fn Split.rewrite(self, before: Pronunciation) -> Pronunciation {
  claim result.phones.size == before.phones.size
  claim every at, phone in before.phones { result.phones[at].stress == phone.stress }
  claim every at, phone in before.phones {
    if phone.symbol != @sound { result.phones[at].symbol == phone.symbol }
  }

  // Each place is decided by the original sequence, and by any rule that fits, wherever it's
  // listed.
  claim every at, phone in before.phones {
    if phone.symbol == @sound and @rules_agree() {
      every rule in @rules {
        if rule.fits(before.phones, at) { result.phones[at].symbol == rule.into }
      }
    }
  }

  claim every at, phone in before.phones {
    if phone.symbol == @sound and every rule in @rules { not rule.fits(before.phones, at) } {
      result.phones[at].symbol == (@otherwise else @sound)
    }
  }

  sequence = before.phones
  Pronunciation {
    phones: List.filled_by(sequence.size, at => {
      Phone { symbol: @symbol_at(sequence, at), stress: sequence[at].stress }
    }),
  }
}

pub fn Split.outputs(self) -> List<Symbol> { @rules.map(rule => rule.into) + [@fallback()] }

// The sounds that its rules look for on either side.
pub fn Split.neighbors(self) -> List<Symbol> {
  @rules.flat_map(rule => rule.left.symbols() + rule.right.symbols())
}

pub fn Neighbor.symbols(self) -> List<Symbol> {
  listed = @sounds else return []
  listed.filter_map(beside => if beside is :sound(symbol) { symbol } else { none })
}

pub spec fn Neighbor.is_within(self, inventory: [Symbol]) -> Bool {
  listed = @sounds else return true
  every beside in listed {
    if beside is :sound(symbol) { inventory.has(symbol) }
  }
}

// Whether some place, in some word, would get different sounds from the two rules.
spec fn Rule.disagrees_with(self, other: Rule) -> Bool {
  @into != other.into and any left: Phone? {
    any stress: Stress {
      any right: Phone? {
        @covers(left, stress, right) and other.covers(left, stress, right)
      }
    }
  }
}

pub spec fn Split.rules_agree(self) -> Bool {
  every second in 0..@rules.size {
    every first in 0..second { not @rules[first].disagrees_with(@rules[second]) }
  }
}

// Returns the positions of two rules that could both fit one place, and give it different sounds.
pub fn Split.conflict(self) -> (Int, Int)? {
  claim (result is none) == @rules_agree()

  for second in 0..@rules.size {
    for first in 0..second {
      if @rules[first].conflicts_with(@rules[second]) { return (first, second) }
    }
  }

  none
}

fn Rule.conflicts_with(self, other: Rule) -> Bool {
  claim result == @disagrees_with(other)

  @into != other.into
    and stresses_overlap(@stress, other.stress)
    and @left.overlaps(other.left)
    and @right.overlaps(other.right)
}

fn stresses_overlap(one: Stresses?, other: Stresses?) -> Bool {
  Stress.all.any(stress => allows_stress(one, stress) and allows_stress(other, stress))
}

fn Neighbor.overlaps(self, other: Neighbor) -> Bool {
  claim result == any neighbor: Phone? { @describes(neighbor) and other.describes(neighbor) }

  // These name the neighbors that the proof has to try: the edge, and each sound with each stress.
  prove @describes(none) == @allows_edge() and other.describes(none) == other.allows_edge()
  prove every symbol: Symbol {
    every stress in Stress.all {
      phone = Phone { symbol, stress }
      @describes(phone) == (@allows_symbol(symbol) and allows_stress(@stress, stress))
        and other.describes(phone)
          == (other.allows_symbol(symbol) and allows_stress(other.stress, stress))
    }
  }

  (@allows_edge() and other.allows_edge())
    or (@shares_symbol(other) and stresses_overlap(@stress, other.stress))
}

fn Neighbor.shares_symbol(self, other: Neighbor) -> Bool {
  if @sounds is some(listed) {
    return listed.any(beside => beside is :sound(symbol) and other.allows_symbol(symbol))
  }

  others = other.sounds else return true
  others.any(beside => beside is :sound(_))
}

// Listing a split's rules in another order changes no pronunciation.
pub proof fn order_of_rules_is_ignored(one: Split, other: Split, before: Pronunciation) {
  require one.sound == other.sound, one.otherwise == other.otherwise
  require is_permutation(one.rules, other.rules), one.rules_agree()

  claim one.rewrite(before) == other.rewrite(before)
}

// Rules that look only to the left give the start of a word the same sounds, however it goes on.
pub proof fn left_is_what_comes_before(split: Split, start: Pronunciation, word: Pronunciation) {
  require split.rules_agree(), start.phones.is_prefix_of(word.phones)
  require every rule in split.rules { rule.right.sounds is none and rule.right.stress is none }

  claim split.rewrite(start).phones.is_prefix_of(split.rewrite(word).phones)
}
