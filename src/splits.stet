// Splitting one sound into several, according to its neighbors and its stress.
import json { Json }
import ./conditions { Neighbor, Stresses }
import ./phones { Phone, Pronunciation, Stress, Symbol }

pub data Rule {
  into: Symbol,
  stress: Stresses? = none,
  left: Neighbor = Neighbor {},
  right: Neighbor = Neighbor {},
}

pub type Rules = List<Rule> where 1 <= it.size <= 100

// Where no rule fits, `sound` becomes `otherwise`, or stays as it is if that's left out.
pub data Split is Json { sound: Symbol, rules: Rules, otherwise: Symbol? = none }

// What a rule means, for the claims. `left` and `right` are none at the edge of the word.
pub spec fn Rule.covers(self, left: Phone?, stress: Stress, right: Phone?) -> Bool {
  (if @stress is some(listed) { listed.has(stress) })
    and @left.describes(left)
    and @right.describes(right)
}

fn Rule.fits(self, sequence: [Phone], at: Size) -> Bool {
  require at < sequence.size

  claim result == @covers(
    left: sequence[..at].last(),
    stress: sequence[at].stress,
    right: sequence[at + 1..].first(),
  )

  conditions.allows_stress(@stress, sequence[at].stress)
    and @left.fits(sequence, at - 1)
    and @right.fits(sequence, at + 1)
}

fn Split.symbol_at(self, sequence: [Phone], at: Size) -> Symbol {
  require at < sequence.size

  if sequence[at].symbol != @sound { return sequence[at].symbol }
  rule = @rules.first_where(rule => rule.fits(sequence, at)) else return @fallback()
  rule.into
}

fn Split.fallback(self) -> Symbol { @otherwise else @sound }

pub fn Split.rewrite(self, before: Pronunciation) -> Pronunciation {
  claim result.phones.size == before.phones.size
  claim every at, phone in before.phones { result.phones[at].stress == phone.stress }
  claim every at, phone in before.phones {
    if phone.symbol != @sound { result.phones[at].symbol == phone.symbol }
  }

  // Each place is decided by the original sequence, and by any rule that fits, wherever it's
  // listed.
  claim every at, phone in before.phones {
    if phone.symbol == @sound and @rules_agree() {
      every rule in @rules {
        if rule.fits(before.phones, at) { result.phones[at].symbol == rule.into }
      }
    }
  }

  claim every at, phone in before.phones {
    if phone.symbol == @sound and every rule in @rules { not rule.fits(before.phones, at) } {
      result.phones[at].symbol == (@otherwise else @sound)
    }
  }

  sequence = before.phones
  Pronunciation {
    phones: List.filled_by(sequence.size, at => {
      Phone { symbol: @symbol_at(sequence, at), stress: sequence[at].stress }
    }),
  }
}

pub fn Split.outputs(self) -> List<Symbol> { @rules.map(rule => rule.into) + [@fallback()] }

// The sounds that its rules look for on either side.
pub fn Split.neighbors(self) -> List<Symbol> {
  @rules.flat_map(rule => rule.left.symbols() + rule.right.symbols())
}

// Whether some place, in some word, would get different sounds from the two rules.
spec fn Rule.disagrees_with(self, other: Rule) -> Bool {
  @into != other.into and any left: Phone? {
    any stress: Stress {
      any right: Phone? {
        @covers(left, stress, right) and other.covers(left, stress, right)
      }
    }
  }
}

pub spec fn Split.rules_agree(self) -> Bool {
  every second in 0..@rules.size {
    every first in 0..second { not @rules[first].disagrees_with(@rules[second]) }
  }
}

// Returns the positions of two rules that could both fit one place, and give it different sounds.
pub fn Split.conflict(self) -> (Int, Int)? {
  claim (result is none) == @rules_agree()

  for second in 0..@rules.size {
    for first in 0..second {
      if @rules[first].conflicts_with(@rules[second]) { return (first, second) }
    }
  }

  none
}

fn Rule.conflicts_with(self, other: Rule) -> Bool {
  claim result == @disagrees_with(other)

  @into != other.into
    and conditions.stresses_overlap(@stress, other.stress)
    and @left.overlaps(other.left)
    and @right.overlaps(other.right)
}

// Listing a split's rules in another order changes no pronunciation.
pub proof fn order_of_rules_is_ignored(one: Split, other: Split, before: Pronunciation) {
  require one.sound == other.sound, one.otherwise == other.otherwise
  require is_permutation(one.rules, other.rules), one.rules_agree()

  claim one.rewrite(before) == other.rewrite(before)
}

// Rules that look only to the left give the start of a word the same sounds, however it goes on.
pub proof fn left_is_what_comes_before(split: Split, start: Pronunciation, word: Pronunciation) {
  require split.rules_agree(), start.phones.is_prefix_of(word.phones)
  require every rule in split.rules { rule.right.sounds is none and rule.right.stress is none }

  claim split.rewrite(start).phones.is_prefix_of(split.rewrite(word).phones)
}
