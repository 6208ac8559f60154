// Replacing stretches of sounds with others, which can drop, insert or fuse sounds.
import json { Json }
import ./phones { Phone, Pronunciation, Stress, Symbol, max_phones }
import ./splits { Neighbor, Stresses }

pub type Source = List<Symbol> where 1 <= it.size <= 4
pub type Target = List<Symbol> where it.size <= 4

// `stress` is a condition on the stretch's strongest stress, which goes to `into[stress_at]`.
pub data Rule {
  from: Source,
  into: Target,
  stress: Stresses? = none,
  left: Neighbor = Neighbor {},
  right: Neighbor = Neighbor {},
  stress_at: Int? = none,
}

pub type Rules = List<Rule> where 1 <= it.size <= 100

pub data Replacement is Json { rules: Rules }

// Why a pronunciation can't be rewritten without a guess.
pub type Reason = overlap | stress | too_long
pub Reason is Json

// What's `settled` may have no sounds left.
pub type Verdict = settled(Pronunciation) | unclear(Reason)

pub fn Replacement.outputs(self) -> List<Symbol> { @rules.flat_map(rule => copy rule.into) }

// The sounds that its rules look for, in a stretch or on either side.
pub fn Replacement.sought(self) -> List<Symbol> {
  @rules.flat_map(rule => rule.from + rule.left.symbols() + rule.right.symbols())
}

// Returns the position of the first rule whose `stress_at` is outside its `into`.
pub fn Replacement.misplaced_stress(self) -> Int? {
  @rules.find_where(rule => rule.stress_at is not none and rule.stress_position() is none)
}

fn stress_of(stretch: [Phone]) -> Stress {
  var found = Stress.unstressed
  for phone in stretch {
    if phone.stress is :primary or found is :unstressed { found = phone.stress }
  }

  found
}

// Whether it fits the stretch that starts at `at`.
fn Rule.fits(self, sequence: [Phone], at: Size) -> Bool {
  require at < sequence.size

  if not sequence[at].symbol.matches(@from[0]) { return false }  // This rules out most places.
  end = at + @from.size
  if end > sequence.size { return false }
  for offset in 1..@from.size {
    if sequence[at + offset].symbol != @from[offset] { return false }
  }

  splits.allows_stress(@stress, stress_of(sequence[at..end]))
    and @left.fits(sequence, at - 1)
    and @right.fits(sequence, end)
}

// The position in `into` that takes the stretch's stress, if there's one.
fn Rule.stress_position(self) -> Int? {
  at = @stress_at else 0
  if 0 <= at < @into.size { at } else { none }
}

fn Rule.result_with(self, stress: Stress) -> List<Phone> {
  List.filled_by(@into.size, at => {
    Phone { symbol: @into[at], stress: if @stress_position() == at { stress } else { :unstressed } }
  })
}

// Whether two rules that fit at one place take the same stretch, and give it the same result.
fn Rule.agrees_with(self, other: Rule, stress: Stress) -> Bool {
  @from.size == other.from.size
    and @into == other.into
    and (stress is :unstressed or @stress_position() == other.stress_position())
}

fn Rule.loses_stress(self, stretch: [Phone]) -> Bool {
  room = if @stress_position() is none { 0 } else { 1 }
  stretch.count(phone => phone.stress is not :unstressed) > room
}

pub fn Replacement.rewrite(self, before: Pronunciation) -> Verdict {
  sequence = before.phones
  var after = List<Phone>(), replaced_to = 0, loses_stress = false
  for at, phone in sequence {
    first = @rules.find_where(rule => rule.fits(sequence, at)) else {
      if at >= replaced_to { after.push(phone) }
      continue
    }

    if at < replaced_to { return :unclear(:overlap) }
    rule = @rules[first]
    replaced_to = at + rule.from.size
    stretch = sequence[at..replaced_to]
    stress = stress_of(stretch)
    if @rules[first + 1..].any(
      other => other.fits(sequence, at) and not rule.agrees_with(other, stress)
    ) {
      return :unclear(:overlap)
    }

    if rule.loses_stress(stretch) { loses_stress = true }
    after.append(rule.result_with(stress))
  }

  if loses_stress { return :unclear(:stress) }
  if after.size > max_phones {
    :unclear(:too_long)
  } else {
    :settled(Pronunciation { phones: after })
  }
}

// Returns, for each rule, whether it fits anywhere in a word. It's quicker to try every rule at one
// place than one rule at every place.
pub fn Replacement.rules_fitting(self, variants: [Pronunciation]) -> List<Bool> {
  var found = List.filled(@rules.size, false)
  for variant in variants {
    for at in 0..variant.phones.size {
      for index, rule in @rules {
        if rule.fits(variant.phones, at) { found[index] = true }
      }
    }
  }

  found
}
