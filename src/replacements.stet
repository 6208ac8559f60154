// Replacing stretches of sounds with others, which can drop, insert or fuse sounds.
import json { Json }
import ./conditions { Neighbor, Stresses }
import ./phones { Phone, Pronunciation, Stress, Symbol, max_phones }

pub type Source = List<Symbol> where 1 <= it.size <= 4
pub type Target = List<Symbol> where it.size <= 4

// `stress` is a condition on the stretch's strongest stress, which goes to `into[stress_at]`.
pub data Rule {
  from: Source,
  into: Target,
  stress: Stresses? = none,
  left: Neighbor = Neighbor {},
  right: Neighbor = Neighbor {},
  stress_at: Int? = none,
}

pub type Rules = List<Rule> where 1 <= it.size <= 100

pub data Replacement is Json { rules: Rules }

// Why a pronunciation can't be rewritten without a guess.
pub type Reason = overlap | stress | too_long
pub Reason is Json

// What's `settled` may have no sounds left.
pub type Verdict = settled(Pronunciation) | unclear(Reason)

pub fn Replacement.outputs(self) -> List<Symbol> { @rules.flat_map(rule => copy rule.into) }

// The sounds that its rules look for, in a stretch or on either side.
pub fn Replacement.sought(self) -> List<Symbol> {
  @rules.flat_map(rule => rule.from + rule.left.symbols() + rule.right.symbols())
}

// Returns the position of the first rule whose `stress_at` is outside its `into`.
pub fn Replacement.misplaced_stress(self) -> Int? {
  @rules.find_where(rule => rule.stress_at is not none and rule.stress_position() is none)
}

// ## What a replace means, for the claims

spec fn strongest(stretch: [Phone]) -> Stress {
  if any phone in stretch { phone.stress is :primary } { return :primary }
  if any phone in stretch { phone.stress is :secondary } { :secondary } else { :unstressed }
}

spec fn marks_of(sequence: [Phone]) -> [Stress] {
  sequence.filter(phone => phone.stress is not :unstressed).map(phone => phone.stress)
}

// Whether the rule fits the stretch that starts at `at`.
spec fn Rule.covers(self, sequence: [Phone], at: Int) -> Bool {
  end = at + @from.size
  0 <= at
    and end <= sequence.size
    and (every offset, symbol in @from { sequence[at + offset].symbol == symbol })
    and (if @stress is some(listed) { listed.has(strongest(sequence[at..end])) })
    and @left.describes(sequence[..at].last())
    and @right.describes(sequence[end..].first())
}

spec fn Rule.stretch(self, sequence: [Phone], at: Int) -> [Phone] {
  if 0 <= at and at + @from.size <= sequence.size { sequence[at..at + @from.size] } else { [] }
}

spec fn Rule.written(self, stress: Stress) -> [Phone] {
  claim result.size == @into.size
  claim every at, phone in result {
    phone.symbol == @into[at]
      and phone.stress == if at == (@stress_at else 0) { stress } else { :unstressed }
  }

  range_list(0, @into.size).map(at => {
    Phone {
      symbol: @into[at],
      stress: if at == (@stress_at else 0) { stress } else { :unstressed },
    }
  })
}

spec fn Rule.result_at(self, sequence: [Phone], at: Int) -> [Phone] {
  @written(strongest(@stretch(sequence, at)))
}

// Whether a stretch that fits, and starts before `end`, has the sound at `at`.
spec fn Replacement.reaches(self, sequence: [Phone], end: Int, at: Int) -> Bool {
  any start in 0..end {
    any rule in @rules {
      rule.covers(sequence, start) and start <= at < start + rule.from.size
    }
  }
}

// Whether a stretch that starts at `at` shares a sound with an earlier one, or differs from another
// that starts there.
spec fn Replacement.overlaps_at(self, sequence: [Phone], at: Int) -> Bool {
  any rule in @rules {
    rule.covers(sequence, at)
      and (@reaches(sequence, at, at) or any other in @rules {
        other.covers(sequence, at)
          and (other.from.size != rule.from.size
            or other.result_at(sequence, at) != rule.result_at(sequence, at))
      })
  }
}

// A `stress_at` that's outside `into` is refused, but would also leave a mark with nowhere to go.
spec fn Rule.has_no_room_for(self, stretch: [Phone]) -> Bool {
  stressed = marks_of(stretch).size
  stressed >= 2 or (stressed == 1 and not (0 <= (@stress_at else 0) < @into.size))
}

spec fn Replacement.loses_stress_at(self, sequence: [Phone], at: Int) -> Bool {
  any rule in @rules {
    rule.covers(sequence, at) and rule.has_no_room_for(rule.stretch(sequence, at))
  }
}

// What takes the place of the sound at `at`. A stretch's result is counted at its first sound.
spec fn Replacement.piece(self, sequence: [Phone], at: Int) -> [Phone] {
  if @rules.first_where(rule => rule.covers(sequence, at)) is some(rule) {
    return rule.result_at(sequence, at)
  }

  if sequence.get(at) is some(phone) and not @reaches(sequence, at, at) { [phone] } else { [] }
}

// What takes the place of the sounds before `end`.
spec fn Replacement.replaced(self, sequence: [Phone], end: Int) -> [Phone] {
  if end <= 0 { [] } else { @replaced(sequence, end - 1) + @piece(sequence, end - 1) }
}

spec fn Replacement.has_overlap(self, sequence: [Phone]) -> Bool {
  any at in 0..sequence.size { @overlaps_at(sequence, at) }
}

spec fn Replacement.reason(self, sequence: [Phone]) -> Reason? {
  if @has_overlap(sequence) { return :overlap }
  if any at in 0..sequence.size { @loses_stress_at(sequence, at) } { return :stress }
  if @replaced(sequence, sequence.size).size > 100 { :too_long } else { none }
}

// ## Working it out

fn stress_of(stretch: [Phone]) -> Stress {
  claim result == strongest(stretch)

  var found = Stress.unstressed
  for phone in stretch {
    if phone.stress is :primary or found is :unstressed { found = phone.stress }
  }

  found
}

fn Rule.fits(self, sequence: [Phone], at: Size) -> Bool {
  require at < sequence.size

  claim result == @covers(sequence, at)

  if not sequence[at].symbol.matches(@from[0]) { return false }  // This rules out most places.
  end = at + @from.size
  if end > sequence.size { return false }
  for offset in 1..@from.size {
    if sequence[at + offset].symbol != @from[offset] { return false }
  }

  conditions.allows_stress(@stress, stress_of(sequence[at..end]))
    and @left.fits(sequence, at - 1)
    and @right.fits(sequence, end)
}

// The position in `into` that takes the stretch's stress, if there's one.
fn Rule.stress_position(self) -> Int? {
  at = @stress_at else 0
  if 0 <= at < @into.size { at } else { none }
}

fn Rule.result_with(self, stress: Stress) -> List<Phone> {
  claim result == @written(stress)

  List.filled_by(@into.size, at => {
    Phone { symbol: @into[at], stress: if @stress_position() == at { stress } else { :unstressed } }
  })
}

// Whether two rules that fit at one place take the same stretch, and give it the same result.
fn Rule.agrees_with(self, other: Rule, stress: Stress) -> Bool {
  claim result == (@from.size == other.from.size and @written(stress) == other.written(stress))

  @from.size == other.from.size
    and @into == other.into
    and (stress is :unstressed or @stress_position() == other.stress_position())
}

fn Rule.loses_stress(self, stretch: [Phone]) -> Bool {
  claim result == @has_no_room_for(stretch)

  room = if @stress_position() is none { 0 } else { 1 }
  stretch.count(phone => phone.stress is not :unstressed) > room
}

pub fn Replacement.rewrite(self, before: Pronunciation) -> Verdict {
  claim match result {
    :unclear(reason) => @reason(before.phones) == reason
    :settled(settled) => @reason(before.phones) is none
      and settled.phones == @replaced(before.phones, before.phones.size)
  }

  claim if result is :settled(settled) { marks_of(settled.phones) == marks_of(before.phones) }
  claim if result is :settled(settled) {
    every phone in settled.phones {
      before.uses(phone.symbol) or any rule in @rules { rule.into.has(phone.symbol) }
    }
  }

  sequence = before.phones
  var after = List<Phone>(), replaced_to = 0, loses_stress = false
  for at, phone in sequence {
    invariant after == @replaced(sequence, at)
    invariant every later in at..sequence.size {
      @reaches(sequence, at, later) == (later < replaced_to)
    }

    invariant every earlier in 0..at { not @overlaps_at(sequence, earlier) }
    invariant loses_stress == any earlier in 0..at { @loses_stress_at(sequence, earlier) }
    invariant replaced_to <= sequence.size
    invariant loses_stress or marks_of(after) == marks_of(sequence[..max(at, replaced_to)])
    invariant every written in after {
      before.uses(written.symbol) or any rule in @rules { rule.into.has(written.symbol) }
    }

    first = @rules.find_where(rule => rule.fits(sequence, at)) else {
      prove not @loses_stress_at(sequence, at)
      prove marks_of(sequence[..at + 1]) == marks_of(sequence[..at]) + marks_of([phone])
      if at >= replaced_to { after.push(phone) }
      continue
    }

    if at < replaced_to { return :unclear(:overlap) }
    rule = @rules[first]
    replaced_to = at + rule.from.size
    stretch = sequence[at..replaced_to]
    stress = stress_of(stretch)
    if @rules[first + 1..].any(
      other => not rule.agrees_with(other, stress) and other.fits(sequence, at)
    ) {
      return :unclear(:overlap)
    }

    prove not @overlaps_at(sequence, at)
    prove stretch == rule.stretch(sequence, at)
    prove @loses_stress_at(sequence, at) == rule.has_no_room_for(stretch) by {
      stress_is_lost_alike(self, rule, sequence, at)
    }

    proof stretch_keeps_its_mark(rule, stretch)
    prove marks_of(sequence[..replaced_to]) == marks_of(sequence[..at]) + marks_of(stretch)
    if rule.loses_stress(stretch) { loses_stress = true }
    after.append(rule.result_with(stress))
  }

  if loses_stress { return :unclear(:stress) }
  if after.size > max_phones {
    :unclear(:too_long)
  } else {
    :settled(Pronunciation { phones: after })
  }
}

// Returns, for each rule, whether it fits anywhere in a word. It's quicker to try every rule at one
// place than one rule at every place.
pub fn Replacement.rules_fitting(self, variants: [Pronunciation]) -> List<Bool> {
  claim result.size == @rules.size
  claim every index, rule in @rules {
    result[index] == any variant in variants {
      any at in 0..variant.phones.size { rule.covers(variant.phones, at) }
    }
  }

  var found = List.filled(@rules.size, false)
  for variant in variants {
    for at in 0..variant.phones.size {
      for index, rule in @rules {
        if not found[index] and rule.fits(variant.phones, at) { found[index] = true }
      }
    }
  }

  found
}

// ## The harm that a replace must never do

// It keeps each sound that's outside the stretches that fit, after whatever came before it.
pub proof fn other_sounds_are_kept(replacement: Replacement, before: Pronunciation, at: Size) {
  require at < before.phones.size
  require every rule in replacement.rules {
    every start in 0..=at {
      not rule.covers(before.phones, start) or start + rule.from.size <= at
    }
  }

  claim if replacement.rewrite(before) is :settled(after) {
    (replacement.replaced(before.phones, at) + [before.phones[at]]).is_prefix_of(after.phones)
  }

  replaced_only_grows(replacement, before.phones, at + 1, before.phones.size)
}

pub spec fn Replacement.has_same_rules(self, other: Replacement) -> Bool {
  (every rule in @rules { other.rules.has(rule) })
    and every rule in other.rules { @rules.has(rule) }
}

// Listing its rules in another order, or one of them twice, makes no difference.
pub proof fn order_of_rules_is_ignored(
  one: Replacement,
  other: Replacement,
  before: Pronunciation,
) {
  require one.has_same_rules(other)

  claim one.rewrite(before) == other.rewrite(before)

  sequence = before.phones
  prove every at in 0..sequence.size {
    one.overlaps_at(sequence, at) == other.overlaps_at(sequence, at)
      and one.loses_stress_at(sequence, at) == other.loses_stress_at(sequence, at)
  }

  if not one.has_overlap(sequence) { results_are_alike(one, other, sequence, sequence.size) }
}

pub spec fn Replacement.fits_nowhere(self, variant: Pronunciation) -> Bool {
  every at in 0..variant.phones.size {
    every rule in @rules { not rule.covers(variant.phones, at) }
  }
}

// It leaves alone a pronunciation that no rule fits.
pub proof fn unfitted_is_unchanged(replacement: Replacement, before: Pronunciation) {
  require replacement.fits_nowhere(before), before.phones.size <= 100

  claim replacement.rewrite(before) == :settled(before)

  nothing_is_replaced(replacement, before, before.phones.size)
}

// ## Lemmas

proof fn nothing_is_replaced(replacement: Replacement, before: Pronunciation, end: Int) {
  require replacement.fits_nowhere(before), 0 <= end <= before.phones.size

  claim replacement.replaced(before.phones, end) == before.phones[..end]

  if end > 0 { nothing_is_replaced(replacement, before, end - 1) }
}

proof fn stretch_keeps_its_mark(rule: Rule, stretch: [Phone]) {
  claim rule.has_no_room_for(stretch)
    or marks_of(rule.written(strongest(stretch))) == marks_of(stretch)

  if rule.has_no_room_for(stretch) { return }
  stress = strongest(stretch)
  written = rule.written(stress)
  if stress is :unstressed {
    prove marks_of(stretch).is_empty()
  } else {
    prove marks_of(stretch).has(stress)
    prove marks_of(stretch) == [stress]  // The stretch has just this one mark.

    // What's written has it at `stress_at`, and none on either side.
    at = rule.stress_at else 0
    prove written == written[..at] + [written[at]] + written[at + 1..]  // Cut it there.
    prove marks_of(written[..at]).is_empty() and marks_of(written[at + 1..]).is_empty()
    prove marks_of(written) == [stress]  // So the two have the same marks.
  }
}

// Rules that agree about a stretch both have room for its stress, or neither has.
proof fn stress_is_lost_alike(replacement: Replacement, rule: Rule, sequence: [Phone], at: Size) {
  require replacement.rules.has(rule), rule.covers(sequence, at)
  require not replacement.overlaps_at(sequence, at)

  claim replacement.loses_stress_at(sequence, at)
    == rule.has_no_room_for(rule.stretch(sequence, at))

  stretch = rule.stretch(sequence, at)

  prove every other in replacement.rules {
    if other.covers(sequence, at) {
      other.has_no_room_for(stretch) == rule.has_no_room_for(stretch)
    }
  } by {
    room_is_alike(rule, other, stretch)
    room_is_alike(other, rule, stretch)
  }
}

proof fn room_is_alike(rule: Rule, other: Rule, stretch: [Phone]) {
  claim if rule.written(strongest(stretch)) == other.written(strongest(stretch))
      and not rule.has_no_room_for(stretch) {
    not other.has_no_room_for(stretch)
  }

  if marks_of(stretch).size == 1 and not rule.has_no_room_for(stretch) {
    prove strongest(stretch) is not :unstressed
  }
}

proof fn replaced_only_grows(replacement: Replacement, sequence: [Phone], end: Int, later: Int) {
  require end <= later

  claim replacement.replaced(sequence, end).is_prefix_of(replacement.replaced(sequence, later))

  decreases later - end

  if end < later { replaced_only_grows(replacement, sequence, end, later - 1) }
}

proof fn each_place_is_alike(one: Replacement, other: Replacement, sequence: [Phone], at: Int) {
  require one.has_same_rules(other)

  claim one.overlaps_at(sequence, at) == other.overlaps_at(sequence, at)
  claim one.loses_stress_at(sequence, at) == other.loses_stress_at(sequence, at)
  claim one.overlaps_at(sequence, at) or one.piece(sequence, at) == other.piece(sequence, at)
}

proof fn results_are_alike(one: Replacement, other: Replacement, sequence: [Phone], end: Int) {
  require one.has_same_rules(other), not one.has_overlap(sequence), end <= sequence.size

  claim one.replaced(sequence, end) == other.replaced(sequence, end)

  if end > 0 {
    results_are_alike(one, other, sequence, end - 1)
    each_place_is_alike(one, other, sequence, end - 1)
  }
}
