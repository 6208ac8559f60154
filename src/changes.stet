// What a change to an inventory does to a pronunciation, to a word and to a recording. Nothing here
// reads or saves data.
import json { Json }
import ./phones { Phone, Pronunciation, Symbol }
import ./replacements { Reason, Replacement }
import ./splits { Split }

// A fingerprint hashes a change's JSON, so reordering or adding a field may change fingerprints.
pub type Change = merge(Merge) | split(Split) | remove(Removal) | replace(Replacement)
pub Change is Json { tag = :member("type") }

// Two sounds become one, which takes the symbol of either, or a new one.
pub data Merge { sounds: [Symbol; 2], into: Symbol }

// A sound leaves the inventory, and takes with it each variant that uses it.
pub data Removal { sound: Symbol }

// The sounds that the change takes out of the inventory, unless they're among its outputs.
pub fn Change.inputs(self) -> List<Symbol> {
  match self {
    :merge(merge) => copy merge.sounds[..]
    :split(split) => [split.sound]
    :remove(removal) => [removal.sound]
    :replace(_) => []
  }
}

// The sounds that it writes in their place.
pub fn Change.outputs(self) -> List<Symbol> {
  claim every symbol: Symbol {
    result.has(symbol) == match self {
      :merge(merge) => symbol == merge.into
      :split(split) => symbol == (split.otherwise else split.sound)
        or any rule in split.rules { rule.into == symbol }
      :remove(_) => false
      :replace(replacement) => any rule in replacement.rules { rule.into.has(symbol) }
    }
  }

  match self {
    :merge(merge) => [merge.into]
    :split(split) => split.outputs()
    :remove(_) => []
    :replace(replacement) => replacement.outputs()
  }
}

pub fn Change.removes(self, symbol: Symbol) -> Bool {
  claim result == match self {
    :merge(merge) => merge.sounds.has(symbol) and symbol != merge.into
    :split(split) => symbol == split.sound
      and (split.otherwise is some(rest) and rest != symbol)
      and every rule in split.rules { rule.into != symbol }
    :remove(removal) => symbol == removal.sound
    :replace(_) => false
  }

  @inputs().has(symbol) and not @outputs().has(symbol)
}

pub type Problem = unknown_sound(Symbol) | same_sound | third_sound | rules_conflict(Int, Int)

pub spec fn Change.makes_sense(self, inventory: [Symbol]) -> Bool {
  match self {
    :merge(merge) => inventory.has(merge.sounds[0])
      and inventory.has(merge.sounds[1])
      and merge.sounds[0] != merge.sounds[1]
      and (merge.sounds.has(merge.into) or not inventory.has(merge.into))
    :split(split) => inventory.has(split.sound)
      and split.rules_agree()
      and every rule in split.rules {
        rule.left.is_within(inventory) and rule.right.is_within(inventory)
      }
    :remove(removal) => inventory.has(removal.sound)
    :replace(replacement) => every rule in replacement.rules {
      (every symbol in rule.from { inventory.has(symbol) })
        and rule.left.is_within(inventory)
        and rule.right.is_within(inventory)
    }
  }
}

// Returns the reason that the change makes no sense for this inventory, if there's one.
pub fn Change.problem(self, inventory: [Symbol]) -> Problem? {
  claim (result is none) == @makes_sense(inventory)

  unknown_among(@inputs(), inventory) else match self {
    :merge(merge) => merge.problem(inventory)
    :split(split) => split_problem(split, inventory)
    :remove(_) => none
    :replace(replacement) => unknown_among(replacement.sought(), inventory)
  }
}

fn unknown_among(symbols: [Symbol], inventory: [Symbol]) -> Problem? {
  :unknown_sound(try symbols.first_where(symbol => not inventory.has(symbol)))
}

fn Merge.problem(self, inventory: [Symbol]) -> Problem? {
  if @sounds[0] == @sounds[1] { return :same_sound }
  if inventory.has(@into) and not @sounds.has(@into) { :third_sound } else { none }
}

fn split_problem(split: Split, inventory: [Symbol]) -> Problem? {
  if unknown_among(split.neighbors(), inventory) is some(problem) { return problem }
  (first, second) = try split.conflict()
  :rules_conflict(first, second)
}

// Returns none if the change drops this pronunciation. One that's unclear is left as it is.
pub fn Change.rewrite(self, before: Pronunciation) -> Pronunciation? {
  claim (result is none) == match self {
    :merge(_) | :split(_) => false
    :remove(removal) => before.uses(removal.sound)
    :replace(replacement) =>
      replacement.rewrite(before) is :settled(left) and left.phones.is_empty()
  }

  claim if result is some(after) {
    match self {
      :merge(merge) => after == merge.rewrite(before)
      :split(split) => after == split.rewrite(before)
      :remove(_) => after == before
      :replace(replacement) => match replacement.rewrite(before) {
        :settled(settled) => after == settled
        :unclear(_) => after == before
      }
    }
  }

  claim if result is some(after) {
    every phone in after.phones {
      @outputs().has(phone.symbol)
        or (before.uses(phone.symbol) and not @inputs().has(phone.symbol))
    }
  }

  match self {
    :merge(merge) => merge.rewrite(before)
    :split(split) => split.rewrite(before)
    :remove(removal) => if before.uses(removal.sound) { none } else { before }
    :replace(replacement) => match take replacement.rewrite(before) {
      :settled(after) => unless_silent(after)
      :unclear(_) => before
    }
  }
}

fn unless_silent(take variant: Pronunciation) -> Pronunciation? {
  if variant.phones.is_empty() { none } else { variant }
}

fn Merge.rewrite(self, before: Pronunciation) -> Pronunciation {
  claim result.phones.size == before.phones.size
  claim every at, phone in before.phones {
    is_merged = phone.symbol == @sounds[0] or phone.symbol == @sounds[1]
    result.phones[at].stress == phone.stress
      and result.phones[at].symbol == if is_merged { @into } else { phone.symbol }
  }

  Pronunciation {
    phones: before.phones.map(phone => {
      Phone {
        symbol: if @sounds.has(phone.symbol) { @into } else { phone.symbol },
        stress: phone.stress,
      }
    }),
  }
}

pub data Doubt { pronunciation: Pronunciation, reason: Reason }

pub spec fn Change.is_unclear(self, variant: Pronunciation) -> Bool {
  self is :replace(replacement) and replacement.rewrite(variant) is :unclear(_)
}

// What becomes of each of a word's variants, or else the first that the change can't settle.
pub type Fates = settled(List<Pronunciation?>) | unclear(Doubt)

// It tries a replace's rules on each variant only once, since that's most of a preview's work.
pub fn Change.fates(self, variants: [Pronunciation]) -> Fates {
  claim (result is :unclear(_)) == any variant in variants { @is_unclear(variant) }
  claim match result {
    :settled(fates) => fates == variants.map(variant => @rewrite(variant))
    :unclear(doubt) => variants.first_where(variant => @is_unclear(variant)) == doubt.pronunciation
      and self is :replace(replacement)
      and replacement.rewrite(doubt.pronunciation) == :unclear(doubt.reason)
  }

  :replace(replacement) = self else return :settled(variants.map(variant => @rewrite(variant)))
  var fates = List<Pronunciation?>()
  for variant in variants {
    match take replacement.rewrite(variant) {
      :settled(after) => fates.push(unless_silent(after))
      :unclear(reason) => return :unclear(Doubt { pronunciation: variant, reason })
    }
  }

  :settled(fates)
}

// A word is in the change's way if it's `locked`, `stranded` with no pronunciation left, or
// `unclear`, as a locked word can be too.
pub type Outcome = untouched | rewritten(List<Pronunciation>) | locked | stranded | unclear(Doubt)

pub fn Change.outcome(self, variants: [Pronunciation], is_locked: Bool) -> Outcome {
  claim (result is :unclear(_)) == any variant in variants { @is_unclear(variant) }
  claim if result is :unclear(doubt) { @fates(variants) == :unclear(doubt) }
  claim (result is :untouched)
    == every variant in variants { @rewrite(variant) == variant and not @is_unclear(variant) }
  claim (result is :locked) == (is_locked and result is not :untouched | :unclear(_))
  claim if result is :stranded {
    every variant in variants { @rewrite(variant) is none }
  }

  // A rewritten word has each variant that survives, once, and no other.
  claim if result is :rewritten(after) {
    not after.is_empty()
      and (every variant in variants {
        if @rewrite(variant) is some(kept) { after.has(kept) }
      })
      and (every kept in after {
        any variant in variants { @rewrite(variant) == kept }
      })
      and (every second in 0..after.size {
        every first in 0..second { after[first] != after[second] }
      })
  }

  // They keep their order, and identical ones fold into the first.
  claim if result is :rewritten(after) {
    after == phones.without_repeats(variants.filter_map(variant => @rewrite(variant)))
  }

  fates = match take @fates(variants) {
    :settled(settled) => settled
    :unclear(doubt) => return :unclear(doubt)
  }

  if are_unchanged(variants, fates) { return :untouched }
  if is_locked { return :locked }
  prove fates.filter_map(fate => copy fate) == variants.filter_map(variant => @rewrite(variant))
  after = phones.fold(fates.filter_map(fate => copy fate))
  if after.is_empty() { :stranded } else { :rewritten(after) }
}

fn are_unchanged(variants: [Pronunciation], fates: [Pronunciation?]) -> Bool {
  for at, variant in variants {
    if fates[at] != variant { return false }
  }

  true
}

// Whether the recordings of `linked`, which is one of a word's variants, need another check. They
// do if it's rewritten or dropped, or if another variant is folded into it.
pub fn Change.marks(self, variants: [Pronunciation], linked: Pronunciation) -> Bool {
  // They're left alone just when `linked` is the one variant that ends up as `linked`.
  claim if variants.has(linked) {
    (not result)
      == every variant in variants { (@rewrite(variant) == linked) == (variant == linked) }
  }

  @rewrite(linked) != linked or variants.any(other => other != linked and @rewrite(other) == linked)
}

// ## The harm that a change must never do

// A word that was within the inventory is within what the change leaves of it.
pub proof fn stays_in_inventory(
  change: Change,
  inventory: [Symbol],
  variants: [Pronunciation],
  is_locked: Bool,
) {
  require every variant in variants {
    every phone in variant.phones { inventory.has(phone.symbol) }
  }

  claim match change.outcome(variants, is_locked) {
    :untouched => every variant in variants { is_within(variant, inventory, change) }
    :rewritten(after) => every variant in after { is_within(variant, inventory, change) }
    :locked | :stranded | :unclear(_) => true
  }
}

spec fn is_within(variant: Pronunciation, inventory: [Symbol], change: Change) -> Bool {
  every phone in variant.phones {
    (inventory.has(phone.symbol) or change.outputs().has(phone.symbol))
      and not change.removes(phone.symbol)
  }
}

// No kind of change removes a sound from under a locked word.
pub proof fn lock_keeps_its_sounds(change: Change, variants: [Pronunciation], symbol: Symbol) {
  require change.removes(symbol), any variant in variants { variant.uses(symbol) }

  claim change.outcome(variants, true) is :locked
}

// A recording that isn't marked is still of one of its word's variants, just as it was.
pub proof fn unmarked_recording_still_fits(
  change: Change,
  variants: [Pronunciation],
  linked: Pronunciation,
) {
  require variants.has(linked), not change.marks(variants, linked)

  claim change.rewrite(linked) == linked
  claim if change.outcome(variants, false) is :rewritten(after) { after.has(linked) }
}

// When two variants fold together, the recordings of both are marked, whichever one was rewritten.
pub proof fn folding_marks_both(
  change: Change,
  variants: [Pronunciation],
  one: Pronunciation,
  other: Pronunciation,
) {
  require variants.has(one), variants.has(other), one != other
  require change.rewrite(one) == change.rewrite(other)

  claim change.marks(variants, one) and change.marks(variants, other)
}

// Nobody is sent to check a recording that the change has nothing to do with.
pub proof fn unrelated_recording_is_not_marked(
  change: Change,
  variants: [Pronunciation],
  linked: Pronunciation,
) {
  require change is not :replace(_)  // Dropping a sound can fold another variant into any.
  require every phone in linked.phones {
    not change.inputs().has(phone.symbol) and not change.outputs().has(phone.symbol)
  }

  claim not change.marks(variants, linked)
}

// Nor for a replace that fits nowhere in the recording's word.
pub proof fn unfitted_recording_is_not_marked(
  replacement: Replacement,
  variants: [Pronunciation],
  linked: Pronunciation,
) {
  require variants.has(linked)
  require every variant in variants {
    1 <= variant.phones.size <= 100 and replacement.fits_nowhere(variant)
  }

  claim not Change.replace(replacement).marks(variants, linked)

  prove every variant in variants {
    if replacement.rewrite(variant) returns verdict { verdict == :settled(variant) }
  } by {
    replacements.unfitted_is_unchanged(replacement, variant)
  }
}

// The order of a replace's rules changes neither what a word becomes, nor whether it's in the way.
pub proof fn order_of_rules_leaves_the_outcome(
  one: Replacement,
  other: Replacement,
  variants: [Pronunciation],
  is_locked: Bool,
) {
  require one.has_same_rules(other)

  // This only supposes that there's memory enough to rewrite each variant.
  require every variant in variants {
    Change.replace(one).rewrite(variant) returns _
      and Change.replace(other).rewrite(variant) returns _
  }

  require every variant in variants {
    one.rewrite(variant) returns _ and other.rewrite(variant) returns _
  }

  claim Change.replace(one).outcome(variants, is_locked)
    == Change.replace(other).outcome(variants, is_locked)

  (first, second) = (Change.replace(one), Change.replace(other))
  prove every variant in variants {
    if one.rewrite(variant) returns ours and other.rewrite(variant) returns theirs {
      ours == theirs
    }
  } by {
    replacements.order_of_rules_is_ignored(one, other, variant)
  }

  prove variants.map(variant => first.rewrite(variant))
    == variants.map(variant => second.rewrite(variant))
}
