// The conditions that a split's rule or a replace's can put on stress, and on the neighbors.
import ./phones { Phone, Stress, Symbol }

// What stands next to a sound: another, or the start or the end of the word.
pub type Beside = edge | sound(Symbol)

pub Beside is Shown {
  fn text(self) -> Text {
    match self {
      :edge => phones.edge_mark
      :sound(symbol) => "{symbol}"
    }
  }
}

pub Beside is FromText {
  misfit = "must be a symbol, or # for the edge of the word"

  fn read(text: Str) -> Beside? {
    if text == phones.edge_mark { :edge } else { :sound(try Symbol.read(text)) }
  }
}

// A condition is met by anything that it lists, or by anything at all if it's left out.
pub type Stresses = List<Stress> where 1 <= it.size <= 3
pub type Besides = List<Beside> where 1 <= it.size <= 1000

pub data Neighbor { sounds: Besides? = none, stress: Stresses? = none }

// What a condition means, for the claims. `neighbor` is none at the edge of the word.
pub spec fn Neighbor.describes(self, neighbor: Phone?) -> Bool {
  match neighbor {
    none => if @sounds is some(listed) { listed.has(:edge) } else { @stress is none }
    some(phone) => (if @sounds is some(listed) { listed.has(:sound(phone.symbol)) })
      and (if @stress is some(listed) { listed.has(phone.stress) })
  }
}

pub fn allows_stress(wanted: Stresses?, stress: Stress) -> Bool {
  listed = wanted else return true
  listed.has(stress)
}

// The edge has no stress, so a condition on stress alone leaves it out.
fn Neighbor.allows_edge(self) -> Bool {
  listed = @sounds else return @stress is none
  listed.has(:edge)
}

fn Neighbor.allows_symbol(self, symbol: Symbol) -> Bool {
  listed = @sounds else return true
  listed.any(beside => beside is :sound(named) and named.matches(symbol))
}

pub fn Neighbor.fits(self, sequence: [Phone], at: Int) -> Bool {
  phone = sequence.get(at) else return @allows_edge()
  @allows_symbol(phone.symbol) and allows_stress(@stress, phone.stress)
}

pub fn Neighbor.symbols(self) -> List<Symbol> {
  listed = @sounds else return []
  listed.filter_map(beside => if beside is :sound(symbol) { symbol } else { none })
}

pub spec fn Neighbor.is_within(self, inventory: [Symbol]) -> Bool {
  listed = @sounds else return true
  every beside in listed {
    if beside is :sound(symbol) { inventory.has(symbol) }
  }
}

pub fn stresses_overlap(one: Stresses?, other: Stresses?) -> Bool {
  Stress.all.any(stress => allows_stress(one, stress) and allows_stress(other, stress))
}

pub fn Neighbor.overlaps(self, other: Neighbor) -> Bool {
  claim result == any neighbor: Phone? { @describes(neighbor) and other.describes(neighbor) }

  // These name the neighbors that the proof has to try: the edge, and each sound with each stress.
  prove @describes(none) == @allows_edge() and other.describes(none) == other.allows_edge()
  prove every symbol: Symbol {
    every stress in Stress.all {
      phone = Phone { symbol, stress }
      @describes(phone) == (@allows_symbol(symbol) and allows_stress(@stress, stress))
        and other.describes(phone)
          == (other.allows_symbol(symbol) and allows_stress(other.stress, stress))
    }
  }

  (@allows_edge() and other.allows_edge())
    or (@shares_symbol(other) and stresses_overlap(@stress, other.stress))
}

fn Neighbor.shares_symbol(self, other: Neighbor) -> Bool {
  if @sounds is some(listed) {
    return listed.any(beside => beside is :sound(symbol) and other.allows_symbol(symbol))
  }

  others = other.sounds else return true
  others.any(beside => beside is :sound(_))
}
