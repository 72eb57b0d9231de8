// The names of a word's bits, which are all that a guard's text needs to know of a table.
import ./guard { Bit, Guard }
import ./syntax { is_valid_name }

// The name of the signal on each bit that has one.
pub type Signals = Map<Bit, Text>

pub spec fn are_well_named(signals: Signals) -> Bool {
  every bit: Bit {
    if signals.get(bit) is some(name) {
      is_valid_name(name) and every other: Bit { other == bit or signals.get(other) != name }
    }
  }
}

pub spec fn names_only(guard: Guard, signals: Signals) -> Bool {
  every bit: Bit {
    if guard.mentions(bit) { signals.has(bit) }
  }
}

pub fn find_signal(signals: Signals, name: Str) -> Bit? {
  claim match result {
    some(bit) => signals.get(bit) == name
    none => every bit: Bit { signals.get(bit) != name }
  }

  for bit, declared in signals {
    if declared == name { return bit }
  }

  none
}
