// What a table's text means. The writer in table_text.stet and the reader in edits.stet are both
// proved against this.
part proofs/table_grammar

import idmap { Id }
import ./guard { Bit }
import ./guard_grammar { has_one_meaning, keeps_signals, meaning_is_kept, means }
import ./holds { Level }
import ./power_table { Kind, PowerTable, State, Transition, held_level }
import ./syntax { token_list }
import ./table_entry { Entry, adds, has_entry }

// True if the lines declare all that's in the table, and nothing else. It doesn't say in what
// order, or that no line is repeated.
pub spec fn describes(lines: [[u8]], power: PowerTable) -> Bool {
  is_true_of(lines, power) and every entry: Entry {
    if has_entry(power, entry) { has_line_for(lines, power, entry) }
  }
}

pub spec fn is_true_of(lines: [[u8]], power: PowerTable) -> Bool {
  every line in lines {
    token_list(line).size == 0 or any entry: Entry { declares(token_list(line), power, entry) }
  }
}

pub spec fn has_line_for(lines: [[u8]], power: PowerTable, entry: Entry) -> Bool {
  any line in lines { declares(token_list(line), power, entry) }
}

pub spec fn is_declaration(tokens: [[u8]]) -> Bool {
  tokens.size > 0
    and (tokens[0] == "signal"
      or tokens[0] == "state"
      or tokens[0] == "hold"
      or tokens[0] == "transition")
}

pub spec fn declares(tokens: [[u8]], power: PowerTable, entry: Entry) -> Bool {
  opaque

  if tokens.size == 0 or not has_entry(power, entry) { return false }
  match entry {
    :signal(bit) => tokens.size == 3
      and tokens[0] == "signal"
      and power.signals.get(bit) is some(name)
      and tokens[1] == name.bytes
      and parsed_int(tokens[2]) == bit
    :state(state) => tokens.size == 3
      and tokens[0] == "state"
      and names(tokens[1], power, state)
      and tokens[2] == kind_word(power.states.at(state).kind)
    :hold(state, bit) => tokens.size == 4
      and tokens[0] == "hold"
      and names(tokens[1], power, state)
      and power.signals.get(bit) is some(name)
      and tokens[2] == name.bytes
      and held_level(power.states, state, bit) is some(level)
      and tokens[3] == level_word(level)
    :transition(id) => tokens[0] == "transition" and is_arrow(tokens[1..], power, id)
  }
}

// FROM -> TO [when GUARD]
pub spec fn is_arrow(tokens: [[u8]], power: PowerTable, id: Id<Transition>) -> Bool {
  if tokens.size < 3 or not power.transitions.has(id) { return false }
  guard = power.transitions.at(id).guard
  names(tokens[0], power, power.sources.owner_of(id))
    and tokens[1] == "->"
    and names(tokens[2], power, power.targets.owner_of(id))
    and if tokens.size == 3 {
      every word: u64 { guard.is_true_on(word) }
    } else {
      tokens[3] == "when" and means(tokens[4..], guard, power.signals)
    }
}

pub spec fn names(token: [u8], power: PowerTable, state: Id<State>?) -> Bool {
  state is some(id) and power.states.has(id) and power.states.name_of(id).bytes == token
}

pub spec fn kind_word(kind: Kind) -> [u8] {
  match kind {
    :active => "active"
    :sleep => "sleep"
    :off => "off"
  }
}

pub spec fn level_word(level: Level) -> [u8] {
  match level {
    :low => "low"
    :high => "high"
  }
}

// True if the tables have the same signals on the same bits, the same states of the same kinds,
// the same holds, and the same transitions, whose guards are true on the same words.
pub spec fn is_same_table(a: PowerTable, b: PowerTable) -> Bool {
  is_within(a, b) and is_within(b, a)
}

spec fn is_within(a: PowerTable, b: PowerTable) -> Bool {
  every entry: Entry {
    if has_entry(a, entry) {
      any twin: Entry { are_alike(a, entry, b, twin) }
    }
  }
}

spec fn are_alike(a: PowerTable, entry: Entry, b: PowerTable, twin: Entry) -> Bool {
  if not has_entry(a, entry) or not has_entry(b, twin) { return false }
  match (entry, twin) {
    (:signal(x), :signal(y)) => x == y and a.signals.get(x) == b.signals.get(y)
    (:state(x), :state(y)) =>
      a.states.name_of(x) == b.states.name_of(y) and a.states.at(x).kind == b.states.at(y).kind
    (:hold(x, x_bit), :hold(y, y_bit)) => a.states.name_of(x) == b.states.name_of(y)
      and x_bit == y_bit
      and held_level(a.states, x, x_bit) == held_level(b.states, y, y_bit)
    (:transition(x), :transition(y)) => a.states.name_of(a.source(x))
        == b.states.name_of(b.source(y))
      and a.states.name_of(a.target(x)) == b.states.name_of(b.target(y))
      and every word: u64 {
        a.transitions.at(x).guard.is_true_on(word) == b.transitions.at(y).guard.is_true_on(word)
      }
    else => false
  }
}

// A text never describes two different tables.
pub proof fn describes_one_table(lines: [[u8]], a: PowerTable, b: PowerTable) {
  require describes(lines, a), describes(lines, b)

  claim is_same_table(a, b)

  // Each table has a twin for every entry of the other.
  has_twins(lines, a, b)
  has_twins(lines, b, a)
}
