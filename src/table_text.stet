// Writes a table as the commands that would build it.
import idmap { Id }
import ./guard { Bit, is_high }
import ./guard_text
import ./power_table { PowerTable, State, Transition, held_level }
import ./syntax { is_plain, splits_around, splits_at, three_words, token_list, word_is_one_token }
import ./table_entry { Entry, has_entry }
import ./table_grammar {
  declares, describes, has_line_for, is_arrow, is_true_of, is_whole_lines, kind_word, level_word,
}

// A blank line comes before the first state, the first hold and the first transition.
pub fn format(power: PowerTable) -> Text {
  claim describes(result.bytes.line_list(), power)

  entries = entries_in_order(power)
  var text = ""
  for at, entry in entries {
    invariant is_whole_lines(text.bytes) and is_true_of(text.bytes.line_list(), power)
    invariant every done in entries[..at] { has_line_for(text.bytes.line_list(), power, done) }

    if at > 0 and keyword(entries[at - 1]) != keyword(entry) { add_line(edit text, "") }
    add_line(edit text, line_for(power, entry))
  }

  text
}

fn add_line(edit text: Text, line: Str) {
  proved require is_whole_lines(text.bytes), is_plain(line.bytes)
  claim is_whole_lines(text.bytes)
    and text.bytes.line_list() == (old text).bytes.line_list() + [line.bytes]

  text.add("{line}\n")
}

fn entries_in_order(power: PowerTable) -> List<Entry> {
  claim every entry: Entry { result.has(entry) == has_entry(power, entry) }

  states = power.states_in_order()
  var entries = power.signals.keys().sorted().map(bit => Entry.signal(bit))
  entries.reserve(states.size + power.transitions.size())
  entries.append(states.map(state => Entry.state(state)))
  for at, state in states {
    invariant every entry: Entry {
      entries.has(entry)
        == (has_entry(power, entry) and match entry {
          :signal(_) | :state(_) => true
          :hold(holder, _) => states[..at].has(holder)
          :transition(_) => false
        })
    }

    entries.append(power.states.at(state).holds.bits().map(bit => Entry.hold(state, bit)))
  }

  entries.append(power.transitions_in_written_order().map(id => Entry.transition(id)))
  entries
}

table keyword(entry: Entry) -> Str {
  :signal(_)     => "signal"
  :state(_)      => "state"
  :hold(_, _)    => "hold"
  :transition(_) => "transition"
}

fn line_for(power: PowerTable, entry: Entry) -> Text {
  proved require has_entry(power, entry)
  claim is_plain(result.bytes) and declares(token_list(result.bytes), power, entry)

  match entry {
    :signal(bit) => {
      name = signal_name(power, bit)
      proof three_words("signal", name.bytes, signed_decimal(bit))
      "signal {name} {bit}"
    }
    :state(state) => {
      name = power.states.name_of(state)
      kind = power.states.at(state).kind
      proof three_words("state", name.bytes, kind_word(kind))
      "state {name} {kind.name}"
    }
    :hold(state, bit) => hold(power, state, bit)
    :transition(id) => {
      arrow = transition(power, id)
      proof splits_at("transition", ' ', arrow.bytes)
      "transition {arrow}"
    }
  }
}

pub fn signal_name(power: PowerTable, bit: Bit) -> Str {
  power.signals.get(bit) else panic("the bit has a signal")
}

pub fn level_name(power: PowerTable, state: Id<State>, bit: Bit) -> Str {
  claim held_level(power.states, state, bit) is some(level) and result.bytes == level_word(level)

  (held_level(power.states, state, bit) else panic("the state holds the bit")).name
}

// Returns a line such as `hold S4 usb low`.
pub fn hold(power: PowerTable, state: Id<State>, bit: Bit) -> Text {
  claim is_plain(result.bytes) and declares(token_list(result.bytes), power, :hold(state, bit))

  state_name = power.states.name_of(state)
  signal = signal_name(power, bit)
  level = level_name(power, state, bit)
  proof three_words(state_name.bytes, signal.bytes, level.bytes)
  proof splits_at("hold", ' ', state_name.bytes + " " + signal.bytes + " " + level.bytes)
  "hold {state_name} {signal} {level}"
}

// Returns a line such as `S3 -> S0 when lid`.
pub fn transition(power: PowerTable, id: Id<Transition>) -> Text {
  require power.transitions.has(id)
  claim is_plain(result.bytes) and is_arrow(token_list(result.bytes), power, id)

  from = power.states.name_of(power.source(id))
  to = power.states.name_of(power.target(id))
  condition = format_guard(power, id)
  proof word_is_one_token(from.bytes)
  proof word_is_one_token(to.bytes)
  proof word_is_one_token("true")
  proof splits_around(from.bytes, "->", to.bytes)
  proof splits_around(from.bytes + " -> " + to.bytes, "when", condition.bytes)
  if condition == "true" { "{from} -> {to}" } else { "{from} -> {to} when {condition}" }
}

pub fn format_guard(power: PowerTable, id: Id<Transition>) -> Text {
  require power.transitions.has(id)

  guard_text.format(power.transitions.at(id).guard, power.signals)
}

// Returns a word in hex with the signals that are high in it, such as `0x5 (button, lid)`.
pub fn word(power: PowerTable, value: u64) -> Text {
  high = power.signals.keys().sorted().filter(bit => is_high(value, bit))
  names = if high.is_empty() {
    "no signals"
  } else {
    high.map(bit => signal_name(power, bit)).join(", ")
  }

  "0x{value.hex(1)} ({names})"
}
