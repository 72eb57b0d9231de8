// Writes a table as the commands that would build it.
import idmap { Id }
import ./guard { Bit, is_high }
import ./guard_text
import ./power_table { PowerTable, State, Transition }

pub fn format(power: PowerTable) -> Text {
  signals = power.signals.keys().sorted().map(bit => "signal {signal_name(power, bit)} {bit}\n")
  states = power.states_in_order().map(state => "state {state_with_kind(power, state)}\n")
  var transitions = List<Text>()
  for state in power.states_in_order() {
    for id in power.in_order(power.sources.members_of(state)) {
      transitions.push("transition {transition(power, id)}\n")
    }
  }

  sections = [signals.join(""), states.join(""), transitions.join("")]
  sections.filter(section => not section.is_empty()).join("\n")
}

fn state_with_kind(power: PowerTable, state: Id<State>) -> Text {
  "{power.states.name_of(state)} {power.states.at(state).kind.name}"
}

pub fn signal_name(power: PowerTable, bit: Bit) -> Str {
  power.signals.get(bit) else panic("the bit has a signal")
}

// Returns a line such as `S3 -> S0 when lid`.
pub fn transition(power: PowerTable, id: Id<Transition>) -> Text {
  require power.transitions.has(id)

  from = power.states.name_of(power.source(id))
  to = power.states.name_of(power.target(id))
  condition = guard_of(power, id)
  if condition == "true" { "{from} -> {to}" } else { "{from} -> {to} when {condition}" }
}

pub fn guard_of(power: PowerTable, id: Id<Transition>) -> Text {
  require power.transitions.has(id)

  guard_text.format(power.transitions.at(id).guard, power.signals)
}

// Returns a word in hex with the signals that are high in it, such as `0x5 (button, lid)`.
pub fn word(power: PowerTable, value: u64) -> Text {
  high = power.signals.keys().sorted().filter(bit => is_high(value, bit))
  names = if high.is_empty() {
    "no signals"
  } else {
    high.map(bit => signal_name(power, bit)).join(", ")
  }

  "0x{value.hex(1)} ({names})"
}
