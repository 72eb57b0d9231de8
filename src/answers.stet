// Answers the commands that only look at the table.
import idmap { Id }
import ./commands { Question, Verb }
import ./edits { state_named }
import ./guard { is_high, with_bit }
import ./guard_text { signal_named }
import ./power_table { Kind, PowerTable, State }
import ./routes { shortest_path }
import ./syntax { is_name, unexpected }
import ./table_text

// Returns whole lines.
pub fn answer(power: PowerTable, question: Question) -> Text {
  match question {
    :show => table_text.format(power)
    :path(name) => {
      state = state_named(power, name)
      to_off = describe_path(power, state, :off)
      if power.states.at(state).kind == :off { return to_off }
      describe_path(power, state, :active) + to_off
    }
    :step(name, inputs) => describe_step(power, state_named(power, name), word_of(power, inputs))
    :help => help()
  }
}

fn describe_path(power: PowerTable, state: Id<State>, goal: Kind) -> Text {
  path = shortest_path(power, state, goal) else {
    return if goal == :off {
      "to off: no path\n"
    } else {
      "to {goal.name}: no path that avoids off\n"
    }
  }

  if path.is_empty() { return "to {goal.name}: already there\n" }
  "to {goal.name}:\n" + path.map(id => "  {table_text.transition(power, id)}\n").join("")
}

fn describe_step(power: PowerTable, state: Id<State>, word: u64) -> Text {
  outcome = match power.step(state, word) {
    some(id) => table_text.transition(power, id)
    none => "stays in {power.states.name_of(state)}"
  }

  holds = power.states.at(state).holds
  as_read = holds.applied_to(word)
  line = "{table_text.word(power, as_read)}: {outcome}\n"
  if as_read == word { return line }

  changes = holds.bits().filter(bit => is_high(word, bit) != is_high(as_read, bit)).map(bit => {
    "{table_text.signal_name(power, bit)} is held {table_text.level_name(power, state, bit)}\n"
  })

  changes.join("") + line
}

// Returns the word that has the bits of all these signals and numbers.
fn word_of(power: PowerTable, inputs: [Str]) -> u64 {
  var word: u64 = 0
  for input in inputs {
    if is_name(input) {
      word = with_bit(word, signal_named(power.signals, input), true)
    } else {
      word |= parse_word(input) else fail unexpected("a signal or a 64-bit word", input)
    }
  }

  word
}

fn parse_word(token: Str) -> u64? {
  match token.first_bytes(2) {
    "0x" | "0X" => parse_digits(token[2..], 16)
    "0b" | "0B" => parse_digits(token[2..], 2)
    else => token.to_u64()
  }
}

// The prelude's `parse_digits` returns an Int, which has no room for the top bit.
fn parse_digits(digits: Str, radix: Int) -> u64? {
  require 2 <= radix <= 16

  if digits.is_empty() { return none }
  var word: u64 = 0
  for digit in digits.bytes {
    word = try u64.of(i128(word) * radix + try digit.to_digit(radix))
  }

  word
}

fn help() -> Text {
  commands = Verb.all.map(verb => "{verb.usage()}\n    {verb.summary}\n").join("")
  commands + "\nA guard joins signals with !, & and |, as in: lid & !(low_battery | too_hot)\n"
}
