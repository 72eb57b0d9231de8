// Completes the word at the cursor, with what the command can have in that place.
import extra/term_ui { Completions }
import ./commands { Verb }
import ./holds { Level }
import ./power_table { Kind, PowerTable }
import ./syntax { tokens_of, word_chars }

pub fn complete(power: PowerTable, before_cursor: Str) -> Completions {
  start = before_cursor.bytes.find_last_where(c => not word_chars.has(c)).map(at => at + 1) else 0
  (earlier, last_line) = before_cursor[..start].cut_last('\n')
  line = last_line else earlier
  if line.has('#') { return Completions { start, candidates: [] } }

  candidates =
    words_after(power, tokens_of(line)).filter(word => word.starts_with(before_cursor[start..]))
  if candidates is [only] { return Completions { start, candidates: ["{only} "] } }
  Completions { start, candidates }
}

fn words_after(power: PowerTable, tokens: [Str]) -> List<Text> {
  match tokens {
    [] => Verb.all.map(verb => "{verb.name}")
    ["state", _] => Kind.all.map(kind => "{kind.name}")
    ["hold", _, _] => Level.all.map(level => "{level.name}")
    ["transition" | "prefer", ..] => words_in_arrow(power, tokens[1..])
    ["remove"] => ["signal", "state", "hold", "transition"]
    ["remove", "transition", ..] => words_in_arrow(power, tokens[2..])
    ["hold"] | ["remove", "state" | "hold"] | ["path"] | ["step"] => state_names(power)
    ["hold", _] | ["remove", "signal"] | ["remove", "hold", _] | ["step", _, ..] =>
      signal_names(power)
    else => []
  }
}

fn words_in_arrow(power: PowerTable, tokens: [Str]) -> List<Text> {
  match tokens {
    [] | [_, "->"] => state_names(power)
    [_] => ["->"]
    [_, "->", _] => ["when"]
    [_, "->", _, "when"] => signal_names(power)
    [_, "->", _, "when", ..] if tokens.last() is some("!" | "(" | "&" | "&&" | "|" | "||") =>
      signal_names(power)
    else => []
  }
}

fn state_names(power: PowerTable) -> List<Text> {
  power.states_in_order().map(state => "{power.states.name_of(state)}")
}

fn signal_names(power: PowerTable) -> List<Text> { power.signals.values().sorted() }
