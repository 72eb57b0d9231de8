// Makes the change that a command asks for, or says why it can't.
import idmap { Id }
import ./commands { Arrow, Declaration, Removal }
import ./guard { Bit, Guard }
import ./guard_grammar { means }
import ./guard_text { signal_named }
import ./power_table { PowerTable, Refusal, State, Transition, held_level }
import ./preference { Preference, add_preferred, prefers }
import ./signal_names { names_only }
import ./syntax { Mistake, tokens_of }
import ./table_entry { Entry, adds }
import ./table_grammar {
  declares, describes, describes_one_table, has_no_byte_order_mark, is_arrow, is_same_table,
  line_is_read,
}
import ./table_text

pub data BadLine { number: Int, message: Text }

// What an accepted line did to the table, as `declare`, `prefer` or `remove` reports it.
pub type Change = declared(Entry) | preferred(Preference) | removed(lines: List<Text>)

// Returns what it added.
pub fn declare(edit power: PowerTable, declaration: Declaration) -> Entry {
  proved require declaration.is_well_named()
  claim if fails { identical(power, old power) }

  // It adds just what the line says.
  claim if succeeds {
    adds(old power, power, result) and every tokens: List<Str> {
      if declaration.is_spelled(tokens) { declares(tokens, power, result) }
    }
  }

  {
    match declaration {
      :signal(name, bit) => {
        power.add_signal(name, bit)
        Entry.signal(bit)
      }
      :state(name, kind) => Entry.state(power.add_state(name, kind))
      :hold(state_name, signal_name, level) => {
        state = state_named(power, state_name)
        bit = signal_named(power.signals, signal_name)
        power.add_hold(state, bit, level)
        Entry.hold(state, bit)
      }
      :transition(arrow) => {
        from = state_named(power, arrow.from)
        to = state_named(power, arrow.to)
        Entry.transition(power.add_transition(from, to, parse_guard(power, arrow)))
      }
    }
  } catch Refusal(refusal) {
    fail explain(power, refusal)
  }
}

pub fn prefer(edit power: PowerTable, arrow: Arrow) -> Preference {
  claim if fails { identical(power, old power) }

  // It prefers just what the line says.
  claim if succeeds {
    prefers(old power, power, result.added) and every tokens: List<Str> {
      if arrow.is_spelled(tokens) { is_arrow(tokens, power, result.added) }
    }
  }

  from = state_named(power, arrow.from)
  to = state_named(power, arrow.to)
  guard = parse_guard(power, arrow)
  add_preferred(edit power, from, to, guard) catch refusal { fail explain(power, refusal) }
}

// Returns the transitions and holds that were removed, as text, so that they can be typed in again.
pub fn remove(edit power: PowerTable, removal: Removal) -> List<Text> {
  claim if fails { identical(power, old power) }

  match removal {
    :signal(name) => {
      bit = signal_named(power.signals, name)
      power.remove_signal(bit) catch refusal { fail explain(power, refusal) }
      []
    }
    :state(name) => {
      state = state_named(power, name)
      doomed = power.in_added_order(power.transitions.ids().filter(id => power.touches(id, state)))
      removed = doomed.map(id => table_text.transition(power, id))
        + power.states.at(state).holds.bits().map(bit => table_text.hold(power, state, bit))
      power.remove_state(state)
      removed
    }
    :hold(state_name, signal_name) => {
      state = state_named(power, state_name)
      bit = signal_named(power.signals, signal_name)
      if held_level(power.states, state, bit) is none {
        fail Mistake { message: "{signal_name} isn't held in {state_name}" }
      }

      removed = table_text.hold(power, state, bit)
      power.remove_hold(state, bit)
      [removed]
    }
    :transition(arrow) => {
      id = transition_named(power, arrow)
      removed = table_text.transition(power, id)
      power.remove_transition(id)
      [removed]
    }
  }
}

// Builds the table that a text describes, which needn't be finished.
pub fn read_table(text: Str) -> PowerTable {
  claim if succeeds { describes(text.lines(), result) }

  var power = PowerTable.new()
  lines = text.lines()
  for index, line in lines {
    invariant describes(lines[..index], power)

    {
      match commands.parse(tokens_of(line)) {
        none => {}
        some(:declare(declaration)) => {
          spec before = power
          added = declare(edit power, declaration)
          proof line_is_read(lines[..index], line.bytes, before, power, added)
        }
        some(_) => fail Mistake {
          message: "a table has only signal, state, hold and transition lines",
        }
      }
    } catch mistake {
      fail BadLine { number: index + 1, message: mistake.message }
    }
  }

  power
}

// What's written for a table never reads back as another. That it isn't refused is only tested.
pub proof fn reads_back(text: Str, power: PowerTable) {
  require describes(text.bytes.line_list(), power)

  claim if read_table(text) returns back { is_same_table(back, power) }

  has_no_byte_order_mark(text.bytes, power)
  if read_table(text) returns back { describes_one_table(text.bytes.line_list(), back, power) }
}

pub fn state_named(power: PowerTable, name: Str) -> Id<State> {
  claim if succeeds {
    power.states.has(result) and power.states.name_of(result) == name
  }

  power.states.find(name) else fail Mistake { message: "there's no state named {name}" }
}

fn parse_guard(power: PowerTable, arrow: Arrow) -> Guard {
  claim if succeeds { names_only(result, power.signals) }
  claim if succeeds {
    match arrow.guard {
      some(tokens) => means(tokens, result, power.signals)
      none => result == :constant(true)
    }
  }

  tokens = arrow.guard else return :constant(true)
  guard_text.parse(tokens, power.signals)
}

// The guard is only needed if several transitions join the two states.
fn transition_named(power: PowerTable, arrow: Arrow) -> Id<Transition> {
  from = state_named(power, arrow.from)
  to = state_named(power, arrow.to)
  var matches = power.sources.members_of(from).filter(id => power.target(id) == to)
  var wanted = "{arrow.from} -> {arrow.to}"
  if arrow.guard is not none {
    guard = guard_text.format(parse_guard(power, arrow), power.signals)
    matches.retain(id => table_text.format_guard(power, id) == guard)
    wanted += " when {guard}"
  }

  match matches {
    [id] => id
    [] => fail Mistake { message: "there's no transition {wanted}" }
    else => fail Mistake {
      message: "{matches.size} transitions go {wanted}; add \"when GUARD\" to say which",
    }
  }
}

fn explain(power: PowerTable, refusal: Refusal) -> Mistake {
  message = match refusal {
    :signal_exists(name) => "there's already a signal named {name}"
    :bit_taken(bit) => "bit {bit} is already {table_text.signal_name(power, bit)}"
    :signal_in_use(bit, user) =>
      "{table_text.signal_name(power, bit)} is used by {table_text.transition(power, user)}"
    :signal_held(state, bit) =>
      "{table_text.signal_name(power, bit)} is {held_in(power, state, bit)}"
    :state_exists(name) => "there's already a state named {name}"
    :already_held(state, bit) =>
      "{table_text.signal_name(power, bit)} is already {held_in(power, state, bit)}"
    :never_true => "that guard can never hold"
    :overlaps(rival, word) =>
      "overlaps {table_text.transition(power, rival)}: both hold on {table_text.word(power, word)}"
    :covers(rival) => "{table_text.transition(power, rival)} could never be taken; remove it first"
    :nests_too_deeply(rival) =>
      "narrowing {table_text.transition(power, rival)} would nest its guard too deeply"
  }

  Mistake { message }
}

fn held_in(power: PowerTable, state: Id<State>, bit: Bit) -> Text {
  "held {table_text.level_name(power, state, bit)} in {power.states.name_of(state)}"
}
