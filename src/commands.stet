// What can be typed at the shell. Names aren't looked up here.
import ./guard { Bit, word_bits }
import ./holds { Level }
import ./power_table { Kind }
import ./syntax { Mistake, is_name, is_valid_name }
import ./table_grammar { is_declaration, kind_word, level_word }

// `guard` has the tokens after `when`, if there is one.
pub data Arrow { from: Str, to: Str, guard: [Str]? }

pub spec fn Arrow.is_spelled(self, tokens: [Str]) -> Bool {
  tokens.size >= 3
    and tokens[0] == @from
    and tokens[1] == "->"
    and tokens[2] == @to
    and match @guard {
      some(guard) => tokens.size > 3 and tokens[3] == "when" and tokens[4..] == guard
      none => tokens.size == 3
    }
}

// A line that a table's text can have.
pub type Declaration =
  | signal(name: Str, bit: Bit)
  | state(name: Str, kind: Kind)
  | hold(state: Str, signal: Str, level: Level)
  | transition(Arrow)

pub spec fn Declaration.is_well_named(self) -> Bool {
  match self {
    :signal(name, _) | :state(name, _) => is_valid_name(name)
    :hold(_, _, _) | :transition(_) => true
  }
}

pub spec fn Declaration.is_spelled(self, tokens: [Str]) -> Bool {
  match self {
    :signal(name, bit) => tokens.size == 3
      and tokens[0] == "signal"
      and tokens[1] == name
      and parsed_int(tokens[2].bytes) == bit
    :state(name, kind) => tokens.size == 3
      and tokens[0] == "state"
      and tokens[1] == name
      and tokens[2].bytes == kind_word(kind)
    :hold(state, signal, level) => tokens.size == 4
      and tokens[0] == "hold"
      and tokens[1] == state
      and tokens[2] == signal
      and tokens[3].bytes == level_word(level)
    :transition(arrow) =>
      tokens.size > 0 and tokens[0] == "transition" and arrow.is_spelled(tokens[1..])
  }
}

pub type Removal =
  | signal(name: Str)
  | state(name: Str)
  | hold(state: Str, signal: Str)
  | transition(Arrow)

// A command that only looks at the table. Each of `inputs` is a signal's name or a number.
pub type Question = show | path(state: Str) | step(state: Str, inputs: [Str]) | help

pub type Command =
  | declare(Declaration)
  | prefer(Arrow)
  | remove(Removal)
  | ask(Question)
  | check
  | write(should_overwrite: Bool)
  | quit

pub table Verb | operands: Str             | summary: Str {
  signal       | "NAME BIT"                | "name a bit of the signal word, from 0 to 63"
  state        | "NAME active|sleep|off"   | "add a state"
  hold         | "STATE SIGNAL low|high"   | "say that the signal always reads that way in that state"
  transition   | "FROM -> TO [when GUARD]" | "add a transition"
  prefer       | "FROM -> TO when GUARD"   | "add a transition, and narrow the state's others that it would overlap"
  remove       | "signal NAME | state NAME | hold STATE SIGNAL | transition FROM -> TO [when GUARD]" | "remove it, and a state's transitions and holds too"
  show         | ""                        | "print the table as it stands"
  path         | "STATE"                   | "print a state's shortest paths to an active state and to off"
  step         | "STATE [SIGNAL|WORD]..."  | "say where a state goes when just those bits are high"
  check        | ""                        | "list all that keeps the table from being written"
  write        | ""                        | "save the finished table to FILE, or print it if there's none"
  overwrite    | ""                        | "write it, even if something else has changed the file or it has comments"
  help         | ""                        | "print this list"
  quit         | ""                        | "leave the shell"
}

pub fn Verb.usage(self) -> Text { "{@name} {@operands}".trim_end() }

// Returns none for a line that has no tokens.
pub fn parse(tokens: [Str]) -> Command? {
  claim if succeeds and result is some(:declare(declaration)) {
    declaration.is_well_named() and declaration.is_spelled(tokens)
  }

  claim if succeeds { (result is none) == tokens.is_empty() }
  claim if succeeds { (result is some(:declare(_))) == is_declaration(tokens) }
  claim if succeeds { (result is some(:prefer(_))) == (tokens.first() == "prefer") }
  claim if succeeds and result is some(:prefer(arrow)) {
    arrow.guard is not none and arrow.is_spelled(tokens[1..])
  }

  first = try tokens.first()
  verb = Verb.from_name(first)
    else fail Mistake { message: "there's no command \"{first}\"; try help" }
  parse_operands(verb, tokens[1..]) else fail Mistake { message: "usage: {verb.usage()}" }
}

// Returns none if the operands don't have the shape that the verb needs.
fn parse_operands(verb: Verb, operands: [Str]) -> Command? {
  match (verb, operands) {
    (:signal, [name, bit]) => :declare(:signal(new_name(name), parse_bit(bit)))
    (:state, [name, kind]) => :declare(:state(new_name(name), try Kind.from_name(kind)))
    (:hold, [state, signal, level]) => :declare(:hold(state, signal, try Level.from_name(level)))
    (:transition, _) => :declare(:transition(try parse_arrow(operands)))
    (:prefer, [_, _, _, "when", ..]) => :prefer(try parse_arrow(operands))
    (:remove, ["signal", name]) => :remove(:signal(name))
    (:remove, ["state", name]) => :remove(:state(name))
    (:remove, ["hold", state, signal]) => :remove(:hold(state, signal))
    (:remove, ["transition", ..]) => :remove(:transition(try parse_arrow(operands[1..])))
    (:show, []) => :ask(:show)
    (:path, [state]) => :ask(:path(state))
    (:step, [state, ..]) => :ask(:step(state, operands[1..]))
    (:help, []) => :ask(:help)
    (:check, []) => :check
    (:write, []) => :write(false)
    (:overwrite, []) => :write(true)
    (:quit, []) => :quit
    else => none
  }
}

fn parse_arrow(tokens: [Str]) -> Arrow? {
  match tokens {
    [from, "->", to] => Arrow { from, to, guard: none }
    [from, "->", to, "when", ..] => Arrow { from, to, guard: tokens[4..] }
    else => none
  }
}

fn new_name(token: Str) -> Str {
  if is_name(token) { return token }
  rule = "letters, digits and _, doesn't start with a digit, and isn't true or false"
  fail Mistake { message: "\"{token}\" can't be a name: a name has {rule}" }
}

fn parse_bit(token: Str) -> Bit {
  if token.to_int() is some(number) and Bit.of(number) is some(bit) { return bit }
  fail syntax.unexpected("a bit from 0 to {word_bits - 1}", token)
}
