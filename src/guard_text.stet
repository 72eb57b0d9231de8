// Reads and writes guards. `!` binds most tightly, then `&`, and then `|`.
part proofs/guard_text

import ./guard { Bit, Guard }
import ./guard_grammar { is_operand, is_product, is_sum, means, products_join, sums_join }
import ./power_table { Signals, find_signal, names_only }
import ./syntax { Mistake, is_name, unexpected }

type Operator = conjunction | disjunction

pub fn parse(tokens: [Str], signals: Signals) -> Guard {
  claim if succeeds {
    names_only(result, signals) and means(tokens, result, signals)
  }

  var at: Size = 0
  guard = parse_or(tokens, edit at, signals) catch TooDeep(_) {
    fail Mistake { message: "the guard is nested too deeply" }
  }

  if at < tokens.size { fail unexpected("\"&\" or \"|\"", tokens[at]) }
  guard
}

fn parse_or(tokens: [Str], edit at: Size, signals: Signals) -> Guard {
  claim if succeeds { names_only(result, signals) }
  claim if succeeds {
    old at < at <= tokens.size and every word: u64 {
      is_sum(tokens[old at..at], signals, word, result.is_true_on(word))
    }
  }

  var terms: List<Guard> = [parse_and(tokens, edit at, signals)]
  while tokens.get(at) is some("|" | "||") {
    invariant every term in terms { names_only(term, signals) }
    invariant old at < at <= tokens.size
      and is_chain(tokens[old at..at], terms, :disjunction, signals)

    spec operator_at = at
    at += 1
    terms.push(parse_and(tokens, edit at, signals))
    proof chain_grows(tokens, old at, operator_at, at, terms, :disjunction, signals)
  }

  balanced(terms, :disjunction)
}

fn parse_and(tokens: [Str], edit at: Size, signals: Signals) -> Guard {
  claim if succeeds { names_only(result, signals) }
  claim if succeeds {
    old at < at <= tokens.size and every word: u64 {
      is_product(tokens[old at..at], signals, word, result.is_true_on(word))
    }
  }

  var operands: List<Guard> = [parse_operand(tokens, edit at, signals)]
  while tokens.get(at) is some("&" | "&&") {
    invariant every operand in operands { names_only(operand, signals) }
    invariant old at < at <= tokens.size
      and is_chain(tokens[old at..at], operands, :conjunction, signals)

    spec operator_at = at
    at += 1
    operands.push(parse_operand(tokens, edit at, signals))
    proof chain_grows(tokens, old at, operator_at, at, operands, :conjunction, signals)
  }

  balanced(operands, :conjunction)
}

fn parse_operand(tokens: [Str], edit at: Size, signals: Signals) -> Guard {
  max_depth 1000  // This only keeps the stack from overflowing.
  claim if succeeds { names_only(result, signals) }
  claim if succeeds {
    old at < at <= tokens.size and every word: u64 {
      is_operand(tokens[old at..at], signals, word, result.is_true_on(word))
    }
  }

  wanted = "a signal, \"!\" or \"(\""
  token = tokens.get(at) else fail unexpected(wanted, none)
  at += 1
  match token {
    "true" => :constant(true)
    "false" => :constant(false)
    "!" => :negated(parse_operand(tokens, edit at, signals))
    "(" => {
      inner = parse_or(tokens, edit at, signals)
      if tokens.get(at) != ")" { fail unexpected("\")\"", tokens.get(at)) }
      at += 1
      inner
    }
    else => {
      if not is_name(token) { fail unexpected(wanted, token) }
      :signal(signal_named(signals, token))
    }
  }
}

pub fn signal_named(signals: Signals, name: Str) -> Bit {
  claim if succeeds { signals.get(result) == name }

  find_signal(signals, name) else fail Mistake { message: "there's no signal named {name}" }
}

spec fn joined_value(operands: [Guard], operator: Operator, word: u64) -> Bool {
  match operator {
    :conjunction => every operand in operands { operand.is_true_on(word) }
    :disjunction => any operand in operands { operand.is_true_on(word) }
  }
}

// Joins the operands in a balanced tree, so that a long guard isn't a deep one.
fn balanced(operands: [Guard], operator: Operator) -> Guard {
  require operands.size > 0
  claim every word: u64 {
    result.is_true_on(word) == joined_value(operands, operator, word)
  }

  claim every bit: Bit {
    if result.mentions(bit) {
      any operand in operands { operand.mentions(bit) }
    }
  }

  if operands.size == 1 { return operands[0] }
  middle = operands.size / 2
  left = balanced(operands[..middle], operator)
  right = balanced(operands[middle..], operator)
  match operator {
    :conjunction => :both(left, right)
    :disjunction => :either(left, right)
  }
}

// Returns the guard's text, with only the parentheses that it needs.
pub fn format(guard: Guard, signals: Signals) -> Text {
  proved require names_only(guard, signals)

  match guard {
    :constant(value) => "{value}"
    :signal(bit) => signals.get(bit) else panic("a guard names only declared signals")
    :negated(inner) => "!" + enclosed(format(inner, signals), inner is :both(_, _) | :either(_, _))
    :both(left, right) => {
      first = enclosed(format(left, signals), left is :either(_, _))
      second = enclosed(format(right, signals), right is :either(_, _))
      "{first} & {second}"
    }
    :either(left, right) => "{format(left, signals)} | {format(right, signals)}"
  }
}

fn enclosed(take text: Text, needs_parentheses: Bool) -> Text {
  if needs_parentheses { "({text})" } else { text }
}
