// Reads and writes guards. `!` binds most tightly, then `&`, and then `|`.
part proofs/guard_text

import ./guard { Bit, Guard }
import ./guard_grammar {
  has_one_meaning, is_operand, is_product, is_sum, means, products_join, sums_join,
}
import ./signal_names { Signals, are_well_named, find_signal, names_only }
import ./syntax {
  Mistake, is_name, is_plain, splits_around, splits_at, token_list, tokens_of, unexpected,
}

type Operator = conjunction | disjunction

pub fn parse(tokens: [Str], signals: Signals) -> Guard {
  claim if succeeds {
    names_only(result, signals) and means(tokens, result, signals)
  }

  var at: Size = 0
  guard = parse_or(tokens, edit at, signals) catch TooDeep(_) {
    fail Mistake { message: "the guard is nested too deeply" }
  }

  if at < tokens.size { fail unexpected("\"&\" or \"|\"", tokens[at]) }
  guard
}

fn parse_or(tokens: [Str], edit at: Size, signals: Signals) -> Guard {
  claim if succeeds { names_only(result, signals) }
  claim if succeeds {
    old at < at <= tokens.size and every word: u64 {
      is_sum(tokens[old at..at], signals, word, result.is_true_on(word))
    }
  }

  var terms: List<Guard> = [parse_and(tokens, edit at, signals)]
  while tokens.get(at) is some("|" | "||") {
    invariant every term in terms { names_only(term, signals) }

    // The tokens read so far mean the terms so far.
    invariant old at < at <= tokens.size
      and is_chain(tokens[old at..at], terms, :disjunction, signals)

    spec operator_at = at
    at += 1
    terms.push(parse_and(tokens, edit at, signals))
    proof chain_grows(tokens, old at, operator_at, at, terms, :disjunction, signals)
  }

  balanced(terms, :disjunction)
}

fn parse_and(tokens: [Str], edit at: Size, signals: Signals) -> Guard {
  claim if succeeds { names_only(result, signals) }
  claim if succeeds {
    old at < at <= tokens.size and every word: u64 {
      is_product(tokens[old at..at], signals, word, result.is_true_on(word))
    }
  }

  var operands: List<Guard> = [parse_operand(tokens, edit at, signals)]
  while tokens.get(at) is some("&" | "&&") {
    invariant every operand in operands { names_only(operand, signals) }

    // The tokens read so far mean the operands so far.
    invariant old at < at <= tokens.size
      and is_chain(tokens[old at..at], operands, :conjunction, signals)

    spec operator_at = at
    at += 1
    operands.push(parse_operand(tokens, edit at, signals))
    proof chain_grows(tokens, old at, operator_at, at, operands, :conjunction, signals)
  }

  balanced(operands, :conjunction)
}

fn parse_operand(tokens: [Str], edit at: Size, signals: Signals) -> Guard {
  max_depth 1000  // This only keeps the stack from overflowing.
  claim if succeeds { names_only(result, signals) }
  claim if succeeds {
    old at < at <= tokens.size and every word: u64 {
      is_operand(tokens[old at..at], signals, word, result.is_true_on(word))
    }
  }

  wanted = "a signal, \"!\" or \"(\""
  token = tokens.get(at) else fail unexpected(wanted, none)
  at += 1
  match token {
    "true" => :constant(true)
    "false" => :constant(false)
    "!" => :negated(parse_operand(tokens, edit at, signals))
    "(" => {
      inner = parse_or(tokens, edit at, signals)
      if tokens.get(at) != ")" { fail unexpected("\")\"", tokens.get(at)) }
      at += 1
      inner
    }
    else => {
      if not is_name(token) { fail unexpected(wanted, token) }
      :signal(signal_named(signals, token))
    }
  }
}

pub fn signal_named(signals: Signals, name: Str) -> Bit {
  claim if succeeds { signals.get(result) == name }

  find_signal(signals, name) else fail Mistake { message: "there's no signal named {name}" }
}

spec fn joined_value(operands: [Guard], operator: Operator, word: u64) -> Bool {
  match operator {
    :conjunction => every operand in operands { operand.is_true_on(word) }
    :disjunction => any operand in operands { operand.is_true_on(word) }
  }
}

// Joins the operands in a balanced tree, so that a long guard isn't a deep one.
fn balanced(operands: [Guard], operator: Operator) -> Guard {
  require operands.size > 0
  claim every word: u64 {
    result.is_true_on(word) == joined_value(operands, operator, word)
  }

  claim every bit: Bit {
    if result.mentions(bit) {
      any operand in operands { operand.mentions(bit) }
    }
  }

  if operands.size == 1 { return operands[0] }
  middle = operands.size / 2
  left = balanced(operands[..middle], operator)
  right = balanced(operands[middle..], operator)
  match operator {
    :conjunction => :both(left, right)
    :disjunction => :either(left, right)
  }
}

// Returns the guard's text, with only the parentheses that it needs.
pub fn format(guard: Guard, signals: Signals) -> Text {
  proved require names_only(guard, signals), are_well_named(signals)
  claim is_plain(result.bytes) and means(token_list(result.bytes), guard, signals)
  claim is_written(result.bytes, guard, form_of(guard), signals)

  match guard {
    :constant(value) => "{value}"
    :signal(bit) => {
      name = signals.get(bit) else panic("a guard names only declared signals")
      proof atom_is_written(name.bytes, guard, signals)
      name
    }
    :negated(inner) => {
      operand = format_as(:operand, inner, signals)
      proof negation_is_written(operand.bytes, inner, signals)
      "!{operand}"
    }
    :both(left, right) => {
      first = format_as(:product, left, signals)
      second = format_as(:product, right, signals)
      proof product_is_written(first.bytes, left, second.bytes, right, signals)
      "{first} & {second}"
    }
    :either(left, right) => {
      first = format(left, signals)
      second = format(right, signals)
      proof sum_is_written(first.bytes, left, second.bytes, right, signals)
      "{first} | {second}"
    }
  }
}

// Returns the guard as its text would be read, or none if that's nested too deeply. It's balanced
// afresh, so a guard that keeps growing at one end doesn't get deep.
pub fn read_back(guard: Guard, signals: Signals) -> Guard? {
  proved require names_only(guard, signals), are_well_named(signals)
  claim if result is some(back) {
    names_only(back, signals)
      and every word: u64 { back.is_true_on(word) == guard.is_true_on(word) }
  }

  text = format(guard, signals)
  back = parse(tokens_of(text), signals) catch _ { return none }
  proof has_one_meaning(token_list(text.bytes), back, guard, signals)
  back
}

// The grammar's forms, from the one that binds most tightly.
type Form = operand | product | sum

table form_of(guard: Guard) -> Form {
  :either(_, _) => :sum
  :both(_, _)   => :product
  else          => :operand
}

// Adds parentheses if the guard binds less tightly than this form.
fn format_as(form: Form, guard: Guard, signals: Signals) -> Text {
  proved require names_only(guard, signals), are_well_named(signals)
  claim is_written(result.bytes, guard, form, signals)

  text = format(guard, signals)
  proof parentheses_are_written(text.bytes, guard, signals)
  if Int(form_of(guard)) > Int(form) { "({text})" } else { text }
}
