part of guard_text

// ## Reading

// True if the tokens mean what these operands do when the operator joins them.
spec fn is_chain(tokens: [[u8]], operands: [Guard], operator: Operator, signals: Signals) -> Bool {
  every word: u64 {
    match operator {
      :conjunction => is_product(tokens, signals, word, joined_value(operands, operator, word))
      :disjunction => is_sum(tokens, signals, word, joined_value(operands, operator, word))
    }
  }
}

// A chain goes on past the operator at `at`, to take in the last of the operands.
proof fn chain_grows(
  tokens: [[u8]],
  from: Int,
  at: Int,
  to: Int,
  operands: [Guard],
  operator: Operator,
  signals: Signals,
) {
  require 0 <= from <= at < to <= tokens.size, operands.size > 0
  require match operator {
    :conjunction => tokens[at] == "&" or tokens[at] == "&&"
    :disjunction => tokens[at] == "|" or tokens[at] == "||"
  }

  spec earlier = operands[..operands.size - 1]
  spec last = operands[operands.size - 1]

  require is_chain(tokens[from..at], earlier, operator, signals)
  require every word: u64 {
    match operator {
      :conjunction => is_operand(tokens[at + 1..to], signals, word, last.is_true_on(word))
      :disjunction => is_product(tokens[at + 1..to], signals, word, last.is_true_on(word))
    }
  }

  claim is_chain(tokens[from..to], operands, operator, signals)

  prove every word: u64 {
    match operator {
      :conjunction =>
        is_product(tokens[from..to], signals, word, joined_value(operands, operator, word))
      :disjunction =>
        is_sum(tokens[from..to], signals, word, joined_value(operands, operator, word))
    }
  } by {
    spec so_far = joined_value(earlier, operator, word)
    match operator {
      :conjunction =>
        products_join(tokens[from..to], at - from, signals, word, so_far, last.is_true_on(word))
      :disjunction =>
        sums_join(tokens[from..to], at - from, signals, word, so_far, last.is_true_on(word))
    }
  }
}

// ## Writing

// True if the text has this form, and means the guard.
spec fn is_written(text: [u8], guard: Guard, form: Form, signals: Signals) -> Bool {
  is_plain(text) and every word: u64 {
    match form {
      :operand => is_operand(token_list(text), signals, word, guard.is_true_on(word))
      :product => is_product(token_list(text), signals, word, guard.is_true_on(word))
      :sum => is_sum(token_list(text), signals, word, guard.is_true_on(word))
    }
  }
}

proof fn atom_is_written(text: [u8], guard: Guard, signals: Signals) {
  require are_well_named(signals)
  require match guard {
    :constant(value) => text == if value { "true" } else { "false" }
    :signal(bit) => signals.get(bit) is some(name) and name.bytes == text
    else => false
  }

  claim is_written(text, guard, :operand, signals)
}

proof fn negation_is_written(text: [u8], inner: Guard, signals: Signals) {
  require is_written(text, inner, :operand, signals)

  claim is_written("!" + text, :negated(inner), :operand, signals)
}

proof fn parentheses_are_written(text: [u8], guard: Guard, signals: Signals) {
  require is_written(text, guard, :sum, signals)

  claim is_written("(" + text + ")", guard, :operand, signals)

  splits_at([], '(', text)
  splits_at("(" + text, ')', [])
}

proof fn product_is_written(
  first: [u8],
  left: Guard,
  second: [u8],
  right: Guard,
  signals: Signals,
) {
  require is_written(first, left, :product, signals), is_written(second, right, :product, signals)

  claim is_written(first + " & " + second, :both(left, right), :product, signals)

  splits_around(first, "&", second)
  spec tokens = token_list(first + " & " + second)
  prove every word: u64 {
    is_product(tokens, signals, word, left.is_true_on(word) and right.is_true_on(word))
  } by {
    products_join(
      tokens,
      token_list(first).size,
      signals,
      word,
      left.is_true_on(word),
      right.is_true_on(word),
    )
  }
}

proof fn sum_is_written(first: [u8], left: Guard, second: [u8], right: Guard, signals: Signals) {
  require is_written(first, left, :sum, signals), is_written(second, right, :sum, signals)

  claim is_written(first + " | " + second, :either(left, right), :sum, signals)

  splits_around(first, "|", second)
  spec tokens = token_list(first + " | " + second)
  prove every word: u64 {
    is_sum(tokens, signals, word, left.is_true_on(word) or right.is_true_on(word))
  } by {
    sums_join(
      tokens,
      token_list(first).size,
      signals,
      word,
      left.is_true_on(word),
      right.is_true_on(word),
    )
  }
}
