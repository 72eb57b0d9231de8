part of guard_text

// True if the tokens mean what these operands do when the operator joins them.
spec fn is_chain(tokens: [[u8]], operands: [Guard], operator: Operator, signals: Signals) -> Bool {
  every word: u64 {
    match operator {
      :conjunction => is_product(tokens, signals, word, joined_value(operands, operator, word))
      :disjunction => is_sum(tokens, signals, word, joined_value(operands, operator, word))
    }
  }
}

// A chain goes on past the operator at `at`, to take in the last of the operands.
proof fn chain_grows(
  tokens: [[u8]],
  from: Int,
  at: Int,
  to: Int,
  operands: [Guard],
  operator: Operator,
  signals: Signals,
) {
  require 0 <= from <= at < to <= tokens.size, operands.size > 0
  require match operator {
    :conjunction => tokens[at] == "&" or tokens[at] == "&&"
    :disjunction => tokens[at] == "|" or tokens[at] == "||"
  }

  spec earlier = operands[..operands.size - 1]
  spec last = operands[operands.size - 1]

  require is_chain(tokens[from..at], earlier, operator, signals)
  require every word: u64 {
    match operator {
      :conjunction => is_operand(tokens[at + 1..to], signals, word, last.is_true_on(word))
      :disjunction => is_product(tokens[at + 1..to], signals, word, last.is_true_on(word))
    }
  }

  claim is_chain(tokens[from..to], operands, operator, signals)

  prove every word: u64 {
    match operator {
      :conjunction =>
        is_product(tokens[from..to], signals, word, joined_value(operands, operator, word))
      :disjunction =>
        is_sum(tokens[from..to], signals, word, joined_value(operands, operator, word))
    }
  } by {
    spec so_far = joined_value(earlier, operator, word)
    match operator {
      :conjunction =>
        products_join(tokens[from..to], at - from, signals, word, so_far, last.is_true_on(word))
      :disjunction =>
        sums_join(tokens[from..to], at - from, signals, word, so_far, last.is_true_on(word))
    }
  }
}
