part of guard_grammar

// ## One meaning
// The grammar can split a guard in many ways. They all agree, since each gives the value that a
// calculator gets by reading the tokens from left to right.

// What's been read inside one pair of parentheses is worth `earlier_terms | term`.
spec data Level { earlier_terms: Bool, term: Bool, is_negating: Bool }
spec data Calculator { outer: List<Level>, level: Level }

spec fn fresh_level() -> Level {
  Level { earlier_terms: false, term: true, is_negating: false }
}

spec fn cleared() -> Calculator { Calculator { outer: [], level: fresh_level() } }
spec fn Calculator.total(self) -> Bool { @level.earlier_terms or @level.term }

spec fn Calculator.times(self, value: Bool) -> Calculator {
  term = @level.term and value != @level.is_negating
  Calculator { outer: @outer, level: Level { ..@level, term, is_negating: false } }
}

spec fn Calculator.press(self, token: [u8], signals: Signals, word: u64) -> Calculator {
  if token == "&" or token == "&&" { return self }
  if token == "|" or token == "||" {
    return Calculator { outer: @outer, level: Level { ..fresh_level(), earlier_terms: @total() } }
  }

  if token == "!" {
    return Calculator {
      outer: @outer,
      level: Level { ..@level, is_negating: not @level.is_negating },
    }
  }

  if token == "(" {
    return Calculator { outer: @outer + [@level], level: fresh_level() }
  }

  if token == ")" and @outer.last() is some(level) {
    return Calculator { outer: @outer[..@outer.size - 1], level }.times(@total())
  }

  @times(is_atom(token, signals, word, true))
}

spec fn Calculator.after(self, tokens: [[u8]], signals: Signals, word: u64) -> Calculator {
  decreases tokens.size

  last = tokens.last() else return self
  @after(tokens[..tokens.size - 1], signals, word).press(last, signals, word)
}

proof fn reads_in_turn(start: Calculator, tokens: [[u8]], at: Int, signals: Signals, word: u64) {
  require 0 <= at < tokens.size
  decreases tokens.size

  claim start.after(tokens, signals, word)
    == start.after(tokens[..at], signals, word)
      .press(tokens[at], signals, word)
      .after(tokens[at + 1..], signals, word)

  if at < tokens.size - 1 {
    reads_in_turn(start, tokens[..tokens.size - 1], at, signals, word)
  }
}

proof fn sum_is_calculated(
  start: Calculator,
  tokens: [[u8]],
  signals: Signals,
  word: u64,
  value: Bool,
) {
  require are_well_named(signals), is_sum(tokens, signals, word, value)
  require start.level.term, not start.level.is_negating
  decreases (tokens.size, 2)

  spec end = start.after(tokens, signals, word)
  claim end.outer == start.outer and end.total() == (start.level.earlier_terms or value)

  if is_product(tokens, signals, word, value) {
    product_is_calculated(start, tokens, signals, word, value)
  } else {
    prove every at in 0..tokens.size {
      every left: Bool {
        every right: Bool {
          if (tokens[at] == "|" or tokens[at] == "||")
              and is_sum(tokens[..at], signals, word, left)
              and is_sum(tokens[at + 1..], signals, word, right) {
            end.outer == start.outer and end.total() == (start.level.earlier_terms or left or right)
          }
        }
      }
    } by {
      reads_in_turn(start, tokens, at, signals, word)
      sum_is_calculated(start, tokens[..at], signals, word, left)
      spec middle = start.after(tokens[..at], signals, word).press(tokens[at], signals, word)
      sum_is_calculated(middle, tokens[at + 1..], signals, word, right)
    }
  }
}

proof fn product_is_calculated(
  start: Calculator,
  tokens: [[u8]],
  signals: Signals,
  word: u64,
  value: Bool,
) {
  require are_well_named(signals),
    is_product(tokens, signals, word, value),
    not start.level.is_negating
  decreases (tokens.size, 1)

  claim start.after(tokens, signals, word) == start.times(value)

  if is_operand(tokens, signals, word, value) {
    operand_is_calculated(start, tokens, signals, word, value)
  } else {
    prove every at in 0..tokens.size {
      every left: Bool {
        every right: Bool {
          if (tokens[at] == "&" or tokens[at] == "&&")
              and is_product(tokens[..at], signals, word, left)
              and is_product(tokens[at + 1..], signals, word, right) {
            start.after(tokens, signals, word) == start.times(left and right)
          }
        }
      }
    } by {
      reads_in_turn(start, tokens, at, signals, word)
      product_is_calculated(start, tokens[..at], signals, word, left)
      product_is_calculated(start.times(left), tokens[at + 1..], signals, word, right)
    }
  }
}

proof fn operand_is_calculated(
  start: Calculator,
  tokens: [[u8]],
  signals: Signals,
  word: u64,
  value: Bool,
) {
  require are_well_named(signals), is_operand(tokens, signals, word, value)
  decreases (tokens.size, 0)

  claim start.after(tokens, signals, word) == start.times(value)

  spec next = start.press(tokens[0], signals, word)
  if tokens.size > 1 and tokens[0] == "!" {
    operand_is_calculated(next, tokens[1..], signals, word, not value)
  } else if tokens.size > 1 {
    sum_is_calculated(next, tokens[1..tokens.size - 1], signals, word, value)
  }
}

// ## The grammar's rules, one at a time

pub proof fn sums_join(
  tokens: [[u8]],
  at: Int,
  signals: Signals,
  word: u64,
  left: Bool,
  right: Bool,
) {
  require 0 <= at < tokens.size, tokens[at] == "|" or tokens[at] == "||"
  require is_sum(tokens[..at], signals, word, left), is_sum(tokens[at + 1..], signals, word, right)

  claim is_sum(tokens, signals, word, left or right)
}

pub proof fn products_join(
  tokens: [[u8]],
  at: Int,
  signals: Signals,
  word: u64,
  left: Bool,
  right: Bool,
) {
  require 0 <= at < tokens.size, tokens[at] == "&" or tokens[at] == "&&"
  require is_product(tokens[..at], signals, word, left),
    is_product(tokens[at + 1..], signals, word, right)

  claim is_product(tokens, signals, word, left and right)
}

// ## More signals

pub spec fn keeps_signals(before: Signals, after: Signals) -> Bool {
  every bit: Bit {
    if before.has(bit) { after.get(bit) == before.get(bit) }
  }
}

// Declaring another signal doesn't change what an earlier guard means.
pub proof fn meaning_is_kept(tokens: [[u8]], guard: Guard, before: Signals, after: Signals) {
  require keeps_signals(before, after), means(tokens, guard, before)

  claim means(tokens, guard, after)

  prove every word: u64 { is_sum(tokens, after, word, guard.is_true_on(word)) } by {
    value_is_kept(tokens, before, after, word, guard.is_true_on(word))
  }
}

proof fn value_is_kept(tokens: [[u8]], before: Signals, after: Signals, word: u64, value: Bool) {
  require keeps_signals(before, after)
  decreases tokens.size

  claim if is_operand(tokens, before, word, value) { is_operand(tokens, after, word, value) }
  claim if is_product(tokens, before, word, value) { is_product(tokens, after, word, value) }
  claim if is_sum(tokens, before, word, value) { is_sum(tokens, after, word, value) }

  if tokens.size > 1 {
    value_is_kept(tokens[1..], before, after, word, not value)
    value_is_kept(tokens[1..tokens.size - 1], before, after, word, value)
  }

  prove every at in 0..tokens.size {
    every left: Bool {
      every right: Bool {
        (if (tokens[at] == "&" or tokens[at] == "&&")
            and is_product(tokens[..at], before, word, left)
            and is_product(tokens[at + 1..], before, word, right) {
          is_product(tokens, after, word, left and right)
        })
          and if (tokens[at] == "|" or tokens[at] == "||")
              and is_sum(tokens[..at], before, word, left)
              and is_sum(tokens[at + 1..], before, word, right) {
                is_sum(tokens, after, word, left or right)
              }
      }
    }
  } by {
    value_is_kept(tokens[..at], before, after, word, left)
    value_is_kept(tokens[at + 1..], before, after, word, right)
  }
}
