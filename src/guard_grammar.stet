// What a guard's text means. The reader and the writer in guard_text.stet are both proved against
// this. Each function is true if the tokens have its form, and that value on the signal word.
part proofs/guard_grammar

import ./guard { Bit, Guard, is_high }
import ./signal_names { Signals, are_well_named }

// True if the tokens are a guard that's true on just the words that this one is.
pub spec fn means(tokens: [[u8]], guard: Guard, signals: Signals) -> Bool {
  every word: u64 { is_sum(tokens, signals, word, guard.is_true_on(word)) }
}

// sum = product, or sum "|" sum
pub spec fn is_sum(tokens: [[u8]], signals: Signals, word: u64, value: Bool) -> Bool {
  opaque

  decreases (tokens.size, 2)

  is_product(tokens, signals, word, value) or any at in 0..tokens.size {
    (tokens[at] == "|" or tokens[at] == "||") and any left: Bool {
      any right: Bool {
        is_sum(tokens[..at], signals, word, left)
          and is_sum(tokens[at + 1..], signals, word, right)
          and value == (left or right)
      }
    }
  }
}

// product = operand, or product "&" product
pub spec fn is_product(tokens: [[u8]], signals: Signals, word: u64, value: Bool) -> Bool {
  opaque

  decreases (tokens.size, 1)

  is_operand(tokens, signals, word, value) or any at in 0..tokens.size {
    (tokens[at] == "&" or tokens[at] == "&&") and any left: Bool {
      any right: Bool {
        is_product(tokens[..at], signals, word, left)
          and is_product(tokens[at + 1..], signals, word, right)
          and value == (left and right)
      }
    }
  }
}

// operand = "true", "false", a signal, "!" operand, or "(" sum ")"
pub spec fn is_operand(tokens: [[u8]], signals: Signals, word: u64, value: Bool) -> Bool {
  opaque

  decreases (tokens.size, 0)

  if tokens.size == 0 { return false }
  if tokens.size == 1 { return is_atom(tokens[0], signals, word, value) }
  if tokens[0] == "!" { return is_operand(tokens[1..], signals, word, not value) }
  last = tokens.size - 1
  tokens[0] == "(" and tokens[last] == ")" and is_sum(tokens[1..last], signals, word, value)
}

pub spec fn is_atom(token: [u8], signals: Signals, word: u64, value: Bool) -> Bool {
  if token == "true" { return value }
  if token == "false" { return not value }
  any bit: Bit {
    signals.get(bit) is some(name) and name.bytes == token and is_high(word, bit) == value
  }
}

// A guard's text has only one meaning, so long as no two signals share a name.
pub proof fn has_one_meaning(tokens: [[u8]], a: Guard, b: Guard, signals: Signals) {
  require are_well_named(signals), means(tokens, a, signals), means(tokens, b, signals)

  // Both values are the one that the calculator gets.
  claim every word: u64 { a.is_true_on(word) == b.is_true_on(word) } by {
    sum_is_calculated(cleared(), tokens, signals, word, a.is_true_on(word))
    sum_is_calculated(cleared(), tokens, signals, word, b.is_true_on(word))  // and the same for b
  }
}
