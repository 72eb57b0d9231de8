import random

// Moves every signal onto one of three bits, so that a generated guard often contradicts itself.
fn on_three_bits(guard: Guard) -> Guard {
  match guard {
    :constant(value) => :constant(value)
    :signal(bit) => :signal(bit % 3)
    :negated(inner) => :negated(on_three_bits(inner))
    :both(left, right) => :both(on_three_bits(left), on_three_bits(right))
    :either(left, right) => :either(on_three_bits(left), on_three_bits(right))
  }
}

test "agrees with trying every word" (first: Guard, second: Guard) {
  guard = on_three_bits(:both(first, second))
  match find_word(guard) {
    some(word) => expect guard.evaluate(word)
    none => for word in 0..8 { expect not guard.evaluate(u64(word)) }
  }
}

test "finds the one word in 2^64 that will do" {
  var guard = Guard.constant(true)
  for bit in 0..64 {
    guard = :both(guard, if bit % 2 == 1 { :signal(bit) } else { :negated(:signal(bit)) })
  }

  expect find_word(guard) == 0xaaaa_aaaa_aaaa_aaaa
}

test "a guard on all 64 signals excludes its opposite, written in another order" {
  var forward = Guard.constant(false), backward = Guard.constant(false)
  for low in 0..32 {
    term = Guard.both(:signal(low), :signal(low + 32))
    forward = :either(forward, term)
    backward = :either(term, backward)
  }

  expect find_word(:both(forward, :negated(backward))) is none
}

test "a tangled sum of 60 products excludes its opposite, under a shared condition" {
  var rng = random.new(1), sum = Guard.constant(false)
  for _ in 0..60 {
    var term = Guard.constant(true)
    for _ in 0..3 {
      signal = Guard.signal(rng.below(63))
      term = :both(term, if rng.below(2) == 0 { signal } else { :negated(signal) })
    }

    sum = :either(sum, term)
  }

  expect find_word(:both(:both(:signal(63), :negated(sum)), :both(:signal(63), sum))) is none
}

// These tests have to finish within the usual time limit, however their guards come out.

// Joins two guards, either way round.
fn both(edit rng: random.Rng, a: Guard, b: Guard) -> Guard {
  if rng.below(2) == 0 { :both(a, b) } else { :both(b, a) }
}

fn either(edit rng: random.Rng, a: Guard, b: Guard) -> Guard {
  if rng.below(2) == 0 { :either(a, b) } else { :either(b, a) }
}

// A word has four 16-bit readings.
type Reading = Int where 0 <= it < 4

fn value_of(reading: Reading, word: u64) -> u64 { (word >> (16 * reading)) & 0xffff }

// Says that one reading is above another, from the low bit up or from the high bit down.
fn above(edit rng: random.Rng, a: Reading, b: Reading) -> Guard {
  var guard = Guard.constant(false), keeps_up_so_far = Guard.constant(true)
  is_from_low_bit = rng.below(4) > 0
  for step in 0..16 {
    place = if is_from_low_bit { step } else { 15 - step }
    a_is_high = Guard.signal(16 * a + place)
    b_is_low = Guard.negated(:signal(16 * b + place))
    wins = both(edit rng, a_is_high, b_is_low)
    keeps_up = either(edit rng, a_is_high, b_is_low)
    if is_from_low_bit {
      carried = both(edit rng, guard, keeps_up)
      guard = either(edit rng, carried, wins)
    } else {
      first_to_win = both(edit rng, keeps_up_so_far, wins)
      guard = either(edit rng, guard, first_to_win)
      keeps_up_so_far = both(edit rng, keeps_up_so_far, keeps_up)
    }
  }

  guard
}

data Comparison { first: Reading, second: Reading, is_above: Bool }

fn Comparison.is_met(self, word: u64) -> Bool {
  (value_of(@first, word) > value_of(@second, word)) == @is_above
}

test "comparisons of readings are solved as numbers would be, however they're spelled" (
  comparisons: [Comparison; 4],
  seed: Int,
) {
  var rng = random.new(seed), guard = Guard.constant(true)
  for comparison in comparisons {
    compared = above(edit rng, comparison.first, comparison.second)
    guard = both(edit rng, guard, if comparison.is_above { compared } else { :negated(compared) })
  }

  match find_word(guard) {
    some(word) => expect comparisons.all(comparison => comparison.is_met(word))
    none => for n in 0..256 {
      // Readings from 0 to 3 can be in any order that four readings can.
      word = u64(n % 4) | (u64(n / 4 % 4) << 16) | (u64(n / 16 % 4) << 32) | (u64(n / 64) << 48)
      expect not comparisons.all(comparison => comparison.is_met(word))
    }
  }
}

fn random_guard(edit rng: random.Rng, operands: Int, bits: Int = 64) -> Guard {
  if operands == 1 {
    signal = Guard.signal(rng.below(bits))
    return if rng.below(2) == 0 { signal } else { :negated(signal) }
  }

  left = random_guard(edit rng, operands / 2, bits)
  right = random_guard(edit rng, operands - operands / 2, bits)
  if rng.below(2) == 0 { :both(left, right) } else { :either(left, right) }
}

// The same guard, with some of its operands swapped.
fn shuffled(edit rng: random.Rng, guard: Guard) -> Guard {
  (:both(left, right) | :either(left, right)) = guard else return guard
  first = shuffled(edit rng, left)
  second = shuffled(edit rng, right)
  if guard is :both(_, _) { both(edit rng, first, second) } else { either(edit rng, first, second) }
}

// This is how two of a state's guards differ after many `prefer` lines.
test "a guard excludes its opposite, among any number of other conditions" (seed: Int) {
  var rng = random.new(seed), guard = Guard.constant(true)
  conditions = List.filled_by(1 + rng.below(60), _ => random_guard(edit rng, 4 + rng.below(12)))
  word = rng.next()
  for condition in conditions {
    guard =
      both(edit rng, guard, if condition.evaluate(word) { condition } else { :negated(condition) })
  }

  expect find_word(guard) is some(found) and guard.evaluate(found)

  chosen = shuffled(edit rng, conditions[rng.below(conditions.size)])
  opposite: Guard = if chosen.evaluate(word) { :negated(chosen) } else { chosen }
  expect find_word(both(edit rng, guard, opposite)) is none
}

// About half of these can be true, and it takes several conflicts to tell.
test "a search that keeps starting afresh agrees with trying every word" (seed: Int) {
  var rng = random.new(seed), guard = Guard.constant(true)
  for _ in 0..40 {
    pair = Guard.either(random_guard(edit rng, 1, 8), random_guard(edit rng, 1, 8))
    guard = :both(guard, :either(pair, random_guard(edit rng, 1, 8)))
  }

  match search_for_word(guard, first_round: each(1, conflicts_in_first_round)) {
    some(word) => expect guard.evaluate(word)
    none => for word in 0..256 { expect not guard.evaluate(u64(word)) }
  }
}
