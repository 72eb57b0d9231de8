import random

// Moves every signal onto one of three bits, so that a generated guard often contradicts itself.
fn on_three_bits(guard: Guard) -> Guard {
  match guard {
    :constant(value) => :constant(value)
    :signal(bit) => :signal(bit % 3)
    :negated(inner) => :negated(on_three_bits(inner))
    :both(left, right) => :both(on_three_bits(left), on_three_bits(right))
    :either(left, right) => :either(on_three_bits(left), on_three_bits(right))
  }
}

test "agrees with trying every word" (first: Guard, second: Guard) {
  guard = on_three_bits(:both(first, second))
  match find_word(guard) {
    some(word) => expect guard.holds(word)
    none => for word in 0..8 { expect not guard.holds(u64(word)) }
  }
}

test "finds the one word in 2^64 that will do" {
  var guard = Guard.constant(true)
  for bit in 0..64 {
    guard = :both(guard, if bit % 2 == 1 { :signal(bit) } else { :negated(:signal(bit)) })
  }

  expect find_word(guard) == 0xaaaa_aaaa_aaaa_aaaa
}

test "a guard on all 64 signals excludes its opposite, written in another order" {
  var forward = Guard.constant(false), backward = Guard.constant(false)
  for low in 0..32 {
    term = Guard.both(:signal(low), :signal(low + 32))
    forward = :either(forward, term)
    backward = :either(term, backward)
  }

  expect find_word(:both(forward, :negated(backward))) is none
}

test "a tangled sum of 60 products excludes its opposite, under a shared condition" {
  var rng = random.new(1), sum = Guard.constant(false)
  for _ in 0..60 {
    var term = Guard.constant(true)
    for _ in 0..3 {
      signal = Guard.signal(rng.below(63))
      term = :both(term, if rng.below(2) == 0 { signal } else { :negated(signal) })
    }

    sum = :either(sum, term)
  }

  expect find_word(:both(:both(:signal(63), :negated(sum)), :both(:signal(63), sum))) is none
}
