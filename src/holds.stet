// The signals that are stuck in one state, and what that does to its words and guards.
import ./guard { Bit, Guard, depends_only_on_named_bits, is_high, with_bit, word_bits }
import ./solver { can_be_true, find_word }

pub type Level = low | high

// `held` has the bits that are stuck, and `high` has those of them that are stuck high.
pub type Holds { held: u64 = 0, high: u64 = 0 }

pub fn Holds.new() -> Holds {
  claim every bit: Bit { result.level_of(bit) is none }

  Holds {}
}

pub fn Holds.are_none(self) -> Bool { @held == 0 }

// Returns none if the bit isn't held.
pub fn Holds.level_of(self, bit: Bit) -> Level? {
  if not is_high(@held, bit) { return none }
  if is_high(@high, bit) { :high } else { :low }
}

// Returns these holds with one bit held at a level, or let go if that's none.
pub fn Holds.with_level(self, bit: Bit, level: Level?) -> Holds {
  claim result.level_of(bit) == level
  claim every other: Bit { other == bit or result.level_of(other) == @level_of(other) }

  Holds {
    held: with_bit(@held, bit, level is not none),
    high: with_bit(@high, bit, level == :high),
  }
}

// Returns the bits that are held, from the lowest up.
pub fn Holds.bits(self) -> List<Bit> {
  claim every bit: Bit { result.has(bit) == (@level_of(bit) is not none) }

  if @are_none() { return [] }
  var bits = List<Bit>()
  for bit in 0..word_bits {
    if is_high(@held, bit) { bits.push(bit) }
  }

  bits
}

// True if the word agrees with every hold.
pub spec fn Holds.allows(self, word: u64) -> Bool {
  every bit: Bit {
    if @level_of(bit) is some(level) { is_high(word, bit) == (level == :high) }
  }
}

// Returns the word as the state reads it.
pub fn Holds.applied_to(self, word: u64) -> u64 {
  claim every bit: Bit {
    is_high(result, bit) == match @level_of(bit) {
      some(level) => level == :high
      none => is_high(word, bit)
    }
  }

  (word & ~@held) | (@high & @held)
}

pub spec fn Holds.leave_open(self, guard: Guard) -> Bool {
  any word: u64 { @allows(word) and guard.is_true_on(word) }
}

// Returns true if the guard is true on no word that's allowed.
pub fn Holds.are_blocking(self, guard: Guard) -> Bool {
  proved require can_be_true(guard)
  claim result == not @leave_open(guard)

  proof allowed_words_are_those_read(self, guard)
  @bear_on(guard) and find_word(@settle(guard)) is none
}

pub spec fn Holds.leave_no_choice(self, guard: Guard) -> Bool {
  (every word: u64 {
    if @allows(word) { guard.is_true_on(word) }
  }) and any word: u64 { not guard.is_true_on(word) }
}

// Returns true if the guard is true on every word that's allowed, though not on every word.
pub fn Holds.are_forcing(self, guard: Guard) -> Bool {
  claim result == @leave_no_choice(guard)

  proof allowed_words_are_those_read(self, guard)
  @bear_on(guard)
    and find_word(:negated(@settle(guard))) is none
    and find_word(:negated(guard)) is not none
}

// A search can be slow, so there's none for a guard that names no held signal.
fn Holds.bear_on(self, guard: Guard) -> Bool {
  claim every word: u64 {
    result or guard.is_true_on(@applied_to(word)) == guard.is_true_on(word)
  } by {
    if not result { depends_only_on_named_bits(guard, @applied_to(word), word) }
  }

  not @are_none() and (@held & guard.named_bits()) != 0
}

// Returns the guard with a constant in place of each held signal.
fn Holds.settle(self, guard: Guard) -> Guard {
  claim every word: u64 {
    result.is_true_on(word) == guard.is_true_on(@applied_to(word))
  }

  match guard {
    :constant(value) => :constant(value)
    :signal(bit) => if @level_of(bit) is some(level) {
      :constant(level == :high)
    } else {
      :signal(bit)
    }
    :negated(inner) => :negated(@settle(inner))
    :both(left, right) => :both(@settle(left), @settle(right))
    :either(left, right) => :either(@settle(left), @settle(right))
  }
}

// A state only reads words that it allows, and reads each of those as it is.
proof fn allowed_words_are_those_read(holds: Holds, guard: Guard) {
  claim every word: u64 { holds.allows(holds.applied_to(word)) }
  claim every word: u64 {
    if holds.allows(word) {
      guard.is_true_on(holds.applied_to(word)) == guard.is_true_on(word)
    }
  }
}
