// Guards, which are conditions on the bits of a signal word.

pub const word_bits = 64

pub type Bit = Int where 0 <= it < word_bits

pub type Guard =
  | constant(Bool)
  | signal(Bit)
  | negated(Guard)
  | both(Guard, Guard)
  | either(Guard, Guard)

pub fn is_high(word: u64, bit: Bit) -> Bool { (word >> bit) & 1 == 1 }

pub fn with_bit(word: u64, bit: Bit, level: Bool) -> u64 {
  claim is_high(result, bit) == level
  claim every other: Bit {
    other == bit or is_high(result, other) == is_high(word, other)
  }

  if level { word | (u64(1) << bit) } else { word & ~(u64(1) << bit) }
}

// What a guard means. The claims in every module are stated in these terms.
pub spec fn Guard.is_true_on(self, word: u64) -> Bool {
  match self {
    :constant(value) => value
    :signal(bit) => is_high(word, bit)
    :negated(inner) => not inner.is_true_on(word)
    :both(left, right) => left.is_true_on(word) and right.is_true_on(word)
    :either(left, right) => left.is_true_on(word) or right.is_true_on(word)
  }
}

pub spec fn Guard.mentions(self, bit: Bit) -> Bool {
  match self {
    :constant(_) => false
    :signal(named) => named == bit
    :negated(inner) => inner.mentions(bit)
    :both(left, right) | :either(left, right) => left.mentions(bit) or right.mentions(bit)
  }
}

pub fn Guard.evaluate(self, word: u64) -> Bool {
  claim result == @is_true_on(word)

  match self {
    :constant(value) => value
    :signal(bit) => is_high(word, bit)
    :negated(inner) => not inner.evaluate(word)
    :both(left, right) => left.evaluate(word) and right.evaluate(word)
    :either(left, right) => left.evaluate(word) or right.evaluate(word)
  }
}

// Returns a word in which just the bits that the guard names are high.
pub fn Guard.named_bits(self) -> u64 {
  claim every bit: Bit { is_high(result, bit) == @mentions(bit) }

  match self {
    :constant(_) => 0
    :signal(bit) => with_bit(0, bit, true)
    :negated(inner) => inner.named_bits()
    :both(left, right) | :either(left, right) => left.named_bits() | right.named_bits()
  }
}

// Returns `self & !other`, without a leading `true &` or a new `!!`.
pub fn Guard.unless(self, other: Guard) -> Guard {
  claim every word: u64 {
    result.is_true_on(word) == (@is_true_on(word) and not other.is_true_on(word))
  }

  claim every bit: Bit {
    result.mentions(bit) == (@mentions(bit) or other.mentions(bit))
  }

  opposite: Guard = if other is :negated(inner) { inner } else { :negated(other) }
  if self is :constant(true) { opposite } else { :both(self, opposite) }
}

// Two words that agree on the bits that a guard names get the same answer from it.
pub proof fn depends_only_on_named_bits(guard: Guard, a: u64, b: u64) {
  require every bit: Bit {
    if guard.mentions(bit) { is_high(a, bit) == is_high(b, bit) }
  }

  claim guard.is_true_on(a) == guard.is_true_on(b)
}
