// Finds a signal word on which a guard holds. There are too many words to try, so the search
// settles one signal at a time, and simplifies the guard as it goes.
import ./guard { Bit, Guard, is_high, with_bit }

pub spec fn can_hold(guard: Guard) -> Bool {
  any word: u64 { guard.is_true_on(word) }
}

// Returns a word on which the guard holds, or none if there isn't one.
pub fn find_word(guard: Guard) -> u64? {
  claim match result {
    some(word) => guard.is_true_on(word)
    none => not can_hold(guard)
  }

  var dead_ends = Set<Guard>()
  search(guard, edit dead_ends)
}

// `dead_ends` has the guards that are already known never to hold. Different choices often leave
// the same guard, so without it, comparing `a & b | c & d | …` with its opposite would take twice
// as long for each term.
fn search(guard: Guard, edit dead_ends: Set<Guard>) -> u64? {
  proved require every dead_end in dead_ends { not can_hold(dead_end) }
  claim every dead_end in dead_ends { not can_hold(dead_end) }
  claim match result {
    some(word) => guard.is_true_on(word)
    none => not can_hold(guard)
  }

  bit = forced_bit(guard, true) else first_bit(guard) else {
    return if guard.holds(0) { 0 } else { none }
  }

  if dead_ends.has(guard) { return none }
  if search(settle(guard, bit, false), edit dead_ends) is some(word) {
    return with_bit(word, bit, false)
  }

  if search(settle(guard, bit, true), edit dead_ends) is some(word) {
    return with_bit(word, bit, true)
  }

  dead_ends.add(guard)
  none
}

// Returns a signal that plainly has only one level at which the guard can give the wanted answer.
// Settling those first finds the usual conflict, `… & x` against `… & !x`, without a search.
fn forced_bit(guard: Guard, wanted: Bool) -> Bit? {
  match guard {
    :constant(_) => none
    :signal(bit) => bit
    :negated(inner) => forced_bit(inner, not wanted)
    :both(left, right) if wanted => forced_bit(left, true) else forced_bit(right, true)
    :either(left, right) if not wanted => forced_bit(left, false) else forced_bit(right, false)
    :both(_, _) | :either(_, _) => none
  }
}

fn first_bit(guard: Guard) -> Bit? {
  claim if result is none {
    every word: u64 { guard.is_true_on(word) == guard.is_true_on(0) }
  }

  match guard {
    :constant(_) => none
    :signal(bit) => bit
    :negated(inner) => first_bit(inner)
    :both(left, right) | :either(left, right) => first_bit(left) else first_bit(right)
  }
}

// Returns what's left of the guard once a signal's level is known.
fn settle(guard: Guard, bit: Bit, level: Bool) -> Guard {
  claim every word: u64 {
    result.is_true_on(word) == guard.is_true_on(with_bit(word, bit, level))
  }

  claim every word: u64 {
    if is_high(word, bit) == level { result.is_true_on(word) == guard.is_true_on(word) }
  }

  match guard {
    :constant(value) => :constant(value)
    :signal(named) => if named == bit { :constant(level) } else { :signal(named) }
    :negated(inner) => simple_not(settle(inner, bit, level))
    :both(left, right) => simple_and(settle(left, bit, level), settle(right, bit, level))
    :either(left, right) => simple_or(settle(left, bit, level), settle(right, bit, level))
  }
}

fn simple_not(take inner: Guard) -> Guard {
  if inner is :constant(value) { :constant(not value) } else { :negated(inner) }
}

fn simple_and(take left: Guard, take right: Guard) -> Guard {
  if left is :constant(value) {
    return if value { right } else { left }
  }

  if right is :constant(value) {
    return if value { left } else { right }
  }

  :both(left, right)
}

fn simple_or(take left: Guard, take right: Guard) -> Guard {
  if left is :constant(value) {
    return if value { left } else { right }
  }

  if right is :constant(value) {
    return if value { right } else { left }
  }

  :either(left, right)
}
