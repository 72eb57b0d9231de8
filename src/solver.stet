// Finds a signal word on which a guard holds. There are too many words to try, so the search
// settles one signal at a time, and simplifies the guard as it goes.
import ./guard { Bit, Guard, is_high, with_bit }

pub spec fn can_hold(guard: Guard) -> Bool {
  any word: u64 { guard.is_true_on(word) }
}

// True if the answer is a word on which the guard holds, or is none and there's no such word.
spec fn is_answer(guard: Guard, answer: u64?) -> Bool {
  match answer {
    some(word) => guard.is_true_on(word)
    none => not can_hold(guard)
  }
}

// Returns a word on which the guard holds, or none if there isn't one.
pub fn find_word(guard: Guard) -> u64? {
  claim match result {
    some(word) => guard.is_true_on(word)
    none => not can_hold(guard)
  }

  var dead_ends = DeadEnds {}
  search(with_negations_pushed_in(guard, true), true, edit dead_ends)
}

// Guards that are known never to hold. Different choices often leave the same guard.
type DeadEnds { guards: Set<Guard> = Set() }
  claim every guard in @guards { not can_hold(guard) }

// Older dead ends are forgotten, so that a hard search only costs time and not memory too.
const max_dead_ends = 4096

fn DeadEnds.add(edit self, guard: Guard) {
  proved require not can_hold(guard)

  if @guards.size >= max_dead_ends { @guards.clear() }
  @guards.add(guard)
}

// A split is always followed by settling a signal, so the search is never deep.
fn search(guard: Guard, may_split: Bool, edit dead_ends: DeadEnds) -> u64? {
  claim is_answer(guard, result)

  if forced_level(guard) is some((bit, level)) {
    return search_at(guard, bit, level, edit dead_ends)
  }

  bit = first_bit(guard) else return if guard.holds(0) { 0 } else { none }
  if dead_ends.guards.has(guard) { return none }

  answer = if may_split and richest_choice(guard) is some(split) {
    search_cases(split.choice, split.rest, edit dead_ends)
  } else {
    search_at(guard, bit, false, edit dead_ends) else search_at(guard, bit, true, edit dead_ends)
  }

  if answer is none { dead_ends.add(guard) }
  answer
}

// Searches the words in which the signal has this level.
fn search_at(guard: Guard, bit: Bit, level: Bool, edit dead_ends: DeadEnds) -> u64? {
  claim match result {
    some(word) => guard.is_true_on(word)
    none => every word: u64 {
      if is_high(word, bit) == level { not guard.is_true_on(word) }
    }
  }

  with_bit(try search(settle(guard, bit, level), true, edit dead_ends), bit, level)
}

// Tries each alternative of `choice` in turn, along with `rest`. That compares a long sum of
// products with its opposite a term at a time, where settling signals would take exponential time.
fn search_cases(choice: Guard, rest: Guard, edit dead_ends: DeadEnds) -> u64? {
  claim match result {
    some(word) => choice.is_true_on(word) and rest.is_true_on(word)
    none => every word: u64 { not (choice.is_true_on(word) and rest.is_true_on(word)) }
  }

  :either(left, right) =
    choice else return search(simple_and(choice, copy rest), false, edit dead_ends)
  search_cases(left, rest, edit dead_ends) else search_cases(right, rest, edit dead_ends)
}

// A guard taken apart as `choice & rest`. `ands` counts the `&` operators in the choice.
data Split { choice: Guard, rest: Guard, ands: Int }

// Of the `|` expressions that all have to hold, returns the one with the most `&` in it, if any has
// one.
fn richest_choice(guard: Guard) -> Split? {
  claim if result is some(split) {
    every word: u64 {
      guard.is_true_on(word) == (split.choice.is_true_on(word) and split.rest.is_true_on(word))
    }
  }

  :both(left, right) = guard else {
    ands = count_ands(guard)
    return if ands > 0 { Split { choice: guard, rest: :constant(true), ands } } else { none }
  }

  in_left = richest_choice(left)
  in_right = richest_choice(right)
  if in_right is some(split) and split.ands > (in_left?.ands else 0) {
    return Split { ..split, rest: simple_and(left, split.rest) }
  }

  split = try in_left
  Split { ..split, rest: simple_and(split.rest, right) }
}

fn count_ands(guard: Guard) -> Int {
  match guard {
    :constant(_) | :signal(_) | :negated(_) => 0
    :both(left, right) => 1 + count_ands(left) + count_ands(right)
    :either(left, right) => count_ands(left) + count_ands(right)
  }
}

// Returns a signal that plainly has to be at one level, and that level.
fn forced_level(guard: Guard) -> (Bit, Bool)? {
  claim if result is some((bit, level)) {
    every word: u64 {
      if guard.is_true_on(word) { is_high(word, bit) == level }
    }
  }

  match guard {
    :signal(bit) => (bit, true)
    :negated(:signal(bit)) => (bit, false)
    :both(left, right) => forced_level(left) else forced_level(right)
    else => none
  }
}

// Returns a guard in which only signals are negated, and which holds where this one's answer is
// `wanted`.
fn with_negations_pushed_in(guard: Guard, wanted: Bool) -> Guard {
  claim every word: u64 {
    result.is_true_on(word) == (guard.is_true_on(word) == wanted)
  }

  match guard {
    :constant(value) => :constant(value == wanted)
    :signal(bit) => if wanted { :signal(bit) } else { :negated(:signal(bit)) }
    :negated(inner) => with_negations_pushed_in(inner, not wanted)
    :both(left, right) | :either(left, right) => {
      first = with_negations_pushed_in(left, wanted)
      second = with_negations_pushed_in(right, wanted)
      if (guard is :both(_, _)) == wanted {
        simple_and(first, second)
      } else {
        simple_or(first, second)
      }
    }
  }
}

fn first_bit(guard: Guard) -> Bit? {
  claim if result is none {
    every word: u64 { guard.is_true_on(word) == guard.is_true_on(0) }
  }

  match guard {
    :constant(_) => none
    :signal(bit) => bit
    :negated(inner) => first_bit(inner)
    :both(left, right) | :either(left, right) => first_bit(left) else first_bit(right)
  }
}

// Returns what's left of the guard once a signal's level is known.
fn settle(guard: Guard, bit: Bit, level: Bool) -> Guard {
  claim every word: u64 {
    result.is_true_on(word) == guard.is_true_on(with_bit(word, bit, level))
  }

  claim every word: u64 {
    if is_high(word, bit) == level { result.is_true_on(word) == guard.is_true_on(word) }
  }

  match guard {
    :constant(value) => :constant(value)
    :signal(named) => if named == bit { :constant(level) } else { :signal(named) }
    :negated(inner) => simple_not(settle(inner, bit, level))
    :both(left, right) => simple_and(settle(left, bit, level), settle(right, bit, level))
    :either(left, right) => simple_or(settle(left, bit, level), settle(right, bit, level))
  }
}

fn simple_not(take inner: Guard) -> Guard {
  if inner is :constant(value) { :constant(not value) } else { :negated(inner) }
}

fn simple_and(take left: Guard, take right: Guard) -> Guard {
  if left is :constant(value) {
    return if value { right } else { left }
  }

  if right is :constant(value) {
    return if value { left } else { right }
  }

  :both(left, right)
}

fn simple_or(take left: Guard, take right: Guard) -> Guard {
  if left is :constant(value) {
    return if value { left } else { right }
  }

  if right is :constant(value) {
    return if value { right } else { left }
  }

  :either(left, right)
}
