// Finds a signal word on which a guard is true. There are too many words to try, so a search
// proposes a word or a chain of reasoning, and neither is taken on trust.
import ./clauses { Clauses, Fact }
import ./guard { Guard, with_bit }
import ./search { Search }

pub spec fn can_be_true(guard: Guard) -> Bool {
  any word: u64 { guard.is_true_on(word) }
}

pub spec fn can_both_be_true(a: Guard, b: Guard) -> Bool {
  any word: u64 { a.is_true_on(word) and b.is_true_on(word) }
}

// Returns a word on which the guard is true, or none if there isn't one.
pub fn find_word(guard: Guard) -> u64? {
  claim match result {
    some(word) => guard.is_true_on(word)
    none => not can_be_true(guard)
  }

  // Most guards are too plain to need a search.
  needs = plain_needs(guard, true)
  if (needs.high & needs.low) != 0 { return none }
  if guard.evaluate(needs.high) { return needs.high }

  word = try search_for_word(guard, conflicts_in_first_round)
  if not guard.evaluate(word) { panic("a word that meets every clause meets the guard") }
  word
}

// Returns a word on which both guards are true, or none if there isn't one.
pub fn shared_word(a: Guard, b: Guard) -> u64? {
  claim match result {
    some(word) => a.is_true_on(word) and b.is_true_on(word)
    none => not can_both_be_true(a, b)
  }

  find_word(:both(a, b))
}

// The bits that have to be high, and those that have to be low.
data Needs { high: u64 = 0, low: u64 = 0 }

// Returns what the guard plainly needs of a word, to give the answer that's wanted.
fn plain_needs(guard: Guard, wanted: Bool) -> Needs {
  claim every word: u64 {
    if guard.is_true_on(word) == wanted { (result.high & ~word) == 0 and (result.low & word) == 0 }
  }

  match guard {
    :constant(_) => Needs {}
    :signal(bit) => if wanted {
      Needs { high: u64(1) << bit }
    } else {
      Needs { low: u64(1) << bit }
    }
    :negated(inner) => plain_needs(inner, not wanted)
    :both(left, right) | :either(left, right) => {
      first = plain_needs(left, wanted)
      second = plain_needs(right, wanted)
      if (guard is :both(_, _)) == wanted {
        Needs { high: first.high | second.high, low: first.low | second.low }
      } else {
        Needs { high: first.high & second.high, low: first.low & second.low }
      }
    }
  }
}

// A hard search starts afresh now and then with just its short clauses, so that it costs little
// memory. Each round is longer than the last, so one of them is long enough.
const conflicts_in_first_round = 5000
const longest_clause_kept = 8

fn search_for_word(guard: Guard, first_round: Int) -> u64? {
  claim if result is none { not can_be_true(guard) }

  var clauses = Clauses.of(guard), conflicts_allowed = 0
  loop {
    conflicts_allowed += first_round
    var search = Search.new(clauses.numbers.size, clauses.list)
    for _ in 0..conflicts_allowed {
      broken = search.next_conflict(clauses.list) else return word_of(search, clauses)
      explanation = search.explain(broken, clauses.list)
      if not clauses.derive(broken, explanation.inferences) { return none }
      search.guess_first(explanation.is_involved)
      search.learn(clauses.list[clauses.list.size - 1])
    }

    clauses.forget_longer_than(longest_clause_kept)
  }
}

fn word_of(search: Search, clauses: Clauses) -> u64 {
  var word: u64 = 0
  for part, number in clauses.numbers {
    if part is :low(bit) and search.value_of(Fact { part: number, is_true: false }) == true {
      word = with_bit(word, bit, true)
    }
  }

  word
}
