// What's known of the words on which a guard is true. Each clause lists facts, and every such word
// meets at least one of them. A search can ask for any clause to be derived, and never gets a wrong
// one.
import ./guard { Bit, Guard, is_high }

// Says that the part of the guard with this number is true, or that it's false.
pub data Fact { part: Size, is_true: Bool }

pub fn Fact.opposite(self) -> Fact { Fact { part: @part, is_true: not @is_true } }

// A signal is the opposite of its being low, and an `|` is the opposite of an `&` of opposites.
pub type Part = always | low(Bit) | both(Fact, Fact)

pub type Clause = List<Fact>

// A fact, and the position of a clause that implies it once its other facts are ruled out.
pub data Inference { fact: Fact, reason: Size }

pub type Clauses {
  pub readonly list: List<Clause> = [],

  // A part has one number however often it appears, so what's found out about it is found once.
  pub readonly numbers: Map<Part, Size> = Map(),
  pub readonly goal: ProofOnly<Guard>,
  meanings: ProofOnly<List<Guard>> = proof_only([]),
}
  claim every clause in @list { follows(clause, @goal, @meanings) }
  claim @numbers.size == @meanings.size
  claim every part, number in @numbers { stands_for(number, part, @meanings) }

spec fn is_met(fact: Fact, meanings: [Guard], word: u64) -> Bool {
  fact.part < meanings.size and meanings[fact.part].is_true_on(word) == fact.is_true
}

spec fn follows(clause: [Fact], goal: Guard, meanings: [Guard]) -> Bool {
  every word: u64 {
    if goal.is_true_on(word) {
      any fact in clause { is_met(fact, meanings, word) }
    }
  }
}

spec fn is_made_of(part: Part, meanings: [Guard]) -> Bool {
  if part is :both(left, right) { left.part < meanings.size and right.part < meanings.size }
}

spec fn value_of(part: Part, meanings: [Guard], word: u64) -> Bool {
  match part {
    :always => true
    :low(bit) => not is_high(word, bit)
    :both(left, right) => is_met(left, meanings, word) and is_met(right, meanings, word)
  }
}

spec fn stands_for(number: Size, part: Part, meanings: [Guard]) -> Bool {
  number < meanings.size and is_made_of(part, meanings) and every word: u64 {
    meanings[number].is_true_on(word) == value_of(part, meanings, word)
  }
}

// Returns clauses that say how each part depends on its operands, and that the whole guard is true.
pub fn Clauses.of(guard: Guard) -> Clauses {
  claim result.goal == guard

  var clauses = Clauses { goal: proof_only(guard) }
  whole = clauses.fact_for(guard)
  clauses.list.push([whole])
  clauses
}

// Returns a fact that's met just where the guard is true.
fn Clauses.fact_for(edit self, guard: Guard) -> Fact {
  claim @goal == old @goal and @meanings.size >= (old @meanings).size
  claim every number in 0..(old @meanings).size { @meanings[number] == (old @meanings)[number] }
  claim result.part < @meanings.size
  claim every word: u64 { is_met(result, @meanings, word) == guard.is_true_on(word) }

  match guard {
    :constant(value) => {
      always = @add_part(:always, proof_only(:constant(true)))
      if value { always } else { always.opposite() }
    }
    :signal(bit) => @add_part(:low(bit), proof_only(:negated(guard))).opposite()
    :negated(inner) => @fact_for(inner).opposite()
    :both(left, right) => {
      first = @fact_for(left)
      second = @fact_for(right)
      @add_part(:both(first, second), proof_only(guard))
    }
    :either(left, right) => {
      first = @fact_for(left).opposite()
      second = @fact_for(right).opposite()
      @add_part(:both(first, second), proof_only(:negated(guard))).opposite()
    }
  }
}

fn Clauses.add_part(edit self, part: Part, meaning: ProofOnly<Guard>) -> Fact {
  proved require is_made_of(part, @meanings)
  proved require every word: u64 { meaning.is_true_on(word) == value_of(part, @meanings, word) }
  claim @goal == old @goal and @meanings.size >= (old @meanings).size
  claim every number in 0..(old @meanings).size { @meanings[number] == (old @meanings)[number] }
  claim result.part < @meanings.size
  claim every word: u64 { is_met(result, @meanings, word) == meaning.is_true_on(word) }

  if @numbers.get(part) is some(number) { return Fact { part: number, is_true: true } }
  fact = Fact { part: @numbers.size, is_true: true }
  @numbers[part] = fact.part
  @meanings = proof_only(@meanings + [meaning])
  match part {
    :always => @list.push([fact])
    :low(_) => {}
    :both(left, right) => {
      @list.push([fact.opposite(), left])
      @list.push([fact.opposite(), right])
      @list.push([fact, left.opposite(), right.opposite()])
    }
  }

  fact
}

// Adds the clause that's left when each inferred fact's opposite is replaced, in the clause at
// `start`, by the other facts of its reason. Returns false if no fact is left.
pub fn Clauses.derive(edit self, start: Size, inferences: [Inference]) -> Bool {
  claim @goal == old @goal
  claim result or every word: u64 { not @goal.is_true_on(word) }

  var facts = Set.of(@list[start])
  for inference in inferences {
    invariant every word: u64 {
      if @goal.is_true_on(word) {
        any fact in facts { is_met(fact, @meanings, word) }
      }
    }

    facts.swap_remove(inference.fact.opposite())
    facts.extend(@list[inference.reason].filter(fact => fact != inference.fact))
  }

  @list.push(facts.keys())
  not facts.is_empty()
}

// Forgets the clauses that have more facts than this.
pub fn Clauses.forget_longer_than(edit self, size: Size) {
  claim @goal == old @goal

  @list.retain(clause => clause.size <= size)
}
