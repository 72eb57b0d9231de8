// Looks for values of a guard's parts that meet all of its clauses. It guesses one at a time,
// infers what it can, and learns a clause from each conflict, so it doesn't run into the same one
// again. This is known as conflict-driven clause learning. No answer relies on its being right.
import ./clauses { Clause, Fact, Inference }

// `depth` counts the guesses that had been made, and `reason` is none for a guess.
data Setting { is_true: Bool, depth: Size, reason: Size? }

pub type Search {
  settings: List<Setting?>,
  trail: List<Fact> = [],  // the facts that have been set, oldest first
  followed: Size = 0,      // how many of those have had their consequences set
  depth: Size = 0,

  // A clause only needs a look when one of two chosen facts is ruled out.
  watched: List<(Fact, Fact)> = [],
  watchers: List<List<Size>>,

  // The parts in the order to guess them, with those in recent conflicts first. A guess is always
  // that the part is true, since that says the most about its operands.
  guesses: List<Size>,
  next_guess: Size = 0,
}

fn slot(fact: Fact) -> Int { 2 * fact.part + Int(fact.is_true) }

pub fn Search.new(parts: Size, clauses: [Clause]) -> Search {
  var search = Search {
    settings: List.filled(parts, none),
    watchers: List.filled(2 * parts, []),
    guesses: List.filled_by(parts, part => part),
  }

  for at, clause in clauses {
    search.watch(clause[0], clause[min(1, clause.size - 1)])
    if clause is [only] and search.value_of(only) is none { search.set(only, at) }
  }

  search
}

// Returns none if the fact's part hasn't been set.
pub fn Search.value_of(self, fact: Fact) -> Bool? {
  (try @settings[fact.part]).is_true == fact.is_true
}

fn Search.depth_of(self, fact: Fact) -> Size {
  @settings[fact.part]?.depth else panic("every fact in a conflict has been set")
}

fn Search.set(edit self, fact: Fact, reason: Size?) {
  @settings[fact.part] = Setting { is_true: fact.is_true, depth: @depth, reason }
  @trail.push(fact)
}

// Starts to watch the next clause.
fn Search.watch(edit self, first: Fact, second: Fact) {
  @watchers[slot(first)].push(@watched.size)
  @watchers[slot(second)].push(@watched.size)
  @watched.push((first, second))
}

// Guesses and infers until it breaks a clause, and returns that one's position. Returns none once
// every part is set and none is broken.
pub fn Search.next_conflict(edit self, clauses: [Clause]) -> Size? {
  loop {
    while @trail.get(@followed) is some(fact) {
      @followed += 1
      if @rule_out(fact.opposite(), clauses) is some(broken) { return broken }
    }

    @next_guess += try @guesses[@next_guess..].find_where(part => @settings[part] is none)
    @depth += 1
    @set(Fact { part: @guesses[@next_guess], is_true: true }, none)
  }
}

// Sets each fact that's now the last hope of its clause. Returns a clause that has none left.
fn Search.rule_out(edit self, fact: Fact, clauses: [Clause]) -> Size? {
  for place in reverse 0..@watchers[slot(fact)].size {
    at = @watchers[slot(fact)][place]
    (first, second) = @watched[at]
    other = if first == fact { second } else { first }
    if @value_of(other) == true { continue }

    if clauses[at].first_where(spare => spare != other and @value_of(spare) != false)
        is some(spare) {
      @watched[at] = (other, spare)
      _ = @watchers[slot(fact)].swap_remove(place)
      @watchers[slot(spare)].push(at)
    } else if @value_of(other) is none {
      @set(other, at)
    } else {
      return at
    }
  }

  none
}

// The inferences to undo, latest first, and whether each part was involved in the conflict.
pub data Explanation { inferences: List<Inference>, is_involved: List<Bool> }

// Traces a broken clause back until it has just one fact that the latest guess led to, and none
// that needs no guess.
pub fn Search.explain(self, broken: Size, clauses: [Clause]) -> Explanation {
  var is_involved = List.filled(@settings.size, false), inferences = List<Inference>()
  var latest = @involve(clauses[broken], edit is_involved)
  for fact in reverse @trail {
    if not is_involved[fact.part] { continue }
    some(Setting { depth, reason: some(reason), .. }) = @settings[fact.part] else continue
    should_undo = if depth == 0 {
      true
    } else if depth == @depth {
      latest > 1
    } else {
      clauses[reason].all(cause => is_involved[cause.part] or @depth_of(cause) == 0)
    }

    if should_undo {
      inferences.push(Inference { fact, reason })
      latest += @involve(clauses[reason], edit is_involved) - Int(depth == @depth)
    }
  }

  Explanation { inferences, is_involved }
}

// Marks the clause's parts, and returns how many new ones were set since the latest guess.
fn Search.involve(self, clause: [Fact], edit is_involved: [Bool]) -> Int {
  var latest = 0
  for fact in clause {
    if not replace(edit is_involved[fact.part], true) and @depth_of(fact) == @depth { latest += 1 }
  }

  latest
}

// Moves a conflict's parts to the front of the guesses, so that the search stays where it's hard.
// Call `learn` next, which starts again from the first guess.
pub fn Search.guess_first(edit self, is_involved: [Bool]) {
  @guesses =
    @guesses.filter(part => is_involved[part]) + @guesses.filter(part => not is_involved[part])
}

// Takes in the clause that an explanation gave, and takes back guesses until it implies a fact.
pub fn Search.learn(edit self, clause: [Fact]) {
  by_depth = clause.sorted_by(fact => -@depth_of(fact))
  implied = by_depth[0]
  runner_up = by_depth.get(1)
  @depth = if runner_up is some(fact) { @depth_of(fact) } else { 0 }
  while @trail.last() is some(fact) and @depth_of(fact) > @depth {
    @settings[fact.part] = none
    _ = @trail.pop()
  }

  @followed = @trail.size
  @next_guess = 0
  @set(implied, @watched.size)
  @watch(implied, runner_up else implied)
}
