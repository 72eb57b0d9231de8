// Lets a new transition win over its state's others, by narrowing those that it would overlap.
import idmap { Id }
import ./guard { Guard }
import ./guard_text { read_back }
import ./power_table { PowerTable, Refusal, State, Transition }
import ./signal_names { names_only }
import ./solver { can_be_true, can_both_be_true, find_word, shared_word }

pub data Preference {
  added: Id<Transition>,
  narrowed: List<Id<Transition>>,             // in written order
  former_guards: Map<Id<Transition>, Guard>,  // of those that were narrowed
}

// True if the second table is the first with this transition added, and its rivals narrowed.
pub spec fn prefers(before: PowerTable, after: PowerTable, added: Id<Transition>) -> Bool {
  not before.transitions.has(added)
    and after.transitions.has(added)
    and identical(after.signals, before.signals)
    and identical(after.states, before.states)
    and every id: Id<Transition> {
      guard = after.transitions.at(added).guard
      if is_rival(before, id, after.source(added), guard) {
        is_narrowed(before, after, id, guard)
      } else {
        id == added or after.agrees_on_transition(before, id)
      }
    }
}

// True if the transition would overlap one that left this state with this guard.
pub spec fn is_rival(power: PowerTable, id: Id<Transition>, from: Id<State>, guard: Guard) -> Bool {
  power.transitions.get(id) is some(transition)
    and power.sources.owner_of(id) == from
    and can_both_be_true(transition.guard, guard)
}

// True if the transition keeps its ends and its rank, and loses just the preferred guard's words.
spec fn is_narrowed(
  before: PowerTable,
  after: PowerTable,
  id: Id<Transition>,
  preferred: Guard,
) -> Bool {
  before.transitions.get(id) is some(was)
    and after.transitions.get(id) is some(now)
    and now.rank == was.rank
    and after.sources.owner_of(id) == before.sources.owner_of(id)
    and after.targets.owner_of(id) == before.targets.owner_of(id)
    and is_left_of(now.guard, was.guard, preferred)
}

spec fn is_left_of(rest: Guard, whole: Guard, preferred: Guard) -> Bool {
  every word: u64 {
    rest.is_true_on(word) == (whole.is_true_on(word) and not preferred.is_true_on(word))
  }
}

spec fn covers(preferred: Guard, other: Guard) -> Bool {
  every word: u64 {
    if other.is_true_on(word) { preferred.is_true_on(word) }
  }
}

pub fn add_preferred(
  edit power: PowerTable,
  from: Id<State>,
  to: Id<State>,
  guard: Guard,
) -> Preference {
  proved require power.states.has(from), power.states.has(to), names_only(guard, power.signals)
  claim if fails { identical(power, old power) }
  claim if succeeds {
    prefers(old power, power, result.added)
      and power.transitions.at(result.added).guard == guard
      and power.sources.owner_of(result.added) == from
      and power.targets.owner_of(result.added) == to
      and every id: Id<Transition> {
        result.narrowed.has(id) == is_rival(old power, id, from, guard)
      }
  }

  // It's only refused if some guard could never be true, or its text wouldn't be read back.
  claim if fails {
    not can_be_true(guard) or any id: Id<Transition> {
      is_rival(old power, id, from, guard) and cannot_be_narrowed(old power, id, guard)
    }
  }

  if find_word(guard) is none { fail Refusal.never_true }
  narrowed = rivals_of(power, from, guard)

  // Any of these may be refused, so they're all worked out before the table changes.
  guards = narrowed.map(rival => narrowed_guard(power, rival, guard))
  var former_guards = Map<Id<Transition>, Guard>()
  for at, rival in narrowed {
    invariant identical(power.signals, (old power).signals)
      and identical(power.states, (old power).states)
    invariant every id: Id<Transition> {
      if narrowed[..at].has(id) {
        is_narrowed(old power, power, id, guard)
      } else {
        power.agrees_on_transition(old power, id)
      }
    }

    former_guards[rival] = power.narrow_transition(rival, guards[at])
  }

  // Nothing overlaps the new transition now, so it can't be refused with the table half changed.
  prove every rival in power.sources.members_of(from) {
    not can_both_be_true(power.transitions.at(rival).guard, guard)
  }

  Preference { added: power.add_transition(from, to, guard), narrowed, former_guards }
}

fn rivals_of(power: PowerTable, from: Id<State>, guard: Guard) -> List<Id<Transition>> {
  claim every id: Id<Transition> { result.has(id) == is_rival(power, id, from, guard) }

  power.in_added_order(power.sources.members_of(from))
    .filter(id => shared_word(power.transitions.at(id).guard, guard) is not none)
}

spec fn cannot_be_narrowed(power: PowerTable, rival: Id<Transition>, preferred: Guard) -> Bool {
  guard = power.transitions.at(rival).guard
  covers(preferred, guard) or read_back(guard.unless(preferred), power.signals) is none
}

fn narrowed_guard(power: PowerTable, rival: Id<Transition>, preferred: Guard) -> Guard {
  proved require power.transitions.has(rival), names_only(preferred, power.signals)
  claim if fails {
    cannot_be_narrowed(power, rival, preferred)
  } else {
    names_only(result, power.signals)
      and can_be_true(result)
      and is_left_of(result, power.transitions.at(rival).guard, preferred)
  }

  guard = read_back(power.transitions.at(rival).guard.unless(preferred), power.signals)
    else fail Refusal.nests_too_deeply(rival)
  if find_word(guard) is none { fail Refusal.covers(rival) }
  guard
}

// The preferred transition is taken whenever its guard is true in its state. On any other word, and
// in any other state, the device goes where it went before.
pub proof fn only_the_preferred_words_change(
  before: PowerTable,
  after: PowerTable,
  added: Id<Transition>,
  state: Id<State>,
  word: u64,
) {
  require prefers(before, after, added), before.states.has(state)

  spec as_read = before.states.at(state).holds.applied_to(word)
  spec taken = after.step(state, word)
  claim if state == after.source(added) and after.transitions.at(added).guard.is_true_on(as_read) {
    taken == added
  } else {
    taken == before.step(state, word)
      and if taken is some(id) { after.target(id) == before.target(id) }
  }
}
