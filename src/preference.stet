// Lets a new transition win over its state's others, by narrowing those that it would overlap.
import idmap { Id }
import ./guard { Guard }
import ./guard_text { read_back }
import ./power_table { PowerTable, Refusal, State, Transition, names_only, shared_word }
import ./solver { find_word }

// `narrowed` is in written order.
pub data Preference { added: Id<Transition>, narrowed: List<Id<Transition>> }

pub fn add_preferred(
  edit power: PowerTable,
  from: Id<State>,
  to: Id<State>,
  guard: Guard,
) -> Preference {
  proved require power.states.has(from), power.states.has(to), names_only(guard, power.signals)
  claim if fails { identical(power, old power) }

  narrowed = power.in_order(power.sources.members_of(from))
    .filter(rival => shared_word(power.transitions.at(rival).guard, guard) is not none)

  // Any of these may be refused, so they're all worked out before the table changes.
  guards = narrowed.map(rival => narrowed_guard(power, rival, guard))
  for at, rival in narrowed { power.narrow_transition(rival, guards[at]) }
  Preference { added: power.add_transition(from, to, guard), narrowed }
}

fn narrowed_guard(power: PowerTable, rival: Id<Transition>, preferred: Guard) -> Guard {
  guard = read_back(power.transitions.at(rival).guard.unless(preferred), power.signals)
    else fail Refusal.nests_too_deeply(rival)
  if find_word(guard) is none { fail Refusal.covers(rival) }
  guard
}
