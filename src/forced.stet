// Finds the transitions that holds force. That may be meant, so they're noted and not refused.
import idmap { Id }
import ./edits { Change }
import ./power_table { PowerTable, State, Transition }

pub spec fn is_forced(power: PowerTable, id: Id<Transition>) -> Bool {
  power.transitions.get(id) is some(transition)
    and power.sources.owner_of(id) is some(from)
    and power.states.get(from) is some(state)
    and state.holds.leave_no_choice(transition.guard)
}

// Returns them in written order.
pub fn all_forced(power: PowerTable) -> List<Id<Transition>> {
  claim every id: Id<Transition> { result.has(id) == is_forced(power, id) }

  if power.states.by_id.values.all(state => state.holds.are_none()) { return [] }
  power.in_written_order(power.transitions.ids().filter(id => is_forced_by_holds(power, id)))
}

// A state has at most one transition that's forced, since two would overlap.
fn forced_in(power: PowerTable, state: Id<State>) -> Id<Transition>? {
  claim match result {
    some(id) => power.sources.owner_of(id) == state and is_forced(power, id)
    none => every id in power.sources.members_of(state) { not is_forced(power, id) }
  }

  power.sources.members_of(state).first_where(id => is_forced_by_holds(power, id))
}

// Returns the transition that's forced now, and wasn't before this change.
pub fn forced_by(power: PowerTable, change: Change) -> Id<Transition>? {
  claim if result is some(id) { is_forced(power, id) }

  match change {
    :declared(:signal(_) | :state(_)) | :removed(_) => none
    :declared(:transition(id)) => if is_forced_by_holds(power, id) { id } else { none }
    :declared(:hold(state, bit)) => {
      id = try forced_in(power, state)
      former_holds = power.states.at(state).holds.with_level(bit, none)
      if former_holds.are_forcing(power.transitions.at(id).guard) { none } else { id }
    }
    :preferred(preference) => {
      state = power.source(preference.added)
      id = try forced_in(power, state)
      if id == preference.added { return id }

      // One that wasn't narrowed was just as forced before.
      former_guard = try preference.former_guards.get(id)
      if power.states.at(state).holds.are_forcing(former_guard) { none } else { id }
    }
  }
}

fn is_forced_by_holds(power: PowerTable, id: Id<Transition>) -> Bool {
  claim result == is_forced(power, id)

  power.states.at(power.source(id)).holds.are_forcing(power.transitions.at(id).guard)
}
