// The things that a table is made of, and what it means to add one.
import idmap { Id }
import ./guard { Bit }
import ./power_table { PowerTable, State, Transition, held_level }

// Something in a table that has a line of its own.
pub type Entry = signal(Bit) | state(Id<State>) | hold(Id<State>, Bit) | transition(Id<Transition>)

pub spec fn has_entry(power: PowerTable, entry: Entry) -> Bool {
  match entry {
    :signal(bit) => power.signals.has(bit)
    :state(state) => power.states.has(state)
    :hold(state, bit) => held_level(power.states, state, bit) is not none
    :transition(id) => power.transitions.has(id)
  }
}

// True if the second table is the first with this one entry added.
pub spec fn adds(before: PowerTable, after: PowerTable, added: Entry) -> Bool {
  not has_entry(before, added)
    and has_entry(after, added)
    and (every bit: Bit {
      added == :signal(bit) or after.signals.get(bit) == before.signals.get(bit)
    })
    and (every state: Id<State> {
      added == :state(state) or after.agrees_on_state(before, state)
    })
    and (every state: Id<State> {
      every bit: Bit {
        added == :hold(state, bit)
          or held_level(after.states, state, bit) == held_level(before.states, state, bit)
      }
    })
    and every id: Id<Transition> {
      added == :transition(id) or after.agrees_on_transition(before, id)
    }
}
