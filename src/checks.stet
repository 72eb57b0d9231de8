// Checks the whole table for what still keeps it from being written.
import idmap { Id }
import ./guard { Bit, is_high }
import ./holds { Level }
import ./power_table { Kind, PowerTable, State, Transition, held_level }
import ./routes { Steps, has_path, has_path_within, routes_to }
import ./table_text

pub spec fn is_finished(power: PowerTable) -> Bool {
  (every id: Id<Transition> { not power.is_blocked(id) })
    and has_a_state(power, :active)
    and has_a_state(power, :off)
    and every state: Id<State> {
      not is_stuck_asleep(power, state) and not is_stuck_on(power, state)
    }
}

spec fn has_a_state(power: PowerTable, kind: Kind) -> Bool {
  any state: Id<State> {
    power.states.has(state) and power.states.at(state).kind == kind
  }
}

spec fn is_stuck_asleep(power: PowerTable, state: Id<State>) -> Bool {
  power.states.has(state)
    and power.states.at(state).kind == :sleep
    and not has_path(power, state, :active)
}

spec fn is_stuck_on(power: PowerTable, state: Id<State>) -> Bool {
  power.states.has(state) and not has_path(power, state, :off)
}

pub data Findings {
  blocked: List<Id<Transition>>,
  has_active: Bool,
  has_off: Bool,
  stuck_asleep: List<Id<State>>,
  stuck_on: List<Id<State>>,
}

pub fn examine(power: PowerTable) -> Findings {
  // Every blocked transition and stranded state is reported, and no other is.
  claim every id: Id<Transition> { result.blocked.has(id) == power.is_blocked(id) }
  claim every state: Id<State> {
    result.stuck_asleep.has(state) == is_stuck_asleep(power, state)
  }

  claim every state: Id<State> { result.stuck_on.has(state) == is_stuck_on(power, state) }
  claim result.are_clear() == is_finished(power)

  states = power.states_in_order()
  wake_routes = routes_to(power, :active)
  off_routes = routes_to(power, :off)
  Findings {
    blocked: power.in_written_order(power.blocked.keys()),
    has_active: states.any(state => power.states.at(state).kind == :active),
    has_off: states.any(state => power.states.at(state).kind == :off),
    stuck_asleep: states.filter(
      state => power.states.at(state).kind == :sleep and not wake_routes.has(state)
    ),
    stuck_on: states.filter(state => not off_routes.has(state)),
  }
}

pub fn Findings.are_clear(self) -> Bool {
  @blocked.is_empty()
    and @has_active
    and @has_off
    and @stuck_asleep.is_empty()
    and @stuck_on.is_empty()
}

// Returns one line, which names at most `max_names` states or transitions for each problem.
pub fn Findings.summary(self, power: PowerTable, max_names: Size = Size.largest()) -> Text {
  if @are_clear() {
    return "ok: every sleep state can wake, and every state can reach off"
  }

  var problems = List<Text>()
  if not @blocked.is_empty() {
    arrows = listed(@blocked, max_names, id => table_text.transition(power, id))
    problems.push("holds block {arrows}")
  }

  if not @has_active { problems.push("no active state") }
  if not @stuck_asleep.is_empty() {
    problems.push("no wake path from {names(power, @stuck_asleep, max_names)}")
  }

  if not @has_off {
    problems.push("no off state")
  } else if not @stuck_on.is_empty() {
    problems.push("no path to off from {names(power, @stuck_on, max_names)}")
  }

  "unfinished: {problems.join("; ")}"
}

fn names(power: PowerTable, states: [Id<State>], max_names: Size) -> Text {
  listed(states, max_names, state => "{power.states.name_of(state)}")
}

fn listed<T>(items: [T], max_names: Size, name_of: fn(T) -> Text) -> Text {
  shown = items.first_items(max_names).map(name_of).join(", ")
  if items.size > max_names { "{shown} and {items.size - max_names} more" } else { shown }
}

// In a finished table, no transition needs a signal to do what it can't.
pub proof fn every_transition_can_be_taken(power: PowerTable, id: Id<Transition>) {
  require is_finished(power), power.transitions.has(id)

  claim can_be_taken(power, id)
}

spec fn can_be_taken(power: PowerTable, id: Id<Transition>) -> Bool {
  power.sources.owner_of(id) is some(from) and any word: u64 {
    power.transitions.at(id).guard.is_true_on(word) and every bit: Bit {
      held_level(power.states, from, bit) != if is_high(word, bit) { Level.low } else { :high }
    }
  }
}

// In a finished table, a device that isn't off is never stranded: on some word that its state
// allows, it has a transition to another.
pub proof fn nothing_strands_the_device(power: PowerTable, state: Id<State>) {
  require is_finished(power), power.states.has(state), power.states.at(state).kind != :off

  claim can_leave(power, state)

  prove every steps: Steps {
    if has_path_within(power, state, :off, steps.count) { can_leave(power, state) }
  } by {
    a_path_leaves(power, state, steps.count)
  }
}

spec fn can_leave(power: PowerTable, state: Id<State>) -> Bool {
  any id: Id<Transition> {
    power.sources.owner_of(id) == state
      and power.targets.owner_of(id) != state
      and can_be_taken(power, id)
  }
}

proof fn a_path_leaves(power: PowerTable, state: Id<State>, steps: Int) {
  require power.states.has(state), power.states.at(state).kind != :off
  decreases steps

  claim if has_path_within(power, state, :off, steps) { can_leave(power, state) }

  if steps > 0 { a_path_leaves(power, state, steps - 1) }
}
