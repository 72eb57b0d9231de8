// Paths through the table, to an active state or to off.
import idmap { Id }
import ./power_table { Kind, PowerTable, State, Transition }

pub spec data Steps { count: Int }

// True if some transitions lead from the state to one of the goal's kind. None of them is blocked,
// and they don't go on from an off state, since a device that has to be turned off and on again
// hasn't woken.
pub spec fn has_path(power: PowerTable, state: Id<State>, goal: Kind) -> Bool {
  any steps: Steps { has_path_within(power, state, goal, steps.count) }
}

pub spec fn has_path_within(power: PowerTable, state: Id<State>, goal: Kind, steps: Int) -> Bool {
  decreases steps

  if not power.states.has(state) { return false }
  kind = power.states.at(state).kind
  if kind == goal { return true }
  if kind == :off or steps <= 0 { return false }
  any id: Id<Transition> {
    power.sources.owner_of(id) == state
      and not power.is_blocked(id)
      and power.targets.owner_of(id) is some(next)
      and has_path_within(power, next, goal, steps - 1)
  }
}

// A shortest way from a state to the goal. `first` is none if the state is already there.
pub data Route { steps: Size, first: Id<Transition>? }

pub type Routes = Map<Id<State>, Route>

// Returns a route for each state that has one, by a breadth-first search back from the goal.
pub fn routes_to(power: PowerTable, goal: Kind) -> Routes {
  claim every state: Id<State> { result.has(state) == has_path(power, state, goal) }
  claim are_open(power, result)

  var routes: Routes = Map(), found = List<Id<State>>()
  states = power.states.by_id.ids()
  for at, state in states {
    // Each goal so far has a route.
    invariant every seen in states[..at] { power.states.at(seen).kind != goal or routes.has(seen) }
    invariant are_real(power, goal, routes)
    invariant every other: Id<State> { routes.has(other) == found.has(other) }

    if power.states.at(state).kind == goal {
      routes[state] = Route { steps: 0, first: none }
      found.push(state)
    }
  }

  var done: Size = 0
  while done < found.size {
    invariant done <= found.size and are_real(power, goal, routes)

    // The goals keep the routes that they started with.
    invariant has_goals(power, goal, routes)

    // `found` lists the states that have a route.
    invariant every other: Id<State> { routes.has(other) == found.has(other) }

    // The transitions into the first `done` of them have all been followed back.
    invariant every state in found[..done] { has_ways_into(power, state, routes) }

    found.append(extend_back(power, goal, found[done], edit routes))
    done += 1
  }

  prove every state: Id<State> {
    every steps: Steps {
      if has_path_within(power, state, goal, steps.count) { routes.has(state) }
    }
  } by {
    misses_nothing(power, goal, routes, state, steps.count)
  }

  routes
}

// Gives a route to each state that leads straight to this one and has none yet. Returns those.
fn extend_back(
  power: PowerTable,
  goal: Kind,
  state: Id<State>,
  edit routes: Routes,
) -> List<Id<State>> {
  proved require are_real(power, goal, routes), routes.has(state)
  claim are_real(power, goal, routes) and has_ways_into(power, state, routes)
  claim if are_open(power, old routes) { are_open(power, routes) }
  claim every other: Id<State> {
    routes.has(other) == ((old routes).has(other) or result.has(other))
  }

  var added = List<Id<State>>()
  steps = (routes.get(state) else panic("the state has a route")).steps + 1
  ways_in = power.targets.members_of(state)
  for at, id in ways_in {
    invariant every seen in ways_in[..at] { has_source(power, seen, routes) }

    from = power.source(id)
    if power.states.at(from).kind != :off and not routes.has(from) and not power.blocked.has(id) {
      routes[from] = Route { steps, first: id }
      added.push(from)
    }
  }

  added
}

// Returns the transitions of a shortest path from the state to the goal, if there is one.
pub fn shortest_path(power: PowerTable, start: Id<State>, goal: Kind) -> List<Id<Transition>>? {
  claim (result is not none) == has_path(power, start, goal)
  claim if result is some(path) {
    every id in path { not power.is_blocked(id) }
  }

  routes = routes_to(power, goal)
  var path = List<Id<Transition>>(), next = (try routes.get(start)).first
  while next is some(id) {
    path.push(id)
    next = (routes.get(power.target(id)) else panic("a route leads to a state that has one")).first
  }

  path
}

// The rest of this file is only for the proof of `routes_to`.

spec fn are_real(power: PowerTable, goal: Kind, routes: Routes) -> Bool {
  every state, route in routes { has_path_within(power, state, goal, route.steps) }
}

spec fn are_open(power: PowerTable, routes: Routes) -> Bool {
  every _, route in routes {
    if route.first is some(id) { not power.is_blocked(id) }
  }
}

spec fn has_goals(power: PowerTable, goal: Kind, routes: Routes) -> Bool {
  every state: Id<State> {
    if power.states.has(state) and power.states.at(state).kind == goal { routes.has(state) }
  }
}

spec fn has_source(power: PowerTable, id: Id<Transition>, routes: Routes) -> Bool {
  if power.sources.owner_of(id) is some(from) and power.states.at(from).kind != :off {
    routes.has(from) or power.is_blocked(id)
  } else {
    true
  }
}

spec fn has_ways_into(power: PowerTable, state: Id<State>, routes: Routes) -> Bool {
  every id: Id<Transition> {
    if power.targets.owner_of(id) == state { has_source(power, id, routes) }
  }
}

// Once the search has nothing left to add, it has every state that has a path.
proof fn misses_nothing(
  power: PowerTable,
  goal: Kind,
  routes: Routes,
  state: Id<State>,
  steps: Int,
) {
  require has_goals(power, goal, routes)
  require every reached, _ in routes { has_ways_into(power, reached, routes) }
  decreases steps

  claim if has_path_within(power, state, goal, steps) { routes.has(state) }

  if steps > 0 {
    prove every next: Id<State> {
      if has_path_within(power, next, goal, steps - 1) { routes.has(next) }
    } by {
      misses_nothing(power, goal, routes, next, steps - 1)
    }
  }
}
