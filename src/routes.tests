import ./guard { Guard }

// Builds a table whose states are numbered from 0. Each edge of a state is taken on a different
// word.
fn table_of(kinds: [Kind], edges: [(Int, Int)]) -> (PowerTable, List<Id<State>>) {
  var power = PowerTable.new(), states = List<Id<State>>()
  for bit in 0..64 { power.add_signal("bit{bit}", bit) }
  for number, kind in kinds { states.push(power.add_state("s{number}", kind)) }
  for (from, to) in edges {
    var guard = Guard.signal(to)
    for lower in 0..to { guard = :both(guard, :negated(:signal(lower))) }
    _ = power.add_transition(states[from], states[to], guard)
  }

  (power, states)
}

fn states_on_path(power: PowerTable, start: Id<State>, goal: Kind) -> List<Id<State>>? {
  (try shortest_path(power, start, goal)).map(id => power.target(id))
}

test "a path takes the fewest transitions, and none from the goal itself" {
  (power, s) = table_of([:active, :sleep, :sleep, :off], [(0, 1), (1, 2), (2, 3), (1, 3), (2, 1)])
  expect states_on_path(power, s[0], :off) == some([s[1], s[3]])
  expect states_on_path(power, s[3], :off) is some([])
}

test "sleeps that only lead to each other have no path" {
  (power, s) = table_of([:active, :sleep, :sleep, :off], [(0, 1), (1, 2), (2, 1), (0, 3)])
  expect shortest_path(power, s[each(1, 2)], each(:active, :off)) is none
}

test "a wake path may go through another sleep, but not through off" {
  (power, s) = table_of([:active, :sleep, :sleep, :sleep, :off], [(1, 0), (2, 1), (3, 4), (4, 0)])
  expect states_on_path(power, s[2], :active) == some([s[1], s[0]])
  expect shortest_path(power, s[3], :active) is none
}

test "a path goes around a transition for as long as it's blocked" {
  var (power, s) = table_of([:active, :sleep, :sleep], [(1, 0), (1, 2), (2, 0)])
  power.add_hold(s[1], 0, :low)
  expect states_on_path(power, s[1], :active) == some([s[2], s[0]])
  power.add_hold(s[2], 0, :low)
  expect shortest_path(power, s[1], :active) is none
  power.remove_hold(s[1], 0)
  expect states_on_path(power, s[1], :active) == some([s[0]])
}

type Number = Int where 0 <= it < 7

// Counts the transitions to the goal by trying every walk, from the shortest up.
fn fewest_steps(kinds: [Kind], edges: [(Int, Int)], start: Int, goal: Kind) -> Int? {
  var ends: List<Int> = [start]
  for steps in 0..kinds.size {
    if ends.any(end => kinds[end] == goal) { return steps }
    ends = edges.filter(((from, _)) => ends.has(from) and kinds[from] != :off).map(((_, to)) => to)
  }

  none
}

test "a path can be walked, and none is shorter" (drawn: List<(Number, Number)>) {
  kinds: List<Kind> = [:sleep, :sleep, :sleep, :sleep, :sleep, :active, :off]
  var edges = List<(Int, Int)>()
  for (from, to) in drawn { edges.push_unique((from, to)) }
  (power, states) = table_of(kinds, edges)
  for goal in [Kind.active, :off] {
    for number, start in states {
      path = shortest_path(power, start, goal)
      expect path?.size == fewest_steps(kinds, edges, number, goal)
      var here = start
      steps = path else continue
      for id in steps {
        expect power.source(id) == here and power.states.at(here).kind != :off
        here = power.target(id)
      }

      expect power.states.at(here).kind == goal
    }
  }
}
