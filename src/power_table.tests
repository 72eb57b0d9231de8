// Returns a table with two signals, and its two states.
fn sample() -> (PowerTable, Id<State>, Id<State>) {
  var power = PowerTable.new()
  power.add_signal("button", 0)
  power.add_signal("lid", 1)
  on = power.add_state("on", :active)
  off = power.add_state("off", :off)
  (power, on, off)
}

test "a name or a bit can't be used twice" {
  var (power, _, _) = sample()
  expect power.add_signal("lid", 2) fails :signal_exists("lid")
  expect power.add_signal("timer", 1) fails :bit_taken(1)
  expect power.add_state("on", :sleep) fails :state_exists("on")
}

test "guards that can both be true are refused, but only from the same state" {
  var (power, on, off) = sample()
  first = power.add_transition(on, off, :signal(0))
  expect power.add_transition(on, on, :signal(1)) fails Refusal.overlaps(first, 0b11)
  second = power.add_transition(on, off, :both(:signal(1), :negated(:signal(0))))
  _ = power.add_transition(off, on, :signal(0))

  expect power.step(on, 0b00) is none
  expect power.step(on, 0b11) == first and power.step(on, 0b10) == second
}

test "a guard that can never be true is refused" {
  var (power, on, off) = sample()
  expect power.add_transition(on, off, :both(:signal(0), :negated(:signal(0)))) fails :never_true
}

test "a signal can't be removed while a guard names it" {
  var (power, on, off) = sample()
  user = power.add_transition(on, off, :negated(:signal(0)))
  expect power.remove_signal(0) fails Refusal.signal_in_use(0, user)
  power.remove_signal(1)
  power.remove_transition(user)
  power.remove_signal(0)
  expect power.signals.is_empty()
}

test "a removed state takes its transitions with it, and frees their guards" {
  var (power, on, off) = sample()
  nap = power.add_state("nap", :sleep)
  _ = power.add_transition(on, nap, :signal(0))
  _ = power.add_transition(nap, nap, :signal(0))
  _ = power.add_transition(nap, off, :negated(:signal(0)))
  kept = power.add_transition(off, on, :signal(0))
  power.remove_state(nap)
  expect power.transitions.ids() == [kept]

  // The new state may reuse the old one's slot, but gets none of its links.
  again = power.add_state("nap", :sleep)
  expect power.step(again, 1) is none
  _ = power.add_transition(on, off, :signal(0))
}
