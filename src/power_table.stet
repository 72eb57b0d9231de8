// The table, and the rules that every change to it keeps. A change that would break one is
// refused. The rules about paths are in routes.stet, since a table only meets those once it's done.
import idmap { Groups, Id, IdMap, NamedIdMap }
import ./guard { Bit, Guard, is_high }
import ./holds { Holds, Level }
import ./signal_names { Signals, are_well_named, find_signal, names_only }
import ./solver { can_be_true, can_both_be_true, find_word, shared_word }
import ./syntax { is_valid_name }

pub type Kind = active | sleep | off

// `rank` keeps states and transitions in the order they were added, which an IdMap doesn't.
pub data State { kind: Kind, rank: Int, holds: Holds }
pub data Transition { guard: Guard, rank: Int }

pub type States = NamedIdMap<Text, State>

pub type Refusal =
  | signal_exists(name: Text)
  | bit_taken(Bit)
  | signal_in_use(bit: Bit, user: Id<Transition>)
  | signal_held(state: Id<State>, bit: Bit)
  | state_exists(name: Text)
  | already_held(state: Id<State>, bit: Bit)
  | never_true
  | overlaps(rival: Id<Transition>, word: u64)
  | covers(rival: Id<Transition>)
  | nests_too_deeply(rival: Id<Transition>)

pub type PowerTable {
  pub readonly signals: Signals = Map(),
  pub readonly states: States = NamedIdMap.new(),
  pub readonly transitions: IdMap<Transition> = IdMap.new(),
  pub readonly sources: Groups<State, Transition> = Groups.new(),
  pub readonly targets: Groups<State, Transition> = Groups.new(),

  // This is kept up to date, since the table is checked after every change and a search can be
  // slow.
  pub readonly blocked: Set<Id<Transition>> = Set(),
  next_rank: Int = 0,
}
  // A name is one word, and stands for one signal or one state. The table's text relies on that.
  claim are_well_named(@signals)
  claim every state: Id<State> {
    if @states.has(state) {
      is_valid_name(@states.name_of(state)) and @states.find(@states.name_of(state)) == state
    }
  }

  // Every hold names a declared signal.
  claim every state: Id<State> {
    every bit: Bit {
      if held_level(@states, state, bit) is not none { @signals.has(bit) }
    }
  }

  // No transition dangles.
  claim @sources.joins(@states.by_id, @transitions) and @targets.joins(@states.by_id, @transitions)
  claim every id: Id<Transition> {
    if @transitions.has(id) {
      @sources.owner_of(id) is not none and @targets.owner_of(id) is not none
    }
  }

  // Every guard names only declared signals, and is true on some word.
  claim every id: Id<Transition> {
    if @transitions.get(id) is some(transition) {
      names_only(transition.guard, @signals) and can_be_true(transition.guard)
    }
  }

  // No state has two transitions whose guards can both be true at once.
  claim every a: Id<Transition> {
    every b: Id<Transition> {
      if a != b
          and @transitions.has(a)
          and @transitions.has(b)
          and @sources.owner_of(a) == @sources.owner_of(b) {
        not can_both_be_true(@transitions.at(a).guard, @transitions.at(b).guard)
      }
    }
  }

  // `blocked` has just the transitions that are.
  claim every id: Id<Transition> { @blocked.has(id) == @is_blocked(id) }

// True if the transition's guard is true on no word that its state allows.
pub spec fn PowerTable.is_blocked(self, id: Id<Transition>) -> Bool {
  @transitions.get(id) is some(transition)
    and @sources.owner_of(id) is some(from)
    and @states.get(from) is some(state)
    and not state.holds.leave_open(transition.guard)
}

// True if the state is in both tables with the same name, kind and rank, or is in neither.
pub spec fn PowerTable.agrees_on_state(self, other: PowerTable, state: Id<State>) -> Bool {
  @states.has(state) == other.states.has(state)
    and if @states.has(state) {
      @states.at(state).kind == other.states.at(state).kind
        and @states.at(state).rank == other.states.at(state).rank
        and @states.name_of(state) == other.states.name_of(state)
    }
}

// True if the state holds the same signals at the same levels in both tables.
pub spec fn PowerTable.agrees_on_holds(self, other: PowerTable, state: Id<State>) -> Bool {
  every bit: Bit {
    held_level(@states, state, bit) == held_level(other.states, state, bit)
  }
}

// True if the tables differ at most in whether, or how, this state holds this signal.
pub spec fn PowerTable.agrees_but_for_hold(
  self,
  other: PowerTable,
  state: Id<State>,
  bit: Bit,
) -> Bool {
  identical(@signals, other.signals)
    and (every id: Id<Transition> { @agrees_on_transition(other, id) })
    and every owner: Id<State> {
      @agrees_on_state(other, owner) and every held: Bit {
        (owner == state and held == bit)
          or held_level(@states, owner, held) == held_level(other.states, owner, held)
      }
    }
}

// True if the transition is in both tables with the same guard, rank and ends, or is in neither.
pub spec fn PowerTable.agrees_on_transition(self, other: PowerTable, id: Id<Transition>) -> Bool {
  identical(@transitions.get(id), other.transitions.get(id))
    and @sources.owner_of(id) == other.sources.owner_of(id)
    and @targets.owner_of(id) == other.targets.owner_of(id)
}

pub fn PowerTable.new() -> PowerTable { PowerTable {} }

// Returns none if the state doesn't hold that bit, or there's no such state.
pub fn held_level(states: States, state: Id<State>, bit: Bit) -> Level? {
  (try states.get(state)).holds.level_of(bit)
}

pub fn PowerTable.source(self, id: Id<Transition>) -> Id<State> {
  require @transitions.has(id)

  @sources.owner_of(id) else panic("every transition has a source")
}

pub fn PowerTable.target(self, id: Id<Transition>) -> Id<State> {
  require @transitions.has(id)

  @targets.owner_of(id) else panic("every transition has a target")
}

// States are written in the order they were added, so they have only that one.
pub fn PowerTable.states_in_order(self) -> List<Id<State>> {
  claim every state: Id<State> { result.has(state) == @states.has(state) }

  @states.by_id.ids().sorted_by(state => @states.at(state).rank)
}

pub fn PowerTable.transitions_in_written_order(self) -> List<Id<Transition>> {
  claim every id: Id<Transition> { result.has(id) == @transitions.has(id) }

  @in_written_order(@transitions.ids())
}

// Sorts them as the table's text has them: by their FROM states, and then as they were added.
pub fn PowerTable.in_written_order(self, ids: [Id<Transition>]) -> List<Id<Transition>> {
  claim every id: Id<Transition> { result.has(id) == ids.has(id) }

  ids.sorted_by(id => (@states.at(@source(id)).rank, @transitions.at(id).rank))
}

// Sorts them oldest first, whichever states they leave.
pub fn PowerTable.in_added_order(self, ids: [Id<Transition>]) -> List<Id<Transition>> {
  ids.sorted_by(id => @transitions.at(id).rank)
}

pub fn PowerTable.add_signal(edit self, name: Str, bit: Bit) {
  proved require is_valid_name(name)

  // It adds just that signal, and is only refused if the name or the bit is taken.
  claim fails == ((old @signals).has(bit) or any other: Bit { (old @signals).get(other) == name })
  claim if fails { identical(self, old self) } else { @signals.get(bit) == name }
  claim every other: Bit {
    other == bit or @signals.get(other) == (old @signals).get(other)
  }

  claim identical(self, PowerTable { ..old self, signals: @signals })

  if find_signal(@signals, name) is not none { fail Refusal.signal_exists(name) }
  if @signals.has(bit) { fail Refusal.bit_taken(bit) }
  @signals[bit] = name
}

pub fn PowerTable.add_state(edit self, name: Str, kind: Kind) -> Id<State> {
  proved require is_valid_name(name)

  // It adds just that state, and is only refused if the name is taken.
  claim fails == any state: Id<State> {
    (old @states).has(state) and (old @states).name_of(state) == name
  }

  claim if fails { identical(self, old self) }
  claim if succeeds {
    not (old @states).has(result)
      and @states.has(result)
      and @states.name_of(result) == name
      and @states.at(result).kind == kind
      and every other: Id<State> { other == result or @agrees_on_state(old self, other) }
  }

  claim every state: Id<State> { @agrees_on_holds(old self, state) }
  claim identical(self, PowerTable { ..old self, states: @states, next_rank: @next_rank })

  id = @states.add(name, State { kind, rank: @next_rank, holds: Holds.new() })
    else fail Refusal.state_exists(name)
  @next_rank += 1
  id
}

pub fn PowerTable.add_hold(edit self, state: Id<State>, bit: Bit, level: Level) {
  proved require @states.has(state), @signals.has(bit)

  // It adds just that hold, and is only refused if the state already holds the signal.
  claim fails == (held_level(old @states, state, bit) is not none)
  claim if fails { identical(self, old self) } else { held_level(@states, state, bit) == level }
  claim @agrees_but_for_hold(old self, state, bit)

  if held_level(@states, state, bit) is not none { fail Refusal.already_held(state, bit) }
  @set_hold(state, bit, level)
}

fn PowerTable.set_hold(edit self, state: Id<State>, bit: Bit, level: Level?) {
  proved require @states.has(state), level is none or @signals.has(bit)
  claim held_level(@states, state, bit) == level and @agrees_but_for_hold(old self, state, bit)

  holds = @states.at(state).holds.with_level(bit, level)
  @states.at(state).holds = holds
  ways_out = @sources.members_of(state)
  for at, id in ways_out {
    // Only the state's remaining transitions can be out of date.
    invariant every other: Id<Transition> {
      ways_out[at..].has(other) or @blocked.has(other) == @is_blocked(other)
    }

    if holds.are_blocking(@transitions.at(id).guard) {
      @blocked.add(id)
    } else {
      _ = @blocked.swap_remove(id)
    }
  }
}

// Returns why a transition with this guard can't leave the state, if it can't.
fn PowerTable.objection(self, from: Id<State>, guard: Guard) -> Refusal? {
  claim (result is none) == @has_room_for(from, guard)
  claim if result is some(:overlaps(rival, word)) {
    @sources.owner_of(rival) == from
      and @transitions.at(rival).guard.is_true_on(word)
      and guard.is_true_on(word)
  }

  if find_word(guard) is none { return :never_true }
  for rival in @sources.members_of(from) {
    if shared_word(@transitions.at(rival).guard, guard) is some(word) {
      return :overlaps(rival, word)
    }
  }

  none
}

pub spec fn PowerTable.has_room_for(self, from: Id<State>, guard: Guard) -> Bool {
  can_be_true(guard) and every rival in @sources.members_of(from) {
    not can_both_be_true(@transitions.at(rival).guard, guard)
  }
}

pub fn PowerTable.add_transition(
  edit self,
  from: Id<State>,
  to: Id<State>,
  guard: Guard,
) -> Id<Transition> {
  proved require @states.has(from), @states.has(to), names_only(guard, @signals)

  // A transition is only refused if it would break a rule.
  claim succeeds == (old self).has_room_for(from, guard)
  claim if fails { identical(self, old self) }
  claim if succeeds {
    @transitions.has(result)
      and @transitions.at(result).guard == guard
      and @sources.owner_of(result) == from
      and @targets.owner_of(result) == to
  }

  // Nothing else changes.
  claim identical(@signals, old @signals) and identical(@states, old @states)
  claim if succeeds {
    not (old @transitions).has(result)
      and every other: Id<Transition> { other == result or @agrees_on_transition(old self, other) }
  }

  if @objection(from, guard) is some(refusal) { fail refusal }
  is_blocked = @states.at(from).holds.are_blocking(guard)
  id = @transitions.add(Transition { guard, rank: @next_rank })
  if is_blocked { @blocked.add(id) }
  @sources.put(from, id)
  @targets.put(to, id)
  @next_rank += 1
  id
}

// Gives a transition a guard that's true on no new word, and so can't overlap another. Returns the
// guard that it had.
pub fn PowerTable.narrow_transition(edit self, id: Id<Transition>, guard: Guard) -> Guard {
  proved require @transitions.has(id), names_only(guard, @signals), can_be_true(guard)
  proved require every word: u64 {
    if guard.is_true_on(word) { @transitions.at(id).guard.is_true_on(word) }
  }

  claim @transitions.has(id) and @transitions.at(id).guard == guard
  claim result == (old @transitions).at(id).guard

  // Nothing else changes.
  claim @transitions.at(id).rank == (old @transitions).at(id).rank
  claim every other: Id<Transition> { other == id or @agrees_on_transition(old self, other) }
  claim identical(self, PowerTable { ..old self, transitions: @transitions, blocked: @blocked })

  if @states.at(@source(id)).holds.are_blocking(guard) { @blocked.add(id) }
  replace(edit @transitions.at(id).guard, guard)
}

pub fn PowerTable.remove_signal(edit self, bit: Bit) {
  claim fails
    == ((any id: Id<Transition> {
      (old @transitions).get(id) is some(transition) and transition.guard.mentions(bit)
    }) or any state: Id<State> { held_level(old @states, state, bit) is not none })

  claim if fails { identical(self, old self) } else { not @signals.has(bit) }

  // Nothing else changes.
  claim every other: Bit {
    other == bit or @signals.get(other) == (old @signals).get(other)
  }

  claim identical(self, PowerTable { ..old self, signals: @signals })

  for id in @transitions.ids() {
    if is_high(@transitions.at(id).guard.named_bits(), bit) { fail Refusal.signal_in_use(bit, id) }
  }

  holders = @states.by_id.ids().filter(state => held_level(@states, state, bit) is not none)
  if holders.min_by(state => @states.at(state).rank) is some(first) {
    fail Refusal.signal_held(first, bit)
  }

  _ = @signals.swap_remove(bit)
}

pub fn PowerTable.remove_hold(edit self, state: Id<State>, bit: Bit) {
  proved require @states.has(state)

  claim held_level(@states, state, bit) is none and @agrees_but_for_hold(old self, state, bit)

  @set_hold(state, bit, none)
}

pub fn PowerTable.remove_transition(edit self, id: Id<Transition>) {
  claim not @transitions.has(id)

  // Nothing else changes.
  claim identical(@signals, old @signals) and identical(@states, old @states)
  claim every other: Id<Transition> { other == id or @agrees_on_transition(old self, other) }

  _ = @sources.remove_member(id)
  _ = @targets.remove_member(id)
  _ = @blocked.swap_remove(id)
  _ = @transitions.remove(id)
}

// Returns true if the transition leaves the state or leads to it.
pub fn PowerTable.touches(self, id: Id<Transition>, state: Id<State>) -> Bool {
  @sources.owner_of(id) == state or @targets.owner_of(id) == state
}

pub fn PowerTable.remove_state(edit self, state: Id<State>) {
  // The state's own transitions go with it, and no others do.
  claim not @states.has(state)
  claim every id: Id<Transition> {
    @transitions.has(id) == ((old @transitions).has(id) and not (old self).touches(id, state))
  }

  // Nothing else changes.
  claim identical(@signals, old @signals)
  claim every other: Id<State> {
    other == state or (@agrees_on_state(old self, other) and @agrees_on_holds(old self, other))
  }

  claim every id: Id<Transition> {
    if @transitions.has(id) { @agrees_on_transition(old self, id) }
  }

  while (@sources.members_of(state).last() else @targets.members_of(state).last()) is some(id) {
    invariant identical(@signals, old @signals) and identical(@states, old @states)
    invariant every other: Id<Transition> {
      if @transitions.has(other) {
        @agrees_on_transition(old self, other)
      } else {
        not (old @transitions).has(other) or (old self).touches(other, state)
      }
    }

    @remove_transition(id)
  }

  _ = @states.remove(state)
}

// Returns the transition that a state takes on a signal word, or none if it stays as it is.
pub fn PowerTable.step(self, from: Id<State>, word: u64) -> Id<Transition>? {
  require @states.has(from)

  // The device never has a choice: any transition whose guard is true on the word, as the state
  // reads it, is the one that's returned.
  claim every id: Id<Transition> {
    (result == id)
      == (@sources.owner_of(id) == from
        and @transitions.at(id).guard.is_true_on(@states.at(from).holds.applied_to(word)))
  }

  claim if result is some(id) { not @is_blocked(id) }

  as_read = @states.at(from).holds.applied_to(word)
  for id in @sources.members_of(from) {
    if @transitions.at(id).guard.evaluate(as_read) { return id }
  }

  none
}
