// Compares whole sessions with a plain model of the rules, which calls none of the program's code.
import system { FakeStdout }
import unix { FakeStderr }
import ./table_text

// Names that could be taken for each other, or for a word of the language.
table Signal | text: Str {
  a          | "a"
  a_1        | "a_1"
  upper_a    | "A"
  keyword    | "when"
}

table Place | text: Str {
  on        | "on"
  nap       | "nap"
  off       | "off"
  a         | "a"
  keyword   | "when"
  odd       | "true_"
}

table Pin | bit: Int {
  first   | 0
  second  | 1
  ninth   | 9
  tenth   | 10
  last    | 63
}

type Role = active | sleep | off

type Formula =
  | constant(Bool)
  | signal(Signal)
  | negation(Formula)
  | product(Formula, Formula)
  | sum(Formula, Formula)

fn Formula.is_true_on(self, high: [Signal]) -> Bool {
  match self {
    :constant(value) => value
    :signal(signal) => high.has(signal)
    :negation(inner) => not inner.is_true_on(high)
    :product(left, right) => left.is_true_on(high) and right.is_true_on(high)
    :sum(left, right) => left.is_true_on(high) or right.is_true_on(high)
  }
}

fn Formula.signals(self) -> List<Signal> {
  match self {
    :constant(_) => []
    :signal(signal) => [signal]
    :negation(inner) => inner.signals()
    :product(left, right) | :sum(left, right) => left.signals() + right.signals()
  }
}

// One way to type it, which isn't how it's written back.
fn Formula.typed(self) -> Text {
  match self {
    :constant(value) => "{value}"
    :signal(signal) => signal.text
    :negation(inner) => "! {inner.typed()}"
    :product(left, right) => "({left.typed()}&&{right.typed()})"
    :sum(left, right) => "({left.typed()}||{right.typed()})"
  }
}

// How it's written beside an operator that binds this tightly: 0 for `|`, 1 for `&` and 2 for `!`.
fn Formula.written(self, binding: Int = 0) -> Text {
  (text, own_binding) = match self {
    :constant(_) | :signal(_) => (@typed(), 2)
    :negation(inner) => ("!{inner.written(2)}", 2)
    :product(left, right) => ("{left.written(1)} & {right.written(1)}", 1)
    :sum(left, right) => ("{left.written(0)} | {right.written(0)}", 0)
  }

  if own_binding < binding { "({text})" } else { text }
}

// Every choice of which of these signals are high.
fn levels_of(signals: [Signal]) -> List<List<Signal>> {
  first = signals.first() else return [[]]
  others = levels_of(signals[1..])
  others + others.map(high => high + [first])
}

fn can_all_be_true(formulas: [Formula]) -> Bool {
  levels_of(Signal.all).any(high => formulas.all(formula => formula.is_true_on(high)))
}

data Row { from: Place, to: Place, guard: Formula }

fn Row.arrow(self) -> Text { "{@from.text} -> {@to.text}" }

fn Row.written(self) -> Text {
  if @guard == :constant(true) { @arrow() } else { "{@arrow()} when {@guard.written()}" }
}

fn Row.overlaps(self, other: Row) -> Bool {
  @from == other.from and can_all_be_true([@guard, other.guard])
}

// What's left of this row once the other is preferred.
fn Row.giving_way_to(self, preferred: Row) -> Row {
  if not @overlaps(preferred) { return self }
  new_part = match preferred.guard {
    :negation(inner) => inner
    else => Formula.negation(preferred.guard)
  }

  if @written() == @arrow() { return Row { ..self, guard: new_part } }
  Row { ..self, guard: :product(@guard, new_part) }
}

data Pull { place: Place, signal: Signal, is_high: Bool }

fn Pull.level(self) -> Str {
  if @is_high { "high" } else { "low" }
}

type Step =
  | add_signal(Signal, Pin)
  | remove_signal(Signal)
  | add_state(Place, Role)
  | remove_state(Place)
  | add_pull(Pull)
  | remove_pull(Place, Signal)
  | add_row(Row)
  | prefer_row(Row)
  | remove_row(Row)
  | remove_arrow(from: Place, to: Place)

fn Step.line(self) -> Text {
  match self {
    :add_signal(signal, pin) => "signal {signal.text} {pin.bit}"
    :remove_signal(signal) => "remove signal {signal.text}"
    :add_state(place, role) => "state {place.text} {role.name}"
    :remove_state(place) => "remove state {place.text}"
    :add_pull(pull) => "hold {pull.place.text} {pull.signal.text} {pull.level()}"
    :remove_pull(place, signal) => "remove hold {place.text} {signal.text}"
    :add_row(row) => "transition {row.arrow()} when {row.guard.typed()}"
    :prefer_row(row) => "prefer {row.arrow()} when {row.guard.typed()}"
    :remove_row(row) => "remove transition {row.arrow()} when {row.guard.typed()}"
    :remove_arrow(from, to) => "remove transition {from.text}->{to.text}"
  }
}

data Model {
  signals: Map<Signal, Pin> = Map(),
  places: Map<Place, Role> = Map(),
  pulls: List<Pull> = [],
  rows: List<Row> = [],
}

fn Model.pulls_in(self, place: Place) -> List<Pull> {
  @pulls.filter(pull => pull.place == place).sorted_by(pull => @signals[pull.signal].bit)
}

fn Model.is_well_formed(self, row: Row) -> Bool {
  @places.has(row.from)
    and @places.has(row.to)
    and row.guard.signals().all(signal => @signals.has(signal))
    and can_all_be_true([row.guard])
}

fn Model.allows(self, step: Step) -> Bool {
  match step {
    :add_signal(signal, pin) => not @signals.has(signal) and not @signals.values().has(pin)
    :remove_signal(signal) => @signals.has(signal)
      and not @rows.any(row => row.guard.signals().has(signal))
      and not @pulls.any(pull => pull.signal == signal)
    :add_state(place, _) => not @places.has(place)
    :remove_state(place) => @places.has(place)
    :add_pull(pull) => @places.has(pull.place)
      and @signals.has(pull.signal)
      and not @pulls_in(pull.place).any(other => other.signal == pull.signal)
    :remove_pull(place, signal) => @pulls_in(place).any(pull => pull.signal == signal)
    :add_row(row) => @is_well_formed(row) and not @rows.any(other => other.overlaps(row))
    :prefer_row(row) =>
      @is_well_formed(row) and @rows.all(other => can_all_be_true([other.giving_way_to(row).guard]))
    :remove_row(row) => @rows.any(other => other.written() == row.written())
    :remove_arrow(from, to) => @rows.count(row => row.from == from and row.to == to) == 1
  }
}

fn Model.apply(edit self, step: Step) {
  match step {
    :add_signal(signal, pin) => @signals[signal] = pin
    :remove_signal(signal) => @signals.retain((other, _) => other != signal)
    :add_state(place, role) => @places[place] = role
    :remove_state(place) => {
      @places.retain((other, _) => other != place)
      @rows.retain(row => row.from != place and row.to != place)
      @pulls.retain(pull => pull.place != place)
    }
    :add_pull(pull) => @pulls.push(pull)
    :remove_pull(place, signal) =>
      @pulls.retain(pull => pull.place != place or pull.signal != signal)
    :add_row(row) => @rows.push(row)
    :prefer_row(row) => @rows = @rows.map(other => other.giving_way_to(row)) + [row]
    :remove_row(row) => @rows.retain(other => other.written() != row.written())
    :remove_arrow(from, to) => @rows.retain(row => row.from != from or row.to != to)
  }
}

// The guard's answer on each word that its state allows.
fn Model.answers(self, row: Row) -> List<Bool> {
  pulls = @pulls_in(row.from)
  levels_of(Signal.all)
    .filter(high => pulls.all(pull => high.has(pull.signal) == pull.is_high))
    .map(high => row.guard.is_true_on(high))
}

fn Model.blocks(self, row: Row) -> Bool { not @answers(row).has(true) }

fn Model.leads(self, start: Place, goal: Role) -> Bool {
  var reached: List<Place> = [start]
  open_rows = @rows.filter(row => not @blocks(row))
  for _ in Place.all {
    for row in open_rows {
      if reached.has(row.from) and @places.get(row.from) != :off { reached.push_unique(row.to) }
    }
  }

  reached.any(place => @places.get(place) == goal)
}

fn Model.rows_in_order(self) -> List<Row> {
  @places.keys().flat_map(place => @rows.filter(row => row.from == place))
}

fn Model.forced_rows(self) -> List<Row> {
  @rows_in_order()
    .filter(row => not @answers(row).has(false) and can_all_be_true([:negation(row.guard)]))
}

fn Row.note(self) -> Text { "note: holds force {@written()}" }
fn Model.notes(self) -> List<Text> { @forced_rows().map(row => row.note()) }

// What an allowed step says that it narrowed, and then what it notes.
fn Model.remarks_on(self, step: Step) -> List<Text> {
  var narrowed = List<Row>(), already_forced = @forced_rows(), after = copy self
  if step is :prefer_row(preferred) {
    narrowed = @rows.filter(row => row.overlaps(preferred)).map(row => row.giving_way_to(preferred))
    already_forced = already_forced.map(row => row.giving_way_to(preferred))
  }

  after.apply(step)
  narrowed.map(row => "narrowed {row.written()}")
    + after.forced_rows().filter(row => not already_forced.has(row)).map(row => row.note())
}

// What `check` finds wrong.
fn Model.problems(self) -> List<Text> {
  places = @places.keys()
  asleep = places.filter(place => @places.get(place) == :sleep and not @leads(place, :active))
  stuck = places.filter(place => not @leads(place, :off))
  blocked = @rows_in_order().filter(row => @blocks(row)).map(row => row.written())
  var problems = List<Text>()
  if not blocked.is_empty() { problems.push("holds block {blocked.join(", ")}") }
  if not @places.values().has(:active) { problems.push("no active state") }
  if not asleep.is_empty() { problems.push("no wake path from {listed(asleep)}") }
  if not @places.values().has(:off) {
    problems.push("no off state")
  } else if not stuck.is_empty() {
    problems.push("no path to off from {listed(stuck)}")
  }

  problems
}

fn listed(places: [Place]) -> Text { places.map(place => place.text).join(", ") }

// The table's lines, without the blank ones.
fn Model.lines(self) -> List<Text> {
  signals = @signals.entry_list().sorted_by(entry => entry.value.bit)
  signals.map(entry => Step.add_signal(entry.key, entry.value).line())
    + @places.map((place, role) => Step.add_state(place, role).line())
    + @places.keys().flat_map(place => @pulls_in(place)).map(pull => Step.add_pull(pull).line())
    + @rows_in_order().map(row => "transition {row.written()}")
}

// Few random steps would be accepted, so the other moves make one that fits the table so far.
type Move =
  | step(Step)
  | add_free_row(Row)
  | prefer_signal(row_at: u8, signal_at: u8, is_high: Bool)
  | remove_row_at(u8)
  | pull_on_row(row_at: u8, signal_at: u8, is_high: Bool)
  | remove_pull_at(u8)

fn item_at<T: Copy>(items: [T], at: u8) -> T? {
  if items.is_empty() { none } else { items[at % items.size] }
}

fn Model.step_for(self, move: Move) -> Step? {
  match move {
    :step(step) => step
    :add_free_row(row) => {
      var guard = row.guard
      if @rows.first_where(other => other.from == row.from) is some(rival) {
        guard = :product(guard, :negation(rival.guard))
      }

      :add_row(Row { ..row, guard })
    }
    :prefer_signal(row_at, signal_at, is_high) => {
      row = try item_at(@rows, row_at)
      signal = Formula.signal(try item_at(@signals.keys(), signal_at))
      :prefer_row(Row { ..row, guard: if is_high { signal } else { :negation(signal) } })
    }
    :remove_row_at(at) => :remove_row(try item_at(@rows, at))
    :pull_on_row(row_at, signal_at, is_high) => {
      row = try item_at(@rows, row_at)
      :add_pull(Pull {
        place: row.from,
        signal: try item_at(row.guard.signals(), signal_at),
        is_high,
      })
    }
    :remove_pull_at(at) => {
      pull = try item_at(@pulls, at)
      :remove_pull(pull.place, pull.signal)
    }
  }
}

// Sessions start from a finished table, or few would ever reach one.
const opening: List<Step> = [
  :add_signal(:a_1, :last),
  :add_signal(:keyword, :tenth),
  :add_signal(:a, :ninth),
  :add_state(:on, :active),
  :add_state(:nap, :sleep),
  :add_state(:off, :off),
  :add_row(Row { from: :on, to: :off, guard: :product(:signal(:a), :signal(:a_1)) }),
  :add_row(Row { from: :nap, to: :on, guard: :signal(:a) }),
  :add_row(Row { from: :off, to: :on, guard: :negation(:signal(:a)) }),
]

with Stdout = FakeStdout {}, Stderr = FakeStderr {}

// What a line printed, or why it was refused.
type Reply = printed(Text) | refused(Text)

fn reply(edit shell: Shell, line: Str) -> Reply {
  Stdout.out.clear()
  Stderr.bytes.clear()
  shell.run(line, :editor) catch Mistake(mistake) { return :refused(mistake.message) }
  :printed(Stdout.out.utf8_lossy())
}

// What the latest line said that it narrowed, and the notes that it gave.
fn remarks_given() -> List<Text> {
  remarks = Stderr.bytes.utf8_lossy()
  remarks.lines().filter(line => line.cut(' ').0 is "narrowed" | "note:").map(line => "{line}")
}

fn Model.word_of(self, high: [Signal]) -> u64 {
  high.map(signal => u64(1) << @signals[signal].bit).sum()
}

// Expects each state to go where the model says, whichever signals are high.
fn expect_same_behavior(take power: PowerTable, model: Model) {
  var shell = Shell.new(power, :standard_output)
  for high in levels_of(model.signals.keys()) {
    word = model.word_of(high)
    for place, _ in model.places {
      changes = model.pulls_in(place).filter(pull => pull.is_high != high.has(pull.signal))
      as_read =
        Signal.all.filter(signal => high.has(signal) != changes.any(pull => pull.signal == signal))
      remarks = changes.map(pull => "{pull.signal.text} is held {pull.level()}\n").join("")
      taken = model.rows.first_where(row => row.from == place and row.guard.is_true_on(as_read))
      outcome = taken?.written() else "stays in {place.text}"
      expect reply(edit shell, "step {place.text} {word}") is :printed(text)
        and text.starts_with("{remarks}0x{model.word_of(as_read).hex(1)} (")
        and text.ends_with("): {outcome}\n")
    }
  }
}

test "a session agrees with a plain model" (moves: List<Move>) {
  var shell = Shell.new(PowerTable.new(), :standard_output), model = Model {}, is_unwritten = false
  for move in opening.map(step => Move.step(step)) + moves {
    step = model.step_for(move) else continue
    is_allowed = model.allows(step)
    expect (rehearsed(shell.power, step.line()) is not none) == is_allowed
    expect (reply(edit shell, step.line()) is :printed(_)) == is_allowed
    expect remarks_given() == if is_allowed { model.remarks_on(step) } else { [] }
    if is_allowed { model.apply(step) }
    is_unwritten = is_unwritten or is_allowed
    expect shell.has_unwritten_changes == is_unwritten

    :printed(text) = reply(edit shell, "show") else panic("show is never refused")
    expect text.lines().filter(line => not line.is_empty()).map(line => "{line}") == model.lines()
    expect table_text.format(edits.read_table(text)) == text

    problems = model.problems().join("; ")
    if problems.is_empty() {
      expect reply(edit shell, "check") is :printed(_) and remarks_given() == model.notes()
      expect reply(edit shell, "write") == :printed(text)
      is_unwritten = false
    } else {
      expect reply(edit shell, "check") == :refused("unfinished: {problems}")
      expect remarks_given() == model.notes()
      expect reply(edit shell, "write") is :refused(_) and Stdout.out.is_empty()
    }

    expect remarks_given().is_empty()
    expect shell.has_unwritten_changes == is_unwritten
  }

  expect_same_behavior(shell.power, model)
  expect_same_behavior(edits.read_table(table_text.format(shell.power)), model)
}
