// Compares whole sessions with a plain model of the rules, which calls none of the program's code.
import system { FakeStdout }
import ./table_text

table Signal | bit: Int {
  a          | 0
  b          | 63
}

table Place | kind: Str {
  on        | "active"
  nap       | "sleep"
  deep      | "sleep"
  off       | "off"
}

// `truth` has a character for each of the four levels of a and b.
table Condition | text: Str         | truth: Str {
  a             | "a"               | "-x-x"
  not_a         | "!a"              | "x-x-"
  only_b        | "b & !a"          | "--x-"
  both          | "a & b"           | "---x"
  neither       | "!(a | b)"        | "x---"
  same          | "a & b | !a & !b" | "x--x"
  impossible    | "b & !b"          | "----"
}

data Row { from: Place, to: Place, condition: Condition }

type Step =
  | add_signal(Signal)
  | remove_signal(Signal)
  | add_state(Place)
  | remove_state(Place)
  | add_row(Row)
  | remove_row(Row)

fn Row.line(self) -> Text {
  "transition {@from.name} -> {@to.name} when {@condition.text}"
}

fn Step.line(self) -> Text {
  match self {
    :add_signal(signal) => "signal {signal.name} {signal.bit}"
    :remove_signal(signal) => "remove signal {signal.name}"
    :add_state(place) => "state {place.name} {place.kind}"
    :remove_state(place) => "remove state {place.name}"
    :add_row(row) => row.line()
    :remove_row(row) => "remove {row.line()}"
  }
}

data Model { signals: List<Signal> = [], places: List<Place> = [], rows: List<Row> = [] }

fn Model.allows(self, step: Step) -> Bool {
  match step {
    :add_signal(signal) => not @signals.has(signal)
    :remove_signal(signal) =>
      @signals.has(signal) and not @rows.any(row => row.condition.text.contains(signal.name))
    :add_state(place) => not @places.has(place)
    :remove_state(place) => @places.has(place)
    :add_row(row) => @places.has(row.from)
      and @places.has(row.to)
      and Signal.all.all(
        signal => @signals.has(signal) or not row.condition.text.contains(signal.name)
      )
      and row.condition.truth.has('x')
      and not @rows.any(other => other.from == row.from and overlap(other.condition, row.condition))
    :remove_row(row) => @rows.has(row)
  }
}

fn overlap(first: Condition, second: Condition) -> Bool {
  [0, 1, 2, 3].any(word => first.truth[word] == 'x' and second.truth[word] == 'x')
}

fn Model.apply(edit self, step: Step) {
  match step {
    :add_signal(signal) => @signals.push(signal)
    :remove_signal(signal) => @signals.retain(other => other != signal)
    :add_state(place) => @places.push(place)
    :remove_state(place) => {
      @places.retain(other => other != place)
      @rows.retain(row => row.from != place and row.to != place)
    }
    :add_row(row) => @rows.push(row)
    :remove_row(row) => @rows.retain(other => other != row)
  }
}

fn Model.leads(self, start: Place, goal: Place) -> Bool {
  var reached: List<Place> = [start]
  for _ in Place.all {
    for row in @rows {
      if reached.has(row.from) and row.from != :off { reached.push_unique(row.to) }
    }
  }

  reached.has(goal)
}

fn Model.is_finished(self) -> Bool {
  @places.has(:on)
    and @places.has(:off)
    and @places.all(place => @leads(place, :off) and (place.kind != "sleep" or @leads(place, :on)))
}

// The table's lines, without the blank ones.
fn Model.lines(self) -> List<Text> {
  @signals.sorted_by(signal => signal.bit).map(signal => Step.add_signal(signal).line())
    + @places.map(place => Step.add_state(place).line())
    + @places.flat_map(place => @rows.filter(row => row.from == place).map(row => row.line()))
}

// Sessions start from a finished table, or few would ever reach one.
const opening: List<Step> = [
  :add_signal(:b),
  :add_signal(:a),
  :add_state(:on),
  :add_state(:nap),
  :add_state(:off),
  :add_row(Row { from: :on, to: :off, condition: :both }),
  :add_row(Row { from: :nap, to: :on, condition: :a }),
  :add_row(Row { from: :off, to: :on, condition: :not_a }),
]

fn accepts(edit shell: Shell, line: Str) -> Bool {
  shell.run(line) catch Mistake(_) { return false }
  true
}

test "a session agrees with a plain model" (steps: List<Step>) with Stdout = FakeStdout {} {
  var shell = Shell.new(PowerTable.new(), :standard_output), model = Model {}
  for step in opening + steps {
    is_allowed = model.allows(step)
    expect accepts(edit shell, step.line()) == is_allowed
    if is_allowed { model.apply(step) }

    Stdout.out.clear()
    expect accepts(edit shell, "write") == model.is_finished()
    if not model.is_finished() { expect accepts(edit shell, "show") }
    text = Stdout.out.utf8_lossy()
    expect text.lines().filter(line => not line.is_empty()).map(line => "{line}") == model.lines()
    expect table_text.format(edits.read_table(text)) == text
  }
}
