const sample = """
  signal button 0
  signal lid 5

  state on active
  state nap sleep
  state off off

  transition on -> nap when !lid & !button
  transition on -> off when button
  transition nap -> on when lid
  transition nap -> on when button & !lid
  transition off -> on

  """

// Returns what was removed or narrowed, or why the line was refused.
fn run(edit power: PowerTable, line: Str) -> Text {
  {
    match commands.parse(tokens_of(line)) {
      some(:declare(declaration)) => {
        _ = declare(edit power, declaration)
        ""
      }
      some(:prefer(arrow)) =>
        prefer(edit power, arrow).narrowed.map(id => table_text.transition(power, id)).join("; ")
      some(:remove(removal)) => remove(edit power, removal).join("; ")
      else => panic("the line should change the table")
    }
  } catch mistake {
    mistake.message
  }
}

expect table_text.format(read_table(sample)) == sample
expect table_text.format(read_table("# nothing yet\r\n\r\n")) == ""
expect read_table("state a off\nremove state a") fails BadLine { number: 2, .. }

test "a refused line says why, and changes nothing" {
  var power = read_table(sample)
  for (line, reason) in [
    ("signal lid 1", "there's already a signal named lid"),
    ("signal timer 5", "bit 5 is already lid"),
    ("signal timer 64", `expected a bit from 0 to 63, but found "64"`),
    ("state nap off", "there's already a state named nap"),
    ("state deep asleep", "usage: state NAME active|sleep|off"),
    ("transition on nap", "usage: transition FROM -> TO [when GUARD]"),
    ("transition on -> deep", "there's no state named deep"),
    ("transition on -> on when timer", "there's no signal named timer"),
    ("transition on -> on when lid & !lid", "that guard can never hold"),
    (
      "transition on -> on when lid",
      "overlaps on -> off when button: both hold on 0x21 (button, lid)",
    ),
    ("transition off -> off", "overlaps off -> on: both hold on 0x0 (no signals)"),
    ("remove signal lid", "lid is used by on -> nap when !lid & !button"),
    ("remove transition nap -> off", "there's no transition nap -> off"),
    ("remove transition on -> off when lid", "there's no transition on -> off when lid"),
    ("remove transition nap -> on", `2 transitions go nap -> on; add "when GUARD" to say which`),
    ("add state", `there's no command "add"; try help`),
  ] {
    expect run(edit power, line) == reason
    expect table_text.format(power) == sample
  }

  expect run(edit power, each("signal true 1", "state 3v3 off")).contains("can't be a name")
}

test "a transition is picked by its guard, however that's spaced" {
  var power = read_table(sample)
  expect run(edit power, "remove transition nap->on when (button&&!lid)")
    == "nap -> on when button & !lid"
  expect run(edit power, "remove transition nap -> on") == "nap -> on when lid"
  expect run(edit power, "remove transition off -> on when true") == "off -> on"
}

test "a removal leaves the rest in order" {
  var power = read_table(sample)
  expect run(edit power, "remove state on").split(';').count() == 5
  expect run(edit power, "remove signal button") == ""
  expect table_text.format(power) == "signal lid 5\n\nstate nap sleep\nstate off off\n"
}

// The proofs don't say that a written table is accepted, and this limit is the likeliest way that
// one wouldn't be.
test "a guard that's nested as deeply as it can be is still accepted once it's written" {
  (opening, closing, levels) =
    each(("!", "", 1), ("lid & (button | ", ")", 1), ("!(button | ", ")", 2))
  count = 999 / levels
  guard = opening.repeat(count) + "!".repeat(999 % levels) + "lid" + closing.repeat(count)
  var power = read_table(sample + "state deep sleep")
  expect run(edit power, "transition deep -> on when ({guard})") == "the guard is nested too deeply"
  expect run(edit power, "transition deep -> on when {guard}") == ""
  text = table_text.format(power)
  expect text.ends_with(" when {guard}\n") and table_text.format(read_table(text)) == text
}

const held = """
  signal a 1
  signal b 5

  state on active
  state nap sleep
  state off off

  hold on b high
  hold nap a low
  hold nap b high
  hold off a high

  transition nap -> on when b

  """

test "holds are written by state and then by bit, wherever their lines were" {
  shuffled = """
    signal b 5
    state on active
    state nap sleep
    hold nap b high
    transition nap -> on when b
    signal a 1
    state off off
    hold off a high
    hold nap a low
    hold on b high
    """
  expect table_text.format(read_table(each(held, shuffled))) == held
  expect read_table("signal a 0\nhold on a low\nstate on active") fails BadLine { number: 2, .. }
}

test "a line that's refused over a hold says why, and changes nothing" {
  var power = read_table(held)
  for (line, reason) in [
    ("hold deep a low", "there's no state named deep"),
    ("hold nap c low", "there's no signal named c"),
    ("hold nap a low", "a is already held low in nap"),
    ("hold nap a high", "a is already held low in nap"),
    ("hold nap b low", "b is already held high in nap"),
    ("hold on a", "usage: hold STATE SIGNAL low|high"),
    ("hold on a Low", "usage: hold STATE SIGNAL low|high"),
    ("remove hold deep a", "there's no state named deep"),
    ("remove hold nap c", "there's no signal named c"),
    ("remove hold on a", "a isn't held in on"),
    ("remove signal a", "a is held low in nap"),
    ("remove signal b", "b is used by nap -> on when b"),
    ("transition nap -> off when a", "overlaps nap -> on when b: both hold on 0x22 (a, b)"),
    ("transition on -> off when b & !b", "that guard can never hold"),
  ] {
    expect run(edit power, line) == reason
    expect table_text.format(power) == held
  }
}

test "a hold goes by itself or with its state, and then frees its signal" {
  var power = read_table(held)
  expect run(edit power, "remove state nap") == "nap -> on when b; hold nap a low; hold nap b high"
  expect run(edit power, "remove signal a") == "a is held high in off"
  expect run(edit power, "remove hold off a") == "hold off a high"
  expect run(edit power, "remove signal a") == ""

  // The new state may reuse the old one's slot, but gets none of its holds.
  expect run(edit power, "state nap sleep") == ""
  expect table_text.format(power)
    == "signal b 5\n\nstate on active\nstate off off\nstate nap sleep\n\nhold on b high\n"
}

test "a refused prefer says why, and narrows nothing" {
  var power = read_table(sample)
  usage = "usage: prefer FROM -> TO when GUARD"
  covered = "could never be taken; remove it first"
  for (line, reason) in [
    ("prefer on -> off", usage),
    ("prefer on to off when lid", usage),
    ("prefer on -> off when", `expected a signal, "!" or "(" at the end of the line`),
    ("prefer deep -> off when lid", "there's no state named deep"),
    ("prefer on -> deep when lid", "there's no state named deep"),
    ("prefer on -> off when timer", "there's no signal named timer"),
    ("prefer on -> off when lid & !lid", "that guard can never hold"),
    ("prefer nap -> on when lid", "nap -> on when lid {covered}"),
    ("prefer nap -> off when true", "nap -> on when lid {covered}"),
    ("prefer off -> off when lid | !lid", "off -> on {covered}"),

    // The first of nap's transitions could be narrowed, but the second can't.
    ("prefer nap -> off when button", "nap -> on when button & !lid {covered}"),
  ] {
    expect run(edit power, line) == reason
    expect table_text.format(power) == sample
  }
}

test "narrowed transitions are in written order, even after a removal" {
  var power = read_table(sample + "signal hot 9\ntransition on -> on when lid & !button")
  expect run(edit power, "remove transition on -> nap") == "on -> nap when !lid & !button"
  expect run(edit power, "prefer on -> nap when hot")
    == "on -> off when button & !hot; on -> on when lid & !button & !hot"
}

test "a prefer is refused just if a narrowed guard would be too deep to read back" {
  // Narrowing puts the old guard in parentheses, and the new one in `!( )`.
  (old_depth, new_depth, fits) = each((998, 997, true), (999, 1, false), (2, 998, false))
  arrow = "deep -> on when lid | {"!".repeat(old_depth)}button"
  var power = read_table(sample + "signal hot 9\nstate deep sleep\ntransition {arrow}")
  before = table_text.format(power)
  answer = run(edit power, "prefer deep -> off when hot & {"!".repeat(new_depth)}lid")
  after = table_text.format(power)
  if fits {
    expect answer.starts_with("deep -> on when (lid | ") and after.contains(answer)
    expect table_text.format(read_table(after)) == after
  } else {
    expect answer == "narrowing {arrow} would nest its guard too deeply" and after == before
  }
}
