import ./commands
import ./edits { read_table }
import ./syntax { tokens_of }

const sample = """
  signal lid 0
  signal button 63
  state on active
  state nap sleep
  state deep sleep
  state off off
  transition on -> off when button
  transition nap -> on when lid & !button
  transition deep -> off
  transition off -> on
  """

fn ask(line: Str) -> Text {
  tokens = tokens_of(line)
  some(:ask(question)) = commands.parse(tokens) else panic("the line should be a question")
  answer(read_table(sample), question) catch syntax.Mistake(mistake) { mistake.message }
}

test "path lists the transitions to take" {
  expect ask("path nap") == """
    to active:
      nap -> on when lid & !button
    to off:
      nap -> on when lid & !button
      on -> off when button

    """
  expect ask("path deep") == "to active: no path that avoids off\nto off:\n  deep -> off\n"
  expect ask("path on") == "to active: already there\nto off:\n  on -> off when button\n"
  expect ask("path off") == "to off: already there\n"
  expect ask("path moon") == "there's no state named moon"
}

test "step takes signals and numbers, and ignores bits that the guard doesn't name" {
  expect ask("step nap") == "0x0 (no signals): stays in nap\n"
  expect ask("step nap lid") == "0x1 (lid): nap -> on when lid & !button\n"
  expect ask("step nap {each("0xF1", "0b11110001", "241", "240 lid")}")
    == "0xf1 (lid): nap -> on when lid & !button\n"
  expect ask("step nap {each("lid button", "0x8000000000000001")}")
    == "0x8000000000000001 (lid, button): stays in nap\n"
}

test "step refuses what isn't a word" {
  expect ask("step nap timer") == "there's no signal named timer"
  bad = each("0x10000000000000000", "18446744073709551616", "0x", "0b2", "!")
  expect ask("step nap {bad}") == "expected a signal or a 64-bit word, but found \"{bad}\""
}

expect ask("show").ends_with("transition deep -> off\ntransition off -> on\n")
expect ask("help").contains("step STATE [SIGNAL|WORD]...\n")
expect ask("help").contains("\nhold STATE SIGNAL low|high\n")
expect ask("help").contains(" | hold STATE SIGNAL | ")
expect ask("help").contains("\nprefer FROM -> TO when GUARD\n")
