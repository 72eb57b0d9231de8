import ./solver { find_word }

const abc: Signals = Map.of_pairs([(0, "a"), (1, "b"), (2, "c")])

fn read_guard(text: Str) -> Guard { parse(tokens_of(text), abc) }

// The words from 0 to 7 on which the guard is true.
fn words_of(text: Str) -> List<Int> {
  guard = read_guard(text)
  [0, 1, 2, 3, 4, 5, 6, 7].filter(word => guard.evaluate(u64(word)))
}

test "the operators bind as they do in C" {
  expect words_of(each("a | b & c", "c && b || a")) == [1, 3, 5, 6, 7]
  expect words_of("(a | b) & c") == [5, 6, 7]
  expect words_of("!a & b") == [2, 6]
  expect words_of("!(a & b) & true") == [0, 1, 2, 4, 5, 6]
  expect words_of("!!c | false") == [4, 5, 6, 7]
}

expect format(read_guard("((a)&&(b&c))|(!(a|b)&(!c|a))"), abc) == "a & b & c | !(a | b) & (!c | a)"

test "a narrowed guard has only the parentheses it needs, and is simplified in just two ways" {
  for (guard, other, narrowed) in [
    ("a & b", "b | c", "a & b & !(b | c)"),
    ("a | b", "c", "(a | b) & !c"),
    ("a", "!b & !c", "a & !(!b & !c)"),
    ("a & !b", "b", "a & !b & !b"),
    ("a", "(!b)", "a & b"),
    ("a", "!!b", "a & !b"),
    ("a", "!!!b", "a & !!b"),
    ("a", "!(b | c)", "a & (b | c)"),
    ("a", "!(b & c)", "a & b & c"),
    ("true", "a", "!a"),
    ("true", "!(a | b)", "a | b"),
    ("!false", "a", "!false & !a"),
    ("true & true", "a", "true & true & !a"),
  ] {
    expect read_back(read_guard(guard).unless(read_guard(other)), abc) is some(back)
      and format(back, abc) == narrowed
  }
}

test "a guard isn't read back if narrowing has nested it too deeply" {
  deepest = read_guard("a | " + "!".repeat(999) + "b")
  expect read_back(deepest, abc) == deepest
  expect read_back(deepest.unless(:signal(2)), abc) is none
}

fn mistake_in(text: Str) -> Text {
  _ = read_guard(text) catch e { return e.message }
  "none"
}

test "a mistake is explained" {
  expect mistake_in("a & d") == "there's no signal named d"
  expect mistake_in("a &") == `expected a signal, "!" or "(" at the end of the line`
  expect mistake_in("a | 1") == `expected a signal, "!" or "(", but found "1"`
  expect mistake_in("(a | b") == `expected ")" at the end of the line`
  expect mistake_in("a b") == `expected "&" or "|", but found "b"`
  expect mistake_in("a# & b") == `expected "&" or "|", but found "#"`
  expect mistake_in(each("(", "!").repeat(100_000)) == "the guard is nested too deeply"
}

test "a long guard isn't too deep" { expect words_of("a & ".repeat(20_000) + "b") == [3, 7] }

test "a guard reads back with the same meaning and the same text" (guard: Guard) {
  var signals: Signals = Map()
  for bit in 0..64 { signals[bit] = "bit{bit}" }
  text = format(guard, signals)
  back = parse(tokens_of(text), signals)
  expect find_word(:either(:both(guard, :negated(back)), :both(back, :negated(guard)))) is none
  expect format(back, signals) == text
}
