part of table_grammar

// ## Writing

pub spec fn is_whole_lines(text: [u8]) -> Bool { text.size == 0 or text[text.size - 1] == '\n' }

pub proof fn lines_join(first: [u8], second: [u8]) {
  require is_whole_lines(first)
  decreases first.size

  claim (first + second).line_list() == first.line_list() + second.line_list()

  if first.size > 0 {
    spec end = first.find_or_end('\n')
    prove (first + second).find_or_end('\n') == end
    prove (first + second)[end + 1..] == first[end + 1..] + second
    lines_join(first[end + 1..], second)
  }
}

pub proof fn line_is_added(text: [u8], line: [u8]) {
  require is_whole_lines(text), is_plain(line)

  claim (text + line + "\n").line_list() == text.line_list() + [line]

  lines_join(text, line + "\n")
  prove (line + "\n").find_or_end('\n') == line.size
}

// ## Reading

// True if the second table is the first with this one entry added.
pub spec fn adds(before: PowerTable, after: PowerTable, added: Entry) -> Bool {
  not has_entry(before, added)
    and has_entry(after, added)
    and (every bit: Bit {
      added == :signal(bit) or after.signals.get(bit) == before.signals.get(bit)
    })
    and (every state: Id<State> {
      added == :state(state) or after.agrees_on_state(before, state)
    })
    and every id: Id<Transition> {
      added == :transition(id) or after.agrees_on_transition(before, id)
    }
}

proof fn declaration_is_kept(
  tokens: [[u8]],
  before: PowerTable,
  after: PowerTable,
  added: Entry,
  entry: Entry,
) {
  require adds(before, after, added), declares(tokens, before, entry)

  claim declares(tokens, after, entry)

  if entry is :transition(id) and tokens.size > 4 {
    meaning_is_kept(
      tokens[1..][4..],
      before.transitions.at(id).guard,
      before.signals,
      after.signals,
    )
  }
}

pub proof fn line_is_read(
  lines: [[u8]],
  line: [u8],
  before: PowerTable,
  after: PowerTable,
  added: Entry,
) {
  require describes(lines, before),
    adds(before, after, added),
    declares(token_list(line), after, added)

  claim describes(lines + [line], after)

  prove every earlier in lines {
    every entry: Entry {
      if declares(token_list(earlier), before, entry) {
        declares(token_list(earlier), after, entry)
      }
    }
  } by {
    declaration_is_kept(token_list(earlier), before, after, added, entry)
  }
}
