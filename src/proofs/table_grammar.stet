part of table_grammar

// ## Writing

pub spec fn is_whole_lines(text: [u8]) -> Bool { text.size == 0 or text[text.size - 1] == '\n' }

// ## Reading

proof fn declaration_is_kept(
  tokens: [[u8]],
  before: PowerTable,
  after: PowerTable,
  added: Entry,
  entry: Entry,
) {
  require adds(before, after, added), declares(tokens, before, entry)

  claim declares(tokens, after, entry)

  if entry is :transition(id) and tokens.size > 4 {
    meaning_is_kept(
      tokens[1..][4..],
      before.transitions.at(id).guard,
      before.signals,
      after.signals,
    )
  }
}

pub proof fn line_is_read(
  lines: [[u8]],
  line: [u8],
  before: PowerTable,
  after: PowerTable,
  added: Entry,
) {
  require describes(lines, before),
    adds(before, after, added),
    declares(token_list(line), after, added)

  claim describes(lines + [line], after)

  prove every earlier in lines {
    every entry: Entry {
      if declares(token_list(earlier), before, entry) {
        declares(token_list(earlier), after, entry)
      }
    }
  } by {
    declaration_is_kept(token_list(earlier), before, after, added, entry)
  }
}

// ## One meaning

proof fn has_twins(lines: [[u8]], a: PowerTable, b: PowerTable) {
  require describes(lines, a), describes(lines, b)

  claim is_within(a, b)

  prove every bit: Bit {
    if a.signals.has(bit) { b.signals.get(bit) == a.signals.get(bit) }
  } by {
    signal_is_shared(lines, a, b, bit)
  }

  prove every line in lines {
    every entry: Entry {
      every twin: Entry {
        if declares(token_list(line), a, entry) and declares(token_list(line), b, twin) {
          are_alike(a, entry, b, twin)
        }
      }
    }
  } by {
    line_has_one_meaning(token_list(line), a, entry, b, twin)
  }
}

proof fn signal_is_shared(lines: [[u8]], a: PowerTable, b: PowerTable, bit: Bit) {
  require describes(lines, a), describes(lines, b), a.signals.has(bit)

  claim b.signals.get(bit) == a.signals.get(bit)

  prove has_line_for(lines, a, :signal(bit))
}

proof fn line_has_one_meaning(
  tokens: [[u8]],
  a: PowerTable,
  entry: Entry,
  b: PowerTable,
  twin: Entry,
) {
  require keeps_signals(a.signals, b.signals), declares(tokens, a, entry), declares(tokens, b, twin)

  claim are_alike(a, entry, b, twin)

  if (entry, twin) is (:transition(x), :transition(y)) and tokens.size > 4 {
    spec guard = tokens[1..][4..]
    meaning_is_kept(guard, a.transitions.at(x).guard, a.signals, b.signals)
    has_one_meaning(guard, a.transitions.at(x).guard, b.transitions.at(y).guard, b.signals)
  }
}

// ## Comments

pub proof fn comments_are_ignored(header: [u8], text: [u8], power: PowerTable) {
  require is_whole_lines(header), every line in header.line_list() { token_list(line).size == 0 }
  require describes(text.line_list(), power)

  claim describes((header + text).line_list(), power)
}

// `lines` drops a byte order mark, but a table's text has none to drop.
pub proof fn has_no_byte_order_mark(text: [u8], power: PowerTable) {
  require describes(text.line_list(), power)

  claim if text.line_list().first() is some(line) { not line.starts_with("\u{feff}") }
}
