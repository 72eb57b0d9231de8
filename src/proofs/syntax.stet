part of syntax

// Printable ASCII with no comment in it, which is all that a table's lines are written in.
pub spec fn is_plain(text: [u8]) -> Bool {
  every c in text { ' ' <= c <= '~' and c != '#' }
}

pub proof fn word_is_one_token(word: [u8]) {
  require word.size > 0, every c in word { is_word_char(c) }

  claim is_plain(word) and token_list(word) == [word]
}

// A token never runs on across a space, a `!` or a parenthesis.
pub proof fn splits_at(before: [u8], c: u8, after: [u8]) {
  require is_plain(before), c is ' ' | '!' | '(' | ')', is_plain(after)
  decreases before.size

  spec line = before + [c] + after
  claim is_plain(line)
  claim token_list(line)
    == token_list(before) + (if c == ' ' { [] } else { [[c]] }) + token_list(after)

  if before.size == 0 {
    // The line starts with c, so only `after` is left.
    prove line[1..] == after
  } else {
    spec size = token_size(before)
    prove token_size(line) == size
    splits_at(before[size..], c, after)
    prove line[size..] == before[size..] + [c] + after
    prove tokens_from(line[size..], false) == tokens_from(line[size..], true)
    prove tokens_from(before[size..], false) == tokens_from(before[size..], true)
  }
}

// Spaces join two pieces and the operator or keyword between them.
pub proof fn splits_around(before: [u8], middle: [u8], after: [u8]) {
  require is_plain(before), is_plain(middle), is_plain(after), token_list(middle) == [middle]

  spec line = before + " " + middle + " " + after
  claim is_plain(line) and token_list(line) == token_list(before) + [middle] + token_list(after)

  splits_at(before, ' ', middle)
  splits_at(before + " " + middle, ' ', after)
}

proof fn blanks_are_skipped(line: [u8], is_apart: Bool, count: Int) {
  require 0 <= count <= line.size, every at in 0..count { line[at] is ' ' | '\t' | '\r' }
  decreases count

  claim tokens_from(line, is_apart) == tokens_from(line[count..], is_apart or count > 0)

  if count > 0 { blanks_are_skipped(line[1..], true, count - 1) }
}

pub proof fn three_words(first: [u8], second: [u8], third: [u8]) {
  require every word in [first, second, third] {
    word.size > 0 and every c in word { is_word_char(c) }
  }

  spec line = first + " " + second + " " + third
  claim is_plain(line) and token_list(line) == [first, second, third]

  // Each word is one token, and the spaces keep them apart.
  splits_around(first, second, third)
}
