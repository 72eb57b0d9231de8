part of syntax

proof fn blanks_are_skipped(line: [u8], is_apart: Bool, count: Int) {
  require 0 <= count <= line.size, every at in 0..count { line[at] is ' ' | '\t' | '\r' }
  decreases count

  claim tokens_from(line, is_apart) == tokens_from(line[count..], is_apart or count > 0)

  if count > 0 { blanks_are_skipped(line[1..], true, count - 1) }
}
