part of table_grammar

// ## Writing

pub spec fn is_whole_lines(text: [u8]) -> Bool { text.size == 0 or text[text.size - 1] == '\n' }

pub proof fn lines_join(first: [u8], second: [u8]) {
  require is_whole_lines(first)
  decreases first.size

  claim (first + second).line_list() == first.line_list() + second.line_list()

  if first.size > 0 {
    spec end = first.find_or_end('\n')
    prove (first + second).find_or_end('\n') == end
    prove (first + second)[end + 1..] == first[end + 1..] + second
    lines_join(first[end + 1..], second)
  }
}

pub proof fn line_is_added(text: [u8], line: [u8]) {
  require is_whole_lines(text), is_plain(line)

  claim (text + line + "\n").line_list() == text.line_list() + [line]

  lines_join(text, line + "\n")
  prove (line + "\n").find_or_end('\n') == line.size
}
