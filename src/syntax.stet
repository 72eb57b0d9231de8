// The tokens that commands and guards are made of.
part proofs/syntax

// What's wrong with a line, in words for the person who typed it.
pub data Mistake { message: Text }

pub const word_chars = ascii_set_where(c => c is 'a'..='z' | 'A'..='Z' | '0'..='9' | '_')
const blanks = ascii_set(" \t\r")

// Names are written as in C, since that's where most of them end up.
pub spec fn is_valid_name(token: [u8]) -> Bool {
  token.size > 0
    and token[0] is not '0'..='9'
    and (every c in token { is_word_char(c) })
    and token != "true"
    and token != "false"
}

pub spec fn is_word_char(c: u8) -> Bool { c is 'a'..='z' | 'A'..='Z' | '0'..='9' | '_' }

pub fn is_name(token: Str) -> Bool {
  claim result == is_valid_name(token)

  first = token.get(0) else return false
  not first.is_digit()
    and token.bytes.all(c => word_chars.has(c))
    and token != "true"
    and token != "false"
}

// What a line's tokens are.
pub spec fn token_list(line: [u8]) -> List<List<u8>> { tokens_from(line, true) }

// `is_apart` is true at the start of the line and after a space.
spec fn tokens_from(line: [u8], is_apart: Bool) -> List<List<u8>> {
  decreases line.size

  if line.size == 0 or (line[0] == '#' and is_apart) { return [] }
  if line[0] is ' ' | '\t' | '\r' { return tokens_from(line[1..], true) }
  size = token_size(line)
  [line[..size]] + tokens_from(line[size..], false)
}

// A token is a whole word, a two-character operator, or else one character.
pub spec fn token_size(text: [u8]) -> Int {
  require text.size > 0
  claim 0 < result <= text.size

  if is_word_char(text[0]) {
    return text.find_where(c => not is_word_char(c)) else text.size
  }

  if text.starts_with("->") or text.starts_with("&&") or text.starts_with("||") { return 2 }
  min(utf8_width(text[0]), text.size)
}

// Splits a line into words and punctuation, and leaves out any comment. A `#` only starts a comment
// after a space, or else an active-low name such as SLP_S3# would hide the rest of a guard.
pub fn tokens_of(line: Str) -> List<Str> {
  claim result == token_list(line)

  var rest = line, tokens = List<Str>()
  loop {
    invariant tokens + tokens_from(rest, tokens.is_empty()) == token_list(line)

    start = rest.bytes.skip(0, blanks)
    is_apart = start > 0 or tokens.is_empty()
    proof blanks_are_skipped(rest, tokens.is_empty(), start)
    rest = rest[start..]
    if rest.is_empty() or (rest[0] == '#' and is_apart) { return tokens }

    size = first_token_size(rest)
    tokens.push(rest[..size])
    rest = rest[size..]
  }
}

fn first_token_size(text: Str) -> Int {
  require not text.is_empty()
  claim result == token_size(text)

  word_size = text.bytes.skip(0, word_chars)
  if word_size > 0 { return word_size }
  if text.starts_with("->") or text.starts_with("&&") or text.starts_with("||") { return 2 }
  (_, size) = text.bytes.decode_char(0) else panic("a Str is UTF-8")
  size
}

pub fn unexpected(wanted: Str, found: Str?) -> Mistake {
  token = found else return Mistake { message: "expected {wanted} at the end of the line" }
  Mistake { message: "expected {wanted}, but found \"{token}\"" }
}

expect tokens_of(" S0->S3 when !(a&&b)|é # why").join(" ") == "S0 -> S3 when ! ( a && b ) | é"
expect tokens_of("SLP_S3# & lid").join(" ") == "SLP_S3 # & lid"
expect tokens_of(each("", " \t", "# note")).is_empty()
expect is_name(each("S0ix", "_3v3", "off"))
expect not is_name(each("", "3v3", "a-b", "é", "true", "false"))
