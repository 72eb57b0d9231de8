// The tokens that commands and guards are made of.
import scan

// What's wrong with a line, in words for the person who typed it.
pub data Mistake { message: Text }

pub const word_chars = ascii_set_where(c => c is 'a'..='z' | 'A'..='Z' | '0'..='9' | '_')
const blanks = ascii_set(" \t\r")

// Names are written as in C, since that's where most of them end up.
pub spec fn is_valid_name(token: [u8]) -> Bool {
  token.size > 0
    and token[0] is not '0'..='9'
    and (every c in token { is_word_char(c) })
    and token != "true"
    and token != "false"
}

pub spec fn is_word_char(c: u8) -> Bool { c is 'a'..='z' | 'A'..='Z' | '0'..='9' | '_' }

pub fn is_name(token: Str) -> Bool {
  claim result == is_valid_name(token)

  first = token.get(0) else return false
  not first.is_digit()
    and token.bytes.all(c => word_chars.has(c))
    and token != "true"
    and token != "false"
}

// Splits a line into words and punctuation, and leaves out any comment. A `#` only starts a comment
// after a space, or else an active-low name such as SLP_S3# would hide the rest of a guard.
pub fn tokens_of(line: Str) -> List<Str> {
  var input = scan.new(line), tokens = List<Str>()
  loop {
    is_apart = not input.eat_while(blanks).is_empty() or tokens.is_empty()
    next = input.peek() else return tokens
    if next == '#' and is_apart { return tokens }

    start = input.offset()
    if input.eat_while(word_chars).is_empty() {
      _ = input.eat("->") or input.eat("&&") or input.eat("||") or input.eat("{next}")
    }

    tokens.push(input.text_since(start))
  }
}

pub fn unexpected(wanted: Str, found: Str?) -> Mistake {
  token = found else return Mistake { message: "expected {wanted} at the end of the line" }
  Mistake { message: "expected {wanted}, but found \"{token}\"" }
}

expect tokens_of(" S0->S3 when !(a&&b)|é # why").join(" ") == "S0 -> S3 when ! ( a && b ) | é"
expect tokens_of("SLP_S3# & lid").join(" ") == "SLP_S3 # & lid"
expect tokens_of(each("", " \t", "# note")).is_empty()
expect is_name(each("S0ix", "_3v3", "off"))
expect not is_name(each("", "3v3", "a-b", "é", "true", "false"))
