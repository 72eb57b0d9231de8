// The rest of a script or a paste may rely on a line that was refused, and so mustn't be saved.
// This is the whole of that rule.
import ./commands
import ./syntax { Mistake, token_list, tokens_of }

// Where a line came from. A plain terminal is one without the line editor.
pub type Origin = pipe(line_number: Int) | plain_terminal | editor

pub type WriteStop = every_write(refused_line: Int) | next_write

// What a write is told when it's stopped.
pub fn WriteStop.refusal(self) -> Mistake {
  message = match self {
    :every_write(refused_line) => "not written, as line {refused_line} was refused"
    :next_write => "not written, as a line was refused; repeat to write anyway"
  }

  Mistake { message }
}

// Returns the stop that's in force once this line has been refused. Nothing else changes one.
pub fn stop_after_refusal(stop: WriteStop?, line: Str, origin: Origin) -> WriteStop? {
  if stop is some(:every_write(_)) { return stop }

  // Checks and writes don't count, so that a script can try them before its table is finished.
  tokens = tokens_of(line)
  if tokens.first() is some("check" | "write" | "overwrite") {
    // A real write uses up the stop on the next one, but a mistyped one doesn't.
    is_write = (commands.parse(tokens) catch _ { none }) is some(:write(_))
    return if is_write { none } else { stop }
  }

  match origin {
    :pipe(line_number) => :every_write(line_number)
    :plain_terminal => :next_write  // Someone is there to see the refusal, and repeat the write.
    :editor => stop                 // The editor tries all of a paste before any of it runs.
  }
}

// This is for claims, so it's kept apart from the test that the code makes.
pub spec fn is_check_or_write(line: Str) -> Bool {
  token_list(line.bytes).first() is some("check" | "write" | "overwrite")
}
