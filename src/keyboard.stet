// Reads the lines that are typed at a terminal, with or without the line editor. A terminal can
// silently cut short any line that's typed while the editor isn't open, so a long one is marked.
import io
import screen_io { ScreenIo }
import sockets
import tasks
import terminal { PromptIo }
import extra/prompt { Input, LineResult }
import extra/term_ui { Completions, Validation, always_valid, no_completions }
import ./syntax { Mistake }
import ./write_stop { Origin }

// Linux keeps one byte more than this, and drops the rest of the line.
const max_line_bytes = 4094

// This stands in for the start of a line that may have been cut. No command starts this way, so the
// line is refused like any other that's wrong, whatever is left of it.
const cut_mark = "<cut short>"

// Says why a line from the keyboard was refused. If it was cut, the mistake is only about the mark.
pub fn reason_for(line: Str, mistake: Mistake) -> Text {
  if not line.starts_with(cut_mark) { return mistake.message }
  "the terminal may have cut this line short, as it's over {max_line_bytes.with_commas()} bytes"
}

// A plain terminal is one that the editor can't draw on, such as one with TERM=dumb.
pub type Keyboard = editor(screen: PromptIo) | plain_terminal(unread: List<u8>)

pub fn Keyboard.origin(self) -> Origin {
  match self {
    :editor(_) => :editor
    :plain_terminal(_) => :plain_terminal
  }
}

// Runs a whole session at the terminal, which Ctrl-C doesn't end.
pub fn with_keyboard<E>(session: fn(take Keyboard) fails E) {
  // Ctrl-C is only a key while a line is being edited. At any other time it's a signal, for which
  // `terminal.prompt` would end the program even if it's ignored further out. So there's one prompt
  // for the whole session, and the signal is ignored inside it.
  terminal.prompt(screen => {
    sockets.ignore_signals([:int], () => session(:editor(screen)))
  }) catch terminal.NoTerminal(_) {
    sockets.ignore_signals([:int], () => session(:plain_terminal([])))
  }
}

// A plain terminal only shows the input's label, and doesn't complete or validate the line.
pub fn Keyboard.read_line(
  edit self,
  edit input: Input,
  complete: fn(Str) -> Completions = no_completions,
  validate: fn(Str, Str) -> Validation = always_valid,
) -> LineResult {
  match edit self {
    :plain_terminal(unread) =>
      read_plain_line(edit unread, input.label.map(run => run.text).join(""))

    // Each provider is set up inside the one before it. So `typed_ahead` reads from the real
    // screen, and Replay then stands between that screen and the editor, to hand those keys back.
    :editor(screen) => with ScreenIo = screen, TypedAhead = typed_ahead(), ScreenIo = Replay {} {
      input.read(complete, validate)
    }
  }
}

// This takes a whole line in one read, since Ctrl-C could discard the rest of one that was read a
// byte at a time. What came after the line is left in `unread`.
fn read_plain_line(edit unread: List<u8>, label: Str) -> LineResult {
  _ = Stderr.write(label)
  while not unread.has('\n') and io.read_stdin_chunk() is some(chunk) { unread.append(chunk) }
  if unread.is_empty() {
    io.print_error("")
    return :eof
  }

  size = unread.find_or_end('\n')
  line = if size > max_line_bytes { cut_mark } else { unread[..size].utf8_lossy() }
  unread.remove_range(0, min(size + 1, unread.size))

  // Text that's pasted from a file can bring along its byte order mark and its CRs. They're
  // dropped, as they are when that file is opened or piped in.
  :text(line.trim_prefix("\u{feff}").trim_suffix("\r"))
}

// Takes the keyboard, and returns the first line that's waiting, or as much as has come. The
// terminal only cuts a line that has its buffer to itself, so later ones are safe. Call this before
// the prompt shows, since a paste that comes after that may have any length.
fn typed_ahead() -> Keys {
  ScreenIo.hold()
  var bytes = List<u8>()
  while waiting_key() is some(key) {
    bytes.push(key)
    if line_enders.has(key) { break }
    if bytes.size > max_line_bytes { return Keys { bytes: copy cut_mark.bytes } }
  }

  Keys { bytes }
}

// Returns the next key if it has already been typed. ScreenIo has no read that doesn't wait, so
// this races one against a sleep of no time. The read only wins if it needn't wait, and takes
// nothing if it loses.
fn waiting_key() -> u8? {
  (read, _) = tasks.race(() => ScreenIo.read(1), () => tasks.sleep(0s))
  if read is :bytes([key]) { key } else { none }
}

// Enter, Ctrl-C and Ctrl-D. What follows one may be for the next line.
const line_enders = ascii_set("\r\n\u{3}\u{4}")

type Keys { bytes: List<u8> }

fn Keys.next(edit self, max_bytes: Size) -> List<u8> {
  rest = @bytes.split_off(min(max_bytes, @bytes.size))
  replace(edit @bytes, rest)
}

shared port TypedAhead = Keys { next }

// Gives the editor what was typed ahead, before any other keys.
data Replay {}

Replay is ScreenIo {
  forward size, palette, is_full_screen, hold, release, draw, write, wait_for_resize, suspend

  fn read(self, max_bytes: Size) -> ScreenIo.read {
    bytes = TypedAhead.next(max_bytes)
    if bytes.is_empty() { ScreenIo.read(max_bytes) } else { :bytes(bytes) }
  }
}
