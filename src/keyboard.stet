// Reads what's typed at a terminal, and marks a line that the terminal may have cut short. It can
// do that to any line that's typed while the editor isn't open, and says nothing.
import io
import screen_io { ScreenIo }
import tasks
import terminal { PromptIo }
import extra/prompt { LineResult }
import ./syntax { Mistake }

// Linux keeps one byte more than this, and drops the rest of the line.
const max_line_bytes = 4094

// This stands in for the start of a line that may have been cut. No command starts this way, so the
// line is refused like any other that's wrong, whatever is left of it.
const cut_mark = "<cut short>"

// Says why a line from the keyboard was refused. If it was cut, the mistake is only about the mark.
pub fn reason_for(line: Str, mistake: Mistake) -> Text {
  if not line.starts_with(cut_mark) { return mistake.message }
  "the terminal may have cut this line short, as it's over {max_line_bytes.with_commas()} bytes"
}

// There's no screen at a terminal that the editor can't draw on, such as one with TERM=dumb.
pub type Keyboard { pub readonly screen: PromptIo?, unread: List<u8> = [] }

pub fn Keyboard.new(take screen: PromptIo?) -> Keyboard { Keyboard { screen } }

// For a terminal without the editor. This takes a whole line in one read, since Ctrl-C could
// discard the rest of one that was read a byte at a time.
pub fn Keyboard.read_plain_line(edit self, label: Str) -> LineResult {
  _ = Stderr.write(label)
  while not @unread.has('\n') and io.read_stdin_chunk() is some(chunk) { @unread.append(chunk) }
  if @unread.is_empty() {
    io.print_error("")
    return :eof
  }

  size = @unread.find_or_end('\n')
  line = if size > max_line_bytes { cut_mark } else { @unread[..size].utf8_lossy() }
  @unread.remove_range(0, min(size + 1, @unread.size))
  :text(line.trim_prefix("\u{feff}").trim_suffix("\r"))
}

// Takes the keyboard, and returns the first line that's waiting, or as much as has come. The
// terminal only cuts a line that has its buffer to itself, so later ones are safe. Call this before
// the prompt shows, since a paste that comes after that may have any length.
pub fn typed_ahead() -> Keys {
  ScreenIo.hold()
  var bytes = List<u8>()
  while tasks.race(() => ScreenIo.read(1), () => tasks.sleep(0s)).0 is :bytes([key]) {
    bytes.push(key)
    if line_enders.has(key) { break }
    if bytes.size > max_line_bytes { return Keys { bytes: copy cut_mark.bytes } }
  }

  Keys { bytes }
}

// Enter, Ctrl-C and Ctrl-D. What follows one may be for the next line.
const line_enders = ascii_set("\r\n\u{3}\u{4}")

pub type Keys { bytes: List<u8> }

fn Keys.next(edit self, max_bytes: Size) -> List<u8> {
  rest = @bytes.split_off(min(max_bytes, @bytes.size))
  replace(edit @bytes, rest)
}

pub shared port TypedAhead = Keys { next }

// Gives the editor what was typed ahead, before any other keys.
pub data Replay {}

pub Replay is ScreenIo {
  forward size, palette, is_full_screen, hold, release, draw, write, wait_for_resize, suspend

  fn read(self, max_bytes: Size) -> ScreenIo.read {
    bytes = TypedAhead.next(max_bytes)
    if bytes.is_empty() { ScreenIo.read(max_bytes) } else { :bytes(bytes) }
  }
}
