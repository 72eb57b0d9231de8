// Where the finished table goes. Nothing else in the program writes a file.
import file_changes { Snapshot }
import io
import ./checks { is_finished }
import ./power_table { PowerTable }
import ./syntax { Mistake }
import ./table_grammar { comments_are_ignored, describes }
import ./table_text

// `seen` is what the file held when this shell last read or wrote it.
pub type Destination = standard_output | file(path: Path, seen: Snapshot)

const header_line = "# Written by power-table, which doesn't keep comments."
const header = header_line + "\n\n"

// Fails with a Mistake if the file can't be saved, since the shell should then stay open.
pub fn Destination.write(edit self, power: PowerTable, should_overwrite: Bool) {
  proved require is_finished(power)

  // All that's saved or printed is that table, and it only succeeds once one of those has.
  claim before Snapshot.replace_if_unchanged(_, _, saved, _) { describes(saved.line_list(), power) }
  claim before io.write_stdout(printed) { describes(printed.line_list(), power) }
  claim never uses files except [files.read, Snapshot.replace_if_unchanged]
  claim never uses Stdout except [io.write_stdout]
  claim if succeeds {
    Snapshot.replace_if_unchanged returned _ or io.write_stdout returned _
  }

  // Unless it's told to overwrite, it only replaces what this shell last read or wrote.
  claim before Snapshot.replace_if_unchanged(replaced, _, _, _) {
    should_overwrite or old self is :file(_, last_seen) and replaced.bytes == last_seen.bytes
  }

  // Nor does it replace a person's comments.
  claim before Snapshot.replace_if_unchanged(replaced, _, _, _) {
    should_overwrite or not has_comments(replaced)
  }

  claim if fails { identical(self, old self) }
  claim if succeeds and self is :file(_, now_seen) {
    any Snapshot.replace_if_unchanged(_, _, saved, _) returned _ { now_seen.bytes == saved }
  }

  :file(path, seen) = edit self else return io.write_stdout(table_text.format(power))
  if not should_overwrite and has_comments(seen) { fail refusal_over_comments(path, seen) }

  body = table_text.format(power)
  proof comments_are_ignored(header.bytes, body.bytes, power)
  text = header + body
  {
    expected = if should_overwrite { file_changes.snapshot(path) } else { seen }
    expected.replace_if_unchanged(path, text)
  } catch io.Error(e) {
    fail not_saved(e)
  }

  seen = Snapshot { bytes: copy text.bytes }
  io.print_error("written")
}

// Someone else's change is reported first, since an overwrite would lose that too.
fn refusal_over_comments(path: Path, seen: Snapshot) -> Mistake {
  now = file_changes.snapshot(path) catch e { return not_saved(e) }
  if now.bytes != seen.bytes { return file_has_changed() }
  Mistake { message: "not written, as the file has comments; overwrite drops them" }
}

fn not_saved(e: io.Error) -> Mistake {
  if e.reason is :changed { file_has_changed() } else { Mistake { message: "not written: {e}" } }
}

fn file_has_changed() -> Mistake {
  Mistake {
    message: "not written, as the file has changed since it was read; overwrite replaces it",
  }
}

// A file isn't opened if it has a `#` outside a comment, so any but the header's is a person's.
fn has_comments(file: Snapshot) -> Bool {
  bytes = file.bytes else return false
  unmarked = bytes.strip_prefix("\u{feff}") else bytes
  unmarked.lines().any(line => line.has('#') and line != header_line)
}
