// Where the finished table goes. Nothing else in the program writes a file.
import file_changes { Snapshot }
import io
import ./checks { is_finished }
import ./power_table { PowerTable }
import ./syntax { Mistake }
import ./table_grammar { comments_are_ignored, describes }
import ./table_text

// `seen` is what the file held when this shell last read or wrote it.
pub type Destination = standard_output | file(path: Path, seen: Snapshot)

const header_line = "# Written by power-table, which doesn't keep comments."
const header = header_line + "\n\n"

// Fails with a Mistake if the file can't be saved, since the shell should then stay open.
pub fn Destination.write(edit self, power: PowerTable, should_overwrite: Bool) {
  proved require is_finished(power)

  // All that's saved or printed is that table, and it only succeeds once one of those has.
  claim before Snapshot.replace_if_unchanged(_, _, saved, _) { describes(saved.line_list(), power) }
  claim before io.write_stdout(printed) { describes(printed.line_list(), power) }
  claim never uses files except [files.read, Snapshot.replace_if_unchanged]
  claim never uses Stdout except [io.write_stdout]
  claim if succeeds {
    Snapshot.replace_if_unchanged returned _ or io.write_stdout returned _
  }

  // Unless it's told to overwrite, it only replaces what this shell last read or wrote.
  claim before Snapshot.replace_if_unchanged(replaced, _, _, _) {
    should_overwrite or old self is :file(_, last_seen) and replaced.bytes == last_seen.bytes
  }

  // Nor does it replace a person's comments.
  claim before Snapshot.replace_if_unchanged(replaced, _, _, _) {
    should_overwrite or not has_comments(replaced)
  }

  claim if fails { identical(self, old self) }
  claim if succeeds and self is :file(_, now_seen) {
    any Snapshot.replace_if_unchanged(_, _, saved, _) returned _ { now_seen.bytes == saved }
  }

  :file(path, seen) = edit self else return io.write_stdout(table_text.format(power))
  body = table_text.format(power)
  proof comments_are_ignored(header.bytes, body.bytes, power)
  text = header + body
  {
    if not should_overwrite and has_comments(seen) {
      // Someone else's change is reported first, since an overwrite would lose that too.
      if file_changes.snapshot(path).bytes != seen.bytes { fail io.error(path, :changed) }
      fail Mistake { message: "not written, as the file has comments; overwrite drops them" }
    }

    expected = if should_overwrite { file_changes.snapshot(path) } else { seen }
    expected.replace_if_unchanged(path, text)
  } catch io.Error(e) {
    if e.reason is not :changed { fail Mistake { message: "not written: {e}" } }
    fail Mistake {
      message: "not written, as the file has changed since it was read; overwrite replaces it",
    }
  }

  seen = Snapshot { bytes: copy text.bytes }
  io.print_error("written")
}

// A file isn't opened if it has a `#` outside a comment, so any but the header's is a person's.
fn has_comments(file: Snapshot) -> Bool {
  bytes = file.bytes else return false
  unmarked = bytes.strip_prefix("\u{feff}") else bytes
  unmarked.lines().any(line => line.has('#') and line != header_line)
}
