// Where the finished table goes. Nothing else in the program writes a file.
import file_changes { Snapshot }
import io
import ./checks { is_finished }
import ./power_table { PowerTable }
import ./syntax { Mistake }
import ./table_text

// `seen` is what the file held when this shell last read or wrote it.
pub type Destination = standard_output | file(path: Path, seen: Snapshot)

const header = "# Written by power-table, which doesn't keep comments.\n\n"

// Fails with a Mistake if the file can't be saved, since the shell should then stay open.
pub fn Destination.write(edit self, power: PowerTable, should_overwrite: Bool) {
  proved require is_finished(power)

  :file(path, seen) = edit self else return io.write_stdout(table_text.format(power))
  text = header + table_text.format(power)
  {
    if should_overwrite { seen = file_changes.snapshot(path) }
    seen.replace_if_unchanged(path, text)
  } catch e {
    if e.reason is not :changed { fail Mistake { message: "not written: {e}" } }
    fail Mistake {
      message: "not written, as the file has changed since it was read; overwrite replaces it",
    }
  }

  seen = Snapshot { bytes: copy text.bytes }
  io.print_error("written")
}
