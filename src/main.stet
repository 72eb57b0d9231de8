// power-table [FILE]
import cli
import file_changes
import io
import ./destination { Destination }
import ./edits { BadLine }
import ./interactive
import ./power_table { PowerTable }
import ./shell { Shell }
import ./syntax { Mistake }
import ./write_stop { is_check_or_write }

// A shell for building a device's power-state table. Type help in it to see its commands.
data Options {
  file: cli.File?,  // the table to start from, if it exists, and where write saves it
}

Options is cli.Cli { file as "FILE" }

// Files only change by way of a function whose callers prove that the table is finished.
claim never uses files except [files.read, Destination.write]

fn open_shell(file: cli.File?) -> Shell {
  named = file else return Shell.new(PowerTable.new(), :standard_output)
  seen = file_changes.snapshot(named.path())
  text = if seen.bytes is some(bytes) { bytes.utf8_lossy() } else { "" }
  Shell.new(edits.read_table(text.trim_prefix("\u{feff}")), :file(named.path(), seen))
}

// Runs the lines of standard input, and goes on after one that's refused. Returns 1 if any was.
fn run_piped_lines(edit shell: Shell) -> u8 {
  // A table is only written if every earlier line ran, apart from checks and writes.
  claim before Destination.write(_, _, _) { only_checks_and_writes_failed() }

  var input = io.stdin(), number = 0, exit_code: u8 = 0
  while not shell.wants_to_quit and input.read_line() is some(bytes) {
    invariant shell.write_stop is some(:every_write(_)) or only_checks_and_writes_failed()

    number += 1
    shell.run(bytes.utf8_lossy(), :pipe(number)) catch Mistake(mistake) {
      io.print_error("error: line {number}: {mistake.message}")
      exit_code = 1
    }
  }

  if shell.has_unwritten_changes { io.print_error("the latest changes weren't written") }
  exit_code
}

spec fn only_checks_and_writes_failed() -> Bool {
  every Shell.run(_, line, _) failed _ { is_check_or_write(line) }
}

fn run(edit shell: Shell) -> u8 {
  // Only piped input can end with unwritten changes and no question.
  claim if succeeds and shell.has_unwritten_changes {
    Terminal.is_terminal(:input) returned false or last interactive.agrees_to_leave returned true
  }

  if not Terminal.is_terminal(:input) { return run_piped_lines(edit shell) }
  interactive.run(edit shell)
  0
}

fn main() -> u8 {
  options = cli.read<Options>("power-table") catch e { return cli.report(e) }
  {
    var shell = open_shell(options.file)
    run(edit shell)
  } catch failure {
    io.print_error(match failure {
      BadLine(bad) => "power-table: line {bad.number} of the file: {bad.message}"
      else => "power-table: {failure}"
    })

    2
  }
}
