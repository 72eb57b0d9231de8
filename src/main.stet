// power-table: a shell for building a device's power-state table.
import cli
import io
import ./shell { Shell }
import ./syntax { Mistake }

// A shell for building a device's power-state table. Type help in it to see its commands.
data Options {}

Options is cli.Cli

// Runs the lines of standard input, and goes on after one that's refused. Returns 1 if any was.
fn run_plain_lines(edit shell: Shell) -> u8 {
  var input = io.stdin(), number = 0, exit_code: u8 = 0
  while not shell.has_quit and input.read_line() is some(line) {
    number += 1
    shell.run(line.utf8_lossy()) catch Mistake(mistake) {
      io.print_error("error: line {number}: {mistake.message}")
      exit_code = 1
    }
  }

  if shell.has_unwritten_changes { io.print_error("the latest changes weren't written") }
  exit_code
}

fn main() -> u8 {
  _ = cli.read<Options>("power-table") catch e { return cli.report(e) }
  var shell = Shell.new()
  run_plain_lines(edit shell) catch e { io.report(2, "power-table: {e}") }
}
