// Runs commands. Answers and tables go to standard output, and remarks to standard error, so that
// `write` can be redirected to a file.
import io
import ./answers
import ./checks { examine, is_finished }
import ./commands
import ./edits
import ./power_table { PowerTable }
import ./syntax { Mistake, tokens_of }
import ./table_text

// How many stranded states are named after a change. `check` names them all.
const names_in_a_remark = 6

pub type Shell {
  pub readonly power: PowerTable,
  pub readonly has_unwritten_changes: Bool = false,
  pub readonly has_quit: Bool = false,
}

pub fn Shell.new() -> Shell { Shell { power: PowerTable.new() } }

// Fails with a Mistake if the line is refused, and with an io.Error if its output is lost.
pub fn Shell.run(edit self, line: Str) {
  claim if fails { identical(@power, old @power) }

  tokens = tokens_of(line)
  command = commands.parse(tokens) else return
  match command {
    :declare(declaration) => {
      edits.declare(edit @power, declaration)
      @note_change()
    }
    :remove(removal) => {
      for removed in edits.remove(edit @power, removal) { io.print_error("removed {removed}") }
      @note_change()
    }
    :ask(question) => io.write_stdout(answers.answer(@power, question))
    :check => print_line(require_finished(@power))
    :write => @write()
    :quit => @has_quit = true
  }
}

fn Shell.note_change(edit self) {
  @has_unwritten_changes = true
  @report_status()
}

pub fn Shell.report_status(self) {
  io.print_error(examine(@power).summary(@power, names_in_a_remark))
}

fn Shell.write(edit self) {
  _ = require_finished(@power) catch mistake {
    fail Mistake { message: "not written, as the table is {mistake.message}" }
  }

  print_finished(@power)
  @has_unwritten_changes = false
}

// Returns the check's summary if the table is finished, and otherwise fails with it.
fn require_finished(power: PowerTable) -> Text {
  claim succeeds == is_finished(power)

  findings = examine(power)
  if not findings.are_clear() { fail Mistake { message: findings.summary(power) } }
  findings.summary(power)
}

fn print_finished(power: PowerTable) {
  proved require is_finished(power)

  io.write_stdout(table_text.format(power))
}

fn print_line(line: Str) { io.write_stdout("{line}\n") }
