// Runs commands. Answers and tables go to standard output, and remarks to standard error, so that
// `write` can be redirected to a file.
import idmap { Id }
import io
import ./answers
import ./checks { examine, is_finished }
import ./commands
import ./destination { Destination }
import ./edits { Change }
import ./forced { all_forced, forced_by }
import ./power_table { PowerTable, Transition }
import ./preference { prefers }
import ./syntax { Mistake, token_list, tokens_of }
import ./table_entry { Entry, adds }
import ./table_grammar { declares, is_arrow, is_declaration }
import ./table_text
import ./write_stop { Origin, WriteStop, is_check_or_write, stop_after_refusal }

// How many stranded states or blocked transitions are named after a change. `check` names them all.
const names_in_a_remark = 6

pub type Shell {
  pub readonly power: PowerTable,
  destination: Destination,
  pub readonly has_unwritten_changes: Bool = false,
  pub readonly wants_to_quit: Bool = false,
  pub readonly write_stop: WriteStop? = none,
}
  // Every change counts as unwritten, and only a write that succeeded clears that.
  claim every method { @has_unwritten_changes or identical(@power, old @power) }
  claim every method {
    if old @has_unwritten_changes and not @has_unwritten_changes {
      any Destination.write(_, written, _) returned _ { identical(written, @power) }
    }
  }

pub fn Shell.new(take power: PowerTable, take destination: Destination) -> Shell {
  Shell { power, destination }
}

// Fails with a Mistake if the line is refused, and with an io.Error if its output is lost.
pub fn Shell.run(edit self, line: Str, origin: Origin) {
  claim if fails { identical(@power, old @power) }

  // A signal, state, hold or transition line adds what it says, and nothing else.
  claim if succeeds and is_declaration(token_list(line.bytes)) {
    any added: Entry {
      adds(old @power, @power, added) and declares(token_list(line.bytes), @power, added)
    }
  }

  // A prefer line adds what it says, narrows what that would overlap, and changes nothing else.
  claim if succeeds and token_list(line.bytes).first() is some("prefer") {
    any added: Id<Transition> {
      prefers(old @power, @power, added) and is_arrow(token_list(line.bytes)[1..], @power, added)
    }
  }

  // A line that runs would have passed its rehearsal, and has the same effect on the table.
  claim if succeeds {
    rehearsed(old @power, line) is some(after) and identical(after, @power)
  }

  // Of the lines that pass their rehearsal, only a check or a write can still be refused.
  claim if fails Mistake and rehearsed(old @power, line) is not none { needs_finished_table(line) }

  // Nothing is written while there's a stop.
  claim before Destination.write(_, _, _) { (old @write_stop) is none }

  // A refused line stops writes as its origin says, unless it's a check or a write.
  claim if fails Mistake and not is_check_or_write(line) {
    match origin {
      :pipe(_) => @write_stop is some(:every_write(_))
      :plain_terminal => @write_stop is not none
      :editor => @write_stop == old @write_stop
    }
  }

  // Nothing else changes the stop, except that a refused write can use up one on the next write.
  claim fails Mistake or @write_stop == old @write_stop
  claim if old @write_stop is some(:every_write(_)) { @write_stop == old @write_stop }
  claim if is_check_or_write(line) and @write_stop != old @write_stop {
    token_list(line.bytes).first() is some("write" | "overwrite")
  }

  @dispatch(line) catch Mistake(mistake) {
    @write_stop = stop_after_refusal(@write_stop, line, origin)
    fail mistake
  }
}

fn Shell.dispatch(edit self, line: Str) {
  tokens = tokens_of(line)
  command = commands.parse(tokens) else return
  match command {
    :declare(declaration) => @note_change(:declared(edits.declare(edit @power, declaration)))
    :prefer(arrow) => @note_change(:preferred(edits.prefer(edit @power, arrow)))
    :remove(removal) => @note_change(:removed(edits.remove(edit @power, removal)))
    :ask(question) => io.write_stdout(answers.answer(@power, question))
    :check => check(@power)
    :write(should_overwrite) => @write(should_overwrite)
    :quit => @wants_to_quit = true
  }
}

// Fails as `Shell.run` would on a line that's wrong, but prints and writes nothing.
pub fn rehearse(edit power: PowerTable, line: Str) {
  tokens = tokens_of(line)
  match commands.parse(tokens) {
    some(:declare(declaration)) => _ = edits.declare(edit power, declaration)
    some(:prefer(arrow)) => _ = edits.prefer(edit power, arrow)
    some(:remove(removal)) => _ = edits.remove(edit power, removal)
    some(:ask(question)) => _ = answers.answer(power, question)
    some(:check | :write(_) | :quit) | none => {}
  }
}

// Returns the table that a rehearsal leaves, or none if it refuses the line.
fn rehearsed(take power: PowerTable, line: Str) -> PowerTable? {
  rehearse(edit power, line) catch _ { return none }
  power
}

fn needs_finished_table(line: Str) -> Bool {
  tokens = tokens_of(line)
  (commands.parse(tokens) catch _ { none }) is some(:check | :write(_))
}

pub fn Shell.take_quit_request(edit self) -> Bool { replace(edit @wants_to_quit, false) }

fn Shell.note_change(edit self, change: Change) {
  @has_unwritten_changes = true
  match change {
    :declared(_) => {}
    :preferred(preference) => for id in preference.narrowed {
      io.print_error("narrowed {table_text.transition(@power, id)}")
    }
    :removed(lines) => for line in lines { io.print_error("removed {line}") }
  }

  if forced_by(@power, change) is some(id) { note_forced(@power, id) }
  @report_status()
}

fn note_forced(power: PowerTable, id: Id<Transition>) {
  io.print_error("note: holds force {table_text.transition(power, id)}")
}

pub fn Shell.report_status(self) {
  io.print_error(examine(@power).summary(@power, names_in_a_remark))
}

fn check(power: PowerTable) {
  for id in all_forced(power) { note_forced(power, id) }
  io.write_stdout("{require_finished(power)}\n")
}

fn Shell.write(edit self, should_overwrite: Bool) {
  if @write_stop is some(stop) { fail stop.refusal() }
  _ = require_finished(@power) catch mistake {
    fail Mistake { message: "not written, as the table is {mistake.message}" }
  }

  @destination.write(@power, should_overwrite)
  @has_unwritten_changes = false
}

// Returns the check's summary if the table is finished, and otherwise fails with it.
fn require_finished(power: PowerTable) -> Text {
  claim succeeds == is_finished(power)

  findings = examine(power)
  if not findings.are_clear() { fail Mistake { message: findings.summary(power) } }
  findings.summary(power)
}
