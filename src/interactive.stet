// The shell at a terminal, with completion, history and a check of each line before it's entered.
import io
import extra/prompt
import extra/term_ui { Validation }
import ./completion { complete }
import ./keyboard { Keyboard, reason_for, with_keyboard }
import ./shell { Shell, rehearse }
import ./syntax { Mistake }
import ./write_stop { Origin, is_check_or_write }

pub fn run(edit shell: Shell) {
  claim if succeeds and shell.has_unwritten_changes { last agrees_to_leave returned true }

  with_keyboard(keyboard => converse(edit shell, keyboard))
}

fn converse(edit shell: Shell, take keyboard: Keyboard) {
  // It doesn't end with unwritten changes unless that was agreed to, or the terminal can't be read.
  claim if shell.has_unwritten_changes {
    if succeeds {
      last agrees_to_leave returned true
    } else {
      read_entry failed or agrees_to_leave failed
    }
  }

  io.print_error("Type help for the commands. Tab completes names.")
  shell.report_status()

  var input = prompt.Input.new("power> ", [])
  input.show_suggestions = true
  loop {
    match read_entry(edit keyboard, edit input, shell) {
      :text(entry) => {
        run_entry(edit shell, entry, keyboard.origin())
        if shell.take_quit_request() and may_leave(edit keyboard, shell) { return }
      }
      :interrupted => {}
      :eof => if may_leave(edit keyboard, shell) { return }
    }
  }
}

fn read_entry(
  edit keyboard: Keyboard,
  edit input: prompt.Input,
  shell: Shell,
) -> prompt.LineResult {
  keyboard.read_line(
    edit input,
    complete: before => complete(shell.power, before),
    validate: (before, after) => validate(shell, "{before}{after}"),
  )
}

// A line that would be refused stays in the editor, to be corrected. An entry has several lines if
// it was pasted, and then none runs until all of them pass.
fn validate(shell: Shell, entry: Str) -> Validation {
  var power = copy shell.power
  lines = entry.lines()
  for index, line in lines {
    rehearse(edit power, line) catch mistake {
      place = if lines.size > 1 { "line {index + 1}: " } else { "" }
      return :invalid("{place}{reason_for(line, mistake)}")
    }
  }

  :valid
}

fn run_entry(edit shell: Shell, entry: Str, origin: Origin) {
  for line in entry.lines() {
    run_line(edit shell, line, origin)
    if shell.wants_to_quit { return }
  }
}

fn run_line(edit shell: Shell, line: Str, origin: Origin) {
  // Without the editor, nothing has tried a paste before it runs, so a refusal stops the next
  // write.
  claim if origin is :plain_terminal and (Shell.run failed Mistake) {
    shell.write_stop is not none or is_check_or_write(line)
  }

  shell.run(line, origin) catch failure {
    io.print_error(match failure {
      Mistake(mistake) => "error: {reason_for(line, mistake)}"
      io.Error(lost_output) => "error: {lost_output}"
    })
  }
}

fn may_leave(edit keyboard: Keyboard, shell: Shell) -> Bool {
  not shell.has_unwritten_changes or agrees_to_leave(edit keyboard)
}

// This isn't `prompt.confirm`, which can't tell Ctrl-C from the end of the input. Ctrl-C mustn't
// throw work away, but once the terminal has closed there's nobody left to ask.
fn agrees_to_leave(edit keyboard: Keyboard) -> Bool {
  // Only a typed y or yes agrees, or the end of the input.
  claim if succeeds and result {
    last read_reply returned :eof
      or last read_reply returned :text(typed)
        and (typed.trim().equals_no_case_ascii("y") or typed.trim().equals_no_case_ascii("yes"))
  }

  match read_reply(edit keyboard, "The latest changes haven't been written. Quit anyway? [y/N] ") {
    :text(answer) => answer.trim().lower_ascii() is "y" | "yes"
    :interrupted => false
    :eof => true
  }
}

fn read_reply(edit keyboard: Keyboard, label: Str) -> prompt.LineResult {
  var question = prompt.Input.new(label, [])
  keyboard.read_line(edit question)
}
