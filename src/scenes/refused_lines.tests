// How a refused line stops a later write, which depends on where the line came from.
import server/scenarios { CommandResult, read_file, run_command, write_file }
import ../main { with_tool }
import ./helpers {
  all_well, bytes_kept, header, lamp, laptop, press, start_at_prompt, start_at_terminal,
}

// Lines that a script can have after the lamp's. Its table is finished unless it has a nap.
table ScriptLine  | text: Str                   | stops_writes_if_refused: Bool {
  add_nap         | "state nap sleep"           | true
  remove_nap      | "remove state nap"          | true
  check           | "check"                     | false
  write           | "write"                     | false
  overwrite       | " overwrite # anyway"       | false
  blank           | ""                          | false
  comment         | "# singal"                  | false
  wrong_check     | "\tcheck all"               | false
  wrong_write     | "write it"                  | false
  wrong_overwrite | "overwrite!"                | false
  wrong_guard     | "transition off -> on when" | true
  wrong_question  | "step write"                | true
  wrong_quit      | "quit now"                  | true
  longer_word     | "write_all"                 | true
  capital         | "Check"                     | true
}

fn ScriptLine.is_write(self) -> Bool { self is :write | :overwrite }

// The model that both drawn tests share. Returns true if the shell should accept the line.
fn ScriptLine.run(self, edit has_nap: Bool, is_write_stopped: Bool) -> Bool {
  match self {
    :add_nap => not replace(edit has_nap, true)
    :remove_nap => replace(edit has_nap, false)
    :check => not has_nap
    :write | :overwrite => not is_write_stopped and not has_nap
    :blank | :comment => true
    else => false
  }
}

// ## In a pipe

test "a script that mistypes a change doesn't save the half that ran" with scenarios {
  with_tool(() => {
    write_file("t", laptop)
    change = "remove transition S0 -> S3\ntransition S0 -> S3 when !lidd & !btn\n"
    result = run_command("t", input: change + "step S9\nwrite\noverwrite\n")
    expect result.exit_code == 1 and result.stdout == "" and read_file("t") == laptop
    expect result.stderr.ends_with("""
      error: line 4: not written, as line 2 was refused
      error: line 5: not written, as line 2 was refused
      the latest changes weren't written

      """)
    expect run_command("t", input: "show\n") == CommandResult { stdout: laptop }
  })
}

test "a script can write after a refused check or write, but not after a mistyped command"
    with scenarios {
  with_tool(() => {
    finishing = "state A active\ncheck\nwrite\nstate Z off\ntransition A -> Z\nwrite\n"
    result = run_command("", input: finishing + "singal lid 0\nstep A\nwrite\n")
    expect result.exit_code == 1
    expect result.stdout
      == "state A active\nstate Z off\n\ntransition A -> Z\n0x0 (no signals): A -> Z\n"
    expect result.stderr.ends_with("error: line 9: not written, as line 7 was refused\n")
  })
}

test "a refused line stops a write by its first word, up to any punctuation" with scenarios {
  with_tool(() => {
    result = run_command("", input: lamp + "write!\nwrite\nWrite\nstep nap\nwrite\nwrite\n")
    expect result.exit_code == 1 and result.stdout == lamp
    expect result.stderr.ends_with("""
      error: line 11: not written, as line 9 was refused
      error: line 12: not written, as line 9 was refused

      """)
  })
}

test "a script writes just until its first refused line that isn't a check or a write" (
  script: List<ScriptLine>,
) with scenarios {
  var has_nap = false, first_refused: Int? = none, tables = "", refusals = List<Text>()
  for index, line in script {
    is_accepted = line.run(edit has_nap, is_write_stopped: first_refused is not none)
    line_number = lamp.lines().size + index + 1
    place = "error: line {line_number}: "
    if is_accepted {
      if line.is_write() { tables.add(lamp) }
    } else if line.is_write() and first_refused is some(number) {
      refusals.push("{place}not written, as line {number} was refused")
    } else {
      refusals.push(place)
      if line.stops_writes_if_refused and first_refused is none { first_refused = line_number }
    }
  }

  with_tool(() => {
    result = run_command("", input: lamp + script.map(line => "{line.text}\n").join(""))
    expect result.stdout.replace(all_well, "") == tables
    expect result.exit_code == if refusals.is_empty() { 0 } else { 1 }
    errors = result.stderr.lines().filter(line => line.starts_with("error: "))
    expect errors.size == refusals.size
    for at, refusal in refusals { expect errors[at].starts_with(refusal) }
  })
}

// ## At a terminal

const repeat_refusal = "error: not written, as a line was refused; repeat to write anyway\n"

test "without the editor, a paste that mistypes a change is only saved if the write is repeated"
    with scenarios {
  with_tool(() => {
    shell = start_at_terminal(laptop, has_editor: false)
    paste = "remove transition S0 -> S3\rtransition S0 -> S3 when !ldi & !btn\rwrite\r"
    press(shell, paste, repeat_refusal)
    press(shell, "quit\r", "Quit anyway?")
    expect read_file("t") == laptop

    shell.type_text("n\rtransition S0 -> S3 when !lid & !btn\rwrite\rquit\r")
    expect shell.wait_for_exit(1s) == 0
    expect read_file("t") is some(text) and text.ends_with("!btn\ntransition S3 -> S0 when lid\n")
  })
}

// The line that's too long is a `write` with too many spaces after it.
type TypedLine = whole(ScriptLine) | too_long

test "without the editor, just the first write after a refused line is held back" (
  script: List<TypedLine>,
) with scenarios {
  var has_nap = false, is_held_back = false, keys = "", tables = "", held_back = List<Bool>()
  for typed in script {
    :whole(line) = typed else {
      keys.add("write".pad_end(bytes_kept) + "\r")
      held_back.push(false)
      is_held_back = true
      continue
    }

    keys.add("{line.text}\r")
    is_accepted = line.run(edit has_nap, is_write_stopped: is_held_back)
    if is_accepted and line.is_write() { tables.add(lamp) }
    if not is_accepted { held_back.push(line.is_write() and is_held_back) }
    if line.is_write() { is_held_back = false }
    if not is_accepted and line.stops_writes_if_refused { is_held_back = true }
  }

  with_tool(() => {
    shell = start_at_terminal(file: none, has_editor: false, has_piped_output: true)
    shell.type_text(lamp.replace("\n", "\r") + keys + "quit\ry\r")
    expect shell.wait_for_exit(1h) == 0
    expect shell.stdout().replace(all_well, "") == tables

    remarks = shell.terminal_output().replace("\r", "").replace("power> ", "")
    errors = remarks.lines().filter(line => line.starts_with("error: "))
    expect errors.map(line => "{line}\n" == repeat_refusal) == held_back
  })
}

test "in the editor, a refused line doesn't stop a later write" with scenarios {
  with_tool(() => {
    shell = start_at_prompt()
    press(shell, "singal lid 1\r", `there's no command "singal"`)
    shell.type_text("\u{3}transition off -> on\rwrite\rquit\r")
    expect shell.wait_for_exit(1s) == 0
    expect read_file("t") == header + lamp + "transition off -> on\n"
  })
}
