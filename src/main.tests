// These tests run the real main on a simulated machine.
import sim
import server/scenarios {
  CommandResult, HostProcess, main_host, read_file, run_command, write_file,
}
import ./scenes/helpers {
  all_well, header, lamp, laptop, press, screen, start_at_prompt, start_at_terminal,
}

pub fn with_tool(scene: fn()) { scenarios.run(main, autostart: false, scene) }

test "the table is checked after each change, and written once it's finished" with scenarios {
  remarks = """
    unfinished: no active state; no off state
    unfinished: no off state
    unfinished: no path to off from on
    {all_well}
    """

  with_tool(() => {
    expect run_command("", input: lamp + "write") == CommandResult { stdout: lamp, stderr: remarks }
    expect run_command("", input: lamp + "check\nquit\nwrite") == CommandResult {
      stdout: all_well,
      stderr: remarks + "the latest changes weren't written\n",
    }
  })
}

test "a removal that strands a state stops the table from being written" with scenarios {
  with_tool(() => {
    result = run_command("", input: lamp + "remove transition on -> off\nwrite\ncheck")
    expect result.exit_code == 1 and result.stdout == ""
    expect result.stderr.ends_with("""
      removed on -> off when button
      unfinished: no path to off from on
      error: line 8: not written, as the table is unfinished: no path to off from on
      error: line 9: unfinished: no path to off from on
      the latest changes weren't written

      """)
  })
}

test "a remark names six stranded states, but check and a refused write name them all"
    with scenarios {
  with_tool(() => {
    write_file("t", lamp + "abcdefgh".chars.map(name => "state {name} sleep\n").join(""))
    some_of = "a, b, c, d, e, f and 2 more"
    all_of = "a, b, c, d, e, f, g, h"
    problems = "unfinished: no wake path from {all_of}; no path to off from {all_of}"
    expect run_command("t", input: "signal lid 1\ncheck\nwrite") == CommandResult {
      exit_code: 1,
      stderr: """
        unfinished: no wake path from {some_of}; no path to off from {some_of}
        error: line 2: {problems}
        error: line 3: not written, as the table is {problems}
        the latest changes weren't written

        """,
    }
  })
}

test "a refused line is reported, and the rest still run" with scenarios {
  with_tool(() => {
    result = run_command("", input: "write it\n" + lamp + "write")
    expect result.exit_code == 1 and result.stdout == lamp
    expect result.stderr.starts_with("error: line 1: usage: write\n")
  })
}

test "a script that mistypes a change doesn't save the half that ran" with scenarios {
  with_tool(() => {
    write_file("t", laptop)
    change = "remove transition S0 -> S3\ntransition S0 -> S3 when !lidd & !btn\n"
    result = run_command("t", input: change + "step S9\nwrite\noverwrite\n")
    expect result.exit_code == 1 and result.stdout == "" and read_file("t") == laptop
    expect result.stderr.ends_with("""
      error: line 4: not written, as line 2 was refused
      error: line 5: not written, as line 2 was refused
      the latest changes weren't written

      """)
    expect run_command("t", input: "show\n") == CommandResult { stdout: laptop }
  })
}

test "a script can write after a refused check or write, but not after a mistyped command"
    with scenarios {
  with_tool(() => {
    finishing = "state A active\ncheck\nwrite\nstate Z off\ntransition A -> Z\nwrite\n"
    result = run_command("", input: finishing + "singal lid 0\nstep A\nwrite\n")
    expect result.exit_code == 1
    expect result.stdout
      == "state A active\nstate Z off\n\ntransition A -> Z\n0x0 (no signals): A -> Z\n"
    expect result.stderr.ends_with("error: line 9: not written, as line 7 was refused\n")
  })
}

// Lines that a script can have after the lamp's. Its table is finished unless it has a nap.
table ScriptLine  | text: Str                   | stops_writes_if_refused: Bool {
  add_nap         | "state nap sleep"           | true
  remove_nap      | "remove state nap"          | true
  check           | "check"                     | false
  write           | "write"                     | false
  overwrite       | " overwrite # anyway"       | false
  blank           | ""                          | false
  comment         | "# singal"                  | false
  wrong_check     | "\tcheck all"               | false
  wrong_write     | "write it"                  | false
  wrong_overwrite | "overwrite!"                | false
  wrong_guard     | "transition off -> on when" | true
  wrong_question  | "step write"                | true
  wrong_quit      | "quit now"                  | true
  longer_word     | "write_all"                 | true
  capital         | "Check"                     | true
}

fn ScriptLine.is_write(self) -> Bool { self is :write | :overwrite }

// The model that both drawn tests share. Returns true if the shell should accept the line.
fn ScriptLine.run(self, edit has_nap: Bool, is_write_stopped: Bool) -> Bool {
  match self {
    :add_nap => not replace(edit has_nap, true)
    :remove_nap => replace(edit has_nap, false)
    :check => not has_nap
    :write | :overwrite => not is_write_stopped and not has_nap
    :blank | :comment => true
    else => false
  }
}

test "a script writes just until its first refused line that isn't a check or a write" (
  script: List<ScriptLine>,
) with scenarios {
  var has_nap = false, first_refused: Int? = none, tables = "", refusals = List<Text>()
  for index, line in script {
    is_accepted = line.run(edit has_nap, is_write_stopped: first_refused is not none)
    line_number = lamp.lines().size + index + 1
    place = "error: line {line_number}: "
    if is_accepted {
      if line.is_write() { tables.add(lamp) }
    } else if line.is_write() and first_refused is some(number) {
      refusals.push("{place}not written, as line {number} was refused")
    } else {
      refusals.push(place)
      if line.stops_writes_if_refused and first_refused is none { first_refused = line_number }
    }
  }

  with_tool(() => {
    result = run_command("", input: lamp + script.map(line => "{line.text}\n").join(""))
    expect result.stdout.replace(all_well, "") == tables
    expect result.exit_code == if refusals.is_empty() { 0 } else { 1 }
    errors = result.stderr.lines().filter(line => line.starts_with("error: "))
    expect errors.size == refusals.size
    for at, refusal in refusals { expect errors[at].starts_with(refusal) }
  })
}

test "Tab completes a whole transition" with scenarios {
  with_tool(() => {
    shell = start_at_prompt()
    press(shell, "tr\tof\t\ton\t\t!b\t", "power> transition off -> on when !button")
    press(shell, "\rwrite\r", "written")
    shell.type_text("quit\r")
    expect shell.wait_for_exit(1s) == 0
    expect read_file("t") == header + lamp + "transition off -> on when !button\n"
  })
}

test "Tab completes a hold and its removal, and each is an unwritten change" with scenarios {
  with_tool(() => {
    shell = start_at_prompt()
    press(shell, "ho\tof\t\th\t", "power> hold off button high")
    press(shell, "\rquit\r", "Quit anyway?")
    press(shell, "n\rwrite\r", "written\n")
    expect read_file("t") == header + lamp.replace("off\n\n", "off\n\nhold off button high\n\n")
    press(shell, "rem\th\tof\t\t\r", "removed hold off button high")
    shell.type_text("quit\r")
    expect shell.wait_for_exit(1s) is none
  })
}

test "Tab completes a prefer, which is checked in the editor and is an unwritten change"
    with scenarios {
  with_tool(() => {
    shell = start_at_prompt()
    press(shell, "signal hot 1\rwrite\r", "written")
    press(shell, "pr\ton\t\ton\t\tb\t", "power> prefer on -> on when button")
    press(shell, "\r", "on -> off when button could never be taken; remove it first")
    press(shell, "& h\t\r", "narrowed on -> off when button & !(button & hot)")
    press(shell, "quit\r", "Quit anyway?")
  })
}

test "a refused line stays in the editor, to be corrected" with scenarios {
  with_tool(() => {
    shell = start_at_prompt()
    press(shell, "transition on -> on\r", "overlaps on -> off when button: both hold on 0x1")
    press(shell, " when !button\rstep on\r", "0x0 (no signals): on -> on when !button")
  })
}

test "none of a paste runs if one of its lines is wrong" with scenarios {
  with_tool(() => {
    shell = start_at_prompt()
    press(
      shell,
      "\u{1b}[200~state nap sleep\npath nap\npath na\u{1b}[201~\r",
      "line 3: there's no state named na",
    )
    expect not screen(shell).contains("no wake path")
    press(shell, "p\r", "no wake path from nap")
  })
}

test "each line of a paste is checked against the table that the earlier ones leave"
    with scenarios {
  with_tool(() => {
    shell = start_at_prompt()
    replacement = "remove transition on -> off\ntransition on -> off\nremove signal button\nwrite"
    press(shell, "\u{1b}[200~{replacement}\u{1b}[201~\r", "written")
    expect read_file("t") == header + "state on active\nstate off off\n\ntransition on -> off\n"

    press(shell, "\u{1b}[200~remove state on\npath on\u{1b}[201~\r", "line 2: there's no state")
    expect not screen(shell).contains("no active state")
  })
}

test "leaving with unwritten changes needs a yes" with scenarios {
  with_tool(() => {
    shell = start_at_prompt()
    press(shell, "state nap sleep\r", "no wake path from nap")
    press(shell, each("quit\r", "\u{4}"), "Quit anyway?")
    press(shell, each("n\r", "\u{3}") + "path off\r", "already there")
    shell.type_text("quit\ry\r")
    expect shell.wait_for_exit(1s) == 0 and read_file("t") == lamp
  })
}

// Stops at the question about quitting, with or without the line editor.
fn quit_with_unwritten_nap() -> HostProcess {
  shell = start_at_prompt(has_editor: each(true, false))
  press(shell, "state nap sleep\r", "no wake path from nap")
  press(shell, "quit\r", "Quit anyway?")
  shell
}

test "Enter alone, or any other answer but yes, keeps the shell open" with scenarios {
  with_tool(() => {
    shell = quit_with_unwritten_nap()
    answer = each("", " ", "n", "NO", "ye", "yy", "yes please", "not yes", "ok", "1", "quit")
    shell.type_text("{answer}\r")
    expect shell.wait_for_exit(1s) is none

    // The line that added nap is still on the screen, so this looks for its place in the table.
    press(shell, "show\r", "state off off\nstate nap sleep\n")
  })
}

test "y or yes, in either case, drops the unwritten changes" with scenarios {
  with_tool(() => {
    shell = quit_with_unwritten_nap()
    shell.type_text(each("y", "Y", "yes", "YES", "Yes", " y ") + "\r")
    expect shell.wait_for_exit(1s) == 0 and read_file("t") == lamp
  })
}

test "a terminal that can't edit a line still asks before dropping changes" with scenarios {
  with_tool(() => {
    shell = start_at_terminal(has_editor: false)
    press(shell, "state nap sleep\r", "no wake path from nap")
    press(shell, "state nap off\r", "there's already a state named nap")
    press(shell, "quit\r", "Quit anyway?")
    press(shell, "n\rpath off\r", "already there")
    shell.type_text("quit\ry\r")
    expect shell.wait_for_exit(1s) == 0 and read_file("t") == lamp
  })
}

const repeat_refusal = "error: not written, as a line was refused; repeat to write anyway\n"

test "without the editor, a paste that mistypes a change is only saved if the write is repeated"
    with scenarios {
  with_tool(() => {
    shell = start_at_terminal(laptop, has_editor: false)
    paste = "remove transition S0 -> S3\rtransition S0 -> S3 when !ldi & !btn\rwrite\r"
    press(shell, paste, repeat_refusal)
    press(shell, "quit\r", "Quit anyway?")
    expect read_file("t") == laptop

    shell.type_text("n\rtransition S0 -> S3 when !lid & !btn\rwrite\rquit\r")
    expect shell.wait_for_exit(1s) == 0
    expect read_file("t") is some(text) and text.ends_with("!btn\ntransition S3 -> S0 when lid\n")
  })
}

// The line that's too long is a `write` with too many spaces after it.
type TypedLine = whole(ScriptLine) | too_long

test "without the editor, just the first write after a refused line is held back" (
  script: List<TypedLine>,
) with scenarios {
  var has_nap = false, is_held_back = false, keys = "", tables = "", held_back = List<Bool>()
  for typed in script {
    :whole(line) = typed else {
      keys.add("write".pad_end(bytes_kept) + "\r")
      held_back.push(false)
      is_held_back = true
      continue
    }

    keys.add("{line.text}\r")
    is_accepted = line.run(edit has_nap, is_write_stopped: is_held_back)
    if is_accepted and line.is_write() { tables.add(lamp) }
    if not is_accepted { held_back.push(line.is_write() and is_held_back) }
    if line.is_write() { is_held_back = false }
    if not is_accepted and line.stops_writes_if_refused { is_held_back = true }
  }

  with_tool(() => {
    shell = start_at_terminal(file: none, has_editor: false, has_piped_output: true)
    shell.type_text(lamp.replace("\n", "\r") + keys + "quit\ry\r")
    expect shell.wait_for_exit(1h) == 0
    expect shell.stdout().replace(all_well, "") == tables

    remarks = shell.terminal_output().replace("\r", "").replace("power> ", "")
    errors = remarks.lines().filter(line => line.starts_with("error: "))
    expect errors.map(line => "{line}\n" == repeat_refusal) == held_back
  })
}

test "in the editor, a refused line doesn't stop a later write" with scenarios {
  with_tool(() => {
    shell = start_at_prompt()
    press(shell, "singal lid 1\r", `there's no command "singal"`)
    shell.type_text("\u{3}transition off -> on\rwrite\rquit\r")
    expect shell.wait_for_exit(1s) == 0
    expect read_file("t") == header + lamp + "transition off -> on\n"
  })
}

// Ctrl-C is only a key while the editor is open. At any other time it's a signal.
test "Ctrl-C outside the line editor doesn't drop changes" with scenarios {
  with_tool(() => {
    shell = start_at_terminal(has_editor: false)
    press(shell, "transition off -> on\rpath off\r", "already there")
    for _ in 0..2 {
      shell.signal(:int)
      expect shell.wait_for_exit(10s) is none
    }

    shell.type_text("write\rquit\r")
    expect shell.wait_for_exit(1s) == 0
    expect read_file("t") == header + lamp + "transition off -> on\n"
  })
}

// Linux keeps this much of a line that nothing is reading key by key. The simulated terminal keeps
// it all, so these tests cut the line themselves.
const bytes_kept = 4095

type Excess = Int where -2 <= it <= 3000
type Arrival = without_editor | before_the_first_prompt | during_a_command

test "a line that's typed near the terminal's limit runs whole, or is refused" (
  excess: Excess,
  arrival: Arrival,
) with scenarios {
  set_time_limit(120s)

  // The shell tells keys that were typed ahead by their being read at once, as on a real terminal.
  sim.set_max_delay(0ms)

  // Most of this line's beginnings would be accepted, with another meaning.
  line = "transition off -> on".pad_end(bytes_kept + excess - "when button".size) + "when button"
  with_tool(() => {
    shell = start_at_terminal(has_editor: arrival is not :without_editor)
    if arrival is :during_a_command {
      press(shell, "", "power>")
      shell.type_text("check\r")
    }

    shell.type_text("{line.first_bytes(bytes_kept)}\r")
    expect shell.wait_for_exit(10m) is none
    expect screen(shell).contains("the terminal may have cut this line short") == (excess >= 0)

    if arrival is not :without_editor { shell.type_text("\u{3}") }
    shell.type_text("write\rwrite\rquit\r")
    expect shell.wait_for_exit(10m) == 0
    added = if excess < 0 { "transition off -> on when button\n" } else { "" }
    expect read_file("t") == header + lamp + added
  })
}

type Activity = changing | waiting | typing | being_asked

// Each activity ends with Ctrl-C as a signal, whether or not the terminal would make it one then.
test "wherever Ctrl-C comes, the shell stays open with all of its changes" (
  activities: List<Activity>,
  has_editor: Bool,
) with scenarios {
  with_tool(() => {
    shell = start_at_terminal(lamp, has_editor)
    press(shell, "transition off -> on\rpath off\r", "already there")

    var states = "state off off\n"
    for number, activity in activities {
      (keys_before, keys_after) = match activity {
        :changing => ("state z{number} off\r", "")
        :waiting => ("", "")
        :typing => ("# a remark", "\r")
        :being_asked => ("quit\r", "n\r")
      }

      if activity is :changing { states.add("state z{number} off\n") }
      shell.type_text(keys_before)
      expect shell.wait_for_exit(1s) is none
      shell.signal(:int)
      expect shell.wait_for_exit(10s) is none
      shell.type_text(keys_after)
    }

    shell.type_text("write\rquit\r")
    expect shell.wait_for_exit(1s) == 0
    expect read_file("t")
      == header + lamp.replace("state off off\n", states) + "transition off -> on\n"
  })
}

test "a removal is an unwritten change" with scenarios {
  with_tool(() => {
    shell = start_at_prompt()
    press(shell, "signal lid 1\rwrite\r", "written")
    removal = each("signal lid", "state on", "transition on -> off")
    press(shell, "remove {removal}\rquit\r", "Quit anyway?")
  })
}

test "changes are still unwritten after a save fails, until one succeeds" with scenarios {
  with_tool(() => {
    shell = start_at_prompt()
    if each(true, false) {
      write_file("t", "# theirs")
    } else {
      main_host().edit_disk(disk => { disk.free_bytes = 0 })
    }

    press(shell, "signal lid 1\rwrite\r", "error: not written")
    press(shell, "quit\r", "Quit anyway?")
    main_host().edit_disk(disk => { disk.free_bytes = 1_000_000 })
    shell.type_text("n\roverwrite\rquit\r")
    expect shell.wait_for_exit(1s) == 0
    expect read_file("t") == header + lamp.replace("0\n", "0\nsignal lid 1\n")
  })
}

test "output that's lost doesn't end the shell at a terminal" with scenarios {
  with_tool(() => {
    shell = start_at_terminal(file: none, has_piped_output: true)
    press(shell, lamp.replace("\n", "\r"), all_well)
    shell.close_output()
    command = each("write", "show", "check", "help")
    press(shell, "{command}\r", `error: "standard output": it's closed`)
    press(shell, "quit\r", "Quit anyway?")
    shell.type_text("y\r")
    expect shell.wait_for_exit(1s) == 0
  })
}

test "the shell ends when its terminal closes, even with unwritten changes" with scenarios {
  with_tool(() => {
    shell = start_at_prompt()
    press(shell, "state nap sleep\r", "no wake path from nap")
    shell.close_input()
    expect shell.wait_for_exit(10s) == 0
  })
}
