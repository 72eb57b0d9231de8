// These tests run the real main on a simulated machine.
import server/scenarios {
  CommandResult, HostProcess, main_host, read_file, run_command, write_file,
}
import ./scenes/helpers {
  all_well, header, lamp, press, screen, start_at_prompt, start_at_terminal,
}

pub fn with_tool(scene: fn()) { scenarios.run(main, autostart: false, scene) }

test "the table is checked after each change, and written once it's finished" with scenarios {
  remarks = """
    unfinished: no active state; no off state
    unfinished: no off state
    unfinished: no path to off from on
    {all_well}
    """

  with_tool(() => {
    expect run_command("", input: lamp + "write") == CommandResult { stdout: lamp, stderr: remarks }
    expect run_command("", input: lamp + "check\nquit\nwrite") == CommandResult {
      stdout: all_well,
      stderr: remarks + "the latest changes weren't written\n",
    }
  })
}

test "a removal that strands a state stops the table from being written" with scenarios {
  with_tool(() => {
    result = run_command("", input: lamp + "remove transition on -> off\nwrite\ncheck")
    expect result.exit_code == 1 and result.stdout == ""
    expect result.stderr.ends_with("""
      removed on -> off when button
      unfinished: no path to off from on
      error: line 8: not written, as the table is unfinished: no path to off from on
      error: line 9: unfinished: no path to off from on
      the latest changes weren't written

      """)
  })
}

test "a remark names six stranded states, but check and a refused write name them all"
    with scenarios {
  with_tool(() => {
    write_file("t", lamp + "abcdefgh".chars.map(name => "state {name} sleep\n").join(""))
    some_of = "a, b, c, d, e, f and 2 more"
    all_of = "a, b, c, d, e, f, g, h"
    problems = "unfinished: no wake path from {all_of}; no path to off from {all_of}"
    expect run_command("t", input: "signal lid 1\ncheck\nwrite") == CommandResult {
      exit_code: 1,
      stderr: """
        unfinished: no wake path from {some_of}; no path to off from {some_of}
        error: line 2: {problems}
        error: line 3: not written, as the table is {problems}
        the latest changes weren't written

        """,
    }
  })
}

test "a refused line is reported, and the rest still run" with scenarios {
  with_tool(() => {
    result = run_command("", input: "write it\n" + lamp + "write")
    expect result.exit_code == 1 and result.stdout == lamp
    expect result.stderr.starts_with("error: line 1: usage: write\n")
  })
}

test "Tab completes a whole transition" with scenarios {
  with_tool(() => {
    shell = start_at_prompt()
    press(shell, "tr\tof\t\ton\t\t!b\t", "power> transition off -> on when !button")
    press(shell, "\rwrite\r", "written")
    shell.type_text("quit\r")
    expect shell.wait_for_exit(1s) == 0
    expect read_file("t") == header + lamp + "transition off -> on when !button\n"
  })
}

test "Tab completes a hold and its removal, and each is an unwritten change" with scenarios {
  with_tool(() => {
    shell = start_at_prompt()
    press(shell, "ho\tof\t\th\t", "power> hold off button high")
    press(shell, "\rquit\r", "Quit anyway?")
    press(shell, "n\rwrite\r", "written\n")
    expect read_file("t") == header + lamp.replace("off\n\n", "off\n\nhold off button high\n\n")
    press(shell, "rem\th\tof\t\t\r", "removed hold off button high")
    shell.type_text("quit\r")
    expect shell.wait_for_exit(1s) is none
  })
}

test "Tab completes a prefer, which is checked in the editor and is an unwritten change"
    with scenarios {
  with_tool(() => {
    shell = start_at_prompt()
    press(shell, "signal hot 1\rwrite\r", "written")
    press(shell, "pr\ton\t\ton\t\tb\t", "power> prefer on -> on when button")
    press(shell, "\r", "on -> off when button could never be taken; remove it first")
    press(shell, "& h\t\r", "narrowed on -> off when button & !(button & hot)")
    press(shell, "quit\r", "Quit anyway?")
  })
}

test "a refused line stays in the editor, to be corrected" with scenarios {
  with_tool(() => {
    shell = start_at_prompt()
    press(shell, "transition on -> on\r", "overlaps on -> off when button: both hold on 0x1")
    press(shell, " when !button\rstep on\r", "0x0 (no signals): on -> on when !button")
  })
}

test "none of a paste runs if one of its lines is wrong" with scenarios {
  with_tool(() => {
    shell = start_at_prompt()
    press(
      shell,
      "\u{1b}[200~state nap sleep\npath nap\npath na\u{1b}[201~\r",
      "line 3: there's no state named na",
    )
    expect not screen(shell).contains("no wake path")
    press(shell, "p\r", "no wake path from nap")
  })
}

test "each line of a paste is checked against the table that the earlier ones leave"
    with scenarios {
  with_tool(() => {
    shell = start_at_prompt()
    replacement = "remove transition on -> off\ntransition on -> off\nremove signal button\nwrite"
    press(shell, "\u{1b}[200~{replacement}\u{1b}[201~\r", "written")
    expect read_file("t") == header + "state on active\nstate off off\n\ntransition on -> off\n"

    press(shell, "\u{1b}[200~remove state on\npath on\u{1b}[201~\r", "line 2: there's no state")
    expect not screen(shell).contains("no active state")
  })
}

test "leaving with unwritten changes needs a yes" with scenarios {
  with_tool(() => {
    shell = start_at_prompt()
    press(shell, "state nap sleep\r", "no wake path from nap")
    press(shell, each("quit\r", "\u{4}"), "Quit anyway?")
    press(shell, each("n\r", "\u{3}") + "path off\r", "already there")
    shell.type_text("quit\ry\r")
    expect shell.wait_for_exit(1s) == 0 and read_file("t") == lamp
  })
}

// Stops at the question about quitting, with or without the line editor.
fn quit_with_unwritten_nap() -> HostProcess {
  shell = start_at_prompt(has_editor: each(true, false))
  press(shell, "state nap sleep\r", "no wake path from nap")
  press(shell, "quit\r", "Quit anyway?")
  shell
}

test "Enter alone, or any other answer but yes, keeps the shell open" with scenarios {
  with_tool(() => {
    shell = quit_with_unwritten_nap()
    answer = each("", " ", "n", "NO", "ye", "yy", "yes please", "not yes", "ok", "1", "quit")
    shell.type_text("{answer}\r")
    expect shell.wait_for_exit(1s) is none

    // The line that added nap is still on the screen, so this looks for its place in the table.
    press(shell, "show\r", "state off off\nstate nap sleep\n")
  })
}

test "y or yes, in either case, drops the unwritten changes" with scenarios {
  with_tool(() => {
    shell = quit_with_unwritten_nap()
    shell.type_text(each("y", "Y", "yes", "YES", "Yes", " y ") + "\r")
    expect shell.wait_for_exit(1s) == 0 and read_file("t") == lamp
  })
}

test "a terminal that can't edit a line still asks before dropping changes" with scenarios {
  with_tool(() => {
    shell = start_at_terminal(has_editor: false)
    press(shell, "state nap sleep\r", "no wake path from nap")
    press(shell, "state nap off\r", "there's already a state named nap")
    press(shell, "quit\r", "Quit anyway?")
    press(shell, "n\rpath off\r", "already there")
    shell.type_text("quit\ry\r")
    expect shell.wait_for_exit(1s) == 0 and read_file("t") == lamp
  })
}

// Ctrl-C is only a key while the editor is open. At any other time it's a signal.
test "Ctrl-C outside the line editor doesn't drop changes" with scenarios {
  with_tool(() => {
    shell = start_at_terminal(has_editor: false)
    press(shell, "transition off -> on\rpath off\r", "already there")
    for _ in 0..2 {
      shell.signal(:int)
      expect shell.wait_for_exit(10s) is none
    }

    shell.type_text("write\rquit\r")
    expect shell.wait_for_exit(1s) == 0
    expect read_file("t") == header + lamp + "transition off -> on\n"
  })
}

type Activity = changing | waiting | typing | being_asked

// Each activity ends with Ctrl-C as a signal, whether or not the terminal would make it one then.
test "wherever Ctrl-C comes, the shell stays open with all of its changes" (
  activities: List<Activity>,
  has_editor: Bool,
) with scenarios {
  with_tool(() => {
    shell = start_at_terminal(lamp, has_editor)
    press(shell, "transition off -> on\rpath off\r", "already there")

    var states = "state off off\n"
    for number, activity in activities {
      (keys_before, keys_after) = match activity {
        :changing => ("state z{number} off\r", "")
        :waiting => ("", "")
        :typing => ("# a remark", "\r")
        :being_asked => ("quit\r", "n\r")
      }

      if activity is :changing { states.add("state z{number} off\n") }
      shell.type_text(keys_before)
      expect shell.wait_for_exit(1s) is none
      shell.signal(:int)
      expect shell.wait_for_exit(10s) is none
      shell.type_text(keys_after)
    }

    shell.type_text("write\rquit\r")
    expect shell.wait_for_exit(1s) == 0
    expect read_file("t")
      == header + lamp.replace("state off off\n", states) + "transition off -> on\n"
  })
}

test "a removal is an unwritten change" with scenarios {
  with_tool(() => {
    shell = start_at_prompt()
    press(shell, "signal lid 1\rwrite\r", "written")
    removal = each("signal lid", "state on", "transition on -> off")
    press(shell, "remove {removal}\rquit\r", "Quit anyway?")
  })
}

test "changes are still unwritten after a save fails, until one succeeds" with scenarios {
  with_tool(() => {
    shell = start_at_prompt()
    if each(true, false) {
      write_file("t", "# theirs")
    } else {
      main_host().edit_disk(disk => { disk.free_bytes = 0 })
    }

    press(shell, "signal lid 1\rwrite\r", "error: not written")
    press(shell, "quit\r", "Quit anyway?")
    main_host().edit_disk(disk => { disk.free_bytes = 1_000_000 })
    shell.type_text("n\roverwrite\rquit\r")
    expect shell.wait_for_exit(1s) == 0
    expect read_file("t") == header + lamp.replace("0\n", "0\nsignal lid 1\n")
  })
}

test "output that's lost doesn't end the shell at a terminal" with scenarios {
  with_tool(() => {
    shell = start_at_terminal(file: none, has_piped_output: true)
    press(shell, lamp.replace("\n", "\r"), all_well)
    shell.close_output()
    command = each("write", "show", "check", "help")
    press(shell, "{command}\r", `error: "standard output": it's closed`)
    press(shell, "quit\r", "Quit anyway?")
    shell.type_text("y\r")
    expect shell.wait_for_exit(1s) == 0
  })
}

test "the shell ends when its terminal closes, even with unwritten changes" with scenarios {
  with_tool(() => {
    shell = start_at_prompt()
    press(shell, "state nap sleep\r", "no wake path from nap")
    shell.close_input()
    expect shell.wait_for_exit(10s) == 0
  })
}
