// At a terminal, unwritten changes are only dropped if that's agreed to.
import server/scenarios { HostProcess, main_host, read_file, write_file }
import ../main { with_tool }
import ./helpers { all_well, header, lamp, press, start_at_prompt, start_at_terminal }

// ## The question

test "leaving with unwritten changes needs a yes" with scenarios {
  with_tool(() => {
    shell = start_at_prompt()
    press(shell, "state nap sleep\r", "no wake path from nap")
    press(shell, each("quit\r", "\u{4}"), "Quit anyway?")
    press(shell, each("n\r", "\u{3}") + "path off\r", "already there")
    shell.type_text("quit\ry\r")
    expect shell.wait_for_exit(1s) == 0 and read_file("t") == lamp
  })
}

// Stops at the question about quitting, with or without the line editor.
fn quit_with_unwritten_nap() -> HostProcess {
  shell = start_at_prompt(has_editor: each(true, false))
  press(shell, "state nap sleep\r", "no wake path from nap")
  press(shell, "quit\r", "Quit anyway?")
  shell
}

test "Enter alone, or any other answer but yes, keeps the shell open" with scenarios {
  with_tool(() => {
    shell = quit_with_unwritten_nap()
    answer = each("", " ", "n", "NO", "ye", "yy", "yes please", "not yes", "ok", "1", "quit")
    shell.type_text("{answer}\r")
    expect shell.wait_for_exit(1s) is none

    // The line that added nap is still on the screen, so this looks for its place in the table.
    press(shell, "show\r", "state off off\nstate nap sleep\n")
  })
}

test "y or yes, in either case, drops the unwritten changes" with scenarios {
  with_tool(() => {
    shell = quit_with_unwritten_nap()
    shell.type_text(each("y", "Y", "yes", "YES", "Yes", " y ") + "\r")
    expect shell.wait_for_exit(1s) == 0 and read_file("t") == lamp
  })
}

test "without the editor, a byte order mark isn't part of a line or an answer" with scenarios {
  with_tool(() => {
    shell = start_at_terminal(has_editor: false)
    press(shell, "\u{feff}state nap sleep\rquit\r", "Quit anyway?")
    shell.type_text("\u{feff}y\r")
    expect shell.wait_for_exit(1s) == 0
  })
}

test "a terminal that can't edit a line still asks before dropping changes" with scenarios {
  with_tool(() => {
    shell = start_at_terminal(has_editor: false)
    press(shell, "state nap sleep\r", "no wake path from nap")
    press(shell, "state nap off\r", "there's already a state named nap")
    press(shell, "quit\r", "Quit anyway?")
    press(shell, "n\rpath off\r", "already there")
    shell.type_text("quit\ry\r")
    expect shell.wait_for_exit(1s) == 0 and read_file("t") == lamp
  })
}

test "the shell ends when its terminal closes, even with unwritten changes" with scenarios {
  with_tool(() => {
    shell = start_at_prompt()
    press(shell, "state nap sleep\r", "no wake path from nap")
    shell.close_input()
    expect shell.wait_for_exit(10s) == 0
  })
}

// ## What counts as unwritten

test "a removal is an unwritten change" with scenarios {
  with_tool(() => {
    shell = start_at_prompt()
    press(shell, "signal lid 1\rwrite\r", "written")
    removal = each("signal lid", "state on", "transition on -> off")
    press(shell, "remove {removal}\rquit\r", "Quit anyway?")
  })
}

test "changes are still unwritten after a save fails, until one succeeds" with scenarios {
  with_tool(() => {
    shell = start_at_prompt()
    if each(true, false) {
      write_file("t", "# theirs")
    } else {
      main_host().edit_disk(disk => { disk.free_bytes = 0 })
    }

    press(shell, "signal lid 1\rwrite\r", "error: not written")
    press(shell, "quit\r", "Quit anyway?")
    main_host().edit_disk(disk => { disk.free_bytes = 1_000_000 })
    shell.type_text("n\roverwrite\rquit\r")
    expect shell.wait_for_exit(1s) == 0
    expect read_file("t") == header + lamp.replace("0\n", "0\nsignal lid 1\n")
  })
}

// ## What doesn't end the shell

// Ctrl-C is only a key while the editor is open. At any other time it's a signal.
test "Ctrl-C outside the line editor doesn't drop changes" with scenarios {
  with_tool(() => {
    shell = start_at_terminal(has_editor: false)
    press(shell, "transition off -> on\rpath off\r", "already there")
    for _ in 0..2 {
      shell.signal(:int)
      expect shell.wait_for_exit(10s) is none
    }

    shell.type_text("write\rquit\r")
    expect shell.wait_for_exit(1s) == 0
    expect read_file("t") == header + lamp + "transition off -> on\n"
  })
}

type Activity = changing | waiting | typing | being_asked

// Each activity ends with Ctrl-C as a signal, whether or not the terminal would make it one then.
test "wherever Ctrl-C comes, the shell stays open with all of its changes" (
  activities: List<Activity>,
  has_editor: Bool,
) with scenarios {
  with_tool(() => {
    shell = start_at_terminal(lamp, has_editor)
    press(shell, "transition off -> on\rpath off\r", "already there")

    var states = "state off off\n"
    for number, activity in activities {
      (keys_before, keys_after) = match activity {
        :changing => ("state z{number} off\r", "")
        :waiting => ("", "")
        :typing => ("# a remark", "\r")
        :being_asked => ("quit\r", "n\r")
      }

      if activity is :changing { states.add("state z{number} off\n") }
      shell.type_text(keys_before)
      expect shell.wait_for_exit(1s) is none
      shell.signal(:int)
      expect shell.wait_for_exit(10s) is none
      shell.type_text(keys_after)
    }

    shell.type_text("write\rquit\r")
    expect shell.wait_for_exit(1s) == 0
    expect read_file("t")
      == header + lamp.replace("state off off\n", states) + "transition off -> on\n"
  })
}

test "output that's lost doesn't end the shell at a terminal" with scenarios {
  with_tool(() => {
    shell = start_at_terminal(file: none, has_piped_output: true)
    press(shell, lamp.replace("\n", "\r"), all_well)
    shell.close_output()
    command = each("write", "show", "check", "help")
    press(shell, "{command}\r", `error: "standard output": it's closed`)
    press(shell, "quit\r", "Quit anyway?")
    shell.type_text("y\r")
    expect shell.wait_for_exit(1s) == 0
  })
}
