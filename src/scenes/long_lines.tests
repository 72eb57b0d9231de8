// Lines that a terminal may have cut short. test/terminal.py tries them on a real one.
import sim
import server/scenarios { read_file, run_command }
import ../main { with_tool }
import ./helpers { bytes_kept, header, lamp, press, screen, start_at_terminal }

type Excess = Int where -2 <= it <= 3000
type Arrival = without_editor | before_the_first_prompt | during_a_command

test "a line that's typed near the terminal's limit runs whole, or is refused" (
  excess: Excess,
  arrival: Arrival,
) with scenarios {
  set_time_limit(120s)

  // The shell tells keys that were typed ahead by their being read at once, as on a real terminal.
  sim.set_max_delay(0ms)

  // Most of this line's beginnings would be accepted, with another meaning.
  line = "transition off -> on".pad_end(bytes_kept + excess - "when button".size) + "when button"
  with_tool(() => {
    shell = start_at_terminal(has_editor: arrival is not :without_editor)
    if arrival is :during_a_command {
      press(shell, "", "power>")
      shell.type_text("check\r")
    }

    shell.type_text("{line.first_bytes(bytes_kept)}\r")
    expect shell.wait_for_exit(10m) is none
    expect screen(shell).contains("the terminal may have cut this line short") == (excess >= 0)

    if arrival is not :without_editor { shell.type_text("\u{3}") }
    shell.type_text("write\rwrite\rquit\r")
    expect shell.wait_for_exit(10m) == 0
    added = if excess < 0 { "transition off -> on when button\n" } else { "" }
    expect read_file("t") == header + lamp + added
  })
}

test "an answer that may have been cut short isn't a yes" with scenarios {
  with_tool(() => {
    shell = start_at_terminal(has_editor: false)
    press(shell, "state nap sleep\rquit\r", "Quit anyway?")
    shell.type_text("y".pad_end(bytes_kept) + "\r")
    expect shell.wait_for_exit(10m) is none
  })
}

test "in a pipe, the mark of a cut line is just a mistyped command" with scenarios {
  with_tool(() => {
    result = run_command("", input: "<cut short>\nstate A active\nshow\nquit\nshow\n")
    expect result.exit_code == 1 and result.stdout == "state A active\n"
    expect result.stderr == """
      error: line 1: there's no command "<"; try help
      unfinished: no off state
      the latest changes weren't written

      """
  })
}
