// The line editor: completion, and its check of a line or a paste before it runs.
import server/scenarios { read_file }
import ../main { with_tool }
import ./helpers { header, lamp, press, screen, start_at_prompt }

test "Tab completes a whole transition" with scenarios {
  with_tool(() => {
    shell = start_at_prompt()
    press(shell, "tr\tof\t\ton\t\t!b\t", "power> transition off -> on when !button")
    press(shell, "\rwrite\r", "written")
    shell.type_text("quit\r")
    expect shell.wait_for_exit(1s) == 0
    expect read_file("t") == header + lamp + "transition off -> on when !button\n"
  })
}

test "Tab completes a hold and its removal, and each is an unwritten change" with scenarios {
  with_tool(() => {
    shell = start_at_prompt()
    press(shell, "ho\tof\t\th\t", "power> hold off button high")
    press(shell, "\rquit\r", "Quit anyway?")
    press(shell, "n\rwrite\r", "written\n")
    expect read_file("t") == header + lamp.replace("off\n\n", "off\n\nhold off button high\n\n")
    press(shell, "rem\th\tof\t\t\r", "removed hold off button high")
    shell.type_text("quit\r")
    expect shell.wait_for_exit(1s) is none
  })
}

test "Tab completes a prefer, which is checked in the editor and is an unwritten change"
    with scenarios {
  with_tool(() => {
    shell = start_at_prompt()
    press(shell, "signal hot 1\rwrite\r", "written")
    press(shell, "pr\ton\t\ton\t\tb\t", "power> prefer on -> on when button")
    press(shell, "\r", "on -> off when button could never be taken; remove it first")
    press(shell, "& h\t\r", "narrowed on -> off when button & !(button & hot)")
    press(shell, "quit\r", "Quit anyway?")
  })
}

test "a refused line stays in the editor, to be corrected" with scenarios {
  with_tool(() => {
    shell = start_at_prompt()
    press(shell, "transition on -> on\r", "overlaps on -> off when button: both hold on 0x1")
    press(shell, " when !button\rstep on\r", "0x0 (no signals): on -> on when !button")
  })
}

test "none of a paste runs if one of its lines is wrong" with scenarios {
  with_tool(() => {
    shell = start_at_prompt()
    press(
      shell,
      "\u{1b}[200~state nap sleep\npath nap\npath na\u{1b}[201~\r",
      "line 3: there's no state named na",
    )
    expect not screen(shell).contains("no wake path")
    press(shell, "p\r", "no wake path from nap")
  })
}

test "each line of a paste is checked against the table that the earlier ones leave"
    with scenarios {
  with_tool(() => {
    shell = start_at_prompt()
    replacement = "remove transition on -> off\ntransition on -> off\nremove signal button\nwrite"
    press(shell, "\u{1b}[200~{replacement}\u{1b}[201~\r", "written")
    expect read_file("t") == header + "state on active\nstate off off\n\ntransition on -> off\n"

    press(shell, "\u{1b}[200~remove state on\npath on\u{1b}[201~\r", "line 2: there's no state")
    expect not screen(shell).contains("no active state")
  })
}
