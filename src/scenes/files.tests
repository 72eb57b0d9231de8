// Opening the file and saving it, and what a save mustn't lose.
import server/scenarios {
  CommandResult, becomes_true, check_all_or_nothing, check_concurrent, main_host, read_file,
  read_file_bytes, run_command, start_command, write_file,
}
import ../main { with_tool }
import ./helpers { all_well, header, lamp, laptop, press, screen, start_at_prompt }

// ## Opening and saving

test "the first table in README.md is written as shown" with scenarios {
  script = """
    signal lid_open 0
    signal button 1
    state S0 active
    state S3 sleep
    state S5 off
    transition S0 -> S3 when !lid_open & !button
    transition S0 -> S5 when button
    transition S3 -> S0 when lid_open | button
    write
    """
  remarks = """
    unfinished: no active state; no off state
    unfinished: no active state; no off state
    unfinished: no off state
    unfinished: no wake path from S3; no off state
    unfinished: no wake path from S3; no path to off from S0, S3
    unfinished: no wake path from S3; no path to off from S0, S3
    unfinished: no wake path from S3; no path to off from S3
    ok: every sleep state can wake, and every state can reach off
    written

    """
  saved = """
    # Written by power-table, which doesn't keep comments.

    signal lid_open 0
    signal button 1

    state S0 active
    state S3 sleep
    state S5 off

    transition S0 -> S3 when !lid_open & !button
    transition S0 -> S5 when button
    transition S3 -> S0 when lid_open | button

    """

  with_tool(() => {
    expect run_command("laptop.power", input: script) == CommandResult { stderr: remarks }
    expect read_file("laptop.power") == saved
  })
}

test "a file is created, read back and written again" with scenarios {
  with_tool(() => {
    expect run_command("t", input: lamp + "write").exit_code == 0
    expect read_file("t") == header + lamp
    expect run_command("t", input: "show") == CommandResult { stdout: lamp }
    expect run_command("t", input: "write\ntransition off -> on\nwrite").exit_code == 0
    expect read_file("t") == header + lamp + "transition off -> on\n"
  })
}

test "an unfinished table never replaces the file" with scenarios {
  with_tool(() => {
    write_file("t", lamp)
    expect run_command("t", input: "state nap sleep\n" + each("write", "overwrite")).exit_code == 1
    expect read_file("t") == lamp
  })
}

test "a file from another editor is read, even if it's unfinished" with scenarios {
  with_tool(() => {
    write_file("t", "\u{feff}state on active # fully on\r\n")
    expect run_command("t", input: "show") == CommandResult { stdout: "state on active\n" }
  })
}

test "a file that breaks a rule isn't opened" with scenarios {
  with_tool(() => {
    write_file("t", lamp + "transition on -> on")
    reason = "overlaps on -> off when button: both hold on 0x1 (button)"
    expect run_command("t", input: "overwrite")
      == CommandResult { exit_code: 2, stderr: "power-table: line 7 of the file: {reason}\n" }
  })
}

test "a file from another editor isn't opened either, if it breaks a rule" with scenarios {
  with_tool(() => {
    write_file("t", "\u{feff}" + (lamp + "transition on -> on\n").replace("\n", "\r\n"))
    result = run_command("t", input: "show\noverwrite\n")
    expect result.exit_code == 2 and result.stdout == ""
    expect result.stderr.contains(
      "line 7 of the file: overlaps on -> off when button: both hold on"
    )
  })
}

test "the shell stays open if the file can't be saved" with scenarios {
  with_tool(() => {
    result = run_command("no_folder/t", input: lamp + "write\nshow")
    expect result.exit_code == 1 and result.stdout == lamp
    expect result.stderr.contains("error: line 7: not written: ")
    expect result.stderr.ends_with("the latest changes weren't written\n")
  })
}

test "whatever fails during a write, the file is the old table or the new one" with scenarios {
  with_tool(() => {
    write_file("t", lamp + "signal lid 1")
    check_all_or_nothing("t", input: "write")
  })
}

// ## Someone else's change

test "someone else's change to the file is only replaced by overwrite" with scenarios {
  with_tool(() => {
    shell = start_command("t")
    shell.type_text(lamp)
    expect becomes_true(1s, () => shell.stderr().contains(all_well))
    write_file("t", "# theirs")
    shell.type_text("write\n")
    expect becomes_true(1s, () => shell.stderr().contains("the file has changed"))
    expect read_file("t") == "# theirs"
    shell.type_text("overwrite\nquit\n")
    expect shell.wait_for_exit(1s) == 1 and read_file("t") == header + lamp
  })
}

test "an overwrite that fails doesn't let a later write replace someone else's change"
    with scenarios {
  with_tool(() => {
    shell = start_at_prompt()
    write_file("t", "# theirs")
    main_host().edit_disk(disk => { disk.free_bytes = 0 })
    press(shell, "overwrite\r", "the disk is full")
    main_host().edit_disk(disk => { disk.free_bytes = 1_000_000 })
    press(shell, "write\rpath off\r", "already there")
    expect read_file("t") == "# theirs" and screen(shell).contains("the file has changed")
  })
}

test "of two shells on one file, neither loses the other's change" with scenarios {
  with_tool(() => {
    write_file("t", lamp)
    check_concurrent(
      "t",
      "t",
      busy: ["the file has changed"],
      first_input: "signal a 1\nwrite",
      second_input: "signal b 2\nwrite",
    )
  })
}

// ## Comments

const comments_refusal = "not written, as the file has comments; overwrite drops them\n"

test "only overwrite drops the file's comments, and then write works again" with scenarios {
  with_tool(() => {
    annotated = header + laptop.replace("btn 1", "btn 1 # errata 12: bounces in S3")
    write_file("t", annotated)
    expect run_command("t", input: "signal ac 2\nwrite\n") == CommandResult {
      exit_code: 1,
      stderr: "{all_well}error: line 2: {comments_refusal}the latest changes weren't written\n",
    }

    expect read_file("t") == annotated

    expect run_command("t", input: "show\nsignal ac 2\nwrite\noverwrite\nsignal usb 3\nwrite\n")
      == CommandResult {
        exit_code: 1,
        stdout: laptop,
        stderr: "{all_well}error: line 3: {comments_refusal}written\n{all_well}written\n",
      }

    extended = laptop.replace("btn 1\n", "btn 1\nsignal ac 2\nsignal usb 3\nsignal rtc 4\n")
    expect run_command("t", input: "# a piped comment\nsignal rtc 4 # and another\nwrite\nshow\n")
      == CommandResult { stdout: extended, stderr: "{all_well}written\n" }
    expect read_file("t") == header + extended
  })
}

test "the header isn't a comment, even after another editor has saved it" with scenarios {
  with_tool(() => {
    write_file("t", "\u{feff}" + (header + laptop).replace("\n", "\r\n"))
    expect run_command("t", input: "signal ac 2\nwrite\n")
      == CommandResult { stderr: "{all_well}written\n" }
  })
}

test "a table that lone CRs hide behind the header isn't dropped" with scenarios {
  with_tool(() => {
    hidden = (header + laptop).replace("\n", "\r")
    write_file("t", hidden)
    result = run_command("t", input: "state A active\nwrite\nstate Z off\ntransition A -> Z\nwrite")
    expect result.exit_code == 1 and result.stdout == "" and read_file("t") == hidden
    expect result.stderr.contains("error: line 5: {comments_refusal}")
  })
}

test "write is refused for any comment but the header, wherever it is in the file" with scenarios {
  own = header.trim()
  harmless = ["", " \t\r", "signal lid 1", own]
  comments = [
    "#",
    "\t# é",
    "signal lid 1 # why",
    "signal lid 1\r#why",
    "signal lid 1 {own}",
    " {own}",
    "{own} Do not edit.",
    "{own}\r\r",
    "{own}\n# mine",
    "# Written by me",
  ]

  line = each(harmless[..] + comments)
  text = each("{line}\n{lamp}", lamp.replace("0\n", "0\n{line}\n"), header + lamp + line)
  contents = each("", "\u{feff}") + text.replace("\n", each("\n", "\r\n"))
  with_tool(() => {
    write_file("t", contents)
    result = run_command("t", input: "write")
    if harmless.has(line) {
      expect result == CommandResult { stderr: "written\n" }
    } else {
      expect result == CommandResult { exit_code: 1, stderr: "error: line 1: {comments_refusal}" }
      expect read_file("t") == contents
    }
  })
}

test "a comment counts even if it isn't UTF-8, or follows two byte order marks" with scenarios {
  contents = each(concat(["# caf", [u8(0xe9)], "\n", lamp]), concat(["\u{feff}\u{feff}#\n", lamp]))
  with_tool(() => {
    write_file("t", contents)
    expect run_command("t", input: "write").stderr == "error: line 1: {comments_refusal}"
    expect read_file_bytes("t") == contents
  })
}

test "at a terminal, comments stop a write, and the changes stay unwritten" with scenarios {
  with_tool(() => {
    shell = start_at_prompt("# mine\n" + lamp, has_editor: each(true, false))
    press(shell, "transition off -> on\rwrite\r", "error: {comments_refusal}")
    press(shell, "quit\r", "Quit anyway?")
    expect read_file("t") == "# mine\n" + lamp
    shell.type_text("n\roverwrite\rquit\r")
    expect shell.wait_for_exit(1s) == 0
    expect read_file("t") == header + lamp + "transition off -> on\n"
  })
}

test "a write with several reasons to be refused gives the first" with scenarios {
  reasons = ["line 2 was refused", "the table is unfinished", "the file has changed", "comments"]
  is_mistyped = each(true, false)
  is_unfinished = each(true, false)
  is_changed = each(true, false)
  with_tool(() => {
    write_file("t", lamp + "# mine")
    shell = start_command("t")
    shell.type_text("check\n")
    expect becomes_true(1s, () => shell.stdout() == all_well)
    if is_mistyped { shell.type_text("singal lid 1\n") }
    if is_unfinished { shell.type_text("state nap sleep\n") }
    if is_changed { write_file("t", each(lamp, lamp + "# theirs")) }
    before = read_file("t")
    shell.type_text("write\nquit\n")
    expect shell.wait_for_exit(1s) == 1 and read_file("t") == before

    first = [is_mistyped, is_unfinished, is_changed].find(true) else 3
    expect reasons.filter(reason => shell.stderr().contains(reason)) == [reasons[first]]
  })
}
