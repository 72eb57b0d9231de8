// Signals that are stuck in a state, and the transitions that they block or force.
import server/scenarios { CommandResult, read_file, run_command, write_file }
import ../main { with_tool }
import ./helpers { all_well, header, lamp }

const docked_laptop = """
  signal lid 0
  signal btn 1
  signal usb 2
  signal wake_n 63

  state S0 active
  state S3 sleep
  state S4 sleep
  state S5 off

  transition S0 -> S3 when !lid & !btn
  transition S0 -> S5 when btn
  transition S3 -> S0 when lid | !wake_n
  transition S3 -> S4 when !lid & wake_n & btn
  transition S4 -> S0 when usb

  """

test "holds are saved and read back, and step applies them" with scenarios {
  edits = """
    hold S4 wake_n high
    hold S4 usb low
    hold S3 usb low
    remove transition S4 -> S0
    transition S4 -> S0 when usb | btn
    check
    write
    """
  steps = """
    usb is held low
    wake_n is held high
    0x8000000000000102 (btn, wake_n): S4 -> S0 when usb | btn
    0x8000000000000000 (wake_n): stays in S4

    """
  saved = docked_laptop
    .replace("S5 off\n", "S5 off\n\nhold S3 usb low\nhold S4 usb low\nhold S4 wake_n high\n")
    .replace("when usb", "when usb | btn")

  with_tool(() => {
    write_file("t", docked_laptop)
    result = run_command("t", input: edits)
    expect result.exit_code == 0 and result.stdout == all_well
    expect result.stderr.ends_with("written\n") and read_file("t") == header + saved
    expect run_command("t", input: "show\nstep S4 0x106\nstep S4 wake_n\nhold S4 usb high\n")
      == CommandResult {
        exit_code: 1,
        stdout: saved + steps,
        stderr: "error: line 4: usb is already held low in S4\n",
      }
  })
}

test "a removed state's holds are remarked on after its transitions" with scenarios {
  script = """
    signal a 5
    signal b 1
    state S3 sleep
    hold S3 a high
    hold S3 b low
    transition S3 -> S3
    remove signal a
    show
    remove state S3
    remove signal b
    state S3 sleep
    step S3
    remove hold S3 a
    show
    """

  with_tool(() => {
    result = run_command("", input: script)
    expect result.exit_code == 1
    expect result.stdout == """
      signal b 1
      signal a 5

      state S3 sleep

      hold S3 b low
      hold S3 a high

      transition S3 -> S3
      0x0 (no signals): stays in S3
      signal a 5

      state S3 sleep

      """
    expect result.stderr.contains("error: line 7: a is held high in S3\n")
    expect result.stderr.contains(
      "removed S3 -> S3\nremoved hold S3 b low\nremoved hold S3 a high\n"
    )
    expect result.stderr.contains("error: line 13: a isn't held in S3\n")
  })
}

// ## Blocked transitions

test "a sleep whose only wake signal is unpowered isn't written" with scenarios {
  with_tool(() => {
    write_file("t", docked_laptop)
    problems = "holds block S4 -> S0 when usb; no wake path from S4; no path to off from S4"
    script = "hold S4 usb low\npath S4\nstep S4 usb btn\nstep S0 usb btn\n"
    expect run_command("t", input: script + each("write", "overwrite")) == CommandResult {
      exit_code: 1,
      stdout: """
        to active: no path that avoids off
        to off: no path
        usb is held low
        0x2 (btn): stays in S4
        0x6 (btn, usb): S0 -> S5 when btn

        """,
      stderr: """
        unfinished: {problems}
        error: line 5: not written, as the table is unfinished: {problems}
        the latest changes weren't written

        """,
    }

    expect read_file("t") == docked_laptop
  })
}

test "a file with a blocked transition opens, and is unfinished even with another path"
    with scenarios {
  with_tool(() => {
    text = docked_laptop.replace("S5 off\n", "S5 off\nhold S3 lid low\n")
    write_file("t", text.replace("when usb", "when btn") + "hold S3 wake_n high\n")
    expect run_command("t", input: "path S3\ncheck\nremove hold S3 wake_n\npath S3\ncheck\n")
      == CommandResult {
        exit_code: 1,
        stdout: """
          to active:
            S3 -> S4 when !lid & wake_n & btn
            S4 -> S0 when btn
          to off:
            S3 -> S4 when !lid & wake_n & btn
            S4 -> S0 when btn
            S0 -> S5 when btn
          to active:
            S3 -> S0 when lid | !wake_n
          to off:
            S3 -> S0 when lid | !wake_n
            S0 -> S5 when btn
          {all_well}
          """,
        stderr: """
          error: line 2: unfinished: holds block S3 -> S0 when lid | !wake_n
          removed hold S3 wake_n high
          {all_well}the latest changes weren't written

          """,
      }
  })
}

test "a blocked transition is accepted before or after its hold, and excuses no overlap"
    with scenarios {
  script = """
    hold S5 lid low
    transition S5 -> S0 when lid
    hold S4 usb low
    transition S4 -> S0 when btn
    transition S4 -> S0 when btn & !usb
    step S4 btn usb
    step S5 lid
    check
    """

  with_tool(() => {
    write_file("t", docked_laptop)
    result = run_command("t", input: script)
    expect result.exit_code == 1
    expect result.stdout == """
      usb is held low
      0x2 (btn): S4 -> S0 when btn & !usb
      lid is held low
      0x0 (no signals): stays in S5

      """
    expect result.stderr.lines().filter(line => line.starts_with("error: ")) == [
      "error: line 4: overlaps S4 -> S0 when usb: both hold on 0x6 (btn, usb)",
      "error: line 8: unfinished: holds block S4 -> S0 when usb, S5 -> S0 when lid",
    ]
  })
}

test "a remark names six blocked transitions, but check and a refused write name them all"
    with scenarios {
  names = "abcdefg".char_list()
  arrows = names.map(name => "{name} -> on when button")
  states = names.map(name => "state {name} off\nhold {name} button low\n").join("")
  problems = "unfinished: holds block {arrows.join(", ")}"
  with_tool(() => {
    write_file("t", lamp + states + arrows.reversed().map(arrow => "transition {arrow}\n").join(""))
    expect run_command("t", input: "signal lid 1\ncheck\nwrite\nremove state g").stderr == """
      unfinished: holds block {arrows[..6].join(", ")} and 1 more
      error: line 2: {problems}
      error: line 3: not written, as the table is {problems}
      removed g -> on when button
      removed hold g button low
      unfinished: holds block {arrows[..6].join(", ")}
      the latest changes weren't written

      """
  })
}

// ## Forced transitions

test "a line that forces a transition notes it, and the table can still be written" with scenarios {
  declarations = "signal wake_n 0\n\nstate S0 active\nstate S3 sleep\nstate S5 off\n\n"
  holds = "hold S0 wake_n high\nhold S3 wake_n low\n"
  transitions = "transition S0 -> S5\ntransition S3 -> S0 when !wake_n\n"
  script = declarations + each(transitions + holds, holds + transitions) + "step S3 wake_n\nwrite\n"
  with_tool(() => {
    result = run_command("", input: script)
    expect result.exit_code == 0
      and result.stdout
        == "wake_n is held low\n0x0 (no signals): S3 -> S0 when !wake_n\n"
          + "{declarations}{holds}\n{transitions}"
    expect result.stderr.ends_with("note: holds force S3 -> S0 when !wake_n\n{all_well}")
    expect result.stderr.count("note: ") == 1
  })
}

test "check notes every forced transition, but opening a file doesn't" with scenarios {
  with_tool(() => {
    write_file("t", docked_laptop + "hold S4 usb high\n")
    s4_note = "note: holds force S4 -> S0 when usb\n"
    expect run_command("t", input: "check\nhold S4 ubs low\nwrite\n") == CommandResult {
      exit_code: 1,
      stdout: all_well,
      stderr: """
        {s4_note}error: line 2: there's no signal named ubs
        error: line 3: not written, as line 2 was refused

        """,
    }

    // The second hold on S3 names a signal of a guard that's forced already.
    s3_note = "note: holds force S3 -> S0 when lid | !wake_n\n"
    unfinished = "unfinished: holds block S3 -> S4 when !lid & wake_n & btn\n"
    expect run_command("t", input: "hold S3 lid high\nhold S3 wake_n low\ncheck\n").stderr
      == "{s3_note}{unfinished}{unfinished}{s3_note}{s4_note}error: line 3: {unfinished}"
        + "the latest changes weren't written\n"
  })
}
