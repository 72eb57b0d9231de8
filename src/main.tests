// These tests run the real main on a simulated machine, and pipe its commands in. Those in scenes/
// run it in the same way, with a file for each subject.
import server/scenarios { CommandResult, run_command, write_file }
import ./scenes/helpers { all_well, lamp, laptop }

pub fn with_tool(scene: fn()) { scenarios.run(main, autostart: false, scene) }

test "the table is checked after each change, and written once it's finished" with scenarios {
  remarks = """
    unfinished: no active state; no off state
    unfinished: no off state
    unfinished: no path to off from on
    {all_well}
    """

  with_tool(() => {
    expect run_command("", input: lamp + "write") == CommandResult { stdout: lamp, stderr: remarks }
    expect run_command("", input: lamp + "check\nquit\nwrite") == CommandResult {
      stdout: all_well,
      stderr: remarks + "the latest changes weren't written\n",
    }
  })
}

test "a removal that strands a state stops the table from being written" with scenarios {
  with_tool(() => {
    result = run_command("", input: lamp + "remove transition on -> off\nwrite\ncheck")
    expect result.exit_code == 1 and result.stdout == ""
    expect result.stderr.ends_with("""
      removed on -> off when button
      unfinished: no path to off from on
      error: line 8: not written, as the table is unfinished: no path to off from on
      error: line 9: unfinished: no path to off from on
      the latest changes weren't written

      """)
  })
}

test "a remark names six stranded states, but check and a refused write name them all"
    with scenarios {
  with_tool(() => {
    write_file("t", lamp + "abcdefgh".chars.map(name => "state {name} sleep\n").join(""))
    some_of = "a, b, c, d, e, f and 2 more"
    all_of = "a, b, c, d, e, f, g, h"
    problems = "unfinished: no wake path from {all_of}; no path to off from {all_of}"
    expect run_command("t", input: "signal lid 1\ncheck\nwrite") == CommandResult {
      exit_code: 1,
      stderr: """
        unfinished: no wake path from {some_of}; no path to off from {some_of}
        error: line 2: {problems}
        error: line 3: not written, as the table is {problems}
        the latest changes weren't written

        """,
    }
  })
}

test "a refused line is reported, and the rest still run" with scenarios {
  with_tool(() => {
    result = run_command("", input: "write it\n" + lamp + "write")
    expect result.exit_code == 1 and result.stdout == lamp
    expect result.stderr.starts_with("error: line 1: usage: write\n")
  })
}

test "a state that only wakes by way of off is stranded" with scenarios {
  sleeps = "abcdefgh".chars.map(name => "state {name} sleep\ntransition {name} -> off\n").join("")
  with_tool(() => {
    write_file("t", lamp + "transition off -> on\n" + sleeps)
    expect run_command("t", input: "path h\nsignal lid 1\ncheck\n") == CommandResult {
      exit_code: 1,
      stdout: "to active: no path that avoids off\nto off:\n  h -> off\n",
      stderr: """
        unfinished: no wake path from a, b, c, d, e, f and 2 more
        error: line 3: unfinished: no wake path from a, b, c, d, e, f, g, h
        the latest changes weren't written

        """,
    }
  })
}

test "transitions are shown by state, but a removed state's are listed as they were added"
    with scenarios {
  signals = "signal lid 0\nsignal btn 1\n\n"
  states = "state S0 active\nstate S3 sleep\nstate S5 off\n\n"
  wake = "transition S3 -> S0 when lid\n"
  stop = "transition S0 -> S5 when btn\n"
  sleep = "transition S0 -> S3 when !lid & !btn\n"
  with_tool(() => {
    write_file("t", signals + states + wake + stop + sleep)
    expect run_command("t", input: "show\nremove state S3\nshow\n") == CommandResult {
      stdout: "{signals}{states}{stop}{sleep}{wake}{signals}state S0 active\nstate S5 off\n\n{stop}",
      stderr: """
        removed S3 -> S0 when lid
        removed S0 -> S3 when !lid & !btn
        {all_well}the latest changes weren't written

        """,
    }
  })
}

test "a guard picks the transition to remove by how it's written" with scenarios {
  script = """
    remove transition S3 -> S0
    remove transition S3 -> S0 when !lid & btn
    remove transition S3->S0 when (btn&&!lid)
    show
    """

  with_tool(() => {
    write_file("t", laptop + "transition S3 -> S0 when btn & !lid\n")
    expect run_command("t", input: script) == CommandResult {
      exit_code: 1,
      stdout: laptop,
      stderr: """
        error: line 1: 2 transitions go S3 -> S0; add "when GUARD" to say which
        error: line 2: there's no transition S3 -> S0 when !lid & btn
        removed S3 -> S0 when btn & !lid
        {all_well}the latest changes weren't written

        """,
    }
  })
}

test "step takes any word of up to 64 bits" with scenarios {
  wake = "S3 -> S0 when lid & !wake_n"
  script = """
    step S3 0b110 lid
    step S3 18446744073709551615
    step S3 0x10000000000000000
    step S3 0X7FFFFFFFFFFFFFFF
    """

  with_tool(() => {
    write_file(
      "t",
      "signal lid 0\nsignal wake_n 63\nstate S0 active\nstate S3 sleep\ntransition {wake}",
    )
    expect run_command("t", input: script) == CommandResult {
      exit_code: 1,
      stdout: """
        0x7 (lid): {wake}
        0xffffffffffffffff (lid, wake_n): stays in S3
        0x7fffffffffffffff (lid): {wake}

        """,
      stderr: "error: line 3: expected a signal or a 64-bit word, but found \"0x10000000000000000\"\n",
    }
  })
}
