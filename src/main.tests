// These tests run the real main on a simulated machine, and pipe its commands in. Those in scenes/
// run it in the same way, with a file for each subject.
import server/scenarios { CommandResult, run_command, write_file }
import ./scenes/helpers { all_well, lamp }

pub fn with_tool(scene: fn()) { scenarios.run(main, autostart: false, scene) }

test "the table is checked after each change, and written once it's finished" with scenarios {
  remarks = """
    unfinished: no active state; no off state
    unfinished: no off state
    unfinished: no path to off from on
    {all_well}
    """

  with_tool(() => {
    expect run_command("", input: lamp + "write") == CommandResult { stdout: lamp, stderr: remarks }
    expect run_command("", input: lamp + "check\nquit\nwrite") == CommandResult {
      stdout: all_well,
      stderr: remarks + "the latest changes weren't written\n",
    }
  })
}

test "a removal that strands a state stops the table from being written" with scenarios {
  with_tool(() => {
    result = run_command("", input: lamp + "remove transition on -> off\nwrite\ncheck")
    expect result.exit_code == 1 and result.stdout == ""
    expect result.stderr.ends_with("""
      removed on -> off when button
      unfinished: no path to off from on
      error: line 8: not written, as the table is unfinished: no path to off from on
      error: line 9: unfinished: no path to off from on
      the latest changes weren't written

      """)
  })
}

test "a remark names six stranded states, but check and a refused write name them all"
    with scenarios {
  with_tool(() => {
    write_file("t", lamp + "abcdefgh".chars.map(name => "state {name} sleep\n").join(""))
    some_of = "a, b, c, d, e, f and 2 more"
    all_of = "a, b, c, d, e, f, g, h"
    problems = "unfinished: no wake path from {all_of}; no path to off from {all_of}"
    expect run_command("t", input: "signal lid 1\ncheck\nwrite") == CommandResult {
      exit_code: 1,
      stderr: """
        unfinished: no wake path from {some_of}; no path to off from {some_of}
        error: line 2: {problems}
        error: line 3: not written, as the table is {problems}
        the latest changes weren't written

        """,
    }
  })
}

test "a refused line is reported, and the rest still run" with scenarios {
  with_tool(() => {
    result = run_command("", input: "write it\n" + lamp + "write")
    expect result.exit_code == 1 and result.stdout == lamp
    expect result.stderr.starts_with("error: line 1: usage: write\n")
  })
}
