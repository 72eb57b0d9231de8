// Transitions that win over the others of their state.
import server/scenarios { CommandResult, run_command, write_file }
import ../main { with_tool }
import ./helpers { all_well, lamp, laptop }

const hot_laptop_states = """
  signal lid 0
  signal btn 1
  signal hot 2
  signal ac 3
  signal rtc 4

  state S0 active
  state S3 sleep
  state S4 sleep
  state S5 off


  """

const hot_laptop = hot_laptop_states + """
  transition S0 -> S3 when !lid & !btn
  transition S0 -> S5 when btn
  transition S3 -> S0 when lid | btn
  transition S3 -> S4 when rtc & !lid & !btn
  transition S4 -> S0 when btn & !hot

  """

// ## Narrowing

test "a preferred transition wins, and the narrowed ones stay so once it's removed" with scenarios {
  steps = "step S3 lid hot\nstep S3 lid\nstep S3 rtc\nstep S3\nstep S0 btn hot\n"
  with_tool(() => {
    write_file("t", hot_laptop)
    expect run_command("t", input: "prefer S3 -> S5 when hot\n{steps}write\n") == CommandResult {
      stdout: """
        0x5 (lid, hot): S3 -> S5 when hot
        0x1 (lid): S3 -> S0 when (lid | btn) & !hot
        0x10 (rtc): S3 -> S4 when rtc & !lid & !btn & !hot
        0x0 (no signals): stays in S3
        0x6 (btn, hot): S0 -> S5 when btn

        """,
      stderr: """
        narrowed S3 -> S0 when (lid | btn) & !hot
        narrowed S3 -> S4 when rtc & !lid & !btn & !hot
        {all_well}written

        """,
    }

    script = "prefer S4 -> S5 when hot\nshow\nremove transition S3 -> S5\nstep S3 lid hot\n"
    expect run_command("t", input: script) == CommandResult {
      stdout: hot_laptop_states + """
        transition S0 -> S3 when !lid & !btn
        transition S0 -> S5 when btn
        transition S3 -> S0 when (lid | btn) & !hot
        transition S3 -> S4 when rtc & !lid & !btn & !hot
        transition S3 -> S5 when hot
        transition S4 -> S0 when btn & !hot
        transition S4 -> S5 when hot
        0x5 (lid, hot): stays in S3

        """,
      stderr: "{all_well}removed S3 -> S5 when hot\n{all_well}the latest changes weren't written\n",
    }
  })
}

test "a later prefer narrows an earlier one too" with scenarios {
  script = "prefer S0 -> S4 when !ac\nprefer S0 -> S5 when hot || rtc && !ac\nshow\n"
  with_tool(() => {
    write_file("t", hot_laptop)
    result = run_command("t", input: script)
    expect result.exit_code == 0
    expect result.stdout == hot_laptop_states + """
      transition S0 -> S3 when !lid & !btn & ac & !(hot | rtc & !ac)
      transition S0 -> S5 when btn & ac & !(hot | rtc & !ac)
      transition S0 -> S4 when !ac & !(hot | rtc & !ac)
      transition S0 -> S5 when hot | rtc & !ac
      transition S3 -> S0 when lid | btn
      transition S3 -> S4 when rtc & !lid & !btn
      transition S4 -> S0 when btn & !hot

      """
    expect result.stderr.starts_with(
      "narrowed S0 -> S3 when !lid & !btn & ac\nnarrowed S0 -> S5 when btn & ac\n"
    )
  })
}

test "prefer leaves alone a transition that it wouldn't overlap" with scenarios {
  script = "prefer S3 -> S3 when lid & !ac\nprefer S4 -> S5 when !(ac | lid)\nshow\n"
  with_tool(() => {
    write_file("t", hot_laptop)
    expect run_command("t", input: script) == CommandResult {
      stdout: hot_laptop_states + """
        transition S0 -> S3 when !lid & !btn
        transition S0 -> S5 when btn
        transition S3 -> S0 when (lid | btn) & !(lid & !ac)
        transition S3 -> S4 when rtc & !lid & !btn
        transition S3 -> S3 when lid & !ac
        transition S4 -> S0 when btn & !hot & (ac | lid)
        transition S4 -> S5 when !(ac | lid)

        """,
      stderr: """
        narrowed S3 -> S0 when (lid | btn) & !(lid & !ac)
        {all_well}narrowed S4 -> S0 when btn & !hot & (ac | lid)
        {all_well}the latest changes weren't written

        """,
    }
  })
}

test "a transition with no guard gets only the new part" with scenarios {
  states = "signal hot 63\n\nstate On active\nstate Nap sleep\nstate Off off\n\n"
  changes = "prefer On -> Nap when !hot\ntransition Nap -> On\nprefer Nap -> Off when hot\n"
  with_tool(() => {
    result = run_command("", input: states + changes + "path Nap\nwrite\n")
    expect result.exit_code == 0
    expect result.stdout == """
      to active:
        Nap -> On when !hot
      to off:
        Nap -> Off when hot
      {states}transition On -> Nap when !hot
      transition Nap -> On when !hot
      transition Nap -> Off when hot

      """
    expect result.stderr.ends_with("narrowed Nap -> On when !hot\n{all_well}")
  })
}

test "prefer can block or force a transition, and notes only one that it forces" with scenarios {
  nap = lamp + "signal hot 1\nstate nap sleep\nhold nap button high\n"
  stranded = "no wake path from nap"
  (way_out, preferred, remarks) = each(
    (
      "nap -> on",
      "!button",
      """
        narrowed nap -> on when button
        note: holds force nap -> on when button
        unfinished: holds block nap -> off when !button
        """,
    ),
    (
      "nap -> on when hot",
      "button",
      """
        narrowed nap -> on when hot & !button
        note: holds force nap -> off when button
        unfinished: holds block nap -> on when hot & !button; {stranded}
        """,
    ),
    // These two only overlap on words that nap doesn't allow, and the first was forced already.
    (
      "nap -> on when button | hot",
      "!button",
      """
        narrowed nap -> on when (button | hot) & button
        unfinished: holds block nap -> off when !button
        """,
    ),
  )

  with_tool(() => {
    write_file("t", nap + "transition {way_out}")
    expect run_command("t", input: "prefer nap -> off when {preferred}")
      == CommandResult { stderr: "{remarks}\nthe latest changes weren't written\n" }
  })
}

test "a transition that one prefer forces isn't noted again by the next" with scenarios {
  declarations = """
    signal btn 0
    signal hot 1
    signal ac 2
    state S0 active
    state S3 sleep
    state S5 off
    hold S3 btn high
    transition S0 -> S5
    transition S3 -> S0
    """
  script = "prefer S3 -> S5 when !btn & hot\nprefer S3 -> S5 when !btn & ac\nstep S3 hot\n"

  with_tool(() => {
    write_file("t", declarations)
    expect run_command("t", input: script) == CommandResult {
      stdout: "btn is held high\n0x3 (btn, hot): S3 -> S0 when !(!btn & hot) & !(!btn & ac)\n",
      stderr: """
        narrowed S3 -> S0 when !(!btn & hot)
        note: holds force S3 -> S0 when !(!btn & hot)
        unfinished: holds block S3 -> S5 when !btn & hot
        narrowed S3 -> S0 when !(!btn & hot) & !(!btn & ac)
        narrowed S3 -> S5 when !btn & hot & !(!btn & ac)
        unfinished: holds block S3 -> S5 when !btn & hot & !(!btn & ac), S3 -> S5 when !btn & ac
        the latest changes weren't written

        """,
    }
  })
}

// ## Refusals

test "a refused prefer stops a piped write, and transition still refuses an overlap"
    with scenarios {
  script = """
    prefer S3 -> S5
    prefer S3 -> S9 when hot
    prefer S3 -> S5 when cold
    prefer S3 -> S5 when hot & !hot
    transition S3 -> S5 when hot
    show
    write
    """

  with_tool(() => {
    write_file("t", hot_laptop)
    expect run_command("t", input: script) == CommandResult {
      exit_code: 1,
      stdout: hot_laptop,
      stderr: """
        error: line 1: usage: prefer FROM -> TO when GUARD
        error: line 2: there's no state named S9
        error: line 3: there's no signal named cold
        error: line 4: that guard can never hold
        error: line 5: overlaps S3 -> S0 when lid | btn: both hold on 0x6 (btn, hot)
        error: line 7: not written, as line 1 was refused

        """,
    }
  })
}

test "a prefer that covers another transition is refused, even if both lead to one state"
    with scenarios {
  with_tool(() => {
    table_text = laptop.replace("btn 1\n", "btn 1\nsignal hot 2\n")
    write_file("t", table_text)
    expect run_command("t", input: "prefer S0 -> S5 when btn | hot\nshow\n") == CommandResult {
      exit_code: 1,
      stdout: table_text,
      stderr: "error: line 1: S0 -> S5 when btn could never be taken; remove it first\n",
    }
  })
}

test "a file can't have a prefer line" with scenarios {
  with_tool(() => {
    write_file("t", hot_laptop + "prefer S3 -> S5 when hot\n")
    reason = "a table has only signal, state, hold and transition lines"
    expect run_command("t", input: "show\n")
      == CommandResult { exit_code: 2, stderr: "power-table: line 17 of the file: {reason}\n" }
  })
}
