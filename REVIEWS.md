# Reviews

## 2027-01-07, at 6bc2ab1 (after `prefer`)

### What was tried
- 2,000 random sessions of about 120 lines, against a separate truth-table model. They had `prefer`,
  holds, removals and names such as `when` and `off`. Every remark, note, `step`, `path` and `show`
  agreed, and each table read back the same.
- Files that were linked, cut short, doubled, UTF-16, in a missing folder, or changed or removed
  while open. Also six writers at once, a full standard output, and `show` piped back in.
- A pseudo-terminal: Tab, history, pastes, Ctrl-C, Ctrl-D, a hang-up, `TERM=dumb`, redirected
  outputs, a tiny window and a slow link.
- Up to 60 `prefer` lines on one state, with guards of a dozen shapes.

### Bug: Ctrl-C can end the shell, and unwritten changes are lost with no question
**Input.** Open a finished table with `TERM=xterm`, on a pseudo-terminal whose output is read at
11,520 bytes a second, like a 115,200-baud serial console.
1. Enter `signal x 5`.
2. Paste the 1,000 lines `state Q0 sleep` to `state Q999 sleep` as a bracketed paste, and press Enter.
3. While those lines are still being printed, 0.3 s later, press Ctrl-C once.

**Right answer.** The shell stays open with its changes. NOTES.md says that no Ctrl-C drops unwritten
changes without asking (rule 11), and that Ctrl-C "doesn't stop a command or the shell".

**What it did.** It printed `power-table: the question was interrupted` and died of SIGINT, in five
runs of five. It never asked `Quit anyway?`, and the file didn't have `x`.

It ended in these ways too, each after one unwritten change:
- With no paste, on that slow link, by holding Ctrl-C down (30 a second) for about three seconds.
- On that link, by Ctrl-C in place of the Enter in step 2, and a second Ctrl-C up to a second later.
- At full speed, by one Ctrl-C 30 ms after the Enter of a 20,000-line paste, or by Ctrl-C bytes
  0.1 ms apart at an empty prompt, which took under ten of them. Holding the key down for 20 s at
  full speed did no harm.

### Known gaps that could hurt a user, for the owner to decide
- **Repeated `prefer` lines can make a small table take minutes.** The 25 that this prints take about
  40 s in all. They leave 26 transitions, with no guard over 1,200 characters, and that table takes
  over 100 s to open, each time. With 40 lines, entering them takes nearly four minutes. These guards
  are random. Regular ones, such as 31 of the form `en & (a | b)`, took under a second.

      import random
      r = random.Random(40)
      def literal(): return r.choice(["", "!"]) + f"s{r.randrange(64)}"
      for _ in range(240): literal()
      for i in range(64): print(f"signal s{i} {i}")
      print("state A active\nstate Z off\ntransition A -> Z")
      for _ in range(25):
          print("prefer A -> Z when", " & ".join(f"({literal()} | {literal()})" for _ in range(3)))

- **`prefer` is refused when its guard covers another's,** which is the open question in NOTES.md.
  With `S0 -> S5 when btn`, `prefer S0 -> S5 when btn | hot` is refused, though both go to S5. So is
  the same `prefer` given twice. The table is unchanged and the message is clear.
- **Two Ctrl-Ds drop unwritten changes,** even if they're sent together, since the second answers the
  question. Closing the terminal drops them too, and an unfinished table can't be saved first.
- **A paste is only all-or-nothing if the terminal brackets it.** With `TERM=dumb`, this paste saved
  the table without its way into S3: `remove transition S0 -> S3`, the same transition with a
  misspelled signal, and `write`. On an xterm that doesn't bracket pastes, the removal ran as well,
  though the `write` didn't. NOTES.md names only the first kind of terminal.
- **A file that's cut short can open as another table.** With its last line cut from
  `transition S3 -> S0 when lid` to `transition S3 -> S0`, `check` says ok, and S3 wakes on any word.
- **A lone CR after a piped comment hides the next command.** `signal x 5 # new`, CR, `signal y 6`,
  LF, `write` saves the table without `y`, and exits with 0.

## 2027-01-07, at 89d99db (the same code, where the last review didn't look)

The Ctrl-C bug above hasn't been fixed, and wasn't tried again.

### What was tried
- About 250 sets of guards shaped like hardware: comparators, thresholds, equal buses, voters,
  interrupt masks and parity, by `transition` and by `prefer`.
- Ctrl-Z, `bg` and `fg`, a resize during the question, and Ctrl-C, Ctrl-D or a paste during a slow
  command. Also history search, Tab's list, and 120 sessions of random keys, none of which crashed.
- Pastes that stall for 12 s or have 200,000 lines, and long lines with and without the line editor.
- Closed standard streams, a `tee` or `head` that ends early, a file size limit, `flock`, a FIFO, a
  hard link, a file as its own input or output, and a piped guard with 300,000 operands.

### Bug 1: a long line at a terminal is cut short, and the wrong guard is accepted and written
**Input.** Make `keys.power` with `signal key0 0` to `signal key7 7`, the states `S0 active`,
`S3 sleep` and `S5 off`, and `transition S0 -> S5`. At a terminal, run
`tmp/main keys.power 2>&1 | tee log`, or `TERM=dumb tmp/main keys.power`. Paste the 6,103-character
line that this prints, which wakes on the key codes 1 to 100. Then enter `step S3 100` and `write`.

    def code(c): return " & ".join(f"{'' if c >> i & 1 else '!'}key{i}" for i in range(8))
    print("transition S3 -> S0 when", " | ".join(code(c) for c in range(1, 101)))

**Right answer.** `S3 -> S0` on 100, as it is when the line is piped, or pasted into the line editor.
Or else the line is refused. Neither README.md nor NOTES.md limits a line's length.

**What it did.** The whole line was echoed, and it answered `ok: …`, `stays in S3` and `written`. The
file has only the line's first 4,095 characters. So S3 doesn't wake on the codes 68 to 100, and does
on 0x83 and 0xc3. The line is only refused if what's left of it isn't a valid guard.

It happened with the line editor too, in tmux, to a 5,025-character line that was pasted while the
command before it was still running.

### Bug 2: three `prefer` lines of about 440 characters take over eight minutes
**Input.** Pipe in what this prints. Each guard says that a 16-bit reading is above a 16-bit limit,
written from the low bit up, as a ripple comparator is.

    def above(a, b):
        g = f"{a}0 & !{b}0"
        for i in range(1, 16): g = f"({g}) & ({a}{i} | !{b}{i}) | {a}{i} & !{b}{i}"
        return g
    for i in range(64): print(f"signal {'tabc'[i // 16]}{i % 16} {i}")
    print("state A active\nstate Z off\ntransition A -> A")
    for limit in "abc": print("prefer A -> Z when", above("t", limit))

**Right answer.** All three are accepted in seconds. With just the operands swapped, as in
`t1 & !a1 | (t1 | !a1) & (…)`, the same three take 0.6 s in all. README.md says that there's no time
limit, but warns of a minute for a guard of "a few thousand characters".

**What it did.** The first two took 19 s, and the third hadn't finished when it was stopped at 500 s.
At a terminal Ctrl-C doesn't stop a command, and killing the shell loses unwritten changes.

It doesn't need `prefer`. Take G as `above("t", "a") + " | " + above("b", "t")`, a reading that's out
of range, in about 850 characters. A file with only the transitions `when G` and `when !(G)` takes
48 s to open.

### Known gaps that could hurt a user, for the owner to decide
- **A paste isn't all-or-nothing while a command is running,** even on a terminal that brackets
  pastes. In tmux, during a slow `prefer`, a paste of a removal, a misspelled replacement and `write`
  ran the removal, and stopped at the replacement. At an idle prompt, none of it ran.
- **The rest of a paste is dropped after `quit`,** with no remark, even if the answer is no.
- **`write` parts a file from its hard links.** Its other names keep the old table, with no remark.
- **Piping in a large table is slow,** as README.md says. The 20,000 states of test/large.sh take two
  minutes that way, and 0.1 s from a file.
