# Reviews

## 2027-01-07, at 6bc2ab1 (after `prefer`)

### What was tried
- 2,000 random sessions of about 120 lines, against a separate truth-table model. They had `prefer`,
  holds, removals and names such as `when` and `off`. Every remark, note, `step`, `path` and `show`
  agreed, and each table read back the same.
- Files that were linked, cut short, doubled, UTF-16, in a missing folder, or changed or removed
  while open. Also six writers at once, a full standard output, and `show` piped back in.
- A pseudo-terminal: Tab, history, pastes, Ctrl-C, Ctrl-D, a hang-up, `TERM=dumb`, redirected
  outputs, a tiny window and a slow link.
- Up to 60 `prefer` lines on one state, with guards of a dozen shapes.

### Bug: Ctrl-C can end the shell, and unwritten changes are lost with no question
**Input.** Open a finished table with `TERM=xterm`, on a pseudo-terminal whose output is read at
11,520 bytes a second, like a 115,200-baud serial console.
1. Enter `signal x 5`.
2. Paste the 1,000 lines `state Q0 sleep` to `state Q999 sleep` as a bracketed paste, and press Enter.
3. While those lines are still being printed, 0.3 s later, press Ctrl-C once.

**Right answer.** The shell stays open with its changes. NOTES.md says that no Ctrl-C drops unwritten
changes without asking (rule 11), and that Ctrl-C "doesn't stop a command or the shell".

**What it did.** It printed `power-table: the question was interrupted` and died of SIGINT, in five
runs of five. It never asked `Quit anyway?`, and the file didn't have `x`.

It ended in these ways too, each after one unwritten change:
- With no paste, on that slow link, by holding Ctrl-C down (30 a second) for about three seconds.
- On that link, by Ctrl-C in place of the Enter in step 2, and a second Ctrl-C up to a second later.
- At full speed, by one Ctrl-C 30 ms after the Enter of a 20,000-line paste, or by Ctrl-C bytes
  0.1 ms apart at an empty prompt, which took under ten of them. Holding the key down for 20 s at
  full speed did no harm.

### Known gaps that could hurt a user, for the owner to decide
- **Repeated `prefer` lines can make a small table take minutes.** The 25 that this prints take about
  40 s in all. They leave 26 transitions, with no guard over 1,200 characters, and that table takes
  over 100 s to open, each time. With 40 lines, entering them takes nearly four minutes. These guards
  are random. Regular ones, such as 31 of the form `en & (a | b)`, took under a second.

      import random
      r = random.Random(40)
      def literal(): return r.choice(["", "!"]) + f"s{r.randrange(64)}"
      for _ in range(240): literal()
      for i in range(64): print(f"signal s{i} {i}")
      print("state A active\nstate Z off\ntransition A -> Z")
      for _ in range(25):
          print("prefer A -> Z when", " & ".join(f"({literal()} | {literal()})" for _ in range(3)))

- **`prefer` is refused when its guard covers another's,** which is the open question in NOTES.md.
  With `S0 -> S5 when btn`, `prefer S0 -> S5 when btn | hot` is refused, though both go to S5. So is
  the same `prefer` given twice. The table is unchanged and the message is clear.
- **Two Ctrl-Ds drop unwritten changes,** even if they're sent together, since the second answers the
  question. Closing the terminal drops them too, and an unfinished table can't be saved first.
- **A paste is only all-or-nothing if the terminal brackets it.** With `TERM=dumb`, this paste saved
  the table without its way into S3: `remove transition S0 -> S3`, the same transition with a
  misspelled signal, and `write`. On an xterm that doesn't bracket pastes, the removal ran as well,
  though the `write` didn't. NOTES.md names only the first kind of terminal.
- **A file that's cut short can open as another table.** With its last line cut from
  `transition S3 -> S0 when lid` to `transition S3 -> S0`, `check` says ok, and S3 wakes on any word.
- **A lone CR after a piped comment hides the next command.** `signal x 5 # new`, CR, `signal y 6`,
  LF, `write` saves the table without `y`, and exits with 0.
