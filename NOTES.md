# Notes

## Open questions
- Is it enough to refuse a long line by its length, for rule 20? If Linux has cut a line, and Backspace
  or Ctrl-W then brings it under 4,095 bytes before the shell reads it, nothing shows that it was cut.
  Only reading keys at every terminal, and during commands too, would close that gap. The shell would
  then have to do its own echo and erasing, and Ctrl-S, Ctrl-Z and Ctrl-\\ would stop working there.

## Rules that must always hold
1. In a written table, every sleep state has a path back to an active state that avoids off.
2. In a written table, every state has a path to off.
3. No state has two transitions whose guards can both hold at once.
4. A guard names only declared signals.
5. A guard's answer on a signal word depends only on the bits that it names.
6. Both of a transition's states exist, and its guard is true on some word. In a written table, it's
   true on a word that its state allows, so no wake path or path to off needs a signal to do what it
   can't.
7. The text that's written is the table that was checked, and reads back as that table, with the
   same holds.
8. No two signals share a name or a bit, and no two states share a name.
9. A command changes only what it names, along with a removed state's transitions and holds, and the
   guards that a `prefer` overlaps. A refused command leaves the table as it was.
10. A change counts as unwritten until a write succeeds.
11. At a terminal, no command, Ctrl-C or lost output drops unwritten changes without asking.
12. Only `overwrite` replaces someone else's change to the file.
13. Once a piped run has refused a change, it writes no table.
14. Only `overwrite` removes a person's comment from the file.
15. At a terminal, any typed answer but `y` or `yes`, in either case, keeps the shell open.
16. `step` and `path` never give a blocked transition.
17. A hold always names a declared state and signal.
18. After a `prefer` is accepted, FROM takes the new transition whenever GUARD is true there.
19. Whenever that GUARD is false, and in every other state, the device goes where it went before.
20. No line runs with part of it missing.
21. At a terminal without the line editor, the first write after a refused change saves nothing.

## Other rules
- A finished table has at least one active state and one off state. It may have several of each, and
  a path to any of them will do.
- A state needn't be reachable from anywhere, and an off state needn't have a way back on.
- A signal word has 64 bits, and a signal may take either value in any state that doesn't hold it.
  The table can't say that two signals are never high together.
- A state of any kind can hold a signal low or high, and then allows only the words that agree. To
  change a hold's level, remove it first. `remove hold` takes no level.
- A transition is blocked if its guard is true on no word that its FROM state allows. No line is
  refused for that, but no path uses the transition, and the table is unfinished.
- A transition is forced if its guard is true on every word that its FROM state allows, but not on
  every word. It's noted by `check`, and by the line that makes it so. A further hold on its state
  doesn't note it again, and nor does `write` or opening a file.
- Holds never excuse an overlap. So `prefer` narrows a transition even if the two only overlap on
  words that the state doesn't allow.
- `prefer` is refused if a narrowed guard could never hold (rule 6), or would be nested too deeply to
  read back (rule 7). It names the first such transition in written order.
- `prefer` may leave a transition blocked or forced, whether it's the new one or a narrowed one. One
  that was forced before it was narrowed isn't noted again.
- A narrowed guard is simplified in only two ways. One `!` cancels if the whole of GUARD is a
  negation, and a guard that's just `true` counts as no guard, so it gets only the new part.
- A signal that can't be removed is reported with a transition that names it, or else with the first
  state that holds it.
- A state stays as it is when none of its guards holds. A transition may lead back to its own state.
- An overlap's example is any word on which both guards hold.
- Two transitions from one state can't overlap even if they lead to the same state.
- A name has ASCII letters, digits and `_`, doesn't start with a digit, and isn't `true` or `false`.
  Case matters. A state and a signal may have the same name.
- `&&` and `||` mean `&` and `|`. A guard can be nested about 1,000 deep.
- `#` starts a comment at the start of a line or after a space.
- In a file or a pipe, a CR by itself is a space, so a comment hides all that follows it up to the
  next LF. In a file, that text stops a `write` as the comment does.
- The header doesn't stop a `write`, whichever line it's on, unless it's indented or has anything
  after it, even a space.
- Signals are written in order of their bits. States are in the order they were added, and so are
  each state's transitions. Holds come between the states and the transitions, by state and then bit.
- A file has only `signal`, `state`, `hold` and `transition` lines, and may be unfinished. It isn't
  opened if any line would be refused. To keep an unfinished table, copy what `show` prints into it.
- The remark after a change names at most six states or transitions for each problem. `check` and a
  refused write name them all.
- A refused line's first word ends at a space or punctuation, and case matters. So `write!` doesn't
  stop later piped writes, but `write_all` and `Write` do.
- A mistyped write, such as `write it`, isn't the one that rule 21 refuses. The next real one is.
- A guard is written with `&`, `|` and only the parentheses that it needs, however it was typed.
- At a terminal, quitting with unwritten changes asks first. Spaces around the answer are ignored,
  and Ctrl-D there counts as yes.
- A terminal that the line editor can't draw on (`TERM=dumb`, or both outputs redirected) has no
  completion or history, and runs a paste a line at a time. Quitting still asks, on standard error.
- If standard output can't be written, piped input stops there. At a terminal the shell stays open.
- At a terminal, Ctrl-C drops the line that's being typed. It doesn't stop a command or the shell.
- With the line editor, SIGTERM, SIGHUP and Ctrl-\\ give a running command up to five seconds to end.
- In the editor, a line that may have been cut shows as `<cut short>` and whatever followed the cut,
  and stays there like any refused line. As the answer to `Quit anyway?`, such a line counts as no.
