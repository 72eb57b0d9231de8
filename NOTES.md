# Notes

## Rules that must always hold
1. In a written table, every sleep state has a path back to an active state that avoids off.
2. In a written table, every state has a path to off.
3. No state has two transitions whose guards can both be true at once, even if they lead to the same
   state.
4. Every signal and state that a guard, a transition or a hold names is declared.
5. A guard's answer on a signal word depends only on the bits that it names.
6. Every guard is true on some word. In a written table, it's true on a word that its state allows,
   so no wake path or path to off needs a signal to do what it can't. In any table, `step` and `path`
   never give a blocked transition.
7. The text that's written is the table that was checked, and reads back as that table, with the
   same holds.
8. No two signals share a name or a bit, and no two states share a name.
9. A command changes only what it names, along with a removed state's transitions and holds, and the
   guards that a `prefer` overlaps. A refused command leaves the table as it was.
10. A change counts as unwritten until a write succeeds. At a terminal, no command, Ctrl-C or lost
    output drops it without asking, and any typed answer but `y` or `yes`, in either case, keeps the
    shell open.
11. Only `overwrite` replaces someone else's change to the file, or removes a person's comment from it.
12. Once a piped run has refused a change, it writes no table. At a terminal without the line editor,
    the first write after a refused change saves nothing.
13. After a `prefer` is accepted, FROM takes the new transition whenever GUARD is true there. Whenever
    GUARD is false, and in every other state, the device goes where it went before.
14. No line runs with part of it missing. At a terminal it's enough to refuse a line by its length,
    which leaves the limit that README.md gives on erasing its end.

## Other rules

### Tables
- A finished table has at least one active state and one off state. It may have several of each, and
  a path to any of them will do.
- A state needn't be reachable from anywhere, and an off state needn't have a way back on.
- A state stays as it is when none of its guards is true. A transition may lead back to its own state.
- A signal may take either value in any state that doesn't hold it. The table can't say that two
  signals are never high together.

### Holds and `prefer`
- A state of any kind can hold a signal. To change a hold's level, remove it first.
- No line is refused for leaving a transition blocked or forced. That goes for `prefer` too, whether
  it's the new transition or a narrowed one.
- A forced transition isn't noted again by a further hold on its state, by a `prefer` that narrows it,
  by `write` or by opening a file.
- Holds never excuse an overlap (rule 3). So `prefer` narrows a transition even if the two only
  overlap on words that the state doesn't allow.
- A `prefer` that's refused because a narrowed guard could never be true (rule 6), or would be nested
  too deeply to read back (rule 7), names the first such transition in written order.
- A narrowed guard is simplified in only two ways. One `!` cancels if the whole of GUARD is a
  negation, and a guard that's just `true` counts as no guard, so it gets only the new part.

### Lines and files
- A name has ASCII letters, digits and `_`, doesn't start with a digit, and isn't `true` or `false`.
  Case matters. A state and a signal may have the same name.
- `&&` and `||` mean `&` and `|`. A guard can be nested about 1,000 deep. It's written with `&`, `|`
  and only the parentheses that it needs, however it was typed.
- `#` starts a comment at the start of a line or after a space.
- In a file or a pipe, a CR by itself is a space, so a comment hides all that follows it up to the
  next LF. In a file, that text stops a `write` as the comment does.
- The header doesn't stop a `write`, whichever line it's on, unless it's indented or has anything
  after it, even a space.
- Signals are written in order of their bits. States are in the order they were added, and so are
  each state's transitions. Holds come between the states and the transitions, by state and then bit.
- A file has only `signal`, `state`, `hold` and `transition` lines, and may be unfinished. It isn't
  opened if any line would be refused. To keep an unfinished table, copy what `show` prints into it.
- A refused line's first word ends at a space or punctuation, and case matters. So `write!` doesn't
  stop later writes, but `write_all` and `Write` do.
- Without the editor, a mistyped write, such as `write it`, isn't the one that rule 12 refuses. The
  next real one is.

### Messages
- An overlap's example is any word on which both guards are true.
- A signal that can't be removed is reported with a transition that names it, or else with the first
  state that holds it.
- The remark after a change names at most six states or transitions for each problem. `check` and a
  refused write name them all.
- If standard output can't be written, piped input stops there. At a terminal the shell stays open.

### The terminal
- Spaces around the answer to `Quit anyway?` are ignored.
- Without the line editor there's no completion or history. Quitting still asks, on standard error.
- Ctrl-C drops the line that's being typed, and doesn't stop any command.
- With the line editor, SIGTERM, SIGHUP and Ctrl-\\ give a running command up to five seconds to end.
- In the editor, a line that may have been cut shows as `<cut short>` and whatever followed the cut,
  and stays there like any refused line. As the answer to `Quit anyway?`, such a line counts as no.
