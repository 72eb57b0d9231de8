# Power Table Workbench

A shell for building a device's power-state table. You add signals, states and guarded transitions,
with Tab completing their names. It checks the whole table after each change, and only writes it out
once every sleep state can wake and every state can reach off.

    stet build                # writes tmp/main
    tmp/main laptop.power     # starts from that file if it exists, and saves to it

Type this, or paste it:

    signal lid_open 0
    signal button 1
    state S0 active
    state S3 sleep
    state S5 off
    transition S0 -> S3 when !lid_open & !button
    transition S0 -> S5 when button
    transition S5 -> S0 when button

The shell answers `unfinished: no wake path from S3; no path to off from S3`. A line that would break
a rule is refused, and stays in the editor to be corrected:

    power> transition S0 -> S3 when lid_open
           overlaps S0 -> S5 when button: both hold on 0x3 (lid_open, button)

Ctrl-C drops it. Now finish the table:

    power> transition S3 -> S0 when lid_open | button
    ok: every sleep state can wake, and every state can reach off
    power> step S3 0x2
    0x2 (button): S3 -> S0 when lid_open | button
    power> write
    written

A wake signal may have no power in the very sleep that needs it. Say so with `hold`:

    power> hold S3 lid_open low
    ok: every sleep state can wake, and every state can reach off
    power> step S3 lid_open
    lid_open is held low
    0x0 (no signals): stays in S3
    power> hold S3 button low
    unfinished: holds block S3 -> S0 when lid_open | button; no wake path from S3; no path to off from S3

A state allows only the words that agree with its holds. A transition is *blocked* if its guard is
true on none of those. No path uses it, and the table is unfinished while it has one. It's *forced*
if its guard is true on all of those, though not on every word. That may be meant, so it only gets a
note, from the line that forces it and from `check`.

A thermal trip must beat everything else that a state does. `prefer` adds a transition, and narrows
each of the state's others that it would overlap:

    power> signal hot 2
    ...
    power> prefer S0 -> S5 when hot
    narrowed S0 -> S3 when !lid_open & !button & !hot
    narrowed S0 -> S5 when button & !hot
    ...

It's refused if one of those could then never be taken on any word, so remove that one first. The
table keeps plain transitions, and removing the preferred one doesn't widen the others again.

## Commands
| Command | What it does |
|-|-|
| `signal NAME BIT` | Names a bit of the signal word, from 0 to 63. |
| `state NAME active\|sleep\|off` | Adds a state. |
| `hold STATE SIGNAL low\|high` | Says that the signal always reads that way in that state. |
| `transition FROM -> TO [when GUARD]` | Adds a transition. With no guard, it's always taken. |
| `prefer FROM -> TO when GUARD` | Adds a transition, and turns each guard OLD that it would overlap into `(OLD) & !(GUARD)`. A file can't have this line. |
| `remove signal NAME` | Removes a signal that no guard or hold names. |
| `remove state NAME` | Removes a state with its transitions and holds, and prints those. |
| `remove hold STATE SIGNAL` | Removes a hold. |
| `remove transition FROM -> TO [when GUARD]` | Removes a transition. The guard picks one of several. |
| `show` | Prints the table as it stands, finished or not. |
| `path STATE` | Prints the state's shortest paths to an active state and to off. |
| `step STATE [SIGNAL\|WORD]...` | Says where the state goes when just those bits are high, once its holds are applied. A word is decimal, `0x…` or `0b…`. |
| `check` | Notes each forced transition, and lists all that keeps the table from being written. |
| `write` | Saves the finished table to the file, or prints it if no file was named. |
| `overwrite` | Writes it even if something else has changed the file since it was read, or the file has comments, which it drops. |
| `help`, `quit` | |

A guard is made of signals, `true`, `false`, `!`, `&`, `|` and parentheses, which bind as in C. A wake
path can't go through off. The written table is the commands that would build it.

The written table has no comments, so `write` is refused while the file has any but the program's own
`# Written by…` line. Comments that are typed or piped don't count. If a write has several reasons to
be refused, it gives the first of these: an earlier refused line, an unfinished table, a file that has
changed since it was read, comments.

Commands can be piped in too, as in `echo check | tmp/main laptop.power`. Answers go to standard
output and remarks to standard error. The exit code is 1 if a piped line was refused or `check`
found a problem, and 2 if the file can't be read as a table or a piped line's output is lost.

Piped lines go on after one is refused, but every later `write` and `overwrite` is refused too, so
that a half-made edit isn't saved. A refused line whose first word is `check`, `write` or `overwrite`
doesn't count, so a script can check an unfinished table, finish it and write it.

At a terminal without the line editor, as with `TERM=dumb` or `2>&1 | tee log`, a paste runs a line at
a time too. There only the first `write` or `overwrite` after a refused line is refused, and you can
repeat it to write anyway. The same lines count as in a pipe, and so does one that's too long. In the
editor, a refused line has no effect on a later write.

## Limits
- A terminal may cut a line short, so there a line of over 4,094 bytes is refused, unless it's typed
  or pasted while the line editor is waiting at its prompt. Pipes and files take any length. If
  you've pasted a longer line anywhere else, drop it with Ctrl-C. Don't erase just its end, since the
  shell can't then tell that it was cut.
- There's no draft file. Unwritten changes are lost if the terminal closes or the shell is killed,
  and an unfinished table can't be written.
- Comparing guards with each other or with holds has no time limit, and at a terminal Ctrl-C doesn't
  stop it. Comparators and thresholds take milliseconds, however their operands are ordered, and so
  do a few dozen `prefer` lines. These can still be slow:
  - Parity over more than about 30 signals, compared with the same parity grouped in another order,
    or many parity checks that share their signals. That takes from ten seconds to many minutes.
  - Guards with a thousand or more unrelated terms, which can take seconds or far longer.
  - A crowded state, since every pair of its guards is compared. One with 4,000 transitions takes
    about ten seconds to open, and 200 `prefer` lines on one state take about five to enter.
- A paste is all-or-nothing only if the terminal brackets it, and the line editor is waiting at its
  prompt. Any other paste runs a line at a time.
- What's pasted after `quit` is dropped, even if you then stay. In a paste that runs a line at a time,
  the next line answers `Quit anyway?` instead, and the rest run if the shell stays open.
- A write parts the file from its hard links, which keep the old table.
- A file that's been truncated may open as another table, as when its last line loses its guard.
- A new file has mode 0600, whatever the umask. A file that's already there keeps its mode.

## What's proved
- A table is only written if every sleep state has a path to an active state that avoids off, and
  every state has a path to off, with no transition blocked. The check finds exactly the states that
  lack a path and the transitions that are blocked.
- In a finished table, every transition can be taken on a word that its state allows, and every state
  but off has one that leads to another state.
- The transitions that are found for `step` and `path` are never blocked. `step` finds the one whose
  guard is true on its word once the state's holds are applied.
- `check` finds exactly the forced transitions. A transition that's noted after a change is forced.
  That the note comes from just the line that forced it is only tested.
- After every change, each hold belongs to an existing state and names a declared signal.
- After every change, no state has two transitions whose guards both hold on any 64-bit word, so
  there's never a choice of which to take.
- After every change, each transition joins two existing states, and its guard names only declared
  signals and holds on some word.
- After a `prefer` line is accepted, FROM takes the new transition whenever GUARD is true on the word
  as FROM reads it. On any other word, and in every other state, the device goes where it went before.
- `prefer` narrows just the transitions that it would overlap. They keep their targets, and nothing
  else changes. How their guards are spelled, and the order they're written in, are only tested.
- The table refuses a `transition` only if its guard overlaps another or can never hold. It refuses
  a `prefer` only if its guard or a narrowed one could never hold, or a narrowed one couldn't be read
  back. Before that, the line has to be read and its names looked up. That every valid line gets so
  far, and that only deep nesting stops a guard from being read back, are only tested.
- A guard's answer depends only on the bits that it names.
- A name is one word, and no two signals or two states share one.
- A refused command leaves the table as it was. A `signal`, `state`, `hold` or `transition` line
  that's accepted adds what it says and changes nothing else.
- Removing a signal, a hold or a transition changes nothing else. Removing a state also removes its
  own transitions and holds, and changes nothing else. That a `remove` line removes just the one that
  it names is only tested.
- The text that's saved or printed by `write` declares every signal, state, hold and transition of
  the table that was checked, and no others. If that text is accepted when it's read back, it gives
  the same signals, states, holds and transitions, with guards that hold on the same words. That it's
  accepted is only tested, and so is the order of its lines.
- Every change counts as unwritten until the table has been saved, or printed by a write if no file
  was named.
- At a terminal, the shell only quits with unwritten changes if you answer `Quit anyway?` with `y` or
  `yes`, in either case, or with Ctrl-D. Turning keys into that answer, and that a yes does quit, are
  only tested. The proof doesn't cover a terminal that can't be read, or a signal such as SIGTERM,
  which end the shell with no question. That Ctrl-C never ends it is only tested.
- Unless a save is told to overwrite, it expects the file to hold what the shell last read or wrote,
  even after a failed save, and it never replaces a file in which it found a comment. It's only
  tested that comments are found, that a changed file is refused, and that no command but `overwrite`
  skips these checks.
- Once a piped line has been refused, no table is saved or printed by a write, unless that line's
  first word was `check`, `write` or `overwrite`. That other writes go ahead is only tested.
- Without the editor, a command that's refused at a terminal is noted, with those same exceptions.
  Nothing is then saved or printed by a write until a `write` or `overwrite` has been refused. It's
  only tested that the shell knows when it has no editor, that a line that's too long counts, and
  that the repeated write goes ahead.
- The line editor's trial of a line, on a copy of the table, passes every line that would run, and
  has the same effect on the copy. Of the lines that pass, only `check`, `write` and `overwrite` can
  still be refused. That the editor tries each line, and the whole of a bracketed paste, before
  it runs is only tested.

These are about calls that return, so they don't rule out a panic or a hang. When guards are compared,
an answer that no word will do is proved. A word that the search finds is checked on every call, and
a wrong one would be a panic.

What a text means is defined by `token_list` in src/syntax.stet, src/guard_grammar.stet and
src/table_grammar.stet, and the longer proofs about it are in src/proofs/. Which bit of a word a
number stands for is defined by `is_high` in src/guard.stet.

## What's only tested
- That a valid line is accepted, up to the limit on nesting. Random sessions with generated guards,
  holds and `prefer` lines are compared with a plain model, as are the tables that they write and
  read back.
- The wording of messages, including which states and transitions `check`, the remarks and the notes
  name, which reason and line a refused write gives, and the warning about unwritten changes at the
  end of piped input.
- That the paths that `path` prints are real and shortest, how `step` reads its word and which holds
  it reports, completion and the line editor.
- That a line that the terminal may have cut is refused. This and Ctrl-C are also tried on a real
  pseudo-terminal, by test/terminal.py.
- Opening the file, and that a write goes to it, is all or nothing through a crash, and doesn't
  replace someone else's change.
- That the program doesn't panic or hang. A table of 20,000 states is read and checked in under a
  second from a file. Piping in its lines takes far longer, as each change is followed by a check.
  Comparing guards is a satisfiability problem, so the times under Limits are only measured.
