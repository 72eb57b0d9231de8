# Power Table Workbench

This is a shell for hardware and firmware engineers who are writing a device's power-state table. The
table lists the device's states, from fully on through its sleeps to off, and the transitions between
them. Each transition has a guard, which is a condition on the device's signal bits.

A mistake in such a table can strand a device in a sleep that it can't leave. So the shell checks the
whole table after each change, and only writes it out once every sleep state can wake and every state
can reach off.

## Write your first table
Run this from the project's folder. It builds the program as tmp/main, and gives it the commands for a
laptop that sleeps when its lid is closed. The file laptop.power doesn't exist yet.

```sh
stet build
tmp/main laptop.power <<'EOF'
signal lid_open 0
signal button 1
state S0 active
state S3 sleep
state S5 off
transition S0 -> S3 when !lid_open & !button
transition S0 -> S5 when button
transition S3 -> S0 when lid_open | button
write
EOF
```

The shell answers each change with what the table still lacks, until it's finished and written:

```text
unfinished: no active state; no off state
unfinished: no active state; no off state
unfinished: no off state
unfinished: no wake path from S3; no off state
unfinished: no wake path from S3; no path to off from S0, S3
unfinished: no wake path from S3; no path to off from S0, S3
unfinished: no wake path from S3; no path to off from S3
ok: every sleep state can wake, and every state can reach off
written
```

The table is now in laptop.power, as the commands that would build it:

```text
# Written by power-table, which doesn't keep comments.

signal lid_open 0
signal button 1

state S0 active
state S3 sleep
state S5 off

transition S0 -> S3 when !lid_open & !button
transition S0 -> S5 when button
transition S3 -> S0 when lid_open | button
```

To go on working at a prompt, run `tmp/main laptop.power` by itself. It starts from that file, and
takes the same commands. Tab completes commands and names, `help` lists the commands, and `quit` leaves
the shell.

## Commands
| Command | What it does |
|-|-|
| `signal NAME BIT` | Names a bit of the signal word, from 0 to 63. |
| `state NAME active\|sleep\|off` | Adds a state. |
| `hold STATE SIGNAL low\|high` | Says that the signal always reads that way in that state. |
| `transition FROM -> TO [when GUARD]` | Adds a transition. With no guard, it's always taken. |
| `prefer FROM -> TO when GUARD` | Adds a transition, and turns each guard OLD that it would overlap into `(OLD) & !(GUARD)`. A file can't have this line. |
| `remove signal NAME` | Removes a signal that no guard or hold names. |
| `remove state NAME` | Removes a state with its transitions and holds, and prints those. |
| `remove hold STATE SIGNAL` | Removes a hold. |
| `remove transition FROM -> TO [when GUARD]` | Removes a transition. The guard picks one of several. |
| `show` | Prints the table as it stands, finished or not. |
| `path STATE` | Prints the state's shortest paths to an active state and to off. |
| `step STATE [SIGNAL\|WORD]...` | Says where the state goes when just those bits are high, once its holds are applied. A word is decimal, `0x…` or `0b…`. |
| `check` | Notes each forced transition, and lists all that keeps the table from being written. |
| `write` | Saves the finished table to the file, or prints it if no file was named. |
| `overwrite` | Writes it even if something else has changed the file since it was read, or the file has comments, which it drops. |
| `help`, `quit` | |

A guard is made of signals, `true`, `false`, `!`, `&`, `|` and parentheses, which bind as in C. The
signals are bits of one 64-bit number, which is called the signal word. A wake path leads from a sleep
state to an active one, and can't go through off.

## Finer points
Each example here starts from the laptop.power above.

### At the prompt
A line that would break a rule is refused, and stays in the line editor to be corrected. Ctrl-C drops
it.

```text
power> transition S0 -> S3 when lid_open
       overlaps S0 -> S5 when button: both hold on 0x3 (lid_open, button)
```

### Signals that are stuck in a state
A wake signal may have no power in the very sleep that needs it. You can say so with `hold`:

```text
power> hold S3 lid_open low
ok: every sleep state can wake, and every state can reach off
power> step S3 lid_open
lid_open is held low
0x0 (no signals): stays in S3
power> hold S3 button low
unfinished: holds block S3 -> S0 when lid_open | button; no wake path from S3; no path to off from S3
```

A state allows only the words that agree with its holds. A transition is *blocked* if its guard is
true on none of those. No path uses it, and the table is unfinished while it has one. It's *forced*
if its guard is true on all of those, though not on every word. That may be meant, so it only gets a
note, from the line that forces it and from `check`.

### A transition that has to win
A thermal trip must beat everything else that a state does. `prefer` adds a transition, and narrows
each of the state's others that it would overlap:

```text
power> signal hot 2
ok: every sleep state can wake, and every state can reach off
power> prefer S0 -> S5 when hot
narrowed S0 -> S3 when !lid_open & !button & !hot
narrowed S0 -> S5 when button & !hot
ok: every sleep state can wake, and every state can reach off
```

It's refused if one of those could then never be taken on any word, so remove that one first. The
table keeps plain transitions, and removing the preferred one doesn't widen the others again.

### When a write is refused
The written table has no comments, so `write` is refused while the file has any but the program's own
`# Written by…` line. Comments that are typed or piped don't count. If a write has several reasons to
be refused, it gives the first of these: an earlier refused line, an unfinished table, a file that has
changed since it was read, and comments.

### Scripts
Commands can be piped in, as in `echo check | tmp/main laptop.power`. Answers go to standard output
and remarks to standard error. The exit code is 1 if a piped line was refused or `check` found a
problem, and 2 if the file can't be read as a table or a piped line's output is lost.

Piped lines go on after one is refused, but every later `write` and `overwrite` is refused too, so
that a half-made edit isn't saved. A refused line whose first word is `check`, `write` or `overwrite`
doesn't count, so a script can check an unfinished table, finish it and write it.

### A terminal without the line editor
There's no line editor if you set `TERM=dumb`, or redirect both outputs, as in
`tmp/main laptop.power 2>&1 | tee -i log`. Ctrl-C ends a plain `tee`, which loses the rest of the
shell's output, but it doesn't end `tee -i`.

Without the editor, a paste runs a line at a time, as a script does. But only the first `write` or
`overwrite` after a refused line is refused, and you can repeat it to write anyway. The same lines
count as in a pipe, and so does one that's too long. In the editor, a refused line has no effect on a
later write.

## Limits
- A terminal may cut a line short, so there a line of over 4,094 bytes is refused, unless it's typed
  or pasted while the line editor is waiting at its prompt. Pipes and files take any length. If
  you've pasted a longer line anywhere else, drop it with Ctrl-C. Don't erase just its end, since the
  shell can't then tell that it was cut.
- There's no draft file. Unwritten changes are lost if the terminal closes or the shell is killed,
  and an unfinished table can't be written.
- Comparing guards with each other or with holds has no time limit, and at a terminal Ctrl-C doesn't
  stop it. Comparators and thresholds take milliseconds, however their operands are ordered, and so
  do a few dozen `prefer` lines. These can still be slow:
  - Parity over more than about 30 signals, compared with the same parity grouped in another order,
    or many parity checks that share their signals. That takes from ten seconds to many minutes.
  - Guards with a thousand or more unrelated terms, which can take seconds or far longer.
  - A crowded state, since every pair of its guards is compared. One with 4,000 transitions takes
    about ten seconds to open, and 200 `prefer` lines on one state take about five to enter.
- A paste is all-or-nothing only if the terminal brackets it, and the line editor is waiting at its
  prompt. Any other paste runs a line at a time.
- What's pasted after `quit` is dropped, even if you then stay. In a paste that runs a line at a time,
  the next line answers `Quit anyway?` instead, and the rest run if the shell stays open.
- A write parts the file from its hard links, which keep the old table.
- A file that's been truncated may open as another table, as when its last line loses its guard.
- A new file has mode 0600, whatever the umask. A file that's already there keeps its mode.

## What's proved
The compiler proves these for every input. They're about calls that return, so they don't rule out a
panic or a hang. The next section lists what's only tested.

### The rules in SPEC.md
- A table is only written if every sleep state has a path to an active state that avoids off, and
  every state has a path to off, with no transition blocked.
- After every change, each guard names only declared signals.
- A guard's answer on a signal word depends only on the bits that it names.
- After every change, no state has two transitions whose guards are both true on the same word, so
  there's never a choice of which to take.

### Tables and their checks
- After every change, each transition joins two existing states, and its guard is true on some word.
  Each hold belongs to an existing state and names a declared signal.
- A name is one word, and no two signals or two states share one.
- The check finds exactly the states that lack a path, and the transitions that are blocked or forced.
  A transition that's noted as forced after a change really is.
- In a finished table, every transition can be taken on a word that its state allows, and every state
  but off has one that leads to another state.
- The transitions that are found for `step` and `path` are never blocked. `step` finds the one whose
  guard is true on its word once the state's holds are applied.
- When guards are compared, an answer that no word will do is right. A word that the search finds is
  checked on every call, and a wrong one would be a panic.

### Changes
- A refused command leaves the table as it was. A `signal`, `state`, `hold` or `transition` line
  that's accepted adds what it says and changes nothing else.
- Removing a signal, a hold or a transition changes nothing else. Removing a state also removes its
  own transitions and holds, and changes nothing else.
- After a `prefer` line is accepted, FROM takes the new transition whenever GUARD is true on the word
  as FROM reads it. On any other word, and in every other state, the device goes where it went before.
- `prefer` narrows just the transitions that it would overlap. They keep their targets, and nothing
  else changes.
- Once its line has been read and its names have been looked up, a `transition` is only refused if its
  guard overlaps another or can never be true. A `prefer` is then only refused if its guard or a
  narrowed one could never be true, or a narrowed one couldn't be read back.
- The line editor's trial of a line, on a copy of the table, passes every line that would run, and
  has the same effect on the copy. Of the lines that pass, only `check`, `write` and `overwrite` can
  still be refused.

### Writing and quitting
- The text that's saved or printed by `write` declares every signal, state, hold and transition of
  the table that was checked, and no others. If that text is accepted when it's read back, it gives
  the same signals, states, holds and transitions, with guards that are true on the same words.
- Unless a save is told to overwrite, it expects the file to contain what the shell last read or
  wrote, even after a failed save, and it never replaces a file in which it found a comment.
- Once a piped line has been refused, no table is saved or printed by a write, unless that line's
  first word was `check`, `write` or `overwrite`.
- Once a line that's known to come from a terminal without the editor has been refused, with those
  same exceptions, nothing is saved or printed by a write until a line that starts with `write` or
  `overwrite` has been refused.
- Every change counts as unwritten until the table has been saved, or printed by a write if no file
  was named.
- At a terminal, the shell only quits with unwritten changes if the answer to `Quit anyway?` is `y` or
  `yes`, in either case, or Ctrl-D. This doesn't cover a terminal that can't be read, or a signal such
  as SIGTERM, which end the shell with no question.

The proofs take a text's meaning from `token_list` in src/syntax.stet, and from src/guard_grammar.stet
and src/table_grammar.stet. The longer proofs about it are in src/proofs/. Which bit of a word a number
stands for is defined by `is_high` in src/guard.stet.

## What's only tested
Tests show these on the inputs that they try, but nothing proves them.

### Commands
- Every valid line is read and accepted, up to the limit on nesting, and only deep nesting stops a
  narrowed guard from being read back. Random sessions with generated guards, holds and `prefer` lines
  are compared with a plain model, as are the tables that they write and read back.
- A `remove` line removes just the one thing that it names.
- The note about a forced transition comes from just the line that forced it.
- Narrowed guards are spelled as NOTES.md says, and stay in their order.
- The paths that `path` prints are real and shortest. `step` reads its word rightly, and reports the
  holds that changed it.
- Messages have the right wording. That includes which states and transitions `check`, the remarks and
  the notes name, which reason and line a refused write gives, and the warning about unwritten changes
  at the end of piped input.

### Files
- The file is opened, and a write goes to it. A write is all or nothing through a crash, and is
  refused if someone else has changed the file.
- The file's comments are found, and no command but `overwrite` skips the checks for them and for
  someone else's change.
- A written table is accepted when it's read back, and its lines are in order.
- A write goes ahead if nothing stops it, and so does one that's repeated without the editor.

### The terminal
- Completion and the line editor work. The editor tries each line, and the whole of a bracketed paste,
  before it runs.
- The shell knows when it has no editor.
- Keys are turned into the right answer to `Quit anyway?`, and a yes does quit.
- Ctrl-C never ends the shell.
- A line that the terminal may have cut is refused, and without the editor it stops the next write.

### Speed and panics
- The program doesn't panic or hang.
- A table of 20,000 states is read and checked in under a second from a file. Piping in its lines
  takes far longer, as each change is followed by a check. Comparing guards is a satisfiability
  problem, so the times under Limits are only measured.

## Running the proofs and tests
`stet prove --thorough` checks the proofs, and `stet test --thorough --scripts` runs all the tests.
The test scripts need python3.

Most modules in src/ have their tests beside them. The tests in src/main.tests and src/scenes/ run the
whole program on a simulated machine, with a file for each subject. The scripts in test/ run the built
program, on large tables and hard guards, and with long lines and Ctrl-C on a real pseudo-terminal.
