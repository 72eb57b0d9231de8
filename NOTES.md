# Notes

## Open questions
1. **Does a wake path count if it goes through off?** Here it doesn't. Every state has to reach off,
   and nearly every table has a way from off to on, so a check that allowed it would pass a sleep
   that can only be left by a cold boot. This refuses some tables that the spec's words allow.
2. **When do the two path rules have to hold?** A state has no transitions when it's added, so they
   can't hold after every command. Here they're reported after each change, and enforced when the
   table is written. The other rules are enforced on every change.
3. **How wide is a signal word?** Here it has 64 bits, and each signal is one of them.
4. **Can the signals take any value in any state?** Here they can. The table can't say that two
   signals are never high together, or that one is unpowered in some sleep.

## Rules that must always hold
1. In a written table, every sleep state has a path back to an active state.
2. In a written table, every state has a path to off.
3. No state has two transitions whose guards can both hold at once.
4. A guard names only declared signals.
5. A guard's answer on a signal word depends only on the bits that it names.
6. Every transition can be taken: both of its states exist, and its guard holds on some word.
7. The text that's written is the table that was checked, and reads back as that table.
