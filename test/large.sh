#!/bin/sh
# Runs each command of the built program on a table far larger than any device's.
set -eu

# A chain of 20,000 sleeps, each of which wakes by way of the one before it.
awk 'BEGIN {
  for (bit = 0; bit < 64; bit++) print "signal b" bit, bit
  print "state s0 active\nstate off off\ntransition s0 -> off when b63"
  for (n = 1; n <= 20000; n++) {
    print "state s" n, "sleep"
    print "transition s" n, "-> s" n - 1, "when b" n % 63, "& !b63"
    print "transition s" n, "-> off when b63"
  }
}' > chain.power

printf 'check\nstep s20000 0x8000000000000000\npath s20000\nwrite\n' | "$PROGRAM" chain.power > out
grep -q '^ok: ' out
grep -qxF '0x8000000000000000 (b63): s20000 -> off when b63' out
test "$(grep -c ' & !b63$' out)" = 20000

# The written file reads back as the same table.
echo show | "$PROGRAM" chain.power > shown
tail -n +3 chain.power | cmp - shown

# A comment on its last line is found, and only overwrite drops it.
cp chain.power noted.power
echo '# the end' >> noted.power
echo write | "$PROGRAM" noted.power 2> err && exit 1
grep -qF 'not written, as the file has comments' err
test "$(tail -n 1 noted.power)" = '# the end'
printf 'overwrite\nwrite\n' | "$PROGRAM" noted.power 2> err
cmp noted.power chain.power

# A refused line stops the write of a table that's still finished.
printf 'remove state s20000\nsingal a 0\noverwrite\n' | "$PROGRAM" noted.power 2> err && exit 1
grep -qxF 'error: line 3: not written, as line 2 was refused' err
cmp noted.power chain.power

echo 'remove state s1' | "$PROGRAM" chain.power 2> err
grep -qxF 'unfinished: no wake path from s2, s3, s4, s5, s6, s7 and 19993 more' err

# check names every one of them, in order.
printf 'remove state s1\ncheck\n' | "$PROGRAM" chain.power 2> err && exit 1
awk 'BEGIN {
  printf "error: line 2: unfinished: no wake path from s2"
  for (n = 3; n <= 20000; n++) printf ", s%d", n
  print ""
}' > expected
grep '^error' err | cmp - expected

# The deepest guard that's accepted, which is the negated one, can be compared, written and read back.
awk 'BEGIN {
  print "signal a 0\nsignal b 1\nstate on active\nstate off off"
  guard = "a"
  for (depth = 0; depth < 997; depth++) guard = "a & (b | " guard ")"
  print "transition on -> off when", guard
  print "transition on -> on when !(" guard ")\nwrite"
}' | "$PROGRAM" deep.power 2> err
echo check | "$PROGRAM" deep.power > out

# Holds can block and force guards that deep.
printf 'hold on a low\nstep on a\ncheck\n' | "$PROGRAM" deep.power > out 2> err && exit 1
grep -q '^0x0 (no signals): on -> on when !(a & ' out
grep -q '^note: holds force on -> on when !(a & ' err
grep -q '^error: line 3: unfinished: holds block on -> off when a & ' err

# Each sleep of the chain holds all but one signal high, which is 1,260,000 holds.
cp chain.power held.power
awk 'BEGIN {
  for (n = 20000; n >= 1; n--) for (bit = 62; bit >= 0; bit--) print "hold s" n, "b" bit, "high"
}' >> held.power
printf 'check\nstep s20000\npath s20000\nwrite\n' | "$PROGRAM" held.power > out
test "$(grep -c ' is held high$' out)" = 63
test "$(grep -c '^  .* & !b63$' out)" = 20000
test "$(grep -c '^hold ' held.power)" = 1260000
echo show | "$PROGRAM" held.power > shown
tail -n +3 held.power | cmp - shown

# Holding the last signal too forces every sleep's way to off, and blocks its wake path.
awk 'BEGIN { for (n = 1; n <= 20000; n++) print "hold s" n, "b63 high" }' >> held.power
printf 'remove state s1\ncheck\n' | "$PROGRAM" held.power 2> err && exit 1
test "$(grep -c '^removed hold s1 ' err)" = 64
test "$(grep -c '^note: holds force ' err)" = 19999
grep -q '^unfinished: holds block s3 -> s2 when b3 & !b63, .* and 19992 more; no wake path' err
test "$(grep '^error' err | tr -cd '>' | wc -c)" -eq 19998

# A prefer in the middle of the chain narrows just that state's transitions.
printf 'prefer s9000 -> s0 when b0\nstep s9000 b0 b63\nwrite\n' | "$PROGRAM" chain.power > out 2> err
test "$(grep -c '^narrowed s9000 -> ' err)" = 2
grep -qxF '0x8000000000000001 (b0, b63): s9000 -> s0 when b0' out
echo check | "$PROGRAM" chain.power > out

# The deepest guards can be narrowed, written and read back.
printf 'prefer on -> off when b\nwrite\n' | "$PROGRAM" deep.power 2> err
test "$(grep -c '^narrowed .* & !b$' err)" = 2
echo check | "$PROGRAM" deep.power > out

# A state has a transition for each level of nine signals, and eight prefers narrow them all.
awk 'BEGIN {
  for (bit = 0; bit < 64; bit++) print "signal b" bit, bit
  print "state on active\nstate off off"
  for (n = 0; n < 512; n++) {
    guard = "true"
    for (bit = 0; bit < 9; bit++) guard = guard " & " (int(n / 2 ^ bit) % 2 ? "b" : "!b") bit
    print "transition on -> off when", guard
  }
}' > wide.power
awk 'BEGIN {
  for (bit = 56; bit < 64; bit++) print "prefer on -> on when b" bit
  print "write"
}' | "$PROGRAM" wide.power 2> err
test "$(grep -c '^narrowed on -> off ' err)" = 4096
echo show | "$PROGRAM" wide.power > shown
test "$(grep -c '8 & !b56 & !b57 & !b58 & !b59 & !b60 & !b61 & !b62 & !b63$' shown)" = 512
