#!/usr/bin/env python3
# Times the built program, $PROGRAM, on short guards that are hard to compare. It runs in an empty
# folder.
import os
import re
import subprocess
from pathlib import Path

TABLE = Path("t.power")
STATES = "state A active\nstate Z off\n"
ALL_WELL = "ok: every sleep state can wake, and every state can reach off\n"


def run(*lines, exit_code=0):
    """Allows two seconds of processor time, which other work on the machine doesn't use up."""
    done = subprocess.run(
        ["sh", "-c", 'ulimit -t 2; exec "$0" "$1"', os.environ["PROGRAM"], TABLE],
        input="\n".join(lines), text=True, capture_output=True,
    )
    assert done.returncode == exit_code, f"{lines[0][:60]}: {done.returncode} {done.stderr[-200:]}"
    return done


def outcomes(done):
    return re.findall(r"\): (A -> \w|stays in A)", done.stdout)


def above(a, b, is_swapped, lowest=0):
    """Says that one 16-bit reading is above another, as a ripple comparator does."""
    guard = f"{a}{lowest} & !{b}{lowest}"
    for i in range(lowest + 1, 16):
        wins, keeps_up = f"{a}{i} & !{b}{i}", f"({a}{i} | !{b}{i})"
        guard = f"{wins} | {keeps_up} & ({guard})" if is_swapped else f"({guard}) & {keeps_up} | {wins}"
    return guard


def out_of_range(is_swapped):
    return f"{above('t', 'a', is_swapped)} | {above('b', 't', is_swapped)}"


READINGS = "".join(f"signal {'tabc'[bit // 16]}{bit % 16} {bit}\n" for bit in range(64)) + STATES

for is_swapped in False, True:
    TABLE.write_text(READINGS + "transition A -> A\n")
    prefers = [f"prefer A -> Z when {above('t', limit, is_swapped)}" for limit in "abc"]
    done = run(*prefers, "step A 0xffff800180008000", "step A 0xffff800180008001", "write")
    assert outcomes(done) == ["A -> A", "A -> Z"] and done.stderr.endswith("written\n")

    done = run("check", "step A 0x10000ff01000100", "step A 0xff000000000100")
    assert done.stdout.startswith(ALL_WELL) and outcomes(done) == ["A -> Z", "A -> Z"]
    assert [re.search(r"t0 & !(.)0", line)[1] for line in done.stdout.splitlines()[1:]] == ["b", "c"]

    for is_opposite_swapped in False, True:
        TABLE.write_text(
            f"{READINGS}transition A -> Z when {out_of_range(is_swapped)}\n"
            f"transition A -> A when !({out_of_range(is_opposite_swapped)})\n"
        )
        done = run("check", "step A 0x1f401f401f4", "step A 0x6401f401f5", "step A 0x6401f40063")
        assert done.stdout.startswith(ALL_WELL) and outcomes(done) == ["A -> A", "A -> Z", "A -> Z"]

    # These two only overlap where the readings differ in just their lowest bit.
    TABLE.write_text(f"{READINGS}transition A -> Z when {above('t', 'a', is_swapped)}\n")
    nearly_opposite = f"transition A -> A when !({above('t', 'a', is_swapped, lowest=1)})"
    done = run(nearly_opposite, "step A 0x20003", "step A 0x20002", exit_code=1)
    word = int(re.search(r"overlaps A -> Z .*: both hold on (\w+)", done.stderr)[1], 16)
    assert word & 1 == 1 and word & 0xFFFF == (word >> 16 & 0xFFFF) + 1
    assert outcomes(done) == ["A -> Z", "stays in A"]

PREFERRED = [
    "(!s20 | s48) & (!s27 | s49) & (s19 | !s31)",
    "(!s39 | !s57) & (!s34 | s17) & (s51 | s51)",
    "(!s22 | s56) & (!s8 | !s35) & (!s63 | s12)",
    "(s25 | !s34) & (s10 | !s12) & (!s12 | !s20)",
    "(s7 | !s15) & (s7 | s44) & (!s46 | s26)",
    "(!s46 | !s18) & (s41 | !s5) & (!s16 | s49)",
    "(s9 | !s1) & (s2 | !s16) & (!s20 | s11)",
    "(!s52 | s4) & (!s50 | !s9) & (!s4 | s15)",
    "(!s10 | s33) & (s62 | !s56) & (!s46 | s1)",
    "(!s21 | !s51) & (s31 | !s45) & (s11 | s41)",
    "(s35 | s33) & (!s6 | s60) & (s19 | s25)",
    "(!s30 | !s2) & (!s22 | !s34) & (!s29 | s38)",
    "(!s1 | !s43) & (s26 | !s61) & (!s36 | !s9)",
    "(!s59 | !s44) & (s15 | !s38) & (!s30 | s15)",
    "(!s16 | s21) & (!s57 | s21) & (s8 | !s35)",
    "(!s28 | s39) & (!s4 | s59) & (!s3 | !s35)",
    "(s45 | s52) & (s58 | !s9) & (s48 | !s14)",
    "(!s63 | !s55) & (s54 | s54) & (!s5 | s41)",
    "(s3 | !s11) & (!s47 | s40) & (!s32 | s56)",
    "(s1 | s18) & (s56 | !s38) & (s50 | s3)",
    "(s13 | s7) & (s14 | s49) & (!s29 | s25)",
    "(s47 | !s26) & (!s5 | !s34) & (s33 | !s10)",
    "(!s6 | !s1) & (s16 | s16) & (s0 | !s30)",
    "(!s63 | s42) & (!s12 | s57) & (!s10 | !s48)",
    "(s10 | s24) & (s50 | s29) & (s57 | !s39)",
]

signals = "".join(f"signal s{bit} {bit}\n" for bit in range(64))
TABLE.write_text(signals + STATES + "transition A -> Z\n")
done = run(*[f"prefer A -> Z when {guard}" for guard in PREFERRED], "write")
assert done.stderr.endswith("written\n") and TABLE.read_text().count("transition ") == 26

done = run("check", "step A 0", "step A 0x123456789abcdef0", "step A 0xffffffffffffffff")
assert done.stdout.startswith(ALL_WELL)
assert re.findall(r"A -> Z when (.*)", done.stdout) == [
    f"{PREFERRED[-2]} & !({PREFERRED[-1]})", PREFERRED[-1], PREFERRED[-1]
]
