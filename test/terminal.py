#!/usr/bin/env python3
# Runs the built program, $PROGRAM, on a pseudo-terminal. Unlike the simulated one, this has the
# system's own line buffer and turns Ctrl-C into a signal. It runs in an empty folder.
import fcntl
import os
import pty
import select
import signal
import struct
import subprocess
import termios
import time
from pathlib import Path

TABLE = Path("t.power")
LAMP = "signal button 0\nstate on active\nstate off off\ntransition on -> off when button\n"
CTRL_C = "\x03"
PATIENCE = 60  # seconds

# Two ways to be at a terminal without the line editor.
DUMB = {"term": "dumb"}
TEE = {"command": 'trap : INT; "$PROGRAM" t.power 2>&1 | tee log'}


class Shell:
    def __init__(self, table, term="xterm", command='exec "$PROGRAM" t.power'):
        TABLE.write_text(table)
        self.unread = b""
        self.pid, self.terminal = pty.fork()
        if self.pid == 0:
            fcntl.ioctl(0, termios.TIOCSWINSZ, struct.pack("4H", 24, 80, 0, 0))
            signal.signal(signal.SIGINT, signal.SIG_DFL)
            signal.signal(signal.SIGPIPE, signal.SIG_DFL)
            os.execve("/bin/sh", ["sh", "-c", command], {**os.environ, "TERM": term})
        os.set_blocking(self.terminal, False)

    def __enter__(self):
        self.expect("power> ")
        return self

    def __exit__(self, *_):
        os.killpg(self.pid, signal.SIGKILL)
        os.waitpid(self.pid, 0)
        os.close(self.terminal)

    def read(self, wait, size=65536):
        if select.select([self.terminal], [], [], wait)[0]:
            try:
                self.unread += os.read(self.terminal, size)
            except BlockingIOError:
                pass  # Ctrl-C has just discarded the output.
            except OSError:
                raise AssertionError(f"the shell ended after {self.unread[-200:]}") from None

    def type(self, keys):
        rest = keys.encode()
        deadline = time.monotonic() + PATIENCE
        while rest:
            try:
                rest = rest[os.write(self.terminal, rest):]
            except BlockingIOError:
                assert time.monotonic() < deadline, "the shell has stopped reading"
                self.read(0.001)

    def expect(self, text):
        """Waits for the text, and forgets all the output up to its end."""
        deadline = time.monotonic() + PATIENCE
        while text.encode() not in self.unread:
            assert time.monotonic() < deadline, f"expected {text!r} after {self.unread[-300:]}"
            self.read(0.05)
        self.unread = self.unread.partition(text.encode())[2]

    def write_despite_lost_keys(self, line):
        """Ctrl-C may discard keys and output, so this repeats `write` until the file has the line."""
        deadline = time.monotonic() + PATIENCE
        while line not in TABLE.read_text():
            assert time.monotonic() < deadline, f"{line!r} wasn't written"
            self.type("write\r")
            pause = time.monotonic() + 0.2
            while time.monotonic() < pause:
                self.read(0.05)


def bracketed(text):
    return f"\x1b[200~{text}\x1b[201~"


def ctrl_c_while_a_slow_link_prints_a_paste():
    with Shell(LAMP) as shell:
        shell.type("signal x 5\r")
        shell.expect("ok: ")
        shell.expect("power> ")
        shell.type(bracketed("\r".join(f"state Q{n} sleep" for n in range(1000))))
        shell.expect("Q999")
        shell.type("\r")
        for tick in range(100):  # This reads 11,520 bytes a second.
            time.sleep(0.01)
            shell.read(0, 115)
            if tick == 30:
                shell.type(CTRL_C)
        shell.expect("no wake path from Q0, Q1, Q2, Q3, Q4, Q5 and 994 more")
        shell.expect("power> ")
        shell.type("step on x\r")
        shell.expect("0x20 (x): stays in on")
        shell.type("quit\r")
        shell.expect("Quit anyway?")


def a_burst_of_ctrl_c(**how):
    with Shell(LAMP, **how) as shell:
        shell.type("signal x 5\r")
        shell.expect("ok: ")
        for _ in range(300):
            shell.type(CTRL_C)
            shell.read(0)
            time.sleep(0.0001)
        shell.write_despite_lost_keys("signal x 5")


def key_code(code):
    return " & ".join(f"{'' if code >> bit & 1 else '!'}key{bit}" for bit in range(8))


KEYS = "".join(f"signal key{bit} {bit}\n" for bit in range(8))
KEYS += "state S0 active\nstate S3 sleep\nstate S5 off\ntransition S0 -> S5\n"

# This has 6,103 characters, and its first 4,095 are a valid line too.
WAKE_ON_KEYS = "transition S3 -> S0 when " + " | ".join(key_code(code) for code in range(1, 101))
CUT_SHORT = "the terminal may have cut this line short"


def a_long_line_in_a_pipe_and_a_file():
    TABLE.write_text(KEYS)
    for lines in f"{WAKE_ON_KEYS}\nwrite\n", "":
        lines += "step S3 100\nstep S3 101\nstep S3 0x83\n"
        assert subprocess.check_output([os.environ["PROGRAM"], TABLE], input=lines, text=True) == (
            f"0x64 (key2, key5, key6): {WAKE_ON_KEYS.removeprefix('transition ')}\n"
            "0x65 (key0, key2, key5, key6): stays in S3\n"
            "0x83 (key0, key1, key7): stays in S3\n"
        )


def a_long_line_without_the_editor(**how):
    with Shell(KEYS, **how) as shell:
        shell.type(WAKE_ON_KEYS + "\rstep S3 1\r")
        shell.expect(CUT_SHORT)
        shell.expect("0x1 (key0): stays in S3")


def a_long_line_while_a_command_is_running(paste):
    # `show` can't finish until its output is read, which is more than the terminal holds.
    with Shell(KEYS + "".join(f"state off{n} off\n" for n in range(20000))) as shell:
        shell.type("show\r")
        shell.expect("signal key0")
        shell.type(paste)
        time.sleep(0.5)
        shell.expect("off19999")
        shell.expect("power> ")
        shell.type("\r")
        shell.expect(CUT_SHORT)
        shell.type(CTRL_C + "step S3 1\r")
        shell.expect("0x1 (key0): stays in S3")


def ctrl_c_while_a_line_is_being_read():
    with Shell(LAMP, **DUMB) as shell:
        for attempt in range(50):
            shell.type("transition off -> on".ljust(4000) + "when button\r")
            time.sleep(attempt / 20000)
            shell.type(CTRL_C + "\rstep off\rremove transition off -> on\rpath off\r")
            shell.expect("0x0 (no signals): stays in off")
            shell.expect("already there")


def a_long_line_at_the_idle_editor():
    with Shell(KEYS) as shell:
        shell.type(bracketed(WAKE_ON_KEYS) + "\r")
        shell.expect("ok: ")
        shell.write_despite_lost_keys(WAKE_ON_KEYS + "\n")


ctrl_c_while_a_slow_link_prints_a_paste()
a_burst_of_ctrl_c()
for how in DUMB, TEE:
    a_burst_of_ctrl_c(**how)
    a_long_line_without_the_editor(**how)
for paste in WAKE_ON_KEYS + "\r", WAKE_ON_KEYS, bracketed(WAKE_ON_KEYS):
    a_long_line_while_a_command_is_running(paste)
a_long_line_at_the_idle_editor()
a_long_line_in_a_pipe_and_a_file()
ctrl_c_while_a_line_is_being_read()
