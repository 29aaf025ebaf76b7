#!/usr/bin/env python3
"""Rides the built program, $PROGRAM, on a pseudo-terminal and in real time, as far as the first
miss. The session is the longest allowed, with far more phrases than it can use."""
import fcntl
import os
import pty
import select
import struct
import subprocess
import termios
import time


def wait_for(keyboard, text, seconds):
    """Reads the program's output until it has written `text`."""
    deadline = time.monotonic() + seconds
    written = b""
    while text not in written:
        left = deadline - time.monotonic()
        assert left > 0 and select.select([keyboard], [], [], left)[0], (text, written[-500:])
        written += os.read(keyboard, 1 << 16)


with open("calls.txt", "w") as file:
    file.writelines(f"Situation-{at} | Call-{at}\n" for at in range(100_000))

keyboard, terminal = pty.openpty()
fcntl.ioctl(terminal, termios.TIOCSWINSZ, struct.pack("4H", 24, 80, 0, 0))
command = [os.environ["PROGRAM"], "calls.txt", "--minutes", "1440"]
program = subprocess.Popen(command, stdin=terminal, stdout=terminal)
try:
    wait_for(keyboard, b"READY", 30)
    os.write(keyboard, b" ")
    started = time.monotonic()

    # Three introductions of 8s each come before the first countdown's large digit.
    wait_for(keyboard, "█".encode(), 60)
    assert time.monotonic() - started > 23.5

    os.write(keyboard, b" qq")
    wait_for(keyboard, b"This report was added to drill-reports.txt", 60)
    assert program.wait(10) == 0
finally:
    program.kill()

with open("drill-reports.txt", encoding="utf-8") as file:
    assert "Still being missed\n  Call-0  (Situation-0)\n" in file.read()
