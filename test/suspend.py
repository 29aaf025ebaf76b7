#!/usr/bin/env python3
"""Suspends the built program with Ctrl-Z. That needs a real shell with job control."""
import fcntl
import os
import pty
import struct
import termios
import time

from rider import wait_for

with open("calls.txt", "w") as file:
    file.write("Situation | Call\n")

shell, keyboard = pty.fork()
if shell == 0:
    fcntl.ioctl(0, termios.TIOCSWINSZ, struct.pack("4H", 24, 80, 0, 0))
    os.execvp("sh", ["sh", "-mc", '"$PROGRAM" calls.txt; sleep 10; echo Resuming; fg'])

try:
    wait_for(keyboard, b"READY", 30)
    os.write(keyboard, b" ")
    wait_for(keyboard, b"Situation", 30)
    os.write(keyboard, b"\x1a")

    # The introduction takes 8s, so most of it has to be left after a suspension that's longer.
    wait_for(keyboard, b"Resuming", 60)
    resumed = time.monotonic()
    wait_for(keyboard, b"PEDALING", 60)
    assert time.monotonic() - resumed > 4, "the clock ran while the program was suspended"

    os.write(keyboard, b"q")
    wait_for(keyboard, b"This report was added to drill-reports.txt", 30)
finally:
    os.close(keyboard)  # This hangs up on whatever is still running.
    os.waitpid(shell, 0)
