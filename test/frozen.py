#!/usr/bin/env python3
"""Freezes the built program's terminal, as Scroll Lock does on a console."""
import os
import signal
import termios
import time

from rider import launched, wait_for

with open("calls.txt", "w") as file:
    file.write("Situation | Call\n")

with launched("calls.txt") as (program, keyboard, terminal):
    os.write(keyboard, b" ")
    wait_for(keyboard, b"Situation", 30)

    # The introduction takes 8s, so most of it has to be left after a freeze that's longer.
    termios.tcflow(terminal, termios.TCOOFF)
    time.sleep(10)
    termios.tcflow(terminal, termios.TCOON)
    thawed = time.monotonic()
    wait_for(keyboard, b"PEDALING", 60)
    assert time.monotonic() - thawed > 4, "the clock ran while the terminal was frozen"

    # A shutdown doesn't wait for the terminal.
    termios.tcflow(terminal, termios.TCOOFF)
    time.sleep(2)
    program.terminate()
    assert program.wait(30) == -signal.SIGTERM

with open("drill-reports.txt", encoding="utf-8") as file:
    assert "Introduced, but not asked\n  Call  (Situation)\n" in file.read()
