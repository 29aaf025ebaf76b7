#!/usr/bin/env python3
"""Suspends the built program with Ctrl-Z. That needs a real shell with job control."""
import os
import time

from rider import in_shell, wait_for

with open("calls.txt", "w") as file:
    file.write("Situation | Call\n")

with in_shell('"$PROGRAM" calls.txt; sleep 10; echo Resuming; fg') as (keyboard, _):
    os.write(keyboard, b" ")
    wait_for(keyboard, b"Situation", 30)
    os.write(keyboard, b"\x1a")
    wait_for(keyboard, b"\x1b[?1049l", 30)  # The shell gets its own screen back.

    # The introduction takes 8s, so most of it has to be left after a suspension that's longer.
    wait_for(keyboard, b"Resuming", 60)
    resumed = time.monotonic()
    wait_for(keyboard, b"PEDALING", 60)
    assert time.monotonic() - resumed > 4, "the clock ran while the program was suspended"

    os.write(keyboard, b"q")
    wait_for(keyboard, b"This report was added to drill-reports.txt", 30)
