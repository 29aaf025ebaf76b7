#!/usr/bin/env python3
"""Rides the built program, $PROGRAM, on a pseudo-terminal and in real time, as far as the first
miss. The session is the longest allowed, with far more phrases than it can use, and its length is
changed on the way."""
import os
import time

from rider import launched, wait_for

with open("calls.txt", "w") as file:
    file.writelines(f"Situation-{at} | Call-{at}\n" for at in range(100_000))

with launched("calls.txt", "--minutes", "1440") as (program, keyboard, _):
    os.write(keyboard, b"+")
    wait_for(keyboard, b"lengthen", 30)
    os.write(keyboard, b"-= ")
    started = time.monotonic()

    # Three introductions of 8s each come before the first countdown's large digit.
    wait_for(keyboard, "█".encode(), 60)
    assert time.monotonic() - started > 23.5

    os.write(keyboard, b" --+qq")
    wait_for(keyboard, b"This report was added to drill-reports.txt", 60)
    assert program.wait(10) == 0

with open("drill-reports.txt", encoding="utf-8") as file:
    report = file.read()

assert " of 1439:00\n" in report
assert "Still being missed\n  Call-0  (Situation-0)\n" in report
