#!/usr/bin/env python3
"""Ends two sessions of the built program at once, with one large progress file between them. The
first is the longest allowed, with far more carried phrases than it can use."""
import os
import signal

from rider import launched, wait_for

phrases = [f"Situation-{at} | Call-{at}\n" for at in range(100_000)]
lines = [f"{6 - at % 6} | {phrase}" for at, phrase in enumerate(phrases)]
for name, contents in [("all.txt", phrases), ("one.txt", phrases[:1]), ("me.txt", lines)]:
    with open(name, "w") as file:
        file.writelines(contents)

os.symlink("me.txt", "link")

with (
    launched("all.txt", "--minutes", "1440", "--progress", "me.txt") as (long, long_keys, _),
    launched("one.txt", "--progress", "link") as (short, short_keys, _),
):
    for keyboard in [long_keys, short_keys]:
        os.write(keyboard, b" ")
        wait_for(keyboard, b"Call-", 30)
        os.write(keyboard, b" p")
        wait_for(keyboard, b"PAUSED", 30)

    short.send_signal(signal.SIGTERM)
    os.write(long_keys, b"q")
    for keyboard in [short_keys, long_keys]:
        wait_for(keyboard, b"This report was added to drill-reports.txt", 60)

    assert long.wait(10) == 0 and short.wait(10) == -signal.SIGTERM

with open("me.txt") as file:
    saved = file.readlines()

# Phrase 5 is the first at level 1.
assert saved[:-2] == lines[1:5] + lines[6:]
assert sorted(saved[-2:]) == [f"1 | {phrases[0]}", f"1 | {phrases[5]}"]
assert sorted(os.listdir()) == ["all.txt", "drill-reports.txt", "link", "me.txt", "one.txt"]
