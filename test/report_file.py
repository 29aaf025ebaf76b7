#!/usr/bin/env python3
"""Gives the built program report files that a simulated disk has only in part."""
import fcntl
import os
import subprocess

from rider import launched

with open("calls.txt", "w") as file:
    file.write("Situation | Call\n")

with open("locked.txt", "w") as file:
    file.write("No last newline")

os.mkfifo("pipe")
names = sorted(os.listdir())

for path, reason in [("no/dir/r.txt", "no such file"), (".", "a folder"), ("pipe", "a pipe")]:
    command = [os.environ["PROGRAM"], "calls.txt", "--report", path]
    result = subprocess.run(command, capture_output=True, text=True, timeout=30)
    assert result.returncode == 2 and result.stdout == "", result
    assert f'"{path}"' in result.stderr and reason in result.stderr, result

with open("locked.txt", "r+") as locked:
    fcntl.flock(locked, fcntl.LOCK_EX)
    fcntl.lockf(locked, fcntl.LOCK_EX)
    for path in ["new.txt", "locked.txt", "/dev/null", "/dev/stdout"]:
        with launched("calls.txt", "--report", path) as (program, keyboard, _):
            os.write(keyboard, b"q")
            assert program.wait(30) == 0

    assert locked.read() == "No last newline"

assert sorted(os.listdir()) == names
