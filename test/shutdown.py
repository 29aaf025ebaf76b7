#!/usr/bin/env python3
"""Shuts the built program down on a terminal that has stopped taking output, and never thaws while
the program is there. The rides go side by side, since each takes ten seconds to exit."""
import contextlib
import os
import signal
import termios
import time

from rider import in_shell, wait_for


def freeze(_, terminal):
    termios.tcflow(terminal, termios.TCOOFF)


def freeze_and_suspend(keyboard, terminal):
    freeze(keyboard, terminal)
    os.write(keyboard, b"\x1a")


def fill_buffer(keyboard, _):
    """Has the screen redrawn while nobody reads it, so that the terminal stops within a frame."""
    for _ in range(100):
        os.write(keyboard, b"\x0c")
        time.sleep(0.02)


def wait_for_exit(pid):
    for _ in range(300):
        try:
            os.kill(pid, 0)
        except ProcessLookupError:
            return
        time.sleep(0.1)

    raise AssertionError("the program is still there")


cases = [
    (freeze_and_suspend, [signal.SIGTERM]),
    (freeze_and_suspend, [signal.SIGHUP]),
    (freeze, [signal.SIGTERM, signal.SIGCONT]),  # as systemd stops a program
    (fill_buffer, [signal.SIGTERM]),
]

with open("calls.txt", "w") as file:
    file.write("One | Uno\n")

with contextlib.ExitStack() as stack:
    rides = []
    for at, (trouble, signals) in enumerate(cases):
        with open(f"me{at}.txt", "w") as file:
            file.write("5 | One | Uno\n")

        command = f'"$PROGRAM" calls.txt --progress me{at}.txt --report report{at}.txt'
        keyboard, terminal = stack.enter_context(in_shell(f'{command}; echo "Exit code $?"'))
        os.write(keyboard, b" ")
        wait_for(keyboard, b"Uno", 30)
        os.write(keyboard, b" p")
        wait_for(keyboard, b"PAUSED", 30)

        pid = os.tcgetpgrp(keyboard)
        trouble(keyboard, terminal)
        time.sleep(2)
        for number in signals:
            os.kill(pid, number)

        rides.append((pid, keyboard, terminal, signals[0]))

    for at, (pid, keyboard, terminal, number) in enumerate(rides):
        wait_for_exit(pid)
        with open(f"report{at}.txt", encoding="utf-8") as file:
            assert "Still being missed\n  Uno  (One)\n      ✗   missed 1 of 1" in file.read(), at

        with open(f"me{at}.txt") as file:
            assert file.read() == "1 | One | Uno\n", at

        termios.tcflow(terminal, termios.TCOON)
        wait_for(keyboard, f"Exit code {128 + number}".encode(), 30)
