"""Runs the built program, $PROGRAM, on a pseudo-terminal, for the scripts beside this file."""
import contextlib
import fcntl
import os
import pty
import select
import struct
import subprocess
import termios
import time


def open_terminal():
    """Returns the two ends of a new terminal of 80 columns and 24 rows."""
    keyboard, terminal = pty.openpty()
    fcntl.ioctl(terminal, termios.TIOCSWINSZ, struct.pack("4H", 24, 80, 0, 0))
    return keyboard, terminal


@contextlib.contextmanager
def launched(*arguments):
    """Gives the program, and the two ends of its terminal, once it has drawn its first screen."""
    keyboard, terminal = open_terminal()
    command = [os.environ["PROGRAM"], *arguments]
    program = subprocess.Popen(command, stdin=terminal, stdout=terminal)
    try:
        wait_for(keyboard, b"READY", 30)
        yield program, keyboard, terminal
    finally:
        program.kill()


@contextlib.contextmanager
def in_shell(commands):
    """Like `launched`, but under a shell with job control, which Ctrl-Z needs. Gives the two ends of
    the terminal."""
    keyboard, terminal = open_terminal()
    shell = subprocess.Popen(["sh", "-mc", commands], preexec_fn=lambda: os.login_tty(terminal))
    try:
        wait_for(keyboard, b"READY", 30)
        yield keyboard, terminal
    finally:
        os.close(keyboard)  # This hangs up on whatever is still running.
        shell.wait()


def wait_for(keyboard, text, seconds):
    """Reads the program's output until it has written `text`."""
    deadline = time.monotonic() + seconds
    written = b""
    while text not in written:
        left = deadline - time.monotonic()
        assert left > 0 and select.select([keyboard], [], [], left)[0], (text, written[-500:])
        written += os.read(keyboard, 1 << 16)
