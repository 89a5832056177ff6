#!/usr/bin/env python3
# The built program, $PROGRAM, prints in color on a terminal, and not in a pipe or with NO_COLOR.
import os
import pty
import subprocess

command = [os.environ["PROGRAM"], "--morning", "7"]


def on_terminal(**settings):
    ours, theirs = pty.openpty()
    game = subprocess.Popen(
        command, stdin=subprocess.DEVNULL, stdout=theirs, env={"TERM": "xterm", **settings}
    )
    os.close(theirs)  # So that a read fails, and doesn't hang, if the program ends early.
    printed = b""
    while b"Happy Holi!" not in printed:
        printed += os.read(ours, 4096)
    assert game.wait() == 0
    return printed


assert b"\x1b[95mpink\x1b[0m" in on_terminal()
assert b"\x1b" not in on_terminal(NO_COLOR="1")
assert b"\x1b" not in subprocess.check_output(command, stdin=subprocess.DEVNULL)
