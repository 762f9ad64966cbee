#!/usr/bin/env python3
"""Checks that the built program doesn't hold an answer back while it works on later lines."""
import os
import subprocess
import time
from contextlib import contextmanager
from subprocess import PIPE

MAX_SECONDS = 0.5
GROUPS = [f"group g{n} a{n} b{n} c{n}\n".encode() for n in range(100_000)]


@contextmanager
def started(stdin):
    with subprocess.Popen([os.environ["PROGRAM"]], stdin=stdin, stdout=PIPE, bufsize=0) as tool:
        try:
            yield tool
        finally:
            tool.kill()


def longest_wait(tool, expected):
    """Reads that output, and returns the longest that any piece of it took."""
    received, longest = b"", 0
    while len(received) < len(expected):
        start = time.monotonic()
        piece = tool.stdout.read(len(expected) - len(received))
        longest = max(longest, time.monotonic() - start)
        assert piece, "the output ended"
        received += piece
    assert received == expected
    return longest


# Fifty rolls of every group are queued in a pipe, behind a restart.
with started(PIPE) as tool:
    for at in range(0, len(GROUPS), 1000):
        tool.stdin.write(b"".join(GROUPS[at : at + 1000]))
        longest_wait(tool, b"ok\n" * 1000)
    tool.stdin.write(b"restart a0\n" + b"roll\nhalt\n" * 50)
    wait = longest_wait(tool, b"granted 1\nsend m1 C a0 restart 1\n")
    assert wait < MAX_SECONDS, f"the grant took {wait:.1f} s"
