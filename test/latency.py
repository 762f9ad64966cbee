#!/usr/bin/env python3
"""Checks that the built program doesn't hold an answer back while it works on later lines."""
import os
import subprocess
import threading
import time
from contextlib import contextmanager
from subprocess import PIPE

MAX_SECONDS = 0.5
GRANTED = b"granted 1\nsend m1 C a0 restart 1\n"


@contextmanager
def started(stdin):
    with subprocess.Popen([os.environ["PROGRAM"]], stdin=stdin, stdout=PIPE, bufsize=0) as tool:
        try:
            yield tool
        finally:
            tool.kill()


def read_up_to(tool, ending):
    received = bytearray()
    while ending not in received:
        piece = tool.stdout.read(1 << 16)
        assert piece, "the output ended"
        received += piece


def expect_grant(tool, title):
    start = time.monotonic()
    read_up_to(tool, GRANTED)
    wait = time.monotonic() - start
    assert wait < MAX_SECONDS, f"the grant took {wait:.1f} s behind {title}"


def check_pipe(setup, queued):
    """Once the setup is answered, sends a restart and the queued lines in one write."""
    with started(PIPE) as tool:
        threading.Thread(target=tool.stdin.write, args=[f"{setup}boot C\n".encode()]).start()
        read_up_to(tool, b"refused up\n")
        tool.stdin.write(f"restart a0\n{queued}".encode())
        expect_grant(tool, repr(queued[:60]))


MANY_GROUPS = "".join(f"group g{n} a{n} b{n} c{n}\n" for n in range(100_000))
ONE_GROUP = "group g0" + "".join(f" a{n} b{n} c{n}" for n in range(50_000)) + "\n"
TOO_SMALL = "group small x\n"  # A roll of everything is then refused, after much work.

check_pipe(MANY_GROUPS, "roll\nhalt\n" * 50)

# Every kind of event is queued, with any that it needs in order to be accepted again.
ROUNDS = [
    "group h y", "restart b0", "probe b0", "tick", "deliver m1", "copy m1", "drop m1", "show",
    "status", "roll", "crash C,boot C", "crash b0,boot b0", "crash b0,replace b0", "cut b0,heal b0",
    "roll g0,halt", "roll g0,pause,resume", "roll g0,skip b0,status,halt",
]
for setup in [MANY_GROUPS + TOO_SMALL, ONE_GROUP]:
    for events in ROUNDS:
        check_pipe(setup, (events.replace(",", "\n") + "\n") * 1000)

# Reading is work too. In this file, the next line is 2 GB long, and is all a hole.
with open("events", "wb") as writer:
    writer.write(f"{MANY_GROUPS}restart a0\n".encode())
    writer.truncate(1 << 31)
with open("events", "rb") as reader, started(reader) as tool:
    for _ in range(98_000):  # The last few may be held back with the grant.
        assert tool.stdout.readline() == b"ok\n"
    expect_grant(tool, "a long line")
