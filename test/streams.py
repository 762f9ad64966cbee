#!/usr/bin/env python3
"""Checks the built program's pipes, arguments and exit codes."""
import os
import select
import subprocess
from subprocess import PIPE

PROGRAM = os.environ["PROGRAM"]


def start(*arguments):
    return subprocess.Popen([PROGRAM, *arguments], stdin=PIPE, stdout=PIPE, stderr=PIPE, bufsize=0)


def expect_exit(process, code, stderr):
    assert process.wait(timeout=30) == code
    assert (process.stdout.read(), process.stderr.read()) == (b"", stderr)


# Each answer arrives while the input is still open, and a bad line ends the run at once.
with start() as process:
    for line, answer in [
        (b"group g a b c\n", b"ok\n"),
        (b"restart a\n", b"granted 1\nsend m1 C a restart 1\n"),
    ]:
        process.stdin.write(line)
        received = b""
        while len(received) < len(answer):
            assert select.select([process.stdout], [], [], 30)[0], f"no answer to {line}"
            piece = process.stdout.read(4096)
            assert piece, f"the output ended after {line}"
            received += piece
        assert received == answer
    process.stdin.write(b"\ngroup \xff\n")
    expect_exit(process, 2, b"line 4: missing\n")

# An argument is refused without waiting for input.
for argument in ["x", "", "--help", b"\xff"]:
    with start(argument) as process:
        expect_exit(process, 2, b"malformed arguments\n")

# Input that can't be read isn't taken for the end of the input.
with open("write-only", "wb") as unreadable:
    run = subprocess.run([PROGRAM], stdin=unreadable, capture_output=True, timeout=30)
assert (run.returncode, run.stdout) == (1, b""), run
assert b"can't read the input" in run.stderr, run
