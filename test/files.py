#!/usr/bin/env python3
"""Changes the file on the built program's standard input while it's being read."""
import os
import subprocess
from subprocess import PIPE


def run(text, *changes):
    """Each change is a count of answers to read, and what to do to the file then. The program
    stalls while its output isn't read, so it's never more than some 40,000 ticks ahead."""
    with open("events", "wb", buffering=0) as writer, open("events", "rb") as reader:
        writer.write(text)
        with subprocess.Popen([os.environ["PROGRAM"]], stdin=reader, stdout=PIPE, stderr=PIPE) as tool:
            lines = []
            for count, change in changes:
                lines += [tool.stdout.readline() for _ in range(count)]
                change(writer)
            stdout = b"".join(lines) + tool.stdout.read()
            return tool.wait(timeout=30), stdout, tool.stderr.read()


def add(text):
    return lambda file: file.write(text)


def ticks(count):
    return b"tick\n" * count


def oks(count):
    return b"ok\n" * count


def expect(result, code, stdout, stderr=b""):
    assert result == (code, stdout, stderr), (result[0], len(result[1]), result[1][-40:], result[2])


GROUP = b"group g s1 s12 s3\n"
GRANTED = b"granted 1\nsend m1 C s12 restart 1\n"

# The last line is finished before the program gets there.
expect(run(GROUP + ticks(400_000) + b"restart s1", (1, add(b"2\n"))), 0, oks(400_001) + GRANTED)
