#!/usr/bin/env python3
"""Changes the file on the built program's standard input while it's being read."""
import os
import random
import subprocess
from subprocess import PIPE

PROGRAM = os.environ["PROGRAM"]


def run(text, *changes):
    """Each change is a count of answers to read, and what to do to the file then. The program
    stalls while its output isn't read, so it's never more than some 40,000 lines ahead."""
    with open("events", "wb", buffering=0) as writer, open("events", "rb") as reader:
        writer.write(text)
        with subprocess.Popen([PROGRAM], stdin=reader, stdout=PIPE, stderr=PIPE) as tool:
            lines = []
            for count, change in changes:
                lines += [tool.stdout.readline() for _ in range(count)]
                change(writer)
            stdout = b"".join(lines) + tool.stdout.read()
            return tool.wait(timeout=30), stdout, tool.stderr.read()


def add(text):
    return lambda file: file.write(text)


def shrink_to(size):
    return lambda file: file.truncate(size)


def ticks(count):
    return b"tick\n" * count


def oks(count):
    return b"ok\n" * count


def expect(result, code, stdout, stderr=b""):
    assert result == (code, stdout, stderr), (result[0], len(result[1]), result[1][-40:], result[2])


GROUP = b"group g s1 s12 s3\n"
GRANTED = b"granted 1\nsend m1 C s12 restart 1\n"
SHRANK = b"can't read the input: \"standard input\": it's busy\n"

# The last line is finished before the program gets there.
expect(run(GROUP + ticks(400_000) + b"restart s1", (1, add(b"2\n"))), 0, oks(400_001) + GRANTED)

# Wherever the writer pauses, and however often, the answers are those of the finished file.
LINE = b"restart s12\n"
draw = random.Random(0)
for at in range(len(LINE) + 1):
    for ending in [b"\n", b""]:
        count = draw.randrange(100_000, 120_000)
        text = GROUP + ticks(count) + LINE + b"cut s3\nheal s3\n" * 50_000 + b"cut s3" + ending
        first, second = text.index(LINE) + at, len(text) - draw.randrange(1, 12)
        result = run(text[:first], (1, add(text[first:second])), (count + 2, add(text[second:])))
        expect(result, 0, oks(1 + count) + GRANTED + oks(100_001))

# A file that shrinks stops the run before any line that it cuts, even if it had grown first.
START = GROUP + ticks(200_000)
for at in range(len(LINE)):
    cut = shrink_to(len(START) + at)
    expect(run(START + LINE, (1, cut)), 1, oks(200_001), SHRANK)
    expect(run(START, (1, add(LINE)), (100_000, cut)), 1, oks(200_001), SHRANK)

# So does one that's cut behind the program, or that then grows past its old size.
for changes in [[(1, shrink_to(0))], [(1, shrink_to(len(START) - 1)), (100_000, add(LINE))]]:
    result = run(START, *changes)
    expect(result, 1, oks(result[1].count(b"\n")), SHRANK)
