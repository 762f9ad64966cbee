#!/usr/bin/env python3
"""Runs large inputs through the built program. Work that grew with the square of the input's size
would run past the time limit."""
import os
import subprocess
import time

COUNT = 200_000


def check(title, steps):
    """Each step is an input line followed by the lines that it should print."""
    steps = list(steps)
    text = "".join(step[0] + "\n" for step in steps)
    expected = "".join(line + "\n" for step in steps for line in step[1:])
    start = time.monotonic()
    run = subprocess.run(
        [os.environ["PROGRAM"]], input=text, capture_output=True, text=True, timeout=60
    )
    assert (run.returncode, run.stderr) == (0, ""), (title, run.returncode, run.stderr)
    assert run.stdout == expected, f"{title}: wrong output"
    print(f"{title}: {len(steps)} events in {time.monotonic() - start:.2f} s")


def one_large_group():
    servers = range(1, 2 * COUNT + 2)
    tickets = range(1, COUNT + 1)
    yield "group g " + " ".join(f"s{n}" for n in servers), "ok"
    for n in tickets:
        yield f"restart s{n}", f"granted {n}", f"send m{n} C s{n} restart {n}"
    yield f"restart s{COUNT + 1}", "refused quorum"
    yield "tick", "ok", *(f"send m{COUNT + n} C s{n} restart {n}" for n in tickets)
    for n in tickets:
        done = f"m{2 * COUNT + n}"
        yield f"deliver m{n}", f"restarting {n}"
        yield f"boot s{n}", "up", f"send {done} s{n} C done {n}"
        yield f"deliver {done}", f"closed {n}"
    yield (
        "show",
        f"C up next {COUNT + 1}",
        *(f"g s{n} up linked last {n if n <= COUNT else 0} open none" for n in servers),
        *(f"m{COUNT + n} C s{n} restart {n}" for n in tickets),
    )
    for _ in tickets:
        yield "tick", "ok"


def many_groups():
    last = COUNT + 1
    for n in range(1, last + 1):
        yield f"group g{n} a{n} b{n} c{n}", "ok"
    for n in range(1, last):
        yield f"probe a{n}", f"probing {n}", f"send m{n} C a{n} probe {n}"
    yield f"restart a{last}", f"granted {last}", f"send m{last} C a{last} restart {last}"
    for n in range(1, last):
        yield f"restart b{n}", "refused busy"
        yield f"cut a{n}", "ok"
        yield f"deliver m{n}", "held"
        yield f"heal a{n}", "ok"
        yield f"crash a{n}", "down"
        yield f"copy m{n}", "ok", f"send m{last + n} C a{n} probe {n}"
        yield f"drop m{n}", "ok"
    yield "drop m" + "9" * 10_000_000, "refused unknown"


check("one large group", one_large_group())
check("many groups", many_groups())
