#!/usr/bin/env python3
"""Runs large inputs through the built program. Work that grew with the square of the input's size
would run past the time limit."""
import os
import subprocess
import time
from itertools import chain, count

COUNT = 200_000


def check(title, steps):
    """Each step is an input line followed by the lines that it should print."""
    steps = list(steps)
    text = "".join(step[0] + "\n" for step in steps)
    expected = "".join(line + "\n" for step in steps for line in step[1:])
    start = time.monotonic()
    run = subprocess.run(
        [os.environ["PROGRAM"]], input=text, capture_output=True, text=True, timeout=60
    )
    assert (run.returncode, run.stderr) == (0, ""), (title, run.returncode, run.stderr)
    assert run.stdout == expected, f"{title}: wrong output"
    print(f"{title}: {len(steps)} events in {time.monotonic() - start:.2f} s")


def one_large_group():
    servers = range(1, 2 * COUNT + 2)
    tickets = range(1, COUNT + 1)
    yield "group g " + " ".join(f"s{n}" for n in servers), "ok"
    for n in tickets:
        yield f"restart s{n}", f"granted {n}", f"send m{n} C s{n} restart {n}"
    yield f"restart s{COUNT + 1}", "refused quorum"
    yield "tick", "ok", *(f"send m{COUNT + n} C s{n} restart {n}" for n in tickets)
    for n in tickets:
        done = f"m{2 * COUNT + n}"
        yield f"deliver m{n}", f"restarting {n}"
        yield f"boot s{n}", "up", f"send {done} s{n} C done {n}"
        yield f"deliver {done}", f"closed {n}"
    yield (
        "show",
        f"C up next {COUNT + 1}",
        *(f"g s{n} up linked last {n if n <= COUNT else 0} open none" for n in servers),
        *(f"m{COUNT + n} C s{n} restart {n}" for n in tickets),
    )
    for _ in tickets:
        yield "tick", "ok"


def many_groups():
    last = COUNT + 1
    for n in range(1, last + 1):
        yield f"group g{n} a{n} b{n} c{n}", "ok"
    for n in range(1, last):
        yield f"probe a{n}", f"probing {n}", f"send m{n} C a{n} probe {n}"
    yield f"restart a{last}", f"granted {last}", f"send m{last} C a{last} restart {last}"
    for n in range(1, last):
        yield f"restart b{n}", "refused busy"
        yield f"cut a{n}", "ok"
        yield f"deliver m{n}", "held"
        yield f"heal a{n}", "ok"
        yield f"crash a{n}", "down"
        yield f"copy m{n}", "ok", f"send m{last + n} C a{n} probe {n}"
        yield f"drop m{n}", "ok"
    yield "drop m" + "9" * 10_000_000, "refused unknown"


class Tickets:
    """Numbers the tickets and messages of a run in which nothing is lost."""

    def __init__(self):
        self.numbers, self.ids, self.open = count(1), count(1), {}

    def send(self, kind, servers):
        for server in servers:
            self.open[server] = kind, next(self.numbers), next(self.ids)
            yield "send m{3} C {0} {1} {2}".format(server, *self.open[server])

    def answer(self, server, *then):
        """Closes the server's ticket. Each of `then` gives lines that the roll prints after that."""
        kind, number, request = self.open.pop(server)
        reply = next(self.ids)
        done = f"send m{reply} {server} C done {number}"
        if kind == "probe":
            yield f"deliver m{request}", f"alive {number}", done
        else:
            yield f"deliver m{request}", f"restarting {number}"
            yield f"boot {server}", "up", done
        yield f"deliver m{reply}", f"closed {number}", *chain(*then)


def whole_roll(end_restart, totals):
    """`end_restart` gives the steps that end each restart, the last of which prints `then`."""
    groups = [[f"a{n}", f"b{n}", f"c{n}"] for n in range(100_000)]
    tickets = Tickets()
    for n, group in enumerate(groups):
        yield f"group g{n} " + " ".join(group), "ok"
    yield "roll", "rolling 300000", *tickets.send("probe", groups[0])
    for at in range(300_000):
        a, b, c = group = groups[at // 3]
        server = group[at % 3]
        yield from tickets.answer(a)
        yield from tickets.answer(b)
        yield from tickets.answer(c, tickets.send("restart", [server]))
        if at == 299_999:
            then = [f"rolled {totals}"]
        else:
            then = tickets.send("probe", groups[(at + 1) // 3])
        yield from end_restart(tickets, at, server, then)


def come_back(tickets, at, server, then):
    number = tickets.open[server][1]
    yield "status", f"rolling {at} 0 {300_000 - at}", f"open g{at // 3} {server} restart {number}"
    yield from tickets.answer(server, then)


def die_and_be_replaced(_tickets, _at, server, then):
    yield f"crash {server}", "down"  # Its restart stays in flight.
    yield f"replace {server}", "ok", *then


def roll_of_one_large_group():
    """The last server is the only one left waiting, and the last to answer."""
    servers = [f"s{n}" for n in range(COUNT)]
    tickets = Tickets()
    yield "group g " + " ".join(servers), "ok"
    yield "roll g", f"rolling {COUNT}", *tickets.send("probe", servers)
    for server in servers[:-1]:
        yield f"skip {server}", "ok"
    for server in servers[:-1]:
        yield from tickets.answer(server)
    for _ in servers:
        yield "status", f"rolling 0 {COUNT - 1} 1", f"open g {servers[-1]} probe {COUNT}"
    yield "pause", "ok"
    yield "resume", "ok", *tickets.send("probe", servers[:-1])
    for _ in servers:
        yield "pause", "ok"
        yield "resume", "ok"
    yield f"skip {servers[-1]}", "ok", f"rolled 0 {COUNT}"


def many_small_rolls():
    """Each leaves its probes open."""
    tickets = Tickets()
    for n in range(COUNT // 2):
        group = [f"a{n}", f"b{n}", f"c{n}"]
        yield f"group g{n} " + " ".join(group), "ok"
        yield f"roll g{n}", "rolling 3", *tickets.send("probe", group)
        yield "status", "rolling 0 0 3", *(f"open g{n} {s} probe {tickets.open[s][1]}" for s in group)
        yield "halt", "ok"


def replacements_in_one_large_group():
    """Each closes one of the roll's probes, and the roll opens another."""
    servers = [f"s{n}" for n in range(COUNT)]
    tickets = Tickets()
    yield "group g " + " ".join(servers), "ok"
    yield "roll", f"rolling {COUNT}", *tickets.send("probe", servers)
    for server in servers:
        yield f"crash {server}", "down"
        yield f"replace {server}", "ok", *tickets.send("probe", [server])


check("one large group", one_large_group())
check("many groups", many_groups())
check("a whole roll", whole_roll(come_back, totals="300000 0"))
check("a roll of one large group", roll_of_one_large_group())
check("many small rolls", many_small_rolls())
check("a roll of replacements", whole_roll(die_and_be_replaced, totals="0 300000"))
check("replacements in one large group", replacements_in_one_large_group())
