# Quorum-safe rolling restarts

A coordinator that lets replicated servers restart without losing a group's majority, and a driver
that simulates the servers and a faulty network. It reads events from standard input, one a line,
and answers each at once. [SPEC.md](SPEC.md) has the events and rules, and [NOTES.md](NOTES.md)
the decisions that it left open.

    stet build
    printf '%s\n' 'group g a b c' 'restart a' 'restart b' 'deliver m1' 'boot a' 'deliver m2' | tmp/main

That prints:

    ok
    granted 1
    send m1 C a restart 1
    refused quorum
    restarting 1
    up
    send m2 a C done 1
    closed 1

It exits with 0 at the end of the input, and with 2 for a bad line or any argument.

## What's proved
- The coordinator grants a restart exactly when R4 allows it, and then more than half of the group
  is left with no open ticket. Otherwise the permission function gives R4's first reason (P1).
- The receipt function takes a server down exactly for a restart ticket above its last, and the new
  last is the greater of the two. Its answer, and whether it sends `done`, are those of R8 (P2).
- Closing removes exactly that server's ticket with that number, if it's open, and otherwise changes
  nothing (P3).
- Open restart tickets never belong to two groups (the first half of P4).
- A refused event changes no state.

## What's only tested
- Reading lines, recording groups, resending tickets, carrying messages to the proved functions and
  applying their results, crashes, cuts and printing. Random runs are compared with a plain model
  after every event (P6).
- A server that's down for a restart still has that ticket open (P4), and no ticket takes its server
  down twice (P5). These are watched in random runs with every kind of fault, and in every order of
  six requests, ticks, deliveries, copies, crashes and boots for one server that has been granted a
  restart. In the random runs, all tickets close once the faults end.
- Size: the built program is run on over a million events, on 200,000 groups and on one group of
  400,001 servers. Each run takes about a second.

Overflow of the counters, and lookups of a server that should exist, are checked at run time.

## The code
The core is src/roster.stet (P1, P3), src/server.stet (P2) and src/coordinator.stet. The simulation
is src/cluster.stet and src/network.stet. Lines are read by src/event.stet and worded by
src/output.stet, and only src/main.stet does input and output.
