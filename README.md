# Quorum-safe rolling restarts

A coordinator that lets replicated servers restart without losing a group's majority, and a driver
that simulates the servers and a faulty network. It reads events from standard input, one a line,
and answers each at once. [SPEC.md](SPEC.md) has the events and rules, and [NOTES.md](NOTES.md)
the decisions that it left open.

    stet build
    printf '%s\n' 'group g a b c' 'restart a' 'restart b' 'deliver m1' 'boot a' 'deliver m2' | tmp/main

That prints:

    ok
    granted 1
    send m1 C a restart 1
    refused quorum
    restarting 1
    up
    send m2 a C done 1
    closed 1

`roll` has the coordinator do this by itself, for every group or for those listed after it. It
restarts one server at a time, and probes the group before each. `status` shows what a roll is
waiting for, and `skip`, `pause`, `resume` and `halt` control it. A server is finished once its
`done` closes its restart ticket, so a roll may go on past a server that dies after reporting
`done`.

`halt` doesn't withdraw a restart that has been granted. `status` lists every restart that's still
open, with or without a roll.

Each `tick` voids the roll's earlier probes, even those that are answered afterwards, so a roll that
has stalled probes again before it goes on. That leaves two limits:
- A server can still crash just after answering.
- A roll only advances when probes are opened and answered between one tick and the next, so **ticks
  must be further apart than a round trip.**

`replace S` tells the coordinator that a blank machine has taken a dead server's place. That closes
the ticket that the server held. A roll skips the server if it was in the middle of its restart, and
probes its current group afresh. The new machine's last isn't put back to 0, so that a late message
for the old one can't take it down. NOTES.md says more.

A file on standard input is read to the end that it has when the program gets there. The program
doesn't wait for more, and a last line with no LF counts, so **use a pipe if the writer may fall
behind.** Otherwise a half-written `restart s12` could restart s1.

It exits with 0 at the end of the input, with 1 if that can't be read or is a file that shrinks, and
with 2 for a bad line or any argument.

## What's proved
The proofs cover any events, in any order and at any size, but not how a line is read or an answer
is printed. They allow the program to panic in place of answering. Today it only does that if a
counter overflows, which no run reaches. Numbers such as R4 and P1 refer to SPEC.md, and a server's
*last* is the highest ticket number that it knows of.

Whatever is lost, delayed, repeated, cut, crashed or replaced:
- `restart` is granted exactly when R4 allows it, and then more than half of the group is left with
  no open ticket (P1). At all times, fewer than half of a group hold restart tickets.
- Open restart tickets never belong to two groups (P4).
- A server that a restart takes down keeps that ticket open until it's up again (P4). A ticket only
  closes when its own server's `done`, with its own number, is delivered (P3), or when that server
  is replaced.
- Unless it crashes, a server only goes down for its open restart ticket, and no ticket takes it
  down twice (P2, P5).
- No ticket number or message id is given out twice, and no server reports `done` for a number
  above its last, which never falls.
- `replace` leaves its server up with no ticket, and no roll waits for the old machine's restart
  (P10). No restart that was sent to the old machine can take the new one down.
- `replace` changes no other server and closes no other ticket (P11). In a roll, the others stay
  waiting, restarting, finished or skipped, but their answers to earlier probes no longer count.

**That doesn't mean that a majority is really up.** A server that has crashed or been cut counts as
available until it's probed (R13), and a restart that's been granted goes ahead even if others fail
afterwards. A blank machine counts as available at once, whether or not it has the group's data.
REVIEWS.md has examples.

**These rules assume that a new machine is given a last** (R18), as the simulated one is. A real one
that started at 0 could be taken down by a late restart, with no ticket open.

For a roll, under the same faults:
- It only restarts a server when no other restart is open, and the others that have answered a fresh
  probe make up more than half of its group (P7, P12, P13). They may have crashed since they
  answered. A probe is fresh if it was opened during the roll, and after the latest `tick`,
  `resume`, boot of C, close of a restart and replacement in any group.
- It restarts no server twice. Unless it's halted, it ends exactly when all its servers are finished
  or skipped, with the right totals (P8).
- A server is only finished once it has gone down for a restart that was opened during the roll,
  come back and reported `done` (P8). It may have crashed again since. If it's replaced while that
  restart is open, it counts as skipped.
- It opens no ticket while C is down, it's paused or a restart is open. Its tickets are only for its
  own servers, and it closes none.
- While C is up, a roll that isn't paused always has an open ticket to wait for.

It's only tested that a roll takes its servers in order, restarts each as soon as it may, and
finishes (P9).

Each event follows R1 to R15, R18 and R19, before the roll takes its steps:
- It's refused exactly when the rules say so, for their first reason, and then changes nothing.
- Otherwise its answer, the messages that it sends, and the new state of C, the servers and the
  network are those of the rules, and nothing else changes. For instance, a `group` adds just its
  servers, in order, and a `tick` or C's boot resends exactly the open tickets, ascending. For a
  roll, this covers which servers it has and how far each has got, but not their order.

The tickets that `status` is given to print are open and in ascending order, and include every
restart (P14). With no roll, they include no probe.

The permission, receipt and closing functions also meet P1, P2 and P3 for any input.

No lookup or index in this program's code can fail, including in the reading and the wording.

## What's only tested
- Reading lines, wording replies, printing `show`, and main's loop and exit codes. The parser is
  compared with a plain one on every short line of some good and bad fields, and each good line has
  to be read as the event that it spells. Random runs are compared with a separate model's text
  after every event, and as a whole through main (P6). That model also checks the proofs' reading of
  the rules.
- The order in which a roll takes its groups and servers, exactly which it probes, how soon it
  restarts one, what `status` prints, and that main takes the roll's steps after each accepted
  event. Random runs with rolls, and with replacements, are compared with the model too, and
  `status` has to print the same restarts as `show`.
- That a roll finishes once the faults end (P9). This is tried after random runs, and after any two
  faults or commands in a row at each point of a roll of three or of five servers, where the events
  that name a server name one of two. These runs include replacements, and watch P7, P8 and P10 to
  P13 too. A roll also has to finish if no server ever boots, and each that's down is replaced, and
  if ticks keep coming, one and a half round trips apart.
- That all tickets close once the faults end. This is tried after random runs with every kind of
  fault, and from every state of three small worlds: one server with three tickets and three
  messages in flight, and two servers, of one group or of two, with two of each. The worlds have
  drops, copies, ticks, cuts, replacements, and crashes of the servers and C. These runs watch P4
  and P5 too.
- That no line is cut short (P15). The built program reads files that grow or shrink at each point
  of a line.
- That no answer waits noticeably for later lines (P16). With 100,000 groups, and with one group of
  150,000, a grant has to be out within half a second when a thousand of any kind of event are
  queued behind it. In random runs, each event's estimated work has to cover the lines that it
  prints and the roll's records that it changes.
- Size: the built program is run on over a million events, on 200,000 groups and on one group of
  400,001 servers. Each run takes about a second. A whole roll of 100,000 groups of three takes
  about three, whether its servers come back or are all replaced. It's also run on 100,000 small
  rolls, and on rolls of one group of 200,000 in which every server is probed and then skipped or
  replaced. A whole roll of such a group is out of reach, since R16 probes all of a group before
  each restart.

Nothing is proved about time or memory.

## The code
The core is src/roster.stet (P1, P3), src/server.stet (P2) and src/coordinator.stet, which keeps a
roll in src/roll.stet and src/lineup.stet. The simulation is src/cluster.stet and src/network.stet.
Lines are read by src/event.stet and worded by src/output.stet, and only src/main.stet does input
and output. It buffers answers, and writes them out before it reads, and before the work since the
last write would pass a few milliseconds' worth. Having no clock, it goes by the estimates in
src/work.stet, so update those if an event comes to visit more.

The claims about the whole cluster are on `Cluster`, `Cluster.apply` and `Cluster.advance_roll`.
They're written in the terms of src/rules.stet and src/roll_rules.stet (R1 to R16, R18, R19) and
src/safety.stet (P4, P5, P7 to P12), which are never built. If an edit to an event is wrong, its
proof can search for minutes before it fails, so run `stet test` first.
