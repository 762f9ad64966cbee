# Quorum-safe rolling restarts

This program works out how to restart every server of a replicated store without losing the
majority of any group of replicas. A coordinator, called C, decides which server may restart and
when. The servers and the network are simulated, so you decide which messages arrive, which are lost
or repeated, and who crashes. It doesn't restart any real machine.

C sends a server a numbered *ticket*, which is either a *restart* or a *probe* that asks whether
it's alive. The ticket is open until the server's `done` reaches C, and until then C counts that
server as unavailable. [SPEC.md](SPEC.md) has all the events, and the rules and promises that this
page cites by number, such as R4 and P1. [NOTES.md](NOTES.md) has the few rules that it leaves out.

## Running a roll
In a *roll*, C restarts the servers one at a time, and probes the group before each restart. The
program reads events from standard input, one a line, and answers each at once. This example rolls
a group of three. It delivers each message in turn, and boots each server once it has gone down.

    stet build
    {
      echo 'group g a b c'
      echo 'roll'
      printf 'deliver m%s\n' 1 2 3 4 5 6 7
      echo 'boot a'
      printf 'deliver m%s\n' 8 9 10 11 12 13 14 15
      echo 'boot b'
      printf 'deliver m%s\n' 16 17 18 19 20 21 22 23
      echo 'boot c'
      echo 'deliver m24'
    } | tmp/main | grep -E 'roll|probe|restart'

The `grep` hides the acknowledgements, which leaves these lines. The last says that three servers
finished and none was skipped.

    rolling 3
    send m1 C a probe 1
    send m2 C b probe 2
    send m3 C c probe 3
    send m7 C a restart 4
    restarting 4
    send m9 C a probe 5
    send m10 C b probe 6
    send m11 C c probe 7
    send m15 C b restart 8
    restarting 8
    send m17 C a probe 9
    send m18 C b probe 10
    send m19 C c probe 11
    send m23 C c restart 12
    restarting 12
    rolled 3 0

`roll` takes every group, or just those that you list after it. These events go with it:
- `status` shows what the roll is waiting for, and lists every open restart even if there's no roll.
- `skip S` leaves server S out, and `pause`, `resume` and `halt` control the whole roll.
- `tick` resends the open tickets, and makes the roll probe again before it goes on.
- `replace S` tells C that a blank machine has taken a dead server's place, and closes its ticket.
- `restart S` and `probe S` open a ticket by hand, with or without a roll.

The program exits with 0 at the end of the input. It prints a message and exits with 1 if the input
can't be read or is a file that shrinks, and with 2 for a bad line or any argument.

## Limits for an operator
**A majority that C counts isn't always really up.**
- A server that has crashed or been cut off counts as available until it's probed, and a server can
  crash just after it answers.
- A probe that's refused as `pending` isn't remembered, so probe again once the ticket has closed.
- Only replacing its server withdraws a granted restart. Otherwise it's still resent and obeyed,
  even after a `halt` or after other servers have failed.
- A server is finished once its `done` closes its restart ticket. So a release that dies after
  reporting `done` can take a minority of a group before the roll stops.
- A blank machine counts as available at once, whether or not it has the group's data.
- A real blank machine has to be given a *last* before it takes any message. That's the number of
  the latest ticket that the old one received, or of the restart that it held (R18). Otherwise a
  late restart could take it down with no ticket open. The proofs assume that it's given one.

**A roll can stall, or repeat its work.**
- Ticks must be further apart than a round trip, since each makes the roll forget its earlier
  probes, even those that are answered afterwards.
- Until a restarting server is back or replaced, a roll waits and every other group is refused
  `busy`. A server that's up but cut off can't be replaced, so it has to be healed or to crash.
- Skipping a dead server doesn't restore its group's quorum. The roll goes on once that server
  answers or is replaced, or once all the group's waiting servers are skipped.
- `halt` forgets who had finished, so the next roll restarts them again.
- A roll probes all of a group before each restart, so its time grows with the square of the
  group's size. Many small groups are quick: 100,000 groups of three take a few seconds.

**A file on standard input can end in the middle of a line.**
- The program doesn't wait for more at the end of a file, and a last line with no LF counts. Use a
  pipe if the writer may fall behind, or a half-written `restart s12` could restart s1.
- Shrinking isn't noticed in an input file that was already partly read or is open for writing too,
  so a cut line may then be obeyed.

## What's proved
These hold for any events, in any order and at any size, whatever is lost, repeated or crashed:
- A restart is granted exactly when R4 allows it, which leaves more than half of the group with no
  open ticket. Two groups never have restarts open at once (P1, P4).
- Unless it crashes, a server only goes down for its open restart ticket, and only once for each.
  That ticket stays open until the server is up again, and any ticket only closes by its own
  server's `done` or replacement (P2 to P5).
- A roll only restarts a server when no other restart is open, and others that make up more than
  half of its group have answered a fresh probe. That's one from this roll, opened since the latest
  tick, `resume`, replacement, boot of C and close of a restart (P7, P12, P13).
- A roll restarts no server twice, and only counts one as finished once it has gone down and come
  back. Unless it's halted, it ends exactly when all its servers are finished or skipped (P8).
- A replacement closes its own server's ticket, and changes no other server or ticket (P10, P11).
- Each event is refused, answered and carried out as the rules say, and a refused one changes
  nothing. This leaves out what the next section lists.

The proofs allow the program to panic in place of answering. No lookup or index in its code can
fail, and today it only panics if a counter overflows, which no run reaches.

## What's only tested
- Reading lines, wording answers, and main's loop and exit codes are only tested. That includes what
  `show` and `status` print, though it's proved that `status` is given every open restart (P14).
- So are the order in which a roll takes its servers, exactly which it probes, how soon it restarts
  one, and that it takes its steps after each accepted event. Random runs compare these and the
  printed answers with a separate model of the spec (P6).
- That a roll finishes and all tickets close once the faults end (P9) is tested on random runs, and
  by trying every order of faults in some small cases.
- That no line is cut short (P15) and no answer is held back (P16) is tested on the built program,
  as are inputs of over a million events. Nothing is proved about time or memory.

## Working on the code
To check a change, run `stet test --thorough --scripts` and then `stet prove --thorough`. Test
first, since the proof of a wrong edit can search for minutes before it fails.

| In src/ | What's there |
|-|-|
| coordinator, roster, roll, lineup | C, its groups and tickets (P1, P3), and its roll |
| cluster, server, network | The simulation, and how a server takes a ticket (P2) |
| event, output | Reading a line, and wording an answer |
| main, with its parts input and answers | The loop, and all input and output |
| work | Estimates for when to write out answers. Update them if an event comes to do more |
| rules, roll_rules, safety | The rules and the harms, as terms for the claims |
| transcripts/ | Sample sessions, grouped by the rules that they test |
| model.tests, agreement.tests | The model, and the comparison with it |
| safety.tests | The watcher, which looks for harm without using the model |
| workload.tests | The random runs that the tests share |

Any other .tests file tests the module of its name, and the scripts in test/ run the built program.
