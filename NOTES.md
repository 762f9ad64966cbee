# Notes

## Open questions
None.

## What must always hold
1. A restart is never permitted unless a majority of the server's group is left, counting only
   servers with no open ticket, so fewer than half of a group ever hold restart tickets. A restart
   that R4 allows is never refused. (P1)
2. Two groups are never restarted at the same time. (P4)
3. A server that's down for a restart never counts as available. A ticket only closes by its
   server's own `done`, with that ticket's number, or by that server's replacement. (P3, P4)
4. One permission takes a server down at most once, however often or late it arrives, and a probe
   never takes it down. (P2, P5)
5. No ticket number is used twice, no server's last falls, and no `done` is ahead of its sender's
   last. Rules 3 and 4 rest on this.
6. A refused event changes nothing.
7. A roll restarts a server only when no other restart is open, and a quorum of that server's
   fellows have answered a probe that was opened after the latest of: the roll's start, the close of
   a restart, a replacement and an accepted tick. (P7, P12, P13)
8. A roll restarts no server twice, and says `rolled` only when each server that wasn't skipped has
   really gone down and come back since it began. (P8)
9. Once faults end, a roll that isn't paused or halted finishes, so long as ticks are further apart
   than a round trip. (P9)
10. Once a server is replaced, the ticket that it held holds up nothing. The replacement changes no
    other server, and closes no other server's ticket. (P10, P11)
11. `status` shows every open restart ticket, with or without a roll. (P14)
12. No line is cut short when its rest is there to be read. (P15)
13. No answer is held back noticeably by later lines. (P16)

## Other rules
- A skipped or finished server stays so if it's then restarted by hand.
- `roll` with no groups present answers `rolling 0`, and ends at once.
- Only LF ends a line, and only a space separates fields. A CR, a tab or a byte outside ASCII is
  part of its field, so CR LF input is a bad line.
- A space at either end of a line is bad spacing, and so is a line of only spaces.
- A file that shrinks has its remaining whole lines answered before the run stops, unless it grows
  again first.
- If standard output can't be written, the run ends with a message and exit code 101, or quietly
  with 141 if it's a pipe that was closed.
