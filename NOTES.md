# Notes

## Open questions
- **Should a roll stop when a server that it has restarted dies again?** The ticket wants a bad
  release to stop at its first victim. It does if the victim never reports `done`. But one that
  reports `done` and then dies is finished, and only stops the roll by leaving its group short. A
  group of five or more still has a quorum, and goes on. After a group's last restart, the roll
  moves on, or ends, without probing that server. R15 and R16 say so, and the program follows them.
  The alternative is for a server to be finished only once it has answered a probe after its restart.

## What must always hold
1. A restart is never permitted unless a majority of the server's group is left, counting only
   servers with no open ticket. A restart that R4 allows is never refused. (P1)
2. Two groups are never restarted at the same time. (P4)
3. A server that's down for a restart never counts as available. Only its own `done`, with that
   ticket's number, frees it. (P3, P4)
4. One permission takes a server down at most once, however often or late it arrives, and a probe
   never takes it down. (P2, P5)
5. A refused event changes nothing.
6. No ticket number is used twice, no server's last falls, and no `done` is ahead of its sender's
   last. Rules 3 and 4 rest on this.
7. Fewer than half of a group hold restart tickets.
8. A roll restarts a server only when no other restart is open, and a quorum of that server's
   fellows have answered a probe that was opened since the roll began and since the last restart
   closed. (P7)
9. A roll restarts no server twice, and says `rolled` only when each server that wasn't skipped has
   really gone down and come back since it began. (P8)
10. Once faults end, a roll that isn't paused or halted finishes. (P9)

## Other rules
- A granted restart is never withdrawn, since a copy may be in flight. It's still resent and obeyed
  if a probe then leaves its group short, so the majority is promised at the moment of the grant.
- A probe that's refused as `pending` isn't remembered. Whoever suspects the server has to probe it
  again once its ticket closes.
- There's no way to give up on a restart ticket. Until its server is back, every other group is
  refused `busy`, and a roll waits.
- A file on standard input is read up to the size that it had at the start, even if that's in the
  middle of a line. Lines added later are ignored, and a file that shrinks stops the run with exit
  code 1. Use a pipe for events that are still being written.
- A skipped or finished server stays so if it's then restarted by hand.
- `roll` with no groups present answers `rolling 0`, and ends at once.
- Only LF ends a line, and only a space separates fields. A CR, a tab or a byte outside ASCII is
  part of its field, so CR LF input is a bad line.
- A space at either end of a line is bad spacing, and so is a line of only spaces.
- If standard input can't be read, the run stops with a message and exit code 1.
- If standard output can't be written, the run ends with a message and exit code 101, or quietly
  with 141 if it's a pipe that was closed.
