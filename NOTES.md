# Notes

## Open questions
- **Should a restart that's already granted be withdrawn when a probe then leaves its group short?**
  In a group of three, `restart a` and then `probe b` leave only c available, and a's ticket is
  still resent and obeyed. R5 and R6 say so, and the program follows them. So the majority is
  promised at the moment of the grant, and not afterwards.

## What must always hold
1. A restart is never permitted unless a majority of the server's group is left, counting only
   servers with no open ticket. A restart that R4 allows is never refused. (P1)
2. Two groups are never restarted at the same time. (P4)
3. A server that's down for a restart never counts as available. Only its own `done`, with that
   ticket's number, frees it. (P3, P4)
4. One permission takes a server down at most once, however often or late it arrives, and a probe
   never takes it down. (P2, P5)
5. A refused event changes nothing.
6. No ticket number is used twice, no server's last falls, and no `done` is ahead of its sender's
   last. Rules 3 and 4 rest on this.
7. Fewer than half of a group hold restart tickets.

## Other rules
- Only LF ends a line, and only a space separates fields. A CR, a tab or a byte outside ASCII is
  part of its field, so CR LF input is a bad line.
- A space at either end of a line is bad spacing, and so is a line of only spaces.
- If standard input can't be read, the run stops with a message and exit code 1.
