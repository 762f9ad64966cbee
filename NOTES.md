# Notes

## Open questions
- **Should a restart that's already granted be withdrawn when a probe then leaves its group short?**
  In a group of three, `restart a` and then `probe b` leave only c available, and a's ticket is
  still resent and obeyed. R5 and R6 say so, and the program follows them. So the majority is
  promised at the moment of the grant, and not afterwards. The alternative is to stop resending
  that ticket while its group is short, though a copy in flight would still be obeyed.
- **Should C remember a probe that it refuses as `pending`?** In a group of three, a restarts, boots
  and crashes while its `done` is in flight. `probe a` is refused (R5), the old `done` frees a (R9),
  and `restart b` is granted, which leaves only c up. So whoever suspects a server has to probe it
  again once its ticket closes. The alternative is for a probe to follow the open ticket.
- **Should there be a way to give up on a server that never comes back?** Only its own `done` closes
  its restart ticket (R6, R9), so until it's back, every other group is refused `busy`. The
  alternative is an event by which an operator retires the server.
- **Should a file on standard input be read on if it grows during the run?** It's read up to the
  size that it had at the start, and the run exits with 0. So lines added later are ignored, and a
  `restart ab` that was only written as far as `restart a` restarts a. A file that shrinks stops the
  run with exit code 1. The alternative is to read it like a pipe, which sees the added lines, but
  takes a file that's cut short for a whole one. Use a pipe for events that are still being written.

## What must always hold
1. A restart is never permitted unless a majority of the server's group is left, counting only
   servers with no open ticket. A restart that R4 allows is never refused. (P1)
2. Two groups are never restarted at the same time. (P4)
3. A server that's down for a restart never counts as available. Only its own `done`, with that
   ticket's number, frees it. (P3, P4)
4. One permission takes a server down at most once, however often or late it arrives, and a probe
   never takes it down. (P2, P5)
5. A refused event changes nothing.
6. No ticket number is used twice, no server's last falls, and no `done` is ahead of its sender's
   last. Rules 3 and 4 rest on this.
7. Fewer than half of a group hold restart tickets.

## Other rules
- Only LF ends a line, and only a space separates fields. A CR, a tab or a byte outside ASCII is
  part of its field, so CR LF input is a bad line.
- A space at either end of a line is bad spacing, and so is a line of only spaces.
- If standard input can't be read, the run stops with a message and exit code 1.
- If standard output can't be written, the run ends with a message and exit code 101, or quietly
  with 141 if it's a pipe that was closed.
