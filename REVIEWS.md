# Reviews

## 2027-01-06, of 16ca40a
**No bug found.**

### What I tried
- 6,000 random runs (5.6 million events, 5,200 completed rolls) against a new model written for this
  review, with every event, odd names and groups of 1 to 70. All output matched. The model watched
  P5, P7 and P8, and in clusters of under 40 servers, that the roll finished once the faults ended.
- Bad lines, the limits of names and message ids, CR, NUL, a byte-order mark, and arguments.
- Input from a pipe, a socket, a terminal, a link and the program itself; input that's closed, idle,
  non-blocking or split in mid-line; a file that grows, shrinks or is replaced; and output that's
  slow, full or closed. If the output is full and a line is bad, it exits 2 and reports only the line.
- Size: a million groups, one group of five million, a million messages dropped in any order, and
  300,000 servers probed, skipped or replaced during a roll. Each took under 4 s. Memory stayed flat
  over ten million events. With 100,000 groups, starting a roll of them all takes 0.1 s.

### For the owner to decide
SPEC.md or NOTES.md allows each of these, but each could hurt a user. I saw them all. Commas separate
input lines, and 1 to 5 begin with `group g a b c`.

1. **A restart can take a group's live majority.** In each case, a goes down while b is down.
   - C was never told: `crash b, restart a, deliver m1`.
   - C was told, and forgot: `probe b, deliver m1, crash b, probe b, deliver m2, restart a,
     deliver m3`. The second probe is refused `pending`, and b's old `done` then clears it.
   - C was told after the grant: `restart a, crash b, probe b, deliver m1`.
   - A roll's probes were answered before the crash: `roll`, deliver m1 to m3, `crash b, crash c`,
     deliver m4 to m7. All three are then down.
2. **A blank machine counts toward the quorum at once.** After `crash b, crash c, probe b, probe c,
   replace b, replace c`, `restart a` is granted, though a may hold the only copy of the data. Nothing
   tells C when a new machine has caught up, and no document mentions this.
3. **A replaced server isn't quite blank.** After `restart a, crash a, replace a`, `show` has a at
   `last 1`, where a new server has 0, and `deliver m1` answers `repeated 1` for a restart that never
   happened. This is the open question in NOTES.md. The safety of `replace` rests on that number.
4. **`rolled` doesn't mean that the servers are up.** `roll, skip b, skip c`, deliver m1 to m7,
   `boot a, crash a, deliver m8` prints `rolled 1 2` with a down. The last ticket settled this.
5. **A server that's up but cut for good blocks every other group.** After `group h x y z, cut a,
   restart a`, `replace a` is refused `up` and `restart x` is refused `busy`, until a is healed or
   crashes.
6. **A file that's still being written can restart the wrong server.** It's only read up to its size
   at the start. One that then ended in `restart s1`, and had `2` and an LF added while it was being
   read, restarted s1 and not s12, and exited 0.
