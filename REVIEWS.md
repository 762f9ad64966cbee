# Reviews

## 2027-01-06, of 16ca40a
**No bug found.**

### What I tried
- 6,000 random runs (5.6 million events, 5,200 completed rolls) against a new model written for this
  review, with every event, odd names and groups of 1 to 70. All output matched. The model watched
  P5, P7 and P8, and in clusters of under 40 servers, that the roll finished once the faults ended.
- Bad lines, the limits of names and message ids, CR, NUL, a byte-order mark, and arguments.
- Input from a pipe, a socket, a terminal, a link and the program itself; input that's closed, idle,
  non-blocking or split in mid-line; a file that grows, shrinks or is replaced; and output that's
  slow, full or closed. If the output is full and a line is bad, it exits 2 and reports only the line.
- Size: a million groups, one group of five million, a million messages dropped in any order, and
  300,000 servers probed, skipped or replaced during a roll. Each took under 4 s. Memory stayed flat
  over ten million events. With 100,000 groups, starting a roll of them all takes 0.1 s.

### For the owner to decide
SPEC.md or NOTES.md allows each of these, but each could hurt a user. I saw them all. Commas separate
input lines, and 1 to 5 begin with `group g a b c`.

1. **A restart can take a group's live majority.** In each case, a goes down while b is down.
   - C was never told: `crash b, restart a, deliver m1`.
   - C was told, and forgot: `probe b, deliver m1, crash b, probe b, deliver m2, restart a,
     deliver m3`. The second probe is refused `pending`, and b's old `done` then clears it.
   - C was told after the grant: `restart a, crash b, probe b, deliver m1`.
   - A roll's probes were answered before the crash: `roll`, deliver m1 to m3, `crash b, crash c`,
     deliver m4 to m7. All three are then down.
2. **A blank machine counts toward the quorum at once.** After `crash b, crash c, probe b, probe c,
   replace b, replace c`, `restart a` is granted, though a may hold the only copy of the data. Nothing
   tells C when a new machine has caught up, and no document mentions this.
3. **A replaced server isn't quite blank.** After `restart a, crash a, replace a`, `show` has a at
   `last 1`, where a new server has 0, and `deliver m1` answers `repeated 1` for a restart that never
   happened. This is the open question in NOTES.md. The safety of `replace` rests on that number.
4. **`rolled` doesn't mean that the servers are up.** `roll, skip b, skip c`, deliver m1 to m7,
   `boot a, crash a, deliver m8` prints `rolled 1 2` with a down. The last ticket settled this.
5. **A server that's up but cut for good blocks every other group.** After `group h x y z, cut a,
   restart a`, `replace a` is refused `up` and `restart x` is refused `busy`, until a is healed or
   crashes.
6. **A file that's still being written can restart the wrong server.** It's only read up to its size
   at the start. One that then ended in `restart s1`, and had `2` and an LF added while it was being
   read, restarted s1 and not s12, and exited 0.

## 2027-01-06, of f05414f
**No bug found.** The code is the same as above, so I looked where that review didn't.

### What I tried
- Every sequence of three accepted events, from each of the 55 points of a roll of two groups of
  three, listed out of creation order. The events named any message in flight, C, three of the roll's
  servers and one outside it. Faults then ended, and messages arrived newest first. All 729,157 runs
  matched a new model, and ended with no roll and no open ticket.
- Message ids on each side of 2^8 to 2^128, at nine widths. None wrapped round to a real message.
- A 4.4 GB line, a 4.4 GB file, a `show` of 42 million messages (2.3 GB), and a bad line numbered
  above 2^32. All were answered correctly.
- Awkward shapes of 300,000 to 600,000 servers: names that differ in few bytes, ticks after tickets
  close in six orders, a roll listed backwards, one done by hand while paused, and groups added or C
  crashing throughout a roll. Each took under 2 s. Only a repeated `roll` of everything was slow (6).
- Signals in mid-line, both ignored and not; a stop and continue; five idle minutes; input that's
  partly read, deleted, a folder or the output file itself; both outputs in one file; standard error
  closed or full; a limit on file size; and an empty environment.

### For the owner to decide
I saw each of these. SPEC.md or NOTES.md allows 1 to 4, and no document mentions 5 or 6. Commas
separate input lines, and 2 to 4 begin with `group g a b c`.

1. **A bad release needn't stop at its first victim,** which was the aim in the roll's ticket. I rolled
   a group of seven, and crashed each server just after its `boot`. The roll restarted b while a's
   probe was unanswered, and then c. It stopped with three dead, all counted as finished
   (`rolling 3 0 4`), and no server to spare.
2. **A stalled roll's answers never expire.** `cut c, roll`, deliver m1, m2, m4 and m5, `crash b, tick,
   tick, heal c`, and deliver the rest in order. The ticks only probe c again, and its answer restarts
   a while b is down. So the window in gap 1 above lasts as long as the stall does.
3. **`halt` isn't an emergency stop.** `roll`, deliver m1 to m6, `drop m7, halt`. Now `status` prints
   just `idle`, with every server up and nothing in flight. But `tick, deliver m8` takes a down.
   `halt` also forgets who had finished, and the next `roll` restarts them again.
4. **Skipping a dead server doesn't free a roll.** `group h x y z, crash c, roll`, deliver all,
   `skip c, tick`, deliver all. It stays at `rolling 0 1 5`, and never reaches the healthy group h.
5. **"At once" means before the program next reads.** With 100,000 groups, I sent `restart a0` and
   50 pairs of `roll, halt` in one write. `granted 1` came 7.6 s later, and never came if SIGTERM
   arrived at 2 s. Strictly, SPEC.md promises more. I don't count it as a bug, since a driver that
   waits for each answer is never delayed, and with one pair the delay was 0.2 s.
6. **Even a refused `roll` takes time for every group.** With 100,000 groups of three and then one of
   one, 1,000 `roll` lines took 18 s to be refused `quorum`. The refusal doesn't say which group is
   too small.
