# Notes

## Open questions
None.

## Rules that must always hold
1. An order takes exactly the boxes that it asked for, all in its shade, or none. At most one of its
   tries commits, however often or long delayed their messages are. A try that's rejected, and an
   order that's late, leave nothing taken or held.
2. No lot's count falls below zero.
3. A try that's based on an outdated lot, or whose lots don't all have its shade, is rejected. So
   two orders on one version never both commit, even if there are boxes for both.
4. Replaying the committed orders in the printed sequence, by what each takes, gives exactly the
   final stock, on every replica.
5. Every order gets an answer, whatever is dropped or replaced, and no order is rejected without a
   true reason. It's outdated only on its last try, and late only if it has an `until` and had no
   answer before then. Short and wrong shade are final.
6. A try passes through just the servers that hold the lots that it named or chose, in one fixed
   order, and commits only at the end of that chain. Only a failed server leaves a chain, and nobody
   joins ahead of a member. Rule 1 rests on this.
7. Reads are fresh. Every replica of an order's lots has applied its commit before it's answered, so
   an order that starts after that reads the new versions. A new try never uses a version older than
   the one that outdated the try before. So N orders that name the same lots, with N tries each,
   enough stock and enough time, all commit.
8. No try is placed at or after its order's `until`, and an `until` that isn't reached has no effect
   on the run. Resending a try isn't placing one, so a try that was placed in time may commit
   afterward. It's never canceled.
9. Nothing in a plan is ignored but white space, an opening byte order mark, and comments that begin
   at the start of a word.

## Other rules
### Plans
- A lot or a server has to appear in a `lot` line before an order or a failure names it. An order
  names each lot once, for at least one box. Names and shades are compared exactly, case included.
- A plan is refused if it fails a server that has a lot's only replica.
- An order that seems to lack its shade is found only once the whole plan has been read, so any
  other mistake is reported first, even on a later line.
- A plan's lines end in LF, CR LF or CR. A form feed counts as a space.
- Counts are below 2^63 and times are at most 10^15 ms. `--drop` is at most 99, so that a run ends.

### The network and failures
- A message takes 1 to 20 ms, and its repeat up to a second.
- A node resends every 200 ms, and never backs off. A clerk counts those from the start of each new
  try. A lost read is resent too, so an order may see a later version than the one at its `at` time.
- A server is replaced 300 ms after it has really stopped, and never comes back. The nodes' rules
  rely on that, and the keeper itself never fails.
- A failure is put off while it would destroy a lot's last finished copy, or while that server
  awaits its replacement. A server's overdue failures are considered one at a time, every 200 ms,
  and the report gives the time at which each happened.

### Outcomes and the report
- A try is rejected at the first lot of its chain that can't fill it. That lot checks the shade,
  then the version, then the count.
- An order by shade is answered as short only once it's confirmed, so it's late if its time runs out
  first.
- A late order's row shows its `until`, even if its last try was rejected after that. A try counts
  from its first read.
- Orders with no constraint between them may be printed in either order, whatever their times.
- The report groups the digits of a count in a reason or in the stock, as in `1,000 boxes`. What an
  order takes is written as in a plan, which can't group them.

### Time and memory
- An invented plan of a million orders takes at most about three times as long with 10,000 failures
  as with none. An order that empties 10,000 used lots takes at most about three times as long as on
  unused ones, and its memory grows in step with the plan.
