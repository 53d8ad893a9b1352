# Notes

## Open questions
- **Should two overlapping orders that read the same version of a lot both commit, if there are
  boxes for both?** SPEC.md rejects an order based on an outdated lot, so here they don't. Every
  commit makes a new version, the second order waits to learn the first one's fate, and it goes on
  only if the first is rejected. So the orders that "must come first" are, for a committed order,
  those that made the versions it read.
- **Should a rejected order be placed again on fresh versions?** Here it isn't. Rejection is final.
- **What if every replica of a lot fails?** The lot would be lost, so the simulator never does that.
- **Should a node that has waited long repeat itself less often?** Here it repeats every 200 ms, so
  a queue of orders that are each rejected at a later lot sends messages by the square of its
  length. Backing off would end that, but on a lossy network orders would be placed later, and more
  of them would be outdated.

## Rules that must always hold
1. An order takes its boxes from all of its lots or from none, and never twice.
2. No lot's count falls below zero.
3. An order that's based on an outdated lot, or whose lots don't all have its shade, is rejected.
4. Replaying the committed orders in the printed sequence gives exactly the final stock, on every
   replica.
5. Every order gets an answer, whatever is dropped or replaced, and no order is rejected without
   a true reason.
6. An order passes through just the servers that hold its lots, in one fixed order.
7. An order commits only at the end of its chain. Only a failed server leaves a chain, and nobody
   joins ahead of a member. Rule 1 rests on these.
8. Every replica of its lots has applied a commit before the order is answered, so an order that
   starts after that answer reads the new versions.

## Other rules
- A server is replaced only once it has really stopped, and never comes back. The nodes' rules rely
  on that, and the keeper itself never fails.
- A failure is put off while it would destroy a lot's last finished copy, or while that server
  awaits its replacement. A server's overdue failures are tried one at a time, every 200 ms, and
  the report gives the time at which each happened. A plan is refused if it fails a server that has
  a lot's only replica.
- A message takes 1 to 20 ms, and its repeat up to a second. A node repeats itself every 200 ms, and
  a replacement starts 300 ms after the failure.
- A lost read is repeated, so an order may see a later version than the one at its `at` time.
- An order is rejected at the first lot of its chain that can't fill it. That lot checks the shade,
  then the version, then the count.
- The report groups the digits of a lot's count, as in `1,000 boxes`. A plan can't.
- Orders with no constraint between them may be printed in either order, whatever their times.
- A lot or a server has to appear in a `lot` line before an order or a failure names it. An order
  names each lot once, for at least one box. Names and shades are compared exactly, case included.
- A plan's lines end in LF, CR LF or CR.
- Counts are below 2^63 and times are at most 10^15 ms. `--drop` is at most 99, so that a run ends.
