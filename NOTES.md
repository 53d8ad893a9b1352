# Notes

## Open questions
None.

## Rules that must always hold
1. An order takes exactly the boxes that it asked for, all in its shade, or none. At most one of its
   tries commits, however late or often their messages arrive, and a rejected try leaves nothing
   taken or held.
2. No lot's count falls below zero.
3. A try that's based on an outdated lot, or whose lots don't all have its shade, is rejected. So
   two orders on one version never both commit, even if there are boxes for both.
4. Replaying the committed orders in the printed sequence, by what each takes, gives exactly the
   final stock, on every replica. An order by shade doesn't choose its lots again.
5. Every order gets an answer, whatever is dropped or replaced, and no order is rejected without
   a true reason.
6. A try passes through just the servers that hold the lots that it named or chose, in one fixed
   order.
7. A try commits only at the end of its chain. Only a failed server leaves a chain, and nobody
   joins ahead of a member. Rule 1 rests on these.
8. Every replica of its lots has applied a commit before the order is answered, so an order that
   starts after that answer reads the new versions.
9. An order ends as outdated only on its last try. Short and wrong shade are final.
10. A new try goes by fresh reads, and never uses a version older than the one that outdated the try
    before. So N orders that name the same lots, with N tries each, enough stock and enough time,
    all commit.
11. No try is placed at or after its order's `until`. Repeating a try isn't placing one, so a try
    that was placed in time may commit later. It's never canceled.
12. An order is late only if it has an `until`, and its clerk had no answer before then. A late
    order has taken nothing, and holds nothing.
13. A plan in which no order runs out of time gives exactly the output that it gives with each
    `until` left out.
14. Nothing in a plan is ignored but white space, an opening byte order mark, and comments that
    begin at the start of a word.

## Other rules
- A server is replaced only once it has really stopped, and never comes back. The nodes' rules rely
  on that, and the keeper itself never fails.
- A failure is put off while it would destroy a lot's last finished copy, or while that server
  awaits its replacement. A server's overdue failures are tried one at a time, every 200 ms, and
  the report gives the time at which each happened. A plan is refused if it fails a server that has
  a lot's only replica.
- A message takes 1 to 20 ms, and its repeat up to a second. A node repeats itself every 200 ms, and
  never backs off. A clerk counts those from the start of each new try, so with nothing lost or
  repeated, a try reads each lot once. A replacement starts 300 ms after the failure.
- A lost read is repeated, so an order may see a later version than the one at its `at` time.
- An order by shade is answered as short only once it's confirmed, so it's late if its time runs out
  first. The sum in its reason is of the counts that it read, so the lots may have fewer by then,
  but never more.
- An order's `until` must be later than its `at`, and may be earlier than its `confirmed`. The time
  runs out before anything else happens in that millisecond, even a failure. The clerk then reads no
  more, starts no new try and ignores a confirmation.
- A late order's row shows its `until`, even if its last try was rejected later, or as short or of
  the wrong shade. The trace's line is at `until` too. A try counts from its first read.
- A try is rejected at the first lot of its chain that can't fill it. That lot checks the shade,
  then the version, then the count.
- The report groups the digits of a count of boxes, as in `1,000 boxes`. A plan can't.
- Orders with no constraint between them may be printed in either order, whatever their times.
- A lot or a server has to appear in a `lot` line before an order or a failure names it. An order
  names each lot once, for at least one box. Names and shades are compared exactly, case included.
- An order that seems to lack its shade is found only once the whole plan has been read, so any
  other mistake is reported first, even on a later line.
- A plan's lines end in LF, CR LF or CR. A form feed counts as a space.
- A failure costs no more for the orders that its lots have served, so an invented plan of a million
  orders takes at most about three times as long with 10,000 failures as with none. Likewise for an
  order that empties 10,000 lots, used or not, whose memory has to grow in step with the plan.
- Counts are below 2^63 and times are at most 10^15 ms. `--drop` is at most 99, so that a run ends.
