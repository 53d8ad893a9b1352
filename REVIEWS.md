# Reviews

## 2027-01-09, at 91c5aa4
No wrong answer, lost box or panic was found. Two kinds of large plan take minutes where seconds
would do.

### What was tried
- 20,000 random plans, with races, orders by shade, tries, up to 30 failures, up to 80% of messages
  dropped and all of the rest repeated, and many an `until` within 2 ms of its confirmation. A
  separate script checked each trace and report: the replay, the constraints, the choice of lots,
  each rejection's reason, fresh reads, and rules 9 to 13 of NOTES.md. All passed.
- Empty plans, names that are keywords or numbers or have a colon, CJK and emoji, byte order marks,
  bad UTF-8, options that are repeated or out of order, the same plan twice, a report given as a
  plan, a missing file and a full output device. README.md's examples print what it shows.
- Large plans: many orders, failures, lots, servers, replicas and open quotes, and very long orders.

### Bugs
The times are from `stet build`, on four cores, with two or three runs at once. Each run ended with 0.

**1. Failures get slower with each order that their lots have served.**

    tiles invent --orders 1000000 --failures 10000 | tiles run -

This should take seconds. With `--failures 0` it takes 7 s, and the failures add only 2% to the
messages (12.5 million, from 12.2). README.md gives 25 s for a million orders and names no such
cost, and test/run.sh says that "a failure costs no more for the orders that have finished".
**It took 278 s.** On a smaller scale, 100,000 orders take 0.7 s with no failures, and 6 s with 3,000.

**2. An order that clears out a large shade takes minutes, if other orders have used its lots.**

    awk 'BEGIN {
      for (i = 1; i <= 10000; i++) {
        print "lot L" i " ivory 10 on s" i % 5 " s" (i + 1) % 5
        print "order o" i " ivory L" i ":1"
      }
      print "order all ivory 90000 at 60000"
    }' | tiles run -

This should take about 10 s. It sends 50 million messages, and without the one-box orders, which
all go at time 0, the plan sends 39 million in 7 s and 14 MB. README.md itself uses a shade of
10,000 lots as an example. **It took 253 s and 1.8 GB.** With 2,000 lots it takes 3 s, and with
4,000 it takes 20 s.

### For the owner to decide
- **An order can commit after its `until`, and take boxes from one that's still wanted.** The ticket
  says that an order that's still open then is given up. README.md and NOTES.md name this gap, but
  it's there even when no server has heard of the order by its `until`. At `--drop 0 --repeat 0`:

      lot A ivory 10 on s1 s2
      fail s1 at 990
      order hall  ivory A:3 confirmed 1000 until 1100
      order porch ivory A:8 at 1200 tries 5

  The hall first reaches a running server at 1409 ms, and commits. The porch is then rejected as
  short. The hall's row says just `committed`, so only `--trace` shows that it was overdue. In my
  random plans, 2,724 of the 49,003 orders that ran out of time committed. Should the row say so, or
  the clerk try to cancel?
- **A late order hides a reason that's final.** With 1 box in B, `order hall ivory A:3 B:5 confirmed
  1000 until 1001` is refused as short after its `until`, and shown only as late. The customer may
  order again in vain. Likewise, an order with a lot of the wrong shade is shown only as outdated,
  if an earlier lot has changed and it has no try left. NOTES.md allows both.
- **Each failure is announced to every order that awaits its confirmation.** 100,000 such quotes and
  1,000 failures send 124 million messages and take two minutes, against one second with no
  failures. README.md doesn't name this cost. The plan is from
  `tiles invent --lots 1000 --servers 50 --orders 100000 --failures 1000`, with each order's `at`
  changed to `confirmed`.
