# Reviews

## 2027-01-09, at 91c5aa4
No wrong answer, lost box or panic was found. Two kinds of large plan take minutes where seconds
would do.

### What was tried
- 20,000 random plans, with races, orders by shade, tries, up to 30 failures, up to 80% of messages
  dropped and all of the rest repeated, and many an `until` within 2 ms of its confirmation. A
  separate script checked each trace and report: the replay, the constraints, the choice of lots,
  each rejection's reason, fresh reads, and rules 9 to 13 of NOTES.md. All passed.
- Empty plans, names that are keywords or numbers or have a colon, CJK and emoji, byte order marks,
  bad UTF-8, options that are repeated or out of order, the same plan twice, a report given as a
  plan, a missing file and a full output device. README.md's examples print what it shows.
- Large plans: many orders, failures, lots, servers, replicas and open quotes, and very long orders.

### Bugs
The times are from `stet build`, on four cores, with two or three runs at once. Each run ended with 0.

**1. Failures get slower with each order that their lots have served.**

    tiles invent --orders 1000000 --failures 10000 | tiles run -

This should take seconds. With `--failures 0` it takes 7 s, and the failures add only 2% to the
messages (12.5 million, from 12.2). README.md gives 25 s for a million orders and names no such
cost, and test/run.sh says that "a failure costs no more for the orders that have finished".
**It took 278 s.** On a smaller scale, 100,000 orders take 0.7 s with no failures, and 6 s with 3,000.

**2. An order that clears out a large shade takes minutes, if other orders have used its lots.**

    awk 'BEGIN {
      for (i = 1; i <= 10000; i++) {
        print "lot L" i " ivory 10 on s" i % 5 " s" (i + 1) % 5
        print "order o" i " ivory L" i ":1"
      }
      print "order all ivory 90000 at 60000"
    }' | tiles run -

This should take about 10 s. It sends 50 million messages, and without the one-box orders, which
all go at time 0, the plan sends 39 million in 7 s and 14 MB. README.md itself uses a shade of
10,000 lots as an example. **It took 253 s and 1.8 GB.** With 2,000 lots it takes 3 s, and with
4,000 it takes 20 s.

### For the owner to decide
- **An order can commit after its `until`, and take boxes from one that's still wanted.** The ticket
  says that an order that's still open then is given up. README.md and NOTES.md name this gap, but
  it's there even when no server has heard of the order by its `until`. At `--drop 0 --repeat 0`:

      lot A ivory 10 on s1 s2
      fail s1 at 990
      order hall  ivory A:3 confirmed 1000 until 1100
      order porch ivory A:8 at 1200 tries 5

  The hall first reaches a running server at 1409 ms, and commits. The porch is then rejected as
  short. The hall's row says just `committed`, so only `--trace` shows that it was overdue. In my
  random plans, 2,724 of the 49,003 orders that ran out of time committed. Should the row say so, or
  the clerk try to cancel?
- **A late order hides a reason that's final.** With 1 box in B, `order hall ivory A:3 B:5 confirmed
  1000 until 1001` is refused as short after its `until`, and shown only as late. The customer may
  order again in vain. Likewise, an order with a lot of the wrong shade is shown only as outdated,
  if an earlier lot has changed and it has no try left. NOTES.md allows both.
- **Each failure is announced to every order that awaits its confirmation.** 100,000 such quotes and
  1,000 failures send 124 million messages and take two minutes, against one second with no
  failures. README.md doesn't name this cost. The plan is from
  `tiles invent --lots 1000 --servers 50 --orders 100000 --failures 1000`, with each order's `at`
  changed to `confirmed`.

## 2027-01-09, second review, at 3cae42f
No new bug was found. The code hasn't changed since the review above, so its two bugs still stand.

### What was tried
- 100,000 random plans with 31 to 250 failures each, in bursts or spread out, 2 to 8 replicas, up to
  97% of messages dropped, and times near 10^15. A separate script checked each report: the replay,
  the constraints, that every failure happened, that each order called short was, and that N racing
  orders with N tries all commit. All passed.
- 3,000 plans of orders by shade, each run again one order at a time, in its printed sequence.
- A plan cut short at every byte, or reached through a link, a pipe or an odd file name. A folder,
  a link that loops or dangles, and a closed input. The limits of `--seed` and of `invent`'s options.
- Unicode spaces and line separators, form feeds, joiners, combining accents and right-to-left names.
- Large plans: 100,000 shades, 100,000 orders at once on one lot or on one lot each, 1,000 failures
  with 100,000 lots, 200 replicas, and `--trace` of 100,000 orders. Each took under 10 s. The slower
  ones all sent tens of millions of messages or more: 3,000 failures among 10,000 servers take 20 s,
  and 10,000 invented orders at `--drop 99` take 95 s. Times are with up to four runs at once.

### For the owner to decide
The outputs here are at `--drop 0 --repeat 0`.

- **The printed sequence doesn't explain which lots an order by shade chose.** It can put that order
  ahead of the one that forced its choice, even if that one had finished long before:

      lot A ivory 10 on s1
      lot B ivory 6 on s2
      lot C ivory 6 on s3
      order hall ivory 10 at 1000
      order bath ivory A:9

  This prints `1. hall takes B:6 C:4` and then `2. bath takes A:9`. If the hall really goes first, it
  takes A:10, and the bath is rejected. Of the 3,000 plans, 263 left a different stock when their
  orders were replayed by shade, and none did when the printed `takes` were. README.md says that the
  order goes on as if it had named its lots, so I don't count this as a bug. Is that what SPEC.md's
  "equivalent one-at-a-time order" should mean?
- **An order by shade can be told of boxes that are long gone.** With `lot A ivory 10 on s1`,
  `order bath ivory A:10 at 1000` and `order hall ivory 12 confirmed 5000 tries 5`, the hall is told
  that "the ivory lots have only 10 boxes", four seconds after the last one went. Its customer may
  then order 10 in vain. Asking for `A:12` gets "A has only 0 boxes". NOTES.md allows this.
- **A rush on one shade costs the cube of its size.** 1,000 lots of 10 boxes and 1,000 orders of
  `ivory 10 tries 1000`, all at time 0, send 531 million messages and take 157 s. 500 of each take
  16 s. If each order names a lot of its own, the 1,000 send 7,470. README.md gives the costs of
  large shades and of races apart, and advises giving such orders tries, but not that they multiply.
- **Some slips in a plan give a different plan, with no warning.**
  - A no-break or zero-width space, as from pasted text, is part of a word. If one follows a lot's
    `ivory`, orders for ivory get "wrong shade: A is ivory" or "the ivory lots have only 0 boxes".
  - `lot A ivory 10 on rack#1 rack#2` makes one replica, on `rack`, since `#` starts a comment even
    inside a word. The report's own names for servers have that form.
  - Every word after `on` is a server, so `on s1 s2 // spare` makes four replicas.
