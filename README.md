# Orders validated along chains

`tiles` simulates a tile works whose lots are replicated on several servers. Each order passes
through just the servers that hold its lots, with no coordinator, while the network drops messages
and servers fail. It then prints the outcomes and an equivalent one-at-a-time order.

    stet build -o tmp/tiles
    tmp/tiles run examples/showroom.plan
    tmp/tiles run examples/showroom.plan --seed 7 --drop 40 --repeat 20 --trace
    tmp/tiles invent --orders 50 --replicas 3 --failures 6 | tmp/tiles run -

`--trace` shows every message, `invent` makes up a plan, and each command has `--help`. The same plan
and options always give the same output. The first run above prints:

    Failures
      s1  failed at 50 ms    replaced by s1#2 at 350 ms
      s4  failed at 6040 ms  replaced by s4#2 at 6340 ms

    Outcomes
      kitchen  committed
      cellar   committed
      terrace  rejected   short: C has only 12 boxes
      stairs   rejected   wrong shade: D is slate
      hall     rejected   outdated: it read B at version 1, and found 2
      porch    committed

    One at a time
      1.  kitchen  takes A:10 B:5
      2.  cellar   takes D:30
      3.  porch    takes B:5 C:2 after kitchen

    Final stock
      A  ivory  30 boxes  version 1  on s2 s1#2
      B  ivory  15 boxes  version 2  on s3 s1#2
      C  ivory  10 boxes  version 1  on s2 s4#2
      D  slate  0 boxes   version 1  on s3 s4#2

    Messages: 106 sent, 9 dropped, 3 repeated

It exits with 0 even if orders are rejected, with 2 for a bad plan or option, and with 1 if its own
check of the run fails.

## Plans
Each line is one of these, and `#` starts a comment. Times are simulated milliseconds.

| Line | Meaning |
|-|-|
| `lot NAME SHADE BOXES on SERVER...` | A lot, with a replica on each server, from head to tail. |
| `order NAME SHADE LOT:BOXES... [at MS] [confirmed MS]` | An order that reads its lots' versions from `at` (0 by default), and is placed once it has them, but not before `confirmed`. |
| `fail SERVER at MS` | That server, or its latest replacement, stops and loses all that it knew. |

## How it works
- **The chain** of an order is its lots in the plan's order, and each lot's servers from head to
  tail. The order's clerk reads the versions and hands it to the first of them (src/clerk.stet).
- **On the way out,** each replica checks the shade, the version and the count, and holds the lot.
  It adds a constraint: the order that made this version must come first. An order that finds a lot
  held waits its turn, which can't deadlock, since all chains run the same way (src/replica.stet).
- **On the way back,** each replica applies the verdict and remembers it. The chain's last server
  commits, or the first that can't fill the order rejects it. A node repeats its message until it
  has a reply (src/server.stet).
- **A replacement** joins its lots' chains at the tail, and copies each lot, with its hold and its
  verdicts, from the server ahead. A keeper announces the new roster over the same network, and
  never sees an order (src/roster.stet, src/keeper.stet).
- **The one-at-a-time order** is sorted from the gathered constraints alone (src/audit.stet).

The nodes have no clock and do no input or output. src/simulator.stet drives them.

## How sure it is
**Proved, of each replica, for any messages in any order:**
- Its count never falls below zero.
- It lets an order through only if the lot is free, and has the order's shade, the version that it
  read and enough boxes. It rejects an order that it hasn't yet held or answered, if that read an
  older version than its own.
- Only the commit of the order that it holds takes boxes, and exactly those that were asked for. It
  never holds that order again, and never changes a verdict.

**Checked on every run,** before the report is printed: the constraints have no cycle, each order in
the sequence finds its lots as it read them, and the replay leaves what every replica has. It's
proved that, if this check passes, each replica's count is the opening count less what the
sequence takes.

**Only tested:** that the nodes together always pass that check, so that an order takes from all of
its lots or none. Also that every order is answered, that each reason for a rejection is true, that
an order visits only its lots' servers, and reading plans and printing reports. src/adversary.tests
tries over 10,000 small clusters, in which any message may be lost, or arrive at any time and any
number of times. test/run.sh replays the reports of large runs.

A million orders on 10,000 lots take about 25 seconds and 1.5 GB.
