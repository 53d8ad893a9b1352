# Orders validated along chains

`tiles` simulates a tile works whose lots are replicated on several servers. Each order passes
through just the servers that hold its lots, with no coordinator, while the network drops messages
and servers fail. It then prints the outcomes and an equivalent one-at-a-time order.

    stet build -o tmp/tiles
    tmp/tiles run examples/showroom.plan
    tmp/tiles run examples/showroom.plan --seed 7 --drop 40 --repeat 20 --trace
    tmp/tiles run examples/rush.plan --tries 3
    tmp/tiles run examples/quotes.plan --trace
    tmp/tiles invent --orders 50 --replicas 3 --failures 6 | tmp/tiles run -

`--trace` shows every message, `invent` makes up a plan, and each command has `--help`. The same plan
and options always give the same output. The first run above prints:

    Failures
      s1  failed at 50 ms    replaced by s1#2 at 350 ms
      s4  failed at 6040 ms  replaced by s4#2 at 6340 ms

    Outcomes
      kitchen  committed
      cellar   committed
      terrace  rejected   short: C has only 12 boxes
      stairs   rejected   wrong shade: D is slate
      hall     rejected   outdated: it read B at version 1, and found 2
      porch    committed

    One at a time
      1.  kitchen  takes A:10 B:5
      2.  cellar   takes D:30
      3.  porch    takes B:5 C:2 after kitchen

    Final stock
      A  ivory  30 boxes  version 1  on s2 s1#2
      B  ivory  15 boxes  version 2  on s3 s1#2
      C  ivory  10 boxes  version 1  on s2 s4#2
      D  slate  0 boxes   version 1  on s3 s4#2

    Messages: 106 sent, 9 dropped, 3 repeated

It exits with 0 even if orders are rejected, with 2 for a bad plan or option, with 1 if its own
check of the run fails, and with 101 if its output can't be written.

## Plans
Each line is one of these. Times are simulated milliseconds.

| Line | Meaning |
|-|-|
| `lot NAME SHADE BOXES on SERVER...` | A lot, with a replica on each server, from head to tail. |
| `order NAME SHADE LOT:BOXES... [at MS] [confirmed MS] [tries N] [until MS]` | An order that reads its lots' versions from `at` (0 by default), and is placed once it has them, but not before `confirmed`. |
| `order NAME SHADE BOXES [at MS] [confirmed MS] [tries N] [until MS]` | The same, but its clerk reads every lot of that shade, wherever the plan lists it, and chooses among them. |
| `fail SERVER at MS` | That server, or its latest replacement, stops and loses all that it knew. |

A `#` at the start of a word begins a comment, and a word with one further in, such as `rack#1`, is
refused. Every word after `on`, up to a comment, is a server.

An order whose shade has a colon is refused, unless some lot, anywhere in the plan, has exactly that
shade. So `order hall A:2 B:1`, which lacks its shade, is refused, and a shade such as `ral:9001`
works.

Spaces and tabs separate words. Outside a comment, a plan is refused if it has any other Unicode
space separator, such as a no-break space, or has U+00AD, U+200B, U+2060 or U+FEFF. The message
gives the character's code. One byte order mark may start the plan, and a name may have the joiners
U+200C and U+200D. **Other names that look alike still differ,** such as one with a joiner and one
without, a Latin `o` and a Cyrillic one, or `é` as one character and as two.

### Ordering by shade
The clerk takes from as few lots as it can. If some lot has all that's still needed, it takes that
from the smallest such lot. Otherwise it empties the largest, and repeats. Ties go to the lot that's
first in the plan. The order then goes on as if it had named those lots, so a change to another lot
doesn't outdate it. If the counts add up to too few, nothing is placed. This is examples/rush.plan:

    lot A ivory 10 on s1 s2
    lot B ivory 30 on s2 s3
    lot C ivory 8  on s3 s1

    order bath    ivory A:5 B:1 at 1000
    order hall    ivory 7 confirmed 2000
    order porch   ivory 9 confirmed 3000 tries 2
    order terrace ivory 24 at 4000
    order yard    ivory 40 at 5000

The porch chooses A, which the bath outdates, and then B:

    Outcomes
      bath     committed
      hall     committed
      porch    committed  on try 2
      terrace  committed
      yard     rejected   short: the ivory lots have only 2 boxes

    One at a time
      1.  bath     takes A:5 B:1
      2.  hall     takes C:7
      3.  porch    takes B:9 after bath
      4.  terrace  takes A:4 B:20 after bath porch

**A shade with many lots costs two messages for each lot on every try,** even for empty lots and
however few are chosen. The clerk keeps all the replies until the order is confirmed. 1,000 orders
on a shade of 10,000 lots send 28 million messages and take about 8 seconds. 1,000 orders that read
1,000 lots all at once take about 200 MB. Orders that read the same counts also tend to choose the
same lot, and race for it, so give them tries.

### Trying again
When a try is rejected as outdated and the order has tries left, its clerk at once reads again,
chooses again if the order is by shade, and places it with no new confirmation. Short and wrong
shade are final. `tries` is from 1 to 1000000, and `run --tries N`, 1 by default, sets it for the
orders that don't give it. Outcomes shows an order's last try, and both that and the trace say
`on try 2` from the second on.

If N orders name the same lots, with N tries each, enough stock and enough time, all of them
commit. Only one wins each round, so the tries grow by the square of N: 2,000 such orders at once
send 12 million messages and take about 3 seconds.

### Giving up
An order that has no answer by its `until` is given up, even if it has tries left. Its clerk reads
no more and places no new try, and a later confirmation does nothing. The time runs out before
anything else happens in that millisecond. `until` must be later than `at`, and may be earlier than
`confirmed`. This is examples/quotes.plan:

    lot A ivory 10 on s1 s2
    lot B ivory 10 on s2 s3

    order bath  ivory A:4 at 1000 until 5000
    order hall  ivory A:3 B:2 confirmed 6000 until 5000
    order porch ivory A:2 confirmed 7000 tries 5 until 7001
    order den   ivory B:8 confirmed 8000 until 8001

The hall's quote lapses before it's confirmed, and the porch is outdated too late to try again:

    Outcomes
      bath   committed
      hall   rejected   late: given up at 5000 ms
      porch  rejected   late: given up at 7001 ms
      den    committed

**A try that was placed in time may still commit after `until`,** as the den's does. It may have
taken its boxes already, and its clerk can't tell, so the clerk repeats it until the verdict comes.
If that's a rejection, for any reason, the order is late. So a late order has never taken anything.
The trace shows which clerks have to wait:

      5000 ms  hall's clerk gives up
      7001 ms  porch's clerk gives up unless its try commits
      8001 ms  den's clerk gives up unless its try commits

## How it works
- **The chain** of an order is its lots in the plan's order, and each lot's servers from head to
  tail. The order's clerk reads the lots and hands it to the first of them (src/clerk.stet). For an
  order by shade, it first chooses the lots (src/choice.stet).
- **On the way out,** each replica checks the shade, the version and the count, and holds the lot.
  It adds a constraint: the order that made this version must come first. An order that finds a lot
  held waits its turn, which can't deadlock, since all chains run the same way (src/replica.stet).
- **On the way back,** each replica applies the verdict and remembers it. The chain's last server
  commits, or the first that can't fill the order rejects it. A verdict that has skipped a replica
  is ignored. A node repeats its message until it has a reply (src/server.stet).
- **Each try** has a number, which all of its messages carry. Servers decide and remember each try
  by itself, and a clerk ignores replies to any but its latest.
- **A replacement** joins its lots' chains at the tail, and copies each lot, with its hold and its
  verdicts, from the server ahead. A keeper announces the new roster over the same network, and
  never sees an order (src/roster.stet, src/keeper.stet).
- **The one-at-a-time order** is sorted from the gathered constraints alone (src/audit.stet).

A message never holds a copy of anything that grows. The servers of a chain share an order's
constraints (src/constraints.stet), and a replacement shares the verdicts of the server that it
copied (src/verdicts.stet).

The nodes have no clock and do no input or output. src/simulator.stet drives them.

## How sure it is
Each node's rules are proved one step at a time, for any messages in any order. That the nodes
*together* take an order from all of its lots or none isn't proved. It's checked on every run, and
tested. So are the rules that at most one of an order's tries commits, and that a late order takes
nothing.

### Proved
To a replica or a server, each try is an order of its own.

**A replica**
- Its count never falls below zero.
- It lets an order through exactly when it hasn't answered it, the lot is free, and the lot has the
  order's shade, the version that it read and enough boxes. The only constraint that it adds is the
  last order that took from the lot.
- It rejects a new order exactly when the lot can't fill it, unless the order read a newer version
  than its own, and then that waits. The reason is true of its own copy of the lot.
- It remembers each verdict, gives the same one again, and never changes it.
- Only the commit of the order that it holds takes boxes, and exactly those that were asked for. It
  never holds that order again. It hands back all the orders that were waiting.

**A server,** going by the newest roster that it has heard of
- It makes a commit only if it's the tail of the order's last lot, and holds that lot for the order.
  Any other verdict on a held order is one that was sent to it. It applies that exactly when it
  comes from the lot's next replica, or it's the lot's tail.
- It sends an order on only while it holds it, and only to the next server of the chain. It sends a
  verdict back only once it has recorded it, and only one hop.
- When a new order arrives at a free lot that can fill it, the server sends it on or commits it.
  Each retry sends every held order again. That an order which had to wait gets its turn is only
  tested.
- It gives a copy only to its successor, with the hold and all the verdicts. It takes a copy only of
  a lot that it lacks, so a late one undoes nothing.

**A clerk**
- It places a try only once the order is confirmed. The try has the shade, lots and boxes that were
  asked for, and each lot's version from the first reply to that try's reads.
- It sends a try only to the start of the chain, repeats it at each retry, and goes by the first
  answer to it.
- For an order by shade, it takes exactly the boxes that were asked for, only from the lots that
  it's given for that shade, and no more from each than it read. If the order is confirmed and all
  the counts come in time, it calls the order short exactly when they add up to too few, and gives
  their sum. Finding a shade's lots, and which of them it chooses, are only tested.
- It starts a new try exactly when the one before is rejected as outdated and the order has tries
  and time left, and then reads every lot again. An order ends as outdated only on its last try.
- It calls an order late only if it's told that the time has run out before it has an answer. From
  then on, it starts and places no new try. If no try is out, the order is late at once. If one is,
  the clerk keeps sending it: a rejection makes the order late, and **a commit stands, however long
  after `until` it comes.** That the clerk is told at `until`, and only then, is only tested.

**The roster.** A running server never leaves a chain, and nobody gets ahead of it. Only a failed
server's replacement joins, at the tail. Only a crash takes a lot's copy, and never the last one.
These rest on three things that are checked at each call: that a server has stopped before it's
replaced, that its replacement isn't running yet, and that it can be spared before it crashes.

**The keeper** tells each node on its list of the latest roster, until that node says that it has
it. That the list has every node that needs the roster is only tested.

**A plan** is accepted only if each order's shade that has a colon is some lot's. That no other
order is refused for its shade, and which line a refusal names, are only tested.

These proofs don't follow a message from one node to another. Nor do they cover a step that panics,
as a replica does if it's free and is offered an order from a version that it hasn't reached.

### Checked on every run
The audit looks for a one-at-a-time order, and the program exits with 1 if it finds none. It's
proved that no report is made unless the audit has passed, and that then:
- The sequence has each committed order exactly once, and no rejected one. The report's rows name
  them in that order.
- Each order, at its turn, finds each of its lots with its shade, the version that it read and
  enough boxes. So no two are filled from the same version.
- Each replica that the audit was given has the count and version that the sequence leaves.

The audit doesn't check why an order was rejected, or whether it kept to its `until`.

### Only tested
- That the audit always passes, and that no node panics.
- That every order is answered, and that a rejection's reason is true of the lot's real history.
- That all the nodes' rosters add up to one fixed order of servers, in which no replica is skipped.
- That every replica has a commit before the order is answered, so that later orders read it.
- That a new try never uses a version older than the one that outdated the try before, that an order
  which names its lots never loses to one rival twice, and that a rejected try leaves nothing held.
- That the time runs out first in its millisecond, and that an `until` which isn't reached changes
  nothing.
- That the lots are chosen by the rule above, and are as few as can be.
- That with nothing lost or repeated, a try reads each lot once.
- That an order's constraints name just the last order before it on each lot.
- That nothing in a plan is ignored but white space, an opening byte order mark and comments, and
  which characters a name may have.
- The rest of reading plans, setting up the nodes, carrying their messages, collecting the outcomes
  and replicas for the audit, and the rest of the report's text.

src/adversary.tests tries over 10,000 small clusters, in which any message may be lost, or arrive at
any time and any number of times. It checks the route of each order and verdict as it's sent.
src/simulator.tests compares verdicts with plain counting, and src/choice.tests compares the chosen
lots with a slow model. src/main.tests and, for large runs, test/run.sh replay reports from their
text. test/speed.sh times plans with and without failures, and long orders on used and unused lots.

A million orders on 10,000 lots take about 15 seconds and 1 GB. On 6 lots they take about 10
seconds, with no failures or with 10,000. Long waits cost more, since nodes repeat themselves all
through them: 10,000 orders that queue at one lot, each to be rejected at the next, send 26 million
messages and take about 15 seconds, and 30,000 take minutes. An order that empties 10,000 used lots
sends 50 million, and takes about 15 seconds and 20 MB.
