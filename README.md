# Orders validated along chains

`tiles` simulates a tile works that fills orders from production lots, whose counts are kept on
several servers. It shows how an order can take its boxes from all of its lots or from none, with no
central coordinator, while the network drops messages and servers fail.

## A first run
A *plan* lists the lots, the orders and the failures to simulate. This is examples/first.plan:

    lot A ivory 40 on s1 s2
    lot B ivory 25 on s2 s3

    order kitchen ivory A:10 B:5
    order terrace ivory A:5 B:30 at 3000
    order hall    ivory B:3 at 3000 confirmed 9000
    order porch   ivory B:5 at 6000

    fail s1 at 50

Lot A has 40 boxes of tiles in the shade ivory, and the servers s1 and s2 each keep its count. The
kitchen orders 10 boxes from A and 5 from B, which both have to be in the shade that it names. Times
are simulated milliseconds, so the hall looks at lot B after three seconds, but its customer goes
ahead only after nine. Build the program, and run the plan:

    stet build -o tmp/tiles
    tmp/tiles run examples/first.plan

It prints this report:

    Failures
      s1  failed at 50 ms  replaced by s1#2 at 350 ms

    Outcomes
      kitchen  committed
      terrace  rejected   short: B has only 20 boxes
      hall     rejected   outdated: it read B at version 1, and found 2
      porch    committed

    One at a time
      1.  kitchen  takes A:10 B:5
      2.  porch    takes B:5 after kitchen

    Final stock
      A  ivory  30 boxes  version 1  on s2 s1#2
      B  ivory  15 boxes  version 2  on s2 s3

    Messages: 45 sent, 4 dropped, 1 repeated

The kitchen's order *committed*, which means that it took its boxes, although s1 failed meanwhile
and was replaced by a new server, s1#2. The terrace wanted more than B had left, so it took nothing
from A either. A lot's *version* is the number of orders that have taken from it. The porch took
from B after the hall had looked, so the hall was rejected as *outdated*. "One at a time" lists the
committed orders in a sequence that leaves exactly the final stock.

## The commands
    tmp/tiles run examples/showroom.plan --seed 7 --drop 40 --repeat 20 --trace
    tmp/tiles invent --orders 50 --replicas 3 --failures 6 | tmp/tiles run -

`run` reads a plan from a file, or from standard input if the file is `-`. The network loses the
percentage of messages that `--drop` gives, and delivers `--repeat` percent of the others twice.
Those are 10 and 5 by default, and `--seed` decides which messages they are. `--trace` prints every
message before the report. `invent` makes up a plan, and each command has `--help`. The same plan
and options always give the same output.

The program exits with 0 even if orders are rejected, with 2 for a bad plan or option, with 1 if its
own check of the run fails, and with 101 if its output can't be written.

## How an order is filled
Each of a lot's servers keeps a copy of it, which is called a *replica*. The first server that the
plan gives for a lot is its *head*, and the last is its *tail*. An order's *chain* is the servers of
its first lot from head to tail, then those of its second, and so on, with the lots in the plan's
order.

1. Each order has a *clerk* of its own, which reads the version of each of its lots. Once the
   customer has confirmed, the clerk places the order with the first server of its chain. Each
   placing of an order is a *try*.
2. On the way out, each replica checks the shade, the version and the count, and holds the lot for
   the order. It adds a *constraint*, which says that the order that made this version must come
   first. An order that finds a lot held waits its turn. That can't deadlock, since all chains run
   the same way.
3. The try gets its *verdict*. The chain's last server commits it, or the first that can't fill it
   rejects it.
4. On the way back to the clerk, each replica applies the verdict and remembers it. A verdict that
   has skipped a replica is ignored.

Any message may be lost, so its sender resends it until there's a reply. Every message about a try
carries the try's number, so servers decide each try by itself, and a clerk ignores replies to any
but its latest.

A failed server's replacement joins its lots at the tail, and copies each lot, with its hold and its
verdicts, from the server ahead. The *roster* says which servers hold each lot. A *keeper*, which
never sees an order, announces each new roster over the same network. The servers, the clerks and
the keeper are together called *nodes*.

When the run has ended, an *audit* sorts the committed orders by their constraints alone, and checks
that this sequence explains the stock.

## Writing a plan
Each line of a plan has one of these forms.

| Line | Meaning |
|-|-|
| `lot NAME SHADE BOXES on SERVER...` | The lot has a replica on each of these servers, from head to tail. |
| `order NAME SHADE LOT:BOXES... [at MS] [confirmed MS] [tries N] [until MS]` | The clerk starts to read these lots at `at`, which is 0 by default. It places the order once it has read them, but not before any `confirmed` time. |
| `order NAME SHADE BOXES [at MS] [confirmed MS] [tries N] [until MS]` | This is an order by shade. Its clerk reads every lot of that shade, wherever the plan lists it, and chooses among them. |
| `fail SERVER at MS` | That server, or its latest replacement, stops and loses all that it knew. |

A `#` at the start of a word begins a comment, and a word with one further in, such as `rack#1`, is
refused. Every word after `on`, up to a comment, is a server.

An order whose shade has a colon is refused, unless some lot, anywhere in the plan, has exactly that
shade. So `order hall A:2 B:1`, which lacks its shade, is refused, and a shade such as `ral:9001`
works.

Spaces and tabs separate words. Outside a comment, a plan is refused if it has any other Unicode
space separator, such as a no-break space, or has U+00AD, U+200B, U+2060 or U+FEFF. The message
gives the character's code. One byte order mark may start the plan, and a name may have the joiners
U+200C and U+200D. **Other names that look alike still differ,** such as one with a joiner and one
without, a Latin `o` and a Cyrillic one, or `é` as one character and as two.

### Ordering by shade
The clerk takes from as few lots as it can. If some lot has all that's still needed, it takes that
from the smallest such lot. Otherwise it empties the largest, and repeats. Ties go to the lot that's
first in the plan. The order then goes on as if it had named those lots, so a change to another lot
doesn't outdate it. If the counts add up to too few, nothing is placed. This is examples/rush.plan:

    lot A ivory 10 on s1 s2
    lot B ivory 30 on s2 s3
    lot C ivory 8  on s3 s1

    order bath    ivory A:5 B:1 at 1000
    order hall    ivory 7 confirmed 2000
    order porch   ivory 9 confirmed 3000 tries 2
    order terrace ivory 24 at 4000
    order yard    ivory 40 at 5000

The porch chooses A, which the bath outdates, and then B. The report has these sections:

    Outcomes
      bath     committed
      hall     committed
      porch    committed  on try 2
      terrace  committed
      yard     rejected   short: the ivory lots have only 2 boxes

    One at a time
      1.  bath     takes A:5 B:1
      2.  hall     takes C:7
      3.  porch    takes B:9 after bath
      4.  terrace  takes A:4 B:20 after bath porch

Two things may surprise you about these orders.
- **The printed sequence replays by what each order takes, and not by choosing lots again.** It may
  put an order by shade ahead of the one that forced its choice. If you ran the orders in that
  sequence, that order could choose other lots.
- **The count in a shade's "short" is what the clerk read, and those boxes may be gone by then.**
  The lots never have more than it says, but an order for that many may still be short.

### Trying again
When a try is rejected as outdated and the order has tries left, its clerk at once reads again,
chooses again if the order is by shade, and places it with no new confirmation. Short and wrong
shade are final. `tries` is from 1 to 1000000, and `run --tries N`, 1 by default, sets it for the
orders that don't give it. Outcomes shows an order's last try, and both that and the trace say
`on try 2` from the second on.

If N orders name the same lots, with N tries each, enough stock and enough time, all of them commit.
Orders by shade that read the same counts tend to choose the same lot and race for it, so give them
tries too.

### Giving up
An order that has no answer by its `until` is given up, even if it has tries left. Its clerk reads
no more and places no new try, and a later confirmation does nothing. The time runs out before
anything else happens in that millisecond. `until` must be later than `at`, and may be earlier than
`confirmed`. This is examples/quotes.plan:

    lot A ivory 10 on s1 s2
    lot B ivory 10 on s2 s3

    order bath  ivory A:4 at 1000 until 5000
    order hall  ivory A:3 B:2 confirmed 6000 until 5000
    order porch ivory A:2 confirmed 7000 tries 5 until 7001
    order den   ivory B:8 confirmed 8000 until 8001

The hall's quote lapses before it's confirmed, and the porch is outdated with no time left to try
again:

    Outcomes
      bath   committed
      hall   rejected   late: given up at 5000 ms
      porch  rejected   late: given up at 7001 ms
      den    committed

**A try that was placed in time may still commit after `until`,** as the den's does. It may have
taken its boxes already, and its clerk can't tell, so the clerk resends it until the verdict comes.
If that's a rejection, for any reason, the order is late. So a late order has never taken anything.
The trace shows which clerks have to wait:

      5000 ms  hall's clerk gives up
      7001 ms  porch's clerk gives up unless its try commits
      8001 ms  den's clerk gives up unless its try commits

## What large plans cost
The times here are rough, and are from one machine.

- **Many orders are cheap.** A million orders on 10,000 lots take about 10 seconds and 1 GB. On 6
  lots they take about as long, with no failures or with 10,000, since a failure costs no more for
  the orders that have finished.
- **Each failure is announced to every order that's still open.** 100,000 orders awaiting
  confirmation and 1,000 failures send 124 million messages, and take about two minutes.
- **An order by shade costs two messages for each lot of its shade, on every try,** even for empty
  lots and however few are chosen. 1,000 orders on a shade of 10,000 lots send 28 million messages,
  and take about 8 seconds. The clerk keeps all the replies until the order is confirmed, so 1,000
  orders that read 1,000 lots all at once take about 200 MB.
- **A race for the same lots costs the square of its size,** since only one order wins each round.
  2,000 orders at once that name the same lots, with tries enough, send 12 million messages, and
  take about 3 seconds.
- **A rush on one shade costs the cube of its size.** 500 orders at once, each for a whole lot out
  of 500 and with tries enough, send 67 million messages, and take about 15 seconds.
- **Long waits cost more, since nodes resend all through them.** 10,000 orders that queue at one
  lot, each to be rejected at the next, send 26 million messages and take about 15 seconds, and
  30,000 take minutes. One order that empties 10,000 used lots sends 50 million, and takes about 10
  seconds and 20 MB.

## What is proved, and what is only tested
Each node's rules are proved one step at a time, for any messages in any order. That the nodes
*together* take an order from all of its lots or none isn't proved. It's checked on every run, and
tested. So are the rules that at most one of an order's tries commits, and that a late order takes
nothing.

### Proved
To a replica or a server, each try is an order of its own.

These things are proved of **a replica**.
- Its count never falls below zero.
- It lets an order through exactly when it hasn't answered it, the lot is free, and the lot has the
  order's shade, the version that it read and enough boxes. The only constraint that it adds is the
  last order that took from the lot.
- It rejects a new order exactly when the lot can't fill it, unless the order read a newer version
  than its own, and then that waits. The reason is true of its own copy of the lot.
- It remembers each verdict, gives the same one again, and never changes it.
- Only the commit of the order that it holds takes boxes, and exactly those that were asked for. It
  never holds that order again. It hands back all the orders that were waiting.

These are proved of **a server**, going by the newest roster that it has heard of.
- It makes a commit only if it's the tail of the order's last lot, and holds that lot for the order.
  Any other verdict on a held order is one that was sent to it. It applies that exactly when it
  comes from the lot's next replica, or it's the lot's tail.
- It sends an order on only while it holds it, and only to the next server of the chain. It sends a
  verdict back only once it has recorded it, and only one hop.
- When a new order arrives at a free lot that can fill it, the server sends it on or commits it.
  Whenever it's told to resend, it sends every held order again. That an order which had to wait
  gets its turn is only tested.
- It gives a copy only to the lot's next server, with the hold and all the verdicts. It takes a copy
  only of a lot that it lacks, so a delayed one undoes nothing.

These are proved of **a clerk**.
- It places a try only once the order is confirmed. The try has the shade, lots and boxes that were
  asked for, and each lot's version from the first reply to that try's reads.
- It sends a try only to the start of the chain, resends it whenever it's told to, and goes by the
  first answer to it.
- For an order by shade, it takes exactly the boxes that were asked for, only from the lots that
  it's given for that shade, and no more from each than it read. If the order is confirmed and all
  the counts come in time, it calls the order short exactly when they add up to too few, and gives
  their sum. Finding a shade's lots, and which of them it chooses, are only tested.
- It starts a new try exactly when the one before is rejected as outdated and the order has tries
  and time left, and then reads every lot again. An order ends as outdated only on its last try.
- It calls an order late only if it's told that the time has run out before it has an answer. From
  then on, it starts and places no new try. If no try is out, the order is late at once. If one is,
  the clerk keeps sending it: a rejection makes the order late, and **a commit stands, however long
  after `until` it comes.** That the clerk is told at `until`, and only then, is only tested.

In **the roster**, a running server never leaves a chain, and nobody gets ahead of it. Only a failed
server's replacement joins, at the tail. Only a crash takes a lot's copy, and never the last one.
These rest on three things that are checked at each call: that a server has stopped before it's
replaced, that its replacement isn't running yet, and that it can be spared before it crashes.

**The keeper** tells each node on its list of the latest roster, until that node says that it has
it. That the list has every node that needs the roster is only tested.

**A plan** is accepted only if each order's shade that has a colon is some lot's. That no other
order is refused for its shade, and which line a refusal names, are only tested.

These proofs don't follow a message from one node to another. Nor do they cover a step that panics,
as a replica does if it's free and is offered an order from a version that it hasn't reached.

### Checked on every run
The audit looks for a one-at-a-time order, and the program exits with 1 if it finds none. It's
proved that no report is made unless the audit has passed, and that then:
- The sequence has each committed order exactly once, and no rejected one. The report's rows name
  them in that order.
- Each order, at its turn, finds each of its lots with its shade, the version that it read and
  enough boxes. So no two are filled from the same version.
- Each replica that the audit was given has the count and version that the sequence leaves.

The audit doesn't check why an order was rejected, or whether it kept to its `until`.

### Only tested
These hold in all the tests, but aren't proved.
- The audit always passes, and no node panics.
- Every order is answered, and a rejection's reason is true of the lot's real history.
- All the nodes' rosters add up to one fixed order of servers, in which no replica is skipped.
- Every replica has a commit before the order is answered, so that later orders read it.
- A new try never uses a version older than the one that outdated the try before, an order that
  names its lots never loses to one rival twice, and a rejected try leaves nothing held.
- The time runs out first in its millisecond, and an `until` that isn't reached changes nothing.
- The lots of an order by shade are chosen by the rule above, and are as few as can be.
- With nothing lost or repeated, a try reads each lot once.
- An order's constraints name just the last order before it on each lot.
- Nothing in a plan is ignored but white space, an opening byte order mark and comments, and a name
  may have just the characters that are described above.

The rest of the program is only tested too. It reads plans, sets up the nodes, carries their
messages, tells them when to resend, collects the outcomes and replicas for the audit, and writes
the report's text.

## Finding your way in the code
The nodes have no clock and do no input or output, so the simulator and the tests can both drive
them.

| Files in src/ | What they do |
|-|-|
| main.stet, plan.stet, invent.stet | They read the command line, and read or make up a plan. |
| clerk.stet, choice.stet | They hold a clerk's rules, and choose the lots for an order by shade. |
| server.stet, replica.stet, stock.stet | They hold the rules of a server, of each of its replicas, and of a lot. |
| keeper.stet, roster.stet | They change the roster when a server is replaced, and announce it. |
| orders.stet, messages.stet | They define what the nodes say to each other. |
| constraints.stet, verdicts.stet | They let nodes share what grows with the plan, so that no message holds a copy of it. |
| cluster.stet, network.stet, simulator.stet | They run the nodes on a simulated network and clock. |
| audit.stet, report.stet, timeline.stet | They check the run, and print its report and its trace. |

`stet prove --thorough` checks the proofs, and `stet test --thorough --scripts` runs all the tests.
NOTES.md lists the rules that must always hold, and the finer points that this page leaves out.

- src/adversary.tests runs over 10,000 small clusters, in which any message may be lost, or arrive
  at any time and any number of times. It checks the route of each order and verdict as it's sent.
- src/simulator.tests compares verdicts with plain counting, and src/choice.tests compares the
  chosen lots with a slow model.
- src/main.tests, src/report.tests and src/timeline.tests run the whole command, for its refusals,
  its reports and its traces. The reports that they expect are in test/reports/.
- src/replay.tests replays reports from their text alone, and test/run.sh does so for large runs.
- test/speed.sh times plans with and without failures, and long orders on used and unused lots.
