#!/bin/sh
# Runs the built program on large and crowded plans, and replays each report against its plan.
set -e

check() {
  timeout 60 "$PROGRAM" run plan "$@" > report  # Each of these needs just a few seconds.
  awk '
    function broken(why) { print why ": " $0; failed = 1; exit 1 }

    # These two fill `wants` with each LOT:BOXES of an order, and return how many there are.
    function named_wants(words, wants,    i, count) {
      for (i = 4; i in words; i++) if (words[i] ~ /:/) wants[++count] = words[i]
      return count
    }

    # An order by shade is replayed from the lots that its row says it chose.
    function chosen_wants(words, wants,    i, count, needed, want) {
      needed = words[4]
      for (i = 4; i <= NF && $i != "after"; i++) {
        wants[++count] = $i
        split($i, want, ":")
        if (shade[want[1]] != words[3]) broken("the wrong shade")
        needed -= want[2]
      }
      if (needed) broken("not the boxes that it asked for")
      return count
    }

    FILENAME == "plan" {
      if ($1 == "lot") { boxes[$2] = $4; shade[$2] = $3; lots++ }
      if ($1 == "order") { order[$2] = $0; orders++ }
      next
    }
    /^[A-Z]/ { section = $1; next }
    NF < 2 { next }
    section == "Outcomes" { answers++; if ($2 == "committed") { due[$1] = 1; commits++ } }
    section == "One" {
      if (!due[$2]) broken("not committed, or listed twice")
      due[$2] = 0
      replayed++
      split(order[$2], words, " ")
      count = words[4] ~ /:/ ? named_wants(words, wants) : chosen_wants(words, wants)
      after = ""
      for (i = 1; i <= count; i++) {
        split(wants[i], want, ":")
        lot = want[1]
        if ((boxes[lot] -= want[2]) < 0) broken("overdrawn")
        if (version[lot]++ && !index(after " ", " " taker[lot] " ")) after = after " " taker[lot]
        taker[lot] = $2
      }
      printed = index($0, " after ") ? substr($0, index($0, " after ") + 6) : ""
      if (printed != after) broken("out of place, since it follows" after)
    }
    section == "Final" {
      stocked++
      gsub(",", "", $3)  # As in 1,000 boxes.
      if (boxes[$1] != $3 || version[$1] + 0 != $6) broken("the replay leaves " boxes[$1])
    }
    END {
      if (failed) exit 1
      if (answers != orders || stocked != lots || replayed != commits || !commits) broken("incomplete")
    }
  ' plan report
}

# Many orders, with servers failing all along.
"$PROGRAM" invent --lots 1000 --orders 100000 --servers 50 --replicas 3 --failures 200 > plan
check

# Many lots on each server.
"$PROGRAM" invent --lots 100000 --orders 50000 --failures 5 > plan
check

# A failure costs no more for the orders that have finished, or for the failures that are to come.
for orders in 300000 1; do
  for gap in 1000 0; do
    awk -v orders=$orders -v gap=$gap 'BEGIN {
      print "lot A ivory 300000 on s1\nlot B ivory 1 on s2 s3"
      for (i = 1; i <= orders; i++) print "order o" i " ivory A:1 at " i "000"
      for (i = 1; i <= 100000; i++) printf "fail s%d at %d\n", 2 + i % 2, 400000000 + i * gap
    }' > plan
    check
    test "$(grep -c 'replaced by' report)" = 100000
  done
done

# Far more failures than the servers can get through on time.
"$PROGRAM" invent --failures 100000 > plan
check
test "$(grep -c 'replaced by' report)" = 100000

# The worst network that's allowed.
"$PROGRAM" invent > plan
check --drop 99 --repeat 100

# One order along a chain of 2,000 servers.
awk 'BEGIN {
  for (i = 1; i <= 1000; i++) { print "lot L" i " ivory 5 on a" i " b" i; wants = wants " L" i ":5" }
  print "order long ivory" wants
  print "fail b500 at 20000"
}' > plan
check

# A thousand orders for the last box, all at once.
awk 'BEGIN {
  print "lot A ivory 1000 on s1 s2\nlot B ivory 1 on s3 s4"
  for (i = 1; i <= 1000; i++) print "order o" i " ivory A:1 B:1"
  print "fail s1 at 40"
}' > plan
check
test "$(grep -c committed report)" = 1

# A thousand orders race for the same lots, and each has just enough tries.
awk 'BEGIN {
  print "lot A ivory 1000 on s1 s2\nlot B ivory 1000 on s2 s3"
  for (i = 1; i <= 1000; i++) print "order o" i " ivory A:1 B:1"
  for (i = 1; i <= 30; i++) print "fail s" 1 + i % 3 " at " i * 5000
}' > plan
check --tries 1000
test "$(grep -c committed report)" = 1000

# Orders by shade among those that name their lots, until the stock has run out.
"$PROGRAM" invent --lots 30 --orders 20000 --replicas 3 --failures 100 |
  awk '$1 == "order" && NR % 2 { $0 = "order " $2 " " $3 " " 1 + NR % 40 " at " $NF } 1' > plan
check --tries 1000000
grep -q 'lots have only' report
test "$(grep -c outdated report)" = 0

# Many orders with plenty of tries and little time, on a bad network, as servers fail.
"$PROGRAM" invent --lots 1000 --orders 100000 --servers 50 --replicas 3 --failures 200 > unlimited
awk '$1 == "order" { $0 = $0 " until " $NF + 1 + NR % 3000 } 1' unlimited > plan
check --drop 30 --tries 1000000
grep -q 'late: given up at [0-9]* ms, on try 2$' report

# The latest until that a plan can have is never reached, so it changes nothing.
awk '$1 == "order" { $0 = $0 " until 1000000000000000" } 1' unlimited > plan
check --tries 3
"$PROGRAM" run unlimited --tries 3 | cmp - report

# A shade with many lots, which come after its orders. The last order empties hundreds of them.
awk 'BEGIN {
  print "order x ivory 12 tries 2\norder y ivory 12 tries 2\norder z ivory 5000 at 100000"
  for (i = 1; i <= 100000; i++) print "lot L" i " ivory " i % 10 " on a" i % 50 " b" i % 50
  print "fail b9 at 30"
}' > plan
check
test "$(grep -c committed report)" = 3

# The largest numbers that a plan can have.
cat > plan <<END
lot A ivory 9223372036854775807 on s1 s2
order all ivory A:9223372036854775807 at 1000000000000000
fail s1 at 1000000000000000
END
check

# Counts whose sum is too large for a number.
cat > plan <<END
lot A ivory 9223372036854775806 on s1
lot B ivory 9223372036854775806 on s2
order all ivory 9223372036854775807
END
"$PROGRAM" run plan | grep -q 'takes A:9223372036854775806 B:1$'
