#!/bin/sh
# Runs the built program on large and crowded plans, and replays each report against its plan.
set -e

check() {
  timeout 60 "$PROGRAM" run plan "$@" > report  # Each of these needs just a few seconds.
  awk '
    function broken(why) { print why ": " $0; failed = 1; exit 1 }
    FILENAME == "plan" {
      if ($1 == "lot") { boxes[$2] = $4; lots++ }
      if ($1 == "order") { order[$2] = $0; orders++ }
      next
    }
    /^[A-Z]/ { section = $1; next }
    NF < 2 { next }
    section == "Outcomes" { answers++; if ($2 == "committed") { due[$1] = 1; commits++ } }
    section == "One" {
      if (!due[$2]) broken("not committed, or listed twice")
      due[$2] = 0
      replayed++
      count = split(order[$2], words, " ")
      after = ""
      for (i = 4; i <= count; i++) {
        if (split(words[i], want, ":") != 2) continue
        lot = want[1]
        if ((boxes[lot] -= want[2]) < 0) broken("overdrawn")
        if (version[lot]++ && !index(after " ", " " taker[lot] " ")) after = after " " taker[lot]
        taker[lot] = $2
      }
      printed = index($0, " after ") ? substr($0, index($0, " after ") + 6) : ""
      if (printed != after) broken("out of place, since it follows" after)
    }
    section == "Final" {
      stocked++
      gsub(",", "", $3)  # As in 1,000 boxes.
      if (boxes[$1] != $3 || version[$1] + 0 != $6) broken("the replay leaves " boxes[$1])
    }
    END {
      if (failed) exit 1
      if (answers != orders || stocked != lots || replayed != commits || !commits) broken("incomplete")
    }
  ' plan report
}

# Many orders, with servers failing all along.
"$PROGRAM" invent --lots 1000 --orders 100000 --servers 50 --replicas 3 --failures 200 > plan
check

# Many lots on each server.
"$PROGRAM" invent --lots 100000 --orders 50000 --failures 5 > plan
check

# A failure costs no more for the orders that have finished, or for the failures that are to come.
for orders in 300000 1; do
  for gap in 1000 0; do
    awk -v orders=$orders -v gap=$gap 'BEGIN {
      print "lot A ivory 300000 on s1\nlot B ivory 1 on s2 s3"
      for (i = 1; i <= orders; i++) print "order o" i " ivory A:1 at " i "000"
      for (i = 1; i <= 100000; i++) printf "fail s%d at %d\n", 2 + i % 2, 400000000 + i * gap
    }' > plan
    check
    test "$(grep -c 'replaced by' report)" = 100000
  done
done

# Far more failures than the servers can get through on time.
"$PROGRAM" invent --failures 100000 > plan
check
test "$(grep -c 'replaced by' report)" = 100000

# The worst network that's allowed.
"$PROGRAM" invent > plan
check --drop 99 --repeat 100

# One order along a chain of 2,000 servers.
awk 'BEGIN {
  for (i = 1; i <= 1000; i++) { print "lot L" i " ivory 5 on a" i " b" i; wants = wants " L" i ":5" }
  print "order long ivory" wants
  print "fail b500 at 20000"
}' > plan
check

# A thousand orders for the last box, all at once.
awk 'BEGIN {
  print "lot A ivory 1000 on s1 s2\nlot B ivory 1 on s3 s4"
  for (i = 1; i <= 1000; i++) print "order o" i " ivory A:1 B:1"
  print "fail s1 at 40"
}' > plan
check
test "$(grep -c committed report)" = 1

# The largest numbers that a plan can have.
cat > plan <<END
lot A ivory 9223372036854775807 on s1 s2
order all ivory A:9223372036854775807 at 1000000000000000
fail s1 at 1000000000000000
END
check
