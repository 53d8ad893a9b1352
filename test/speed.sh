#!/bin/sh
# Runs the built program on pairs of plans that send about as many messages as each other. Neither
# the size of a message nor the past of its lots may make one of them much slower.
set -e

# Runs the plan in FILE, and writes FILE.report, and the processor time to FILE.seconds.
measure() {
  (timeout 120 "$PROGRAM" run "$1" > "$1.report" && times > "$1.times") || return
  awk -F '[ms ]+' 'NR == 2 { print ($1 + $3) * 60 + $2 + $4 }' "$1.times" > "$1.seconds"
}

# The plan in `hard` may take three times as long as the one in `easy`. They run side by side, so
# that other work on the machine slows both.
compare() {
  measure easy &
  measure hard || { echo "$1: didn't finish"; wait; exit 1; }
  wait $!
  easy=$(cat easy.seconds)
  hard=$(cat hard.seconds)
  echo "$1: $hard s, against $easy s"
  awk -v easy="$easy" -v hard="$hard" 'BEGIN { exit !(hard <= 3 * easy) }' || failed=1
}

for shape in "--orders 100000 --failures 3000" "--orders 1000000 --failures 10000"; do
  "$PROGRAM" invent $shape > hard
  grep -v '^fail' hard > easy
  compare "invent $shape"
done

# A failure costs no more for the commits or rejections that its lots have seen. If just one seat
# fails, the same old head gives every copy. If they fail in turn, each copy is of a copy.
for replicas in 2 4; do
  for seats in 1 $replicas; do
    for order in "ivory A:1 B:1" "ivory A:1 B:2000000" "ivory 2"; do
      awk -v replicas=$replicas -v seats=$seats -v order="$order" 'BEGIN {
        for (i = 0; i < replicas; i++) servers = servers " s" i
        print "lot A ivory 1000000 on" servers "\nlot B ivory 1000000 on" servers
        for (i = 1; i <= 100000; i++) print "order o" i " " order " at " i "000"
        for (i = 1; i <= 3000; i++) print "fail s" i % seats " at " i * 33333
      }' > hard
      grep -v '^fail' hard > easy
      compare "orders for $order, as $seats of $replicas seats fail"
    done
  done
done

# An order that clears out a shade is no slower for having to come after an order on each lot.
awk 'BEGIN {
  for (i = 1; i <= 10000; i++) {
    print "lot L" i " ivory 10 on s" i % 5 " s" (i + 1) % 5
    print "order o" i " ivory L" i ":1"
  }
  print "order all ivory 90000 at 60000"
}' > hard
grep -v '^order o' hard > easy
compare "an order for 10,000 used lots"
grep -q ' all  *takes L1:9 .* L10000:9 after o1 .* o10000$' hard.report

# The same goes for an order that names its lots, whether it commits or turns back at the last of
# them, and as servers fail under it.
for last in 9 11; do
  for failures in 0 20; do
    awk -v last=$last -v failures=$failures 'BEGIN {
      for (i = 1; i <= 4000; i++) {
        print "lot L" i " ivory 10 on s" i % 5 " s" (i + 1) % 5
        print "order o" i " ivory L" i ":1"
        wants = wants " L" i ":" (i < 4000 ? 9 : last)
      }
      print "order all ivory" wants " at 60000"
      for (i = 1; i <= failures; i++) print "fail s" i % 5 " at " 60000 + i * 10000
    }' > hard
    grep -v '^order o' hard > easy
    compare "an order for 4,000 used lots, with $last boxes from the last and $failures failures"
  done
done

test -z "$failed"
