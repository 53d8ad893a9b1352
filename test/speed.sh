#!/bin/sh
# Runs the built program on pairs of plans that send about as many messages as each other. Neither
# the size of a message nor the past of its lots may make one of them much slower.
set -e

# Prints the processor time for a plan, which other work on the machine hardly changes.
seconds() {
  (timeout 120 "$PROGRAM" run "$1" > report && times > used) || { echo "$1 didn't finish" >&2; exit 1; }
  awk -F '[ms ]+' 'NR == 2 { print ($1 + $3) * 60 + $2 + $4 }' used
}

# The file `hard` may take three times as long as `easy`.
compare() {
  easy=$(seconds easy)
  hard=$(seconds hard)
  echo "$1: $hard s, against $easy s"
  awk -v easy="$easy" -v hard="$hard" 'BEGIN { exit !(hard <= 3 * easy) }' || failed=1
}

for shape in "--orders 100000 --failures 3000" "--orders 1000000 --failures 10000"; do
  "$PROGRAM" invent $shape > hard
  grep -v '^fail' hard > easy
  compare "invent $shape"
done

test -z "$failed"
