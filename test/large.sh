#!/bin/sh
# Searches every year that the calendar has, and checks the list's order from its text.
set -eu

"$PROGRAM" "$(dirname "$0")/../examples/ardra.json" --to 100000 > list

count=$(sed -n '1s/Ardra has \([0-9,]*\) eclipses.*/\1/p' list | tr -d ,)
test "$count" -gt 300000
test "$(grep -c '^Year ' list)" = "$count"

# The dates rise, with none repeated.
sed -n 's/^Year \([0-9]*\), day \([0-9]*\):.*/\1 \2/p' list | sort -c -u -k1,1n -k2,2n

# Every rank is given once.
sed -n 's/^Year .*, rank \([0-9]*\) .*/\1/p' list | sort -n > ranks
seq "$count" | cmp - ranks

# The times on each line never go back.
awk '/^    |^  shadow/ {
  before = -1
  for (i = 1; i <= NF; i++) if (split($i, part, /[:+]/) >= 3) {
    at = ((part[4] * 26 + part[1]) * 60 + part[2]) * 60 + part[3]
    if (at < before) { print "out of sequence: " $0; exit 1 }
    before = at
  }
}' list
