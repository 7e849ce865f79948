#!/bin/sh
# Searches every year that the calendar has, and checks the list's order from its text. Then stages
# an eclipse on the longest day.
set -eu

"$PROGRAM" "$(dirname "$0")/../examples/ardra.json" --to 100000 > list

count=$(sed -n '1s/Ardra has \([0-9,]*\) eclipses.*/\1/p' list | tr -d ,)
test "$count" -gt 300000
test "$(grep -c '^Year ' list)" = "$count"

# The dates rise, with none repeated.
sed -n 's/^Year \([0-9]*\), day \([0-9]*\):.*/\1 \2/p' list | sort -c -u -k1,1n -k2,2n

# Every rank is given once.
sed -n 's/^Year .*, rank \([0-9]*\) .*/\1/p' list | sort -n > ranks
seq "$count" | cmp - ranks

# The times on each line never go back.
awk '/^    |^  shadow/ {
  before = -1
  for (i = 1; i <= NF; i++) if (split($i, part, /[:+]/) >= 3) {
    at = ((part[4] * 26 + part[1]) * 60 + part[2]) * 60 + part[3]
    if (at < before) { print "out of sequence: " $0; exit 1 }
    before = at
  }
}' list

# The longest day has the most tries, 120,000. Its staged eclipse is in a search of the saved world.
sed 's/"day_hours": 26/"day_hours": 1000/' "$(dirname "$0")/../examples/ardra.json" > long.json
"$PROGRAM" long.json --stage Velmar --year 100000 --day 342 --save staged.json > staged
rank=$(sed -n 's/^Drew rank \([0-9]*\) (year 100000, day 342).*/\1/p' staged)
"$PROGRAM" staged.json --from 100000 --to 100000 --draw "$rank" -o found.svg > found
entry() { sed -n '/^Year 100000, day 342:/,/^$/p' "$1"; }
entry staged > shown
grep -q 'Velmar: total' shown
entry found | cmp - shown
cmp eclipse.svg found.svg
