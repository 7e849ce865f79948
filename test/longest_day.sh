#!/bin/sh
# Stages an eclipse on the longest day, which has 120,000 tries, and finds it in the saved world.
set -eu

sed 's/"day_hours": 26/"day_hours": 1000/' "$(dirname "$0")/../examples/ardra.json" > long.json
"$PROGRAM" long.json --stage Velmar --year 100000 --day 342 --save staged.json > staged
rank=$(sed -n 's/^Drew rank \([0-9]*\) (year 100000, day 342).*/\1/p' staged)
"$PROGRAM" staged.json --from 100000 --to 100000 --draw "$rank" -o found.svg > found
entry() { sed -n '/^Year 100000, day 342:/,/^$/p' "$1"; }
entry staged > shown
grep -q 'Velmar: total' shown
entry found | cmp - shown
cmp eclipse.svg found.svg
