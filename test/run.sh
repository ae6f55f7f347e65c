#!/bin/sh
# Runs the built program, $PROGRAM, at sizes that a gene bank would use.
set -eu

expect_line() {
  grep -qxE -- "$1" out || { echo "expected a line '$1', but got:"; cut -c1-200 out; exit 1; }
}

# The exact fractions keep the rules, and agree with the quick bounds that compare uses.
plot="--frequency 5% --pollination cross --plants 70"
losses=""
for harvest in pooled one-seed; do
  "$PROGRAM" counts $plot --harvest $harvest > out
  expect_line ' *total  100.0000%  1'
  expect_line 'Expected frequency: 1/20'
  losses="$losses +$(awk '$1 == "0" { print $2 }' out)"
done
"$PROGRAM" compare $plot > out
expect_line " *5$losses"

# The most plants that compare takes.
"$PROGRAM" compare --frequency 0.001% --pollination cross --plants 100000 > out
expect_line ' *0 +13.5334% +13.5334%'

# A hundred different collections can't all meet their targets in this field.
awk 'BEGIN {
  print "name,frequency,pollination"
  for (n = 1; n <= 100; n++) print "c" n "," (9 + n) "/1000," (n % 2 ? "self" : "cross")
}' > list.csv
code=0
"$PROGRAM" plan list.csv --space 6000 > out || code=$?
[ "$code" = 1 ]
expect_line 'Space: 6000 planted and 0 spare, of 6000'
[ "$(awk '/^c[0-9]/ && NF == 8 { plants += $4 } END { print plants }' out)" = 6000 ]
awk '/^c[0-9]/ && NF == 8 && $7 + 0 > $8 + 0 { print $1 }' out | sort > over_target
awk '/^c[0-9]/ && NF == 5 { print $1 }' out | sort > named
[ -s named ]
diff over_target named

# With the plants that it says they need, they all do.
extra=$(awk '/^c[0-9]/ && NF == 5 { extra += $5 - $4 } END { print extra }' out)
"$PROGRAM" plan list.csv --space $((6000 + extra)) > out
expect_line 'Every collection meets its target.'
expect_line 'Space: [0-9]+ planted and 0 spare, of [0-9]+'
