#!/bin/sh
# Runs the built program, $PROGRAM, on 300 collections with the most that --least-plants allows.
set -eu

# Most need far fewer than 1000 plants, and the first few need more.
awk 'BEGIN {
  print "name,frequency,pollination,regrow_by"
  for (n = 1; n <= 300; n++) print "c" n "," n "/5000," (n % 5 ? "self" : "cross") "," 2027 + n % 20
}' > list.csv

# Every collection has 1000 plants or more, and those with more would miss with one fewer.
check_plants() {
  awk -v fields="$1" '/^c[0-9]/ && NF == fields { print $4, $3, $2 }' out > rows
  [ "$(awk '$1 >= 1000' rows | wc -l)" -eq 300 ]
  awk '$1 > 1000' rows > grown
  [ -s grown ]
  while read -r plants frequency pollination; do
    "$PROGRAM" compare --frequency "$frequency" --pollination "$pollination" \
      --plants $((plants - 1)) > fewer
    awk '$1 == "5" && $3 + 0 > 5 { misses = 1 } END { exit !misses }' fewer
  done < grown
}

"$PROGRAM" plan list.csv --space 400000 --least-plants 1000 > out 2> warning
check_plants 8

code=0
"$PROGRAM" schedule list.csv --from 2027 --space 22000 --least-plants 1000 > out || code=$?
[ "$code" = 1 ]
check_plants 9
awk '/^[0-9]+: / { left = 22000 } /^c[0-9]/ && NF == 9 && (left -= $4) < 0 { exit 1 }' out

# A field that can't hold them gets no answer. The schedule books 22 collections in 2027.
for command in "plan --space 299999" "schedule --from 2027 --space 18000"; do
  code=0
  "$PROGRAM" $command list.csv --least-plants 1000 > out 2> refusal || code=$?
  [ "$code" = 2 ]
  [ ! -s out ]
  grep -q -- --least-plants refusal
done
