#!/bin/sh
# Runs the built program, $PROGRAM, on long lists with the most that --least-plants allows.
set -eu

# Most need far fewer than 1000 plants, and the first few need more.
awk 'BEGIN {
  print "name,frequency,pollination,regrow_by"
  for (n = 1; n <= 300; n++) print "c" n "," n "/5000," (n % 5 ? "self" : "cross") "," 2027 + n % 20
}' > list.csv

# Every collection has 1000 plants or more, and those with more would miss with one fewer.
check_plants() {
  awk -v fields="$1" '/^c[0-9]/ && NF == fields { print $4, $3, $2 }' out > rows
  [ "$(awk '$1 >= 1000' rows | wc -l)" -eq 300 ]
  awk '$1 > 1000' rows > grown
  [ -s grown ]
  while read -r plants frequency pollination; do
    "$PROGRAM" compare --frequency "$frequency" --pollination "$pollination" \
      --plants $((plants - 1)) > fewer
    awk '$1 == "5" && $3 + 0 > 5 { misses = 1 } END { exit !misses }' fewer
  done < grown
}

"$PROGRAM" plan list.csv --space 400000 --least-plants 1000 > out 2> warning
check_plants 8

code=0
"$PROGRAM" schedule list.csv --from 2027 --space 22000 --least-plants 1000 > out || code=$?
[ "$code" = 1 ]
check_plants 9
awk '/^[0-9]+: / { left = 22000 } /^c[0-9]/ && NF == 9 && (left -= $4) < 0 { exit 1 }' out

# Fifteen are due in each year, so this field just holds them.
"$PROGRAM" schedule list.csv --from 2027 --space 15000 --least-plants 1000 > out || [ $? = 1 ]
[ "$(awk '/^c[0-9]/ && NF == 9 && $4 == 1000' out | wc -l)" -eq 300 ]

# A field that can't hold them gets no answer.
for command in "plan --space 299999" "schedule --from 2027 --space 14999"; do
  code=0
  "$PROGRAM" $command list.csv --least-plants 1000 > out 2> refusal || code=$?
  [ "$code" = 2 ]
  [ ! -s out ]
  grep -q -- 'room for 999 plants .* --least-plants' refusal
done

# A refusal that has to try nearly every smaller number, with 1000 collections due in each year.
awk 'BEGIN {
  print "name,frequency,pollination,regrow_by"
  for (n = 1; n <= 20000; n++) print "c" n ",1/" 2 + n % 3000 ",self," 2027 + n % 20
}' > long.csv
code=0
"$PROGRAM" schedule long.csv --from 2027 --space 2999 --least-plants 1000 2> refusal || code=$?
[ "$code" = 2 ]
grep -q 'room for 2 plants' refusal
"$PROGRAM" schedule long.csv --from 2027 --space 2999 --least-plants 2 > out || [ $? = 1 ]
[ "$(awk '/^c[0-9]/ && NF == 9 && $4 >= 2' out | wc -l)" -eq 20000 ]
