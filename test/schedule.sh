#!/bin/sh
# Runs the built program, $PROGRAM, on a schedule of 300 collections over twenty years.
set -eu

# Some are overdue, and the field is too small for the early years but not for the later ones.
awk 'BEGIN {
  print "name,frequency,pollination,regrow_by"
  for (n = 1; n <= 300; n++) {
    print "c" n "," (19 + n) "/2000," (n % 2 ? "self" : "cross") "," 2025 + int(n / 2) * 7 % 22
  }
}' > list.csv
code=0
"$PROGRAM" schedule list.csv --from 2027 --space 1000 > out || code=$?
[ "$code" = 1 ]

# Each planted row, after its year.
awk '/^[0-9]+: / { year = $1 + 0 } /^c[0-9]/ && NF == 9 { print year, $0 }' out > rows

# Every collection is in exactly one of its years.
awk '{ print $2, $10 }' rows | sort > scheduled
awk -F, 'NR > 1 { print $1, $4 }' list.csv | sort | diff - scheduled
awk '$1 < 2027 || ($1 > $10 && $1 != 2027) { print "in the wrong year:", $0; exit 1 }' rows

# No year's planting exceeds the field.
awk '(plants[$1] += $5) > 1000 { print "over the field:", $0; exit 1 }' rows

# It names every collection that misses its target, and no other.
awk '$8 + 0 > $9 + 0 { print $2, $1 }' rows | sort > over_target
awk '/^c[0-9]/ && NF == 6 { print $1, $6 }' out | sort > named
[ -s named ]
diff over_target named

# The first and last years are shared just as plan shares them.
for year in 2027 2046; do
  awk -v year=$year '$1 == year { print $2, $3, $4, $5, $6, $7, $8, $9 }' rows > shared
  [ -s shared ]
  awk -F'[ ,]' 'NR == FNR { own[$1]; next } FNR == 1 || $1 in own' shared list.csv > own.csv
  "$PROGRAM" plan own.csv --space 1000 > planned 2> warning || [ $? = 1 ]
  awk '/^c[0-9]/ && NF == 8 { $1 = $1; print }' planned | diff - shared
done
