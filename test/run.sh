#!/bin/sh
# Runs the built program, $PROGRAM, at sizes that a gene bank would use.
set -eu

expect_line() {
  grep -qxE -- "$1" out || { echo "expected a line '$1', but got:"; cut -c1-200 out; exit 1; }
}

for harvest in pooled one-seed; do
  "$PROGRAM" counts --frequency 5% --pollination cross --plants 50 --harvest $harvest > out
  expect_line ' *total  100.0000%  1'
  expect_line 'Expected frequency: 1/20'
done
