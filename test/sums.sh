#!/bin/sh
# Every row adds up as it's printed, when the built program, $PROGRAM, runs on the largest input.
set -eu
. "$(dirname "$0")/large_input.inc"

# Takes a file of prices and some options, and adds up each row's figures in whole hundredths.
check_sums() {
  "$PROGRAM" basket.csv "$@" > table
  awk -v expected=$months_shown '/^[0-9]+-[0-9]+ / {
    rows++
    gsub(/\./, "")
    sum = 0
    for (column = 3; column <= NF; column++) sum += $column
    if (sum != $2 + 0) { print "this row does not add up: " $0; exit 1 }
  }
  END { if (rows != expected) { print "checked " rows " rows of " expected; exit 1 } }' table ||
    { echo "that was with $*"; exit 1; }
}

check_sums prices.csv --out chart.svg
[ "$(tail -n 1 chart.svg)" = "</svg>" ] || { echo "the chart is cut short"; exit 1; }

# Read as indexes that restart, the same cells are other prices, whose rows must add up too.
check_sums prices.csv --restarts

# Some groups are folded, and opposite movements keep others out.
check_sums prices.csv --groups 200 --small 100 --large 0.2

# Some own groups are opened.
own_groups 30 > groups.csv
check_sums prices.csv --own-groups groups.csv --large 0.02

# Items are singled out from still ones.
check_sums still.csv --groups $items --large 100
