#!/bin/sh
# The built program, $PROGRAM, stays quick on the largest input. Each run's groups are counted too,
# to show that it did the work that it was timed for.
set -eu
. "$(dirname "$0")/large_input.inc"

# Limits are multiples of the usual run's time, so that the machine's speed doesn't matter.
one_year=15
all_years=50
started=$(date +%s%N)
"$PROGRAM" basket.csv prices.csv --out chart.svg > table
usual_ms=$((($(date +%s%N) - started) / 1000000))

# Takes a limit, a file of prices and some options.
run_within() {
  seconds=$(($1 * usual_ms / 1000 + 1))
  shift
  last_run="$*"
  (ulimit -t $seconds; exec "$PROGRAM" basket.csv "$@" > table) ||
    { echo "$last_run failed, or took over $seconds s"; exit 1; }
}

# Takes a comparison, such as -gt 30, for the number of groups in the last run's table.
expect_groups() {
  month_and_headline=2
  shown=$(($(grep '^2025-12 ' table | wc -w) - month_and_headline))
  [ $shown "$1" "$2" ] || { echo "$last_run shows $shown groups, and not $1 $2"; exit 1; }
}

# A year's table with a column for every item, which needs no lines under it.
run_within $one_year prices.csv --groups $items --from 2025-01
expect_groups -eq $items
[ "$(tail -n 1 table | cut -d ' ' -f 1)" = 2025-12 ] || { echo "lines follow the table"; exit 1; }

# However many groups there are, and whichever rule makes them, the whole history stays quick.
for groups in 200 $items; do
  for large in 0.001 0.02 100; do
    run_within $all_years prices.csv --groups $groups --large $large --out chart.svg
    expect_groups -ge $groups
  done
done

# Small groups are folded all at once.
run_within $all_years prices.csv --groups $items --small 100 --large 100
expect_groups -eq 1

# They're folded one by one where opposite movements keep some of them out.
groups=200
run_within $all_years prices.csv --groups $groups --small 100 --large 0.2 --out chart.svg
expect_groups -gt 1
expect_groups -lt $groups

# None is folded where no two fit together.
run_within $all_years prices.csv --groups $items --small 100 --large 0.000001
expect_groups -eq $items

# Own groups are opened.
groups=30
own_groups $groups > groups.csv
run_within $all_years prices.csv --own-groups groups.csv --large 0.02 --out chart.svg
expect_groups -gt $groups

# Every item is an own group.
own_groups $items > one_each.csv
run_within $all_years prices.csv --own-groups one_each.csv --out chart.svg
expect_groups -eq $items

# If only one item in each class moves, each gets a column, and at most one more is left beside it.
run_within $all_years still.csv --groups $items --large 100 --out chart.svg
expect_groups -gt $classes
expect_groups -le $((2 * classes))
