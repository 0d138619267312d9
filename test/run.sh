#!/bin/sh
# Runs the built program, $PROGRAM, on more than a national index holds: 2,000 items over 50 years.
set -eu

awk 'BEGIN {
  srand(1)
  printf "code,path"
  for (year = 1976; year <= 2025; year++) printf ",%d", year
  for (item = 0; item < 2000; item++) {
    printf "\ni%d,Division %d > Group %d > Class %d > Item %d", item, item / 200, item / 40, item / 8, item
    for (year = 1976; year <= 2025; year++) printf ",%.2f", 1 + 9 * rand()
  }
}' > basket.csv

awk 'BEGIN {
  srand(2)
  printf "month"
  for (item = 0; item < 2000; item++) printf ",i%d", item
  for (month = 11; month < 612; month++) {
    printf "\n%d-%02d", 1975 + month / 12, month % 12 + 1
    for (item = 0; item < 2000; item++) {
      level[item] += 0.002 + 0.004 * sin(month / (5 + int(item / 200))) + 0.02 * (rand() - 0.5)
      printf ",%.2f", 100 * exp(level[item])
    }
  }
}' > prices.csv

started=$(date +%s%N)
"$PROGRAM" basket.csv prices.csv --out chart.svg > table
usual_ms=$((($(date +%s%N) - started) / 1000000))
[ "$(tail -n 1 chart.svg)" = "</svg>" ]

# Adds up the figures as they were printed, in whole hundredths.
check_sums() {
  awk '/^[0-9]+-[0-9]+ / {
    rows++
    gsub(/\./, "")
    sum = 0
    for (column = 3; column <= NF; column++) sum += $column
    if (sum != $2 + 0) { print "this row does not add up: " $0; exit 1 }
  }
  END { if (rows != 589) { print "checked " rows " rows of 589"; exit 1 } }' table
}

check_sums

# Read as indexes that restart, the same cells are other prices, whose rows must add up too.
"$PROGRAM" basket.csv prices.csv --restarts > table
check_sums

# Takes a factor and some options, and expects that run to need no more than that many times as long
# as the usual one, so that the machine's speed doesn't matter.
run_within() {
  seconds=$(($1 * usual_ms / 1000 + 1))
  shift
  (ulimit -t $seconds; exec "$PROGRAM" basket.csv prices.csv "$@" > table) ||
    { echo "$* failed, or took over $seconds s"; exit 1; }
}

# A year's table with a column for every item.
run_within 15 --groups 2000 --from 2025-01
[ "$(tail -n 1 table | wc -w)" -eq 2002 ]

# However many groups there are, and whichever rule makes them, the whole history stays quick.
for groups in 200 2000; do
  for large in 0.001 0.02 100; do
    run_within 50 --groups $groups --large $large --out chart.svg
    [ "$(grep '^2025-12 ' table | wc -w)" -ge $((groups + 2)) ]
  done
done

# Small groups are folded all at once, or one by one where opposite movements keep some of them out,
# or not at all where no two fit together.
run_within 50 --groups 2000 --small 100 --large 100
[ "$(grep '^2025-12 ' table | wc -w)" -eq 3 ]

run_within 50 --groups 200 --small 100 --large 0.2 --out chart.svg
columns=$(grep '^2025-12 ' table | wc -w)
[ "$columns" -gt 3 ]
[ "$columns" -lt 202 ]
check_sums

run_within 50 --groups 2000 --small 100 --large 0.000001
[ "$(grep '^2025-12 ' table | wc -w)" -eq 2002 ]

# Takes a number of own groups and some options, and deals the items out among those groups.
run_own() {
  awk -F, -v count="$1" '{ print NR == 1 ? "group,path" : "Own " NR % count "," $2 }' \
    basket.csv > groups.csv
  shift
  run_within 50 --own-groups groups.csv --out chart.svg "$@"
}

run_own 30 --large 0.02
[ "$(grep '^2025-12 ' table | wc -w)" -gt 32 ]
check_sums

run_own 2000
[ "$(grep '^2025-12 ' table | wc -w)" -eq 2002 ]

# If only one item in each class moves, each gets a column, and at most one more is left beside it.
awk -F, '{
  printf "%s", $1
  for (at = 2; at <= NF; at++) printf ",%s", NR == 1 || at % 8 == 2 ? $at : 100
  print ""
}' prices.csv > still.csv
mv still.csv prices.csv
run_within 50 --groups 2000 --large 100 --out chart.svg
[ "$(grep '^2025-12 ' table | wc -w)" -gt 252 ]
[ "$(grep '^2025-12 ' table | wc -w)" -le 502 ]
check_sums

# An input is refused as the output under any other name too.
ln -s basket.csv symbolic.svg
ln prices.csv hard.svg
before=$(cksum basket.csv prices.csv)
for link in symbolic.svg hard.svg; do
  status=0
  "$PROGRAM" basket.csv prices.csv --out $link 2> message || status=$?
  [ $status = 2 ]
  [ "$(cat message)" = "inflation: --out names one of the inputs" ]
done
[ "$(cksum basket.csv prices.csv)" = "$before" ]
