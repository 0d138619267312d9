#!/bin/sh
# The built program, $PROGRAM, refuses to save the chart over an input that --out names by a link.
set -eu

printf 'code,path,2024\ngas,Gas,1\n' > basket.csv
printf 'month,gas\n2023-12,100\n2024-12,102\n' > prices.csv
ln -s basket.csv symbolic.svg
ln prices.csv hard.svg

before=$(cksum basket.csv prices.csv)
for link in symbolic.svg hard.svg; do
  status=0
  "$PROGRAM" basket.csv prices.csv --out $link 2> message || status=$?
  [ $status = 2 ] && [ "$(cat message)" = "inflation: --out names one of the inputs" ] ||
    { echo "--out $link exited with $status, and said: $(cat message)"; exit 1; }
done
[ "$(cksum basket.csv prices.csv)" = "$before" ] || { echo "an input was changed"; exit 1; }
