# Sourced by the scripts that need more than a national index holds: 2,000 items over 50 years.
# It writes basket.csv, prices.csv and still.csv. No check changes them, so checks may come in any
# order.

items=2000
class_size=8
classes=$((items / class_size))
months_shown=589  # 1976-12 to 2025-12

awk -v items=$items -v class_size=$class_size 'BEGIN {
  srand(1)
  printf "code,path"
  for (year = 1976; year <= 2025; year++) printf ",%d", year
  for (item = 0; item < items; item++) {
    printf "\ni%d,Division %d > Group %d > Class %d > Item %d",
      item, item / 200, item / 40, item / class_size, item
    for (year = 1976; year <= 2025; year++) printf ",%.2f", 1 + 9 * rand()
  }
}' > basket.csv

awk -v items=$items 'BEGIN {
  srand(2)
  printf "month"
  for (item = 0; item < items; item++) printf ",i%d", item
  for (month = 11; month < 612; month++) {
    printf "\n%d-%02d", 1975 + month / 12, month % 12 + 1
    for (item = 0; item < items; item++) {
      level[item] += 0.002 + 0.004 * sin(month / (5 + int(item / 200))) + 0.02 * (rand() - 0.5)
      printf ",%.2f", 100 * exp(level[item])
    }
  }
}' > prices.csv

# The same prices, except that only the first item in each class moves.
awk -F, -v class_size=$class_size '{
  printf "%s", $1
  for (at = 2; at <= NF; at++) printf ",%s", NR == 1 || (at - 2) % class_size == 0 ? $at : 100
  print ""
}' prices.csv > still.csv

# Prints a groups file that deals the items out among this many own groups.
own_groups() {
  awk -F, -v count="$1" '{ print NR == 1 ? "group,path" : "Own " NR % count "," $2 }' basket.csv
}
