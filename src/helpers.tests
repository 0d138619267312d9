import csv
import time { YearMonth }
import ./basket { Basket, Item }
import ./breakdown { Breakdown }
import ./chosen_breakdown { Settings }
import ./grouping { Evidence }
import ./linking { Change }
import ./points
import ./prices

pub const tenth = points.one_point / 10

pub fn month(text: Str) -> YearMonth {
  YearMonth.parse(text) else panic("a test names a real month")
}

// Each item's code is its position. `weight` takes an item, and a position in `years`.
pub fn basket_file(paths: [Text], years: [Int], weight: fn(Item, Int) -> Text) -> Text {
  var file = "code,path,{years.map(year => "{year}").join(",")}\n"
  for item, path in paths {
    cells: List<Text> = ["{item}", path]
    csv.add_exact_row(edit file, cells + List.filled_by(years.size, at => weight(item, at)), ',')
  }

  file
}

// The codes are `basket_file`'s. `index` takes an item, and a position in `months`.
pub fn prices_file(item_count: Int, months: [YearMonth], index: fn(Item, Int) -> Text) -> Text {
  var file = "month,{List.filled_by(item_count, item => "{item}").join(",")}\n"
  for at, when in months {
    file.add("{when},{List.filled_by(item_count, item => index(item, at)).join(",")}\n")
  }

  file
}

// Reads the two files as the program does, and works out the changes in `months`.
pub fn read_files(
  basket_text: Str,
  prices_text: Str,
  months: [YearMonth],
  restarts: Bool = false,
) -> (Basket, List<Change>) {
  tree = basket.parse(basket_text)
  indexes = prices.parse(prices_text, tree.codes, restarts)
  changes = months.map(when => linking.twelve_month_change(tree, indexes, when))
  (tree, changes)
}

// A basket with an item for each path.
pub fn basket_of(paths: [Text]) -> Basket {
  basket.parse(basket_file(paths, [2024], (_, _) => "1"))
}

// Each month's change, from each item's contribution in tenths of a point.
pub fn changes_of(tenths: [List<Int>], first: Str = "2025-01") -> List<Change> {
  List.filled_by(tenths.size, at => Change {
    month: month(first).plus_months(at) else panic("a test has few months"),
    for_printing: tenths[at].map(amount => amount * tenth),
    for_choosing: tenths[at].map(amount => points.from_nanopoints(amount * tenth)),
  })
}

// A breakdown with one decimal, and a group for each item that moves.
pub fn breakdown_of(paths: [Text], tenths: [List<Int>]) -> Breakdown {
  (tree, changes) = (basket_of(paths), changes_of(tenths))
  evidence = Evidence { basket: tree, changes, large: tenth }
  chosen_breakdown.explain(evidence, Settings { groups: paths.size, decimals: 1 })
}
