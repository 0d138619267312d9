import csv
import time { YearMonth }
import ./basket { Basket }
import ./breakdown { Breakdown }
import ./chosen_breakdown { Settings }
import ./grouping { Evidence }
import ./linking { Change }
import ./points

pub const tenth = points.one_point / 10

pub fn month(text: Str) -> YearMonth {
  YearMonth.parse(text) else panic("a test names a real month")
}

// A basket with an item for each path.
pub fn basket_of(paths: [Text]) -> Basket {
  var text = "code,path,2024\n"
  for item, path in paths { csv.add_exact_row(edit text, ["{item}", path, "1"], ',') }
  basket.parse(text)
}

// Each month's change, from each item's contribution in tenths of a point.
pub fn changes_of(tenths: [List<Int>], first: Str = "2025-01") -> List<Change> {
  List.filled_by(tenths.size, at => Change {
    month: month(first).plus_months(at) else panic("a test has few months"),
    for_printing: tenths[at].map(amount => amount * tenth),
    for_choosing: tenths[at].map(amount => points.from_nanopoints(amount * tenth)),
  })
}

// A breakdown with one decimal, and a group for each item that moves.
pub fn breakdown_of(paths: [Text], tenths: [List<Int>]) -> Breakdown {
  (tree, changes) = (basket_of(paths), changes_of(tenths))
  evidence = Evidence { basket: tree, changes, large: tenth }
  chosen_breakdown.explain(evidence, Settings { groups: paths.size, decimals: 1 })
}
