// Links the years at December, and splits each twelve-month change among the items.
//
// The twelve months have two legs: up to December under last year's weights, and on from December
// under this year's. The second leg starts from the level that the first one reached, so it's
// scaled by the first leg's growth. That makes the contributions add up to the linked index's
// change. This is Ribe's method.
import time { YearMonth }
import ./basket { Basket, Item }
import ./points { Attopoints, Nanopoints }
import ./prices { Prices }

// The twelve months that end in `month`. Both lists have each item's contribution, and the top of
// points.stet says why there are two. To add up some items, code calls a list's `sum_` function,
// and a claim its `spec_` function.
pub data Change { month: YearMonth, for_printing: List<Nanopoints>, for_choosing: List<Attopoints> }

pub fn Change.headline(self) -> Nanopoints { @for_printing.sum() }

pub fn Change.sum_for_printing(self, items: [Item]) -> Nanopoints {
  claim result == @spec_for_printing(items)

  var total = 0
  for item in items { total += @for_printing[item] }
  total
}

pub spec fn Change.spec_for_printing(self, items: [Item]) -> Int {
  items.sum(item => @for_printing.get(item) else 0)
}

pub fn Change.sum_for_choosing(self, items: [Item]) -> Attopoints {
  claim result == @spec_for_choosing(items)

  var total: Attopoints = 0
  for item in items { total += @for_choosing[item] }
  total
}

pub spec fn Change.spec_for_choosing(self, items: [Item]) -> Int {
  items.sum(item => @for_choosing.get(item) else 0)
}

pub type Problem =
  | too_short
  | no_whole_year
  | no_weights(year: Int)
  | no_index(code: Text, month: YearMonth)
  | out_of_range(month: YearMonth)

pub Problem is Shown {
  fn text(self) -> LogLine {
    match self {
      :too_short => "the prices must cover a weighted year, from one December to the next"
      :no_whole_year => "the prices must cover a weighted year from January to December"
      :no_weights(year) => "the basket has no weights for {year}"
      :no_index(code, month) => "the prices have no index for {code} in {month}"
      :out_of_range(month) => "the numbers for {month} are too large or too small to work with"
    }
  }
}

// The first month with a whole twelve months of linked index behind it, which is always a December.
pub fn first_month(basket: Basket, prices: Prices) -> YearMonth {
  problem = if prices.restarts { Problem.no_whole_year } else { Problem.too_short }
  linkable = basket.weights.keys().filter(year => prices.starts_in_time_for(year))
  first = YearMonth { year: linkable.min() else fail problem, month: 12 }
  if first > prices.last { fail problem }
  first
}

pub fn twelve_month_change(basket: Basket, prices: Prices, month: YearMonth) -> Change {
  year_ago = month.plus_months(-12) else fail Problem.too_short
  december = YearMonth { year: year_ago.year, month: 12 }
  first = leg(basket, prices, year_ago, december)
  second = leg(basket, prices, december, month)

  contributions = List.filled_by(basket.codes.size, item => {
    100.0 * (first.by_item[item] + first.growth * second.by_item[item])
  })

  Change.of(month, contributions) else fail Problem.out_of_range(month)
}

// Takes each item's contribution in points. Returns none if they're too large to hold.
pub fn Change.of(month: YearMonth, contributions: [F64]) -> Change? {
  for_printing = try points.from_floats(contributions)
  for_choosing = contributions.map(value => points.to_attopoints(value))
  Change { month, for_printing, for_choosing }
}

// A stretch under one year's weights. Its items' parts add up to `growth - 1`.
data Leg { growth: F64, by_item: List<F64> }

fn leg(basket: Basket, prices: Prices, start: YearMonth, end: YearMonth) -> Leg {
  // A December's first leg is empty, and so needs no data from the year before.
  if start == end {
    return Leg { growth: 1.0, by_item: List.filled(basket.codes.size, 0.0) }
  }

  before = costs(basket, prices, end.year, start)
  after = costs(basket, prices, end.year, end)
  total = before.sum()
  Leg {
    growth: after.sum() / total,
    by_item: List.filled_by(before.size, item => (after[item] - before[item]) / total),
  }
}

// What each item of a year's basket costs at a month's prices. In the December before that year, an
// item costs its weight.
fn costs(basket: Basket, prices: Prices, year: Int, month: YearMonth) -> List<F64> {
  weights = basket.weights.get(year) else fail Problem.no_weights(year)
  base = YearMonth { year: year - 1, month: 12 }
  var by_item = List.filled(weights.size, 0.0)
  for item, weight in weights {
    if weight == 0.0 { continue }
    base_index =
      prices.index_in(year, item, base) else fail Problem.no_index(basket.codes[item], base)
    index = prices.index_in(year, item, month) else fail Problem.no_index(basket.codes[item], month)
    by_item[item] = weight * (index / base_index)
  }

  if not F64.smallest_normal() <= by_item.sum() <= F64.max_value() {
    fail Problem.out_of_range(month)
  }

  by_item
}
