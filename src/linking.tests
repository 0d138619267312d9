import ./helpers { basket_file, month, prices_file, read_files }

fn change_of(basket_text: Str, prices_text: Str, when: Str) -> Change {
  read_files(basket_text, prices_text, [month(when)]).1[0]
}

const two_items = "code,path,2024,2025\na,A,50,25\nb,B,50,75"

// To December, A adds 10% and the level reaches 1.1. From there, A adds a quarter of 10%, and B
// takes off three quarters of 20%. The linked index is 1.1 × 0.875, which is a fall of 3.75%.
test "a change of weights, worked by hand" {
  indexes = "month,a,b\n2023-12,100,100\n2024-06,100,100\n2024-12,120,100\n2025-06,132,80"
  change = change_of(two_items, indexes, "2025-06")
  expect change.for_printing == [12_750_000_000, -16_500_000_000]
  expect change.headline() == -3_750_000_000
}

test "new weights alone move nothing" {
  indexes = "month,a,b\n2023-12,100,100\n2024-06,170,30\n2024-12,170,30\n2025-06,170,30"
  expect change_of(two_items, indexes, "2025-06").for_printing == [0, 0]
}

test "a December needs only its own year's weights" {
  change = change_of(two_items, "month,a,b\n2023-12,100,50\n2024-12,104,49", "2024-12")
  expect change.for_printing == [2_000_000_000, -1_000_000_000]
}

test "an item needs prices only while it's in the basket" {
  swapped = "code,path,2024,2025\ndvd,DVDs,1,\nstream,Streaming,,1"
  indexes = "month,dvd,stream\n2023-12,100,\n2024-06,100,\n2024-12,50,100\n2025-06,,110"
  expect change_of(swapped, indexes, "2025-06").for_printing == [-50_000_000_000, 5_000_000_000]
}

test "missing data is named, and never filled in" {
  indexes = "month,a,b\n2023-12,1,1\n2024-12,1,\n2025-12,1,1\n2026-12,1,1"
  expect change_of(two_items, indexes, "2024-12") fails Problem.no_index("b", _)
  expect change_of(two_items, indexes, "2026-12") fails Problem.no_weights(2026)
  expect change_of("code,path,2024\na,A,0", indexes, "2024-12") fails Problem.no_weights(2024)
}

test "each of the four indexes that a month needs is missed, even with its neighbors there" {
  missing = month(each("2023-12", "2024-06", "2024-12", "2025-06"))
  rows = month("2023-11")
    .through(month("2025-07"))
    .map(when => "{when},1,{if when == missing { "" } else { "1" }}")
  indexes = "month,a,b\n" + rows.join("\n")
  message = ("{change_of(two_items, indexes, "2025-06").headline()}") catch e { "{e}" }
  expect message == "the prices have no index for b in {missing}"
}

test "hyperinflation is worked out, and what can't be held is refused" {
  start = "month,a,b\n2023-12,1,1\n2024-12,1,"
  expect change_of(two_items, start + "2000001", "2024-12").headline()
    == 100_000_000 * points.one_point
  expect change_of(two_items, start + each("1e12", "1e308"), "2024-12") fails Problem.out_of_range(
    _
  )
}

fn first_month_of(first: Str, last: Str) -> YearMonth {
  goods = basket.parse(two_items)
  first_month(goods, prices.parse("month,a,b\n{first},1,1\n{last},1,1", goods.codes))
}

test "the first month needs both weights and the December before them" {
  expect first_month_of(each("2010-01", "2023-12"), "2025-12") == month("2024-12")
  expect first_month_of("2024-01", "2025-12") == month("2025-12")
  expect first_month_of("2023-12", "2024-11") fails Problem.too_short
  expect first_month_of("2025-01", "2026-12") fails Problem.too_short
}

// An item with weights for 2023 to 2025, and indexes from December 2022 to December 2025.
data Sample { weights: [Weight; 3], indexes: [Index; 37] }
type Weight = Int where 1 <= it <= 1000
type Index = Int where 20 <= it <= 500

// The textbook chain-linked index, `at` months after December 2022. It knows nothing of
// contributions.
fn linked_index(samples: [Sample], at: Int) -> F64 {
  if at == 0 { return 1.0 }
  year = (at - 1) / 12
  weighted = samples.sum(s => F64(s.weights[year] * s.indexes[at]) / F64(s.indexes[year * 12]))
  linked_index(samples, year * 12) * weighted / F64(samples.sum(s => s.weights[year]))
}

// The changes from December 2023 on.
fn changes_from(samples: [Sample]) -> List<Change> {
  paths = List.filled_by(samples.size, item => "{item}")
  weights = basket_file(paths, [2023, 2024, 2025], (item, at) => "{samples[item].weights[at]}")
  months = month("2022-12").through(month("2025-12"))
  indexes = prices_file(samples.size, months, (item, at) => "{samples[item].indexes[at]}")
  read_files(weights, indexes, months[12..]).1
}

test "the headline is the linked index's twelve-month change" (samples: [Sample; 3]) {
  for at, change in changes_from(samples) {
    expected = 100.0 * (linked_index(samples, at + 12) / linked_index(samples, at) - 1.0)
    expect (points.to_float(change.headline()) - expected).abs() < 1e-9
  }
}

// What one item adds to the linked index in the month after `at`. This knows nothing of legs.
fn monthly_push(samples: [Sample], item: Int, at: Int) -> F64 {
  (sample, year) = (samples[item], at / 12)
  share = F64(sample.weights[year]) / F64(samples.sum(s => s.weights[year]))
  rise = F64(sample.indexes[at + 1] - sample.indexes[at]) / F64(sample.indexes[year * 12])
  linked_index(samples, year * 12) * share * rise
}

// A contribution is the difference of two totals that are each rounded to a billionth.
test "an item contributes what it added to the index, month by month" (samples: [Sample; 3]) {
  for at, change in changes_from(samples) {
    for item, contribution in change.for_printing {
      added = List.filled_by(12, passed => monthly_push(samples, item, at + passed)).sum()
      expected = 100.0 * added / linked_index(samples, at)
      expect (points.to_float(contribution) - expected).abs() < 1.5e-9

      // Groups are chosen by an amount that's within README.md's tiny difference.
      error = change.for_choosing[item] - points.to_attopoints(expected)
      expect error.abs() < points.to_attopoints(5e-11 + 1e-12 * expected.abs())
    }
  }
}

test "no weights can blame an item whose price stands still" (samples: [Sample; 3], choice: u8) {
  item = Int(choice) % 3
  var still = samples
  still[item].indexes = [samples[item].indexes[0]; 37]
  expect changes_from(still).all(change => change.for_printing[item] == 0)
}

test "no weights can move the headline if all prices move alike" (samples: [Sample; 3]) {
  indexes = samples[0].indexes
  for at, change in changes_from(samples.map(sample => Sample { ..sample, indexes })) {
    expected = 100.0 * (F64(indexes[at + 12]) / F64(indexes[at]) - 1.0)
    expect (points.to_float(change.headline()) - expected).abs() < 1e-9
  }
}
