test "rises and falls stack away from zero, with no gaps" {
  spans = stack([3, -2, 0, 4, -1]).map(span => (span.low, span.high))
  expect spans == [(0, 3), (-2, 0), (3, 3), (3, 7), (-3, -2)]
}

test "labels move only when they're crowded" {
  expect spread([10, 50, 90], 20, 0, 100) == [10, 50, 90]
  expect spread([50, 50, 50, 150], 20, 0, 200) == [30, 50, 70, 150]
  expect spread([0, 0, 100, 100], 20, 0, 100) == [0, 20, 80, 100]
  expect spread([], 20, 0, 100).is_empty()
}

fn tick_texts(low: F64, high: F64) -> Text { ticks(low, high).map(tick => tick.text).join(" ") }

test "ticks are round numbers at any scale" {
  expect tick_texts(-2.3, 10.4) == "−2 0 2 4 6 8 10"
  expect tick_texts(-0.1, 7.0) == "0 1 2 3 4 5 6 7"
  expect tick_texts(-0.06, 0.21) == "−0.05 0.00 0.05 0.10 0.15 0.20"
  expect tick_texts(0.0, 2100.0) == "0 500 1000 1500 2000"
}
