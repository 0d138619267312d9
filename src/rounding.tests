test "a half goes away from zero" {
  expect [14, 15, 25, -14, -15, -25, 0].map(amount => nearest(amount, 10))
    == [1, 2, 3, -1, -2, -3, 0]
}

test "parts add up where rounding each alone would not" {
  expect apportion([13, 14, 13], 10) == [1, 2, 1]
  expect apportion([17, 16, 17], 10) == [2, 1, 2]
  expect apportion([-13, -14, -13], 10) == [-1, -2, -1]
}

test "ties, zeros and nothing at all" {
  expect apportion([0, 5, 5], 10) == [0, 1, 0]
  expect apportion([4, 0, -4], 10) == [0, 0, 0]
  expect apportion([], 10).is_empty()
}

test "each part is its own nearest whenever those add up" (small: List<i8>) {
  parts = small.map(part => Int(part))
  alone = parts.map(part => nearest(part, 7))
  if alone.sum() == nearest(parts.sum(), 7) { expect apportion(parts, 7) == alone }
}

test "losses tie if they're within the margin, which never blames what didn't move" {
  expect apportion([33, 34, 33], 100, margin: 1) == [1, 0, 0]
  expect apportion([32, 34, 34], 100, margin: 1) == [0, 1, 0]
  expect apportion([0, 5, 5], 10, margin: 9) == [0, 1, 0]
}

test "parts can meet a total that was rounded the far way" {
  expect apportion_to(3, [10, 12, 10], 10) == [1, 1, 1]
  expect apportion_to(4, [10, 12, 10], 10) == [1, 2, 1]
  expect apportion_to(1, [29, 0, -11], 10) == [3, 0, -2]
}
