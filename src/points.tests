test "errors don't pile up, and nothing stays nothing" {
  third = 1.0 / 3.0
  expect from_floats([third, 0.0, third, third]) == [333_333_333, 0, 333_333_334, 333_333_333]
}

test "movements that can't be added up are refused, even if they cancel" {
  expect from_floats([5e9, -5e9, 5e9]) is none
  expect from_floats([F64.infinity() * 0.0]) is none
}
