test "errors don't pile up, and nothing stays nothing" {
  third = 1.0 / 3.0
  expect from_floats([third, 0.0, third, third]) == [333_333_333, 0, 333_333_334, 333_333_333]
}

test "movements that can't be added up are refused, even if they cancel" {
  expect from_floats([5e9, -5e9, 5e9]) is none
  expect from_floats([F64.infinity() * 0.0]) is none
}

expect format(-5, 2) == "-0.05" and format(0, 1) == "0.0" and format(1230, 2) == "12.30"
expect format(-7, 0) == "-7"

test "printing keeps every digit" (digits: i32, decimals: Decimals) {
  text = format(digits, decimals)
  expect text.replace(".", "").to_int() == Int(digits)
  expect (text.cut('.').1?.size else 0) == decimals
}

test "amounts are ranked from the largest, and only a tiny difference is a tie" {
  (point, huge) = (to_attopoints(1.0), to_attopoints(-1e6))
  expect ranked([point, 0, point + one_nanopoint / 10, 2 * point]) == [3, 2, 0, 1]
  expect ranked([point, 0, point + one_nanopoint / 20, 2 * point]) == [3, 0, 2, 1]
  expect ranked([huge, huge + 999 * one_nanopoint]) == [0, 1]
  expect ranked([huge, huge + 1001 * one_nanopoint]) == [1, 0]
}
