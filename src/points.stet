// Percentage points as whole numbers, whose sums are exact however they're grouped.
//
// An item's contribution is worked out in floating point, and then kept in two forms:
// - For printing, in nanopoints. These add up to the month's total without drifting, since each
//   item takes up the rounding of the rows before it. So an item can be a nanopoint off, depending
//   on the order of the rows.
// - For choosing groups, in attopoints. Here a nanopoint could settle a tie or miss a limit, so
//   these are finer, and depend on the item alone. They're never printed.
//
// Neither form is free of error, so contributions are compared with these allowances:
// - `float_error` is for choosing. Amounts that should be equal come out of floating point a little
//   apart, so `least_equal` and `is_nothing` overlook that much.
// - `least_large` is --large, less that error alone.
// - `least_not_small` is --small, less that error and half a nanopoint. Smallness is judged to the
//   nearest nanopoint, as finely as --small can be given, and --large has no such rounding. The
//   arithmetic doesn't need them to differ, but making them alike would change some tables.
// - `rounding_margin` is for printing. It keeps the nanopoints that items are off by from deciding
//   which figure is rounded up.

// Billionths of a percentage point.
pub type Nanopoints = Int

pub const one_point = 1_000_000_000

// A month's movements may come to this many points in all, so that any sum of them fits in an Int.
const max_movement = 9e9

// Rounds the running total and not each value, so that errors can't pile up over many items.
// Returns none if the values are too large to hold.
pub fn from_floats(points: [F64]) -> List<Nanopoints>? {
  if not points.sum(value => value.abs()) <= max_movement { return none }

  var parts = List<Nanopoints>(), total = 0.0, given = 0
  for value in points {
    total += value
    due = try (total * F64(one_point)).round().to_int()
    parts.push(due - given)
    given = due
  }

  parts
}

pub fn to_float(amount: Nanopoints) -> F64 { F64(amount) / F64(one_point) }

// Billionths of a nanopoint.
pub type Attopoints = i128

pub const one_nanopoint = 1_000_000_000

pub fn to_attopoints(value: F64) -> Attopoints {
  require value.abs() <= max_movement

  whole = value.trunc().to_int() else panic("it's within the limit")
  fraction = ((value - value.trunc()) * 1e18).round().to_int() else panic("it's under a point")
  i128(whole) * one_point * one_nanopoint + fraction
}

pub fn from_nanopoints(amount: Nanopoints) -> Attopoints { i128(amount) * one_nanopoint }

// Floating point is off by far less than this plus a trillionth of the amount.
const float_error = one_nanopoint / 20

// The least that counts as equal to `amount`.
pub fn least_equal(amount: Attopoints) -> Attopoints {
  amount - float_error - amount.abs() / 1_000_000_000_000
}

pub fn is_nothing(amount: Attopoints) -> Bool { amount.abs() <= float_error }

// The least movement that counts as large. Exactly `large` does, even if it comes out a bit short.
pub fn least_large(large: Nanopoints) -> Attopoints {
  claim if large > 0 { 0 < result < large * one_nanopoint }

  least_equal(from_nanopoints(large))
}

// The least contribution that keeps a group from being small.
pub fn least_not_small(small: Nanopoints) -> Attopoints {
  claim result < small * one_nanopoint

  least_equal(from_nanopoints(small) - one_nanopoint / 2)
}

// Figures tie for being rounded up if their losses are this close: a nanopoint for each item. With
// many items and decimals, that would make ties of losses that are far apart, so there's a limit.
pub fn rounding_margin(item_count: Size, step: Nanopoints) -> Size { min(item_count, step / 100) }

// Returns the amounts' positions, from the largest to the least, with the earlier first in a tie.
pub fn ranked(amounts: [Attopoints]) -> List<Int> {
  var left = List.filled_by(amounts.size, at => at), order = List<Int>()
  while left.max_by(at => amounts[at]) is some(largest) {
    least = least_equal(amounts[largest])
    next = left.find_where(at => amounts[at] >= least) else panic("the largest is left")
    order.push(left.remove(next))
  }

  order
}

// How many decimal places are printed. Three more are kept, so that float noise stays out of sight.
pub type Decimals = Int where 0 <= it <= 6

// The worth of the last printed digit.
pub fn last_digit(decimals: Decimals) -> Nanopoints {
  claim result * Int(10).power(decimals) == one_point

  Int(10).pow(9 - decimals)
}

// Writes a count of last digits, so that -5 with two decimals is -0.05.
pub fn format(digits: Int, decimals: Decimals) -> Text {
  if decimals == 0 { return "{digits}" }
  sign = if digits < 0 { "-" } else { "" }
  one = Int(10).pow(decimals)
  "{sign}{digits.abs() / one}.{(digits.abs() % one).zero_pad(decimals)}"
}
