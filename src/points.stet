// Percentage points as whole numbers, whose sums are exact however they're grouped.

// Billionths of a percentage point.
pub type Nanopoints = Int

pub const one_point = 1_000_000_000

// A month's movements may come to this many points in all, so that any sum of them fits in an Int.
const max_movement = 9e9

// Rounds the running total and not each value, so that errors can't pile up over many items.
// Returns none if the values are too large to hold.
pub fn from_floats(points: [F64]) -> List<Nanopoints>? {
  if not points.sum(value => value.abs()) <= max_movement { return none }

  var parts = List<Nanopoints>(), total = 0.0, given = 0
  for value in points {
    total += value
    due = try (total * F64(one_point)).round().to_int()
    parts.push(due - given)
    given = due
  }

  parts
}

pub fn to_float(amount: Nanopoints) -> F64 { F64(amount) / F64(one_point) }
