// Rounds the parts of a total so that they still add up to it.

// Returns the nearest whole number of steps. A half goes away from zero.
pub fn nearest(amount: Int, step: Int) -> Int {
  require step > 0
  claim is_nearest(result, amount, step)

  below = amount.floor_div(step)
  excess = amount.floor_mod(step)
  shortfall = step - excess
  if excess > shortfall or (excess == shortfall and amount > 0) { below + 1 } else { below }
}

pub spec fn is_nearest(steps: Int, amount: Int, step: Int) -> Bool {
  error = 2 * (steps * step - amount)
  if amount > 0 { -step < error <= step } else { -step <= error < step }
}

// Returns each part in whole steps, by the largest remainder method: all are rounded down, and then
// those that lost most are rounded up until the total is met. In a tie, the earlier one goes up.
pub fn apportion(parts: [Int], step: Int) -> List<Int> {
  require step > 0
  claim is_nearest(result.sum(), parts.sum(), step)
  claim result.size == parts.size
  claim every at in 0..parts.size { -step < parts[at] - result[at] * step < step }

  var steps = List<Int>(), remainders = List<Int>()
  for at, part in parts {
    invariant steps.sum() * step + remainders.sum() == parts[..at].sum() and remainders.sum() >= 0

    steps.push(part.floor_div(step))
    remainders.push(part.floor_mod(step))
  }

  total = nearest(parts.sum(), step)
  while steps.sum() < total {
    invariant steps.sum() <= total and steps.sum() * step + remainders.sum() == parts.sum()
    invariant every at in 0..parts.size {
      remainders[at] == parts[at] - steps[at] * step and -step < remainders[at] < step
    }

    largest = remainders.find_max_by(remainder => remainder) else panic("no parts add up to 0")
    steps[largest] += 1
    remainders[largest] -= step
  }

  steps
}

// Rounding never shows a rise as a fall or a fall as a rise, and never blames what didn't move.
pub proof fn signs_are_kept(parts: [Int], step: Int, at: Int) {
  require step > 0 and 0 <= at < parts.size
  claim if parts[at] >= 0 { apportion(parts, step)[at] >= 0 }
  claim if parts[at] <= 0 { apportion(parts, step)[at] <= 0 }
}
