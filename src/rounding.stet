// Rounds the parts of a total so that they still add up to it.

// Returns the nearest whole number of steps. A half goes away from zero.
pub fn nearest(amount: Int, step: Int) -> Int {
  require step > 0
  claim is_nearest(result, amount, step)

  below = amount.floor_div(step)
  excess = amount.floor_mod(step)
  shortfall = step - excess
  if excess > shortfall or (excess == shortfall and amount > 0) { below + 1 } else { below }
}

pub spec fn is_nearest(steps: Int, amount: Int, step: Int) -> Bool {
  error = 2 * (steps * step - amount)
  if amount > 0 { -step < error <= step } else { -step <= error < step }
}

// Returns each part in whole steps, so that they add up to their own total, rounded.
pub fn apportion(parts: [Int], step: Int, margin: Size = 0) -> List<Int> {
  require step > 0
  claim is_nearest(result.sum(), parts.sum(), step)
  claim result.sum() == nearest(parts.sum(), step)
  claim result.size == parts.size
  claim every at in 0..parts.size { -step < parts[at] - result[at] * step < step }

  apportion_to(nearest(parts.sum(), step), parts, step, margin)
}

// Returns each part in whole steps, by the largest remainder method: all are rounded down, and then
// those that lost most are rounded up until `total` is met. In a tie, the earlier one goes up.
// Losses tie if they differ by no more than `margin`.
pub fn apportion_to(total: Int, parts: [Int], step: Int, margin: Size = 0) -> List<Int> {
  require step > 0
  proved require -step < parts.sum() - total * step < step
  claim result.sum() == total
  claim result.size == parts.size
  claim every at in 0..parts.size { -step < parts[at] - result[at] * step < step }

  var steps = List<Int>(), remainders = List<Int>()
  for at, part in parts {
    invariant steps.sum() * step + remainders.sum() == parts[..at].sum() and remainders.sum() >= 0

    steps.push(part.floor_div(step))
    remainders.push(part.floor_mod(step))
  }

  while steps.sum() < total {
    invariant steps.sum() <= total and steps.sum() * step + remainders.sum() == parts.sum()
    invariant every at in 0..parts.size {
      remainders[at] == parts[at] - steps[at] * step and -step < remainders[at] < step
    }

    next = first_in_line(remainders, margin)
    steps[next] += 1
    remainders[next] -= step
  }

  steps
}

// Returns the first of those that tie for the largest loss.
fn first_in_line(losses: [Int], margin: Size) -> Int {
  require losses.sum() > 0
  claim 0 <= result < losses.size and losses[result] > 0
  claim every loss in losses { loss - margin <= losses[result] }

  most = losses.max() else panic("something was lost")
  losses.find_where(loss => loss > 0 and loss >= most - margin) else panic("something was lost")
}

// Rounding never shows a rise as a fall or a fall as a rise, and never blames what didn't move.
pub proof fn signs_are_kept(parts: [Int], step: Int, margin: Size, at: Int) {
  require step > 0 and 0 <= at < parts.size
  claim if parts[at] >= 0 { apportion(parts, step, margin)[at] >= 0 }
  claim if parts[at] <= 0 { apportion(parts, step, margin)[at] <= 0 }
}
