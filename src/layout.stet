// The chart's geometry: stacks, the scale and the places for labels.

pub data Span { low: Int, high: Int }

// Stacks rises upward from zero and falls downward, each in the order given.
pub fn stack(amounts: [Int]) -> List<Span> {
  claim result.size == amounts.size
  claim every at, span in result {
    if amounts[at] >= 0 {
      span.low >= 0 and span.high - span.low == amounts[at]
    } else {
      span.high <= 0 and span.low - span.high == amounts[at]
    }
  }

  claim every at, span in result {
    every before in 0..at {
      result[before].high <= span.low or span.high <= result[before].low
    }
  }

  // There are no gaps: each piece starts where those before it on its side of zero end.
  claim every at, span in result {
    if amounts[at] >= 0 {
      span.low == rises(amounts[..at])
    } else {
      span.high == falls(amounts[..at])
    }
  }

  var spans = List<Span>(), top = 0, bottom = 0
  for at, amount in amounts {
    invariant top == rises(amounts[..at]) and bottom == falls(amounts[..at])
    invariant bottom <= 0 <= top and every span in spans { bottom <= span.low and span.high <= top }

    if amount >= 0 {
      spans.push(Span { low: top, high: top + amount })
      top += amount
    } else {
      spans.push(Span { low: bottom + amount, high: bottom })
      bottom += amount
    }
  }

  spans
}

spec fn rises(amounts: [Int]) -> Int { amounts.sum(amount => max(amount, 0)) }
spec fn falls(amounts: [Int]) -> Int { amounts.sum(amount => min(amount, 0)) }

// Moves labels from the heights that they want until they're `gap` apart, keeping their order. Each
// ends up halfway between where pushing them all down would put it and where pushing them up would.
pub fn spread(wanted: [Int], gap: Size, top: Int, bottom: Int) -> List<Int> {
  require top + (wanted.size - 1) * gap <= bottom
  claim result.size == wanted.size
  claim every at in 1..result.size { result[at - 1] + gap <= result[at] }
  claim every y in result { top <= y <= bottom }

  var down = copy wanted, up = copy wanted
  for at in 1..wanted.size {
    invariant every done in 1..at { down[done - 1] + gap <= down[done] }

    down[at] = max(down[at], down[at - 1] + gap)
  }

  for at in reverse 1..wanted.size {
    invariant every done in at..up.size { up[done - 1] + gap <= up[done] }

    up[at - 1] = min(up[at - 1], up[at] - gap)
  }

  List.filled_by(wanted.size, at => {
    halfway = (down[at] + up[at]).floor_div(2)
    halfway.clamp(top + at * gap, bottom - (wanted.size - 1 - at) * gap)
  })
}

pub data Tick { value: F64, text: Text }

const max_intervals = 8.0

// Returns the round numbers from `low` to `high`, in steps of 1, 2 or 5 times a power of ten.
pub fn ticks(low: F64, high: F64) -> List<Tick> {
  require low < high

  least = (high - low) / max_intervals
  exponent = (least / 5.0).log10().ceil().to_int() else panic("the range is finite")
  power = F64(10).powi(exponent)
  step = power * if least <= power { 1.0 } else if least <= 2.0 * power { 2.0 } else { 5.0 }

  var marks = List<Tick>()
  first = (low / step).ceil().to_int() else panic("the range is a few steps from zero")
  last = (high / step).floor().to_int() else panic("the range is a few steps from zero")
  for count in first..=last {
    value = F64(count) * step
    marks.push(Tick { value, text: value.to_fixed(max(0, -exponent)).replace("-", "−") })
  }

  marks
}
