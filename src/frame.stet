// Where the plot is on the page, and where months and amounts are in it. Lengths are in pixels.
import ./breakdown { Breakdown }
import ./layout
import ./points { Nanopoints }

pub const top = 124
pub const label_gap = 22

const usual_width = 880.0
const usual_height = 480
const digit_width = 8

// `low` and `high` are the ends of the scale, in points.
pub data Frame { month_width: F64, left: F64, right: F64, bottom: Int, low: F64, high: F64 }

pub fn Frame.new(breakdown: Breakdown) -> Frame {
  var low = 0.0, high = 0.0
  for row in breakdown.rows {
    for span in layout.stack(row.unrounded) {
      low = min(low, points.to_float(span.low))
      high = max(high, points.to_float(span.high))
    }
  }

  // Prices that never move still need a scale.
  margin = if low == high { 1.0 } else { (high - low) * 0.04 }
  low -= margin
  high += margin

  // The scale's numbers get long in a hyperinflation.
  digits =
    layout.ticks(low, high).map(tick => tick.text.char_count()).max() else panic("0 is a tick")
  left = F64(36 + digits * digit_width)

  months = F64(breakdown.rows.size)
  month_width = (usual_width / months).clamp(2.0, 64.0)
  height = max(usual_height, (breakdown.groups.size + 1) * label_gap)
  Frame { month_width, left, right: left + months * month_width, bottom: top + height, low, high }
}

// The middle of a month's bar.
pub fn Frame.x(self, month: Int) -> F64 { @left + (F64(month) + 0.5) * @month_width }

pub fn Frame.bar_width(self) -> F64 {
  if @month_width < 5.0 { @month_width } else { @month_width * 0.86 }
}

pub fn Frame.y(self, amount: Nanopoints) -> F64 { @y_of_points(points.to_float(amount)) }

pub fn Frame.y_of_points(self, value: F64) -> F64 {
  F64(top) + (@high - value) / (@high - @low) * F64(@bottom - top)
}

pub fn px(length: F64) -> Text { length.to_fixed(2) }
