// Draws the breakdown as an SVG file.
import markup
import time { YearMonth }
import ./breakdown { Breakdown }
import ./frame { Frame, px, top }
import ./labels { Labels }
import ./layout
import ./palette { ink, soft_ink }
import ./points
import ./row { Row }

// This leaves room for the heading when there are only a few bars.
const min_width = 720.0

pub fn svg(breakdown: Breakdown) -> Text {
  require not breakdown.rows.is_empty()

  plot = Frame(breakdown)
  labels = Labels(plot, breakdown)
  width = max(min_width, labels.right + 24.0).ceil()
  height = plot.bottom + 48
  picture: Html = """
    <svg xmlns="http://www.w3.org/2000/svg" width="{width}" height="{height}" viewBox="0 0 {width} {height}"
      role="img" font-family="Helvetica, Arial, sans-serif" font-size="13" fill="{ink}">
    <title>What drove inflation</title>
    <rect width="100%" height="100%" fill="#fff"/>
    {heading(breakdown)}
    {scale(plot)}
    {calendar(plot, breakdown.rows)}
    {bars(plot, breakdown)}
    <path d="M{plot.left} {px(plot.y(0))}H{px(plot.right)}" stroke="{ink}"/>
    {labels.draw()}
    {headline(plot, breakdown.rows)}
    </svg>
    """
  picture.xml() + "\n"
}

fn heading(breakdown: Breakdown) -> Html {
  """
    <text x="24" y="42" font-size="24" font-weight="bold">What drove inflation</text>
    <text x="24" y="68" font-size="15">{summary(breakdown)}</text>
    <path d="M24 96h22" stroke="{ink}" stroke-width="2.5"/>
    <text x="52" y="100" fill="{soft_ink}">Twelve-month change, %</text>
    <path d="M226 102v-7h6v7zm8 0v-13h6v13z" fill="{soft_ink}"/>
    <text x="247" y="100" fill="{soft_ink}">Contributions, percentage points</text>
    <path d="M470 88v15" stroke="{soft_ink}" stroke-dasharray="3 3"/>
    <text x="478" y="100" fill="{soft_ink}">New weights</text>
    """
}

fn summary(breakdown: Breakdown) -> Text {
  row = breakdown.last_row()
  size = points.format(row.printed_headline.abs(), breakdown.decimals)
  movement = match row.printed_headline.sign() {
    1 => "rose {size}%"
    -1 => "fell {size}%"
    else => "were flat"
  }

  "Prices {movement} in the year to {month_name(row.month)} {row.month.year}."
}

fn month_name(month: YearMonth) -> Text { time.month_names[month.month - 1] }

fn scale(plot: Frame) -> List<Html> {
  var marks = List<Html>()
  for tick in layout.ticks(plot.low, plot.high) {
    y = plot.y_of_points(tick.value)
    marks.push("""
      <path d="M{plot.left} {px(y)}H{px(plot.right)}" stroke="#e6e8ec"/>
      <text x="{plot.left - 8.0}" y="{px(y + 4.5)}" text-anchor="end" fill="{soft_ink}">{tick.text}</text>
      """)
  }

  marks
}

// Marks each change of weights, and names the years. If there's room, it names the months too.
fn calendar(plot: Frame, rows: [Row]) -> List<Html> {
  names_months = plot.month_width >= 30.0
  year_step = if plot.month_width >= 4.0 { 1 } else { 5 }
  year_y = plot.bottom + if names_months { 36 } else { 20 }

  var marks = List<Html>()
  for at, row in rows {
    edge = plot.x(at) - plot.month_width / 2.0
    is_january = row.month.month == 1
    if is_january {
      marks.push("""
        <path d="M{px(edge)} {top}V{year_y}" stroke="#aab0b9" stroke-dasharray="3 3"/>
        """)
    }

    if names_months {
      name = month_name(row.month)
      marks.push("""
        <text x="{px(plot.x(at))}" y="{plot.bottom + 18}" text-anchor="middle" fill="{soft_ink}">{name.first_bytes(3)}</text>
        """)
    }

    // The first year may be too short to hold its name.
    has_room = F64(13 - row.month.month) * plot.month_width >= 40.0
    if (is_january or (at == 0 and has_room)) and row.month.year % year_step == 0 {
      marks.push("""
        <text x="{px(edge + 5.0)}" y="{year_y}">{row.month.year}</text>
        """)
    }
  }

  marks
}

fn bars(plot: Frame, breakdown: Breakdown) -> List<Html> {
  stacks = breakdown.rows.map(row => layout.stack(row.unrounded))
  var bands = List<Html>()
  for group, title in breakdown.titles {
    pieces = List.filled_by(stacks.size, month => bar_piece(plot, month, stacks[month][group]))
    bands.push("""
      <g fill="{breakdown.colors[group]}"><title>{title.name}</title>
      {pieces}</g>
      """)
  }

  bands
}

fn bar_piece(plot: Frame, month: Int, span: layout.Span) -> Html {
  x = plot.x(month) - plot.bar_width() / 2.0
  y = plot.y(span.high)
  height = plot.y(span.low) - y
  """
    <rect x="{px(x)}" y="{px(y)}" width="{px(plot.bar_width())}" height="{px(height)}"/>

    """
}

// A white edge keeps the line clear of the bars behind it.
fn headline(plot: Frame, rows: [Row]) -> Html {
  corners = List.filled_by(rows.size, at => (px(plot.x(at)), px(plot.y(rows[at].unrounded.sum()))))
  line = corners.map(((x, y)) => "{x},{y}").join(" ")
  (last_x, last_y) = corners[corners.size - 1]
  """
    <g fill="none" stroke-linejoin="round" stroke-linecap="round">
    <polyline points="{line}" stroke="#fff" stroke-width="5" stroke-opacity="0.8"/>
    <polyline points="{line}" stroke="{ink}" stroke-width="2.5"/>
    </g>
    <circle cx="{last_x}" cy="{last_y}" r="4" stroke="#fff" stroke-width="1.5"/>
    """
}
