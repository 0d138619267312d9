// The labels beside the last bar. They read as a sum: a line for each group, and the headline
// below.
import markup
import unicode
import ./breakdown { Breakdown }
import ./frame { Frame, label_gap, px, top }
import ./layout
import ./palette { ink, soft_ink }
import ./points { Decimals }

// `target` is the middle of the group's piece of the last bar, and `y` is that of its label.
data Label { name: Text, figure: Text, color: Text, target: F64, y: Int }

// The figures end at `figure_x`, and the longest name at `right`.
pub type Labels {
  labels: List<Label>,
  headline: Text,
  plot: Frame,
  figure_x: F64,
  pub readonly right: F64,
}

const leader_length = 44.0
const swatch_width = 16.0
const spacing = 8.0

pub fn Labels.new(plot: Frame, breakdown: Breakdown) -> Labels {
  labels = place(plot, breakdown)
  headline = signed(breakdown.last_row().printed_headline, breakdown.decimals)

  var figure_width = text_width(headline), name_width = text_width("Headline")
  for label in labels {
    figure_width = max(figure_width, text_width(label.figure))
    name_width = max(name_width, text_width(label.name))
  }

  figure_x = plot.right + leader_length + swatch_width + spacing + figure_width
  Labels { labels, headline, plot, figure_x, right: figure_x + spacing + name_width }
}

// The labels are in the order of their pieces, from top to bottom, so that no two leaders cross.
fn place(plot: Frame, breakdown: Breakdown) -> List<Label> {
  claim result.size == breakdown.last_row().unrounded.size
  claim every group in 0..result.size {
    any label in result { label.is_for(breakdown, group) }
  }

  claim every at in 1..result.size { result[at - 1].y + label_gap <= result[at].y }

  row = breakdown.last_row()
  targets = layout.stack(row.unrounded).map(span => (plot.y(span.low) + plot.y(span.high)) / 2.0)
  order = List.filled_by(targets.size, group => group).sorted_by(group => targets[group])
  wanted = order.map(group => targets[group].round().to_int() else panic("a bar is on the page"))
  heights = layout.spread(wanted, label_gap, top, plot.bottom - label_gap)

  List.filled_by(order.size, at => {
    group = order[at]
    Label {
      name: breakdown.titles[group].name,
      figure: signed(row.printed[group], breakdown.decimals),
      color: breakdown.colors[group],
      target: targets[group],
      y: heights[at],
    }
  })
}

spec fn Label.is_for(self, breakdown: Breakdown, group: Int) -> Bool {
  breakdown.titles.get(group) is some(title)
    and breakdown.rows.last() is some(row)
    and row.printed.get(group) is some(figure)
    and @name == title.name
    and @figure == signed(figure, breakdown.decimals)
}

fn signed(figure: Int, decimals: Decimals) -> Text {
  sign = if figure > 0 { "+" } else if figure < 0 { "−" } else { "" }
  "{sign}{points.format(figure.abs(), decimals)}"
}

// An SVG file can't measure its own text, so this estimate errs on the wide side.
fn text_width(text: Str) -> F64 {
  text.char_list().sum(letter => match letter {
    'A'..='Z' | 'm' | 'w' => 12.0
    ' '..='~' => 7.5
    else => 9.0 * F64(unicode.display_width("{letter}"))
  })
}

pub fn Labels.draw(self) -> Html {
  swatch_x = @plot.right + leader_length
  rule_y = @labels[@labels.size - 1].y + 14
  y = rule_y + 15
  """
    {@labels.map(label => @draw_label(label))}
    <path d="M{px(swatch_x)} {rule_y}H{px(@right)}" stroke="{soft_ink}"/>
    <path d="M{px(swatch_x)} {y}h{swatch_width}" stroke="{ink}" stroke-width="2.5"/>
    <g font-weight="bold">{@draw_words(@headline, "Headline", y)}</g>
    """
}

fn Labels.draw_label(self, label: Label) -> Html {
  start = @plot.right + 2.0
  end = @plot.right + leader_length
  """
    <path d="M{px(start)} {px(label.target)}h5L{px(end - 6.0)} {label.y}h6" fill="none" stroke="{label.color}"/>
    <path d="M{px(end)} {label.y}h{swatch_width}" stroke="{label.color}" stroke-width="12"/>
    {@draw_words(label.figure, label.name, label.y)}

    """
}

fn Labels.draw_words(self, figure: Str, name: Str, y: Int) -> Html {
  """
    <text x="{px(@figure_x)}" y="{y + 5}" text-anchor="end" class="figure">{figure}</text>
    <text x="{px(@figure_x + spacing)}" y="{y + 5}">{name}</text>
    """
}
