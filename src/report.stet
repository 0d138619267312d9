// The breakdown as plain text: a row for each month, and then what the groups hold.
import printf
import unicode
import unicode/wrapping
import ./breakdown { Breakdown }
import ./points

// Headings are wrapped so that the usual table fits a terminal.
const heading_width = 10.0

pub fn text(breakdown: Breakdown) -> Text {
  headings: List<Text> = ["Month", "Headline"]
  var lines = heading_lines(headings + breakdown.titles.map(title => title.name))
  for row in breakdown.rows {
    var cells: List<Text> = ["{row.month}", points.format(row.printed_headline, breakdown.decimals)]
    for figure in row.printed { cells.push(points.format(figure, breakdown.decimals)) }
    lines.push(cells)
  }

  var alignments = List.filled(headings.size + breakdown.titles.size, unicode.Align.right)
  alignments[0] = :left
  unicode.format_table(lines, alignments) + key(breakdown)
}

// Each heading ends on the last line, just above its figures.
fn heading_lines(headings: [Text]) -> List<List<Text>> {
  wrapped = headings.map(
    heading => wrapping.at_spaces(heading, heading_width, word => F64(unicode.display_width(word)))
  )
  height = wrapped.map(parts => parts.size).max() else 0
  List.filled_by(
    height,
    line => wrapped.map(parts => parts.get(line + parts.size - height) else ""),
  )
}

fn key(breakdown: Breakdown) -> Text {
  var lines = ""
  for title in breakdown.titles {
    if title.contents.is_empty() { continue }
    lines.add(printf.replace_control_chars("{title.name}: {title.contents.join("; ")}") + "\n")
  }

  if lines.is_empty() { "" } else { "\n{lines}" }
}
