import ./chart_reader { Chart, Piece, Point, read_chart }
import ./chosen_breakdown { Settings }
import ./grouping { Evidence }
import ./helpers { basket_of, breakdown_of, changes_of, tenth }
import ./own_breakdown
import ./own_groups
import ./report
import ./table_reader { Table, number, read_table }

fn is_near(a: F64, b: F64) -> Bool { (a - b).abs() < 0.05 }

fn pieces_in(picture: Chart) -> List<Piece> { picture.bands().flat_map(band => band.pieces) }

test "bars stack from zero to one scale, and the line is at their sum" {
  picture = read_chart(svg(breakdown_of(["A", "B", "C"], [[10, -20, 30]])))
  [a, b, c] = pieces_in(picture) else panic("there are three pieces")
  (zero, point) = (a.bottom, a.height())
  expect point > 50.0 and is_near(b.height(), 2.0 * point) and is_near(c.height(), 3.0 * point)
  expect is_near(b.top, zero) and is_near(c.bottom, a.top)
  expect is_near(picture.dots()[0].y, zero - 2.0 * point)
}

test "every bar is inside the plot" (months: [[i16; 3]; 2]) {
  figures = breakdown_of(["A", "B", "C"], months.map(month => month.map(amount => Int(amount))))
  for piece in pieces_in(read_chart(svg(figures))) {
    expect F64(top) <= piece.top <= piece.bottom <= F64(Frame(figures).bottom)
  }
}

test "the scale has room for the nine digits of a hyperinflation" {
  figures = breakdown_of(["A"], [[2_500_000_000]])
  expect svg(figures).contains(">250000000</text>") and Frame(figures).left > 9.0 * 8.0 + 8.0
}

test "the heading gives the last month's headline" {
  expect summary(breakdown_of(["A"], [[-3], [21]]))
    == "Prices rose 2.1% in the year to February 2025."
  expect summary(breakdown_of(["A"], [[-3]])) == "Prices fell 0.3% in the year to January 2025."
  expect svg(breakdown_of(["A"], [[0]])).contains("Prices were flat")
}

test "a name can't break the file" {
  picture = svg(breakdown_of(["<b & \u{1}c"], [[1]]))
  expect picture.contains("&lt;b &amp; ")
    and not picture.contains("<b")
    and not picture.contains("\u{1}")
}

// Where a reader who goes by the scale's numbers looks for an amount.
data Scale { zero: F64, per_point: F64 }

fn Scale.y(self, amount: F64) -> F64 { @zero - amount * @per_point }

// Also expects that each number stands at its own rule, and that the scale is even and runs upward.
fn read_scale(picture: Chart) -> Scale {
  (marks, rules) = (picture.scale_numbers(), picture.rules())
  expect marks.size >= 3 and rules.size == marks.size + 1

  last = marks.size - 1
  per_point = (rules[0] - rules[last]) / (number(marks[last].text) - number(marks[0].text))
  ruler = Scale { zero: rules[marks.size], per_point }
  expect per_point > 0.0

  first_bar = picture.bands()[0].pieces[0]
  for at, mark in marks {
    expect is_near(rules[at], ruler.y(number(mark.text))) and is_near(mark.at.y, rules[at])
    expect 7.5 * F64(mark.text.char_count()) < mark.at.x < first_bar.left
  }

  ruler
}

fn is_at(point: Point, x: F64, y: F64) -> Bool { is_near(point.x, x) and is_near(point.y, y) }

fn expect_bars(picture: Chart, printed: Table) {
  (bands, ruler, page) = (picture.bands(), read_scale(picture), picture.size())
  expect bands.map(band => band.name) == printed.names
  expect bands.all(band => band.pieces.size == printed.rows.size)

  for at, row in printed.rows {
    bar = bands[0].pieces[at]
    expect 0.0 < bar.left and bar.left + 1.0 < bar.right < page.x
    expect at == 0 or bands[0].pieces[at - 1].right < bar.left + 0.05

    var rises = 0.0, falls = 0.0
    for group, band in bands {
      amount = number(row.figures[group])
      edit reached = if amount >= 0.0 { rises } else { falls }
      (start, end) = (ruler.y(reached), ruler.y(reached + amount))
      reached += amount

      piece = band.pieces[at]
      expect piece.left == bar.left and piece.right == bar.right
      expect is_near(piece.top, min(start, end)) and is_near(piece.bottom, max(start, end))
      expect 0.0 < piece.top and piece.bottom < page.y
    }
  }
}

fn expect_headline(picture: Chart, printed: Table) {
  (strokes, ruler) = (picture.headline_strokes(), read_scale(picture))
  [edge, line] = strokes else panic("the line has an edge")
  expect edge == line and line.size == printed.rows.size
  expect picture.dots() == [line[line.size - 1]]
  for at, bar in picture.bands()[0].pieces {
    expect is_at(line[at], bar.middle().x, ruler.y(number(printed.rows[at].headline)))
  }
}

// Each group has one label, with its last figure and its band's color, that leads to its last
// piece.
fn expect_labels(picture: Chart, printed: Table) {
  (bands, shown, last) = (picture.bands(), picture.labels(), printed.rows.size - 1)
  expect shown.size == bands.size + 1
  expect Set.of(shown.map(label => label.swatch.color)).size == shown.size

  for group, band in bands {
    [label] = shown.filter(label => label.name.text == band.name) else panic("it has one label")
    expect as_in_table(label.figure.text) == printed.rows[last].figures[group]
    expect label.swatch.color == band.color and label.leader.color == band.color

    piece = band.pieces[last]
    expect is_near(label.leader.start.y, piece.middle().y)
      and label.leader.end == label.swatch.start
    expect piece.right < label.leader.start.x < piece.right + 10.0 < label.leader.end.x
  }

  total = shown[bands.size]
  expect total.name.text == "Headline" and total.swatch.color == picture.headline_color()
  expect as_in_table(total.figure.text) == printed.rows[last].headline
}

// Writes a label's figure as the table would.
fn as_in_table(figure: Str) -> Text { figure.trim_prefix("+").replace("−", "-") }

// Letters are 13 pixels tall, and about 7 wide.
fn expect_legible_labels(picture: Chart) {
  (shown, page) = (picture.labels(), picture.size())
  for at, label in shown {
    (swatch, figure, name) = (label.swatch.end, label.figure, label.name)
    expect figure.at.y == name.at.y and (name.at.y - swatch.y).abs() < 1.0
    expect swatch.x + 7.0 * F64(figure.text.char_count()) < figure.at.x < name.at.x
    expect name.at.x + 7.0 * F64(name.text.char_count()) < page.x and name.at.y + 13.0 < page.y
    expect at == 0 or shown[at - 1].name.at.y + 13.0 < name.at.y
  }

  leaders = shown[..shown.size - 1].map(label => label.leader.start.y)
  for at in 1..leaders.size { expect leaders[at - 1] <= leaders[at] }
}

// New weights apply from January, so their mark is between its bar and December's.
fn expect_new_weights(picture: Chart, printed: Table) {
  (marks, pieces) = (picture.new_weights(), picture.bands()[0].pieces)
  januaries = List.filled_by(pieces.size, at => at).filter(at => printed.rows[at].month.month == 1)
  expect marks.size == januaries.size
  for year, at in januaries {
    end_of_december = if at == 0 { pieces[0].left - 10.0 } else { pieces[at - 1].right }
    expect end_of_december - 0.05 < marks[year] < pieces[at].left + 0.05
  }
}

const short_months = "Jan Feb Mar Apr May Jun Jul Aug Sep Oct Nov Dec"

fn expect_months(picture: Chart, printed: Table) {
  (months, bands) = (picture.months(), picture.bands())
  expect months.size == if printed.rows.size < 30 { printed.rows.size } else { 0 }
  for at, month in months {
    expect short_months.words().get(printed.rows[at].month.month - 1) == month.text
    expect is_near(month.at.x, bands[0].pieces[at].middle().x)
    expect bands.all(band => band.pieces[at].bottom < month.at.y)
    expect picture.years().all(year => month.at.y + 13.0 < year.at.y)
  }
}

// A year's name starts at its first bar, and is 30 pixels wide.
fn expect_years(picture: Chart, printed: Table) {
  (years, bands) = (picture.years(), picture.bands())
  expect not years.is_empty()
  for at, year in years {
    first = printed.rows.find_where(row => "{row.month.year}" == year.text) else panic("it's shown")
    expect 0.0 < year.at.x - bands[0].pieces[first].left < 10.0
    expect bands.all(band => band.pieces[first].bottom < year.at.y < picture.size().y)
    expect at == 0 or years[at - 1].at.x + 30.0 < year.at.x
  }
}

// The table must have enough decimals that its rounding can't be seen in the chart.
fn expect_agreement(figures: Breakdown) {
  (picture, printed) = (read_chart(svg(figures)), read_table(report.text(figures)))
  expect_bars(picture, printed)
  expect_headline(picture, printed)
  expect_labels(picture, printed)
  expect_legible_labels(picture)
  expect_new_weights(picture, printed)
  expect_months(picture, printed)
  expect_years(picture, printed)
}

const goods: List<Text> = ["Food > Bread", "Food > Milk", "Food > Tea", "Rent", "Toys & games"]

fn figures_of(
  tenths: [List<Int>],
  groups: Int = 5,
  decimals: points.Decimals = 1,
  first: Str = "2025-01",
) -> Breakdown {
  (tree, changes) = (basket_of(goods), changes_of(tenths, first))
  evidence = Evidence { basket: tree, changes, large: 100 * tenth }
  chosen_breakdown.explain(evidence, Settings { groups, decimals })
}

type Months = List<[i16; 5]> where 1 <= it.size <= 6
type Wanted = Int where 1 <= it <= 5

test "the chart shows what the table says" (months: Months, groups: Wanted) {
  expect_agreement(figures_of(months.map(month => month.map(amount => Int(amount))), groups))
}

test "the chart of a team's own groups shows what the table says" (months: Months) {
  tree = basket_of(goods)
  own = own_groups.parse("group,path,color\nTea,Food > Tea,\nCore,,#2f6497", tree)
  changes = changes_of(months.map(month => month.map(amount => Int(amount))))
  evidence = Evidence { basket: tree, changes, large: tenth }
  expect_agreement(own_breakdown.explain(evidence, own, decimals: 1))
}

// Each item swings above and below zero at its own pace.
fn swings(months: Int) -> List<List<Int>> {
  List.filled_by(months, month => List.filled_by(5, item => (month + 3) * (item + 2) % 23 - 9))
}

// These are on both sides of each length at which the layout changes.
test "a long chart shows what the table says" {
  expect_agreement(figures_of(swings(each(13, 14, 29, 30, 176, 177, 220, 221, 440, 441))))
}

test "a flat, tied or hyperinflated chart shows what the table says" {
  expect_agreement(figures_of([List.filled(5, each(0, 1, -1, 2_500_000_000))]))
}

test "rounding the table moves no bar, nor the line" {
  rounded = read_chart(svg(figures_of(swings(4), decimals: 0)))
  unrounded = read_chart(svg(figures_of(swings(4), decimals: 1)))
  expect rounded.bands() == unrounded.bands()
  expect rounded.headline_strokes() == unrounded.headline_strokes()
}

test "a crowd of thin bands at the top or the bottom has a legible label for each" {
  (count, sign) = (each(20, 21, 22, 60), each(1, -1))
  names = List.filled_by(count, item => "An item with a name that is rather long, number {item}")
  month = List.filled_by(count, item => sign * if item == 0 { 9000 } else { 1 })
  expect_agreement(breakdown_of(names, List.filled(8, month)))
}

fn years_named(first: Str, months: Int) -> Text {
  figures = figures_of(swings(months), groups: 2, first: first)
  expect_agreement(figures)
  read_chart(svg(figures)).years().map(year => year.text).join(" ")
}

test "the calendar is right whichever month comes first" {
  expect years_named("2024-{each(1..=12).zero_pad(2)}", 13) == "2024 2025"
}

test "years are named wherever there's room" {
  expect years_named("2024-11", 40) == "2024 2025 2026 2027 2028"
  expect years_named("2024-12", 40) == "2025 2026 2027 2028"
  expect years_named("1999-12", 300) == "2000 2005 2010 2015 2020"
}
