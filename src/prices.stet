// The monthly price indexes, read from a CSV file with a column for each item's code:
//
//     month,bread,gas
//     2023-12,100.0,131.5
import time { YearMonth }
import ./basket { Item }
import ./sheet { Sheet }

// `first` is the first month with any index. `last` is the last with a row, even an empty one, so
// that the latest months are never dropped in silence.
pub type Prices {
  pub readonly first: YearMonth,
  pub readonly last: YearMonth,
  pub readonly restarts: Bool,          // each year's indexes have the December before as 100
  indexes: Map<YearMonth, List<F64?>>,  // by month, and then by item
}

pub type Problem =
  | bad_header
  | no_column(code: Text)
  | bad_month(line: Int, cell: Text)
  | repeated_month(line: Int, month: YearMonth)
  | bad_index(line: Int, code: Text, cell: Text)
  | no_months

pub Problem is Shown {
  fn text(self) -> LogLine {
    match self {
      :bad_header => "the header must be month and then the items' codes"
      :no_column(code) => "there's no column for the item {code}"
      :bad_month(line, cell) => "line {line}: {cell} isn't a month such as 2025-01"
      :repeated_month(line, month) => "line {line}: {month} is listed twice"
      :bad_index(line, code, cell) =>
        "line {line}: the index {cell} for {code} isn't a number above 0"
      :no_months => "no month has an index for any item"
    }
  }
}

// Whether the data starts early enough to link a year.
pub fn Prices.starts_in_time_for(self, year: Int) -> Bool {
  // The year 0000 has no December before it to be linked at.
  if @restarts { year > 0 and @first <= YearMonth { year, month: 1 } } else { @first.year < year }
}

// An item's index in a month of `year`, or in the December before, on the scale of that year. If
// indexes restart, that December's cell won't do, since it's on the scale of the year that it ends.
pub fn Prices.index_in(self, year: Int, item: Item, month: YearMonth) -> F64? {
  require month.year == year or (month.year + 1 == year and month.month == 12)

  if @restarts and month.year < year { 100.0 } else { @index(item, month) }
}

fn Prices.index(self, item: Item, month: YearMonth) -> F64? { (try @indexes.get(month))[item] }

// Reads the columns that `codes` name. Published tables also have columns for whole branches, so
// other columns are ignored.
pub fn parse(text: Str, codes: [Text], restarts: Bool = false) -> Prices {
  var rows = Sheet(text)
  columns = find_columns(rows, codes)

  var indexes = Map<YearMonth, List<F64?>>()
  while rows.next() {
    month =
      YearMonth.parse(rows.cell(0).trim()) else fail Problem.bad_month(rows.line(), rows.cell(0))
    if indexes.has(month) { fail Problem.repeated_month(rows.line(), month) }
    indexes[month] = columns.map(at => parse_index(rows.cell(at), rows.headings[at], rows.line()))
  }

  months = indexes.keys().sorted()
  first = months.first_where(month => has_any_index(indexes[month])) else fail Problem.no_months
  Prices { first, last: months[months.size - 1], restarts, indexes }
}

fn has_any_index(row: [F64?]) -> Bool { row.any(index => index is not none) }

fn find_columns(rows: Sheet, codes: [Text]) -> List<Int> {
  headings = rows.headings
  if headings.is_empty() or headings[0].lower_ascii() != "month" { fail Problem.bad_header }
  var columns = Map<Text, Int>()
  for at in 1..headings.size {
    if columns.has(headings[at]) and codes.has(headings[at]) { fail rows.error(:duplicate_column) }
    columns[headings[at]] = at
  }

  codes.map(code => columns.get(code) else fail Problem.no_column(code))
}

// A blank cell is allowed here, since an item needs no price while it's out of the basket.
fn parse_index(cell: Str, code: Str, line: Int) -> F64? {
  if cell.is_blank() { return none }
  if cell.trim().to_float() is some(index) and index.is_finite() and index > 0.0 { return index }
  fail Problem.bad_index(line, code, cell)
}
