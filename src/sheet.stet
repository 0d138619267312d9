// Reads the rows of a CSV file below its header, and skips the blank ones. `csv.named_reader` won't
// do, since it refuses a blank row of the wrong length, and a repeated heading that nobody reads.
import csv

pub type Sheet { pub readonly headings: List<Text>, reader: csv.Reader }

// A quoted cell may span lines in CSV, but then two stray quotes swallow the rows between them.
pub data LineBreakInCell { line: Int }

pub LineBreakInCell is Shown {
  fn text(self) -> LogLine {
    "line {@line}: a cell has a line break. A stray quote may be the cause"
  }
}

pub fn Sheet.new(text: Str) -> Sheet {
  var reader = csv.reader(text, ','), headings = List<Text>()
  if next_filled(edit reader) { headings = reader.row.map(cell => "{cell.trim()}") }
  Sheet { headings, reader }
}

// Moves to the next row, which has a cell for each heading. Returns false if there's none.
pub fn Sheet.next(edit self) -> Bool {
  if not next_filled(edit @reader) { return false }
  if @reader.row.size != @headings.size { fail @error(:wrong_cell_count) }
  true
}

pub fn Sheet.cell(self, column: Int) -> Str { @reader.row[column] }
pub fn Sheet.line(self) -> Int { @reader.line }

pub fn Sheet.error(self, kind: csv.ErrorKind) -> csv.ParseError {
  csv.ParseError { line: @reader.line, kind }
}

fn next_filled(edit reader: csv.Reader) -> Bool {
  while reader.next() {
    if reader.row.any(cell => cell.has('\n') or cell.has('\r')) {
      fail LineBreakInCell { line: reader.line }
    }

    if not reader.row.all(cell => cell.is_blank()) { return true }
  }

  false
}
