// Reads a printed table back, so that a test knows no more than a reader does. Names must be ASCII.
import time { YearMonth }

// `key` has the lines under the table: what follows each group's name.
pub data Table { names: List<Text>, rows: List<TableRow>, key: Map<Text, Text> }
pub data TableRow { month: YearMonth, headline: Text, figures: List<Text> }

pub fn read_table(text: Str) -> Table {
  (body, footer) = text.cut_text("\n\n")
  lines = body.lines()
  first = lines.find_where(line => month_of(line) is not none) else panic("there's a row")

  // Columns are aligned right, so each ends where its figure does.
  row = lines[first] + " "
  ends =
    List.filled_by(row.size - 1, at => at + 1).filter(at => row[at] == ' ' and row[at - 1] != ' ')
  headings = List.filled_by(ends.size, column => {
    heading_between(lines[..first], if column == 0 { 0 } else { ends[column - 1] }, ends[column])
  })

  expect headings[0] == "Month" and headings[1] == "Headline"

  var key = Map<Text, Text>()
  for line in (footer else "").lines() {
    (name, some(contents)) = line.cut_text(": ") else panic("a line of the key has a name")
    expect headings.has(name) and not key.has(name)
    key[name] = contents
  }

  Table { names: headings[2..], rows: lines[first..].map(line => read_row(line)), key }
}

fn month_of(line: Str) -> YearMonth? { YearMonth.parse(line.cut(' ').0) }

fn heading_between(lines: [Str], start: Int, end: Int) -> Text {
  var words = List<Text>()
  for line in lines {
    padded = line.pad_end(end)
    for word in padded[start..end].words() { words.push(word) }
  }

  words.join(" ")
}

fn read_row(line: Str) -> TableRow {
  cells = line.words().map(cell => "{cell}")
  month = month_of(line) else panic("a row starts with its month")
  TableRow { month, headline: cells[1], figures: cells[2..] }
}

// Reads a figure from the table or from the chart, which has true minus signs.
pub fn number(text: Str) -> F64 {
  text.replace("−", "-").to_float() else panic("it's a number")
}

// Reads a figure exactly, so that 1.25 is 125.
pub fn last_digits(figure: Str, decimals: Int) -> Int {
  expect (figure.cut('.').1?.size else 0) == decimals
  figure.replace(".", "").to_int() else panic("it's a number")
}
