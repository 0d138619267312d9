// Returns the line on which each row below the header starts, or none if the file is refused.
fn lines_read(text: Str) -> List<Int>? {
  var lines = List<Int>()
  {
    var rows = Sheet(text)
    while rows.next() { lines.push(rows.line()) }
  } catch _ {
    return none
  }

  lines
}

table Cell | text: Text   | is_whole: Bool {
  plain    | "a"          | true
  quoted   | `"b, ""c"""` | true
  ditto    | `"`          | false
  opening  | `"d`         | false
  closing  | `32"`        | false
}

type Rows = List<[Cell; 2]> where 1 <= it.size <= 5

test "wherever quotes fall, each line is a row of its own, or the file is refused" (
  rows: Rows,
  is_crlf: Bool,
) {
  lines = rows.map(row => row.map(cell => cell.text).join(","))
  if lines_read(lines.join(if is_crlf { "\r\n" } else { "\n" })) is some(read) {
    expect read == List.filled_by(rows.size - 1, at => at + 2)
  } else {
    expect rows.any(row => row.any(cell => not cell.is_whole))
  }
}

test "a line break is refused in a heading, at a cell's end and in a row that's blank or short" {
  cell = "\"{each("\n", "\r\n", "\r")}\""
  expect Sheet("\na,{cell}") fails LineBreakInCell { line: 2 }

  var rows = Sheet("a,b\n\n{each("1,", ",", "")}{cell}")
  expect rows.next() fails LineBreakInCell { line: 3 }
}
