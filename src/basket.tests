import csv
import unicode

test "paths make a tree, whatever the order of the rows" {
  basket = parse("""
    Code, Path ,2024,2025
    bread,Food > Bread,30,28.5
    rent,Rent,50,
    ,,,
    milk ,"Food>Milk, fresh",0, 4
    """)
  expect basket.codes == ["bread", "rent", "milk"]
  expect basket.paths.map(path => path.join("/")) == ["Food/Bread", "Rent", "Food/Milk, fresh"]
  expect basket.branches == [
    Branch { path: ["Food"], items: [0, 2] },
    Branch { path: ["Food", "Bread"], items: [0] },
    Branch { path: ["Rent"], items: [1] },
    Branch { path: ["Food", "Milk, fresh"], items: [2] },
  ]
  expect basket.weights.keys() == [2024, 2025]
  expect basket.weights.values() == [[30.0, 50.0, 0.0], [28.5, 0.0, 4.0]]
}

test "a bad header is refused" {
  expect parse("") fails Problem.bad_header
  expect parse("code,path\na,A") fails Problem.bad_header
  expect parse("code,path,24\na,A,1") fails Problem.bad_year("24")
  expect parse("code,path,2024, 2024\na,A,1,1") fails csv.ParseError { kind: :duplicate_column, .. }
}

fn parse_rows(rows: Str) -> Basket { parse("code,path,2024\n{rows}") }

test "a bad row is refused" {
  expect parse_rows("") fails Problem.no_items
  expect parse_rows(" ,A,1") fails Problem.blank_code(2)
  expect parse_rows("a,A > > B,1") fails Problem.blank_name(2)
  expect parse_rows("a,A") fails csv.ParseError { line: 2, kind: :wrong_cell_count }
  weight = each("-1", "lots", "nan", "inf", "1e999")
  expect parse_rows("a,A,{weight}") fails Problem.bad_weight(2, _)
}

test "no spending can be listed twice" {
  expect parse_rows("a,A,1\na,B,1") fails Problem.repeated_code(3, "a")
  expect parse_rows("a,A > B,1\nb,A>B,1") fails Problem.path_taken(3, "A > B")
  expect parse_rows("a,A,1\nb,A > B,1") fails Problem.path_taken(3, "A")
  expect parse_rows("b,A > B,1\na,A,1") fails Problem.path_taken(3, "A")
}

test "names that differ only in their spacing are one name" {
  basket = parse_rows("a,Home  energy > Gas,1\nb,\"Home\tenergy > Oil\",1")
  expect basket.branches[0] == Branch { path: ["Home energy"], items: [0, 1] }
  expect parse_rows("a,A B,1\nb,A\tB,1") fails Problem.path_taken(3, "A B")
}

// Each branch's items, or none if the basket is refused.
fn shape(paths: [Text]) -> List<List<Item>>? {
  rows = List.filled_by(paths.size, item => "{item},\"{paths[item]}\",1")
  basket = parse_rows(rows.join("\n")) catch _ { return none }
  basket.branches.map(branch => branch.items)
}

test "no space or unseen character in all of Unicode makes a new name" {
  for code in 0..=0x10ffff {
    letter = Char.of(u32(code)) else continue
    if letter is '\n' | '\r' {
      expect parse_rows("a,\"A{letter}B\",1") fails sheet.LineBreakInCell { line: 2 }
    } else if letter.is_space() {
      expect shape(["A B > C", "A{letter}B > D"])?.size == 3
    }

    if unicode.is_default_ignorable(letter) {
      expect shape(["AB > C", "A{letter}B > D"])?.size == 3
      expect parse_rows("a,{letter},1") fails Problem.blank_name(2)
    }
  }
}

// Each row is a way to write a name, and the plain name that a reader takes it for. The table and
// the chart show every control character as U+FFFD.
table Spelling | written: Text             | plain: Text {
  composed     | "Th\u{e9} vert"           | "Th\u{e9} vert"
  decomposed   | "The\u{301} vert"         | "Th\u{e9} vert"
  joined       | "The\u{200d}\u{301} vert" | "Th\u{e9} vert"
  no_break     | "Th\u{e9}\u{a0}vert"      | "Th\u{e9} vert"
  padded       | "\u{200b} Th\u{e9} vert"  | "Th\u{e9} vert"
  soft_hyphen  | "Th\u{e9} ve\u{ad}rt"     | "Th\u{e9} vert"
  no_accent    | "The vert"                | "The vert"
  no_space     | "Th\u{e9}\u{200b}vert"    | "Th\u{e9}vert"
  lower_case   | "th\u{e9} vert"           | "th\u{e9} vert"
  bell         | "Tea\u{7}"                | "Tea\u{fffd}"
  escape       | "Tea\u{1b}"               | "Tea\u{fffd}"
}

type Spelled = List<Spelling> where 1 <= it.size <= 3
type FewPaths = List<Spelled> where it.size <= 5

test "the tree is the one that a reader sees, however its names are written" (paths: FewPaths) {
  expect shape(paths.map(path => path.map(name => name.written).join(">")))
    == shape(paths.map(path => path.map(name => name.plain).join(">")))
}

test "two names are one exactly if a reader takes them for one" {
  (a, b) = (each(Spelling.all), each(Spelling.all))
  expect (shape([a.written, b.written]) is none) == (a.plain == b.plain)
}

test "a name keeps the joiners that Persian and Indic words need" {
  name = "\u{645}\u{6cc}\u{648}\u{647}\u{200c}\u{647}\u{627}"
  expect parse_rows("a,{name},1").paths == [[name]]
}

test "a blank row of any length is ignored anywhere, but counts as a line" {
  blank = each("", " ", ",", " , , ", ",,,,,")
  expect parse("{blank}\ncode,path,2024\na,A,1\n{blank}\nb,B,1\n{blank}\n").codes == ["a", "b"]
  expect parse_rows("{blank}\n,A,1") fails Problem.blank_code(3)
}

// Returns what a user is told about these rows, or none if they're accepted.
fn complaint(rows: [Text]) -> Text? {
  _ = parse("code,path,2024,2025\n{rows.join("\n")}") catch e { return "{e}" }
  none
}

type Spending = Int where 0 <= it <= 1000
type Others = List<[Spending; 2]> where 5 <= it.size <= 9
type Exponent = Int where -9 <= it <= 9

// How a row's weight compares with the sum of the others, in millionths.
table Share    | millionths: Int {
  same         | 1_000_000
  lowest       | 990_000
  highest      | 1_010_000
  just_too_low | 989_999
  just_too_big | 1_010_001
}

test "by whole numbers, a total is refused in any row and on any scale, and nothing else is" (
  others: Others,
  shares: [Share; 2],
  place: u8,
  exponent: Exponent,
  is_under_branch: Bool,
) {
  sums = [0, 1].map(year => others.sum(weights => Int(weights[year])))
  var rows = List.filled_by(others.size, at => {
    "{at},Goods > {at},{others[at][0]}e{exponent},{others[at][1]}e{exponent}"
  })

  at = Int(place) % (rows.size + 1)
  cells = [0, 1].map(year => "{sums[year] * shares[year].millionths}e{exponent - 6}")
  rows.insert(at, "t,{if is_under_branch { "Home > " } else { "" }}Total,{cells.join(",")}")

  years = [0, 1].filter(year => sums[year] > 0)
  is_close = years.all(year => (shares[year].millionths - 1_000_000).abs() <= 10_000)
  if others.size >= 6 and not is_under_branch and not years.is_empty() and is_close {
    expect complaint(rows)?.starts_with("line {at + 2}: Total looks like a total") == true
  } else {
    expect complaint(rows) is none
  }
}

test "a year with no weights has no say, and a basket with none has no total" {
  (weight, is_refused) = each(("1", true), ("", false))
  others = List.filled_by(6, at => "{at},{at},,{if at < 3 { weight } else { "" }}")
  rows = others + ["t,Total,0,{if is_refused { 3 } else { 0 }}"]
  expect (complaint(rows) is not none) == is_refused
}

test "weights that are too large to add up don't make a row a total" {
  expect complaint(List.filled_by(7, at => "{at},{at},1e308,1e308")) is none
}
