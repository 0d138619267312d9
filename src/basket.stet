// The tree of goods and each year's spending weights, read from a CSV file such as this one:
//
//     code,path,2024,2025
//     bread,Food > Bread,30,28
//     gas,Housing > Energy > Gas,45,51
import csv
import unicode

// An item's position in the basket file.
pub type Item = Int

// A node of the tree, with all the items at or below it. Each item is a branch too.
pub data Branch { path: List<Text>, items: List<Item> }

pub data Basket {
  codes: List<Text>,             // by item
  branches: List<Branch>,        // in the file's order, with parents first and without the root
  weights: Map<Int, List<F64>>,  // by year, and then by item
}

pub type Problem =
  | bad_header
  | bad_year(heading: Text)
  | blank_code(line: Int)
  | repeated_code(line: Int, code: Text)
  | blank_name(line: Int)
  | path_taken(line: Int, path: Text)
  | bad_weight(line: Int, cell: Text)
  | no_items

pub Problem is Shown {
  fn text(self) -> LogLine {
    match self {
      :bad_header => "the header must be code,path and then a column for each year"
      :bad_year(heading) => "the heading {heading} isn't a year such as 2025"
      :blank_code(line) => "line {line}: the code is blank"
      :repeated_code(line, code) => "line {line}: the code {code} is used twice"
      :blank_name(line) => "line {line}: the path has a blank name"
      :path_taken(line, path) => "line {line}: {path} is an item, so it can be on only one line"
      :bad_weight(line, cell) => "line {line}: the weight {cell} isn't a number from 0 up"
      :no_items => "there are no items"
    }
  }
}

pub fn parse(text: Str) -> Basket {
  var rows = csv.named_reader(text, ',')
  rows.rename_columns(name => name.trim().lower_ascii())
  ["code", "path", _, ..] = rows.names else fail Problem.bad_header
  years = rows.names[2..].map(heading => parse_year(heading))

  var codes = Set<Text>(), tree = Tree {}, weights = Map<Int, List<F64>>()
  while rows.next() {
    if rows.row.all(cell => cell.is_blank()) { continue }
    code = rows.row[0].trim()
    if code.is_empty() { fail Problem.blank_code(rows.line) }
    if codes.has(code) { fail Problem.repeated_code(rows.line, code) }

    tree.add(codes.size, parse_path(rows.row[1], rows.line), rows.line)
    codes.add(code)
    for column, year in years {
      weights.get_or_insert(year, []).push(parse_weight(rows.row[column + 2], rows.line))
    }
  }

  if codes.is_empty() { fail Problem.no_items }
  branches = tree.items_below.map((path, items) => Branch { path, items })
  Basket { codes: codes.keys(), branches, weights }
}

type Tree { items_below: Map<List<Text>, List<Item>> = Map(), item_paths: Set<List<Text>> = Set() }

// A row for a whole branch beside the rows for its items would count their spending twice, so no
// path may be both an item and a parent.
fn Tree.add(edit self, item: Item, path: List<Text>, line: Int) {
  if @items_below.has(path) { fail Problem.path_taken(line, path.join(" > ")) }
  for depth in 1..=path.size {
    branch = copy path[..depth]
    if @item_paths.has(branch) { fail Problem.path_taken(line, branch.join(" > ")) }
    @items_below.get_or_insert(branch, []).push(item)
  }

  @item_paths.add(path)
}

fn parse_year(heading: Str) -> Int {
  if heading.size == 4 and heading.parse_digits(10) is some(year) { return Int(year) }
  fail Problem.bad_year(heading)
}

fn parse_path(cell: Str, line: Int) -> List<Text> {
  var path = List<Text>()
  for name in cell.split('>') { path.push(unicode.trim(name)) }
  if path.any(name => name.is_empty()) { fail Problem.blank_name(line) }
  path
}

// A blank weight means that the item isn't in that year's basket.
fn parse_weight(cell: Str, line: Int) -> F64 {
  if cell.is_blank() { return 0.0 }
  if cell.trim().to_float() is some(weight) and weight.is_finite() and weight >= 0.0 {
    return weight
  }

  fail Problem.bad_weight(line, cell)
}
