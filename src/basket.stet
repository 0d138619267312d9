// The tree of goods and each year's spending weights, read from a CSV file such as this one:
//
//     code,path,2024,2025
//     bread,Food > Bread,30,28
//     gas,Housing > Energy > Gas,45,51
import math
import ./sheet { Sheet }
import ./spelling { Spellings }

// An item's position in the basket file.
pub type Item = Int

// A node of the tree, with all the items at or below it. Each item is a branch too.
pub data Branch { path: List<Text>, items: List<Item> }

pub type Basket {
  pub readonly codes: List<Text>,             // by item
  pub readonly paths: List<List<Text>>,       // by item
  pub readonly branches: List<Branch>,        // in the file's order, parents first, with no root
  pub readonly weights: Map<Int, List<F64>>,  // by year, and then by item
}
  claim @paths.size == @codes.size

  // A column of blanks and zeros isn't a year with weights.
  claim every _, by_item in @weights { by_item.any(weight => weight > 0.0) }

  claim every branch in @branches {
    not branch.path.is_empty() and lists_items_below(branch.items, branch.path, @paths)
  }

  // No branch is left out, however deep it is.
  claim every path in @paths {
    every depth in 1..=path.size {
      any branch in @branches { branch.path == path[..depth] }
    }
  }

  // No item is also a parent, so each has a branch to itself.
  claim every item in 0..@codes.size {
    any branch in @branches { branch.items == [item] }
  }

// Whether `items` has each item at or below `node` once, and no other.
spec fn lists_items_below(items: [Item], node: [Text], paths: [List<Text>]) -> Bool {
  not items.is_empty() and every item: Item {
    items.count_of(item) == Int(0 <= item < paths.size and node.is_prefix_of(paths[item]))
  }
}

pub type Problem =
  | bad_header
  | bad_year(heading: Text)
  | blank_code(line: Int)
  | repeated_code(line: Int, code: Text)
  | blank_name(line: Int)
  | path_taken(line: Int, path: Text)
  | bad_weight(line: Int, cell: Text)
  | total(line: Int, name: Text)
  | no_items

pub Problem is Shown {
  fn text(self) -> LogLine {
    match self {
      :bad_header => "the header must be code,path and then a column for each year"
      :bad_year(heading) => "the heading {heading} isn't a year such as 2025"
      :blank_code(line) => "line {line}: the code is blank"
      :repeated_code(line, code) => "line {line}: the code {code} is used twice"
      :blank_name(line) => "line {line}: the path has a blank name"
      :path_taken(line, path) => "line {line}: {path} is an item, so it can be on only one line"
      :bad_weight(line, cell) => "line {line}: the weight {cell} isn't a number from 0 up"
      :total(line, name) => {
        reason: LogLine = "since it weighs as much as all the other rows"
        advice: LogLine = "Remove it or, if it's a real item, put it under a branch"
        "line {line}: {name} looks like a total, {reason}. {advice}"
      }
      :no_items => "there are no items"
    }
  }
}

pub fn parse(text: Str) -> Basket {
  var rows = Sheet(text)
  headings = rows.headings.map(heading => heading.lower_ascii())
  ["code", "path", _, ..] = headings else fail Problem.bad_header
  years = headings[2..].map(heading => parse_year(heading))
  if Set.of(years).size < years.size { fail rows.error(:duplicate_column) }

  var codes = Set<Text>(), tree = Tree {}, names = Spellings(), weights = Map<Int, List<F64>>()
  var lines = List<Int>()  // by item
  while rows.next() {
    invariant tree.paths.size == codes.size

    code = rows.cell(0).trim()
    if code.is_empty() { fail Problem.blank_code(rows.line()) }
    if codes.has(code) { fail Problem.repeated_code(rows.line(), code) }

    tree.add(parse_path(rows.cell(1), rows.line(), edit names), rows.line())
    codes.add(code)
    lines.push(rows.line())
    for column, year in years {
      weights.get_or_insert(year, []).push(parse_weight(rows.cell(column + 2), rows.line()))
    }
  }

  if codes.is_empty() { fail Problem.no_items }
  weights.retain((_, by_item) => by_item.any(weight => weight > 0.0))
  if find_total(tree.paths, weights) is some(item) {
    fail Problem.total(lines[item], tree.paths[item][0])
  }

  branches = tree.items_below.map((path, items) => Branch { path, items })
  Basket { codes: codes.keys(), paths: tree.paths, branches, weights }
}

// In a smaller basket, a real item is too likely to weigh as much as the others.
const fewest_rows_beside_total = 6

// This is 1%, and just enough more that floating point can't push exactly 1% outside it.
const total_margin = 0.01 + 1e-14

// Published weights often have a row for the total, which would halve every contribution.
fn find_total(paths: [List<Text>], weights: Map<Int, List<F64>>) -> Item? {
  if paths.size - 1 < fewest_rows_beside_total or weights.is_empty() { return none }

  var suspects = List.filled_by(paths.size, item => item).filter(item => paths[item].size == 1)
  for _, by_item in weights {
    sum = math.exact_sum(by_item)
    suspects.retain(item => (by_item[item] / (sum - by_item[item])).is_near(1.0, total_margin))
  }

  suspects.first()
}

type Tree { paths: List<List<Text>> = [], items_below: Map<List<Text>, List<Item>> = Map() }
  claim every node, items in @items_below {
    not node.is_empty() and lists_items_below(items, node, @paths)
  }
  claim every path in @paths {
    every depth in 1..=path.size { @items_below.has(path[..depth]) }
  }
  claim every item, path in @paths { @items_below.get(path) == [item] }

// A row for a whole branch beside the rows for its items would count their spending twice, so no
// path may be both an item and a parent.
fn Tree.add(edit self, path: List<Text>, line: Int) {
  require not path.is_empty()
  claim if succeeds { @paths == old @paths + [path] }
  claim if fails {
    any other in old @paths { other.is_prefix_of(path) or path.is_prefix_of(other) }
  }

  if @items_below.has(path) { fail Problem.path_taken(line, path.join(" > ")) }
  for depth in 0..path.size {
    invariant every above in 0..depth { not @paths.has(path[..above]) }

    if @is_item(path[..depth]) { fail Problem.path_taken(line, path[..depth].join(" > ")) }
  }

  item = @paths.size
  for depth in 0..path.size {
    invariant every node, items in @items_below {
      added = if node.size <= depth { @paths + [path] } else { @paths }
      not node.is_empty() and lists_items_below(items, node, added)
    }

    invariant every node, _ in old @items_below { @items_below.has(node) }
    invariant every above in 1..=depth { @items_below.has(path[..above]) }
    invariant every other, other_path in @paths { @items_below.get(other_path) == [other] }
    invariant if depth < path.size {
      not @items_below.has(path)
    } else {
      @items_below.get(path) == [item]
    }

    @items_below.get_or_insert(copy path[..depth + 1], []).push(item)
  }

  @paths.push(path)
}

fn Tree.is_item(self, node: [Text]) -> Bool {
  claim result == @paths.has(node)

  @items_below.get(node) is some([item]) and @paths[item] == node
}

fn parse_year(heading: Str) -> Int {
  if heading.size == 4 and heading.parse_digits(10) is some(year) { return Int(year) }
  fail Problem.bad_year(heading)
}

fn parse_path(cell: Str, line: Int, edit names: Spellings) -> List<Text> {
  cell.split('>').map(name => names.settle(name) else fail Problem.blank_name(line))
}

// A blank weight means that the item isn't in that year's basket.
fn parse_weight(cell: Str, line: Int) -> F64 {
  if cell.is_blank() { return 0.0 }
  if cell.trim().to_float() is some(weight) and weight.is_finite() and weight >= 0.0 {
    return weight
  }

  fail Problem.bad_weight(line, cell)
}
