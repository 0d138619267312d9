// These tests draw trees of many shapes, and judge the table as a reader would: by its names, the
// lines under it and the items' paths.
import ./helpers { basket_of, changes_of, tenth }
import ./table_reader { Table, last_digits, read_table }

type Node = List<Text>
type Tenths = Int where -9 <= it <= 9

// An item, with its contribution in each of two months.
data Good { path: Node, tenths: [Tenths; 2] }

const large_tenths = 5

fn table_of(goods: [Good], groups: Int) -> Table {
  tree = basket_of(goods.map(good => good.path.join(" > ")))
  changes = changes_of(List.filled_by(2, month => goods.map(good => Int(good.tenths[month]))))
  settings = breakdown.Settings { groups, large: large_tenths * tenth, decimals: 1 }
  read_table(text(breakdown.explain(tree, changes, settings)))
}

// In the basket's order, with parents first.
fn nodes_of(goods: [Good]) -> List<Node> {
  var nodes = List<Node>()
  for good in goods {
    for depth in 1..=good.path.size { nodes.push_unique(good.path[..depth]) }
  }

  nodes
}

fn below(node: Node, goods: [Good]) -> List<Good> {
  goods.filter(good => good.path.first_items(node.size) == node)
}

fn movement(goods: [Good], month: Int) -> Int { goods.sum(good => Int(good.tenths[month])) }

// A name is a whole path, or else the end of just one. It may be in quotes.
fn node_named(shown: Str, goods: [Good]) -> Node {
  name = if shown.starts_with("\"") {
    shown[1..shown.size - 1].replace(`""`, `"`)
  } else {
    "{shown}"
  }

  nodes = nodes_of(goods)
  if nodes.first_where(node => node.join(" > ") == name) is some(node) { return node }
  [only] = nodes.filter(node => node.last() == name) else panic("a name means one branch")
  only
}

// Splits a line of the key at each semicolon that isn't in a quoted name.
fn names_in(contents: Str) -> List<Text> {
  var names = List<Text>()
  for part in contents.split_text("; ") {
    if names.last() is some(name) and name.starts_with(`"`) and name.count(`"`) % 2 == 1 {
      names[names.size - 1].add("; {part}")
    } else {
      names.push(part)
    }
  }

  names
}

// `holder` is the branch that it's named after, or empty for the root.
data Column { holder: Node, goods: List<Good> }

fn read_column(printed: Table, name: Str, goods: [Good]) -> Column {
  contents = printed.key.get(name) else {
    holder: Node = if name == "All items" { [] } else { node_named(name, goods) }
    return Column { holder, goods: below(holder, goods) }
  }

  listed = names_in(contents).flat_map(part => below(node_named(part, goods), goods))
  if name == "All other items" { return Column { holder: [], goods: listed } }
  holder = node_named(name.strip_prefix("Rest of ") else panic("only leftovers are listed"), goods)
  expect below(holder, listed) == listed and listed.size < below(holder, goods).size
  Column { holder, goods: listed }
}

fn expect_true_table(goods: [Good], wanted: Int) {
  printed = table_of(goods, wanted)
  columns = printed.names.map(name => read_column(printed, name, goods))
  for good in goods {
    expect columns.flat_map(column => column.goods).count(other => other == good) == 1
  }

  for month, row in printed.rows {
    expect row.figures.map(figure => last_digits(figure, 1))
      == columns.map(column => movement(column.goods, month))
    expect last_digits(row.headline, 1) == movement(goods, month)
  }

  nodes = nodes_of(goods)
  expect columns.map(column => nodes.find(column.holder) else nodes.size).is_sorted()
  for column in columns {
    for node in nodes {
      expect not cancels(node, column.goods)
      expect columns.size >= wanted or not could_be_split_off(node, column.goods)
    }
  }
}

// For each month, how much the node's part of the group moves, and how much the rest does.
fn sides(node: Node, group: [Good]) -> List<(Int, Int)> {
  List.filled_by(2, month => {
    inside = movement(below(node, group), month)
    (inside, movement(group, month) - inside)
  })
}

fn cancels(node: Node, group: [Good]) -> Bool {
  sides(node, group).any(((a, b)) => max(a, b) >= large_tenths and min(a, b) <= -large_tenths)
}

fn could_be_split_off(node: Node, group: [Good]) -> Bool {
  months = sides(node, group)
  months.any(((inside, _)) => inside != 0) and months.any(((_, rest)) => rest != 0)
}

// Each step hangs an item `depth` levels down an earlier item's path, under up to three new names.
data Step { beside: u8, depth: u8, names: Names, tenths: [Tenths; 2] }
type Names = List<Name> where 1 <= it.size <= 3
type Steps = List<Step> where 1 <= it.size <= 16
type Wanted = Int where 1 <= it <= 6

// There are few names, so that they recur. The later ones could pass for something else.
table Name   | text: Text {
  food       | "Food"
  home       | "Home"
  gas        | "Gas"
  rent       | "Rent"
  other      | "Other"
  everything | "All items"
  catch_all  | "All other items"
  leftover   | "Rest of Food"
  two_names  | "Gas; Rent"
  quoted     | `"All items"`
}

fn goods_of(steps: [Step]) -> List<Good> {
  var goods = List<Good>()
  for step in steps {
    var path = step.names.map(name => name.text)
    if not goods.is_empty() {
      neighbor = goods[Int(step.beside) % goods.size].path
      path = neighbor[..Int(step.depth) % neighbor.size] + path
    }

    // A basket is refused if an item is also a parent, so such a step is left out.
    good = Good { path, tenths: step.tenths }
    if below(path, goods).is_empty() and goods.all(other => below(other.path, [good]).is_empty()) {
      goods.push(good)
    }
  }

  goods
}

test "in any tree, a reader finds each item in one column, which hides nothing" (
  steps: Steps,
  wanted: Wanted,
) {
  expect_true_table(goods_of(steps), wanted)
}

test "the same holds in a tree of many items" (steps: [Step; 16], wanted: Wanted) {
  expect_true_table(goods_of(steps), wanted)
}

test "without opposite movements, there are no more groups than were asked for" (
  steps: [Step; 16],
  wanted: Wanted,
) {
  rising = goods_of(steps).map(good => Good { ..good, tenths: [good.tenths[0].abs(), 0] })
  expect table_of(rising, wanted).names.size <= wanted
}

// The first item rises most, and gets a column beside the one for the others.
fn two_columns(paths: [Text]) -> Table {
  goods = List.filled_by(paths.size, at => Good {
    path: paths[at].split_text(" > ").map(name => "{name}"),
    tenths: [if at == 0 { 9 } else { 1 }, 0],
  })

  expect_true_table(goods, 2)
  table_of(goods, 2)
}

test "a branch can't pass for a group that the program named" {
  expect two_columns(["All other items", "A", "B"]).names
    == [`"All other items"`, "All other items"]
  expect two_columns(["All items", "A"]).names == [`"All items"`, "A"]
  expect two_columns(["Headline", "A"]).names == [`"Headline"`, "A"]
  expect two_columns(["Food > Rest of Food", "Food > A", "Food > B"]).names
    == ["Rest of Food", `"Rest of Food"`]
}

test "one name under the table can't pass for two" {
  expect two_columns(["Gas", "Gas; Rent", "Rent", `27" screens`]).key.values()
    == [`"Gas; Rent"; Rent; 27" screens`]
}
