// Prints a drawn tree's table, and finds each column's items from its name, the lines under the
// table and the items' paths.
import ../breakdown { Breakdown }
import ../chosen_breakdown { Settings }
import ../grouping { Evidence }
import ../helpers { basket_of, changes_of, tenth }
import ../points { Decimals }
import ../report
import ../table_reader { Table, read_table }
import ./model { Leaf, Node, below, large_tenths, nodes_of }

// Prints the breakdown that `explain` makes of these items, and reads it back.
pub fn read_back(goods: [Leaf], explain: fn(Evidence) -> Breakdown) -> Table {
  tree = basket_of(goods.map(good => good.path.join(" > ")))
  changes = changes_of(List.filled_by(2, month => goods.map(good => Int(good.tenths[month]))))
  read_table(report.text(explain(Evidence { basket: tree, changes, large: large_tenths * tenth })))
}

pub fn table_of(goods: [Leaf], groups: Int, small: Int? = none, decimals: Decimals = 1) -> Table {
  settings = Settings { groups, decimals, small }
  read_back(goods, evidence => chosen_breakdown.explain(evidence, settings))
}

// A name is a whole path, or else the end of just one. It may be in quotes.
pub fn node_named(shown: Str, goods: [Leaf]) -> Node {
  name = if shown.starts_with("\"") {
    shown[1..shown.size - 1].replace(`""`, `"`)
  } else {
    "{shown}"
  }

  nodes = nodes_of(goods)
  if nodes.first_where(node => node.join(" > ") == name) is some(node) { return node }
  [only] = nodes.filter(node => node.last() == name) else panic("a name means one branch")
  only
}

// Splits a line of the key at each semicolon that isn't in a quoted name.
fn names_in(contents: Str) -> List<Text> {
  var names = List<Text>()
  for part in contents.split_text("; ") {
    if names.last() is some(name) and name.starts_with(`"`) and name.count(`"`) % 2 == 1 {
      names[names.size - 1].add("; {part}")
    } else {
      names.push(part)
    }
  }

  names
}

// `holder` is the branch that it's named after, or empty for the root.
pub data Column { holder: Node, goods: List<Leaf> }

pub fn read_column(printed: Table, name: Str, goods: [Leaf]) -> Column {
  contents = printed.key.get(name) else {
    holder: Node = if name == "All items" { [] } else { node_named(name, goods) }
    return Column { holder, goods: below(holder, goods) }
  }

  listed = names_in(contents).flat_map(part => below(node_named(part, goods), goods))
  if name == "All other items" { return Column { holder: [], goods: listed } }
  holder = node_named(name.strip_prefix("Rest of ") else panic("only leftovers are listed"), goods)
  expect below(holder, listed) == listed and listed.size < below(holder, goods).size
  Column { holder, goods: listed }
}

// Also expects that its line lists the fewest branches, and doesn't just repeat its name.
pub fn read_listed_column(printed: Table, name: Str, goods: [Leaf]) -> List<Leaf> {
  expect printed.key.get(name) != name
  parts = names_in(printed.key.get(name) else name).map(part => node_named(part, goods))
  listed = parts.flat_map(part => below(part, goods))
  for part in parts {
    parent = copy part[..part.size - 1]
    expect parent.is_empty() or below(parent, listed).size < below(parent, goods).size
  }

  listed
}
