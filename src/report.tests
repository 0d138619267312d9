// These tests draw trees of many shapes, and judge the table as a reader would: by its names, the
// lines under it and the items' paths.
import csv
import ./chosen_breakdown { Settings }
import ./grouping { Evidence }
import ./helpers { basket_of, changes_of, tenth }
import ./own_breakdown
import ./own_groups
import ./table_reader { Table, last_digits, read_table }

type Node = List<Text>
type Tenths = Int where -9 <= it <= 9

// An item, with its contribution in each of two months.
data Leaf { path: Node, tenths: [Tenths; 2] }

const large_tenths = 5

// Prints the breakdown that `explain` makes of these items, and reads it back.
fn read_back(goods: [Leaf], explain: fn(Evidence) -> Breakdown) -> Table {
  tree = basket_of(goods.map(good => good.path.join(" > ")))
  changes = changes_of(List.filled_by(2, month => goods.map(good => Int(good.tenths[month]))))
  read_table(text(explain(Evidence { basket: tree, changes, large: large_tenths * tenth })))
}

fn table_of(
  goods: [Leaf],
  groups: Int,
  small: Int? = none,
  decimals: points.Decimals = 1,
) -> Table {
  settings = Settings { groups, decimals, small }
  read_back(goods, evidence => chosen_breakdown.explain(evidence, settings))
}

// In the basket's order, with parents first.
fn nodes_of(goods: [Leaf]) -> List<Node> {
  var nodes = List<Node>()
  for good in goods {
    for depth in 1..=good.path.size { nodes.push_unique(good.path[..depth]) }
  }

  nodes
}

fn below(node: Node, goods: [Leaf]) -> List<Leaf> {
  goods.filter(good => good.path.first_items(node.size) == node)
}

fn movement(goods: [Leaf], month: Int) -> Int { goods.sum(good => Int(good.tenths[month])) }

// A name is a whole path, or else the end of just one. It may be in quotes.
fn node_named(shown: Str, goods: [Leaf]) -> Node {
  name = if shown.starts_with("\"") {
    shown[1..shown.size - 1].replace(`""`, `"`)
  } else {
    "{shown}"
  }

  nodes = nodes_of(goods)
  if nodes.first_where(node => node.join(" > ") == name) is some(node) { return node }
  [only] = nodes.filter(node => node.last() == name) else panic("a name means one branch")
  only
}

// Splits a line of the key at each semicolon that isn't in a quoted name.
fn names_in(contents: Str) -> List<Text> {
  var names = List<Text>()
  for part in contents.split_text("; ") {
    if names.last() is some(name) and name.starts_with(`"`) and name.count(`"`) % 2 == 1 {
      names[names.size - 1].add("; {part}")
    } else {
      names.push(part)
    }
  }

  names
}

// `holder` is the branch that it's named after, or empty for the root.
data Column { holder: Node, goods: List<Leaf> }

fn read_column(printed: Table, name: Str, goods: [Leaf]) -> Column {
  contents = printed.key.get(name) else {
    holder: Node = if name == "All items" { [] } else { node_named(name, goods) }
    return Column { holder, goods: below(holder, goods) }
  }

  listed = names_in(contents).flat_map(part => below(node_named(part, goods), goods))
  if name == "All other items" { return Column { holder: [], goods: listed } }
  holder = node_named(name.strip_prefix("Rest of ") else panic("only leftovers are listed"), goods)
  expect below(holder, listed) == listed and listed.size < below(holder, goods).size
  Column { holder, goods: listed }
}

fn expect_true_table(goods: [Leaf], wanted: Int) {
  printed = table_of(goods, wanted)
  columns = printed.names.map(name => read_column(printed, name, goods))
  for good in goods {
    expect columns.flat_map(column => column.goods).count(other => other == good) == 1
  }

  for month, row in printed.rows {
    expect row.figures.map(figure => last_digits(figure, 1))
      == columns.map(column => movement(column.goods, month))
    expect last_digits(row.headline, 1) == movement(goods, month)
  }

  nodes = nodes_of(goods)
  expect columns.map(column => nodes.find(column.holder) else nodes.size).is_sorted()
  for column in columns {
    // While a place is free, whatever moves is named.
    is_still = column.goods.all(good => good.tenths == [0, 0])
    expect columns.size >= wanted or column.goods.size == 1 or is_still

    for node in nodes {
      expect not cancels(node, column.goods)
      expect columns.size >= wanted or not could_be_split_off(node, column.goods)
    }
  }
}

// For each month, how much the node's part of the group moves, and how much the rest does.
fn sides(node: Node, group: [Leaf]) -> List<(Int, Int)> {
  List.filled_by(2, month => {
    inside = movement(below(node, group), month)
    (inside, movement(group, month) - inside)
  })
}

fn cancels(node: Node, group: [Leaf]) -> Bool {
  sides(node, group).any(((a, b)) => max(a, b) >= large_tenths and min(a, b) <= -large_tenths)
}

fn could_be_split_off(node: Node, group: [Leaf]) -> Bool {
  months = sides(node, group)
  months.any(((inside, _)) => inside != 0) and months.any(((_, rest)) => rest != 0)
}

// Each step hangs an item `depth` levels down an earlier item's path, under up to three new names.
data Step { beside: u8, depth: u8, names: Names, tenths: [Tenths; 2] }
type Names = List<Name> where 1 <= it.size <= 3
type Steps = List<Step> where 1 <= it.size <= 16
type Wanted = Int where 1 <= it <= 6

// There are few names, so that they recur. The later ones could pass for something else.
table Name   | text: Text {
  food       | "Food"
  home       | "Home"
  gas        | "Gas"
  rent       | "Rent"
  other      | "Other"
  everything | "All items"
  catch_all  | "All other items"
  leftover   | "Rest of Food"
  two_names  | "Gas; Rent"
  quoted     | `"All items"`
}

fn goods_of(steps: [Step]) -> List<Leaf> {
  var goods = List<Leaf>()
  for step in steps {
    var path = step.names.map(name => name.text)
    if not goods.is_empty() {
      neighbor = goods[Int(step.beside) % goods.size].path
      path = neighbor[..Int(step.depth) % neighbor.size] + path
    }

    // A basket is refused if an item is also a parent, so such a step is left out.
    good = Leaf { path, tenths: step.tenths }
    if below(path, goods).is_empty() and goods.all(other => below(other.path, [good]).is_empty()) {
      goods.push(good)
    }
  }

  goods
}

test "in any tree, a reader finds each item in one column, which hides nothing" (
  steps: Steps,
  wanted: Wanted,
) {
  expect_true_table(goods_of(steps), wanted)
}

test "the same holds in a tree of many items" (steps: [Step; 16], wanted: Wanted) {
  expect_true_table(goods_of(steps), wanted)
}

test "without opposite movements, there are no more groups than were asked for" (
  steps: [Step; 16],
  wanted: Wanted,
) {
  rising = goods_of(steps).map(good => Leaf { ..good, tenths: [good.tenths[0].abs(), 0] })
  expect table_of(rising, wanted).names.size <= wanted
}

// The first item rises most, and gets a column beside the one for the others.
fn two_columns(paths: [Text]) -> Table {
  goods = List.filled_by(paths.size, at => Leaf {
    path: paths[at].split_text(" > ").map(name => "{name}"),
    tenths: [if at == 0 { 9 } else { 1 }, 0],
  })

  expect_true_table(goods, 2)
  table_of(goods, 2)
}

test "a branch can't pass for a group that the program named" {
  expect two_columns(["All other items", "A", "B"]).names
    == [`"All other items"`, "All other items"]
  expect two_columns(["All items", "A"]).names == [`"All items"`, "A"]
  expect two_columns(["Headline", "A"]).names == [`"Headline"`, "A"]
  expect two_columns(["Food > Rest of Food", "Food > A", "Food > B"]).names
    == ["Rest of Food", `"Rest of Food"`]
}

test "one name under the table can't pass for two" {
  expect two_columns(["Gas", "Gas; Rent", "Rent", `27" screens`]).key.values()
    == [`"Gas; Rent"; Rent; 27" screens`]
}

// A row of a team's groups file.
data Rule { group: Text, path: Node }
data Pick { node: u8, group: Name }
type Picks = List<Pick> where it.size <= 6

fn group_of(good: Leaf, rules: [Rule]) -> Text {
  covering = rules.filter(rule => not below(rule.path, [good]).is_empty())
  (covering.max_by(rule => rule.path.size) else panic("one rule covers everything")).group
}

// A file is refused if it repeats a path or leaves a group without items, so such rows are left
// out.
fn rules_of(picks: [Pick], others: Pick, goods: [Leaf]) -> List<Rule> {
  nodes = nodes_of(goods)
  var rules = List<Rule>()
  for pick in picks {
    path = nodes[Int(pick.node) % nodes.size]
    if rules.all(rule => rule.path != path) { rules.push(Rule { group: pick.group.text, path }) }
  }

  rules.insert(Int(others.node) % (rules.size + 1), Rule { group: others.group.text, path: [] })
  rules.filter(rule => goods.any(good => group_of(good, rules) == rule.group))
}

// It's printed in whole points, so that most figures are rounded.
fn own_table_of(goods: [Leaf], rules: [Rule]) -> Table {
  var file = "group,path\n"
  for rule in rules {
    csv.add_exact_row(edit file, [rule.group, rule.path.join(">")], ',')
  }

  read_back(goods, evidence => {
    own_breakdown.explain(evidence, own_groups.parse(file, evidence.basket), decimals: 0)
  })
}

// Also expects that its line lists the fewest branches, and doesn't just repeat its name.
fn read_listed_column(printed: Table, name: Str, goods: [Leaf]) -> List<Leaf> {
  expect printed.key.get(name) != name
  parts = names_in(printed.key.get(name) else name).map(part => node_named(part, goods))
  listed = parts.flat_map(part => below(part, goods))
  for part in parts {
    parent = copy part[..part.size - 1]
    expect parent.is_empty() or below(parent, listed).size < below(parent, goods).size
  }

  listed
}

// The branch that a piece is named by, or none for the rest of the group.
fn holder_of(piece: [Leaf], group: [Leaf]) -> Node? {
  holders = nodes_of(piece).filter(node => below(node, piece) == piece)
  lowest = try holders.max_by(node => node.size)
  if below(lowest, group) == group { none } else { lowest }
}

fn expect_piece_name(name: Str, group_name: Str, piece: [Leaf], group: [Leaf], goods: [Leaf]) {
  is_plain = group_name is "Food" | "Home" | "Gas" | "Rent" | "Other"
  shown = if is_plain { "{group_name}" } else { `"` + group_name.replace(`"`, `""`) + `"` }
  if holder_of(piece, group) is some(holder) {
    start = if below(holder, group).size > piece.size { "{shown} > Rest of " } else { "{shown} > " }
    expect name.strip_prefix(start) is some(branch) and node_named(branch, goods) == holder
  } else {
    expect name == if piece.size == group.size { shown } else { "Rest of {shown}" }
  }
}

// In whole points, with a half away from zero.
fn rounded_headline(goods: [Leaf], month: Int) -> Int {
  total = movement(goods, month)
  total.sign() * ((total.abs() + 5) / 10)
}

// Rounds tenths down to whole points, and then raises those that lost most until they meet `total`.
fn rounded_to(total: Int, tenths: [Int]) -> List<Int> {
  var figures = tenths.map(amount => amount.floor_div(10))
  by_loss = List.filled_by(tenths.size, at => at).sorted_by(at => -tenths[at].floor_mod(10))
  for at in by_loss[..total - figures.sum()] { figures[at] += 1 }
  figures
}

fn expect_true_own_table(goods: [Leaf], rules: [Rule]) {
  printed = own_table_of(goods, rules)
  columns = printed.names.map(name => read_listed_column(printed, name, goods))
  expect goods.all(good => columns.sum(column => column.count(other => other == good)) == 1)

  group_names = Set.of(rules.map(rule => rule.group)).keys()
  groups = group_names.map(name => goods.filter(good => group_of(good, rules) == name))
  pieces = groups.map(group => columns.filter(column => column.all(good => group.has(good))))
  expect pieces.flat_map(of_group => of_group) == columns

  nodes = nodes_of(goods)
  for at, group in groups {
    expect (pieces[at].size > 1) == nodes.any(node => cancels(node, group))
    expect pieces[at]
      .map(piece => nodes.find(holder_of(piece, group) else []) else nodes.size)
      .is_sorted()
    for piece in pieces[at] {
      expect not nodes.any(node => cancels(node, piece))
      name = printed.names[columns.find(piece) else panic("a piece is a column")]
      expect_piece_name(name, group_names[at], piece, group, goods)
    }
  }

  for month, row in printed.rows {
    headline = rounded_headline(goods, month)
    var expected = List<Int>()
    for at, figure in rounded_to(headline, groups.map(group => movement(group, month))) {
      expected += rounded_to(figure, pieces[at].map(piece => movement(piece, month)))
    }

    expect last_digits(row.headline, 0) == headline
    expect row.figures.map(figure => last_digits(figure, 0)) == expected
  }
}

test "in any tree, own groups are opened, named, ordered and rounded by the rules" (
  steps: Steps,
  picks: Picks,
  others: Pick,
) {
  goods = goods_of(steps)
  expect_true_own_table(goods, rules_of(picks, others, goods))
}

test "the same holds for own groups in a tree of many items" (
  steps: [Step; 16],
  picks: [Pick; 4],
  others: Pick,
) {
  goods = goods_of(steps)
  expect_true_own_table(goods, rules_of(picks, others, goods))
}

fn hides_something(group: [Leaf]) -> Bool { nodes_of(group).any(node => cancels(node, group)) }

// Judges a table with --small against the one without. It's printed in whole points, so that most
// figures are rounded.
fn expect_true_folded_table(goods: [Leaf], wanted: Int, small_tenths: Int) {
  usual = table_of(goods, wanted)
  before = Map.of(usual.names, name => (name, read_column(usual, name, goods).goods))
  foldable = usual.names.filter(name => {
    name == "All other items"
      or [0, 1].all(month => movement(before[name], month).abs() < small_tenths)
  })

  printed = table_of(goods, wanted, small: small_tenths * tenth, decimals: 0)
  columns = printed.names.map(name => read_column(printed, name, goods).goods)
  expect goods.all(good => columns.sum(column => column.count(other => other == good)) == 1)
  expect not columns.any(column => hides_something(column))
  for month, row in printed.rows {
    headline = rounded_headline(goods, month)
    expect last_digits(row.headline, 0) == headline
    expect row.figures.map(figure => last_digits(figure, 0))
      == rounded_to(headline, columns.map(column => movement(column, month)))
  }

  is_blocked = hides_something(foldable.flat_map(name => before[name]))
  if foldable.size < 2 {
    expect printed == table_of(goods, wanted, decimals: 0)
  } else if foldable == usual.names and not is_blocked {
    expect printed == table_of(goods, 1, decimals: 0)
  } else {
    kept = usual.names.filter(name => {
      not foldable.has(name)
        or (is_blocked and name != "All other items" and printed.names.has(name))
    })

    expect printed.names[..kept.size] == kept
    expect columns[..kept.size] == kept.map(name => before[name])
    left_out = kept.filter(name => foldable.has(name)).map(name => before[name])
    expect_no_more_fit(printed, kept.size, left_out, goods)
  }
}

// Only a catch-all follows the groups that were kept, and no small group that was left out fits in
// it. If there's none, no two of them fit together.
fn expect_no_more_fit(printed: Table, kept: Int, left_out: [List<Leaf>], goods: [Leaf]) {
  if printed.names.size == kept {
    for at, group in left_out {
      expect left_out[..at].all(other => hides_something(other + group))
    }
  } else {
    expect printed.names[kept..] is ["All other items"]
    others = read_listed_column(printed, "All other items", goods)
    expect left_out.all(group => hides_something(others + group))
  }
}

type SmallTenths = Int where 1 <= it <= 20
type ManyWanted = Int where 1 <= it <= 16

test "in any tree, small groups are folded unless they'd hide something" (
  steps: Steps,
  wanted: ManyWanted,
  small: SmallTenths,
) {
  expect_true_folded_table(goods_of(steps), wanted, small)
}

test "the same holds for small groups in a tree of many items" (
  steps: [Step; 16],
  wanted: ManyWanted,
  small: SmallTenths,
) {
  goods = goods_of(steps)
  expect_true_folded_table(goods, wanted, small)

  // Opposite movements often block so large a fold, so it's also tried without any.
  rising = goods.map(good => Leaf { ..good, tenths: [good.tenths[0].abs(), good.tenths[1].abs()] })
  expect_true_folded_table(rising, wanted, small)
}

test "folded groups are the catch-all even if one branch holds them all" {
  (milk, contents) = each((1, "Food"), (9, "Bread; Tea"))
  goods = [
    Leaf { path: ["Food", "Bread"], tenths: [1, 0] },
    Leaf { path: ["Food", "Milk"], tenths: [milk, 0] },
    Leaf { path: ["Food", "Tea"], tenths: [1, 0] },
    Leaf { path: ["Rent"], tenths: [9, 0] },
  ]

  expect_true_folded_table(goods, 4, 2)
  expect table_of(goods, 4, small: 2 * tenth).key["All other items"] == contents
}
