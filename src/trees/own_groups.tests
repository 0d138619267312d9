// A team's own groups, in drawn trees.
import csv
import ../own_breakdown
import ../own_groups
import ../table_reader { Table, last_digits }
import ./columns { node_named, read_back, read_listed_column }
import ./model {
  Leaf, Name, Node, Step, Steps, below, cancels, goods_of, movement, nodes_of, rounded_headline,
  rounded_to,
}

// A row of a team's groups file.
data Rule { group: Text, path: Node }
data Pick { node: u8, group: Name }
type Picks = List<Pick> where it.size <= 6

fn group_of(good: Leaf, rules: [Rule]) -> Text {
  covering = rules.filter(rule => not below(rule.path, [good]).is_empty())
  (covering.max_by(rule => rule.path.size) else panic("one rule covers everything")).group
}

// A file is refused if it repeats a path or leaves a group without items, so such rows are left
// out.
fn rules_of(picks: [Pick], others: Pick, goods: [Leaf]) -> List<Rule> {
  nodes = nodes_of(goods)
  var rules = List<Rule>()
  for pick in picks {
    path = nodes[Int(pick.node) % nodes.size]
    if rules.all(rule => rule.path != path) { rules.push(Rule { group: pick.group.text, path }) }
  }

  rules.insert(Int(others.node) % (rules.size + 1), Rule { group: others.group.text, path: [] })
  rules.filter(rule => goods.any(good => group_of(good, rules) == rule.group))
}

// It's printed in whole points, so that most figures are rounded.
fn own_table_of(goods: [Leaf], rules: [Rule]) -> Table {
  var file = "group,path\n"
  for rule in rules {
    csv.add_exact_row(edit file, [rule.group, rule.path.join(">")], ',')
  }

  read_back(goods, evidence => {
    own_breakdown.explain(evidence, own_groups.parse(file, evidence.basket), decimals: 0)
  })
}

// The branch that a piece is named by, or none for the rest of the group.
fn holder_of(piece: [Leaf], group: [Leaf]) -> Node? {
  holders = nodes_of(piece).filter(node => below(node, piece) == piece)
  lowest = try holders.max_by(node => node.size)
  if below(lowest, group) == group { none } else { lowest }
}

fn expect_piece_name(name: Str, group_name: Str, piece: [Leaf], group: [Leaf], goods: [Leaf]) {
  is_plain = group_name is "Food" | "Home" | "Gas" | "Rent" | "Other"
  shown = if is_plain { "{group_name}" } else { `"` + group_name.replace(`"`, `""`) + `"` }
  if holder_of(piece, group) is some(holder) {
    start = if below(holder, group).size > piece.size { "{shown} > Rest of " } else { "{shown} > " }
    expect name.strip_prefix(start) is some(branch) and node_named(branch, goods) == holder
  } else {
    expect name == if piece.size == group.size { shown } else { "Rest of {shown}" }
  }
}

fn expect_true_own_table(goods: [Leaf], rules: [Rule]) {
  printed = own_table_of(goods, rules)
  columns = printed.names.map(name => read_listed_column(printed, name, goods))
  expect goods.all(good => columns.sum(column => column.count(other => other == good)) == 1)

  group_names = Set.of(rules.map(rule => rule.group)).keys()
  groups = group_names.map(name => goods.filter(good => group_of(good, rules) == name))
  pieces = groups.map(group => columns.filter(column => column.all(good => group.has(good))))
  expect pieces.flat_map(of_group => of_group) == columns

  nodes = nodes_of(goods)
  for at, group in groups {
    expect (pieces[at].size > 1) == nodes.any(node => cancels(node, group))
    expect pieces[at]
      .map(piece => nodes.find(holder_of(piece, group) else []) else nodes.size)
      .is_sorted()
    for piece in pieces[at] {
      expect not nodes.any(node => cancels(node, piece))
      name = printed.names[columns.find(piece) else panic("a piece is a column")]
      expect_piece_name(name, group_names[at], piece, group, goods)
    }
  }

  for month, row in printed.rows {
    headline = rounded_headline(goods, month)
    var expected = List<Int>()
    for at, figure in rounded_to(headline, groups.map(group => movement(group, month))) {
      expected += rounded_to(figure, pieces[at].map(piece => movement(piece, month)))
    }

    expect last_digits(row.headline, 0) == headline
    expect row.figures.map(figure => last_digits(figure, 0)) == expected
  }
}

test "in any tree, own groups are opened, named, ordered and rounded by the rules" (
  steps: Steps,
  picks: Picks,
  others: Pick,
) {
  goods = goods_of(steps)
  expect_true_own_table(goods, rules_of(picks, others, goods))
}

test "the same holds for own groups in a tree of many items" (
  steps: [Step; 16],
  picks: [Pick; 4],
  others: Pick,
) {
  goods = goods_of(steps)
  expect_true_own_table(goods, rules_of(picks, others, goods))
}
