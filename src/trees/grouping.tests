// The groups that the program chooses for drawn trees.
import ../table_reader { last_digits }
import ./columns { read_column, table_of }
import ./model { Leaf, Node, Step, Steps, cancels, goods_of, movement, nodes_of, sides }

fn could_be_split_off(node: Node, group: [Leaf]) -> Bool {
  months = sides(node, group)
  months.any(((inside, _)) => inside != 0) and months.any(((_, rest)) => rest != 0)
}

pub fn expect_true_table(goods: [Leaf], wanted: Int) {
  printed = table_of(goods, wanted)
  columns = printed.names.map(name => read_column(printed, name, goods))
  for good in goods {
    expect columns.flat_map(column => column.goods).count(other => other == good) == 1
  }

  for month, row in printed.rows {
    expect row.figures.map(figure => last_digits(figure, 1))
      == columns.map(column => movement(column.goods, month))
    expect last_digits(row.headline, 1) == movement(goods, month)
  }

  nodes = nodes_of(goods)
  expect columns.map(column => nodes.find(column.holder) else nodes.size).is_sorted()
  for column in columns {
    // While a place is free, whatever moves is named.
    is_still = column.goods.all(good => good.tenths == [0, 0])
    expect columns.size >= wanted or column.goods.size == 1 or is_still

    for node in nodes {
      expect not cancels(node, column.goods)
      expect columns.size >= wanted or not could_be_split_off(node, column.goods)
    }
  }
}

type Wanted = Int where 1 <= it <= 6

test "in any tree, a reader finds each item in one column, which hides nothing" (
  steps: Steps,
  wanted: Wanted,
) {
  expect_true_table(goods_of(steps), wanted)
}

test "the same holds in a tree of many items" (steps: [Step; 16], wanted: Wanted) {
  expect_true_table(goods_of(steps), wanted)
}

test "without opposite movements, there are no more groups than were asked for" (
  steps: [Step; 16],
  wanted: Wanted,
) {
  rising = goods_of(steps).map(good => Leaf { ..good, tenths: [good.tenths[0].abs(), 0] })
  expect table_of(rising, wanted).names.size <= wanted
}
