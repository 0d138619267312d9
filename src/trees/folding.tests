// Folding with --small, in drawn trees.
import ../helpers { tenth }
import ../table_reader { Table, last_digits }
import ./columns { read_column, read_listed_column, table_of }
import ./model {
  Leaf, Step, Steps, goods_of, hides_something, movement, rounded_headline, rounded_to,
}

// Judges a table with --small against the one without. It's printed in whole points, so that most
// figures are rounded.
fn expect_true_folded_table(goods: [Leaf], wanted: Int, small_tenths: Int) {
  usual = table_of(goods, wanted)
  before = Map.of(usual.names, name => (name, read_column(usual, name, goods).goods))
  foldable = usual.names.filter(name => {
    name == "All other items"
      or [0, 1].all(month => movement(before[name], month).abs() < small_tenths)
  })

  printed = table_of(goods, wanted, small: small_tenths * tenth, decimals: 0)
  columns = printed.names.map(name => read_column(printed, name, goods).goods)
  expect goods.all(good => columns.sum(column => column.count(other => other == good)) == 1)
  expect not columns.any(column => hides_something(column))
  for month, row in printed.rows {
    headline = rounded_headline(goods, month)
    expect last_digits(row.headline, 0) == headline
    expect row.figures.map(figure => last_digits(figure, 0))
      == rounded_to(headline, columns.map(column => movement(column, month)))
  }

  is_blocked = hides_something(foldable.flat_map(name => before[name]))
  if foldable.size < 2 {
    expect printed == table_of(goods, wanted, decimals: 0)
  } else if foldable == usual.names and not is_blocked {
    expect printed == table_of(goods, 1, decimals: 0)
  } else {
    kept = usual.names.filter(name => {
      not foldable.has(name)
        or (is_blocked and name != "All other items" and printed.names.has(name))
    })

    expect printed.names[..kept.size] == kept
    expect columns[..kept.size] == kept.map(name => before[name])
    left_out = kept.filter(name => foldable.has(name)).map(name => before[name])
    expect_no_more_fit(printed, kept.size, left_out, goods)
  }
}

// Only a catch-all follows the groups that were kept, and no small group that was left out fits in
// it. If there's none, no two of them fit together.
fn expect_no_more_fit(printed: Table, kept: Int, left_out: [List<Leaf>], goods: [Leaf]) {
  if printed.names.size == kept {
    for at, group in left_out {
      expect left_out[..at].all(other => hides_something(other + group))
    }
  } else {
    expect printed.names[kept..] is ["All other items"]
    others = read_listed_column(printed, "All other items", goods)
    expect left_out.all(group => hides_something(others + group))
  }
}

type SmallTenths = Int where 1 <= it <= 20
type ManyWanted = Int where 1 <= it <= 16

test "in any tree, small groups are folded unless they'd hide something" (
  steps: Steps,
  wanted: ManyWanted,
  small: SmallTenths,
) {
  expect_true_folded_table(goods_of(steps), wanted, small)
}

test "the same holds for small groups in a tree of many items" (
  steps: [Step; 16],
  wanted: ManyWanted,
  small: SmallTenths,
) {
  goods = goods_of(steps)
  expect_true_folded_table(goods, wanted, small)

  // Opposite movements often block so large a fold, so it's also tried without any.
  rising = goods.map(good => Leaf { ..good, tenths: [good.tenths[0].abs(), good.tenths[1].abs()] })
  expect_true_folded_table(rising, wanted, small)
}

test "folded groups are the catch-all even if one branch holds them all" {
  (milk, contents) = each((1, "Food"), (9, "Bread; Tea"))
  goods = [
    Leaf { path: ["Food", "Bread"], tenths: [1, 0] },
    Leaf { path: ["Food", "Milk"], tenths: [milk, 0] },
    Leaf { path: ["Food", "Tea"], tenths: [1, 0] },
    Leaf { path: ["Rent"], tenths: [9, 0] },
  ]

  expect_true_folded_table(goods, 4, 2)
  expect table_of(goods, 4, small: 2 * tenth).key["All other items"] == contents
}
