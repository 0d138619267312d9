import ./helpers { basket_of, changes_of, tenth }

fn explained(tenths: List<Int>, groups: Int) -> Breakdown {
  goods = basket_of(["Toys", "Food > Bread", "Food > Milk", "Rent", "Books"])
  explain(goods, changes_of([tenths]), Settings { groups, large: 5 * tenth, decimals: 0 })
}

test "groups are in the basket's order, with the catch-all last" {
  breakdown = explained([7, 7, 6, 14, 6], groups: 3)
  expect breakdown.titles.map(title => title.name) == ["Food", "Rent", "All other items"]
  expect breakdown.rows[0].exact == [13 * tenth, 14 * tenth, 13 * tenth]
  expect breakdown.rows[0].printed == [1, 2, 1]
  expect breakdown.rows[0].printed_headline == 4
}

test "the headline is the same for any number of groups" {
  expect explained([5, 5, 5, 5, 5], groups: each(1..=5)).rows[0].printed_headline == 3
}
