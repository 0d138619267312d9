import ./helpers { basket_file, basket_of, changes_of, month, prices_file, read_files, tenth }

fn explained(tenths: List<Int>, groups: Int) -> Breakdown {
  goods = basket_of(["Toys", "Food > Bread", "Food > Milk", "Rent", "Books"])
  changes = changes_of([tenths])
  explain(Evidence { basket: goods, changes, large: 5 * tenth }, Settings { groups, decimals: 0 })
}

test "groups are in the basket's order, with the catch-all last" {
  breakdown = explained([7, 7, 6, 14, 6], groups: 3)
  expect breakdown.titles.map(title => title.name) == ["Food", "Rent", "All other items"]
  expect breakdown.rows[0].unrounded == [13 * tenth, 14 * tenth, 13 * tenth]
  expect breakdown.rows[0].printed == [1, 2, 1]
  expect breakdown.rows[0].printed_headline == 4
}

test "the headline is the same for any number of groups" {
  expect explained([5, 5, 5, 5, 5], groups: each(1..=5)).rows[0].printed_headline == 3
}

// The numbers are few and small, so that groups often tie. A branch's items may be rows apart.
data BranchItem { branch: Few, weight: Few, percent: Rise }
type Few = Int where 1 <= it <= 3
type Rise = Int where -2 <= it <= 4
type BranchItems = List<BranchItem> where 1 <= it.size <= 10
type Wanted = Int where 1 <= it <= 10

fn from_prices(goods: [BranchItem], settings: Settings) -> Breakdown {
  paths = List.filled_by(goods.size, item => "Branch {goods[item].branch} > {item}")
  weights = basket_file(paths, [2024], (item, _) => "{goods[item].weight}")
  months = [month("2023-12"), month("2024-12")]
  indexes = prices_file(goods.size, months, (item, at) => "{[100, 100 + goods[item].percent][at]}")
  (tree, changes) = read_files(weights, indexes, months[1..])
  explain(Evidence { basket: tree, changes, large: 100 * tenth }, settings)
}

// Each group's contribution is its share divided by `total_weight`, in last digits, with no error.
fn expect_fair_rounding(goods: [BranchItem], groups: Int, decimals: Decimals) {
  breakdown = from_prices(goods, Settings { groups, decimals })
  total_weight = goods.sum(good => Int(good.weight))
  shares = breakdown.groups.map(group => {
    Int(10).pow(decimals) * group.sum(item => goods[item].weight * goods[item].percent)
  })

  losses = shares.map(share => share.floor_mod(total_weight))
  printed = breakdown.rows[0].printed
  went_up = List.filled_by(shares.size, at => printed[at] * total_weight > shares[at])
  for up in 0..shares.size {
    for down in 0..shares.size {
      if went_up[up] and not went_up[down] {
        expect losses[up] > losses[down] or (losses[up] == losses[down] and up < down)
      }
    }
  }
}

test "by exact fractions, those that lose most are rounded up, and the earlier in a tie" (
  goods: BranchItems,
  groups: Wanted,
  decimals: Decimals,
) {
  expect_fair_rounding(goods, groups, decimals)
}

test "among equal items, the first ones are rounded up" {
  (count, percent, decimals) = (each(2..=10), each(-2, -1, 1, 2), each(0..=6))
  expect_fair_rounding(
    List.filled(count, BranchItem { branch: 1, weight: 1, percent }),
    count,
    decimals,
  )
}
