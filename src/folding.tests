import ./helpers { basket_of, changes_of, month, tenth }

test "a group is small if it stays under the limit, up or down, in every month" {
  changes = changes_of([[2, 3, 0, 9, -8], [-2, 0, -3, 0, 0]])
  expect is_small([0], changes, 3 * tenth) and is_small([3, 4], changes, 3 * tenth)

  at_the_limit = each(1, 2)
  expect not is_small([at_the_limit], changes, 3 * tenth)
  expect is_small([at_the_limit], changes, 3 * tenth + 1)
}

fn change_of(thirtieths: [Int]) -> Change {
  Change.of(month("2025-01"), thirtieths.map(amount => F64(amount) / 30.0))
    else panic("a test's movements are modest")
}

test "a nanopoint that was lost between a group's rows doesn't make it small" {
  change = change_of([1, 10, 2])
  expect change.sum_for_printing([0, 2]) == tenth - 1
  expect not is_small([0, 2], [change], tenth)
}

data BasketRow { thirtieths: i8, is_member: Bool }

test "by exact fractions, a group at the limit isn't small, wherever its rows are" (
  goods: [BasketRow; 12],
) {
  group = List.filled_by(goods.size, item => item).filter(item => goods[item].is_member)
  change = change_of(goods.map(good => Int(good.thirtieths)))
  reached = group.sum(item => Int(goods[item].thirtieths)).abs() * points.one_point / 30
  expect not is_small(group, [change], reached)
  expect is_small(group, [change], reached + 2)
}

// Returns the items that are merged. Each is a group, half a point is large, and under one is
// small.
fn merged(tenths: List<List<Int>>, catch_all: Group? = none, paths: List<Text>? = none) -> Group? {
  groups = List.filled_by(tenths[0].size, item => List.filled(1, item))
  goods = basket_of(paths else List.filled_by(groups.size, item => "Item {item}"))
  changes = changes_of(tenths)
  evidence = Evidence { basket: goods, changes, large: 5 * tenth }
  merge(groups, try choose(evidence, groups, catch_all, 10 * tenth))
}

test "small groups are merged with each other, and with a catch-all of any size" {
  expect merged([[1, 10, -2, 30]]) == [0, 2]
  expect merged([[1, 10, -2, 30]], catch_all: [3]) == [0, 2, 3]
  expect merged([[1, 10, 20, 3]], catch_all: [3]) == [0, 3]
}

test "nothing changes unless there are two groups to merge" {
  expect merged([[1, 10, 30]]) is none
  expect merged([[10, 10, each(3, 30)]], catch_all: [2]) is none
}

test "small groups stay out if they'd hide large opposite movements" {
  expect merged([[5, -5]]) is none
  expect merged([[0, 30], [-5, 30]], catch_all: [1]) is none
  expect merged([[0, 30], [-4, 30]], catch_all: [1]) == [0, 1]
}

test "if they can't all go in, the thinnest go first, and the earlier in a tie" {
  expect merged([[-4, -2, -2, -2, 30]], catch_all: [4]) == [1, 2, 4]
  expect merged([[7, -6, 1, 1]]) == [1, 2, 3]
}

test "a branch's groups can add up to a large movement" {
  paths: List<Text> = ["Food > Bread", "Food > Milk", "Fuel > Gas", "Fuel > Oil"]
  expect merged([[3, 3, -3, -3]]) == [0, 1, 2, 3]
  expect merged([[3, 3, -3, -3]], paths: paths) == [0, 1, 2]
}

test "the others are merged even if the thinnest fits with none of them" {
  expect merged([[-5, 6, 7]]) == [1, 2]
}

test "a group that was turned away goes in once a later one offsets it" {
  expect merged([[-2, -3, 4, -9, 30]], catch_all: [4]) == [0, 1, 2, 4]
}
