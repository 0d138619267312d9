import ./helpers { changes_of, month, tenth }

test "a group is small if it stays under the limit, up or down, in every month" {
  changes = changes_of([[2, 3, 0, 9, -8], [-2, 0, -3, 0, 0]])
  expect is_small([0], changes, 3 * tenth) and is_small([3, 4], changes, 3 * tenth)

  at_the_limit = each(1, 2)
  expect not is_small([at_the_limit], changes, 3 * tenth)
  expect is_small([at_the_limit], changes, 3 * tenth + 1)
}

fn change_of(thirtieths: [Int]) -> Change {
  by_item = points.from_floats(thirtieths.map(amount => F64(amount) / 30.0))
  Change { month: month("2025-01"), by_item: by_item else panic("a test's movements are modest") }
}

test "a nanopoint that was lost between a group's rows doesn't make it small" {
  change = change_of([1, 10, 2])
  expect change.contribution([0, 2]) == tenth - 1
  expect not is_small([0, 2], [change], tenth)
}

data Good { thirtieths: i8, is_member: Bool }

test "by exact fractions, a group at the limit isn't small, wherever its rows are" (
  goods: [Good; 12],
) {
  group = List.filled_by(goods.size, item => item).filter(item => goods[item].is_member)
  change = change_of(goods.map(good => Int(good.thirtieths)))
  reached = group.sum(item => Int(goods[item].thirtieths)).abs() * points.one_point / 30
  expect not is_small(group, [change], reached)
  expect is_small(group, [change], reached + goods.size)
}
