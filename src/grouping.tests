import ./helpers { basket_of, changes_of, tenth }

const paths: List<Text> = [
  "Food > Bread",
  "Food > Milk",
  "Home > Rent",
  "Home > Energy > Gas",
  "Home > Energy > Oil",
  "Toys",
]

// A movement of half a point is large.
fn opened(tenths: List<List<Int>>) -> List<Group> {
  goods = basket_of(paths)
  changes = changes_of(tenths)
  evidence = Evidence { branches: goods.branches, changes, large: 5 * tenth }
  evidence.open_up([0, 1, 2, 3, 4, 5]).sorted()
}

test "a group stays shut while its movements agree, or one side is small" {
  expect opened([[9, 9, 9, 9, 9, 9], [-9, -9, 0, -9, -9, -9]]) == [[0, 1, 2, 3, 4, 5]]
  expect opened([[0, 0, 90, -4, 0, 0]]) == [[0, 1, 2, 3, 4, 5]]
}

test "movements that cancel exactly are found at any depth, in any one month" {
  still: List<Int> = [0, 0, 0, 0, 0, 0]
  expect opened([still, [0, 0, 0, 5, -5, 0], still]) == [[0, 1, 2, 4, 5], [3]]
}

test "small movements count when their branch adds them up" {
  expect opened([[1, 1, 9, -3, -3, 1]]) == [[0, 1, 2, 5], [3, 4]]
}

test "a branch that was taken out is opened in turn" {
  expect opened([[9, 9, 9, -20, -20, 9], [0, 0, 0, 6, -6, 0]]) == [[0, 1, 2, 5], [3], [4]]
}
