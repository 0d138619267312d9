import ./helpers { basket_of, changes_of, tenth }

const paths: List<Text> = [
  "Food > Bread",
  "Food > Milk",
  "Home > Rent",
  "Home > Energy > Gas",
  "Home > Energy > Oil",
  "Toys",
]

// A movement of half a point is large.
fn groups_for(tenths: List<List<Int>>, wanted: Int = 1) -> List<Group> {
  goods = basket_of(paths)
  changes = changes_of(tenths)
  evidence = Evidence { basket: goods, changes, large: 5 * tenth }
  evidence.choose_groups([0, 1, 2, 3, 4, 5], wanted).sorted()
}

test "a group stays shut while its movements agree, or one side is small" {
  expect groups_for([[9, 9, 9, 9, 9, 9], [-9, -9, 0, -9, -9, -9]]) == [[0, 1, 2, 3, 4, 5]]
  expect groups_for([[0, 0, 90, -4, 0, 0]]) == [[0, 1, 2, 3, 4, 5]]
}

test "movements that cancel exactly are found at any depth, in any one month" {
  still: List<Int> = [0, 0, 0, 0, 0, 0]
  expect groups_for([still, [0, 0, 0, 5, -5, 0], still]) == [[0, 1, 2, 4, 5], [3]]
}

test "small movements count when their branch adds them up" {
  expect groups_for([[1, 1, 9, -3, -3, 1]]) == [[0, 1, 2, 5], [3, 4]]
}

test "a branch that was taken out is opened in turn" {
  expect groups_for([[9, 9, 9, -20, -20, 9], [0, 0, 0, 6, -6, 0]]) == [[0, 1, 2, 5], [3], [4]]
}

test "the largest branches get the colors, however deep they are" {
  month: List<Int> = [3, 3, 2, 10, 1, 1]
  expect groups_for([month], wanted: 2) == [[0, 1, 2, 4, 5], [3]]
  expect groups_for([month], wanted: 3) == [[0, 1], [2, 4, 5], [3]]
}

test "a rise and a later fall both earn a color" {
  expect groups_for([[1, 1, 3, 0, 0, 4], [0, 0, 0, 0, 0, -4], [0, 0, 0, 2, 0, 0]], wanted: 2)
    == [[0, 1, 2, 3, 4], [5]]
}

test "in a tie for opening a group, the first branch wins, whichever month it moves in" {
  (toys_fall, food_falls) = ([3, 0, 3, 0, 0, -5], [-5, 0, 3, 0, 0, 3])
  months = each([toys_fall, food_falls], [food_falls, toys_fall])
  expect groups_for([months[0], months[1]]) == [[0, 1], [2, 3, 4, 5]]
}

test "in a tie for a color, the first branch wins, whichever group it's in" {
  expect groups_for([[3, 0, 3, 3, 3, 3]], wanted: 3) == [[0, 1], [2, 3, 4], [5]]
}

test "a part that ties for a color, but is too slight to count as moving, doesn't get it" {
  goods = basket_of(["A", "B", "C"])
  changes = [Change.of(helpers.month("2025-01"), [4e-11, 6e-11, 6e-11]) else panic("they're tiny")]
  evidence = Evidence { basket: goods, changes, large: tenth }
  expect evidence.choose_groups([0, 1, 2], 2).sorted() == [[0, 2], [1]]
}

test "items that never move aren't parted from each other" {
  expect groups_for([[0, 0, 0, 0, 0, 0]], wanted: 6).size == 1
  expect groups_for([[4, 0, 0, 0, 0, 3]], wanted: 6) == [[0], [1], [2, 3, 4], [5]]
}

test "spare places go by area, whatever the signs, and to the earlier item in a tie" {
  expect groups_for([[4, 0, 0, 0, 0, 3], [0, 0, 0, 0, 0, -2]], wanted: 3)
    == [[0, 1], [2, 3, 4], [5]]
  expect groups_for([[4, 0, 0, 0, 0, 3], [0, 0, 0, 0, 0, -1]], wanted: 3)
    == [[0], [1], [2, 3, 4, 5]]
}

type Tenths = Int where -9 <= it <= 9
type Wanted = Int where 1 <= it <= 7

test "no group is empty, or holds one item that soars and one that plunges" (
  months: [[Tenths; 6]; 2],
  wanted: Wanted,
) {
  groups = groups_for(months.map(month => month.map(amount => Int(amount))), wanted)
  expect groups.flat_map(group => group).sorted() == [0, 1, 2, 3, 4, 5]
  for group in groups {
    expect not group.is_empty()
    for month in months {
      expect not (group.any(item => month[item] >= 5) and group.any(item => month[item] <= -5))
    }
  }
}
