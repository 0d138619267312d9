import ./helpers { basket_of }

fn title_of(group: [Item]) -> Title {
  paths: List<Text> = [
    "Food > Bread",
    "Food > Other",
    "Home > Energy > Gas",
    "Home > Energy > Oil",
    "Home > Rent",
    "Home > Other",
  ]
  title(basket_of(paths), group)
}

test "a whole branch has its own name" {
  expect title_of([0]) == Title { name: "Bread", contents: [], is_catch_all: false }
  expect title_of([2, 3]).name == "Energy"
  expect title_of([0, 1, 2, 3, 4, 5]).name == "All items"
}

test "a name that's used twice takes its path" { expect title_of([1]).name == "Food > Other" }

test "a part of a branch never passes for all of it" {
  expect title_of([2, 3, 4])
    == Title { name: "Rest of Home", contents: ["Energy", "Rent"], is_catch_all: false }
  expect title_of([0, 1, 3])
    == Title { name: "All other items", contents: ["Food", "Oil"], is_catch_all: true }
}

test "a name that only looks like one that we make up is quoted too" {
  name = each("All items", "All other items", "Headline", "Rest of Food")
  at = each(0..=name.size)
  written = "{name[..at]}{each("\u{200b}", "\u{ad}", "\u{feff}")}{name[at..]}"
  expect title(basket_of([written, "Toys"]), [0]).name.starts_with(`"`)
}
