import ./helpers { basket_of }

const paths: List<Text> = [
  "Food > Bread",
  "Food > Other",
  "Home > Energy > Gas",
  "Home > Energy > Oil",
  "Home > Rent",
  "Home > Other",
]

fn title_of(group: [Item]) -> Title { title(basket_of(paths), group) }

test "a whole branch has its own name" {
  expect title_of([0]) == Title { name: "Bread", contents: [], is_catch_all: false }
  expect title_of([2, 3]).name == "Energy"
  expect title_of([0, 1, 2, 3, 4, 5]).name == "All items"
}

test "a name that's used twice takes its path" { expect title_of([1]).name == "Food > Other" }

test "a part of a branch never passes for all of it" {
  expect title_of([2, 3, 4])
    == Title { name: "Rest of Home", contents: ["Energy", "Rent"], is_catch_all: false }
  expect title_of([0, 1, 3])
    == Title { name: "All other items", contents: ["Food", "Oil"], is_catch_all: true }
}

test "a name that only looks like one that we make up is quoted too" {
  name = each("All items", "All other items", "Headline", "Rest of Food")
  at = each(0..=name.size)
  written = "{name[..at]}{each("\u{200b}", "\u{ad}", "\u{feff}")}{name[at..]}"
  expect title(basket_of([written, "Toys"]), [0]).name.starts_with(`"`)
}

// The name, and what its line under the table lists.
fn own_title_of(name: Str, group: [Item], piece: [Item]) -> (Text, Text) {
  found = own_title(basket_of(paths), name, group, piece)
  (found.name, found.contents.join("; "))
}

test "an own group lists its branches, unless that would only repeat its name" {
  expect own_title_of("Food", [0, 1], [0, 1]) == ("Food", "")
  expect own_title_of("Food", [0], [0]) == ("Food", "Bread")
  expect own_title_of("Food", [0, 1, 5], [0, 1, 5]) == ("Food", "Food; Home > Other")
  expect own_title(basket_of(["Caf\u{e9}"]), "Cafe\u{301}", [0], [0]).contents.is_empty()
}

test "a piece is named by the lowest branch that holds it" {
  core: List<Item> = [1, 2, 3, 4]
  expect own_title_of("Core", core, [2]) == ("Core > Gas", "Gas")
  expect own_title_of("Core", core, [1]) == ("Core > Food > Other", "Food > Other")
  expect own_title_of("Core", core, [3, 4]) == ("Core > Rest of Home", "Oil; Rent")
  expect own_title_of("Core", core, [1, 4]) == ("Rest of Core", "Food > Other; Rent")
}

test "a piece isn't the rest of a branch that it shares only with other groups" {
  expect own_title_of("Core", [1, 2, 4], [2, 4]) == ("Core > Home", "Gas; Rent")
}

test "a piece whose branch holds the whole group is the rest of the group" {
  expect own_title_of("Bills", [2, 3, 4], [3, 4]) == ("Rest of Bills", "Oil; Rent")
}

test "an own group's name is quoted as a branch's is, in its pieces' names too" {
  expect own_title_of("Rest of Core", [0], [0]).0 == `"Rest of Core"`
  expect own_title_of("Headline", [0, 2, 4], [0, 4]).0 == `Rest of "Headline"`
  expect own_title_of(`A; "B"`, [0, 2], [2]).0 == `"A; ""B""" > Gas`
}
