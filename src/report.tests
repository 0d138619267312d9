import ./table_reader { Table }
import ./trees/columns { table_of }
import ./trees/grouping { expect_true_table }
import ./trees/model { Leaf }

// The first item rises most, and gets a column beside the one for the others.
fn two_columns(paths: [Text]) -> Table {
  goods = List.filled_by(paths.size, at => Leaf {
    path: paths[at].split_text(" > ").map(name => "{name}"),
    tenths: [if at == 0 { 9 } else { 1 }, 0],
  })

  expect_true_table(goods, 2)
  table_of(goods, 2)
}

test "a branch can't pass for a group that the program named" {
  expect two_columns(["All other items", "A", "B"]).names
    == [`"All other items"`, "All other items"]
  expect two_columns(["All items", "A"]).names == [`"All items"`, "A"]
  expect two_columns(["Headline", "A"]).names == [`"Headline"`, "A"]
  expect two_columns(["Food > Rest of Food", "Food > A", "Food > B"]).names
    == ["Rest of Food", `"Rest of Food"`]
}

test "one name under the table can't pass for two" {
  expect two_columns(["Gas", "Gas; Rent", "Rent", `27" screens`]).key.values()
    == [`"Gas; Rent"; Rent; 27" screens`]
}
