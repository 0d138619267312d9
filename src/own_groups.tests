import csv
import ./helpers { basket_of }

const paths: List<Text> = [
  "Caf\u{e9} > Tea",
  "Home > Rent",
  "Home > Home energy > Gas",
  "Home > Home energy > Oil",
  "Petrol",
]

fn parse_file(text: Str) -> OwnGroups { parse(text, basket_of(paths)) }
fn parse_rows(rows: Str) -> OwnGroups { parse_file("group,path,color\n{rows}") }

test "groups are in the order in which they're first named, and any row may give the color" {
  own = parse_rows("""
    Energy,Petrol,
    Core,,

    Energy ,"Home>Home energy", #E07B39
    Energy,Home > Home energy > Gas,#e07b39
    """)
  expect own.names == ["Energy", "Core"] and own.colors == ["#e07b39", none]
  expect own.members() == [[2, 3, 4], [0, 1]]
}

test "an item goes by the longest path that covers it, whatever the rows' order" {
  var left: List<Text> = ["A,,", "B,Home,", "C,Home > Home energy,", "A,Home > Home energy > Oil,"]
  rows = [left.remove(each(0..4)), left.remove(each(0..3)), left.remove(each(0..2)), left.remove(0)]
  own = parse_rows(rows.join("\n"))
  expect own.owners.map(group => own.names[group]) == ["A", "B", "C", "A", "A"]
}

test "the color column is optional, and no other is allowed" {
  expect parse_file("\u{feff} Group ,PATH\r\nCore,\r\n").colors == [none]
  header = each("", "group", "path,group", "group,path,colour", "group,path,color,note")
  expect parse_file(header) fails Problem.bad_header
  expect parse_rows("Core,") fails csv.ParseError { line: 2, kind: :wrong_cell_count }
}

test "names that look the same are one name, in groups and in paths" {
  own = parse_rows("""
    Th\u{e9}  vert,Cafe\u{301},
    The\u{301}\u{a0}vert\u{200b},Home > Home\u{a0}en\u{ad}ergy,
    th\u{e9} vert,\u{a0}\u{200b},
    """)
  expect own.names == ["Th\u{e9} vert", "th\u{e9} vert"] and own.owners == [0, 1, 0, 0, 1]
}

test "a group's name can't be blank, or pass for a piece's" {
  expect parse_rows("Core,,\n{each("", " ", "\u{200b}")},Home,") fails Problem.blank_name(3)
  expect parse_rows("Core > Gas,,") fails Problem.name_has_level(2, "Core > Gas")
}

test "a path must be a whole one from the basket" {
  path = each("Rent", "home", "Home >", "> Home", ">", "Home > > Rent", "Petrol > Diesel")
  expect parse_rows("Core,,\n\nOther,{path},") fails Problem.unknown_path(4, _)
}

test "a path can't be repeated, even for the same group or in another spelling" {
  (first, second) = each(("", " "), ("Home > Rent", "Home>Rent"), ("Caf\u{e9}", "Cafe\u{301}"))
  expect parse_rows("A,{first},\n{each("A", "B")},{second},") fails Problem.repeated_path(3)
}

test "a color is # and six hex digits" {
  color =
    each("red", "#abc", "e07b39", "0e07b39", "#e07b3g", "#e07b39ff", "#+07b39", "#e0_b39", "#1234é")
  expect parse_rows("Core,,{color}") fails Problem.bad_color(2, _)
}

test "a group has one color, and a color has one group" {
  expect parse_rows("A,,#00aa00\nA,Home,\nA,Petrol,#00aa01") fails Problem.second_color(4, "A")
  expect parse_rows("A,,#00aa00\nB,Home,#00AA00") fails Problem.color_taken(3, "#00aa00")
}

test "every item needs a group, and every group an item" {
  expect parse_rows("") fails Problem.not_covered("0")
  expect parse_rows("A,Caf\u{e9},\nB,Home,") fails Problem.not_covered("4")
  expect parse_rows("A,Caf\u{e9},\nB,Caf\u{e9} > Tea,\nB,,") fails Problem.no_items("A")
  expect parse_rows("A,Caf\u{e9},\nA,Home,\nA,Petrol,\nB,,") fails Problem.no_items("B")
}
