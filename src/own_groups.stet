// The groups that a team names for itself, read from a CSV file such as this one:
//
//     group,path,color
//     Energy,Housing > Home energy,#e07b39
//     Energy,Transport > Motor fuel,
//     Core,,
import ./basket { Basket, Item }
import ./grouping { Group, times_in }
import ./linking { Change }
import ./sheet { Sheet }
import ./spelling { Spellings }

// The groups are in the order in which the file first names them.
pub type OwnGroups {
  pub readonly names: List<Text>,    // by group
  pub readonly colors: List<Text?>,  // by group, where the file gives one
  pub readonly owners: List<Int>,    // each item's group
}
  claim @colors.size == @names.size
  claim every owner in @owners { 0 <= owner < @names.size }

// Each group's items.
pub fn OwnGroups.members(self) -> List<Group> {
  claim result.size == @names.size
  claim every at, group in result {
    every item: Item { times_in(group, item) == Int(@owners.get(item) == at) }
  }

  claim every item in 0..@owners.size { result.sum(group => times_in(group, item)) == 1 }
  claim every change: Change {
    if change.for_printing.size == @owners.size {
      result.sum(group => change.spec_for_printing(group)) == change.for_printing.sum()
    }
  }

  var groups = List.filled(@names.size, List<Item>())
  for next, owner in @owners {
    invariant every at, group in groups {
      every item: Item {
        times_in(group, item) == Int(item < next and @owners.get(item) == at)
      }
    }

    invariant every item: Item {
      groups.sum(group => times_in(group, item)) == Int(0 <= item < next)
    }

    invariant every change: Change {
      if change.for_printing.size == @owners.size {
        groups.sum(group => change.spec_for_printing(group)) == change.for_printing[..next].sum()
      }
    }

    groups[owner].push(next)
  }

  groups
}

pub type Problem =
  | bad_header
  | blank_name(line: Int)
  | name_has_level(line: Int, name: Text)
  | unknown_path(line: Int, cell: Text)
  | repeated_path(line: Int)
  | bad_color(line: Int, cell: Text)
  | second_color(line: Int, name: Text)
  | color_taken(line: Int, color: Text)
  | not_covered(code: Text)
  | no_items(name: Text)

pub Problem is Shown {
  fn text(self) -> LogLine {
    match self {
      :bad_header => "the header must be group,path or group,path,color"
      :blank_name(line) => "line {line}: the group's name is blank"
      :name_has_level(line, name) => "line {line}: the group's name {name} can't have a >"
      :unknown_path(line, cell) => "line {line}: {cell} isn't the whole path of a branch or an item"
      :repeated_path(line) => "line {line}: an earlier line has the same path"
      :bad_color(line, cell) => "line {line}: the color {cell} isn't # and six hex digits"
      :second_color(line, name) => "line {line}: the group {name} already has another color"
      :color_taken(line, color) => "line {line}: another group already has the color {color}"
      :not_covered(code) => "no row covers the item {code}"
      :no_items(name) => "the group {name} is left without items"
    }
  }
}

pub fn parse(text: Str, basket: Basket) -> OwnGroups {
  var rows = Sheet(text)
  has_colors = match rows.headings.map(heading => heading.lower_ascii()) {
    ["group", "path"] => false
    ["group", "path", "color"] => true
    else => fail Problem.bad_header
  }

  known = Map.of(
    basket.branches,
    branch => (branch.path.map(name => spelling.as_seen(name)), branch.path),
  )

  var spellings = Spellings(), positions = Map<Text, Int>(), colors = Map<Text, Text>()
  var by_path = Map<List<Text>, Int>()
  while rows.next() {
    invariant every _, group in positions { 0 <= group < positions.size }
    invariant every _, group in by_path { 0 <= group < positions.size }

    line = rows.line()
    name = spellings.settle(rows.cell(0)) else fail Problem.blank_name(line)
    if rows.cell(0).has('>') { fail Problem.name_has_level(line, name) }

    path = parse_path(rows.cell(1), line, known)
    if by_path.has(path) { fail Problem.repeated_path(line) }
    by_path[path] = positions.get_or_insert(name, positions.size)

    if has_colors and parse_color(rows.cell(2), line) is some(color) {
      give_color(edit colors, name, color, line)
    }
  }

  names = positions.keys()
  owners = find_owners(basket, by_path)
  for group, name in names {
    if not owners.has(group) { fail Problem.no_items(name) }
  }

  OwnGroups { names, colors: names.map(name => colors.get(name)), owners }
}

// `known` leads from how a path looks to how the basket spells it. The whole basket's is empty.
fn parse_path(cell: Str, line: Int, known: Map<List<Text>, List<Text>>) -> List<Text> {
  seen = cell.split('>').map(name => spelling.as_seen(name))
  if seen is [""] { return [] }
  known.get(seen) else fail Problem.unknown_path(line, cell)
}

fn parse_color(cell: Str, line: Int) -> Text? {
  if cell.is_blank() { return none }
  color = cell.trim().lower_ascii()
  if color.size == 7 and color.strip_prefix("#")?.parse_digits(16) is not none { return color }
  fail Problem.bad_color(line, cell)
}

fn give_color(edit colors: Map<Text, Text>, name: Str, color: Str, line: Int) {
  if colors.get(name) == color { return }
  if colors.has(name) { fail Problem.second_color(line, name) }
  if colors.any((_, other) => other == color) { fail Problem.color_taken(line, color) }
  colors[name] = color
}

fn find_owners(basket: Basket, by_path: Map<List<Text>, Int>) -> List<Int> {
  claim if succeeds {
    result.size == basket.codes.size
      and every item, owner in result { find_owner(basket.paths[item], by_path) == owner }
  }

  claim if succeeds {
    every owner in result {
      any _, group in by_path { group == owner }
    }
  }

  List.filled_by(basket.codes.size, item => {
    find_owner(basket.paths[item], by_path) else fail Problem.not_covered(basket.codes[item])
  })
}

// An item goes by the longest path that covers it.
fn find_owner(path: [Text], by_path: Map<List<Text>, Int>) -> Int? {
  claim if result is some(owner) {
    any _, group in by_path { group == owner }
  }

  claim (result is none) == every depth in 0..=path.size { not by_path.has(path[..depth]) }
  claim every depth in 0..=path.size {
    is_longest = every longer in depth + 1..=path.size { not by_path.has(path[..longer]) }
    if is_longest and by_path.has(path[..depth]) { result == by_path.get(path[..depth]) }
  }

  for depth in reverse 0..path.size + 1 {
    if by_path.get(path[..depth]) is some(group) { return group }
  }

  none
}
