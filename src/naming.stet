// Names each group after the lowest branch that holds all of its items.
import ./basket { Basket, Branch, Item }
import ./spelling

pub data Title {
  name: Text,
  contents: List<Text>,  // the branches in it, if its name doesn't say which they are
  is_catch_all: Bool,    // whether it's what is left of the whole basket
}

// A reader who knows the tree can tell from the title exactly which items are in the group.
pub spec fn Title.describes(self, basket: Basket, group: [Item]) -> Bool {
  if @is_catch_all {
    return @name == "All other items" and lists(basket, @contents, group)
  }

  is_everything = every item in 0..basket.codes.size { group.has(item) }
  (@name == "All items" and @contents.is_empty() and is_everything)
    or any branch in basket.branches {
      name = branch_name(basket, branch)
      (@name == name and @contents.is_empty() and make_up(basket, [branch], group))
        or (@name == "Rest of " + name
          and holds(basket, branch, group)
          and lists(basket, @contents, group))
    }
}

// An own group or piece lists its branches, unless it's just one, whose name looks like its own.
pub spec fn Title.lists_own(self, basket: Basket, piece: [Item]) -> Bool {
  lists(basket, @contents, piece)
    or (@contents.is_empty() and any only: Text {
      lists(basket, [only], piece) and spelling.as_seen(only) == spelling.as_seen(@name)
    })
}

spec fn lists(basket: Basket, names: [Text], group: [Item]) -> Bool {
  any parts: List<Branch> {
    make_up(basket, parts, group) and names.size == parts.size and every at, part in parts {
      basket.branches.has(part) and names[at] == branch_name(basket, part)
    }
  }
}

// Each of the group's items is in exactly one of the parts, and no other item is in any.
spec fn make_up(basket: Basket, parts: [Branch], group: [Item]) -> Bool {
  every item in 0..basket.codes.size {
    parts.count(part => part.items.has(item)) == Int(group.has(item))
  }
}

spec fn holds(basket: Basket, branch: Branch, group: [Item]) -> Bool {
  every item in 0..basket.codes.size {
    if group.has(item) { branch.items.has(item) }
  }
}

// Returns the position of the group's branch, or none if only the root holds all of it.
pub fn find_holder(basket: Basket, group: [Item]) -> Int? {
  claim if result is some(at) { holds(basket, basket.branches[at], group) }

  basket.branches.find_last_where(branch => group.all(item => is_below(basket, item, branch)))
}

fn is_below(basket: Basket, item: Item, branch: Branch) -> Bool {
  basket.paths[item].first_items(branch.path.size) == branch.path
}

pub fn title(basket: Basket, group: [Item]) -> Title {
  claim result.describes(basket, group)

  members = Set.of(group)
  at = find_holder(basket, group) else {
    if basket.branches.all(branch => is_among(branch, members)) { return whole("All items") }
    return catch_all(basket, group)
  }

  name = branch_name(basket, basket.branches[at])
  if is_among(basket.branches[at], members) { return whole(name) }
  Title { name: "Rest of {name}", contents: contents(basket, group), is_catch_all: false }
}

pub fn catch_all(basket: Basket, group: [Item]) -> Title {
  claim result.is_catch_all and result.describes(basket, group)

  Title { name: "All other items", contents: contents(basket, group), is_catch_all: true }
}

// Titles one of a team's own groups, or a piece of it. A group that isn't opened is its own piece.
pub fn own_title(basket: Basket, group_name: Str, group: [Item], piece: [Item]) -> Title {
  claim result.lists_own(basket, piece)

  name = piece_name(basket, as_shown(group_name), group, piece)
  parts = contents(basket, piece)
  if parts is [only] and spelling.as_seen(only) == spelling.as_seen(name) { return whole(name) }
  Title { name, contents: parts, is_catch_all: false }
}

fn piece_name(basket: Basket, group_name: Str, group: [Item], piece: [Item]) -> Text {
  if piece.size == group.size { return group_name }
  at = find_piece_holder(basket, group, piece) else return "Rest of {group_name}"

  branch = basket.branches[at]
  has_other_pieces = group.count(item => is_below(basket, item, branch)) > piece.size
  "{group_name} > {if has_other_pieces { "Rest of " } else { "" }}{branch_name(basket, branch)}"
}

// Returns the position of the piece's branch, or none if it has no lower one than its group has.
pub fn find_piece_holder(basket: Basket, group: [Item], piece: [Item]) -> Int? {
  holder = find_holder(basket, piece)
  if holder == find_holder(basket, group) { none } else { holder }
}

fn whole(name: Str) -> Title { Title { name, contents: [], is_catch_all: false } }

fn is_among(branch: Branch, items: Set<Item>) -> Bool { branch.items.all(item => items.has(item)) }

// Names the fewest branches that make up the group.
fn contents(basket: Basket, group: [Item]) -> List<Text> {
  claim lists(basket, result, group)

  fewest_parts(basket, group).map(part => branch_name(basket, part))
}

fn fewest_parts(basket: Basket, group: [Item]) -> List<Branch> {
  claim make_up(basket, result, group)
  claim every part in result { basket.branches.has(part) }

  var left = Set.of(group), parts = List<Branch>()
  for at, branch in basket.branches {
    invariant every item in 0..basket.codes.size {
      parts.count(part => part.items.has(item)) + Int(left.has(item)) == Int(group.has(item))
    }

    invariant every item in 0..basket.codes.size {
      every seen in basket.branches[..at] {
        if seen.items == [item] { not left.has(item) }
      }
    }

    if not is_among(branch, left) { continue }
    parts.push(branch)
    remove_all(edit left, branch.items)
  }

  parts
}

fn remove_all(edit set: Set<Item>, items: [Item]) {
  claim every item: Item {
    set.has(item) == ((old set).has(item) and not items.has(item))
  }

  for item in items { _ = set.swap_remove(item) }
}

// A name such as "Other" may be in several places, and then it takes its whole path.
fn branch_name(basket: Basket, branch: Branch) -> Text {
  name = branch.path[branch.path.size - 1]
  is_shared = basket.branches.count(other => other.path.last() == name) > 1
  as_shown(if is_shared { branch.path.join(" > ") } else { name })
}

fn as_shown(name: Str) -> Text {
  if could_mislead(spelling.as_seen(name)) { `"` + name.replace(`"`, `""`) + `"` } else { name }
}

// Whether a name could pass for one that we make up, for two in a list, or for one in quotes.
fn could_mislead(name: Str) -> Bool {
  name is "All items" | "All other items" | "Headline"
    or name.starts_with("Rest of ")
    or name.has(';')
    or name.starts_with(`"`)
}
