// Names each group after the lowest branch that holds all of its items.
import ./basket { Basket, Branch, Item }

pub data Title {
  name: Text,
  contents: List<Text>,  // the branches in it, if it's what is left of a larger one
  is_catch_all: Bool,    // whether it's what is left of the whole basket
}

// Returns the position of the group's branch, or none if only the root holds all of it.
pub fn find_holder(basket: Basket, group: [Item]) -> Int? {
  members = Set.of(group)
  basket.branches.find_last_where(
    branch => branch.items.count(item => members.has(item)) == group.size
  )
}

pub fn title(basket: Basket, group: [Item]) -> Title {
  at = find_holder(basket, group) else {
    if group.size == basket.codes.size { return whole("All items") }
    return Title { name: "All other items", contents: contents(basket, group), is_catch_all: true }
  }

  name = branch_name(basket, basket.branches[at])
  if group.size == basket.branches[at].items.size { return whole(name) }
  Title { name: "Rest of {name}", contents: contents(basket, group), is_catch_all: false }
}

fn whole(name: Str) -> Title { Title { name, contents: [], is_catch_all: false } }

// Names the fewest branches that make up the group.
fn contents(basket: Basket, group: [Item]) -> List<Text> {
  var unnamed = Set.of(group), names = List<Text>()
  for branch in basket.branches {
    if not branch.items.all(item => unnamed.has(item)) { continue }
    names.push(branch_name(basket, branch))
    for item in branch.items { _ = unnamed.swap_remove(item) }
  }

  names
}

// A name such as "Other" may be in several places, and then it takes its whole path.
fn branch_name(basket: Basket, branch: Branch) -> Text {
  name = branch.path[branch.path.size - 1]
  is_shared = basket.branches.count(other => other.path.last() == name) > 1
  if is_shared { branch.path.join(" > ") } else { name }
}
