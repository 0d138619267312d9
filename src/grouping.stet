// Chooses the groups to display. All items start in one group, and each step takes one branch out
// of a group and makes it a group of its own.
import ./basket { Basket, Branch, Item }
import ./linking { Change }
import ./points { Attopoints, Nanopoints }

pub type Group = List<Item>

// What the choice is based on. A movement is large if it's at least `large`, up or down.
pub data Evidence { basket: read Basket, changes: [Change], large: Nanopoints } where large > 0

// In no month does a branch move far one way while the rest of its group moves far the other way.
pub spec fn Evidence.hides_nothing(self, group: [Item]) -> Bool {
  every branch in @basket.branches {
    every change in @changes {
      not cancels(change, group, shared_items(branch, group), points.least_large(@large))
    }
  }
}

spec fn cancels(change: Change, group: [Item], part: [Item], large: Int) -> Bool {
  inside = change.spec_for_choosing(part)
  rest = change.spec_for_choosing(group) - inside
  (inside >= large and rest <= -large) or (inside <= -large and rest >= large)
}

spec fn shared_items(branch: Branch, group: [Item]) -> [Item] {
  branch.items.filter(item => group.has(item))
}

pub spec fn times_in(group: [Item], item: Item) -> Int { group.count(member => member == item) }

// Divides the items into `wanted` groups. There are more if that's needed to show large opposite
// movements, and fewer if each item that ever moves is already alone.
pub fn Evidence.choose_groups(self, items: Group, wanted: Int) -> List<Group> {
  claim every item: Item {
    result.sum(group => times_in(group, item)) == times_in(items, item)
  }

  claim every change in @changes {
    result.sum(group => change.spec_for_printing(group)) == change.spec_for_printing(items)
  }

  claim every group in result { @hides_nothing(group) }

  needed = @open_up(items)
  colored = @give_spare_colors(needed, wanted)
  @single_out_movers(colored, wanted)
}

// The same items are in other groups, which still hide nothing.
spec fn Evidence.regroups(self, before: [Group], after: [Group]) -> Bool {
  (every item: Item {
    after.sum(group => times_in(group, item)) == before.sum(group => times_in(group, item))
  })
    and (every change in @changes {
      after.sum(group => change.spec_for_printing(group))
        == before.sum(group => change.spec_for_printing(group))
    })
    and every group in after { @hides_nothing(group) }
}

// Takes out the part that most deserves a color, until there are `wanted` groups or no group has
// two parts that move.
fn Evidence.give_spare_colors(self, before: List<Group>, wanted: Int) -> List<Group> {
  proved require every group in before { @hides_nothing(group) }
  claim @regroups(before, result)

  var groups = before
  var offers = groups.map(group => @best_offer(group))  // by group
  while groups.size < wanted and find_best(offers) is some(at) {
    // Each group has one offer.
    invariant offers.size == groups.size

    // No offer is stale, or kept beside the wrong group.
    invariant every kept, offer in offers { identical(offer, @best_offer(groups[kept])) }

    (inside, rest) = @split(groups.remove(at), offers.remove(at).part.items)

    // Taking a branch out changes what the others are set against, so they may cancel now.
    pieces = @open_up(inside) + @open_up(rest)
    offers += pieces.map(piece => @best_offer(piece))
    groups += pieces
  }

  groups
}

// An item that moves among still ones earns no color, since the band that it leaves would be empty.
// But a reader wants it named, so it gets any place that's left.
fn Evidence.single_out_movers(self, before: List<Group>, wanted: Int) -> List<Group> {
  proved require every group in before { @hides_nothing(group) }
  claim @regroups(before, result)

  // Most runs have no place left, and are spared the search for movers.
  if before.size >= wanted { return before }

  var groups = before
  for item in @lone_movers(before) {
    if groups.size >= wanted { break }

    at = groups.find_where(group => group.has(item)) else panic("every item is in a group")
    (alone, rest) = @split(groups.remove(at), [item])
    groups += @open_up(alone) + @open_up(rest)
  }

  groups
}

// The items that move and share a group with ones that never do, with the most area first.
fn Evidence.lone_movers(self, groups: [Group]) -> List<Item> {
  mixed = groups.filter(group => group.any(item => points.is_nothing(@area(item))))
  items = mixed.flat_map(group => group).sorted()
  movers = items.filter(item => not points.is_nothing(@area(item)))
  points.ranked(movers.map(item => @area(item))).map(at => movers[at])
}

fn Evidence.area(self, item: Item) -> Attopoints {
  @changes.sum(change => change.for_choosing[item].abs())
}

// Nobody sees one calm bar where one branch soared and another plunged.
pub proof fn opposites_are_apart(
  evidence: Evidence,
  group: [Item],
  change: Change,
  up: Branch,
  down: Branch,
) {
  require evidence.hides_nothing(group) and evidence.changes.has(change)
  require evidence.basket.branches.has(up) and evidence.basket.branches.has(down)
  claim change.spec_for_choosing(shared_items(up, group)) < evidence.large * points.one_nanopoint
    or change.spec_for_choosing(shared_items(down, group)) > -evidence.large * points.one_nanopoint
}

// Splits a group until none of its pieces hides large opposite movements.
pub fn Evidence.open_up(self, group: Group) -> List<Group> {
  claim every item: Item {
    result.sum(piece => times_in(piece, item)) == times_in(group, item)
  }

  claim every change in @changes {
    result.sum(piece => change.spec_for_printing(piece)) == change.spec_for_printing(group)
  }

  claim every piece in result { @hides_nothing(piece) }

  part = @most_canceled(group) else return [group]
  (inside, rest) = @split(group, part)
  @open_up(inside) + @open_up(rest)
}

fn Evidence.split(self, group: Group, part: Group) -> (Group, Group) {
  claim every item: Item {
    times_in(result.0, item) + times_in(result.1, item) == times_in(group, item)
  }

  claim every change in @changes {
    change.spec_for_printing(result.0) + change.spec_for_printing(result.1)
      == change.spec_for_printing(group)
  }

  leaving = Set.of(part)
  (group.filter(item => leaving.has(item)), group.filter(item => not leaving.has(item)))
}

// The items that a branch has in a group. `branch` is its position in the basket.
data Part { branch: Int, items: Group }

// There's one for each branch that could split the group.
fn Evidence.parts_of(self, group: Group) -> List<Part> {
  claim every branch in @basket.branches {
    shared_items(branch, group).is_empty()
      or shared_items(branch, group) == group
      or any part in result { part.items == shared_items(branch, group) }
  }

  claim every part in result {
    any branch in @basket.branches { part.items == shared_items(branch, group) }
  }

  members = Set.of(group)
  parts = List.filled_by(@basket.branches.size, branch => Part {
    branch,
    items: @basket.branches[branch].items.filter(item => members.has(item)),
  })

  parts.filter(part => not part.items.is_empty() and part.items != group)
}

// Whether the items may be shown as one group.
pub fn Evidence.allows(self, group: Group) -> Bool {
  claim result == @hides_nothing(group)

  (parts, limit) = (@parts_of(group), points.least_large(@large))
  @changes.all(change => {
    // A part that's this far beyond both zero and the whole is offset by the rest.
    whole = change.sum_for_choosing(group)
    (low, high) = (min(whole, 0) - limit, max(whole, 0) + limit)
    parts.all(part => low < change.sum_for_choosing(part.items) < high)
  })
}

// Whether, in some month, one group moves far one way and the other far the other way.
pub fn Evidence.are_opposed(self, one: Group, other: Group) -> Bool {
  limit = points.least_large(@large)
  @changes.any(
    change => canceled(change.sum_for_choosing(one), change.sum_for_choosing(other)) >= limit
  )
}

// Returns the part that cancels most against the rest of the group, if that amount is large.
fn Evidence.most_canceled(self, group: Group) -> Group? {
  claim if result is none { @hides_nothing(group) }

  if @allows(group) { return none }

  var offers = @parts_of(group).map(part => Offer { part, worth: 0 })
  for change in @changes {
    whole = change.sum_for_choosing(group)
    for edit offer in offers {
      inside = change.sum_for_choosing(offer.part.items)
      offer.worth = max(offer.worth, canceled(inside, whole - inside))
    }
  }

  offers[find_best(offers) else panic("one is large")].part.items
}

// How much of each of two movements is lost from view when they're added.
fn canceled(a: Attopoints, b: Attopoints) -> Attopoints {
  if (a < 0) == (b < 0) { 0 } else { min(a.abs(), b.abs()) }
}

// A part that could be taken out of its group, and how much that would bring into view.
data Offer { part: Part, worth: Attopoints }

// Returns the position of the offer that's worth most, or none if they're worth nothing. In a tie,
// the branch that's first in the basket wins.
fn find_best(offers: [Offer]) -> Int? {
  most = (try offers.max_by(offer => offer.worth)).worth
  if points.is_nothing(most) { return none }

  least = points.least_equal(most)
  offers.find_min_by(offer => (offer.worth < least, offer.part.branch))
}

// The part of a group that most deserves its own color. A split makes two bands in the chart, and
// the best one is that whose smaller band has the most area.
fn Evidence.best_offer(self, group: Group) -> Offer {
  nothing = Offer { part: Part { branch: 0, items: [] }, worth: 0 }
  if group.size == 1 { return nothing }

  parts = @parts_of(group)
  var areas = List.filled(parts.size, Areas {})  // by part
  for change in @changes {
    whole = change.sum_for_choosing(group)
    for at, part in parts {
      inside = change.sum_for_choosing(part.items)
      areas[at].inside += inside.abs()
      areas[at].rest += (whole - inside).abs()
    }
  }

  offers = List.filled_by(parts.size, at => Offer {
    part: parts[at],
    worth: min(areas[at].inside, areas[at].rest),
  })

  offers[find_best(offers) else return nothing]
}

data Areas { inside: Attopoints = 0, rest: Attopoints = 0 }
