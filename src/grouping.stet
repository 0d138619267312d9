// Chooses the groups to display. All items start in one group, and each step takes one branch out
// of a group and makes it a group of its own.
import ./basket { Basket, Branch, Item }
import ./linking { Change }
import ./points { Attopoints, Nanopoints }

pub type Group = List<Item>

// What the choice is based on. A movement is large if it's at least `large`, up or down.
pub data Evidence { basket: read Basket, changes: [Change], large: Nanopoints } where large > 0

// In no month does a branch move far one way while the rest of its group moves far the other way.
pub spec fn Evidence.hides_nothing(self, group: [Item]) -> Bool {
  every branch in @basket.branches {
    every change in @changes {
      not cancels(change, group, shared_items(branch, group), points.least_large(@large))
    }
  }
}

spec fn cancels(change: Change, group: [Item], part: [Item], large: Int) -> Bool {
  inside = change.spec_for_choosing(part)
  rest = change.spec_for_choosing(group) - inside
  (inside >= large and rest <= -large) or (inside <= -large and rest >= large)
}

spec fn shared_items(branch: Branch, group: [Item]) -> [Item] {
  branch.items.filter(item => group.has(item))
}

pub spec fn times_in(group: [Item], item: Item) -> Int { group.count(member => member == item) }

// Divides the items into `wanted` groups. There are more if that's needed to show large opposite
// movements, and fewer if each item that ever moves is already alone.
pub fn Evidence.choose_groups(self, items: Group, wanted: Int) -> List<Group> {
  claim every item: Item {
    result.sum(group => times_in(group, item)) == times_in(items, item)
  }

  claim every change in @changes {
    result.sum(group => change.spec_for_printing(group)) == change.spec_for_printing(items)
  }

  claim every group in result { @hides_nothing(group) }

  needed = @open_up(items)
  colored = @give_spare_colors(needed, wanted)
  @single_out_movers(colored, wanted)
}

// The same items are in other groups, which still hide nothing.
spec fn Evidence.regroups(self, before: [Group], after: [Group]) -> Bool {
  (every item: Item {
    after.sum(group => times_in(group, item)) == before.sum(group => times_in(group, item))
  })
    and (every change in @changes {
      after.sum(group => change.spec_for_printing(group))
        == before.sum(group => change.spec_for_printing(group))
    })
    and every group in after { @hides_nothing(group) }
}

// Takes out the part that most deserves a color, until there are `wanted` groups or no group has
// two parts that move.
fn Evidence.give_spare_colors(self, before: List<Group>, wanted: Int) -> List<Group> {
  proved require every group in before { @hides_nothing(group) }
  claim @regroups(before, result)

  var groups = before
  var offers = groups.map(group => @best_offer(group))  // by group
  while groups.size < wanted and find_best(offers) is some(at) {
    // Each group has one entry, even if it has no offer.
    invariant offers.size == groups.size

    // No offer is stale, or kept beside the wrong group.
    invariant every kept, offer in offers { identical(offer, @best_offer(groups[kept])) }

    best = offers.remove(at) else panic("the best is an offer")
    (inside, rest) = @split(groups.remove(at), best.part.items)

    // Taking a branch out changes what the others are set against, so they may cancel now.
    pieces = @open_up(inside) + @open_up(rest)
    offers += pieces.map(piece => @best_offer(piece))
    groups += pieces
  }

  groups
}

// An item that moves among still ones earns no color, since the band that it leaves would be empty.
// But a reader wants it named, so it gets any place that's left.
fn Evidence.single_out_movers(self, before: List<Group>, wanted: Int) -> List<Group> {
  proved require every group in before { @hides_nothing(group) }
  claim @regroups(before, result)

  // Most runs have no place left, and are spared the search for movers.
  if before.size >= wanted { return before }

  var groups = before
  for item in @lone_movers(before) {
    if groups.size >= wanted { break }

    at = groups.find_where(group => group.has(item)) else panic("every item is in a group")
    (alone, rest) = @split(groups.remove(at), [item])
    groups += @open_up(alone) + @open_up(rest)
  }

  groups
}

// The items that move and share a group with ones that never do, with the most area first.
fn Evidence.lone_movers(self, groups: [Group]) -> List<Item> {
  mixed = groups.filter(group => group.any(item => points.is_nothing(@area(item))))
  items = mixed.flat_map(group => group).sorted()
  movers = items.filter(item => not points.is_nothing(@area(item)))
  points.ranked(movers.map(item => @area(item))).map(at => movers[at])
}

fn Evidence.area(self, item: Item) -> Attopoints {
  @changes.sum(change => change.for_choosing[item].abs())
}

// Nobody sees one calm bar where one branch soared and another plunged.
pub proof fn opposites_are_apart(
  evidence: Evidence,
  group: [Item],
  change: Change,
  up: Branch,
  down: Branch,
) {
  require evidence.hides_nothing(group) and evidence.changes.has(change)
  require evidence.basket.branches.has(up) and evidence.basket.branches.has(down)
  claim change.spec_for_choosing(shared_items(up, group)) < evidence.large * points.one_nanopoint
    or change.spec_for_choosing(shared_items(down, group)) > -evidence.large * points.one_nanopoint
}

// Splits a group until none of its pieces hides large opposite movements.
pub fn Evidence.open_up(self, group: Group) -> List<Group> {
  claim every item: Item {
    result.sum(piece => times_in(piece, item)) == times_in(group, item)
  }

  claim every change in @changes {
    result.sum(piece => change.spec_for_printing(piece)) == change.spec_for_printing(group)
  }

  claim every piece in result { @hides_nothing(piece) }

  part = @most_canceled(group) else return [group]
  (inside, rest) = @split(group, part)
  @open_up(inside) + @open_up(rest)
}

fn Evidence.split(self, group: Group, part: Group) -> (Group, Group) {
  claim every item: Item {
    times_in(result.0, item) + times_in(result.1, item) == times_in(group, item)
  }

  claim every change in @changes {
    change.spec_for_printing(result.0) + change.spec_for_printing(result.1)
      == change.spec_for_printing(group)
  }

  leaving = Set.of(part)
  (group.filter(item => leaving.has(item)), group.filter(item => not leaving.has(item)))
}

// The items that a branch has in a group. `branch` is its position in the basket.
data Part { branch: Int, items: Group }

// There's one for each branch that could split the group, in the basket's order.
fn Evidence.parts_of(self, group: Group) -> List<Part> {
  claim every branch in @basket.branches {
    shared_items(branch, group).is_empty()
      or shared_items(branch, group) == group
      or any part in result { part.items == shared_items(branch, group) }
  }

  claim every part in result {
    any branch in @basket.branches { part.items == shared_items(branch, group) }
  }

  members = Set.of(group)
  parts = List.filled_by(@basket.branches.size, branch => Part {
    branch,
    items: @basket.branches[branch].items.filter(item => members.has(item)),
  })

  parts.filter(part => not part.items.is_empty() and part.items != group)
}

// Whether the items may be shown as one group. That's so if no part's `canceled` against the rest
// is large, but folding asks this of every group that it tries, and testing a range is quicker.
// `canceled` is for where the amount itself is needed, or there's only one pair to judge.
pub fn Evidence.allows(self, group: Group) -> Bool {
  claim result == @hides_nothing(group)

  (parts, limit) = (@parts_of(group), points.least_large(@large))
  @changes.all(change => {
    // A part that's this far beyond both zero and the whole is offset by the rest.
    whole = change.sum_for_choosing(group)
    (low, high) = (min(whole, 0) - limit, max(whole, 0) + limit)
    parts.all(part => low < change.sum_for_choosing(part.items) < high)
  })
}

// Whether, in some month, one group moves far one way and the other far the other way.
pub fn Evidence.are_opposed(self, one: Group, other: Group) -> Bool {
  limit = points.least_large(@large)
  @changes.any(
    change => canceled(change.sum_for_choosing(one), change.sum_for_choosing(other)) >= limit
  )
}

// Returns the part that cancels most against the rest of the group, if that amount is large.
fn Evidence.most_canceled(self, group: Group) -> Group? {
  claim if result is none { @hides_nothing(group) }

  if @allows(group) { return none }

  parts = @parts_of(group)
  var worst: List<Attopoints> = List.filled(parts.size, 0)  // by part, in its worst month
  for change in @changes {
    whole = change.sum_for_choosing(group)
    for at, part in parts {
      inside = change.sum_for_choosing(part.items)
      worst[at] = max(worst[at], canceled(inside, whole - inside))
    }
  }

  parts[find_largest(worst) else panic("one is large")].items
}

// How much of each of two movements is lost from view when they're added.
fn canceled(a: Attopoints, b: Attopoints) -> Attopoints {
  if (a < 0) == (b < 0) { 0 } else { min(a.abs(), b.abs()) }
}

// Returns the position of the first amount that ties for the largest, or none if all are nothing.
fn find_largest(amounts: [Attopoints]) -> Int? {
  most = try amounts.max()
  if points.is_nothing(most) { return none }

  least = points.least_equal(most)
  amounts.find_where(amount => amount >= least)
}

// A part that could get its own color. Taking it out of its group makes two bands in the chart, and
// `area` is that of the smaller one.
data Offer { part: Part, area: Attopoints }
data Bands { inside: Attopoints = 0, rest: Attopoints = 0 }

// Returns the group's offer with the most area, or none if it has no two parts that move.
fn Evidence.best_offer(self, group: Group) -> Offer? {
  if group.size == 1 { return none }

  parts = @parts_of(group)
  var bands = List.filled(parts.size, Bands {})  // by part
  for change in @changes {
    whole = change.sum_for_choosing(group)
    for at, part in parts {
      inside = change.sum_for_choosing(part.items)
      bands[at].inside += inside.abs()
      bands[at].rest += (whole - inside).abs()
    }
  }

  areas = bands.map(both => min(both.inside, both.rest))
  best = try find_largest(areas)
  Offer { part: parts[best], area: areas[best] }
}

// Returns the position of the offer with the most area, or none if that's nothing, as it can be if
// the offer won a near tie. The groups aren't in the basket's order, so a tie goes by the branches.
fn find_best(offers: [Offer?]) -> Int? {
  most = try offers.filter_map(offer => offer?.area).max()
  if points.is_nothing(most) { return none }

  least = points.least_equal(most)
  var tied = List<(Int, Int)>()
  for at, entry in offers {
    if entry is some(offer) and offer.area >= least { tied.push((offer.part.branch, at)) }
  }

  tied.min().map(((_, at)) => at)
}
