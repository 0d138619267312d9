// Chooses the thin bands that are folded into "All other items".
import ./basket { Item }
import ./grouping { Evidence, Group, times_in }
import ./linking { Change }
import ./points { Attopoints, Nanopoints }

// Returns the groups to merge, with the catch-all if there is one, or none if nothing is to change.
// They're all the small ones, unless that would hide large opposite movements.
pub fn choose(
  evidence: Evidence,
  groups: [Group],
  catch_all: Group?,
  limit: Nanopoints,
) -> Set<Group>? {
  claim if result is some(chosen) {
    evidence.hides_nothing(items_of(groups, chosen)) and every group in groups {
      if chosen.has(group) {
        group == catch_all or stays_under(group, evidence.changes, limit)
      }
    }
  }

  spec foldable =
    groups.filter(group => group == catch_all or stays_under(group, evidence.changes, limit))
  claim if foldable.size < 2 {
    result is none
  } else if evidence.hides_nothing(foldable.flat_map(group => group)) {
    result is some(chosen) and every group in foldable { chosen.has(group) }
  }

  candidates = foldable_among(groups, catch_all, evidence.changes, limit)
  if candidates.size < 2 { return none }

  everyone = Set.of(candidates)
  prove identical(groups.filter(group => everyone.has(group)), candidates)
  if evidence.allows(merge(groups, everyone)) { return everyone }

  // The thinnest bands are the least missed, so they go first.
  order = points.ranked(candidates.map(group => -peak(group, evidence.changes)))
  queue = order.map(at => candidates[at])
  if catch_all is some(first) { return gather(evidence, groups, first, queue) }
  for first in queue {
    if gather(evidence, groups, first, queue) is some(chosen) { return chosen }
  }

  none
}

fn foldable_among(
  groups: [Group],
  catch_all: Group?,
  changes: [Change],
  limit: Nanopoints,
) -> List<Group> {
  claim identical(
    result,
    groups.filter(group => group == catch_all or stays_under(group, changes, limit)),
  )
  claim identical(result, groups.filter(group => result.has(group)))

  groups.filter(group => group == catch_all or is_small(group, changes, limit))
}

// Adds groups to `first` one at a time, until each that's left would hide something. Returns none
// if it stays alone.
fn gather(evidence: Evidence, groups: [Group], first: Group, queue: [Group]) -> Set<Group>? {
  claim if result is some(chosen) {
    evidence.hides_nothing(items_of(groups, chosen)) and every group in groups {
      if chosen.has(group) { group == first or queue.has(group) }
    }
  }

  var chosen = Set.of([first]), size_before = 0

  // A group that was turned away may fit once others are in.
  while chosen.size > size_before {
    size_before = chosen.size
    for group in queue {
      if chosen.has(group) { continue }

      // Every pair of groups may be tried, so plain opposites are spared the full test.
      if chosen.size == 1 and evidence.are_opposed(first, group) { continue }

      var trial = copy chosen
      trial.add(group)
      if evidence.allows(merge(groups, trial)) { chosen = trial }
    }
  }

  if chosen.size > 1 { chosen } else { none }
}

// Returns the groups that weren't chosen, and one that's made of those that were.
pub fn fold(groups: [Group], chosen: Set<Group>) -> (List<Group>, Group) {
  claim result.0 == groups.filter(group => not chosen.has(group))
  claim result.1 == items_of(groups, chosen)
  claim every item: Item {
    result.0.sum(group => times_in(group, item)) + times_in(result.1, item)
      == groups.sum(group => times_in(group, item))
  } by {
    items_add_up(groups, chosen, item)
  }

  claim every change: Change {
    result.0.sum(group => change.spec_for_printing(group)) + change.spec_for_printing(result.1)
      == groups.sum(group => change.spec_for_printing(group))
  } by {
    contributions_add_up(groups, chosen, change)
  }

  (groups.filter(group => not chosen.has(group)), merge(groups, chosen))
}

proof fn items_add_up(groups: [Group], chosen: Set<Group>, item: Item) {
  claim groups.filter(group => not chosen.has(group)).sum(group => times_in(group, item))
      + times_in(items_of(groups, chosen), item)
    == groups.sum(group => times_in(group, item))

  if not groups.is_empty() { items_add_up(groups[..groups.size - 1], chosen, item) }
}

proof fn contributions_add_up(groups: [Group], chosen: Set<Group>, change: Change) {
  claim groups.filter(group => not chosen.has(group)).sum(group => change.spec_for_printing(group))
      + change.spec_for_printing(items_of(groups, chosen))
    == groups.sum(group => change.spec_for_printing(group))

  if not groups.is_empty() {
    contributions_add_up(groups[..groups.size - 1], chosen, change)
  }
}

fn merge(groups: [Group], chosen: Set<Group>) -> Group {
  claim identical(result, items_of(groups, chosen))

  groups.filter(group => chosen.has(group)).flat_map(group => group)
}

pub spec fn items_of(groups: [Group], chosen: Set<Group>) -> [Item] {
  groups.filter(group => chosen.has(group)).flat_map(group => group)
}

pub spec fn stays_under(group: [Item], changes: [Change], limit: Nanopoints) -> Bool {
  every change in changes {
    change.spec_for_choosing(group).abs() < points.least_not_small(limit)
  }
}

// Whether the group contributes less than `limit`, up or down, in every month.
fn is_small(group: [Item], changes: [Change], limit: Nanopoints) -> Bool {
  claim result == stays_under(group, changes, limit)

  least = points.least_not_small(limit)
  changes.all(change => change.sum_for_choosing(group).abs() < least)
}

fn peak(group: [Item], changes: [Change]) -> Attopoints {
  var most: Attopoints = 0
  for change in changes { most = max(most, change.sum_for_choosing(group).abs()) }
  most
}
