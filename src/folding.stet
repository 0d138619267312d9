// Chooses the thin bands that are folded into "All other items".
import ./basket { Item }
import ./grouping { Evidence, Group }
import ./linking { Change }
import ./points { Nanopoints }

// Returns the groups to merge, with the catch-all if there is one, or none if nothing is to change.
// They're all the small ones, unless that would hide large opposite movements.
pub fn choose(
  evidence: Evidence,
  groups: [Group],
  catch_all: Group?,
  limit: Nanopoints,
) -> Set<Group>? {
  candidates =
    groups.filter(group => group == catch_all or is_small(group, evidence.changes, limit))
  if candidates.size < 2 { return none }

  everyone = Set.of(candidates)
  if evidence.allows(merge(groups, everyone)) { return everyone }

  // The thinnest bands are the least missed, so they go first.
  queue = candidates.sorted_by(group => peak(group, evidence.changes))
  if catch_all is some(first) { return gather(evidence, groups, first, queue) }
  for first in queue {
    if gather(evidence, groups, first, queue) is some(chosen) { return chosen }
  }

  none
}

// Adds groups to `first` one at a time, until each that's left would hide something. Returns none
// if it stays alone.
fn gather(evidence: Evidence, groups: [Group], first: Group, queue: [Group]) -> Set<Group>? {
  var chosen = Set.of([first]), size_before = 0

  // A group that was turned away may fit once others are in.
  while chosen.size > size_before {
    size_before = chosen.size
    for group in queue {
      if chosen.has(group) { continue }

      // Every pair of groups may be tried, so plain opposites are spared the full test.
      if chosen.size == 1 and evidence.are_opposed(first, group) { continue }

      var trial = copy chosen
      trial.add(group)
      if evidence.allows(merge(groups, trial)) { chosen = trial }
    }
  }

  if chosen.size > 1 { chosen } else { none }
}

pub fn merge(groups: [Group], chosen: Set<Group>) -> Group {
  groups.filter(group => chosen.has(group)).flat_map(group => group)
}

// Whether the group contributes less than `limit`, up or down, in every month.
pub fn is_small(group: [Item], changes: [Change], limit: Nanopoints) -> Bool {
  peak(group, changes) < limit - breaks(group)
}

fn peak(group: [Item], changes: [Change]) -> Nanopoints {
  var most = 0
  for change in changes { most = max(most, change.contribution(group).abs()) }
  most
}

// How often other rows of the basket come between the group's. Contributions are rounded as a
// running total, so each break may lose a nanopoint, which mustn't put a group under the limit.
fn breaks(group: [Item]) -> Int {
  var count = 0
  for at in 1..group.size { count += Int(group[at] != group[at - 1] + 1) }
  count
}
