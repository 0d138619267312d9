// Chooses the thin bands that are folded into "All other items".
import ./basket { Item }
import ./linking { Change }
import ./points { Nanopoints }

// Whether the group contributes less than `limit`, up or down, in every month.
pub fn is_small(group: [Item], changes: [Change], limit: Nanopoints) -> Bool {
  peak(group, changes) < limit - breaks(group)
}

fn peak(group: [Item], changes: [Change]) -> Nanopoints {
  var most = 0
  for change in changes { most = max(most, change.contribution(group).abs()) }
  most
}

// How often other rows of the basket come between the group's. Contributions are rounded as a
// running total, so each break may lose a nanopoint, which mustn't put a group under the limit.
fn breaks(group: [Item]) -> Int {
  var count = 0
  for at in 1..group.size { count += Int(group[at] != group[at - 1] + 1) }
  count
}
