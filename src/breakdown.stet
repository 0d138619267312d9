// All the figures that are published. The table and the chart both take theirs from here.
import ./basket { Basket, Item }
import ./folding
import ./grouping { Evidence, Group, times_in }
import ./linking { Change }
import ./naming { Title }
import ./own_groups { OwnGroups }
import ./palette
import ./points { Decimals, Nanopoints }
import ./row { Row, share_out }

pub data Settings { groups: Int, decimals: Decimals, small: Nanopoints? = none }

// `titles`, `colors` and the lists in each row, are in the order of `groups`.
pub data Breakdown {
  groups: List<Group>,
  titles: List<Title>,
  colors: List<Text>,
  rows: List<Row>,
  decimals: Decimals,
}

pub fn Breakdown.last_row(self) -> read Row { @rows[@rows.size - 1] }

pub fn explain(evidence: Evidence, settings: Settings) -> Breakdown {
  require every change in evidence.changes {
    change.for_printing.size == evidence.basket.codes.size
  }

  claim every item in 0..evidence.basket.codes.size {
    result.groups.sum(group => times_in(group, item)) == 1
  }

  claim every group in result.groups { evidence.hides_nothing(group) }
  claim result.titles.size == result.groups.size
  claim every at, title in result.titles { title.describes(evidence.basket, result.groups[at]) }

  claim result.decimals == settings.decimals and result.rows.size == evidence.changes.size
  claim every at, row in result.rows {
    row.is_true_to(evidence.changes[at], result.groups, points.last_digit(settings.decimals))
  }

  // Only the catch-all and small groups can lose their titles or their items.
  claim every group in usual_groups(evidence, settings.groups) {
    naming.title(evidence.basket, group).is_catch_all
      or (settings.small is some(limit) and folding.stays_under(group, evidence.changes, limit))
      or any at, shown in result.groups {
        shown == group and result.titles[at] == naming.title(evidence.basket, group)
      }
  }

  usual = usual_groups(evidence, settings.groups)
  (groups, titles) = fold_and_name(evidence, usual, settings.small)
  step = points.last_digit(settings.decimals)
  Breakdown {
    groups,
    titles,
    colors: List.filled_by(titles.size, at => palette.color(titles[at], at)),
    rows: evidence.changes.map(change => Row.new(change, groups, step)),
    decimals: settings.decimals,
  }
}

// The groups before any are folded.
fn usual_groups(evidence: Evidence, wanted: Int) -> List<Group> {
  basket = evidence.basket
  items = List.filled_by(basket.codes.size, item => item)
  var groups = evidence.choose_groups(items, wanted)

  // The basket's order keeps relatives side by side, with the catch-all last.
  groups.sort_by_int(group => naming.find_holder(basket, group) else basket.branches.size)
  groups
}

fn fold_and_name(
  evidence: Evidence,
  groups: List<Group>,
  small: Nanopoints?,
) -> (List<Group>, List<Title>) {
  proved require every group in groups { evidence.hides_nothing(group) }
  claim every item: Item {
    result.0.sum(group => times_in(group, item)) == groups.sum(group => times_in(group, item))
  }

  claim every change in evidence.changes {
    result.0.sum(group => change.spec_for_printing(group))
      == groups.sum(group => change.spec_for_printing(group))
  }

  claim every group in result.0 { evidence.hides_nothing(group) }
  claim result.1.size == result.0.size
  claim every at, title in result.1 { title.describes(evidence.basket, result.0[at]) }
  claim every group in groups {
    naming.title(evidence.basket, group).is_catch_all
      or (small is some(limit) and folding.stays_under(group, evidence.changes, limit))
      or any at, shown in result.0 {
        shown == group and result.1[at] == naming.title(evidence.basket, group)
      }
  }

  basket = evidence.basket
  limit = small else return (groups, titles_of(basket, groups))
  catch_all = groups.last_where(group => naming.title(basket, group).is_catch_all)
  chosen = folding.choose(evidence, groups, catch_all, limit)
    else return (groups, titles_of(basket, groups))

  (kept, others) = folding.fold(groups, chosen)

  // Beside other groups, it's the catch-all even if one branch holds all of it.
  title = if kept.is_empty() {
    naming.title(basket, others)
  } else {
    naming.catch_all(basket, others)
  }

  (kept + [others], titles_of(basket, kept) + [title])
}

fn titles_of(basket: Basket, groups: [Group]) -> List<Title> {
  claim result.size == groups.size
  claim every at, title in result {
    title == naming.title(basket, groups[at]) and title.describes(basket, groups[at])
  }

  groups.map(group => naming.title(basket, group))
}

// Shows a team's own groups. In the result, each piece of an opened group is a group.
pub fn explain_own(evidence: Evidence, own: OwnGroups, decimals: Decimals) -> Breakdown {
  require every change in evidence.changes {
    change.for_printing.size == evidence.basket.codes.size
  }

  require own.owners.size == evidence.basket.codes.size
  claim every item in 0..evidence.basket.codes.size {
    result.groups.sum(group => times_in(group, item)) == 1
  }

  claim every group in result.groups { evidence.hides_nothing(group) }
  claim result.decimals == decimals and result.rows.size == evidence.changes.size
  claim every at, row in result.rows {
    row.is_true_to(evidence.changes[at], result.groups, points.last_digit(decimals))
  }

  claim are_titles_of(result.titles, evidence.basket, result.groups)

  // Each group's pieces take its place, hold its items, and add up to the figure that it has
  // when all are whole. That depends on neither the other months nor `evidence.large`.
  claim any pieces: List<List<Group>> {
    result.groups == pieces.flat_map(group => group)
      and are_pieces_of(pieces, own)
      and every at, row in result.rows {
        share_out(
          row.printed,
          pieces,
          Row.new(evidence.changes[at], own.members(), points.last_digit(decimals)).printed,
        )
      }
  }

  wholes = own.members()
  pieces = open_each(evidence, wholes)
  prove are_pieces_of(pieces, own)

  step = points.last_digit(decimals)
  rows = evidence.changes.map(change => Row.new(change, wholes, step).opened(change, pieces, step))
  prove every at, row in rows {
    share_out(row.printed, pieces, Row.new(evidence.changes[at], wholes, step).printed)
  }

  Breakdown {
    groups: side_by_side(pieces),
    titles: piece_titles(evidence.basket, own.names, wholes, pieces),
    colors: piece_colors(own.colors, pieces),
    rows,
    decimals,
  }
}

spec fn are_pieces_of(pieces: [List<Group>], own: OwnGroups) -> Bool {
  pieces.size == own.names.size and every at, group in pieces {
    every item: Item {
      group.sum(piece => times_in(piece, item)) == Int(own.owners.get(item) == at)
    }
  }
}

// Returns each group's pieces.
fn open_each(evidence: Evidence, wholes: [Group]) -> List<List<Group>> {
  claim result.size == wholes.size
  claim every at, pieces in result { pieces == pieces_of(evidence, wholes[at]) }
  claim every item: Item {
    result.sum(group => group.sum(piece => times_in(piece, item)))
      == wholes.sum(group => times_in(group, item))
  }

  claim every change in evidence.changes {
    result.sum(group => group.sum(piece => change.spec_for_printing(piece)))
      == wholes.sum(group => change.spec_for_printing(group))
  }

  wholes.map(whole => pieces_of(evidence, whole))
}

// They're in the basket's order, with the rest of the group last.
fn pieces_of(evidence: Evidence, whole: Group) -> List<Group> {
  claim every item: Item {
    result.sum(piece => times_in(piece, item)) == times_in(whole, item)
  }

  claim every change in evidence.changes {
    result.sum(piece => change.spec_for_printing(piece)) == change.spec_for_printing(whole)
  }

  claim every piece in result { evidence.hides_nothing(piece) }

  basket = evidence.basket
  var pieces = evidence.open_up(whole)
  pieces.sort_by_int(
    piece => naming.find_piece_holder(basket, whole, piece) else basket.branches.size
  )
  pieces
}

fn side_by_side(pieces: [List<Group>]) -> List<Group> {
  claim identical(result, pieces.flat_map(group => group))
  claim every item: Item {
    result.sum(piece => times_in(piece, item))
      == pieces.sum(group => group.sum(piece => times_in(piece, item)))
  }

  pieces.flat_map(group => group)
}

fn piece_titles(
  basket: Basket,
  names: [Text],
  wholes: [Group],
  pieces: [List<Group>],
) -> List<Title> {
  claim are_titles_of(result, basket, pieces.flat_map(group => group))

  var titles = List<Title>()
  for at, of_group in pieces {
    invariant are_titles_of(titles, basket, pieces[..at].flat_map(group => group))

    titles += of_group.map(piece => naming.own_title(basket, names[at], wholes[at], piece))
  }

  titles
}

spec fn are_titles_of(titles: [Title], basket: Basket, pieces: [Group]) -> Bool {
  titles.size == pieces.size and every at, title in titles { title.lists_own(basket, pieces[at]) }
}

fn piece_colors(given: [Text?], pieces: [List<Group>]) -> List<Text> {
  var colors = List<Text>()
  for at, color in palette.own_colors(given) { colors += palette.shades(color, pieces[at].size) }
  colors
}
