// The breakdown into a team's own groups, which are opened if they hide large opposite movements.
import ./basket { Basket, Item }
import ./breakdown { Breakdown }
import ./grouping { Evidence, Group, times_in }
import ./naming { Title }
import ./own_groups { OwnGroups }
import ./palette
import ./points { Decimals }
import ./row { Row, share_out }

// In the result, each piece of an opened group is a group.
pub fn explain(evidence: Evidence, own: OwnGroups, decimals: Decimals) -> Breakdown {
  require every change in evidence.changes {
    change.for_printing.size == evidence.basket.codes.size
  }

  require own.owners.size == evidence.basket.codes.size
  claim every item in 0..evidence.basket.codes.size {
    result.groups.sum(group => times_in(group, item)) == 1
  }

  claim every group in result.groups { evidence.hides_nothing(group) }
  claim result.decimals == decimals and result.rows.size == evidence.changes.size
  claim every at, row in result.rows {
    row.is_true_to(evidence.changes[at], result.groups, points.last_digit(decimals))
  }

  claim are_titles_of(result.titles, evidence.basket, result.groups)

  // Each group's pieces take its place, hold its items, and add up to the figure that it has
  // when all are whole. That depends on neither the other months nor `evidence.large`.
  claim any pieces: List<List<Group>> {
    result.groups == pieces.flat_map(group => group)
      and are_pieces_of(pieces, own)
      and every at, row in result.rows {
        share_out(
          row.printed,
          pieces,
          Row.new(evidence.changes[at], own.members(), points.last_digit(decimals)).printed,
        )
      }
  }

  wholes = own.members()
  pieces = open_each(evidence, wholes)
  prove are_pieces_of(pieces, own)

  step = points.last_digit(decimals)
  rows = evidence.changes.map(change => Row.new(change, wholes, step).opened(change, pieces, step))

  Breakdown {
    groups: side_by_side(pieces),
    titles: piece_titles(evidence.basket, own.names, wholes, pieces),
    colors: piece_colors(own.colors, pieces),
    rows,
    decimals,
  }
}

spec fn are_pieces_of(pieces: [List<Group>], own: OwnGroups) -> Bool {
  pieces.size == own.names.size and every at, group in pieces {
    every item: Item {
      group.sum(piece => times_in(piece, item)) == Int(own.owners.get(item) == at)
    }
  }
}

// Returns each group's pieces.
fn open_each(evidence: Evidence, wholes: [Group]) -> List<List<Group>> {
  claim result.size == wholes.size
  claim every at, pieces in result { pieces == pieces_of(evidence, wholes[at]) }
  claim every item: Item {
    result.sum(group => group.sum(piece => times_in(piece, item)))
      == wholes.sum(group => times_in(group, item))
  }

  claim every change in evidence.changes {
    result.sum(group => group.sum(piece => change.spec_for_printing(piece)))
      == wholes.sum(group => change.spec_for_printing(group))
  }

  wholes.map(whole => pieces_of(evidence, whole))
}

// They're in the basket's order, with the rest of the group last.
fn pieces_of(evidence: Evidence, whole: Group) -> List<Group> {
  claim every item: Item {
    result.sum(piece => times_in(piece, item)) == times_in(whole, item)
  }

  claim every change in evidence.changes {
    result.sum(piece => change.spec_for_printing(piece)) == change.spec_for_printing(whole)
  }

  claim every piece in result { evidence.hides_nothing(piece) }

  basket = evidence.basket
  var pieces = evidence.open_up(whole)
  pieces.sort_by_int(
    piece => naming.find_piece_holder(basket, whole, piece) else basket.branches.size
  )
  pieces
}

fn side_by_side(pieces: [List<Group>]) -> List<Group> {
  claim identical(result, pieces.flat_map(group => group))
  claim every item: Item {
    result.sum(piece => times_in(piece, item))
      == pieces.sum(group => group.sum(piece => times_in(piece, item)))
  }

  pieces.flat_map(group => group)
}

fn piece_titles(
  basket: Basket,
  names: [Text],
  wholes: [Group],
  pieces: [List<Group>],
) -> List<Title> {
  claim are_titles_of(result, basket, pieces.flat_map(group => group))

  var titles = List<Title>()
  for at, of_group in pieces {
    invariant are_titles_of(titles, basket, pieces[..at].flat_map(group => group))

    titles += of_group.map(piece => naming.own_title(basket, names[at], wholes[at], piece))
  }

  titles
}

spec fn are_titles_of(titles: [Title], basket: Basket, pieces: [Group]) -> Bool {
  titles.size == pieces.size and every at, title in titles { title.lists_own(basket, pieces[at]) }
}

fn piece_colors(given: [Text?], pieces: [List<Group>]) -> List<Text> {
  var colors = List<Text>()
  for at, color in palette.own_colors(given) { colors += palette.shades(color, pieces[at].size) }
  colors
}
