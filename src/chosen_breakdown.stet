// The breakdown into groups that the program chooses, with the small ones folded.
import ./basket { Basket, Item }
import ./breakdown { Breakdown }
import ./folding
import ./grouping { Evidence, Group, times_in }
import ./naming { Title }
import ./palette
import ./points { Decimals, Nanopoints }
import ./row { Row }

pub data Settings { groups: Int, decimals: Decimals, small: Nanopoints? = none }

pub fn explain(evidence: Evidence, settings: Settings) -> Breakdown {
  require every change in evidence.changes {
    change.for_printing.size == evidence.basket.codes.size
  }

  claim every item in 0..evidence.basket.codes.size {
    result.groups.sum(group => times_in(group, item)) == 1
  }

  claim every group in result.groups { evidence.hides_nothing(group) }
  claim result.titles.size == result.groups.size
  claim every at, title in result.titles { title.describes(evidence.basket, result.groups[at]) }

  claim result.decimals == settings.decimals and result.rows.size == evidence.changes.size
  claim every at, row in result.rows {
    row.is_true_to(evidence.changes[at], result.groups, points.last_digit(settings.decimals))
  }

  // Only the catch-all and small groups can lose their titles or their items.
  claim every group in usual_groups(evidence, settings.groups) {
    naming.title(evidence.basket, group).is_catch_all
      or (settings.small is some(limit) and folding.stays_under(group, evidence.changes, limit))
      or any at, shown in result.groups {
        shown == group and result.titles[at] == naming.title(evidence.basket, group)
      }
  }

  usual = usual_groups(evidence, settings.groups)
  (groups, titles) = fold_and_name(evidence, usual, settings.small)
  step = points.last_digit(settings.decimals)
  Breakdown {
    groups,
    titles,
    colors: List.filled_by(titles.size, at => palette.color(titles[at], at)),
    rows: evidence.changes.map(change => Row.new(change, groups, step)),
    decimals: settings.decimals,
  }
}

// The groups before any are folded.
fn usual_groups(evidence: Evidence, wanted: Int) -> List<Group> {
  basket = evidence.basket
  items = List.filled_by(basket.codes.size, item => item)
  var groups = evidence.choose_groups(items, wanted)

  // The basket's order keeps relatives side by side, with the catch-all last.
  groups.sort_by_int(group => naming.find_holder(basket, group) else basket.branches.size)
  groups
}

fn fold_and_name(
  evidence: Evidence,
  groups: List<Group>,
  small: Nanopoints?,
) -> (List<Group>, List<Title>) {
  proved require every group in groups { evidence.hides_nothing(group) }
  claim every item: Item {
    result.0.sum(group => times_in(group, item)) == groups.sum(group => times_in(group, item))
  }

  claim every change in evidence.changes {
    result.0.sum(group => change.spec_for_printing(group))
      == groups.sum(group => change.spec_for_printing(group))
  }

  claim every group in result.0 { evidence.hides_nothing(group) }
  claim result.1.size == result.0.size
  claim every at, title in result.1 { title.describes(evidence.basket, result.0[at]) }
  claim every group in groups {
    naming.title(evidence.basket, group).is_catch_all
      or (small is some(limit) and folding.stays_under(group, evidence.changes, limit))
      or any at, shown in result.0 {
        shown == group and result.1[at] == naming.title(evidence.basket, group)
      }
  }

  basket = evidence.basket
  limit = small else return (groups, titles_of(basket, groups))
  catch_all = groups.last_where(group => naming.title(basket, group).is_catch_all)
  chosen = folding.choose(evidence, groups, catch_all, limit)
    else return (groups, titles_of(basket, groups))

  (kept, others) = folding.fold(groups, chosen)

  // Beside other groups, it's the catch-all even if one branch holds all of it.
  title = if kept.is_empty() {
    naming.title(basket, others)
  } else {
    naming.catch_all(basket, others)
  }

  (kept + [others], titles_of(basket, kept) + [title])
}

fn titles_of(basket: Basket, groups: [Group]) -> List<Title> {
  claim result.size == groups.size
  claim every at, title in result {
    title == naming.title(basket, groups[at]) and title.describes(basket, groups[at])
  }

  groups.map(group => naming.title(basket, group))
}
