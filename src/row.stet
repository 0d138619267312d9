// One month's figures, rounded so that they add up as they're printed.
import time { YearMonth }
import ./grouping { Group }
import ./linking { Change }
import ./points { Nanopoints }
import ./rounding

// The printed figures count last digits, so 125 with two decimals is 1.25.
pub type Row {
  pub readonly month: YearMonth,
  pub readonly unrounded: List<Nanopoints>,
  pub readonly printed: List<Int>,
  pub readonly printed_headline: Int,
}
  claim @printed.sum() == @printed_headline

// The bars are the groups' contributions and the line is the whole change. In print, the headline
// is never bent to fit the groups, and each group is less than a last digit from its bar.
pub spec fn Row.is_true_to(self, change: Change, groups: [Group], step: Int) -> Bool {
  @month == change.month
    and rounding.is_nearest(@printed_headline, change.for_printing.sum(), step)
    and @unrounded.sum() == change.for_printing.sum()
    and are_near(@unrounded, @printed, change, groups, step)
}

spec fn are_near(
  unrounded: [Int],
  printed: [Int],
  change: Change,
  groups: [Group],
  step: Int,
) -> Bool {
  unrounded.size == groups.size and printed.size == groups.size and every at, group in groups {
    unrounded[at] == change.spec_for_printing(group)
      and -step < unrounded[at] - printed[at] * step < step
  }
}

// A month has one headline however its items are grouped, so folding can't change it.
pub proof fn headlines_agree(
  change: Change,
  step: Int,
  row: Row,
  groups: [Group],
  folded_row: Row,
  folded: [Group],
) {
  require row.is_true_to(change, groups, step) and folded_row.is_true_to(change, folded, step)
  claim row.printed_headline == folded_row.printed_headline
}

pub fn Row.new(change: Change, groups: [Group], step: Nanopoints) -> Row {
  require step > 0
  proved require groups.sum(group => change.spec_for_printing(group)) == change.for_printing.sum()
  claim result.is_true_to(change, groups, step)

  unrounded = groups.map(group => change.sum_for_printing(group))
  margin = points.rounding_margin(change.for_printing.size, step)
  Row {
    month: change.month,
    unrounded,
    printed: rounding.apportion(unrounded, step, margin),
    printed_headline: rounding.nearest(change.headline(), step),
  }
}

// Puts each group's pieces in its place. They share out its printed figure, so that opening a group
// changes nothing that was published.
pub fn Row.opened(self, change: Change, pieces: [List<Group>], step: Nanopoints) -> Row {
  require step > 0
  proved require @printed.size == pieces.size and every at, figure in @printed {
    -step < pieces[at].sum(piece => change.spec_for_printing(piece)) - figure * step < step
  }

  claim result.month == @month and result.printed_headline == @printed_headline
  claim result.unrounded.sum()
    == pieces.sum(group => group.sum(piece => change.spec_for_printing(piece)))
  claim are_near(result.unrounded, result.printed, change, pieces.flat_map(group => group), step)
  claim share_out(result.printed, pieces, @printed)

  margin = points.rounding_margin(change.for_printing.size, step)
  var unrounded = List<Nanopoints>(), printed = List<Int>()
  for at, figure in @printed {
    invariant printed.sum() == @printed[..at].sum()
    invariant unrounded.sum()
      == pieces[..at].sum(group => group.sum(piece => change.spec_for_printing(piece)))
    invariant are_near(unrounded, printed, change, pieces[..at].flat_map(group => group), step)
    invariant share_out(printed, pieces[..at], @printed[..at])

    amounts = pieces[at].map(piece => change.sum_for_printing(piece))
    unrounded += amounts
    printed += rounding.apportion_to(figure, amounts, step, margin)
  }

  Row { month: @month, unrounded, printed, printed_headline: @printed_headline }
}

// The pieces of the first groups add up to those groups' figures, however many groups are taken.
pub spec fn share_out(printed: [Int], pieces: [List<Group>], figures: [Int]) -> Bool {
  figures.size == pieces.size and every count in 0..=pieces.size {
    columns = pieces[..count].flat_map(group => group).size
    columns <= printed.size and printed[..columns].sum() == figures[..count].sum()
  }
}
