// All the figures that are published. The table and the chart both take theirs from here.
import time { YearMonth }
import ./basket { Basket, Item }
import ./grouping { Evidence, Group, times_in }
import ./linking { Change }
import ./naming { Title }
import ./own_groups { OwnGroups }
import ./palette
import ./points { Decimals, Nanopoints }
import ./rounding

pub data Settings { groups: Int, large: Nanopoints, decimals: Decimals } where large > 0

// `titles`, `colors` and the lists in each row, are in the order of `groups`.
pub data Breakdown {
  groups: List<Group>,
  titles: List<Title>,
  colors: List<Text>,
  rows: List<Row>,
  decimals: Decimals,
}

pub fn Breakdown.last_row(self) -> read Row { @rows[@rows.size - 1] }

// One month. The printed figures count last digits, so 125 with two decimals is 1.25.
pub type Row {
  pub readonly month: YearMonth,
  pub readonly exact: List<Nanopoints>,
  pub readonly printed: List<Int>,
  pub readonly printed_headline: Int,
}
  claim @printed.sum() == @printed_headline

// The bars are the groups' contributions and the line is the whole change. In print, the headline
// is never bent to fit the groups, and each group is less than a last digit from its bar.
spec fn Row.is_true_to(self, change: Change, groups: [Group], step: Int) -> Bool {
  @month == change.month
    and rounding.is_nearest(@printed_headline, change.by_item.sum(), step)
    and @exact.sum() == change.by_item.sum()
    and @exact.size == groups.size
    and @printed.size == groups.size
    and every at, group in groups {
      @exact[at] == change.exact_contribution(group)
        and -step < @exact[at] - @printed[at] * step < step
    }
}

pub fn explain(basket: Basket, changes: [Change], settings: Settings) -> Breakdown {
  require every change in changes { change.by_item.size == basket.codes.size }
  claim every item in 0..basket.codes.size {
    result.groups.sum(group => times_in(group, item)) == 1
  }

  claim every group in result.groups {
    Evidence { branches: basket.branches, changes, large: settings.large }.hides_nothing(group)
  }

  claim result.titles.size == result.groups.size
  claim every at, title in result.titles { title.describes(basket, result.groups[at]) }

  claim result.decimals == settings.decimals and result.rows.size == changes.size
  claim every at, row in result.rows {
    row.is_true_to(changes[at], result.groups, points.last_digit(settings.decimals))
  }

  evidence = Evidence { branches: basket.branches, changes, large: settings.large }
  items = List.filled_by(basket.codes.size, item => item)
  var groups = evidence.choose_groups(items, settings.groups)

  // The basket's order keeps relatives side by side, with the catch-all last.
  groups.sort_by_int(group => naming.find_holder(basket, group) else basket.branches.size)

  titles = groups.map(group => naming.title(basket, group))
  step = points.last_digit(settings.decimals)
  Breakdown {
    groups,
    titles,
    colors: List.filled_by(titles.size, at => palette.color(titles[at], at)),
    rows: changes.map(change => Row.new(change, groups, step)),
    decimals: settings.decimals,
  }
}

// Shows a team's own groups, so `settings.groups` has no say. In the result, each piece of an
// opened group is a group.
pub fn explain_own(
  basket: Basket,
  changes: [Change],
  settings: Settings,
  own: OwnGroups,
) -> Breakdown {
  require every change in changes { change.by_item.size == basket.codes.size }
  require own.owners.size == basket.codes.size

  evidence = Evidence { branches: basket.branches, changes, large: settings.large }
  wholes = List.filled_by(own.names.size, group => own.items(group))
  pieces = wholes.map(whole => pieces_of(basket, evidence, whole))

  var titles = List<Title>(), colors = List<Text>()
  own_colors = palette.own_colors(own.colors)
  for at, whole in wholes {
    titles += pieces[at].map(piece => naming.own_title(basket, own.names[at], whole, piece))
    colors += palette.shades(own_colors[at], pieces[at].size)
  }

  step = points.last_digit(settings.decimals)
  Breakdown {
    groups: pieces.flat_map(group => group),
    titles,
    colors,
    rows: changes.map(change => Row.new(change, wholes, step).opened(change, pieces, step)),
    decimals: settings.decimals,
  }
}

// They're in the basket's order, with the rest of the group last.
fn pieces_of(basket: Basket, evidence: Evidence, whole: Group) -> List<Group> {
  var pieces = evidence.open_up(whole)
  pieces.sort_by_int(
    piece => naming.find_piece_holder(basket, whole, piece) else basket.branches.size
  )
  pieces
}

fn Row.new(change: Change, groups: [Group], step: Nanopoints) -> Row {
  require step > 0
  proved require groups.sum(group => change.exact_contribution(group)) == change.by_item.sum()
  claim result.is_true_to(change, groups, step)

  exact = groups.map(group => change.contribution(group))
  Row {
    month: change.month,
    exact,
    printed: rounding.apportion(exact, step, noise(change, step)),
    printed_headline: rounding.nearest(change.headline(), step),
  }
}

// Puts each group's pieces in its place. They share out its printed figure, so that opening a group
// changes nothing that was published.
fn Row.opened(self, change: Change, pieces: [List<Group>], step: Nanopoints) -> Row {
  var exact = List<Nanopoints>(), printed = List<Int>()
  for at, figure in @printed {
    amounts = pieces[at].map(piece => change.contribution(piece))
    exact += amounts
    printed += rounding.apportion_to(figure, amounts, step, noise(change, step))
  }

  Row { month: @month, exact, printed, printed_headline: @printed_headline }
}

// Each item may be off by a nanopoint, which mustn't decide a tie. With many items and decimals,
// that would make ties of losses that are far apart, so there's a limit.
fn noise(change: Change, step: Nanopoints) -> Size { min(change.by_item.size, step / 100) }
