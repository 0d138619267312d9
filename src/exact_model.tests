// These tests draw baskets of round figures, which often tie or reach --large exactly. The program
// reads them as files, and its groups are judged by whole numbers, which have no error.
import ./basket { Basket, Item }
import ./chosen_breakdown { Settings }
import ./grouping { Evidence, Group }
import ./helpers { basket_file, month, prices_file, read_files }
import ./linking { Change }
import ./own_breakdown
import ./own_groups
import ./points { Nanopoints }

// An item, with its rise in 2024 and in 2025. A branch's items may be rows apart.
data RoundItem { parents: Parents, weight: Few, percents: [Rise; 2] }
type Parents = List<Bool> where it.size <= 2
type Few = Int where 1 <= it <= 3
type Rise = Int where -3 <= it <= 3

// Weights are multiples of `unit`, and a last item that never moves brings their sum to `total`. So
// a contribution is a whole number of shares, each of unit / total points, which nanopoints can't
// hold.
table Scale  | unit: Int | total: Int {
  thirtieths | 10        | 300
  sevenths   | 10        | 700
  halves     | 33        | 1024
}

// It's rounded down, so that this many shares reach it.
fn Scale.limit(self, shares: Int) -> Nanopoints { shares * @unit * points.one_point / @total }

// `large` is in shares.
data Sample { goods: RoundItems, scale: Scale, large: Shares }
type RoundItems = List<RoundItem> where 3 <= it.size <= 10
type Shares = Int where 1 <= it <= 9

fn Sample.items(self) -> Group { List.filled_by(@goods.size + 1, item => item) }

fn Sample.path(self, item: Item) -> List<Text> {
  good = @goods.get(item) else return ["Flat", "{item}"]
  good.parents.map(is_food => if is_food { "Food" } else { "Home" }) + ["{item}"]
}

fn Sample.weight(self, item: Item) -> Int {
  good = @goods.get(item) else return @scale.total - @goods.sum(good => good.weight * @scale.unit)
  good.weight * @scale.unit
}

fn Sample.percent(self, item: Item, year: Int) -> Int { @goods.get(item)?.percents[year] else 0 }

fn Sample.shares(self, items: [Item], year: Int) -> Int {
  items.sum(item => @weight(item) * @percent(item, year)) / @scale.unit
}

// Each branch's items, in the order in which the basket names the branches.
fn Sample.branches(self) -> List<Group> {
  var below = Map<List<Text>, Group>()
  for item in @items() {
    path = @path(item)
    for depth in 1..=path.size { below.get_or_insert(copy path[..depth], []).push(item) }
  }

  below.values()
}

fn split(group: Group, branch: Group) -> (Group, Group) {
  (group.filter(item => branch.has(item)), group.filter(item => not branch.has(item)))
}

// The most that the branch and the rest of the group move against each other in one month.
fn Sample.canceled(self, group: Group, branch: Group) -> Int {
  (inside, rest) = split(group, branch)
  var most = 0
  for year in 0..2 {
    (a, b) = (@shares(inside, year), @shares(rest, year))
    most = max(most, min(max(a, b), -min(a, b)))
  }

  most
}

fn Sample.hides_something(self, group: Group) -> Bool {
  @branches().any(branch => @canceled(group, branch) >= @large)
}

// In this model, `max_by` gives a tie to the first branch.
fn Sample.opened(self, group: Group) -> List<Group> {
  if not @hides_something(group) { return [group] }
  branch = @branches().max_by(branch => @canceled(group, branch)) else panic("there's an item")
  (inside, rest) = split(group, branch)
  @opened(inside) + @opened(rest)
}

fn Sample.area(self, items: [Item]) -> Int { @shares(items, 0).abs() + @shares(items, 1).abs() }

fn Sample.smaller_band(self, group: Group, branch: Group) -> Int {
  (inside, rest) = split(group, branch)
  min(@area(inside), @area(rest))
}

fn Sample.expected(self, wanted: Int) -> List<Group> {
  var groups = @opened(@items())
  while groups.size < wanted {
    pairs = @branches().flat_map(branch => groups.map(group => (group, branch)))
    (best, branch) =
      pairs.max_by(((group, part)) => @smaller_band(group, part)) else panic("there's an item")
    if @smaller_band(best, branch) == 0 { break }

    (inside, rest) = split(best, branch)
    groups = groups.filter(group => group != best) + @opened(inside) + @opened(rest)
  }

  movers = @items().filter(item => @area([item]) > 0)
  for item in movers.sorted_by(mover => -@area([mover])) {
    shared = groups.first_where(group => group.has(item) and not group.all(at => movers.has(at)))
      else continue
    if groups.size >= wanted { break }

    (alone, rest) = split(shared, [item])
    groups = groups.filter(group => group != shared) + [alone, rest]
  }

  groups
}

// One way to write a sample's files. The weights are multiplied by `factor` thousandths.
data Writing { restarts: Bool, bases: [Base; 11], factor: Base }
type Base = Int where 1 <= it <= 2000

// An item's cell in December 2023, 2024 or 2025.
fn Sample.index(self, writing: Writing, item: Item, years_passed: Int) -> Text {
  (base, first, second) = (writing.bases[item], 100 + @percent(item, 0), 100 + @percent(item, 1))
  match years_passed {
    0 => "{base}"
    1 => if writing.restarts { "{first}" } else { "{base * first}e-2" }
    else => if writing.restarts { "{second}" } else { "{base * first * second}e-4" }
  }
}

// Returns the changes in December 2024 and December 2025.
fn Sample.read(self, writing: Writing) -> (Basket, List<Change>) {
  paths = @items().map(item => @path(item).join(">"))
  weights = basket_file(paths, [2024, 2025], (item, _) => "{@weight(item) * writing.factor}e-3")
  decembers = [month("2023-12"), month("2024-12"), month("2025-12")]
  indexes = prices_file(paths.size, decembers, (item, at) => @index(writing, item, at))
  read_files(weights, indexes, decembers[1..], writing.restarts)
}

fn Sample.evidence(self, tree: Basket, changes: [Change]) -> Evidence {
  Evidence { basket: tree, changes, large: @scale.limit(@large) }
}

fn Sample.shown(self, writing: Writing, groups: Int, small: Nanopoints? = none) -> List<Group> {
  (tree, changes) = @read(writing)
  chosen_breakdown.explain(@evidence(tree, changes), Settings { groups, decimals: 2, small }).groups
}

// The two own groups are Food, if there's any, and the rest.
fn Sample.own_groups(self) -> List<Group> {
  (food, rest) = split(@items(), @items().filter(item => @path(item)[0] == "Food"))
  if food.is_empty() { [rest] } else { [food, rest] }
}

fn Sample.shown_own(self, writing: Writing) -> List<Group> {
  (tree, changes) = @read(writing)
  file = "group,path\n{if @own_groups().size == 2 { "Food,Food\n" } else { "" }}Core,"
  own_breakdown.explain(@evidence(tree, changes), own_groups.parse(file, tree), decimals: 2).groups
}

type Wanted = Int where 1 <= it <= 11

test "by whole numbers, no group hides movements of --large, whatever the options" (
  goods: RoundItems,
  scale: Scale,
  writing: Writing,
  wanted: Wanted,
  small: Shares,
) {
  for large in 1..=9 {
    sample = Sample { goods, scale, large }
    groups = sample.shown(writing, 1)
      + sample.shown(writing, wanted)
      + sample.shown(writing, wanted, scale.limit(small))
      + sample.shown_own(writing)
    expect groups.first_where(group => sample.hides_something(group)) is none
  }
}

test "the groups are the whole-number model's, ties and all, however the files are written" (
  sample: Sample,
  writing: Writing,
) {
  for wanted in 1..=sample.items().size {
    expect sample.shown(writing, wanted).sorted() == sample.expected(wanted).sorted()
  }

  expect sample.shown_own(writing).sorted()
    == sample.own_groups().flat_map(group => sample.opened(group)).sorted()
}

test "the same groups are folded, however the files are written" (
  sample: Sample,
  writings: [Writing; 2],
  wanted: Wanted,
) {
  for small in 1..=9 {
    // With 1,024 as the total, an odd number of shares is half a nanopoint short of this.
    limit = sample.scale.limit(small) + 1
    expect sample.shown(writings[0], wanted, limit) == sample.shown(writings[1], wanted, limit)
  }
}
