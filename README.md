# What Drove Inflation

A price index team publishes one inflation figure, and is always asked what caused it. This command answers that. It reads monthly price indexes and yearly spending weights, and splits each twelve-month price change into the contributions of spending groups, such as food and energy.

It prints the contributions as a table, and can save them as an SVG chart, with bars stacked above and below zero under the headline line. The printed contributions add up exactly to the printed headline, even across a change of weights.

## Try it
Run `stet build`, which writes the program to tmp/main. Then give it a basket and its prices. The figures in example/ are invented.

    $ tmp/main example/basket.csv example/prices.csv --from 2023-12 --to 2024-01 --groups 4 --decimals 1 --out tmp/chart.svg
                             Rest of    Home  All other
    Month    Headline  Food  Housing  energy      items
    2023-12       2.6   1.0      1.2    -1.2        1.6
    2024-01       2.5   0.9      1.2    -1.3        1.7

    Rest of Housing: Rent; Repairs and water
    All other items: Transport; Clothing; Health; Electronics; Eating out and hotels; Leisure; Insurance

The first row says that prices rose 2.6% in the year to December 2023. Food added 1.0 percentage point, and home energy took off 1.2. The program chose these groups, and the lines under the table say what's in them. Open tmp/chart.svg in a browser to see the chart, which is the same as [example/two_months.svg](example/two_months.svg).

Only the two files are needed. Without the options, you get a table of every month that the data allows.

| Option | What it sets | Default |
|-|-|-|
| `--restarts` | that every index restarts each year, with the December before as 100 | indexes run on |
| `-o`, `--out FILE` | where to save the chart | no chart |
| `--from MONTH`, `--to MONTH` | the months to show | all that the data allows |
| `--groups N` | how many groups to show, unless opposite movements need more or `--small` folds some | 8 |
| `--own-groups FILE` | a team's own groups and colors, in place of `--groups` | the program chooses |
| `--large POINTS` | the size, in percentage points, of opposite movements that open a group | 0.3 |
| `--small POINTS` | the size that a group must reach in some month, or be folded into "All other items" | none is folded |
| `--decimals N` | the printed decimal places, from 0 to 6 | 2 |

The program exits with 1 if the data is wrong or doesn't cover the months, 2 for a bad option or an unreadable file, and 3 if the output can't be written. The chart is saved whole or not at all, and never over an input.

## Use your own data
You need two CSV files. The program can't notice every mistake in them, so read [Cautions](#cautions) before you publish.

The **basket** has a row for each item, with its place in the tree and its weight in each year. Branches have no rows of their own. Weights may be on any scale, and a blank or 0 leaves the item out of that year.

    code,path,2024,2025
    bread,Food > Bread,30,28
    gas,Housing > Energy > Gas,45,51

The **prices** have a row for each month and a column for each item's code. Indexes run on from year to year, and may have any base. An item needs one from the December before it enters the basket until it leaves. The file begins like this:

    month,bread,gas
    2023-12,100.0,131.5
    2024-01,100.4,128.0

If your indexes restart each year, give `--restarts`. Each cell is then the item's price in that month, where its price in the December before that year is exactly 100. December's cell ends its own year: 105 in 2024-12 is 5% above 2023-12, and 102 in 2025-01 is 2% above 2024-12. An item needs cells only for the years in which it has a weight, and the file needs no row for the December before its first year.

## Name your own groups
To publish the same groups every month, list them in a CSV file such as [example/groups.csv](example/groups.csv). The `color` column is optional.

    group,path,color
    Food,Food,
    Energy,Housing > Home energy,#e07b39
    Energy,Transport > Motor fuel,
    Goods,Transport > Cars,
    Goods,Clothing,
    Goods,Health > Medicines,
    Goods,Electronics,
    Services,,#8663ad

Each row puts a branch or an item, by its whole path, in a group. A blank path is the whole basket, and an item goes by the longest path that covers it. Groups are listed and stacked in the order in which the file first names them, even if they never move.

    $ tmp/main example/basket.csv example/prices.csv --own-groups example/groups.csv --from 2026-10
                             Energy >
                                 Home    Energy >
    Month    Headline  Food    energy  Motor fuel  Goods  Services
    2026-10      2.47  0.60     -0.43        0.53  -0.06      1.83
    2026-11      2.42  0.49     -0.39        0.53   0.01      1.78

    Energy > Home energy: Home energy
    Energy > Motor fuel: Motor fuel
    Goods: Cars; Clothing; Medicines; Electronics
    Services: Rent; Repairs and water; Fares; Doctors and dentists; Eating out and hotels; Leisure; Insurance

Energy is opened into pieces here, since it would hide large opposite movements. Nothing else splits a group, so raising `--large` keeps groups whole. With `--large 1`, Energy is one column, with 0.10 and 0.14. Its pieces always add up to that same figure, whatever `--from`, `--to` and `--large` are.

## Fold thin bands
With `--small POINTS`, groups are chosen as usual, and then the small ones go into "All other items", which is added if there's none. A group is small if its unrounded contribution, up or down, is less than POINTS in every month shown. The option can't be used with `--own-groups`.

    $ tmp/main example/basket.csv example/prices.csv --from 2026-10 --groups 12 --small 0.3
                       Rest of    Home                       All other
    Month    Headline  Housing  energy  Petrol  Restaurants      items
    2026-10      2.47     0.84   -0.43    0.34         0.40       1.32
    2026-11      2.42     0.84   -0.39    0.39         0.39       1.19

    Rest of Housing: Rent; Repairs and water
    All other items: Food; Diesel; Cars; Fares; Clothing; Health; Electronics; Hotels; Leisure; Insurance

A small group keeps its column if folding it would hide large opposite movements. Here, Home energy stays even with `--small 1`, since it falls by more than `--large` while the rest rises. Raise `--large` to fold such groups too.

## Cautions
These mistakes give wrong figures with no warning:
- **The wrong kind of index.** The program can't tell whether indexes run on or restart, and goes by `--restarts` alone.
- **A file that's cut short.** The example's headline for 2026-11 is 2.42, but with only the basket's first 20 lines it's 2.29, since the other price columns are ignored. Prices that end in the middle of a number are read as they stand too.
- **A row for the total,** which halves every contribution, so leave it out. A row is refused as a total if its path is a single name, the basket has at least six other rows, and in every year with weights its weight is within 1% of the sum of theirs. If it's a real item, put it under a branch, as in `Housing > Rent`. Any other total goes unnoticed, such as one in a smaller basket, one under a branch, or one beside a second total.
- **A stray `>` or a look-alike letter in a name.** A `>` always starts a new level, so a name has to say "over 2 l", and not ">2 l". Names that differ in look-alike letters, such as a Latin and a Cyrillic o, are different names.

These can surprise you even if the files are right:
- **Right-to-left headings can stand over the wrong figures.** A browser can show the table's headings in reverse order if they're in a script such as Hebrew, while the figures stay where they are.
- **Asking for one more group can give many more.** Taking a branch out can leave large opposite movements in the rest, which is then opened too. With ten items at +0.4, twenty at -0.15, one that's flat and no branches, `--groups 3` gives 3 columns and `--groups 4` gives 11.
- **Many small opposite movements can cancel from view.** They open a group only if a branch adds them up to a large one, or together they offset a large one. So twenty items at +0.2 and twenty at -0.2, all directly under Food, can stay hidden. To see them, lower `--large` or add branches.
- **A very large run is slow.** On 2,000 items with no branches over 50 years, `--groups 2000` was measured at 35 seconds, and at 31 with `--small 1 --large 0.02` added.
- **A long name in very wide letters can be cut off** at the chart's right edge, since the width of text is estimated, and not measured in any font.

## The rules in detail
**Linking.** December links the years. A year's weights apply from the December before it, and are taken to be spending at that December's prices. A twelve-month change has one leg up to December under the old weights, and one from December under the new. An item's contribution is its part of the first leg, plus its part of the second times the growth in the first (Ribe's method). The first month that can be shown is December of the first year that has both weights and the previous December's prices. With `--restarts`, it's December of the first year that has weights and whose January isn't earlier than the first month with any index, so a file that begins in 2023-12 or 2024-01 starts at 2024-12.

**Groups.** All items start in one group, or with `--own-groups` in the file's. If, in any month shown, a branch or an item contributes `--large` (0.3 points by default) or more one way while the rest of its group contributes that much the other way, the group is split. Without `--own-groups`, while there are then fewer than `--groups`, the branch that splits its group into the two most visible bands gets its own color. What's left of a branch is "Rest of" it, and what's left of the basket is "All other items". Whenever branches tie, for a color or for opening a group, the one that the basket names first wins, and a branch comes before those under it.

If places are left once no group has two parts that move, they go to the items that move in some month shown and share a group with items that never do. Each gets a column to itself, starting with the one whose contributions, without their signs, add up to most. So if only Rent moves, the table has Rent, and "All other items" at 0.00. Items that never move aren't parted from each other for this.

**Tiny differences.** In choosing groups, an amount counts as equal to another if it's short by no more than 0.00000000005 points plus a trillionth of the other. In a chain of near ties for a color, twice that can count as none. This allows for floating point, so that exactly `--large` is large whatever the order of the rows, and a tie is a tie whatever the indexes' kind or base, or the weights' scale.

**Rounding.** The headline is rounded by itself, with halves away from zero. Contributions are rounded down, and those that lost most are rounded up until they meet it. Own groups are rounded whole, and an opened group's pieces are then rounded the same way to meet its figure.

**Folding.** When the small groups can't all go into "All other items", they go in one at a time, thinnest first, until each that's left would hide large opposite movements. Freed places aren't filled again. The groups that stay keep their order and take the colors of their new places. Rounding comes after folding, so their figures can change by a last digit. A group that would be alone in "All other items" stays as it is, and if everything is folded, the one group is named as a whole basket is, usually "All items".

**Own groups.** Every item needs a group, and every group an item. A path can be on only one row, and a group's name can't have a `>`. A piece is named by the lowest branch that holds it, as in "Energy > Gas", or "Energy > Rest of Housing" if another piece is in that branch too. If no branch holds it, or that branch holds the whole group, it's "Rest of Energy", and comes last.

**Own groups' colors.** A color is `#` and six hex digits, belongs to one group, and is used exactly. A group without one gets a color that depends on the groups file alone, so editing that file can change it. Pieces take lighter and darker shades of their group's color. There are limits:
- A color that the program picks can be told from the other groups' for up to 30 groups.
- Up to five pieces of a group can be told from each other and from the page, however dark or pale its color is.
- A shade can look like another group of a similar hue, or like one of its pieces, so give groups different hues.

**Line breaks.** No cell in any of the three files may have a line break in it, even in a heading or an ignored column. CSV allows one between quotes, but then two stray quotes could swallow a row. The refusal names the line on which the row starts.

## What's proved
A proof covers every input, and a test covers only those that it tries. `stet prove` checks the proofs.

The proofs start from each item's path and its contribution, which is worked out in floating point and then kept twice: to a billionth of a point for printing, and to a billionth of that for choosing groups. That step is only tested, and the sum behind a printed figure can be a few billionths off.

From there, these are proved for every run that finishes, with or without `--small` or `--own-groups`:
- **Sums.** Each month's rounded contributions add up exactly to its rounded headline. That headline is the sum over all items, correctly rounded, whatever the groups are.
- **Rounding.** It moves a column's contribution by less than one last digit, never gives it the opposite sign, and leaves a zero at zero. Which columns are rounded up is only tested, against exact fractions.
- **The tree.** It has a branch for every level of every path, and each holds exactly the items at or below it.
- **Items.** Every item is in exactly one column.
- **Opposite movements.** In no month shown does a column hold a branch that moves by `--large` or more one way, while the rest of the column, or another branch in it, moves that much the other way. Movements that no branch adds up can still cancel, however many there are. So `--small` can merge a "Rest of" column with one that moves the other way, even if both figures are large.
- **Names.** A group that the program chooses is named for exactly the items that it holds, or else lists the branches that make it up. A "Rest of" group is inside the branch that it names. That one branch's name can't pass for another's is only tested.
- **Folding.** `--small` changes no headline. Apart from "All other items", a group that isn't small keeps its name and exactly its items. That the small groups do get folded is only tested.
- **Own groups.** An item goes by the longest path that covers it, among those read from the file. Each group's pieces stand side by side and hold exactly its items. Their rounded figures add up to the figure that the group has when it's whole, whatever `--large` and the other months are. Each column lists the branches that make it up, unless that would only repeat its name.
- **Bars and line.** The figures that they're drawn from are each group's unrounded contribution, and add up to the unrounded headline. Stacking gives pieces of the right sizes, on the right side of zero, with no overlap and no gap.
- **Labels.** Each group gets one, from its own name and its last rounded figure, and their heights are a line apart. The headline's label is only tested.

Overflow, indexes and each function's preconditions are checked at run time where they aren't proved, and would stop the run.

## What's only tested
The proofs stop before anything is turned into pixels or text, and they leave out the jobs below. `stet test --scripts` runs the tests.
- **Files and options.** Tests cover reading the files and the options, the defaults, refusing a total or a line break, and taking names that look the same for one name. They also check that the chart is saved whole and never over an input.
- **Contributions.** On generated data, tests compare the items' sum with a textbook chain-linked index, and each item's contribution with what it added to that index month by month.
- **Both kinds of index.** Tests write generated prices and the example's both as indexes that run on and as ones that restart, and expect the same table and chart.
- **The choice of groups.** A model in whole numbers says how many groups there are, which branches get the spare colors, who wins a tie, and whether a movement is exactly `--large`. Tests compare the program with it on generated baskets, with either kind of index, any bases and any scale of weights.
- **Order and colors.** Tests check the groups' order and that their colors look different. They also check which colors own groups get, and that those stay the same from run to run. Generated colors and shades must be over 0.07 apart in Oklab, which doesn't allow for color blindness.
- **Folding.** A test finds which small groups were folded, and where the others stand, by judging generated trees' tables against those without `--small`. Another reads the colors back from the example's folded chart.
- **Own groups.** For generated trees and files, a test works out again whether each group has to be opened, what each column is named, and the order of a group's pieces.
- **The table.** On generated trees, a test finds each column's items from its name and the line under the table alone. It checks that every item is in one column, that the figures are those items' sums, and that no column hides opposite movements. A script adds up the rows for 2,000 items over 50 years, with and without `--restarts`, with `--small`, and in own groups.
- **The chart.** Tests read the SVG back by its own scale, and compare every bar, the line, the labels and their colors, the months, the years and the marks for new weights with the table. The legend and the style are compared with example/two_months.svg.

A module's own tests are beside it in src/. Those that run the whole command are in src/command/, and those on generated trees are in src/trees/. The scripts in test/ run the built program. NOTES.md has the rules that must always hold, and the smaller ones that this page leaves out.
