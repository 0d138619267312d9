# What Drove Inflation

A command that splits each twelve-month price change into the contributions of spending groups. It prints them as a table, and draws them as an SVG chart: bars stacked above and below zero under the headline line, with labels beside the last bar.

## Running it
`stet build` writes the program to tmp/main. The figures in example/ are invented.

    tmp/main example/basket.csv example/prices.csv --out tmp/chart.svg

With a few options:

    $ tmp/main example/basket.csv example/prices.csv --from 2023-12 --to 2024-01 --groups 4 --decimals 1
                             Rest of    Home  All other
    Month    Headline  Food  Housing  energy      items
    2023-12       2.6   1.0      1.2    -1.2        1.6
    2024-01       2.5   0.9      1.2    -1.3        1.7

    Rest of Housing: Rent; Repairs and water
    All other items: Transport; Clothing; Health; Electronics; Eating out and hotels; Leisure; Insurance

| Option | What it sets | Default |
|-|-|-|
| `-o`, `--out FILE` | where to save the chart | no chart |
| `--from MONTH`, `--to MONTH` | the months to show | all that the data allows |
| `--groups N` | how many groups to show, unless opposite movements need more | 8 |
| `--large POINTS` | the size, in percentage points, of opposite movements that open a group | 0.3 |
| `--decimals N` | the printed decimal places, from 0 to 6 | 2 |

It exits with 1 if the data is wrong or doesn't cover the months, 2 for a bad option or an unreadable file, and 3 if the output can't be written.

## The two files
The **basket** has a row for each item, with its place in the tree and its weight in each year. Branches have no rows of their own. Weights may be on any scale, and a blank or 0 leaves the item out of that year.

    code,path,2024,2025
    bread,Food > Bread,30,28
    gas,Housing > Energy > Gas,45,51

The **prices** have a row for each month and a column for each item's code. An index may have any base. An item needs one from the December before it enters the basket until it leaves. The file begins like this:

    month,bread,gas
    2023-12,100.0,131.5
    2024-01,100.4,128.0

## How it works
**Linking.** A year's weights apply from the December before it. A twelve-month change has one leg up to December under the old weights, and one from December under the new. An item's contribution is its part of the first leg, plus its part of the second times the growth in the first (Ribe's method). The first month that can be shown is December of the first year that has both weights and the previous December's prices.

**Groups.** All items start in one group. If, in any month shown, a branch or an item contributes `--large` or more one way while the rest of its group contributes that much the other way, the group is split. Then, while there are fewer than `--groups`, the branch that splits its group into the two most visible bands gets its own color. What's left of a branch is "Rest of" it, and what's left of the basket is "All other items".

**Rounding.** The headline is rounded by itself, with halves away from zero. Contributions are rounded down, and those that lost most are rounded up until they meet it.

## What's proved, and what's tested
Given each item's contribution and the tree, these are proved for every run that finishes:
- Each month's rounded contributions add up exactly to its rounded headline.
- That headline is the sum over all items, correctly rounded, whatever the groups are.
- Rounding moves a group's contribution by less than one last digit, never gives it the opposite sign, and leaves a zero at zero.
- Every item is in exactly one group.
- In no month shown does a group hold a branch with a large movement one way while the rest of the group, or another branch in it, has a large movement the other way.
- A bar's pieces, before they're scaled to pixels, have the right sizes, are on the right side of zero and don't overlap. The heights chosen for the groups' labels are at least the requested gap apart.

These are only tested:
- Reading the files and building the tree.
- The items' contributions, which are worked out in floating point and kept to a billionth of a point. Their sum is compared with a textbook chain-linked index on generated data, and their split with cases worked by hand.
- Which branches get the spare colors, and the groups' names.
- Writing the figures as text, and drawing. Tests add up the figures as they appear in the table and in the chart, and one runs 2,000 items over 50 years.
