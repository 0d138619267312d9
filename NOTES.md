# Notes

## Rules that must always hold
1. In every month, the printed contributions add up exactly to the printed headline, even across a change of weights.
2. The headline is the twelve-month change of the linked index, however the items are grouped or folded. New weights alone never move it.
3. Rounding never moves a contribution by a whole last digit, turns its sign, or blames a group that contributed nothing.
4. Every item is in exactly one column, and a reader can tell which from the names and the lines under the table. With `--own-groups`, it's the group that the file gives the item, or a piece of that group.
5. No column hides large opposite movements, and exactly `--large` is large. This outranks `--small`, so a small group keeps its column if folding it would hide them.
6. Bars stack above and below zero without covering each other, and no label covers another.
7. The chart shows the same groups, months and amounts as the table, and each label has its band's color.
8. The same prices give the same headline, contributions and groups, whether their indexes run on, or restart and are read with `--restarts`. Nor do the groups depend on the indexes' base or the weights' scale.
9. An own group's printed figure for a month, or the sum of its pieces', is the same whatever `--from`, `--to` and `--large` are.
10. With the same file, an own group keeps its color and its place in the order, whatever the prices, the months shown, or the other groups that are opened.
11. With `--small`, a group that isn't small keeps its name and exactly its items, unless it's "All other items".
12. No row of a file is lost in silence inside another row's cell.

## Other rules
- A missing index or a year with no weights is refused if a month shown needs it. Nothing is filled in, and the latest months are never dropped in silence.
- Empty years and months before the data starts are skipped. One that comes later is missing data, even if it's the December that the first year needs.
- The year 0000 is never shown, since it has no December before it.
- Rows may come in any order. Blank rows, and price columns that the basket doesn't name, are ignored.
- A line break in a cell is an LF or a CR, and is refused even in a row that's otherwise blank. Unicode's other line separators count as spaces.
- A row with no weight counts among a total's six other rows. A basket with no weights has no total, and if two rows look like one, the first is named.
- The columns are the same in every month of one run. The groups that the program chooses, an own group's pieces, and the colors of both depend on the months shown.
- An item or a part moves if it contributes, whatever its price does. It doesn't if its contributions, without their signs, add up to no more than README.md's tiny difference.
- Without `--own-groups`, groups are listed, and stacked outward from zero, in the basket's order. "All other items" is last, and gray.
- When small groups can't all be folded, the thinnest is the one whose largest contribution, up or down, is least, or the earlier in a tie. With no "All other items", the thinnest that fits with another starts it.
- Beside any other group, folded groups are "All other items", even if they're all in one branch or make up the whole of it.
- A group that's half a billionth of a point short of `--small`, or less, counts as reaching it. That's on top of README.md's tiny differences.
- In a tie, what a group has left of a branch takes that branch's place in the basket, even if it's one item from a later row. But items that are singled out from still ones go by their own rows.
- Up to 30 groups have colors that can be told apart. Later ones are closer, and without `--own-groups` they repeat after 120.
- A name that occurs twice in the tree is shown with its whole path.
- Names are one name if they differ only in the kind or number of spaces between words, in characters that can't be seen, or in how an accent was typed. It's shown as it was first spelled. Capitals and accents count, so "Food" and "food" are two branches.
- A name is shown in quotes if it's "All items", "All other items" or "Headline", starts with "Rest of" or a quote, or has a semicolon. Quotes inside it are then doubled.
- If two groups, or two pieces of one, tie for being rounded up, the earlier one is. They tie if they'd lose the same to within a billionth of a point for each item in the basket, and at most a hundredth of a last digit.
- Figures are rounded from billionths of a point, so one that's less than half a billionth short of a half counts as a half.
- The chart's heading goes by the printed headline, so with `--decimals 0` a rise of 0.4% reads "Prices were flat".
- An item that costs what it did a year ago can still contribute, if its price moved in between and the weights changed.
- A month whose items move by more than nine billion points in all is refused, since its sums couldn't be held exactly.
- The groups file's header is `group,path` or `group,path,color`, in that order and in either case. A path that only looks blank is the whole basket too, and one with a blank name in it is unknown.
- Colors that differ only in case are one color, which the chart writes in lower case.
- A given color isn't judged, so it may be white, or close to another given one. An own group that takes the whole basket isn't gray unless the file says so.
- The pieces of a very pale group are all darker than its color, and those of a very dark one are all lighter.
