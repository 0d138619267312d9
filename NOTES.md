# Notes

## Open questions
None.

## Rules that must always hold
1. In every month, the printed contributions add up exactly to the printed headline, even across a change of weights.
2. The headline is the twelve-month change of the linked index, however the items are grouped. New weights alone never move it.
3. Rounding never moves a contribution by a whole last digit, turns its sign, or blames a group that contributed nothing.
4. Every item belongs to exactly one displayed group, and a reader can tell which from the names and the lines under the table.
5. No displayed group hides large opposite movements, and exactly `--large` is large.
6. Bars stack above and below zero without covering each other, and no label covers another.
7. The chart shows the same groups, months and amounts as the table, and each label has its band's color.
8. The same prices give the same headline and contributions, whether their indexes run on, or restart and are read with `--restarts`. The rules above hold for both kinds.
9. With `--own-groups`, every item is in exactly one column: the group that the file gives it, or a piece of that group.
10. An own group's printed figure for a month, or the sum of its pieces', is the same whatever `--from`, `--to` and `--large` are.
11. With the same file, an own group keeps its color and its place in the order, whatever the prices, the months shown, or the other groups that are opened.
12. `--small` never changes a month's headline.
13. With `--small`, a group that isn't small keeps its name and exactly its items, unless it's "All other items".
14. Rule 5 outranks `--small`: a small group keeps its column if folding it would hide large opposite movements.
15. No row of a file is lost in silence inside another row's cell.
16. The same prices give the same groups, whatever the indexes' kind or base, or the weights' scale.

## Other rules
- A missing index or a year with no weights is refused if a month shown needs it. Nothing is filled in, and the latest months are never dropped in silence.
- Empty years and months before the data starts are skipped. One that comes later is missing data, even if it's the December that the first year needs.
- The year 0000 is never shown, even with `--restarts`, since it has no December before it.
- Rows may come in any order, though the basket's order settles ties. Blank rows, and price columns that the basket doesn't name, are ignored.
- A line break in a cell is an LF or a CR, and is refused even in a row that's otherwise blank. Unicode's other line separators count as spaces.
- A row with no weight counts among a total's six other rows. A basket with no weights has no total, and if two rows look like one, the first is named.
- The columns are the same in every month of one run. The groups that the program chooses, an own group's pieces, and the colors of both depend on the months shown.
- There are fewer groups than were asked for if each item that ever moves is already alone.
- An item or a part moves if it contributes, whatever its price does. It doesn't if its contributions, without their signs, add up to no more than README.md's tiny difference.
- Without `--own-groups`, groups are listed, and stacked outward from zero, in the basket's order. "All other items" is last, and gray.
- When small groups can't all be folded, the thinnest is the one whose largest contribution, up or down, is least, or the earlier in a tie. With no "All other items", the thinnest that fits with another starts it.
- Beside any other group, folded groups are "All other items", even if they're all in one branch or make up the whole of it.
- A group that's half a billionth of a point short of `--small`, or less, counts as reaching it. That's on top of README.md's tiny differences.
- In a tie, what a group has left of a branch takes that branch's place in the basket, even if it's one item from a later row. But items that are singled out from still ones go by their own rows.
- Up to 30 groups have colors that can be told apart. Later ones are closer, and without `--own-groups` they repeat after 120.
- A name that occurs twice in the tree is shown with its whole path.
- Names are one name if they differ only in the kind or number of spaces between words, in characters that can't be seen, or in how an accent was typed. It's shown as it was first spelled. Capitals and accents count, so "Food" and "food" are two branches.
- A name is shown in quotes if it's "All items", "All other items" or "Headline", starts with "Rest of" or a quote, or has a semicolon. Quotes inside it are then doubled.
- If two groups, or two pieces of one, tie for being rounded up, the earlier one is. They tie if they'd lose the same to within a billionth of a point for each item in the basket, and at most a hundredth of a last digit.
- Figures are rounded from billionths of a point, so one that's less than half a billionth short of a half counts as a half.
- Bars and the line are drawn from unrounded figures. The labels have the table's figures.
- An item that costs what it did a year ago can still contribute, if its price moved in between and the weights changed.
- A month whose items move by more than nine billion points in all is refused, since its sums couldn't be held exactly.
- The chart is saved whole or not at all, and never over an input.
- The groups file's header is `group,path` or `group,path,color`, in that order and in either case. A path that only looks blank is the whole basket too, and one with a blank name in it is unknown.
- A path is repeated even if both rows give it the same group. Colors that differ only in case are one color, which the chart writes in lower case.
- A given color isn't judged, so it may be white, or close to another given one. An own group that takes the whole basket isn't gray unless the file says so.
- The pieces of a very pale group are all darker than its color, and those of a very dark one are all lighter.
