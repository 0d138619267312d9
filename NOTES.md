# Notes

## Open questions
- **Which month links the years?** The spec doesn't say. We use December, as Europe's harmonized index does. An index that links in January, or twice a year, would get a slightly different headline.
- **At which prices are the weights measured?** We take a year's weights to be spending at the prices of the December before it, and don't update them from an earlier survey year.
- **Does an item's index run on from year to year?** We assume so. One that restarts at 100 every December has to be chained first.
- **How large is a "large" opposite movement?** We chose 0.3 percentage points each way, in any one charted month. The user can change it.

## Rules that must always hold
1. In every month, the printed contributions add up exactly to the printed headline, even across a change of weights.
2. The headline is the twelve-month change of the linked index, however the items are grouped. New weights alone never move it.
3. Rounding never moves a contribution by a whole last digit, turns its sign, or blames a group that contributed nothing.
4. Every item belongs to exactly one displayed group.
5. No displayed group hides large opposite movements.
6. Bars stack above and below zero without covering each other, and no label covers another.
