# Reviews

## 2027-01-08, at 60dcc5c
One bug, at the edge of a rule. Nothing panicked, and no row failed to add up.

### Tried
- 6,000 generated trees against a separate model in exact fractions: plain, with `--small` and with `--own-groups`, each with indexes that run on and that restart. It checked headlines, sums, rounding, each item's one column, opposite movements and folding. The only differences were at six decimals, in near ties and a near half, which NOTES.md allows.
- Odd names (markup, control characters, quotes, repeats, the program's own words), odd numbers and option values, the years 0001 and 9999, and flat and huge prices.
- Inputs that were cut short, swapped, piped or had a month twice, and `--out` naming an input, a folder or a device.
- 2,000 items over 50 years. The slowest runs, with three going at once, were 10 s in a tree, and 24 s for a basket with no branches and a column for each item.
- Three charts in a browser, one of them with a long name in Cyrillic capitals.

### Bug: opposite movements of exactly `--large` can stay hidden, depending on the order of the rows
basket.csv, prices.csv and groups.csv:

    code,path,2024
    gas,Gas,10
    petrol,Fuel > Petrol,10
    rent,Rent,70
    diesel,Fuel > Diesel,10
    food,Food,200

    month,gas,petrol,rent,diesel,food
    2023-12,100,100,100,100,100
    2024-12,91,101,101,108,100

    group,path
    Energy,Gas
    Energy,Fuel
    Core,

Run `tmp/main basket.csv prices.csv --own-groups groups.csv`.

**Right answer:** Energy is opened, into Gas at -0.30 and Fuel at 0.30. The weights add up to 300, so Gas contributes exactly -90/300 and Fuel exactly 90/300. README.md says that a group is split at "`--large` (0.3 points by default) or more", and NOTES.md says that rows may come in any order.

**What it did:** Energy stays whole, and looks as if nothing in it moved.

    Month    Headline  Energy  Core
    2024-12      0.23    0.00  0.23

It gives the right answer if the basket's rent and diesel rows are swapped, or with `--large 0.299999999`. It takes a movement right at the limit, so round figures are likelier to meet it than published ones.

### For the owner to decide
Each of these was seen, and follows from what README.md or NOTES.md says.
1. **A file that's cut short can give a wrong headline, with no warning.** The example's headline for 2026-11 is 2.42. With only the basket's first 20 lines it's 2.29, since the other price columns are ignored. Without the prices' last four bytes it's -1.00, since the last index is read as 14. Should unused columns, or a jump like that, bring a warning?
2. **So can the wrong kind of index.** The example with `--restarts` prints 31.67 for that month.
3. **`--small` can merge two columns with large opposite figures,** though README.md says that folding never hides large opposite movements. Take Bread, Meat and Milk under Food, and Gas and Fuel, with weights of 10, and Rent with 50. They go from 100 to 97.5, 101.5, 102.5, 97.5, 99 and 104. `--groups 3` shows "Rest of Food" at 0.40 and "All other items" at -0.35. Adding `--small 0.6` folds those and Bread into one column at -0.20, since no branch moves by 0.3. The ticket asks for that fold, so it belongs with the open question in NOTES.md.
4. **Many small opposite movements cancel from view.** With twenty items at +0.2 and twenty at -0.2 directly under Food, and Rent at +1.2, `--small 0.5` shows just Rent, and "All other items" at 0.00.
5. **If only one item moves, it isn't named.** With Rent up 9%, and Food and Fuel flat, the one column is "All items", though eight groups were asked for.
6. **A `>` in a name starts a level, with no warning.** "Food > Milk >2 l" gets a column named "2 l".
