# Reviews

## 2027-01-08, at 60dcc5c
One bug, at the edge of a rule. Nothing panicked, and no row failed to add up.

### Tried
- 6,000 generated trees against a separate model in exact fractions: plain, with `--small` and with `--own-groups`, each with indexes that run on and that restart. It checked headlines, sums, rounding, each item's one column, opposite movements and folding. The only differences were at six decimals, in near ties and a near half, which NOTES.md allows.
- Odd names (markup, control characters, quotes, repeats, the program's own words), odd numbers and option values, the years 0001 and 9999, and flat and huge prices.
- Inputs that were cut short, swapped, piped or had a month twice, and `--out` naming an input, a folder or a device.
- 2,000 items over 50 years. The slowest runs, with three going at once, were 10 s in a tree, and 24 s for a basket with no branches and a column for each item.
- Three charts in a browser, one of them with a long name in Cyrillic capitals.

### Bug: opposite movements of exactly `--large` can stay hidden, depending on the order of the rows
basket.csv, prices.csv and groups.csv:

    code,path,2024
    gas,Gas,10
    petrol,Fuel > Petrol,10
    rent,Rent,70
    diesel,Fuel > Diesel,10
    food,Food,200

    month,gas,petrol,rent,diesel,food
    2023-12,100,100,100,100,100
    2024-12,91,101,101,108,100

    group,path
    Energy,Gas
    Energy,Fuel
    Core,

Run `tmp/main basket.csv prices.csv --own-groups groups.csv`.

**Right answer:** Energy is opened, into Gas at -0.30 and Fuel at 0.30. The weights add up to 300, so Gas contributes exactly -90/300 and Fuel exactly 90/300. README.md says that a group is split at "`--large` (0.3 points by default) or more", and NOTES.md says that rows may come in any order.

**What it did:** Energy stays whole, and looks as if nothing in it moved.

    Month    Headline  Energy  Core
    2024-12      0.23    0.00  0.23

It gives the right answer if the basket's rent and diesel rows are swapped, or with `--large 0.299999999`. It takes a movement right at the limit, so round figures are likelier to meet it than published ones.

### For the owner to decide
Each of these was seen, and follows from what README.md or NOTES.md says.
1. **A file that's cut short can give a wrong headline, with no warning.** The example's headline for 2026-11 is 2.42. With only the basket's first 20 lines it's 2.29, since the other price columns are ignored. Without the prices' last four bytes it's -1.00, since the last index is read as 14. Should unused columns, or a jump like that, bring a warning?
2. **So can the wrong kind of index.** The example with `--restarts` prints 31.67 for that month.
3. **`--small` can merge two columns with large opposite figures,** though README.md says that folding never hides large opposite movements. Take Bread, Meat and Milk under Food, and Gas and Fuel, with weights of 10, and Rent with 50. They go from 100 to 97.5, 101.5, 102.5, 97.5, 99 and 104. `--groups 3` shows "Rest of Food" at 0.40 and "All other items" at -0.35. Adding `--small 0.6` folds those and Bread into one column at -0.20, since no branch moves by 0.3. The ticket asks for that fold, so it belongs with the open question in NOTES.md.
4. **Many small opposite movements cancel from view.** With twenty items at +0.2 and twenty at -0.2 directly under Food, and Rent at +1.2, `--small 0.5` shows just Rent, and "All other items" at 0.00.
5. **If only one item moves, it isn't named.** With Rent up 9%, and Food and Fuel flat, the one column is "All items", though eight groups were asked for.
6. **A `>` in a name starts a level, with no warning.** "Food > Milk >2 l" gets a column named "2 l".

## 2027-01-08, at 1dc9b92
A second look, where the review above didn't go. One small bug, in a tie. Nothing panicked and no file was harmed. The bug above is still there.

### Tried
- 28,000 baskets of round figures, each run five ways: as it is, with `--restarts`, with other bases, with the weights scaled, and with the prices' rows and columns shuffled. Fourteen runs gave another table, all with weights that add up to 512 or 1,024. That led to the bug below.
- `--out` reaching an input by a link, a linked folder or a redirected stream, dangling and looping links, a write that fails halfway, a full standard output, and eight runs saving one chart at once.
- Files as spreadsheets save them: byte-order marks, CRLF, bare CR, UTF-16, Latin-1, semicolons, trailing commas, stray quotes and cells of several lines. Also a file twice over, a row for the total, and a basket under one top branch.
- 121 charts of 1 to 589 months, with up to 40 groups asked for, and long names in five alphabets, measured in a browser. No text covered other text or left the page. On the example, no two bands of own groups were closer than 0.069 in Oklab.
- `--groups` from 1 to 26 on the example, 100,000 items over 3 years (4 s), and 20,000 items with a column each (45 s). The slowest run was 52 s, with three going at once (see 5 below).

### Bug: when two items tie for a color, the same prices can name a different one with `--restarts`
basket.csv, run_on.csv and restarts.csv:

    code,path,2024
    food,Food,237
    rent,Rent,237
    fuel,Fuel,550

    month,food,rent,fuel
    2023-12,129,111,125
    2024-01,129,111,125
    2024-12,135.45,116.55,126.25

    month,food,rent,fuel
    2024-01,100,100,100
    2024-12,105,105,101

Run `tmp/main basket.csv run_on.csv --groups 2`, and `tmp/main basket.csv restarts.csv --restarts --groups 2`.

**Right answer:** the same table twice, whichever of Food and Rent it names. In both files they rise by exactly 5%, and Fuel by exactly 1%. Rule 8 in NOTES.md says that the same prices give the same contributions with either kind of index. README.md also lets an index have any base, and the weights any scale.

**What it did:** the first run names Rent, and the second names Food.

                             All other
    Month    Headline  Rent      items
    2024-12      2.85  1.16       1.69

                             All other
    Month    Headline  Food      items
    2024-12      2.85  1.16       1.69

Scaling the weights can change the columns too. Each table is true by itself, and it's rare. Of 3,000 such ties, 81 differed when the weights added up to 1,024, and none when they added up to 100, 1,000 or 10,000.

### For the owner to decide
Each of these was seen. The six above still stand.
1. **A row for the total halves every contribution, with no warning.** Published weights often have one. With Bread, Meat and Rent at 1.00, 0.80 and 0.70, adding the row `t,All items,100` and its index gives 0.50, 0.40 and 0.35, and a column "All items" at 1.25. The headline stays 2.50, so it looks right. README.md says that branches have no rows, but only a row for a named branch is refused.
2. **Hebrew headings can stand over the wrong figures.** Take items named מזון, דיור and תחבורה that contribute 3.00, 0.80 and 0.70. The table's text is in the right order, but a browser shows the three headings reversed and the figures not, so תחבורה is over 3.00. Other viewers that lay out right-to-left text are likely to do the same.
3. **Two stray quotes can swallow a row, with no warning.** If the prices have a column of notes, with a ditto mark (`"`) on each of the last two rows, the last month is dropped. A basket with the paths `"Food > Bread` and `Food > 32"` on two rows loses an item, and its headline went from 2.50 to 3.00. Both are valid CSV, with a cell of two lines. Should such a cell be refused?
4. **Asking for one more group can give many more.** Take a basket with no branches: ten items at +0.4, twenty at -0.15 and one that's flat. `--groups 3` gives 3 columns, but `--groups 4` gives 11, since taking out a third riser forces out the other seven. Four columns would have hidden nothing if the fourth color had gone to a faller.
5. **Folding can take longer than README.md's "about 15 seconds".** With 2,000 items over 50 years, `--groups 2000 --small 1` took 23 s by itself. With no branches and `--large 0.02`, it took 41 s.
6. **With `--decimals 0`, a rise of 0.4% is captioned "Prices were flat".**
