// Indexes that restart each year.
import server/scenarios { CommandResult, run_command, write_file }
import ../helpers { basket_file, month, prices_file }
import ../main { refusal, run_with, table_and_chart, with_tool }
import ../table_reader { read_table }
import ./months { all_years, write_late_start }

const bread_and_gas = "code,path,2024,2025\nbread,Food > Bread,60,50\ngas,Energy > Gas,40,50\n"

const restarting_csv = """
  month,bread,gas
  2024-01,101,110
  2024-02,102,120
  2024-12,110,125
  2025-01,102,96
  2025-02,103,80
  """

const no_whole_year = "the prices must cover a weighted year from January to December"

test "two years of 5% are 5% only with --restarts, since the kind is never guessed" with scenarios {
  (option, figure) = each(("--restarts", "5.00"), ("", "0.00"))
  goods = "code,path,2024,2025\nbread,Bread,1,1\n"
  indexes = "month,bread\n2023-12,100\n2024-12,105\n2025-12,105\n"
  with_tool(() => {
    expect run_with(goods, indexes, "--from 2025-12 {option}")
      == CommandResult { stdout: "Month    Headline  Bread\n2025-12      {figure}   {figure}\n" }
  })
}

test "indexes that restart are linked, and need no row for the December before" with scenarios {
  expected = """
    Month    Headline  Bread    Gas
    2024-12     16.00   6.00  10.00
    2025-01      9.79   6.27   3.52
    2025-02     -2.80   5.99  -8.79

    """
  with_tool(() => {
    expect run_with(bread_and_gas, restarting_csv, "--restarts")
      == CommandResult { stdout: expected }
  })
}

test "an index that restarts needs cells only in the years that it has a weight" with scenarios {
  goods = "code,path,2024,2025\nbread,Bread,80,75\ndiscs,Discs,20,\nstreaming,Streaming,,25\n"
  indexes = "month,bread,discs,streaming\n2024-01,100,100,\n2024-12,105,90,\n2025-01,102,,108\n"
  expected = """
    Month    Headline  Bread  Discs  Streaming
    2024-12      2.00   4.00  -2.00       0.00
    2025-01      5.57   5.53  -2.00       2.04

    """
  with_tool(() => {
    expect run_with(goods, indexes, "--restarts") == CommandResult { stdout: expected }
  })
}

test "with --restarts, a December's cell ends its own year, and is no base" with scenarios {
  goods = "code,path,2023,2024\nbread,Bread,70,60\ngas,Gas,30,40\n"
  indexes = "month,bread,gas\n2023-12,120,80\n2024-12,110,95\n"
  expected = "Month    Headline  Bread    Gas\n2024-12      4.00   6.00  -2.00\n"
  with_tool(() => {
    expect run_with(goods, indexes, "--restarts") == CommandResult { stdout: expected }
  })
}

// An item's weights for 2023 to 2025, and its price in each month as a percentage of its price in
// the December before.
data PriceHistory { weights: [Weight; 3], base: Percent, percents: [Percent; 36] }
type Weight = Int where 1 <= it <= 1000
type Percent = Int where 20 <= it <= 500
type Position = Int where 0 <= it <= 2

// The index that runs on, `passed` months after December 2022. It's a whole number, so that both
// kinds of file hold exactly the same prices.
fn PriceHistory.running_index(self, passed: Int) -> Int {
  if passed == 0 { return @base * 1_000_000 }
  @running_index((passed - 1) / 12 * 12) / 100 * @percents[passed - 1]
}

test "the same prices give the same table and chart, whether they run on or restart" (
  goods: [PriceHistory; 3],
  left_out: [Position?; 3],
  ending_of_2022: Percent?,
) with scenarios {
  paths = List.filled_by(goods.size, item => "Item {item}")
  weights = basket_file(paths, [2023, 2024, 2025], (item, year) => {
    if left_out[year] == item { "0" } else { "{goods[item].weights[year]}" }
  })

  months = month("2022-12").through(month("2025-12"))
  running = prices_file(goods.size, months, (item, at) => "{goods[item].running_index(at)}")
  var restarting = prices_file(goods.size, months[1..], (item, at) => {
    if left_out[at / 12] == item { "" } else { "{goods[item].percents[at]}" }
  })

  if ending_of_2022 is some(cell) { restarting.add("2022-12,{cell},{cell},{cell}") }
  with_tool(() => {
    write_file("basket", weights)
    write_file("running", running)
    write_file("restarting", restarting)
    expect table_and_chart("basket restarting --decimals 6 --restarts")
      == table_and_chart("basket running --decimals 6")
  })
}

test "with --restarts, new weights alone move nothing" (
  weights: [Weight; 4],
  until_june: [Percent; 2],
) with scenarios {
  goods = "code,path,2024,2025\na,A,{weights[0]},{weights[1]}\nb,B,{weights[2]},{weights[3]}"
  moved = "{until_june[0]},{until_june[1]}"
  indexes = "month,a,b\n2024-01,100,100\n2024-06,{moved}\n2024-12,{moved}\n2025-06,100,100"
  with_tool(() => {
    expect run_with(goods, indexes, "--restarts --from 2025-06 --decimals 6").stdout
      == "Month    Headline  All items\n2025-06  0.000000   0.000000\n"
  })
}

test "with --restarts, the months start after the first whole year with weights" with scenarios {
  first_year = each(2020..=2024)
  first_month = month(each("2019-12", "2020-01", "2020-02", "2021-12", "2024-01", "2024-02"))
  with_tool(() => {
    write_late_start(first_year, first_month, no_weight: "")
    outcome = run_command("basket prices --restarts")
    year = all_years.first_where(year => year >= first_year and month("{year}-01") >= first_month)
    if year is some(whole_year) {
      expect read_table(outcome.stdout).rows.map(row => row.month)
        == month("{whole_year}-12").through(month("2024-12"))
    } else {
      expect outcome == refusal(no_whole_year)
    }
  })
}

test "with --restarts too, the year 0000 can't be linked, and is skipped" with scenarios {
  indexes = "month,a\n0000-01,101\n0000-12,102\n0001-12,103"
  with_tool(() => {
    expect run_with("code,path,0000,0001\na,A,1,1", indexes, "--restarts")
      == CommandResult { stdout: "Month    Headline     A\n0001-12      3.00  3.00\n" }
  })
}

test "with --restarts, a missing cell, a bad cell and a short file are refused" with scenarios {
  with_tool(() => {
    missing = restarting_csv.replace(",125", ",")
    expect run_with(bread_and_gas, missing, "--restarts --from 2025-01")
      == refusal("the prices have no index for gas in 2024-12")
    expect run_with(bread_and_gas, restarting_csv.replace(",125", ",0"), "--restarts")
      == refusal("in the prices, line 4: the index 0 for gas isn't a number above 0")
    from_february = restarting_csv.replace("2024-01,101,110\n", "")
    expect run_with(bread_and_gas, from_february, "--restarts") == refusal(no_whole_year)
  })
}

test "with --restarts, prices that end before the first December are refused" with scenarios {
  with_tool(() => {
    indexes = "month,bread,gas\n2023-12,101,110\n2024-11,102,120"
    expect run_with(bread_and_gas, indexes, "--restarts") == refusal(no_whole_year)
  })
}

test "with --restarts, a blank cell is refused just if the month shown needs it" with scenarios {
  (shown, needed) = each(
    ("2024-12", "2024-12"),
    ("2025-01", "2024-01 2024-12 2025-01"),
    ("2025-06", "2024-06 2024-12 2025-06"),
    ("2025-12", "2025-12"),
  )
  months = month("2023-12").through(month("2025-12"))
  blank = months[each(0..25)]
  rows = months.map(when => "{when},101,{if when == blank { "" } else { "102" }}")
  indexes = "month,bread,gas\n" + rows.join("\n")
  with_tool(() => {
    outcome = run_with(bread_and_gas, indexes, "--restarts --from {shown} --to {shown}")
    if needed.contains("{blank}") {
      expect outcome == refusal("the prices have no index for gas in {blank}")
    } else {
      expect outcome.exit_code == 0
    }
  })
}
