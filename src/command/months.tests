// Which months are shown, and the data that they need.
import time
import server/scenarios { CommandResult, run_command, write_file }
import ../helpers { month }
import ../main { basket_csv, prices_csv, refusal, run_with, with_tool }
import ../table_reader { read_table }

test "--from and --to choose the months, and leave their figures alone" with scenarios {
  with_tool(() => {
    rows = read_table(run_command("basket prices").stdout).rows
    expect read_table(run_command("basket prices --from 2025-01").stdout).rows == [rows[1]]
    expect read_table(run_command("basket prices --to 2024-12").stdout).rows == [rows[0]]
  })
}

test "the months start after a year whose weights are all blank" with scenarios {
  with_tool(() => {
    write_file("basket", "code,path,2023,2024\ngas,Gas,,1")
    write_file("prices", "month,gas\n2022-12,90\n2023-12,100\n2024-12,102")
    expect run_command("basket prices").stdout.ends_with("Gas\n2024-12      2.00  2.00\n")
  })
}

test "the months start with the items' prices, and not an unused column's" with scenarios {
  with_tool(() => {
    write_file("basket", "code,path,2023,2024\ngas,Gas,1,1")
    write_file("prices", "month,total,gas\n2022-12,90,\n2023-12,95,100\n2024-12,99,102")
    expect run_command("basket prices").stdout.ends_with("Gas\n2024-12      2.00  2.00\n")
  })
}

pub const all_years = [2020, 2021, 2022, 2023, 2024]

// Both files have room for 2020 to 2024, but the weights start in `first_year` and the item's
// prices in `first_month`.
pub fn write_late_start(first_year: Int, first_month: time.YearMonth, no_weight: Str) {
  weights = all_years.map(year => if year < first_year { "{no_weight}" } else { "1" })
  write_file("basket", "code,path,2020,2021,2022,2023,2024\ngas,Gas,{weights.join(",")}")
  rows = month("2019-12")
    .through(month("2024-12"))
    .map(when => "{when},100,{if when < first_month { "" } else { "100" }}")
  write_file("prices", "month,total,gas\n" + rows.join("\n"))
}

test "by default, every month that the data allows is shown, wherever it starts" with scenarios {
  first_year = each(2020..=2024)
  first_month = month(each("2019-12", "2020-01", "2021-11", "2021-12", "2023-12"))
  with_tool(() => {
    write_late_start(first_year, first_month, no_weight: each("", "0"))
    outcome = run_command("basket prices")
    expect outcome.exit_code == 0

    // A month needs all the weights and prices since the December before its twelve months.
    allowed = month("2020-12").through(month("2024-12")).filter(when => {
      oldest_year = if when.month == 12 { when.year } else { when.year - 1 }
      oldest_year >= first_year and month("{oldest_year - 1}-12") >= first_month
    })

    expect read_table(outcome.stdout).rows.map(row => row.month) == allowed
  })
}

test "items come and go, in a file whose rows and columns are in any order" with scenarios {
  goods = """
    code,path,2024,2025
    bread,Bread,50,40
    rent,Rent,40,40
    discs,Discs,10,
    stream,Streaming,,20
    """
  indexes = """
    month,note,stream,bread,rent,discs
    2025-01,estimate,10.5,214.2,52.52,
    2023-12,final,,200,50,80
    2024-12,final,10,210,52,64
    2024-01,final,,200,50,80
    """
  expected = """
    Month    Headline  Bread  Rent  Discs  Streaming
    2024-12      2.10   2.50  1.60  -2.00       0.00
    2025-01      4.35   3.32  2.01  -2.00       1.02

    """
  with_tool(() => {
    expect run_with(goods, indexes) == CommandResult { stdout: expected }
  })
}

test "months outside the data are refused" with scenarios {
  range = each("--from 2024-11", "--to 2025-02", "--from 2025-01 --to 2024-12")
  with_tool(() => {
    expect run_command("basket prices {range}")
      == refusal("--from and --to must be in order, within 2024-12 to 2025-01")
  })
}

test "the latest months aren't dropped in silence when their weights are missing" with scenarios {
  with_tool(() => {
    write_file("basket", "code,path,2024\ngas,Gas,1")
    expect run_command("basket prices") == refusal("the basket has no weights for 2025")
    expect run_command("basket prices --to 2024-12").exit_code == 0
  })
}

test "a year that the basket has no column for is refused" with scenarios {
  goods = """
    code,path,2024
    bread,Bread,60
    rent,Rent,40
    """
  indexes = """
    month,bread,rent
    2023-12,100,100
    2024-01,100,100
    2024-12,105,102
    2025-01,106,102
    """
  with_tool(() => {
    expect run_with(goods, indexes) == refusal("the basket has no weights for 2025")
  })
}

test "an empty year or month after the data has started is still refused" with scenarios {
  with_tool(() => {
    write_file("basket", "code,path,2024,2025\ngas,Gas,1,")
    expect run_command("basket prices") == refusal("the basket has no weights for 2025")
    write_file("basket", basket_csv)
    write_file("prices", prices_csv + "\n2025-02,,,,")
    expect run_command("basket prices").stderr.contains("the prices have no index for bread")
    write_file("prices", prices_csv.replace("2023-12,", "2023-11,") + "\n2023-12,,,,")
    expect run_command("basket prices") == refusal("the prices have no index for bread in 2023-12")
  })
}
