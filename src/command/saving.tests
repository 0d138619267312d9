// Saving the chart, and output that goes wrong.
import server/scenarios { check_all_or_nothing, read_file, run_command, start_command, write_file }
import ../main { basket_csv, prices_csv, refusal, run_with, with_tool }
import ./own_groups { all_rising, run_own, three_groups }

test "the chart is saved, and the table is the same" with scenarios {
  with_tool(() => {
    expect run_command("basket prices -o chart.svg") == run_command("basket prices")
    expect read_file("chart.svg") is some(picture) and picture.contains("Prices rose 5.06%")
  })
}

test "a chart is saved whole or not at all" with scenarios {
  with_tool(() => {
    expect run_command("basket prices -o missing/chart.svg").exit_code == 3
    write_file("chart.svg", "last month's chart")
    check_all_or_nothing("basket prices -o chart.svg")
  })
}

test "the chart never replaces an input" with scenarios {
  input = each("basket", "./prices")
  with_tool(() => {
    expect run_command("basket prices -o {input}")
      == refusal("--out names one of the inputs", exit_code: 2)
    expect read_file("basket") == basket_csv and read_file("prices") == prices_csv
  })
}

test "an input is left as it was if --out spells its name another way" with scenarios {
  goods = """
    code,path,2024
    bread,Bread,60
    rent,Rent,40
    """
  indexes = """
    month,bread,rent
    2023-12,100,100
    2024-01,100,100
    2024-12,105,102
    2025-01,106,102
    """
  with_tool(() => {
    expect run_with(goods, indexes, "--to 2024-12 --out ./prices")
      == refusal("--out names one of the inputs", exit_code: 2)
    expect read_file("prices") == indexes
  })
}

test "the groups must be readable, and the chart never replaces them" with scenarios {
  with_tool(() => {
    expect run_command("basket prices --own-groups x")
      == refusal(`"x": no such file or folder`, exit_code: 2)
    expect run_own(three_groups, all_rising, "-o ./groups")
      == refusal("--out names one of the inputs", exit_code: 2)
    expect read_file("groups") == three_groups
  })
}

test "a reader that goes away ends the tool with 141" with scenarios {
  with_tool(() => {
    process = start_command("basket prices")
    process.close_output()
    expect process.wait_for_exit(1m) == 141
  })
}
