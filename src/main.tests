// These tests run the real main on a simulated machine.
import server/scenarios {
  CommandResult, check_all_or_nothing, read_file, run_command, start_command, write_file,
}
import ./table_reader { last_digits, number, read_table }

pub const basket_csv = """
  code,path,2024,2025
  bread,Food > Bread,20,10
  milk,Food > Milk,20,10
  rent,Home > Rent,40,50
  gas,Home > Gas,20,30
  """

// In 2024, rent and gas cancel exactly.
pub const prices_csv = """
  month,bread,milk,rent,gas
  2023-12,100,100,100,100
  2024-01,100,100,100,100
  2024-12,105,105,110,80
  2025-01,105,105,110,88
  """

pub fn with_tool(scene: fn()) {
  scenarios.run(
    main,
    autostart: false,
    files: [("basket", basket_csv), ("prices", prices_csv)],
    scene,
  )
}

pub fn refusal(message: Str, exit_code: u8 = 1) -> CommandResult {
  CommandResult { exit_code, stderr: "inflation: {message}\n" }
}

// In January, gas adds 30% of 10% on a level of 1.02, which is 3.06 points.
test "the table adds up across a change of weights" with scenarios {
  expected = """
    Month    Headline  Food  Rent    Gas
    2024-12      2.00  2.00  4.00  -4.00
    2025-01      5.06  2.00  4.00  -0.94

    """
  with_tool(() => {
    expect run_command("basket prices --groups 3") == CommandResult { stdout: expected }
  })
}

test "by default, there are eight groups" with scenarios {
  names = List.filled_by(9, item => "i{item}")
  with_tool(() => {
    write_file("basket", "code,path,2024\n" + names.map(name => "{name},{name},1").join("\n"))
    write_file(
      "prices",
      """
        month,{names.join(",")}
        2023-12,100,100,100,100,100,100,100,100,100
        2024-12,181,172,163,154,145,136,127,118,109
        """,
    )
    expect run_command("basket prices").stdout.contains("""
      2024-12     45.00  9.00  8.00  7.00  6.00  5.00  4.00  3.00       3.00

      All other items: i7; i8
      """)
  })
}

test "of three equal thirds, the first is rounded up" with scenarios {
  with_tool(() => {
    write_file("basket", "code,path,2024\na,A,1\nb,B,1\nc,C,1")
    write_file("prices", "month,a,b,c\n2023-12,100,100,100\n2024-12,101,101,101")
    expect read_table(run_command("basket prices").stdout).rows[0].figures
      == ["0.34", "0.33", "0.33"]
  })
}

test "a branch is still one branch if a row spells it with a no-break space" with scenarios {
  with_tool(() => {
    plain = basket_csv.replace("Food", "Fresh food")
    write_file("basket", plain)
    expected = run_command("basket prices --groups 3")
    write_file("basket", plain.replace("Fresh food > Milk", "Fresh\u{a0}food > Milk"))
    expect run_command("basket prices --groups 3") == expected
  })
}

pub fn run_with(basket_text: Str, prices_text: Str, options: Str = "") -> CommandResult {
  write_file("basket", basket_text)
  write_file("prices", prices_text)
  run_command("basket prices {options}")
}

// Everything that a user gets from a run that succeeds.
pub fn table_and_chart(arguments: Str) -> (Text, Text) {
  outcome = run_command("{arguments} -o chart.svg")
  expect outcome.exit_code == 0
  (outcome.stdout, read_file("chart.svg") else panic("it was saved"))
}

test "--help lists the options" with scenarios {
  option = each("--restarts", "--own-groups FILE", "--small POINTS")
  with_tool(() => {
    expect run_command("--help").stdout.contains("\n  {option}  ")
  })
}

test "of an own group's pieces that lose the same, the first is rounded up" with scenarios {
  goods = "code,path,2024\na,A,1\nb,B,1\nc,C,1"
  indexes = "month,a,b,c\n2023-12,100,100,100\n2024-12,104,95,100"
  with_tool(() => {
    write_file("groups", "group,path\nCore,\nC,C")
    expect read_table(run_with(goods, indexes, "--own-groups groups").stdout).rows[0].figures
      == ["1.34", "-1.67", "0.00"]
  })
}

test "of two items that tie for a color, the first is named, with either kind" with scenarios {
  (rows, option) = each(
    ("2023-12,129,111,125\n2024-01,129,111,125\n2024-12,135.45,116.55,126.25", ""),
    ("2024-01,100,100,100\n2024-12,105,105,101", "--restarts"),
  )
  goods = "code,path,2024\nfood,Food,237\nrent,Rent,237\nfuel,Fuel,550\n"
  expected = """
                             All other
    Month    Headline  Food      items
    2024-12      2.85  1.16       1.69

    All other items: Rent; Fuel

    """
  with_tool(() => {
    expect run_with(goods, "month,food,rent,fuel\n{rows}", "--groups 2 {option}")
      == CommandResult { stdout: expected }
  })
}

test "a tie is still one in a hyperinflation, and a billionth of a point breaks it" with scenarios {
  (december, named) = each(
    ("129000000,111000000,1250000000", "Food"),
    ("135.45,116.55,1250000000", "Food"),
    ("135.45,116.550000005,1250000000", "Rent"),
  )
  goods = "code,path,2024\nfood,Food,237\nrent,Rent,237\nfuel,Fuel,275\ntea,Tea,275"
  indexes = "month,food,rent,fuel,tea\n2023-12,129,111,125,1\n2024-12,{december},1.02"
  with_tool(() => {
    expect read_table(run_with(goods, indexes, "--groups 3").stdout).names
      == [named, "Fuel", "All other items"]
  })
}

test "the one item that moved is named" with scenarios {
  goods = "code,path,2024\nrent,Rent,30\nfood,Food,40\nfuel,Fuel,30\n"
  indexes = "month,rent,food,fuel\n2023-12,100,100,100\n2024-12,109,100,100\n"
  expected = """
                             All other
    Month    Headline  Rent      items
    2024-12      2.70  2.70       0.00

    All other items: Food; Fuel

    """
  with_tool(() => {
    expect run_with(goods, indexes) == CommandResult { stdout: expected }
  })
}

test "the last place goes to the item that moves most" with scenarios {
  goods = """
    code,path,2024
    bread,Food > Bread,20
    tea,Food > Tea,10
    rent,Rent,30
    fuel,Fuel,30
    books,Books,10
    """
  indexes = """
    month,bread,tea,rent,fuel,books
    2023-12,100,100,100,100,100
    2024-12,105,100,109,100,100
    """
  expected = """
                                   All other
    Month    Headline  Food  Rent      items
    2024-12      3.70  1.00  2.70       0.00

    All other items: Fuel; Books

    """
  with_tool(() => {
    expect run_with(goods, indexes, "--groups 3") == CommandResult { stdout: expected }
  })
}

// Tea rises and falls back under weights that keep its spending the same, which leaves float noise.
test "an item moves if it contributes a billionth of a point, but not by noise" with scenarios {
  (rent, names) = each(("100", "All items"), ("100.000000001", "Rent All other items"))
  goods = "code,path,2024,2025\nrent,Rent,97,97\ntea,Tea,3,3.21\nfuel,Fuel,1,1"
  indexes = """
    month,rent,tea,fuel
    2023-12,100,100,100
    2024-06,100,100,100
    2024-12,100,107,100
    2025-06,{rent},100,100
    """
  with_tool(() => {
    expect read_table(run_with(goods, indexes, "--from 2025-06").stdout).names.join(" ") == names
  })
}

test "an item that moves alone can be folded, and doesn't split an own group" with scenarios {
  options = each("--small 3", "--own-groups groups")
  goods = "code,path,2024\nrent,Rent,30\nfood,Food,40\nfuel,Fuel,30\n"
  indexes = "month,rent,food,fuel\n2023-12,100,100,100\n2024-12,109,100,100\n"
  with_tool(() => {
    write_file("groups", "group,path\nCore,")
    expect read_table(run_with(goods, indexes, options).stdout).rows[0].figures == ["2.70"]
  })
}

test "a name that occurs twice is shown with its path, in a heading and under the table"
    with scenarios {
  goods = """
    code,path,2024
    bread,Food > Bread,10
    snacks,Food > Other,10
    rent,Home > Rent,30
    gas,Home > Gas,20
    repairs,Home > Other,10
    toys,Toys,20
    """
  indexes = """
    month,bread,snacks,rent,gas,repairs,toys
    2023-12,100,100,100,100,100,100
    2024-12,105,120,102,90,105,102.5
    """
  expected = """
                       Food >  Rest of         All other
    Month    Headline   Other     Home    Gas      items
    2024-12      2.10    2.00     1.10  -2.00       1.00

    Rest of Home: Rent; Home > Other
    All other items: Bread; Toys

    """
  with_tool(() => {
    expect run_with(goods, indexes, "--groups 4") == CommandResult { stdout: expected }
  })
}

test "a name that could mislead is in quotes, in a heading and under the table" with scenarios {
  goods = """
    code,path,2024
    a,All other items,50
    b,Tea; coffee,20
    c,Rest of world,20
    d,Books,10
    """
  indexes = """
    month,a,b,c,d
    2023-12,100,100,100,100
    2024-12,104,102,101,101
    """
  expected = """
                       "All other  All other
    Month    Headline      items"      items
    2024-12      2.70        2.00       0.70

    All other items: "Tea; coffee"; "Rest of world"; Books

    """
  with_tool(() => {
    expect run_with(goods, indexes, "--groups 2") == CommandResult { stdout: expected }
  })
}

test "a half goes away from zero, and of three equal falls the first is rounded up" with scenarios {
  goods = """
    code,path,2024
    tea,Tea,1
    fuel,Fuel,1
    toys,Toys,1
    """
  indexes = """
    month,tea,fuel,toys
    2023-12,100,100,100
    2024-12,99.55,99.55,99.55
    """
  expected = """
    Month    Headline   Tea  Fuel  Toys
    2024-12      -0.5  -0.1  -0.2  -0.2

    """
  with_tool(() => {
    expect run_with(goods, indexes, "--decimals 1") == CommandResult { stdout: expected }
  })
}
