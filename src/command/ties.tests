// Who wins a tie, for a color or for being rounded up.
import server/scenarios { CommandResult, run_command, write_file }
import ../main { run_with, with_tool }
import ../table_reader { read_table }

test "of two items that tie for a color, the first is named, with either kind" with scenarios {
  (rows, option) = each(
    ("2023-12,129,111,125\n2024-01,129,111,125\n2024-12,135.45,116.55,126.25", ""),
    ("2024-01,100,100,100\n2024-12,105,105,101", "--restarts"),
  )
  goods = "code,path,2024\nfood,Food,237\nrent,Rent,237\nfuel,Fuel,550\n"
  expected = """
                             All other
    Month    Headline  Food      items
    2024-12      2.85  1.16       1.69

    All other items: Rent; Fuel

    """
  with_tool(() => {
    expect run_with(goods, "month,food,rent,fuel\n{rows}", "--groups 2 {option}")
      == CommandResult { stdout: expected }
  })
}

test "a tie is still one in a hyperinflation, and a billionth of a point breaks it" with scenarios {
  (december, named) = each(
    ("129000000,111000000,1250000000", "Food"),
    ("135.45,116.55,1250000000", "Food"),
    ("135.45,116.550000005,1250000000", "Rent"),
  )
  goods = "code,path,2024\nfood,Food,237\nrent,Rent,237\nfuel,Fuel,275\ntea,Tea,275"
  indexes = "month,food,rent,fuel,tea\n2023-12,129,111,125,1\n2024-12,{december},1.02"
  with_tool(() => {
    expect read_table(run_with(goods, indexes, "--groups 3").stdout).names
      == [named, "Fuel", "All other items"]
  })
}

test "of three equal thirds, the first is rounded up" with scenarios {
  with_tool(() => {
    write_file("basket", "code,path,2024\na,A,1\nb,B,1\nc,C,1")
    write_file("prices", "month,a,b,c\n2023-12,100,100,100\n2024-12,101,101,101")
    expect read_table(run_command("basket prices").stdout).rows[0].figures
      == ["0.34", "0.33", "0.33"]
  })
}

test "a half goes away from zero, and of three equal falls the first is rounded up" with scenarios {
  goods = """
    code,path,2024
    tea,Tea,1
    fuel,Fuel,1
    toys,Toys,1
    """
  indexes = """
    month,tea,fuel,toys
    2023-12,100,100,100
    2024-12,99.55,99.55,99.55
    """
  expected = """
    Month    Headline   Tea  Fuel  Toys
    2024-12      -0.5  -0.1  -0.2  -0.2

    """
  with_tool(() => {
    expect run_with(goods, indexes, "--decimals 1") == CommandResult { stdout: expected }
  })
}

test "of an own group's pieces that lose the same, the first is rounded up" with scenarios {
  goods = "code,path,2024\na,A,1\nb,B,1\nc,C,1"
  indexes = "month,a,b,c\n2023-12,100,100,100\n2024-12,104,95,100"
  with_tool(() => {
    write_file("groups", "group,path\nCore,\nC,C")
    expect read_table(run_with(goods, indexes, "--own-groups groups").stdout).rows[0].figures
      == ["1.34", "-1.67", "0.00"]
  })
}
