// How branches are named.
import server/scenarios { CommandResult, run_command, write_file }
import ../main { basket_csv, run_with, with_tool }

test "a branch is still one branch if a row spells it with a no-break space" with scenarios {
  with_tool(() => {
    plain = basket_csv.replace("Food", "Fresh food")
    write_file("basket", plain)
    expected = run_command("basket prices --groups 3")
    write_file("basket", plain.replace("Fresh food > Milk", "Fresh\u{a0}food > Milk"))
    expect run_command("basket prices --groups 3") == expected
  })
}

test "a name that occurs twice is shown with its path, in a heading and under the table"
    with scenarios {
  goods = """
    code,path,2024
    bread,Food > Bread,10
    snacks,Food > Other,10
    rent,Home > Rent,30
    gas,Home > Gas,20
    repairs,Home > Other,10
    toys,Toys,20
    """
  indexes = """
    month,bread,snacks,rent,gas,repairs,toys
    2023-12,100,100,100,100,100,100
    2024-12,105,120,102,90,105,102.5
    """
  expected = """
                       Food >  Rest of         All other
    Month    Headline   Other     Home    Gas      items
    2024-12      2.10    2.00     1.10  -2.00       1.00

    Rest of Home: Rent; Home > Other
    All other items: Bread; Toys

    """
  with_tool(() => {
    expect run_with(goods, indexes, "--groups 4") == CommandResult { stdout: expected }
  })
}

test "a name that could mislead is in quotes, in a heading and under the table" with scenarios {
  goods = """
    code,path,2024
    a,All other items,50
    b,Tea; coffee,20
    c,Rest of world,20
    d,Books,10
    """
  indexes = """
    month,a,b,c,d
    2023-12,100,100,100,100
    2024-12,104,102,101,101
    """
  expected = """
                       "All other  All other
    Month    Headline      items"      items
    2024-12      2.70        2.00       0.70

    All other items: "Tea; coffee"; "Rest of world"; Books

    """
  with_tool(() => {
    expect run_with(goods, indexes, "--groups 2") == CommandResult { stdout: expected }
  })
}
