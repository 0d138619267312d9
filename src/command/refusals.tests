// Mistakes in the options and the files. Data that doesn't cover the months is in months.tests and
// restarts.tests.
import server/scenarios { CommandResult, run_command, write_file }
import ../main { basket_csv, prices_csv, refusal, run_with, with_tool }
import ./own_groups { all_rising, petrol_falling, run_own, three_groups }

test "a bad option is refused" with scenarios {
  option = each("--groups 0", "--large 0", "--decimals 7", "--from 2025")
  with_tool(() => { expect run_command("basket prices {option}").exit_code == 2 })
}

test "--small refuses what --large does, in the same words" with scenarios {
  amount = each("0", "-0.1", "some", "nan", "0.0000000001")
  with_tool(() => {
    message = run_command("basket prices --large {amount}").stderr.replace("--large", "--small")
    expect message.contains("--small")
    expect run_command("basket prices --small {amount}")
      == CommandResult { exit_code: 2, stderr: message }
  })
}

test "--groups, even at its default, and --small are refused beside --own-groups" with scenarios {
  (option, value) = each(("--groups", "8"), ("--small", "0.1"))
  with_tool(() => {
    outcome = run_own(three_groups, all_rising, "{option} {value}")
    expect outcome.exit_code == 2 and outcome.stdout == ""
    expect outcome.stderr.contains("{option} can't be used with --own-groups")
  })
}

test "a mistake in a file is named" with scenarios {
  with_tool(() => {
    expect run_command("basket x") == refusal("\"x\": no such file or folder", exit_code: 2)
    expect run_command("prices basket")
      == refusal("in the basket, the header must be code,path and then a column for each year")
    write_file("prices", prices_csv.replace(",88", ",0"))
    expect run_command("basket prices")
      == refusal("in the prices, line 5: the index 0 for gas isn't a number above 0")
    write_file("prices", prices_csv.replace(",88", ","))
    expect run_command("basket prices") == refusal("the prices have no index for gas in 2025-01")
  })
}

test "a mistake in the groups is named" with scenarios {
  uncovered = "group,path\nFood,Food\nHomes,Housing\nFuel,Transport > Petrol\n"
  unknown = "group,path\nCore,\nEnergy,Home energy\n"
  emptied =
    "group,path\nTravel,Transport\nEnergy,Transport > Petrol\nCore,Transport > Fares\nCore,\n"
  with_tool(() => {
    expect run_own(uncovered, all_rising) == refusal("in the groups, no row covers the item fares")
    expect run_own(unknown, all_rising)
      == refusal(`in the groups, line 3: "Home energy" isn't the whole path of a branch or an item`)
    expect run_own(emptied, all_rising)
      == refusal("in the groups, the group Travel is left without items")
  })
}

test "a branch's own row is refused even if its name ends in a zero-width space" with scenarios {
  with_tool(() => {
    write_file("basket", basket_csv.replace("Food > Bread", "Food\u{200b}"))
    expect run_command("basket prices").exit_code == 1
  })
}

test "a branch's own row is refused even if it's spelled with a no-break space" with scenarios {
  goods = """
    code,path,2024
    bread,Fresh food > Bread,30
    rent,Rent,70
    food,Fresh\u{a0}food,30
    """
  indexes = """
    month,bread,rent,food
    2023-12,100,100,100
    2024-12,105,102,105
    """
  with_tool(() => {
    expect run_with(goods, indexes)
      == refusal(`in the basket, line 4: "Fresh food" is an item, so it can be on only one line`)
  })
}

const with_total = """
  code,path,2024,2025
  cpi,Overall index,1000,1000
  bread,Food > Bread,200,190
  meat,Food > Meat,100,110
  rent,Rent,300,309.9
  fuel,Fuel,100,90
  fares,Fares,100,100
  books,Books,200,200
  """

test "a row for the total is refused" with scenarios {
  indexes = """
    month,cpi,bread,meat,rent,fuel,fares,books
    2023-12,100,100,100,100,100,100,100
    2024-12,103.4,105,104,104,102,102,102
    """
  problem = `"Overall index" looks like a total, since it weighs as much as all the other rows`
  advice = "Remove it or, if it's a real item, put it under a branch"
  with_tool(() => {
    expect run_with(with_total, indexes) == refusal("in the basket, line 2: {problem}. {advice}")
  })
}

test "an item under a branch may be half of the basket" with scenarios {
  goods = """
    code,path,2024
    rent,Housing > Rent,50
    bread,Bread,10
    meat,Meat,10
    fuel,Fuel,10
    fares,Fares,10
    books,Books,5
    toys,Toys,5
    """
  indexes = """
    month,rent,bread,meat,fuel,fares,books,toys
    2023-12,100,100,100,100,100,100,100
    2024-12,104,105,103,107,101,104,108
    """
  expected = """
    Month    Headline  Rent  Bread  Meat  Fuel  Fares  Books  Toys
    2024-12      4.20  2.00   0.50  0.30  0.70   0.10   0.20  0.40

    """
  with_tool(() => {
    expect run_with(goods, indexes) == CommandResult { stdout: expected }
  })
}

fn line_break_in(file: Str, line: Int) -> CommandResult {
  refusal("in the {file}, line {line}: a cell has a line break. A stray quote may be the cause")
}

test "two stray quotes can't swallow a month, an item or a group's row" with scenarios {
  goods = """
    code,path,2024,2025
    bread,Food > Bread,20,20
    meat,Food > Meat,40,40
    rent,Rent,40,40
    """
  indexes = """
    month,bread,meat,rent,note
    2023-12,100,100,100,final
    2024-01,100,100,100,final
    2024-02,100,100,100,final
    2024-12,105,102,101.75,estimate
    2025-01,106,102,102,"
    2025-02,107,103,102,"
    """
  with_tool(() => {
    expect run_with(goods, indexes) == line_break_in("prices", 6)

    strays = goods.replace("Food > Bread", `"Food > Bread`).replace("Meat", `32"`)
    expect run_with(strays, indexes.replace(`"`, "")) == line_break_in("basket", 2)
    expect run_own("group,path\nCore,\n\"Food,Food\nHomes\",Housing", all_rising)
      == line_break_in("groups", 3)
  })
}

// Changes one byte, or cuts the text short there if there's no new one.
fn damaged(text: Str, position: u8, new_byte: Ascii?) -> Text {
  var bytes = copy text.bytes
  at = Int(position) % bytes.size
  if new_byte is some(byte) { bytes[at] = byte } else { bytes.truncate(at) }
  bytes.utf8_lossy()
}

test "a damaged file gives a table or a refusal" (position: u8, new_byte: Ascii?) with scenarios {
  groups = "group,path,color\nFood,Food,#5aa469\nGas,Housing > Home energy,\nCore,,"
  with_tool(() => {
    outcomes = [
      run_with(damaged(basket_csv, position, new_byte), prices_csv),
      run_with(basket_csv, damaged(prices_csv, position, new_byte)),
      run_own(damaged(groups, position, new_byte), petrol_falling),
    ]
    for outcome in outcomes {
      expect outcome.exit_code == if outcome.stdout.is_empty() { 1 } else { 0 }
    }
  })
}
