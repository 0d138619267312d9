// Folding thin bands with --small.
import server/scenarios { CommandResult }
import ../main { run_with, with_tool }
import ../table_reader { read_table }

const thin_basket = """
  code,path,2024,2025
  bread,Food > Bread,20,20
  tea,Food > Tea,10,10
  rent,Rent,40,30
  fuel,Fuel,10,20
  books,Books,10,10
  stamps,Stamps,10,10
  """

const thin_prices = """
  month,bread,tea,rent,fuel,books,stamps
  2023-12,100,100,100,100,100,100
  2024-01,100,100,100,95,100,100
  2024-12,105,101.5,105,94,100.6,100.4
  2025-01,105,101.5,107.1,94,100.6,100.4
  """

const shopping = """
  code,path,2024
  shoes,Shoes,10
  rent,Rent,50
  phones,Phones,10
  fares,Fares,10
  books,Leisure > Books,10
  toys,Leisure > Toys,10
  """

fn run_shopping(december: Str, options: Str) -> CommandResult {
  indexes = """
    month,shoes,rent,phones,fares,books,toys
    2023-12,100,100,100,100,100,100
    2024-12,{december}
    """
  run_with(shopping, indexes, options)
}

const near_a_tenth = "100.99,104,99,101,100.8,99.7"

test "a small group joins the catch-all, and its place isn't filled again" with scenarios {
  expected = """
                                           All other
    Month    Headline  Bread  Rent   Fuel      items
    2024-12      2.65   1.00  2.00  -0.60       0.25
    2025-01      3.78   1.00  2.63  -0.10       0.25

    All other items: Tea; Books; Stamps

    """
  with_tool(() => {
    expect run_with(thin_basket, thin_prices, "--groups 5 --small 0.2")
      == CommandResult { stdout: expected }
  })
}

test "only the months shown decide which groups are small" with scenarios {
  expected = """
                                    All other
    Month    Headline  Bread  Rent      items
    2025-01      3.78   1.00  2.63       0.15

    All other items: Tea; Fuel; Books; Stamps

    """
  with_tool(() => {
    expect run_with(thin_basket, thin_prices, "--groups 5 --from 2025-01 --small 0.2")
      == CommandResult { stdout: expected }
  })
}

test "a catch-all is added for small groups, and one at the limit isn't small" with scenarios {
  expected = """
                                            All other
    Month    Headline  Rent  Phones  Fares      items
    2024-12      2.15  2.00   -0.10   0.10       0.15

    All other items: Shoes; Leisure

    """
  with_tool(() => {
    expect run_shopping(near_a_tenth, "--small 0.1") == CommandResult { stdout: expected }
  })
}

// A's contribution ends in half a nanopoint, so B's exact 4 points are kept as a nanopoint less.
test "how another item is rounded doesn't make a group small" with scenarios {
  (limit, headings) = each(("4", "A B C"), ("4.000000001", "C All other items"))
  goods = "code,path,2024\na,A,1\nb,B,256\nc,C,767"
  indexes = "month,a,b,c\n2023-12,100,100,100\n2024-12,103,116,150"
  with_tool(() => {
    printed = read_table(run_with(goods, indexes, "--small {limit}").stdout)
    expect printed.names.join(" ") == headings
  })
}

test "with no catch-all, a lone small group stays as it is" with scenarios {
  goods = "code,path,2024\ntea,Tea,10\nrent,Rent,60\nfuel,Fuel,30\n"
  indexes = "month,tea,rent,fuel\n2024-01,100,100,100\n2024-12,100.5,103,98\n"
  expected = "Month    Headline   Tea  Rent   Fuel\n2024-12      1.25  0.05  1.80  -0.60\n"
  with_tool(() => {
    expect run_with(goods, indexes, "--restarts --small 0.1") == CommandResult { stdout: expected }
  })
}

test "the columns are rounded after they're folded" with scenarios {
  expected = """
                                            All other
    Month    Headline  Rent  Phones  Fares      items
    2024-12       2.6   2.0     0.2    0.3        0.1

    All other items: Shoes; Leisure

    """
  with_tool(() => {
    expect run_shopping("100.3,104.08,102,103,100.3,100.2", "--decimals 1 --small 0.1")
      == CommandResult { stdout: expected }
  })
}

test "if every group is folded, what's left is named as a whole basket is" with scenarios {
  with_tool(() => {
    expect run_shopping("100.4,100.1,100.2,100.3,100.1,99.9", "--small 0.1")
      == CommandResult { stdout: "Month    Headline  All items\n2024-12      0.14       0.14\n" }
    only_food = "code,path,2024,2025\nbread,Food > Bread,1,1\ntea,Food > Tea,1,1"
    expect read_table(run_with(only_food, thin_prices, "--small 9").stdout).names == ["Food"]
  })
}

test "small groups that would cancel stay apart, unless --large is raised" with scenarios {
  (option, headings) = each(("", "Rent Fuel"), ("--large 0.41", "All items"))
  goods = "code,path,2024\nrent,Rent,1\nfuel,Fuel,1"
  indexes = "month,rent,fuel\n2023-12,100,100\n2024-12,100.8,99.2"
  with_tool(() => {
    printed = read_table(run_with(goods, indexes, "--small 0.5 {option}").stdout)
    expect printed.names.join(" ") == headings
  })
}

test "a small group stays out if the catch-all would then hide opposite movements" with scenarios {
  goods = """
    code,path,2024
    rent,Rent,50
    fuel,Fuel,20
    fares,Fares,10
    tea,Tea,10
    books,Books,10
    """
  indexes = """
    month,rent,fuel,fares,tea,books
    2023-12,100,100,100,100,100
    2024-12,104,98,104.5,101,102
    """
  expected = """
                                    All other
    Month    Headline  Rent   Fuel      items
    2024-12      2.35  2.00  -0.40       0.75

    All other items: Fares; Tea; Books

    """
  with_tool(() => {
    expect run_with(goods, indexes, "--small 0.5") == CommandResult { stdout: expected }
  })
}
