// How many groups there are, and who gets the places that are left.
import server/scenarios { CommandResult, run_command, write_file }
import ../main { run_with, with_tool }
import ../table_reader { read_table }

test "by default, there are eight groups" with scenarios {
  names = List.filled_by(9, item => "i{item}")
  with_tool(() => {
    write_file("basket", "code,path,2024\n" + names.map(name => "{name},{name},1").join("\n"))
    write_file(
      "prices",
      """
        month,{names.join(",")}
        2023-12,100,100,100,100,100,100,100,100,100
        2024-12,181,172,163,154,145,136,127,118,109
        """,
    )
    expect run_command("basket prices").stdout.contains("""
      2024-12     45.00  9.00  8.00  7.00  6.00  5.00  4.00  3.00       3.00

      All other items: i7; i8
      """)
  })
}

test "the one item that moved is named" with scenarios {
  goods = "code,path,2024\nrent,Rent,30\nfood,Food,40\nfuel,Fuel,30\n"
  indexes = "month,rent,food,fuel\n2023-12,100,100,100\n2024-12,109,100,100\n"
  expected = """
                             All other
    Month    Headline  Rent      items
    2024-12      2.70  2.70       0.00

    All other items: Food; Fuel

    """
  with_tool(() => {
    expect run_with(goods, indexes) == CommandResult { stdout: expected }
  })
}

test "the last place goes to the item that moves most" with scenarios {
  goods = """
    code,path,2024
    bread,Food > Bread,20
    tea,Food > Tea,10
    rent,Rent,30
    fuel,Fuel,30
    books,Books,10
    """
  indexes = """
    month,bread,tea,rent,fuel,books
    2023-12,100,100,100,100,100
    2024-12,105,100,109,100,100
    """
  expected = """
                                   All other
    Month    Headline  Food  Rent      items
    2024-12      3.70  1.00  2.70       0.00

    All other items: Fuel; Books

    """
  with_tool(() => {
    expect run_with(goods, indexes, "--groups 3") == CommandResult { stdout: expected }
  })
}

// Tea rises and falls back under weights that keep its spending the same, which leaves float noise.
test "an item moves if it contributes a billionth of a point, but not by noise" with scenarios {
  (rent, names) = each(("100", "All items"), ("100.000000001", "Rent All other items"))
  goods = "code,path,2024,2025\nrent,Rent,97,97\ntea,Tea,3,3.21\nfuel,Fuel,1,1"
  indexes = """
    month,rent,tea,fuel
    2023-12,100,100,100
    2024-06,100,100,100
    2024-12,100,107,100
    2025-06,{rent},100,100
    """
  with_tool(() => {
    expect read_table(run_with(goods, indexes, "--from 2025-06").stdout).names.join(" ") == names
  })
}

test "an item that moves alone can be folded, and doesn't split an own group" with scenarios {
  options = each("--small 3", "--own-groups groups")
  goods = "code,path,2024\nrent,Rent,30\nfood,Food,40\nfuel,Fuel,30\n"
  indexes = "month,rent,food,fuel\n2023-12,100,100,100\n2024-12,109,100,100\n"
  with_tool(() => {
    write_file("groups", "group,path\nCore,")
    expect read_table(run_with(goods, indexes, options).stdout).rows[0].figures == ["2.70"]
  })
}
