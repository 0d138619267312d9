// Opposite movements of --large or more.
import server/scenarios { CommandResult, run_command, write_file }
import ../main { run_with, with_tool }

test "opposite movements get a group even if one group was asked for" with scenarios {
  expected = """
                            All other
    Month    Headline  Gas      items
    2024-12         2   -4          6

    All other items: Food; Rent

    """
  with_tool(() => {
    command = "basket prices --groups 1 --decimals 0 --to 2024-12"
    expect run_command(command) == CommandResult { stdout: expected }
    expect run_command("{command} --large 4").stdout == expected
    expect run_command("{command} --large 4.01").stdout.lines()[0] == "Month    Headline  All items"
  })
}

test "by default, 0.3 points each way open a group, and a hair less doesn't" with scenarios {
  (gas, headings) = each(("99.4", "Rent Gas"), ("99.400000002", "All items"))
  with_tool(() => {
    write_file("basket", "code,path,2024\nrent,Rent,1\ngas,Gas,1")
    write_file("prices", "month,rent,gas\n2023-12,100,100\n2024-12,100.6,{gas}")
    printed = run_command("basket prices --groups 1").stdout
    expect printed.lines()[0].words().list().join(" ") == "Month Headline {headings}"
  })
}

test "an own group is opened by exactly --large, whatever the rows' order" with scenarios {
  middle = each("rent,Rent,70\ndiesel,Fuel > Diesel,10", "diesel,Fuel > Diesel,10\nrent,Rent,70")
  goods = "code,path,2024\ngas,Gas,10\npetrol,Fuel > Petrol,10\n{middle}\nfood,Food,200\n"
  indexes = """
    month,gas,petrol,rent,diesel,food
    2023-12,100,100,100,100,100
    2024-12,91,101,101,108,100
    """
  expected = """
                       Energy >  Energy >
    Month    Headline       Gas      Fuel  Core
    2024-12      0.23     -0.30      0.30  0.23

    Energy > Gas: Gas
    Energy > Fuel: Fuel
    Core: Rent; Food

    """
  with_tool(() => {
    write_file("groups", "group,path\nEnergy,Gas\nEnergy,Fuel\nCore,\n")
    expect run_with(goods, indexes, "--own-groups groups") == CommandResult { stdout: expected }
  })
}

test "exactly --large opens the whole basket, and keeps a group from being folded" with scenarios {
  options = each("--groups 1", "--small 5")
  goods = "code,path,2024\ngas,Energy > Gas,10\ntea,Tea,7\nrent,Rent,573\noil,Energy > Oil,10\n"
  indexes = "month,gas,tea,rent,oil\n2023-12,100,100,100,100\n2024-12,86.3,101.9,102,95.7\n"
  opened = """
                               All other
    Month    Headline  Energy      items
    2024-12      1.63   -0.30       1.93

    All other items: Tea; Rent

    """

  // The thinnest go in first, and then Rent can't join both Gas and Oil.
  folded = """
                             All other
    Month    Headline  Rent      items
    2024-12      1.63  1.91      -0.28

    All other items: Energy; Tea

    """
  with_tool(() => {
    expect run_with(goods, indexes, options)
      == CommandResult { stdout: if options == "--groups 1" { opened } else { folded } }
  })
}
