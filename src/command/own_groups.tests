// A team's own groups, and their pieces.
import server/scenarios { CommandResult, write_file }
import ../main { run_with, with_tool }

const six_goods = """
  code,path,2024,2025
  bread,Food > Bread,20,20
  rent,Housing > Rent,30,25
  power,Housing > Home energy > Electricity,10,10
  gas,Housing > Home energy > Gas,10,15
  petrol,Transport > Petrol,10,10
  fares,Transport > Fares,20,20
  """

pub const all_rising = """
  month,bread,rent,power,gas,petrol,fares
  2023-12,100,100,100,100,100,100
  2024-01,100,100,100,100,100,100
  2024-12,105,104,110,120,102,103
  2025-01,105,104,121,132,102,103
  """

pub const petrol_falling = """
  month,bread,rent,power,gas,petrol,fares
  2023-12,100,100,100,100,100,100
  2024-12,105.2,104,110,113.35,91.3,100
  """

pub const three_groups = """
  group,path
  Food,Food
  Energy,Housing > Home energy
  Energy,Transport > Petrol
  Core,
  """

pub fn run_own(groups_text: Str, prices_text: Str, options: Str = "") -> CommandResult {
  write_file("groups", groups_text)
  run_with(six_goods, prices_text, "--own-groups groups {options}")
}

test "own groups cut across the tree, and are listed in the file's order" with scenarios {
  groups = """
    group,path,color
    Energy,Housing > Home energy,#E07B39
    Food,Food,
    Core,Transport>Fares,
    Energy,Transport,#e07b39
    Core,,
    """
  expected = """
    Month    Headline  Energy  Food  Core
    2024-12      6.00    3.20  1.00  1.80
    2025-01      8.65    5.85  1.00  1.80

    Energy: Home energy; Petrol
    Core: Rent; Fares

    """
  with_tool(() => {
    expect run_own(groups, all_rising) == CommandResult { stdout: expected }
  })
}

test "an opened group's pieces add up to the figure that it has when it's whole" with scenarios {
  whole = """
    Month    Headline  Food  Energy  Core
    2024-12       3.7   1.0     1.5   1.2

    Energy: Home energy; Petrol
    Core: Rent; Fares

    """
  opened = """
                             Energy >
                                 Home  Energy >
    Month    Headline  Food    energy    Petrol  Core
    2024-12       3.7   1.0       2.4      -0.9   1.2

    Energy > Home energy: Home energy
    Energy > Petrol: Petrol
    Core: Rent; Fares

    """
  with_tool(() => {
    expect run_own(three_groups, petrol_falling, "--decimals 1 --large 5")
      == CommandResult { stdout: whole }
    expect run_own(three_groups, petrol_falling, "--decimals 1") == CommandResult { stdout: opened }
  })
}

test "a group that never moves is shown, and pieces have three kinds of name" with scenarios {
  groups = "group,path\nFares,Transport > Fares\nMarket,\n"
  indexes = """
    month,bread,rent,power,gas,petrol,fares
    2024-01,100,100,100,100,100,100
    2024-12,125,90,80,110,102,100
    """
  expected = """
                              Market >
                               Rest of  Market >  Rest of
    Month    Headline  Fares   Housing       Gas   Market
    2024-12      1.20   0.00     -5.00      1.00     5.20

    Market > Rest of Housing: Rent; Electricity
    Market > Gas: Gas
    Rest of Market: Food; Petrol

    """
  with_tool(() => {
    expect run_own(groups, indexes, "--restarts") == CommandResult { stdout: expected }
  })
}
