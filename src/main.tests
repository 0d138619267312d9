// Runs the real main on a simulated machine. The tests in command/ share these files and helpers,
// and are sorted there by subject.
import server/scenarios { CommandResult, read_file, run_command, write_file }

pub const basket_csv = """
  code,path,2024,2025
  bread,Food > Bread,20,10
  milk,Food > Milk,20,10
  rent,Home > Rent,40,50
  gas,Home > Gas,20,30
  """

// In 2024, rent and gas cancel exactly.
pub const prices_csv = """
  month,bread,milk,rent,gas
  2023-12,100,100,100,100
  2024-01,100,100,100,100
  2024-12,105,105,110,80
  2025-01,105,105,110,88
  """

pub fn with_tool(scene: fn()) {
  scenarios.run(
    main,
    autostart: false,
    files: [("basket", basket_csv), ("prices", prices_csv)],
    scene,
  )
}

pub fn refusal(message: Str, exit_code: u8 = 1) -> CommandResult {
  CommandResult { exit_code, stderr: "inflation: {message}\n" }
}

pub fn run_with(basket_text: Str, prices_text: Str, options: Str = "") -> CommandResult {
  write_file("basket", basket_text)
  write_file("prices", prices_text)
  run_command("basket prices {options}")
}

// Everything that a user gets from a run that succeeds.
pub fn table_and_chart(arguments: Str) -> (Text, Text) {
  outcome = run_command("{arguments} -o chart.svg")
  expect outcome.exit_code == 0
  (outcome.stdout, read_file("chart.svg") else panic("it was saved"))
}

// In January, gas adds 30% of 10% on a level of 1.02, which is 3.06 points.
test "the table adds up across a change of weights" with scenarios {
  expected = """
    Month    Headline  Food  Rent    Gas
    2024-12      2.00  2.00  4.00  -4.00
    2025-01      5.06  2.00  4.00  -0.94

    """
  with_tool(() => {
    expect run_command("basket prices --groups 3") == CommandResult { stdout: expected }
  })
}

test "--help lists the options" with scenarios {
  option = each("--restarts", "--own-groups FILE", "--small POINTS")
  with_tool(() => {
    expect run_command("--help").stdout.contains("\n  {option}  ")
  })
}
