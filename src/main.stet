// The command line and the files. No other module uses a port.
import cli
import io
import system
import time { YearMonth }
import ./basket { Basket }
import ./breakdown { Breakdown }
import ./chart
import ./chosen_breakdown { Settings }
import ./grouping { Evidence }
import ./linking
import ./own_breakdown
import ./own_groups
import ./points { Decimals }
import ./prices { Prices }
import ./report

// Splits each twelve-month price change into the contributions of spending groups.
data Options {
  basket: cli.File,  // a CSV file with the columns code, path and one for each year's weights
  prices: cli.File,  // a CSV file with the columns month and one for each code's index
  restarts: Bool,    // the indexes restart each year, with the December before as 100
  out: cli.File?,    // save the chart in this SVG file
  from: YearMonth?,  // the first month to show, such as 2021-01
  to: YearMonth?,    // the last month to show
  // how many groups to show, unless opposite movements need more (8 by default)
  groups: GroupCount?,
  // show the groups in this CSV file, with the columns group, path and color
  own_groups: cli.File?,
  large: Threshold?,       // open a group that hides this many points each way (0.3 by default)
  small: Threshold?,       // fold groups that never reach this many points into "All other items"
  decimals: Decimals = 2,  // how many decimal places to print
}
  where groups is none or own_groups is none, "--groups can't be used with --own-groups",
    small is none or own_groups is none, "--small can't be used with --own-groups"

type GroupCount = Int where it >= 1, "must be at least 1"
type Points = Decimal(9)
type Threshold = Points where it > 0, "must be above 0"

// As the field's own default, --help would show this with all nine decimals.
const default_large: Threshold = 0.3

// As the field's own default, this would hide whether --groups was given.
const default_groups = 8

Options is cli.Cli {
  basket as "BASKET",
  prices as "PRICES",
  out as "-o --out FILE",
  from as "--from MONTH",
  to as "--to MONTH",
  own_groups as "--own-groups FILE",
  large as "--large POINTS",
  small as "--small POINTS"
}

// Each case holds the message for the user.
type Failure = bad_data(Text) | bad_file(Text) | write_failed(Text)

fn read(file: cli.File) -> Text {
  io.read_text(file.path()) catch e { fail Failure.bad_file("{e}") }
}

fn months_to_show(options: Options, goods: Basket, indexes: Prices) -> List<YearMonth> {
  earliest = linking.first_month(goods, indexes) catch e { fail Failure.bad_data("{e}") }
  first = options.from else earliest
  last = options.to else indexes.last
  if not earliest <= first <= last <= indexes.last {
    fail Failure.bad_data("--from and --to must be in order, within {earliest} to {indexes.last}")
  }

  first.through(last)
}

fn work_out(options: Options) -> Breakdown {
  basket_text = read(options.basket)
  prices_text = read(options.prices)
  groups_text = options.own_groups.map(file => read(file))
  goods = basket.parse(basket_text) catch e { fail Failure.bad_data("in the basket, {e}") }
  indexes = prices.parse(prices_text, goods.codes, options.restarts) catch e {
    fail Failure.bad_data("in the prices, {e}")
  }

  months = months_to_show(options, goods, indexes)
  changes = months.map(month => linking.twelve_month_change(goods, indexes, month)) catch e {
    fail Failure.bad_data("{e}")
  }

  evidence = Evidence { basket: goods, changes, large: (options.large else default_large).units }
  if groups_text is some(text) {
    own = own_groups.parse(text, goods) catch e { fail Failure.bad_data("in the groups, {e}") }
    return own_breakdown.explain(evidence, own, options.decimals)
  }

  settings = Settings {
    groups: options.groups else default_groups,
    decimals: options.decimals,
    small: options.small?.units,
  }

  chosen_breakdown.explain(evidence, settings)
}

fn save_chart(options: Options, out: Path, figures: Breakdown) {
  var inputs: List<Path> = [options.basket.path(), options.prices.path()]
  if options.own_groups is some(file) { inputs.push(file.path()) }
  for input in inputs {
    is_input = io.is_same_file(out, input) catch e { fail Failure.write_failed("{e}") }
    if is_input { fail Failure.bad_file("--out names one of the inputs") }
  }

  io.save_or_print(out, add => add(chart.svg(figures))) catch e { fail Failure.write_failed("{e}") }
}

fn run(options: Options) {
  figures = work_out(options)

  // The chart comes first, so that it's saved even if the table's reader stops early.
  if options.out is some(out) { save_chart(options, out.path(), figures) }
  io.with_stdout(add => add(report.text(figures))) catch e {
    fail Failure.write_failed("the output is incomplete: {e}")
  }
}

fn report_error(exit_code: u8, message: Str) -> u8 {
  io.report(exit_code, "inflation: {system.unquoted_line(message)}")
}

fn main() -> u8 {
  options = cli.read<Options>("inflation") catch e { return cli.report(e) }
  run(options) catch failure {
    return match failure {
      :bad_data(message) => report_error(1, message)
      :bad_file(message) => report_error(2, message)
      :write_failed(message) => report_error(3, message)
    }
  }

  0
}
