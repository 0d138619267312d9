// The seven years in example/.
import time { YearMonth }
import server/scenarios { CommandResult, read_file, run_command, write_file }
import ../chart_reader { Chart, read_chart }
import ../helpers { month }
import ../main { table_and_chart, with_tool }
import ../palette
import ../table_reader { Table, last_digits, number, read_table }

const example = embed "../../example/"
const inputs = "example/basket.csv example/prices.csv"

fn with_example(scene: fn()) {
  with_tool(() => {
    for (name, contents) in example { write_file("example/{name}", contents) }
    scene()
  })
}

fn read_both(options: Str) -> (Table, Chart) {
  (stdout, svg) = table_and_chart("{inputs} {options}")
  (read_table(stdout), read_chart(svg))
}

test "seven years add up as printed, and the saved chart has the same figures" with scenarios {
  (decimals, groups) = each((0, 25), (1, 1), (2, 8), (6, 12))
  with_example(() => {
    (printed, picture) = read_both("--decimals {decimals} --groups {groups}")
    expect printed.rows.map(row => row.month) == month("2019-12").through(month("2026-11"))
    for row in printed.rows {
      expect row.figures.sum(figure => last_digits(figure, decimals))
        == last_digits(row.headline, decimals)
    }

    expect picture.bands().all(band => band.pieces.size == printed.rows.size)

    last = printed.rows[printed.rows.size - 1]
    var expected = Map<Text, F64>()
    expected["Headline"] = number(last.headline)
    for group, name in printed.names { expected[name] = number(last.figures[group]) }
    expect Map.of(picture.labels(), label => (label.name.text, number(label.figure.text)))
      == expected
  })
}

const readme: [u8] = embed "../../README.md"

// An example is a command after a $, and the indented lines that follow it.
test "the README's examples print what it shows" with scenarios {
  text = readme.utf8_lossy()
  examples = text.split_text("\n    $ tmp/main ").list()[1..]
  expect not examples.is_empty()
  with_example(() => {
    write_file("tmp/main", "")
    for shown in examples {
      lines = shown.lines()
      end = lines[1..].find_where(line => line != "" and not line.starts_with("    "))
        else panic("text follows an example")
      stdout = lines[1..=end].map(line => line.trim_prefix("    ")).join("\n")
      expect run_command(lines[0]) == CommandResult { stdout }
    }
  })
}

// This covers what reading a chart's figures back doesn't: its legend, fills and order of drawing.
// After a change of style, save the chart again with these options, and look at it.
test "the README's example is drawn as it was when it was last looked at" with scenarios {
  options = "--from 2023-12 --to 2024-01 --groups 4 --decimals 1"
  with_example(() => {
    expect read_file("example/two_months.svg") == table_and_chart("{inputs} {options}").1
  })
}

// Takes a file with a row for every month from a December on, in order.
fn restated_each_year(running: Str) -> Text {
  lines = running.lines()
  rows = lines[1..].map(line => line.split(',').list())
  var restarting = "{lines[0]}"
  for at in 1..rows.size {
    (row, december) = (rows[at], rows[(at - 1) / 12 * 12])
    restarting.add("\n{row[0]}")
    for column in 1..row.size {
      restarting.add(",{100.0 * number(row[column]) / number(december[column])}")
    }
  }

  restarting
}

test "the example's seven years are the same when its indexes restart" with scenarios {
  options = each(
    "",
    "--decimals 6 --groups 25",
    "--from 2022-03 --to 2023-07 --large 0.1",
    "--groups 20 --small 1",
    "--own-groups example/groups.csv",
    "--own-groups example/groups.csv --decimals 6 --large 0.05",
  )
  with_example(() => {
    running = read_file("example/prices.csv") else panic("the example has prices")
    write_file("restarting", restated_each_year(running))
    expect table_and_chart("example/basket.csv restarting --restarts {options}")
      == table_and_chart("{inputs} {options}")
  })
}

// Teams publish the colors that the program picks too, so a later version mustn't change them.
table Published | title: Text | color: Text {
  food          | "Food"      | "#5aa469"
  energy        | "Energy"    | "#e07b39"
  goods         | "Goods"     | "#2f6497"
  services      | "Services"  | "#8663ad"
}

fn Published.has_column(self, name: Str) -> Bool {
  name.trim_prefix("Rest of ").cut_text(" > ").0 == @title
}

// Returns each month's figure for each of the example's own groups, in hundredths. Also expects
// that the chart has the table's columns, and each group its usual place and color.
fn release(options: Str, columns: Int) -> Map<YearMonth, List<Int>> {
  (printed, picture) = read_both("--own-groups example/groups.csv {options}")
  bands = picture.bands()
  expect printed.names.size == columns and bands.map(band => band.name) == printed.names
  expect Published.all.flat_map(group => printed.names.filter(name => group.has_column(name)))
    == printed.names
  for group in Published.all {
    used = bands.filter(band => group.has_column(band.name)).map(band => band.color)
    expect used == palette.shades(group.color, used.size)
  }

  Map.of(printed.rows, row => {
    var sums = List.filled(Published.all.size, 0)
    for at, name in printed.names {
      owner = Published.all.find_where(group => group.has_column(name)) else panic("it has a group")
      sums[owner] += last_digits(row.figures[at], 2)
    }

    expect sums.sum() == last_digits(row.headline, 2)
    (row.month, sums)
  })
}

test "every release gives an own group the same figures, place and color" with scenarios {
  (options, columns) =
    each(("", 5), ("--large 0.08", 13), ("--from 2023-12 --to 2024-01", 4), ("--from 2026-07", 5))
  with_example(() => {
    whole = release("--large 5", columns: 4)
    for when, figures in release(options, columns) { expect figures == whole[when] }
  })
}

// Returns the colors of the example's bands. Also expects that the chart has the table's columns
// and last figures.
fn example_colors(options: Str) -> List<Text> {
  (printed, picture) = read_both(options)
  expect picture.bands().map(band => band.name) == printed.names

  labels = Map.of(picture.labels(), label => (label.name.text, label))
  expect labels.size == printed.names.size + 1
  for at, band in picture.bands() {
    expect labels[band.name].swatch.color == band.color
    expect number(labels[band.name].figure.text)
      == number(printed.rows[printed.rows.size - 1].figures[at])
  }

  picture.bands().map(band => band.color)
}

test "the chart is folded too, and groups take the colors of their new places" with scenarios {
  options = "--from 2026-01 --groups 12"
  with_example(() => {
    usual = example_colors(options)
    expect usual[11] == "#b9bec6"
    expect example_colors("{options} --small 0.25") == usual[..7] + usual[11..]
    expect example_colors("{options} --small 9 --large 9") == usual[..1]
  })
}
