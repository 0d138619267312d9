import csv
import ./helpers { month }

const codes: List<Text> = ["a", "b"]

test "columns are found by code, and months may come in any order" {
  prices = parse("Month,b,all, a\n2024-02,4,n/a,3.5\n,,,\n2023-12, 2 ,n/a,\n", codes)
  expect prices.first == month("2023-12") and prices.last == month("2024-02")
  expect prices.index(0, month("2024-02")) == 3.5
  expect prices.index(1, month("2023-12")) == 2.0
  expect prices.index(0, month("2023-12")) is none
  expect prices.index(0, month("2024-01")) is none
}

test "a bad file is refused" {
  expect parse("", codes) fails Problem.bad_header
  expect parse("a,b\n1,2", codes) fails Problem.bad_header
  expect parse("month,a\n2024-01,1", codes) fails Problem.no_column("b")
  expect parse("month,a,b\n", codes) fails Problem.no_months
  expect parse("month,a,b\n2024-01,,", codes) fails Problem.no_months
  expect parse("month,a,b\n2024-13,1,1", codes) fails Problem.bad_month(2, "2024-13")
  expect parse("month,a,b\n2024-01,1,1\n2024-01,1,1", codes) fails Problem.repeated_month(3, _)
}

test "an index must be a number above zero" {
  index = each("0", "-1", "n/a", "nan", "inf", "1e999")
  expect parse("month,a,b\n2024-01,1,{index}", codes) fails Problem.bad_index(2, "b", _)
}

test "a blank row of any length is ignored anywhere, but any other needs a cell in each column" {
  blank = each("", " ", ",", " , , ", ",,,,,")
  expect parse("{blank}\nmonth,a,b\n{blank}\n2024-01,1,2\n{blank}", codes).last == month("2024-01")
  expect parse("month,a,b\n{blank}\n2024-01,{each("1", "1,2,3")}", codes) fails csv.ParseError {
    line: 3,
    kind: :wrong_cell_count,
  }
}

test "a heading may be repeated, unless it's an item's" {
  expect parse("month,a,flag,b,flag\n2024-01,1,p,2,p", codes).index(1, month("2024-01")) == 2.0
  expect parse("month,a,b, a\n2024-01,1,2,3", codes) fails csv.ParseError {
    line: 1,
    kind: :duplicate_column,
  }
}
