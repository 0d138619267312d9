import ./chart
import ./chart_reader { read_chart }
import ./helpers { breakdown_of }
import ./table_reader { last_digits }

fn one_month(tenths: [Int]) -> Breakdown {
  breakdown_of(List.filled_by(tenths.size, item => "Item {item}"), [copy tenths])
}

test "labels give the last month's figures, in the order of its bar" {
  figures = breakdown_of(["A", "B", "C"], [[-9, 9, 9], [10, -25, 30]])
  labels = Labels(Frame(figures), figures)
  expect labels.labels.map(label => "{label.figure} {label.name}") == ["+3.0 C", "+1.0 A", "−2.5 B"]
  expect labels.labels[0].color == palette.color(figures.titles[2], 2)
  expect labels.headline == "+1.5"
}

test "a figure of zero has no sign" { expect signed(0, 1) == "0.0" }

test "the plot grows to hold a crowd of labels" {
  figures = one_month(List.filled_by(60, item => if item == 0 { 9000 } else { 1 }))
  labels = Labels(Frame(figures), figures)
  expect labels.labels.size == 60 and labels.labels[59].y < labels.plot.bottom
  for at in 1..60 { expect labels.labels[at].y - labels.labels[at - 1].y >= 22 }
}

test "the figures in the picture add up to its headline" (tenths: [i8; 5]) {
  picture = read_chart(chart.svg(one_month(tenths.map(amount => Int(amount)))))
  var figures = picture.labels().map(label => last_digits(label.figure.text.replace("−", "-"), 1))
  headline = figures.pop()
  expect headline == figures.sum() and headline == tenths.sum(amount => Int(amount))
}
