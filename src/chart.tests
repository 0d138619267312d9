import ./helpers { breakdown_of }

// Reads a number from each element that starts with `opening`.
fn numbers(picture: Str, opening: Str, attribute: Str) -> List<F64> {
  picture.split_text(opening).list()[1..].map(element => {
    value = element.cut_text(" {attribute}=\"").1 else panic("it has that attribute")
    value.cut('"').0.to_float() else panic("it's a number")
  })
}

fn is_near(a: F64, b: F64) -> Bool { (a - b).abs() < 0.05 }

test "bars stack from zero to one scale, and the line is at their sum" {
  picture = svg(breakdown_of(["A", "B", "C"], [[10, -20, 30]]))
  [a, b, c] = numbers(picture, "<rect x", "y") else panic("there are three pieces")
  [point, b_height, c_height] =
    numbers(picture, "<rect x", "height") else panic("there are three pieces")
  zero = a + point
  expect point > 50.0 and is_near(b_height, 2.0 * point) and is_near(c_height, 3.0 * point)
  expect is_near(b, zero) and is_near(c + c_height, a)
  expect is_near(numbers(picture, "<circle", "cy")[0], zero - 2.0 * point)
}

test "every bar is inside the plot" (months: [[i16; 3]; 2]) {
  figures = breakdown_of(["A", "B", "C"], months.map(month => month.map(amount => Int(amount))))
  picture = svg(figures)
  heights = numbers(picture, "<rect x", "height")
  for at, y in numbers(picture, "<rect x", "y") {
    expect F64(top) <= y <= y + heights[at] <= F64(Frame(figures).bottom)
  }
}

test "the scale has room for the nine digits of a hyperinflation" {
  figures = breakdown_of(["A"], [[2_500_000_000]])
  expect svg(figures).contains(">250000000</text>") and Frame(figures).left > 9.0 * 8.0 + 8.0
}

test "the heading gives the last month's headline" {
  expect summary(breakdown_of(["A"], [[-3], [21]]))
    == "Prices rose 2.1% in the year to February 2025."
  expect summary(breakdown_of(["A"], [[-3]])) == "Prices fell 0.3% in the year to January 2025."
  expect svg(breakdown_of(["A"], [[0]])).contains("Prices were flat")
}

test "a name can't break the file" {
  picture = svg(breakdown_of(["<b & \u{1}c"], [[1]]))
  expect picture.contains("&lt;b &amp; ")
    and not picture.contains("<b")
    and not picture.contains("\u{1}")
}
