const food = Title { name: "Food", contents: [], is_catch_all: false }

test "even a hundred groups have different colors, and only the catch-all is gray" {
  used = Set.of(List.filled_by(100, position => color(food, position)))
  expect used.size == 100 and not used.has(gray)
  expect color(Title { ..food, is_catch_all: true }, 3) == gray
}

// How different two colors look. At about 0.02, the eye can only just tell them apart side by side.
fn difference(first: Str, second: Str) -> F64 {
  (a, b) = (in_oklab(first), in_oklab(second))
  ((a.0 - b.0).powi(2) + (a.1 - b.1).powi(2) + (a.2 - b.2).powi(2)).sqrt()
}

fn in_oklab(text: Str) -> (F64, F64, F64) {
  (colors.parse(text) else panic("it's a color")).to_oklab()
}

test "the example's petrol and clothes, which touch below zero, don't look alike" {
  expect difference(color(food, 9), color(food, 14)) > 0.07
}

test "up to thirty groups look unlike each other, the catch-all, the line and the page" {
  used = List.filled_by(30, position => color(food, position)) + ["{gray}", "{ink}", "#ffffff"]
  for at, one in used {
    for other in used[..at] { expect difference(one, other) > 0.07 }
  }
}
