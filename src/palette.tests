const food = Title { name: "Food", contents: [], is_catch_all: false }

test "even a hundred groups have different colors, and only the catch-all is gray" {
  used = Set.of(List.filled_by(100, position => color(food, position)))
  expect used.size == 100 and not used.has(gray)
  expect color(Title { ..food, is_catch_all: true }, 3) == gray
}

// How different two colors look. At about 0.02, the eye can only just tell them apart side by side.
fn difference(first: Str, second: Str) -> F64 {
  (a, b) = (in_oklab(first), in_oklab(second))
  ((a.0 - b.0).powi(2) + (a.1 - b.1).powi(2) + (a.2 - b.2).powi(2)).sqrt()
}

fn in_oklab(text: Str) -> (F64, F64, F64) {
  (colors.parse(text) else panic("it's a color")).to_oklab()
}

test "the example's petrol and clothes, which touch below zero, don't look alike" {
  expect difference(color(food, 9), color(food, 14)) > 0.07
}

test "up to thirty groups look unlike each other, the catch-all, the line and the page" {
  used = List.filled_by(30, position => color(food, position)) + ["{gray}", "{ink}", "#ffffff"]
  for at, one in used {
    for other in used[..at] { expect difference(one, other) > 0.07 }
  }
}

test "given colors are kept, and the usual ones are used unless they're too like a given one" {
  expect own_colors([none, "#ffffff", none]) == ["#5aa469", "#ffffff", "#2f6497"]
  expect own_colors([none, none, "#5aa470"]) == ["#2f6497", "#f2c14e", "#5aa470"]
}

fn hex_of(rgb: [u8]) -> Text { "#" + rgb.map(part => part.hex(2)).join("") }

fn expect_clear_colors(given: [Text?]) {
  used = own_colors(given) + ["{ink}", "#ffffff"]
  for at, code in given {
    if code is not none {
      expect used[at] == code
    } else {
      expect used.count(other => difference(used[at], other) <= 0.07) == 1
    }
  }
}

test "among thirty own groups, one without a color looks unlike all the others" (
  given: [[u8; 3]?; 30],
) {
  expect_clear_colors(given.map(one => one.map(rgb => hex_of(rgb))))
}

test "the same holds if a team gives the very colors that would have been picked" {
  count = each(0, 11, 20, 29)
  picked = each(all_colors, own_colors(List.filled(30, none)))
  expect_clear_colors(List.filled_by(30, at => if at < 30 - count {
    none
  } else {
    picked[29 - at]
  }))
}

// No color is within 0.07 of two of these. So the line, the page and any 29 groups leave one clear.
test "32 of the reserve colors are twice as far apart as they need be" {
  var apart = List<Text>()
  for code in reserve_colors().map(one => code_of(one)) {
    if apart.all(other => difference(code, other) > 0.14) { apart.push(code) }
  }

  expect apart.size >= 32
}

test "a group that isn't opened has its color exactly" {
  code = each("#000000", "#e07b39", "#ffffff")
  expect shades(code, 1) == [code]
}

fn expect_clear_shades(code: Str, pieces: Int) {
  (used, base) = (shades(code, pieces), in_oklab(code))
  expect used.size == pieces
  for at, one in used {
    for other in used[..at] + ["{ink}", "#ffffff"] { expect difference(one, other) > 0.07 }

    // It has the same hue if it's on the way from gray to the group's color.
    (_, a, b) = in_oklab(one)
    expect a.hypot(b) + (a - base.1).hypot(b - base.2) < base.1.hypot(base.2) + 0.01
  }

  expect base.0 > 0.85 or used.any(one => in_oklab(one).0 > base.0 + 0.02)
  expect base.0 < 0.37 or used.any(one => in_oklab(one).0 < base.0 - 0.02)
}

test "up to five pieces have their group's hue, and look unlike each other and the page" (
  rgb: [u8; 3],
) {
  for pieces in 2..=5 { expect_clear_shades(hex_of(rgb), pieces) }
}

test "the same holds for the darkest, palest and most vivid colors" {
  levels: List<u8> = [0, 8, 128, 247, 255]
  expect_clear_shades(hex_of([each(levels), each(levels), each(levels)]), each(2..=5))
}

test "however many pieces there are, neighbors in the order look different" {
  used = shades(each("#000000", "#e07b39", "#ffffe0"), each(6, 7, 50))
  for at in 1..used.size { expect difference(used[at - 1], used[at]) > 0.07 }
}
