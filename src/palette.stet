// A color for each group. Neighbors in the stack differ in lightness as well as in hue.
import colors { Color }
import ./naming { Title }

pub const ink = "#1d232b"
pub const soft_ink = "#5d6672"

const gray = "#b9bec6"

const chosen: [Str; 11] = [
  "#5aa469", "#2f6497", "#f2c14e", "#e07b39", "#a8323e", "#6fc3d0", "#8663ad", "#ee9fb5", "#7d5a44",
  "#bcd36b", "#1f7f7a",
]

// Nobody could tell more apart, so after this many they repeat.
const color_count = 120

const all_colors: List<Text> = extend_chosen()

pub fn color(title: Title, position: Int) -> Text {
  if title.is_catch_all { gray } else { all_colors[position % all_colors.size] }
}

// Each further color is the one that looks least like any that's already in the chart.
fn extend_chosen() -> List<Text> {
  var used = chosen.map(code => "{code}")
  taken = (used + ["{gray}", "{ink}", "#ffffff"]).map(code => parse(code))
  spare = muted_colors()
  var nearest =
    spare.map(one => taken.map(other => distance(one, other)).min() else panic("some are taken"))
  while used.size < color_count {
    next = spare[nearest.find_max_by(gap => gap) else panic("there are spare colors")]
    used.push("#{next.red().hex(2)}{next.green().hex(2)}{next.blue().hex(2)}")
    for at, one in spare { nearest[at] = min(nearest[at], distance(one, next)) }
  }

  used
}

fn parse(code: Str) -> Color { colors.parse(code) else panic("it's a color") }

// Colors that suit the chosen ones: not too dark, pale, gray or vivid.
fn muted_colors() -> List<Color> {
  levels: [u8; 8] = [16, 48, 80, 112, 144, 176, 208, 240]
  var found = List<Color>()
  for red in levels {
    for green in levels {
      for blue in levels { found.push(colors.rgb(red, green, blue)) }
    }
  }

  found.filter(one => {
    (lightness, a, b) = one.to_oklab()
    0.38 <= lightness <= 0.88 and 0.06 <= a.hypot(b) <= 0.18
  })
}

fn distance(one: Color, other: Color) -> F64 {
  (a, b) = (one.to_oklab(), other.to_oklab())
  (a.0 - b.0).hypot(a.1 - b.1).hypot(a.2 - b.2)
}
