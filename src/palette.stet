// A color for each group. Neighbors in the stack differ in lightness as well as in hue.
import colors
import ./naming { Title }

pub const ink = "#1d232b"
pub const soft_ink = "#5d6672"

const gray = "#b9bec6"

const chosen: [Str; 11] = [
  "#5aa469", "#2f6497", "#f2c14e", "#e07b39", "#a8323e", "#6fc3d0", "#8663ad", "#ee9fb5", "#7d5a44",
  "#bcd36b", "#1f7f7a",
]

// Turning by this many degrees keeps each hue far from the ones just before it.
const golden_angle = 137.508

pub fn color(title: Title, position: Int) -> Text {
  if title.is_catch_all { return gray }
  if position < chosen.size { return chosen[position] }

  hue = (F64(position) * golden_angle).to_radians()
  made = colors.oklab(0.52 + 0.14 * F64(position % 3), 0.13 * hue.cos(), 0.13 * hue.sin())
  "#{made.red().hex(2)}{made.green().hex(2)}{made.blue().hex(2)}"
}
