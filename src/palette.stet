// A color for each group. Neighbors in the stack differ in lightness as well as in hue.
import colors { Color }
import ./naming { Title }

pub const ink = "#1d232b"
pub const soft_ink = "#5d6672"

const gray = "#b9bec6"
const page = "#ffffff"

const chosen: [Str; 11] = [
  "#5aa469", "#2f6497", "#f2c14e", "#e07b39", "#a8323e", "#6fc3d0", "#8663ad", "#ee9fb5", "#7d5a44",
  "#bcd36b", "#1f7f7a",
]

// Nobody could tell more apart, so after this many they repeat.
const color_count = 120

const all_colors: List<Text> = extend_chosen()

pub fn color(title: Title, position: Int) -> Text {
  if title.is_catch_all { gray } else { all_colors[position % all_colors.size] }
}

// Each further color is the one that looks least like any that's already in the chart.
fn extend_chosen() -> List<Text> {
  var used = chosen.map(code => "{code}")
  var spare = Spare(muted_colors(), used + ["{gray}"])
  while used.size < color_count { used.push(spare.pick(spare.least_like())) }
  used
}

// Colors can be told apart if they differ by more than `least_gap`, and at a glance by `clear_gap`.
const least_gap = 0.07
const clear_gap = 0.1

// Fills in each color that a team left out with the first usual one that's clear of all in use.
// Given colors can crowd the usual ones out, and then any color will do, however vivid.
pub fn own_colors(given: [Text?]) -> List<Text> {
  choices = all_colors.map(code => parse(code)) + reserve_colors()
  var spare = Spare(choices, given.filter_map(code => code))
  given.map(code => code else {
    usual = spare.gaps[..all_colors.size].find_max_by(gap => min(gap, clear_gap))
    spare.pick(
      if usual is some(at) and spare.gaps[at] > least_gap { at } else { spare.least_like() }
    )
  })
}

// Colors to choose from, and each one's distance from the nearest that's already in the chart.
type Spare { codes: List<Text>, places: List<Oklab>, gaps: List<F64> }
type Oklab = (F64, F64, F64)

fn Spare.new(choices: [Color], used: List<Text>) -> Spare {
  var spare = Spare {
    codes: choices.map(one => code_of(one)),
    places: choices.map(one => one.to_oklab()),
    gaps: List.filled(choices.size, F64.infinity()),
  }

  for code in used + ["{ink}", "{page}"] { spare.avoid(parse(code).to_oklab()) }
  spare
}

fn Spare.avoid(edit self, used: Oklab) {
  for at, place in @places { @gaps[at] = min(@gaps[at], distance(place, used)) }
}

fn Spare.least_like(self) -> Int {
  @gaps.find_max_by(gap => gap) else panic("there are spare colors")
}

fn Spare.pick(edit self, at: Int) -> Text {
  @avoid(@places[at])
  @codes[at]
}

// Shades keep to this range of lightness, so that none is lost against the line or the page.
const darkest = 0.34
const lightest = 0.88
const shade_gap = 0.12

// A color for each piece of an own group. The shades are centered on its color if there's room.
pub fn shades(code: Str, pieces: Int) -> List<Text> {
  if pieces == 1 { return [code] }

  (lightness, a, b) = parse(code).to_oklab()
  gaps = F64(pieces - 1)
  span = min(shade_gap * gaps, lightest - darkest)
  first = max(min(lightness - span / 2.0, lightest - span), darkest)
  List.filled_by(pieces, piece => {
    // Darker and lighter ones take turns, so that neighbors differ however many there are.
    rank = piece / 2 + piece % 2 * pieces.ceil_div(2)
    code_of(shade(first + span * F64(rank) / gaps, a, b))
  })
}

// A screen can't show a vivid hue at every lightness. Where it can't, the shade is made grayer,
// since cutting it off would change its lightness and its hue.
fn shade(lightness: F64, a: F64, b: F64) -> Color {
  shown = colors.oklab(lightness, a, b)
  is_true = distance(shown.to_oklab(), (lightness, a, b)) < 0.005
  if is_true { shown } else { shade(lightness, 0.95 * a, 0.95 * b) }
}

fn parse(code: Str) -> Color { colors.parse(code) else panic("it's a color") }

fn code_of(one: Color) -> Text { "#{one.red().hex(2)}{one.green().hex(2)}{one.blue().hex(2)}" }

// Colors that suit the chosen ones: not too dark, pale, gray or vivid.
fn muted_colors() -> List<Color> {
  mixes_of([16, 48, 80, 112, 144, 176, 208, 240]).filter(one => {
    (lightness, a, b) = one.to_oklab()
    0.38 <= lightness <= 0.88 and 0.06 <= a.hypot(b) <= 0.18
  })
}

// Colors of every kind but the nearly black, which look more alike than their distances say.
fn reserve_colors() -> List<Color> {
  mixes_of(List.filled_by(16, level => u8(17 * level))).filter(one => one.to_oklab().0 >= 0.25)
}

fn mixes_of(levels: [u8]) -> List<Color> {
  var found = List<Color>()
  for red in levels {
    for green in levels {
      for blue in levels { found.push(colors.rgb(red, green, blue)) }
    }
  }

  found
}

fn distance(a: Oklab, b: Oklab) -> F64 { (a.0 - b.0).hypot(a.1 - b.1).hypot(a.2 - b.2) }
