// Reads a chart back from its SVG text, with none of the code that laid it out.
import ./table_reader { number }

pub data Point { x: F64, y: F64 }
pub data Piece { left: F64, right: F64, top: F64, bottom: F64 }

pub fn Piece.height(self) -> F64 { @bottom - @top }

pub fn Piece.middle(self) -> Point {
  Point { x: (@left + @right) / 2.0, y: (@top + @bottom) / 2.0 }
}

// A group's pieces, by month.
pub data Band { name: Text, color: Text, pieces: List<Piece> }

// `at` is halfway up the letters.
pub data Words { text: Text, at: Point }

pub type Chart { elements: List<Element> }

pub fn Chart.size(self) -> Point {
  svg = @elements[0]
  expect svg.get("viewBox") == "0 0 {svg.get("width")} {svg.get("height")}"
  Point { x: svg.length("width"), y: svg.length("height") }
}

pub fn Chart.bands(self) -> List<Band> {
  var bands = List<Band>()
  for at, element in @elements {
    if element.tag == "g" and @elements[at + 1].tag == "title" {
      bands.push(Band { name: @elements[at + 1].text, color: element.get("fill"), pieces: [] })
    } else if element.tag == "rect" and element.parent == "g" {
      (left, top) = (element.length("x"), element.length("y"))
      (right, bottom) = (left + element.length("width"), top + element.length("height"))
      bands[bands.size - 1].pieces.push(Piece { left, right, top, bottom })
    }
  }

  bands
}

// The headline is drawn twice: its white edge, and then itself.
pub fn Chart.headline_strokes(self) -> List<List<Point>> {
  @tagged("polyline").map(line => line.get("points").words().map(pair => point(pair, ',')))
}

pub fn Chart.headline_color(self) -> Text { @tagged("polyline")[1].get("stroke") }

pub fn Chart.dots(self) -> List<Point> {
  @tagged("circle").map(dot => Point { x: dot.length("cx"), y: dot.length("cy") })
}

pub fn Chart.scale_numbers(self) -> List<Words> {
  @tagged("text")
    .filter(text => text.get("text-anchor") == "end" and text.get("class") != "figure")
    .map(text => text.words())
}

// The level lines that run across all of the bars: the scale's, and then the dark one at zero.
pub fn Chart.rules(self) -> List<F64> {
  pieces = @bands()[0].pieces
  @tagged("path").filter(path => path.get("d").has('H')).filter_map(path => {
    [start, end] = path.corners() else return none
    if start.x > pieces[0].left + 0.02 or end.x < pieces[pieces.size - 1].right - 0.02 {
      return none
    }

    start.y
  })
}

// Where the dashed lines that cross the zero line are. The legend calls them "New weights".
pub fn Chart.new_weights(self) -> List<F64> {
  zero = @rules().last() else panic("there's a zero line")
  dashed = @tagged("path").filter(path => path.get("stroke-dasharray") != "")
  dashed
    .map(path => path.stroke())
    .filter(line => line.start.x == line.end.x and line.start.y < zero < line.end.y)
    .map(line => line.start.x)
}

pub fn Chart.months(self) -> List<Words> {
  @tagged("text").filter(text => text.get("text-anchor") == "middle").map(text => text.words())
}

pub fn Chart.years(self) -> List<Words> {
  @tagged("text")
    .filter(text => text.get("text-anchor") == "" and text.text.to_int() is not none)
    .map(text => text.words())
}

pub data Stroke { color: Text, start: Point, end: Point }

// The headline's label has the rule of the sum in place of a leader.
pub data Label { leader: Stroke, swatch: Stroke, figure: Words, name: Words }

pub fn Chart.labels(self) -> List<Label> {
  drawn = @elements.filter(element => element.tag != "g")
  var labels = List<Label>()
  for at, element in drawn {
    if element.get("class") != "figure" { continue }
    labels.push(Label {
      leader: drawn[at - 2].stroke(),
      swatch: drawn[at - 1].stroke(),
      figure: element.words(),
      name: drawn[at + 1].words(),
    })
  }

  labels
}

fn Chart.tagged(self, tag: Str) -> List<Element> { @elements.filter(element => element.tag == tag) }

// `text` is what comes before the next tag.
data Element { tag: Text, parent: Text, attributes: Text, text: Text }

// Also expects the tags to be properly nested, in one svg element.
pub fn read_chart(svg: Str) -> Chart {
  var elements = List<Element>(), open = List<Text>()
  for source in svg.split('<').list()[1..] {
    (inside, some(text)) = source.cut('>') else panic("a tag ends")
    if inside.strip_prefix("/") is some(closed) {
      expect open.pop() == closed
      continue
    }

    tag = inside.cut(' ').0
    expect open.is_empty() == elements.is_empty()
    elements.push(Element {
      tag,
      parent: open.last() else "",
      attributes: inside,
      text: unescaped(text),
    })

    if not inside.ends_with("/") { open.push(tag) }
  }

  expect open.is_empty() and elements[0].tag == "svg"
  Chart { elements }
}

fn unescaped(text: Str) -> Text {
  text.replace("&gt;", ">").replace("&lt;", "<").replace("&quot;", "\"").replace("&amp;", "&")
}

// An attribute that's left out is empty.
fn Element.get(self, name: Str) -> Str { (@attributes.cut_text(" {name}=\"").1 else "").cut('"').0 }

fn Element.length(self, name: Str) -> F64 { number(@get(name)) }

// Capitals and digits are 9 pixels tall.
fn Element.words(self) -> Words {
  Words { text: @text, at: Point { x: @length("x"), y: @length("y") - 4.5 } }
}

fn Element.stroke(self) -> Stroke {
  corners = @corners()
  Stroke { color: @get("stroke"), start: corners[0], end: corners[corners.size - 1] }
}

const path_commands = ascii_set("MLHVhv")

// The points that a path of straight lines goes through.
fn Element.corners(self) -> List<Point> {
  path = @get("d")
  commands = path.bytes.filter(byte => path_commands.has(byte))
  var corners = List<Point>(), pen = Point { x: 0.0, y: 0.0 }
  for at, operands in path.split_in(path_commands).list()[1..] {
    match commands[at] {
      'H' => pen.x = number(operands)
      'V' => pen.y = number(operands)
      'h' => pen.x += number(operands)
      'v' => pen.y += number(operands)
      else => pen = point(operands, ' ')
    }

    corners.push(pen)
  }

  corners
}

fn point(pair: Str, separator: Ascii) -> Point {
  (x, some(y)) = pair.cut(separator) else panic("a point has two numbers")
  Point { x: number(x), y: number(y) }
}
