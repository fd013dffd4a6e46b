// Reads SVG into a flat list of what it paints, with every point moved and turned as a viewer would
// do it. It knows only the SVG that the pictures need, and fails on any other, since an attribute
// that it ignored could hide or move something.
import vectors { Vec2, vec2 }
import ./font

pub type Spot = Vec2<F64>

// `points` are a shape's corners, a curve's ends, a circle's center or a text's anchor. Marks have
// the same `group` if the same element holds them, and `attributes` include the inherited ones.
pub data Mark { tag: Text, group: Int, points: List<Spot>, attributes: Map<Text, Text>, text: Text }

pub data Ink { low: Spot, high: Spot }

// An element that's still open. `turn` is where its own east points.
type Frame { tag: Text, group: Int, origin: Spot, turn: Spot, attributes: Map<Text, Text> }

const inherited: List<Text> = ["class", "id", "fill", "font-size", "font-weight", "text-anchor"]

const known_attributes: List<Text> = inherited
  + """
    xmlns viewBox font-family transform x y width height rx cx cy r d patternUnits patternTransform
    fill-opacity opacity stroke stroke-width stroke-linecap
    """.words()
    .map(word => "{word}")

pub fn Mark.get(self, name: Str) -> Text { @attributes.get(name) else "" }

pub fn Mark.number(self, name: Str) -> F64 { number_at(@attributes, name) }

// These are the top left and the bottom right of the box around the points.
pub fn Mark.low(self) -> Spot {
  var low = @points[0]
  for point in @points { low = low.min(point) }
  low
}

pub fn Mark.high(self) -> Spot {
  var high = @points[0]
  for point in @points { high = high.max(point) }
  high
}

pub fn Mark.middle(self) -> Spot { (@low() + @high()) / 2 }

pub fn Mark.covers(self, spot: Spot) -> Bool { spot.max(@low()).min(@high()) == spot }

// Returns the upright rectangle around all that the mark paints.
pub fn Mark.ink(self) -> Ink {
  if @tag == "text" { return @text_ink() }
  reach = @number("r") + if @points.size == 2 { @number("stroke-width") / 2 } else { 0.0 }
  Ink { low: @low() - vec2(reach, reach), high: @high() + vec2(reach, reach) }
}

// Letters reach about three quarters of their size above the baseline, and a quarter below.
fn Mark.text_ink(self) -> Ink {
  size = @number("font-size")
  width = font.drawn_width(@text, size)
  before = if @get("text-anchor") == "middle" { width / 2 } else { 0.0 }
  low = @points[0] - vec2(before, 0.75 * size)
  Ink { low, high: low + vec2(width, size) }
}

pub fn Mark.holds(self, ink: Ink) -> Bool { @covers(ink.low) and @covers(ink.high) }

// Rectangles that only touch don't overlap.
pub fn Ink.overlaps(self, other: Ink) -> Bool {
  @low.x + 0.01 < other.high.x
    and other.low.x + 0.01 < @high.x
    and @low.y + 0.01 < other.high.y
    and other.low.y + 0.01 < @high.y
}

// Returns the marks in the order that they're painted. A pattern's marks have its id.
pub fn read_marks(svg: Str) -> List<Mark> {
  page = Frame { tag: "", group: 0, origin: Vec2.zero(), turn: vec2(1.0, 0.0), attributes: Map() }
  var marks = List<Mark>(), open: List<Frame> = [page]
  for index, piece in svg.split('<').list()[1..] {
    (element, some(text)) = piece.cut('>') else panic("a tag isn't closed")
    if element.strip_prefix("/") is some(tag) {
      expect open.pop()?.tag == tag and text.is_blank()
      continue
    }

    parent = open[open.size - 1]
    frame = parent.child(index + 1, element.trim_suffix("/"))
    if frame.tag is not "g" | "defs" | "title" {
      points = outline(frame).map(point => frame.origin + point.rotate(frame.turn))
      marks.push(Mark {
        tag: frame.tag,
        group: parent.group,
        points,
        attributes: frame.attributes,
        text: unescape(text.trim()),
      })
    }

    if not element.ends_with("/") { open.push(frame) }
  }

  expect open.size == 1
  marks
}

fn Frame.child(self, group: Int, element: Str) -> Frame {
  (tag, rest) = element.cut(' ')
  var frame = Frame { ..self, tag, group }
  frame.attributes.retain((name, _) => inherited.has(name))
  for pair in (rest else "").split('\'').list().chunks(2) {
    [before, value] = pair else continue
    name = before.trim().trim_suffix("=")
    expect known_attributes.has(name) and not (tag == "g" and name.ends_with("opacity"))
    frame.attributes[name] = value
  }

  transform = frame.attributes.get("transform") else return frame
  for step in transform.split(')') {
    (name, some(arguments)) = step.trim().cut('(') else continue
    match (name, numbers_in(arguments)) {
      ("translate", [x, y]) => frame.origin += vec2(x, y).rotate(frame.turn)
      ("rotate", [degrees]) => {
        frame.turn = frame.turn.rotate(vec2(degrees.to_radians().cos(), degrees.to_radians().sin()))
      }
      else => panic("an unknown transform: {step}")
    }
  }

  frame
}

fn outline(frame: Frame) -> List<Spot> {
  given = frame.attributes
  corner = vec2(number_at(given, "x"), number_at(given, "y"))
  size = vec2(number_at(given, "width"), number_at(given, "height"))
  match frame.tag {
    "rect" | "pattern" => corners(corner, size)
    "circle" => [vec2(number_at(given, "cx"), number_at(given, "cy"))]
    "text" => [corner]
    "path" => path_points(given.get("d") else "")
    "svg" => {
      [x, y, width, height] = numbers_in(given.get("viewBox") else "") else panic("no viewBox")
      corners(vec2(x, y), vec2(width, height))
    }
    else => panic("an unknown element: {frame.tag}")
  }
}

fn corners(corner: Spot, size: Spot) -> List<Spot> {
  [corner, corner + vec2(size.x, 0.0), corner + size, corner + vec2(0.0, size.y)]
}

// Returns the point at which each of the path's commands ends.
fn path_points(path: Str) -> List<Spot> {
  commands = path.char_list().filter(c => c is 'A'..='Z' | 'a'..='z')
  arguments = path.split_in(ascii_set("MLHVQAZh"))
  expect arguments.size == commands.size + 1
  var points = List<Spot>(), pen = vec2(0.0, 0.0)
  for index, command in commands {
    pen = match (command, numbers_in(arguments[index + 1])) {
      ('M' | 'L', [x, y]) | ('Q', [_, _, x, y]) | ('A', [_, _, _, _, _, x, y]) => vec2(x, y)
      ('H', [x]) => vec2(x, pen.y)
      ('h', [x]) => vec2(pen.x + x, pen.y)
      ('V', [y]) => vec2(pen.x, y)
      ('Z', []) => continue
      else => panic("an unknown path: {path}")
    }

    points.push(pen)
  }

  points
}

fn numbers_in(text: Str) -> List<F64> {
  text.words().map(word => word.to_float() else panic("{word} isn't a number"))
}

// SVG takes a missing number to be 0.
fn number_at(attributes: Map<Text, Text>, name: Str) -> F64 {
  text = attributes.get(name) else return 0.0
  text.to_float() else panic("{text} isn't a number")
}

fn unescape(text: Str) -> Text {
  text
    .replace("&lt;", "<")
    .replace("&gt;", ">")
    .replace("&quot;", "\"")
    .replace("&#39;", "'")
    .replace("&amp;", "&")
}

test "a mark is turned clockwise about its group's origin, and inherits its group's fill" {
  [mark] = read_marks(
    "<g fill='red' transform='translate(10 20) rotate(90)'><path d='M1 0L3 0V2Z'/></g>"
  ) else panic("there's one mark")
  expect mark.points.map(point => point.map(n => n.round()))
    == [vec2(10.0, 21.0), vec2(10.0, 23.0), vec2(8.0, 23.0)]
  expect mark.get("fill") == "red"
}
