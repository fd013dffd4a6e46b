// Reads a picture as a builder would. Holes are found from the drawn dots and their numbers, and
// nothing here uses the program's own measurements.
import vectors { vec2 }
import ./marks { Ink, Mark, Spot, read_marks }
import ./optics { Optic, Pair, back, is_near, pointing, read_optic, way_of }

pub data Ray { from: Pair, way: Pair }

// A straight piece of a beam between two mounts. `low` is the end that's further left or up.
pub data Stretch { low: Pair, high: Pair }

// `first` is where hole 1,1 is drawn.
pub data Board { first: Spot, pitch: F64, columns: Int, rows: Int }

// A body as it's drawn, and the holes under it.
pub data Slab { ink: Ink, holes: Set<Pair> }

pub data Picture {
  marks: List<Mark>,
  board: Board,
  blocked: Set<Pair> = Set(),
  mounts: Map<Pair, Optic> = Map(),
  bodies: Map<Pair, Slab> = Map(),  // Each is found by the one mount that stands on it.
  stops: Set<Ray> = Set(),
  colors: Map<Stretch, Text> = Map(),  // There's one for each stretch that's drawn.
  arrows: Map<Stretch, Pair> = Map(),
}

pub fn Stretch.between(a: Pair, b: Pair) -> Stretch { Stretch { low: min(a, b), high: max(a, b) } }

pub fn Stretch.steps(self) -> Int { (@high.0 - @low.0) + (@high.1 - @low.1) }

pub fn Board.has(self, hole: Pair) -> Bool { 1 <= hole.0 <= @columns and 1 <= hole.1 <= @rows }

pub fn Board.spot(self, hole: Pair) -> Spot {
  @first + vec2(F64(hole.0 - 1), F64(hole.1 - 1)) * @pitch
}

// Returns how many pixels the spot is from the nearest point of the stretch.
pub fn Board.distance(self, spot: Spot, stretch: Stretch) -> F64 {
  (spot.max(@spot(stretch.low)).min(@spot(stretch.high)) - spot).length()
}

fn Board.hole_at(self, spot: Spot) -> Pair {
  offset = (spot - @first) / @pitch
  hole = (whole(offset.x.round()) + 1, whole(offset.y.round()) + 1)
  expect @has(hole) and is_near(@spot(hole), spot)
  hole
}

fn whole(number: F64) -> Int { number.to_int() else panic("{number} is too large") }

fn only(found: [Mark]) -> Mark {
  [mark] = found else panic("expected one mark, but found {found}")
  mark
}

pub fn read_picture(svg: Str) -> Picture {
  drawn = read_marks(svg)
  page = only(drawn.filter(mark => mark.tag == "svg"))
  for mark in drawn { expect page.holds(mark.ink()) }
  var picture = Picture { marks: drawn, board: read_board(drawn) }
  picture.read_blocked()
  picture.read_beams()
  picture.read_mounts()
  picture.read_bodies()
  picture.expect_board_beneath()
  picture.expect_legible_labels()
  picture.expect_texts_apart()
  picture
}

// The dots are a pattern that fills a rectangle. Each column and row of them has to be numbered.
fn read_board(drawn: [Mark]) -> Board {
  [tile, dot] =
    drawn.filter(mark => mark.get("id").starts_with("holes")) else panic("the holes are dots")
  field = only(drawn.filter(mark => mark.get("fill") == "url(#{tile.get("id")})"))
  pitch = tile.number("width")
  expect tile.number("height") == pitch and tile.get("patternUnits") == "userSpaceOnUse"
  any_dot = tile.low() + dot.middle()
  first = any_dot + ((field.low() - any_dot) / pitch).map(n => n.ceil()) * pitch
  last = ((field.high() - first) / pitch).map(n => n.floor())
  board = Board { first, pitch, columns: whole(last.x) + 1, rows: whole(last.y) + 1 }

  numbers = drawn.filter(mark => mark.get("class") == "" and mark.text.to_int() is not none)
  above = numbers.filter(number => number.middle().y < field.low().y)
  beside = numbers.filter(number => number.middle().x < field.low().x)
  expect above.size == board.columns and beside.size == board.rows
  for index, number in above {
    expect number.text == "{index + 1}" and text_center(number).x == board.spot((index + 1, 1)).x
  }

  for index, number in beside {
    expect number.text == "{index + 1}" and text_center(number).y == board.spot((1, index + 1)).y
  }

  board
}

// A text's anchor is on its baseline, which is about a third of its size below its middle.
fn text_center(text: Mark) -> Spot {
  expect text.get("text-anchor") == "middle"
  text.middle() - vec2(0.0, text.number("font-size") / 3)
}

// Each hole shows whichever background was painted over it last.
fn Picture.read_blocked(edit self) {
  expect @marks.any(mark => mark.tag == "pattern" and mark.get("id") == "hatching")
  backgrounds = @marks.filter(mark => @is_background(mark))
  for column in 1..=@board.columns {
    for row in 1..=@board.rows {
      spot = @board.spot((column, row))
      fill = backgrounds.last_where(rect => rect.covers(spot))?.get("fill")
      if fill == "url(#hatching)" {
        @blocked.add((column, row))
      } else {
        expect fill == "url(#holes{@board.pitch})"
      }
    }
  }
}

// The page, the board and the bodies are painted before anything that's on them.
fn Picture.expect_board_beneath(self) {
  first = @marks.find_where(mark => mark.get("class") != "" and not is_body(mark))
    else panic("the board is bare")
  expect not @marks[first..].any(mark => @is_background(mark) or is_body(mark))
}

fn is_body(mark: Mark) -> Bool { mark.get("class") == "body" }

// A body has a plain color of its own, with only the dots painted over it. It stays within the
// squares around its holes.
fn Picture.read_bodies(edit self) {
  for index, body in @marks {
    if not is_body(body) { continue }
    expect body.get("fill").starts_with("#")
    for other, rect in @marks {
      if not @is_background(rect) { continue }
      expect rect.get("fill") != body.get("fill")
      expect other < index or rect.get("fill").starts_with("url(")
    }

    var holes = Set<Pair>()
    for column in 0..=@board.columns + 1 {
      for row in 0..=@board.rows + 1 {
        spot = @board.spot((column, row))
        corner = vec2(@board.pitch, @board.pitch) / 2
        is_covered = body.covers(spot)
        expect is_covered == body.ink().overlaps(Ink { low: spot - corner, high: spot + corner })
        if is_covered { holes.add((column, row)) }
      }
    }

    expect holes.all(hole => @board.has(hole) and not @blocked.has(hole))
    [owner] =
      holes.keys().filter(hole => @mounts.has(hole)) else panic("a body has one mount on it")
    expect not @bodies.has(owner)
    @bodies[owner] = Slab { ink: body.ink(), holes }
  }
}

// Fails the test if the label lies on a body whose mount isn't one of the `owners`.
fn Picture.expect_off_bodies(self, paper: Mark, owners: [Pair]) {
  expect @bodies.all((owner, body) => owners.has(owner) or not body.ink.overlaps(paper.ink()))
}

fn Picture.is_background(self, mark: Mark) -> Bool {
  mark.tag == "rect" and mark.group == @marks[1].group
}

fn Picture.read_beams(edit self) {
  for line in @marks.filter(mark => mark.get("class") == "leg") {
    [from, to] = line.points else panic("a stretch has two ends")
    stretch = Stretch.between(@board.hole_at(from), @board.hole_at(to))
    expect not @colors.has(stretch) and line.number("stroke-width") >= 1
    @colors[stretch] = line.get("stroke")
  }

  for arrow in @marks.filter(mark => mark.get("class") == "arrow") {
    [stretch] = @colors.keys().filter(other => @board.distance(arrow.middle(), other) < 0.01)
      else panic("an arrow is on one stretch")
    expect not @arrows.has(stretch) and arrow.get("fill") == @colors.get(stretch)
    @arrows[stretch] = pointing(arrow)
  }
}

// A mount is a group that begins with its round base.
fn Picture.read_mounts(edit self) {
  for base in @marks.filter(mark => mark.tag == "circle" and mark.get("id") == "") {
    hole = @board.hole_at(base.middle())
    expect not @mounts.has(hole) and not @blocked.has(hole)
    @mounts[hole] = read_optic(base.middle(), @marks.filter(mark => mark.group == base.group)[1..])
  }

  for stop in @marks.filter(mark => mark.get("class") == "stop") {
    [hole] = @mounts.keys()
        .filter(at => (stop.middle() - @board.spot(at)).length() < @board.pitch / 2)
      else panic("a stop is on one mount")
    @stops.add(Ray { from: hole, way: way_of(stop.middle() - @board.spot(hole)) })
  }
}

pub fn Picture.optic_at(self, hole: Pair) -> Optic {
  @mounts.get(hole) else panic("there's no mount at {hole}")
}

// Returns the first mount that the ray meets. Fails the test if it meets anything else first.
pub fn Picture.hit_by(self, ray: Ray) -> Pair {
  var at = ray.from, entered = List<Pair>()
  loop {
    at = (at.0 + ray.way.0, at.1 + ray.way.1)
    expect @board.has(at) and not @blocked.has(at)
    for owner, body in @bodies {
      if body.holes.has(at) { entered.push(owner) }
    }

    if @mounts.has(at) {
      expect entered.all(owner => owner == ray.from or owner == at)
      expect not @stops.has(ray) and not @stops.has(Ray { from: at, way: back(ray.way) })
      return at
    }
  }
}

// Switches on the sources, and returns every ray that comes out of a mount.
pub fn Picture.shine(self) -> Set<Ray> {
  var rays = Set<Ray>(), pending = List<Ray>()
  for hole, optic in @mounts {
    if optic.look is :source { pending.push(Ray { from: hole, way: optic.axis }) }
  }

  while pending.pop() is some(ray) {
    if rays.has(ray) { continue }
    rays.add(ray)
    if @stops.has(ray) { continue }
    at = @hit_by(ray)
    for way in @optic_at(at).ways_out(ray.way) { pending.push(Ray { from: at, way }) }
  }

  rays
}

// A label is its text and the paper just before it. The paper may hide nothing but the board, a
// body, and the stretch that a length is centered on.
fn Picture.expect_legible_labels(self) {
  inks = @marks.map(mark => if @is_on_show(mark) { mark.ink() } else { none })
  for index, label in @marks {
    if label.get("class")[..] is not "name" | "length" { continue }
    paper = @marks[index - 1]
    expect paper.holds(label.ink())
    expect paper.get("fill") != label.get("fill")
    hidden = paper.ink()
    for other, ink in inks {
      if other == index or other == index - 1 { continue }
      if ink is some(shape) and shape.overlaps(hidden) {
        expect label.get("class") == "length" and @marks[other].tag == "path"
        expect @marks[other].covers(text_center(label))
      }
    }
  }
}

fn Picture.expect_texts_apart(self) {
  inks = @marks.filter(mark => mark.tag == "text").map(text => text.ink())
  for index, ink in inks { expect not inks[..index].any(other => other.overlaps(ink)) }
}

fn Picture.is_on_show(self, mark: Mark) -> Bool {
  mark.tag != "svg" and mark.get("id") == "" and not @is_background(mark) and not is_body(mark)
}

// Returns the name that a reader would give to each mount that has one.
pub fn Picture.names(self) -> Map<Pair, Text> {
  holes = @mounts.keys()
  var names = Map<Pair, Text>()
  for index, label in @marks {
    if label.get("class") != "name" { continue }
    hole = holes[@subject(label, holes.map(at => Stretch.between(at, at)))]
    expect not names.has(hole)
    @expect_off_bodies(@marks[index - 1], [hole])
    names[hole] = label.text
  }

  names
}

// Returns the length that a reader would give to each stretch that has one.
pub fn Picture.length_tags(self) -> Map<Stretch, Text> {
  stretches = @colors.keys()
  var tags = Map<Stretch, Text>()
  for index, label in @marks {
    if label.get("class") != "length" { continue }
    stretch = stretches[@subject(label, stretches)]
    paper = @marks[index - 1]
    expect not tags.has(stretch) and paper.get("fill") == @colors.get(stretch)
    @expect_off_bodies(paper, [stretch.low, stretch.high])
    tags[stretch] = label.text
  }

  tags
}

// Returns the place that the label is beside. Fails the test if another is nearly as close.
fn Picture.subject(self, label: Mark, places: [Stretch]) -> Int {
  distances = places.map(place => @board.distance(text_center(label), place))
  nearest = distances.find_min_by(distance => distance) else panic("there's something to label")
  expect distances.count(distance => distance <= 1.2 * distances[nearest]) == 1
  expect distances[nearest] <= @board.pitch
  nearest
}

// Returns the rows under one of the headings below the board, each with the color of its dash.
pub fn Picture.list(self, heading: Str) -> List<(Text, Text?)> {
  var rows = List<(Text, Text?)>()
  start = @marks.find_last_where(mark => mark.text == heading) else return rows
  var above = @marks[start].middle(), dash: Mark? = none
  expect above.y > @board.spot((1, @board.rows + 1)).y
  for mark in @marks[start + 1..] {
    if mark.get("font-weight") == "bold" { break }
    if mark.tag == "path" {
      dash = mark
      continue
    }

    size = mark.number("font-size")
    expect size <= mark.middle().y - above.y <= 2 * size
    if dash is some(line) { expect 0 < mark.middle().y - line.middle().y < size }
    rows.push((mark.text, dash.take()?.get("stroke")))
    above = mark.middle()
  }

  rows
}
