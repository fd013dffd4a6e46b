// Works out what a drawn mount is, and what it does to light, from its shape alone. A builder can't
// see a symbol's class or its angle, so this doesn't look at them either.
import vectors { vec2 }
import ./marks { Mark, Spot }

// A hole, or one of the eight directions on the board.
pub type Pair = (Int, Int)

// A reflector looks the same as any other mirror.
pub type Look = source | lens | filter | splitter | mirror | screen

// `axis` is the way that a source points. For the others it's square to the glass or the coating,
// and goes from the front to the back if those differ.
pub data Optic { look: Look, axis: Pair }

pub fn back(way: Pair) -> Pair { (-way.0, -way.1) }

fn dot(a: Pair, b: Pair) -> Int { a.0 * b.0 + a.1 * b.1 }

pub fn is_near(a: Spot, b: Spot) -> Bool { (a - b).length() < 0.01 }

// Fails the test unless the line is level, upright or at 45 degrees.
pub fn way_of(line: Spot) -> Pair {
  unit = line / line.max_abs_component()
  way = (unit.x.round().to_int_clamped(-1, 1), unit.y.round().to_int_clamped(-1, 1))
  expect is_near(unit, vec2(F64(way.0), F64(way.1)))
  way
}

// A triangle points from the middle of its base to the corner between its two equal sides.
pub fn pointing(triangle: Mark) -> Pair {
  [a, b, c] = triangle.points else panic("a triangle has three corners")
  for (tip, left, right) in [(a, b, c), (b, c, a), (c, a, b)] {
    if ((tip - left).length() - (tip - right).length()).abs() < 0.01 {
      return way_of(tip - (left + right) / 2)
    }
  }

  panic("the triangle doesn't point anywhere")
}

// `shapes` are what's drawn on the base that's centered at `center`.
pub fn read_optic(center: Spot, shapes: [Mark]) -> Optic {
  match shapes.map(shape => "{shape.tag} {shape.points.size}").join(", ") {
    "rect 4, rect 4, path 3" => {
      [body, nozzle, triangle] = shapes else panic("there are three shapes")
      axis = way_of(nozzle.middle() - body.middle())
      expect pointing(triangle) == axis and area(nozzle) < area(body)
      Optic { look: :source, axis }
    }
    "path 3" => Optic { look: :lens, axis: across(center, shapes[0]) }
    "rect 4" => Optic { look: :filter, axis: across(center, shapes[0]) }
    "rect 4, path 2" => Optic { look: :splitter, axis: across(center, shapes[1]) }
    "rect 4, rect 4" => Optic { look: :mirror, axis: backward(center, shapes[1], shapes[0]) }
    "path 8, rect 4, path 2" => Optic {
      look: :screen,
      axis: backward(center, shapes[1], shapes[0]),
    }
    else => panic("no builder would know this symbol: {shapes}")
  }
}

// Returns a direction that's square to the shape's longest edge. The shape has to be over the hole,
// or the light would miss it.
fn across(center: Spot, shape: Mark) -> Pair {
  edges = List.filled_by(shape.points.size - 1, at => shape.points[at + 1] - shape.points[at])
  longest = edges.max_by(edge => edge.length()) else panic("a shape has an edge")
  expect (shape.middle() - center).length() < 4
  way_of(longest.perpendicular())
}

// Returns the direction from a pale face to the dark backing behind it.
fn backward(center: Spot, face: Mark, backing: Mark) -> Pair {
  expect is_pale(face.get("fill")) and not is_pale(backing.get("fill"))
  axis = way_of(backing.middle() - face.middle())
  expect [axis, back(axis)].has(across(center, face))
  axis
}

fn is_pale(color: Str) -> Bool { color[1] is '8'..='9' | 'a'..='f' }

fn area(rect: Mark) -> F64 { rect.number("width") * rect.number("height") }

pub fn Optic.bounce(self, way: Pair) -> Pair {
  times = 2 * dot(way, @axis) / dot(@axis, @axis)
  (way.0 - times * @axis.0, way.1 - times * @axis.1)
}

pub fn Optic.is_slanted(self) -> Bool { dot(@axis, @axis) == 2 }

// Returns the ways that light leaves, and fails the test if it hits the back or an edge.
pub fn Optic.ways_out(self, way: Pair) -> List<Pair> {
  match @look {
    :lens | :filter if @axis == way or @axis == back(way) => [way]
    :splitter if @is_slanted() => [way, @bounce(way)]
    :mirror if dot(way, @axis) > 0 => [@bounce(way)]
    :screen if @axis == way => []
    :source if @axis == back(way) => []
    else => panic("light that's heading {way} hits the wrong side of {self}")
  }
}
