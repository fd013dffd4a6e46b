// What the builder asks for: her board, her parts and the beams between them. Parts and beams are
// referred to by their positions in the bench's lists.
import ./grid { Area, Heading, Hole }
import ./promises

// A reflector is a mirror that the builder lists herself. It sends a beam back the way it came.
pub type Kind = source | lens | filter | splitter | reflector | screen

// A side of a part where a beam can attach. `through` is opposite `entry`, and `side` is opposite
// `reflect`.
pub table Face | word: Str {
  entry        | "in"
  through      | "through"
  reflect      | "reflect"
  side         | "side"
}

// A number of holes that a body or its clear room takes up.
pub type Reach = Int where 0 <= it <= 9999

// A rectangle that turns with its part. It reaches this far from the part's own hole: against its
// heading, along it, and to each side.
pub data Body { before: Reach = 0, after: Reach = 0, beside: Reach = 0 }

// `at` and `heading` are none if the search may choose them. `clear` is none if the bench's
// clearance applies.
pub data Part {
  name: Text,
  kind: Kind,
  at: Hole? = none,
  heading: Heading? = none,
  body: Body = Body {},
  clear: Reach? = none,
}

pub data End { part: Int, face: Face }

// `line` is where the plan lists the beam.
pub data Beam { from: End, to: End, line: Int }

// Beams that light runs along one after another, and how the plan wrote them.
pub data BeamPath { beams: List<Int>, text: Text }

// The number of steps that a path may have. `most` is none if there's no upper limit.
pub data Spacing { path: BeamPath, least: Int, most: Int? }

// Two paths that have to be equally long.
pub data Match { first: BeamPath, second: BeamPath }

pub data Bench {
  title: Text,
  board: Area,
  mirrors_owned: Int,
  clearance: Reach = 0,  // This is the clear room around each added mirror, and a part's default.
  blocked: List<Area>,
  parts: List<Part>,
  beams: List<Beam>,
  spacings: List<Spacing>,
  matches: List<Match>,
}

pub table Kind.has_face(self, face: Face) -> Bool {
  :source               | :through           => true
  :lens or :filter      | :entry or :through => true
  :splitter             | _                  => true
  :reflector or :screen | :entry             => true
  _                     | _                  => false
}

// Returns the holes that the body covers, which include the part's own.
pub fn Body.area(self, at: Hole, heading: Heading) -> Area {
  claim every hole: Hole { result.has(hole) == promises.covers(self, at, heading, hole) }

  back = at.moved(heading, -@before).moved(heading.turned(:left), @beside)
  front = at.moved(heading, @after).moved(heading.turned(:right), @beside)
  Area.of_hole(back).including(front)
}

pub fn Part.has_body(self) -> Bool { @body != Body {} }

// Returns the holes that the part covers, if the plan fixes both its hole and its heading.
pub fn Part.fixed_area(self) -> Area? { @body.area(try @at, try @heading) }

// Returns the beam as a plan would write it, such as "cube.reflect -> eyepiece".
pub fn Bench.beam_text(self, beam: Beam) -> Text {
  "{@end_text(beam.from)} -> {@end_text(beam.to)}"
}

pub fn Bench.end_text(self, end: End) -> Text {
  part = @parts[end.part]
  if part.kind is :splitter { "{part.name}.{end.face.word}" } else { part.name }
}

pub fn Bench.has_beam_at(self, end: End) -> Bool {
  @beams.any(beam => beam.from == end or beam.to == end)
}

// Returns the bench that the plan would give, with this number on its `mirrors` line.
pub fn Bench.with_mirrors(self, mirrors_owned: Int) -> Bench { Bench { ..self, mirrors_owned } }

pub fn Bench.reflector_count(self) -> Int { @parts.count(part => part.kind is :reflector) }

// Other mounts and bodies have to be more than this many holes from the part and its body.
pub fn Bench.clear_of(self, part: Part) -> Reach { part.clear else @clearance }

// Returns true if the part needs more room than its own hole.
pub fn Bench.is_bulky(self, part: Part) -> Bool { part.has_body() or @clear_of(part) > 0 }

// Returns true if a mount may stand in the hole.
pub fn Bench.is_usable(self, hole: Hole) -> Bool {
  @board.has(hole) and not @blocked.any(area => area.has(hole))
}

// Returns true if a body may cover the area.
pub fn Bench.is_all_usable(self, area: Area) -> Bool {
  @board.holds(area) and not @blocked.any(blocked => blocked.overlaps(area))
}
