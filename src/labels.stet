// Chooses where each part's name and each leg's length are written. A label never hides anything,
// so where there's no room for one, the holes are drawn further apart.
import unicode
import ./grid { Hole, Leg }
import ./layout { Route }
import ./rules { Checked }
import ./symbols { Point, Scale, arrow_reach, mount_reach }

// All of these are in pixels.
pub const font_size = 12
pub const label_height = 16
const least_pitch = 56
const gap = 2
const leg_margin = 6

// `beam` is none for a part's name. `is_on_body` is true for a name that's centered on its own
// body.
pub data Label { text: Text, at: Point, width: Int, beam: Int?, is_on_body: Bool = false }

type Patch { left: Int, top: Int, right: Int, bottom: Int }

// A part's body, with its outline, and the part's own hole.
type Outline { patch: Patch, owner: Hole }

// A label has to be within the `limits`, and off the mounts, the legs, other parts' bodies and
// what's `taken`.
type Sheet {
  scale: Scale,
  limits: Patch,
  mounts: List<Patch>,  // Each of these is just a mount's center.
  legs: List<Patch>,    // Each of these is just a leg's center line.
  taken: List<Patch>,   // These are the arrows, and the labels so far.
  bodies: List<Outline>,
  labels: List<Label> = [],
}

// SVG can't say how wide text will be, so this allows for the widest letters of each kind.
pub fn text_width(text: Str, size: Int) -> Int {
  (unicode.nfd(text).char_list().sum(c => letter_width(c)) * size).ceil_div(100)
}

// Returns hundredths of the font's size, for bold Helvetica or Arial.
fn letter_width(c: Char) -> Int {
  match c {
    ' ' | 'i' | 'j' | 'l' | 'f' | 't' | 'I' | '.' | ',' | ':' | '(' | ')' | '-' => 34
    '0'..='9' => 56
    'm' | 'w' | 'M' | 'W' | '%' | '@' => 104
    'A'..='Z' | '&' => 78
    '!'..='~' => 62
    else => match unicode.char_width(c) {
      0 => 0  // It's an accent, which is drawn over its letter.
      1 => if unicode.is_lower(c) { 90 } else { 104 }
      else => 130
    }
  }
}

// Returns the labels, and the scale that has room for them. There always is one: once a step is a
// few times the widest label, each length fits on its leg, and each name at its mount's corner.
pub fn place_labels(checked: Checked) -> (Scale, List<Label>) {
  var scale = Scale { pitch: least_pitch }
  loop {
    if labels_at(scale, checked) is some(placed) { return (scale, placed) }
    scale.pitch += scale.pitch / 16 * 2
  }
}

fn labels_at(scale: Scale, checked: Checked) -> List<Label>? {
  var sheet = Sheet(scale, checked)
  for beam, route in checked.layout.routes {
    if not sheet.add_lengths(beam, route) { return none }
  }

  for index, part in checked.bench.parts {
    if not sheet.add_name(part.name, checked.layout.poses[index].at) { return none }
  }

  sheet.labels
}

fn Sheet.new(scale: Scale, checked: Checked) -> Sheet {
  board = checked.bench.board
  holes = Patch {
    left: scale.pitch,
    top: scale.pitch,
    right: board.right * scale.pitch,
    bottom: board.bottom * scale.pitch,
  }

  var bodies = List<Outline>()
  for part, pose in checked.layout.poses {
    body = checked.body_of(part) else continue
    centers = between(scale.center(body.top_left()), scale.center(body.bottom_right()))
    bodies.push(Outline { patch: centers.grown(scale.body_rim() + 1), owner: pose.at })
  }

  legs = checked.layout.routes.flat_map(route => route.legs)
  Sheet {
    scale,
    limits: holes.grown(scale.rim()),
    mounts: checked.layout.mounts().map(hole => dot_at(scale.center(hole))),
    legs: legs.map(leg => line_of(leg, scale)),
    taken: legs.filter_map(leg => scale.arrow_point(leg)).map(at => dot_at(at).grown(arrow_reach)),
    bodies,
  }
}

// Each leg shows its own steps. The longest leg of a folded beam shows the beam's total too.
// Returns false if there's no room, and so does `add_name`.
fn Sheet.add_lengths(edit self, beam: Int, route: Route) -> Bool {
  longest = route.legs.find_max_by(leg => leg.steps)
  for index, leg in route.legs {
    has_total = route.legs.size > 1 and index == longest
    text: Text = if has_total { "{leg.steps} of {route.steps()}" } else { "{leg.steps}" }
    width = max(text_width(text, font_size) + 6, label_height)
    own = line_of(leg, @scale)
    spots = @off_bodies(spots_along(leg, width, @scale), width, [leg.start, leg.end()])
    at = @first_spot(spots, width, own, @legs) else return false
    @add(Label { text, at, width, beam })
  }

  true
}

fn Sheet.add_name(edit self, name: Str, hole: Hole) -> Bool {
  mount = @scale.center(hole)
  width = text_width(name, font_size) + 2 * gap
  spots = @off_bodies(spots_around(mount, width), width, [hole])
  at = @first_spot(spots, width, dot_at(mount), @mounts) else return false
  is_on_body = @bodies.any(body => body.patch.holds(dot_at(at)))
  @add(Label { text: name, at, width, beam: none, is_on_body })
  true
}

fn Sheet.add(edit self, take label: Label) {
  @taken.push(patch_at(label.at, label.width).grown(gap))
  @labels.push(label)
}

// Returns the spots where a label lies on no body, except those of the parts at the `owners`.
fn Sheet.off_bodies(self, spots: [Point], width: Int, owners: [Hole]) -> List<Point> {
  spots.filter(
    spot => @bodies.all(
      body => owners.has(body.owner) or not body.patch.overlaps(patch_at(spot, width))
    )
  )
}

// `own` is the one of the `places` that the label is about.
fn Sheet.first_spot(self, spots: [Point], width: Int, own: Patch, places: [Patch]) -> Point? {
  try spots.first_where(
    spot => @is_clear(patch_at(spot, width), own) and @is_plainly_nearest(spot, own, places)
  )
}

// A length may sit on its own leg.
fn Sheet.is_clear(self, patch: Patch, own: Patch) -> Bool {
  @limits.holds(patch)
    and not @mounts.any(mount => patch.overlaps(mount.grown(mount_reach)))
    and not @legs.any(leg => patch.overlaps(leg.grown(leg_margin)) and leg != own)
    and not @taken.any(other => patch.overlaps(other))
}

// Returns true if the spot is within a step of its own place, and over a fifth further from the
// rest. Far places are left out, since at a huge pitch their distances are too large to square.
fn Sheet.is_plainly_nearest(self, spot: Point, own: Patch, places: [Patch]) -> Bool {
  squared = own.squared_distance(spot)
  nearby = dot_at(spot).grown(2 * @scale.pitch)
  rivals = places.filter(place => nearby.overlaps(place) and place != own)
  squared <= @scale.pitch * @scale.pitch
    and rivals.all(rival => 2 * rival.squared_distance(spot) > 3 * squared)
}

// Returns spots on the leg near its middle, and then spots beside it.
fn spots_along(leg: Leg, width: Int, scale: Scale) -> List<Point> {
  middle = scale.center(leg.start).moved(leg.heading, leg.steps * scale.pitch / 2)
  var spots: List<Point> = [middle]
  if leg.steps > 1 {
    for back in [arrow_reach, scale.pitch / 2] { spots.push(middle.moved(leg.heading, -back)) }
  }

  if leg.steps > 2 { spots.push(middle.moved(leg.heading, scale.pitch / 2)) }
  half = if leg.heading.down == 0 { label_height / 2 } else { width.ceil_div(2) }
  for distance in [half + leg_margin, half + mount_reach] {
    for side in [1, -1] {
      spots.push(middle.moved(leg.heading.turned(:left), side * distance))
    }
  }

  spots
}

// Returns spots below, above and beside the mount, and then at its corners.
fn spots_around(mount: Point, width: Int) -> List<Point> {
  across = mount_reach + gap + width / 2
  down = mount_reach + gap + label_height / 2
  corner = label_height / 2 + gap + width.ceil_div(2)
  offsets = [
    (0, down),
    (0, -down),
    (across, 0),
    (-across, 0),
    (corner, down),
    (-corner, down),
    (corner, -down),
    (-corner, -down),
  ]
  offsets.map(((x, y)) => Point { x: mount.x + x, y: mount.y + y })
}

fn dot_at(point: Point) -> Patch { between(point, point) }

fn line_of(leg: Leg, scale: Scale) -> Patch {
  between(scale.center(leg.start), scale.center(leg.end()))
}

fn between(a: Point, b: Point) -> Patch {
  Patch { left: min(a.x, b.x), top: min(a.y, b.y), right: max(a.x, b.x), bottom: max(a.y, b.y) }
}

fn patch_at(at: Point, width: Int) -> Patch {
  Patch {
    left: at.x - width / 2,
    top: at.y - label_height / 2,
    right: at.x + width.ceil_div(2),
    bottom: at.y + label_height / 2,
  }
}

fn Patch.grown(self, pixels: Int) -> Patch {
  Patch {
    left: @left - pixels,
    top: @top - pixels,
    right: @right + pixels,
    bottom: @bottom + pixels,
  }
}

fn Patch.squared_distance(self, point: Point) -> Int {
  across = point.x - point.x.clamp(@left, @right)
  down = point.y - point.y.clamp(@top, @bottom)
  across * across + down * down
}

// Patches that only touch don't overlap.
fn Patch.overlaps(self, other: Patch) -> Bool {
  @left < other.right and other.left < @right and @top < other.bottom and other.top < @bottom
}

fn Patch.holds(self, other: Patch) -> Bool {
  @left <= other.left and other.right <= @right and @top <= other.top and other.bottom <= @bottom
}
