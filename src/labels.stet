// Chooses where each part's name and each leg's length are written, so that they cover as little as
// they can.
import unicode
import ./grid { Leg }
import ./layout { Route }
import ./outward { outward }
import ./rules { Checked }
import ./symbols { Point, center, mount_radius, pitch }

// All of these are in pixels.
pub const font_size = 12
pub const label_height = 16
const gap = 3
const leg_margin = 2 * gap

// A crowded label may move up or down by this many times its height.
const max_shift = 8

// `beam` is none for a part's name. If a label could be taken for a neighbor's, a line joins it to
// `pointer`, which is on its own mount or leg.
pub data Label { text: Text, at: Point, width: Int, beam: Int?, pointer: Point? }

type Patch { left: Int, top: Int, right: Int, bottom: Int }

// A label shouldn't cover what's `taken` or the other labels, or leave the `limits`.
type Sheet { limits: Patch, taken: List<Patch> = [], labels: List<Label> = [] }

// SVG can't say how wide text will be, so this errs on the wide side of an average letter.
pub fn text_width(text: Str, size: Int) -> Int {
  (unicode.display_width(text) * size * 6).ceil_div(10)
}

// `border` is how far the labels may go beyond the board's outer holes.
pub fn place_labels(checked: Checked, border: Int) -> List<Label> {
  board = checked.bench.board
  limits = Patch {
    left: pitch,
    top: pitch,
    right: board.right * pitch,
    bottom: board.bottom * pitch,
  }

  var sheet = Sheet { limits: limits.grown(border) }
  mounts = checked.layout.mounts().map(hole => between(center(hole), center(hole)))
  for mount in mounts { sheet.taken.push(mount.grown(mount_radius)) }

  // A length sits on its own beam, so the beams are only in the way of the names.
  for beam, route in checked.layout.routes { sheet.add_lengths(beam, route, checked.layout.routes) }
  for route in checked.layout.routes {
    for leg in route.legs { sheet.taken.push(line_of(leg).grown(leg_margin)) }
  }

  for index, part in checked.bench.parts {
    sheet.add_name(part.name, center(checked.layout.poses[index].at), mounts)
  }

  sheet.labels
}

// Each leg shows its own steps. The longest leg of a folded beam shows the beam's total too.
fn Sheet.add_lengths(edit self, beam: Int, route: Route, routes: [Route]) {
  longest = route.legs.find_max_by(leg => leg.steps)
  legs = routes.flat_map(other => other.legs)
  for index, leg in route.legs {
    has_total = route.legs.size > 1 and index == longest
    text: Text = if has_total { "{leg.steps} of {route.steps()}" } else { "{leg.steps}" }
    width = max(text_width(text, font_size) + 6, label_height)
    lines = legs.filter(other => other != leg).map(other => line_of(other))
    at = @best_spot(spots_along(leg, width), width, lines)
    pointer = if is_plainly_nearest(at, line_of(leg), lines) { none } else { between_holes(leg) }
    @labels.push(Label { text, at, width, beam, pointer })
  }
}

fn Sheet.add_name(edit self, name: Str, mount: Point, mounts: [Patch]) {
  width = text_width(name, font_size)
  at = @best_spot(spots_around(mount, width), width, [])
  own = between(mount, mount)
  is_plain = is_plainly_nearest(at, own, mounts.filter(other => other != own))
  pointer = if is_plain { none } else { inside_rim(mount, at) }
  @labels.push(Label { text: name, at, width, beam: none, pointer })
}

// Returns true if the spot is within a step of its own place, and over a fifth further from the
// rest.
fn is_plainly_nearest(spot: Point, own: Patch, others: [Patch]) -> Bool {
  squared = own.squared_distance(spot)
  squared <= pitch * pitch and others.all(other => 2 * other.squared_distance(spot) > 3 * squared)
}

// Returns a point on the mount's base, on the side that faces the label.
fn inside_rim(mount: Point, label: Point) -> Point {
  distance = between(mount, mount).squared_distance(label).isqrt()
  reach = mount_radius - gap
  Point {
    x: mount.x + (label.x - mount.x) * reach / distance,
    y: mount.y + (label.y - mount.y) * reach / distance,
  }
}

// Returns a point near the leg's middle. Beams only cross at holes, so it's on no other leg.
fn between_holes(leg: Leg) -> Point {
  center(leg.start).moved(leg.heading, (leg.steps - 1) / 2 * pitch + pitch / 2)
}

// `lines` are the legs that the label would be taken to measure, if it were centered on one. Of
// equally good spots, this returns the first.
fn Sheet.best_spot(self, spots: [Point], width: Int, lines: [Patch]) -> Point {
  @legible_spots(spots, width, lines).min_by(spot => {
    patch = patch_at(spot, width)
    outside = patch.overlap(patch) - patch.overlap(@limits)
    outside
      + @taken.sum(other => patch.overlap(other))
      + lines.sum(line => patch.overlap(line.grown(leg_margin)))
  }) else panic("a label has some spots to choose from")
}

// If none of the spots is legible, this looks a little above and below them before it gives up.
fn Sheet.legible_spots(self, spots: [Point], width: Int, lines: [Patch]) -> List<Point> {
  for rows in outward(0, -max_shift, max_shift) {
    shifted = off_lines(spots.map(spot => spot.moved(:south, rows * label_height)), lines)
    legible = shifted.filter(spot => @is_legible(patch_at(spot, width)))
    if not legible.is_empty() { return legible }
  }

  off_lines(spots, lines)
}

// A label mustn't cover another, since what's left of a number is another number. It may overhang
// the board a little, but not as far as the numbers of the rows and columns.
fn Sheet.is_legible(self, patch: Patch) -> Bool {
  patch.overlap(@limits.grown(label_height / 2)) == patch.overlap(patch)
    and @labels.all(label => patch.overlap(patch_at(label.at, label.width)) == 0)
}

fn off_lines(spots: [Point], lines: [Patch]) -> List<Point> {
  spots.filter(spot => lines.all(line => line.squared_distance(spot) > 0))
}

// Returns spots on the leg near its middle, and then spots beside it.
fn spots_along(leg: Leg, width: Int) -> List<Point> {
  middle = center(leg.start).moved(leg.heading, leg.steps * pitch / 2)
  var spots: List<Point> = [middle]
  if leg.steps > 1 { spots.push(middle.moved(leg.heading, -pitch / 2)) }
  if leg.steps > 2 { spots.push(middle.moved(leg.heading, pitch / 2)) }
  half = if leg.heading.down == 0 { label_height / 2 } else { width / 2 }
  for distance in [half + 2 * gap, half + mount_radius] {
    for side in [1, -1] {
      spots.push(middle.moved(leg.heading.turned(:left), side * distance))
    }
  }

  spots
}

// Returns spots below, above and beside the mount, and then at its corners.
fn spots_around(mount: Point, width: Int) -> List<Point> {
  across = mount_radius + gap + width / 2
  down = mount_radius + gap + label_height / 2
  corner = 3 * gap + width / 2
  offsets = [
    (0, down),
    (0, -down),
    (across, 0),
    (-across, 0),
    (corner, down),
    (-corner, down),
    (corner, -down),
    (-corner, -down),
    (0, down + label_height),
    (0, -down - label_height),
  ]
  offsets.map(((x, y)) => Point { x: mount.x + x, y: mount.y + y })
}

fn line_of(leg: Leg) -> Patch { between(center(leg.start), center(leg.end())) }

fn between(a: Point, b: Point) -> Patch {
  Patch { left: min(a.x, b.x), top: min(a.y, b.y), right: max(a.x, b.x), bottom: max(a.y, b.y) }
}

fn patch_at(at: Point, width: Int) -> Patch {
  Patch {
    left: at.x - width / 2,
    top: at.y - label_height / 2,
    right: at.x + width.ceil_div(2),
    bottom: at.y + label_height / 2,
  }
}

fn Patch.grown(self, pixels: Int) -> Patch {
  Patch {
    left: @left - pixels,
    top: @top - pixels,
    right: @right + pixels,
    bottom: @bottom + pixels,
  }
}

fn Patch.squared_distance(self, point: Point) -> Int {
  across = point.x - point.x.clamp(@left, @right)
  down = point.y - point.y.clamp(@top, @bottom)
  across * across + down * down
}

// Returns the area that the two have in common.
fn Patch.overlap(self, other: Patch) -> Int {
  max(min(@right, other.right) - max(@left, other.left), 0)
    * max(min(@bottom, other.bottom) - max(@top, other.top), 0)
}
