// Draws a checked layout as an SVG picture.
import markup
import ./bench { Bench }
import ./grid { Area, Leg }
import ./labels { Label }
import ./legend
import ./light
import ./rules { Checked }
import ./symbols { Scale }

// These are in pixels.
const margin = 40
const least_width = 480
const title_height = 88
const title_size = 22

const board_color = "#f1e6cf"
const body_color = "#cfdae8"
const plain_color = "#d92d20"
const match_colors: List<Text> = ["#1467d2", "#0c8a4b", "#8a3ccf", "#c2570c", "#087f8c", "#c01d84"]

// The board is drawn where its holes put it, and the title goes above the origin.
pub fn svg(checked: Checked) -> Text {
  bench = checked.bench
  colors = beam_colors(bench)
  (scale, placed) = labels.place_labels(checked)
  board_left = scale.pitch - scale.rim()
  board_width = (bench.board.columns() - 1) * scale.pitch + 2 * scale.rim()
  legend_top = bench.board.bottom * scale.pitch + scale.rim() + margin / 2
  lists = legend.draw(checked, colors, max(board_width, least_width))
  title: Text = if bench.title.is_empty() { "Light beam bench" } else { bench.title }
  left = board_left - margin
  top = -title_height
  width = max(max(board_width, least_width), max(lists.width, labels.text_width(title, title_size)))
    + 2 * margin
  height = legend_top + lists.height + margin / 2 - top
  picture: Html = """
    <svg xmlns='http://www.w3.org/2000/svg' width='{width}' height='{height}' viewBox='{left} {top} {width} {height}' font-family='Helvetica, Arial, sans-serif'>
    <title>{title}</title>
    <rect x='{left}' y='{top}' width='{width}' height='{height}' fill='#fff'/>
    <text x='{board_left}' y='{top + 40}' font-size='{title_size}' font-weight='bold' fill='#2b303b'>{title}</text>
    <text x='{board_left}' y='{top + 62}' font-size='13' fill='#6b7280'>{summary(checked)}</text>
    {pegboard(checked, scale)}
    {rulers(bench.board, scale)}
    {beams(checked, colors, scale)}
    {mounts(checked, scale)}
    {captions(placed, colors)}
    <g transform='translate({board_left} {legend_top})'>{lists.picture}</g>
    </svg>

    """
  picture.xml()
}

fn summary(checked: Checked) -> Text {
  bench = checked.bench
  size = "{bench.board.columns()} × {bench.board.rows()} holes"
  owned = bench.mirrors_owned.with_noun("mirror", "mirrors")
  "{size} · uses {rules.mirrors_used(bench, checked.layout)} of {owned} · lengths are in grid steps"
}

// Each path in a match gets its own color, apart from any beams that it shares with the other.
fn beam_colors(bench: Bench) -> List<Text> {
  var colors = List.filled(bench.beams.size, Text(plain_color)), used = 0
  for pair in bench.matches {
    for (path, other) in [(pair.first, pair.second), (pair.second, pair.first)] {
      own = path.beams.filter(beam => colors[beam] == plain_color and not other.beams.has(beam))
      for beam in own { colors[beam] = match_colors[used % match_colors.size] }
      if not own.is_empty() { used += 1 }
    }
  }

  colors
}

// Returns a rectangle that reaches `border` pixels beyond the area's outer holes.
fn area_rect(area: Area, border: Int, fill: Str, pitch: Int) -> Html {
  width = (area.columns() - 1) * pitch + 2 * border
  height = (area.rows() - 1) * pitch + 2 * border
  "<rect x='{area.left * pitch - border}' y='{area.top * pitch - border}' width='{width}' height='{height}' rx='8' fill='{fill}'/>\n"
}

// The dots' id has the pitch in it, so that pictures on one web page don't take each other's dots.
// They're painted over the bodies, so that the builder can count the holes that each one covers.
fn pegboard(checked: Checked, scale: Scale) -> Html {
  bench = checked.bench
  pitch = scale.pitch
  rim = scale.rim()
  half = pitch / 2
  blocked = bench.blocked.map(area => area_rect(area, half - 6, "url(#hatching)", pitch))
  """
    <defs>
    <pattern id='holes{pitch}' x='{half}' y='{half}' width='{pitch}' height='{pitch}' patternUnits='userSpaceOnUse'><circle cx='{half}' cy='{half}' r='3' fill='#a8946f'/></pattern>
    <pattern id='hatching' width='10' height='10' patternUnits='userSpaceOnUse' patternTransform='rotate(45)'><rect width='10' height='10' fill='#cbbb9b'/><rect width='3' height='10' fill='#a8946f'/></pattern>
    </defs>
    {area_rect(bench.board, rim + 2, "#a8946f", pitch)}{area_rect(bench.board, rim, board_color, pitch)}{bodies(checked, scale)}{area_rect(bench.board, half, "url(#holes{pitch})", pitch)}{blocked}
    """
}

fn bodies(checked: Checked, scale: Scale) -> List<Html> {
  var pictures = List<Html>()
  for part in 0..checked.bench.parts.size {
    body = checked.body_of(part) else continue
    rect = area_rect(body, scale.body_rim(), body_color, scale.pitch)
    pictures.push("<g class='body' stroke='#56677f' stroke-width='1.5'>{rect}</g>")
  }

  pictures
}

// Numbers the columns and rows, so that the builder can find each hole.
fn rulers(board: Area, scale: Scale) -> Html {
  pitch = scale.pitch
  edge = pitch - scale.rim() - 14
  var numbers = List<Html>()
  for column in 1..=board.right {
    numbers.push("<text x='{column * pitch}' y='{edge + 4}'>{column}</text>")
  }

  for row in 1..=board.bottom {
    numbers.push("<text x='{edge - 2}' y='{row * pitch + 4}'>{row}</text>")
  }

  "<g font-size='12' fill='#6b7280' text-anchor='middle'>{numbers}</g>"
}

fn beams(checked: Checked, colors: [Text], scale: Scale) -> Html {
  var legs = List<Html>()
  for beam, route in checked.layout.routes {
    for leg in route.legs { legs.push(leg_line(leg, colors[beam], scale)) }
  }

  "<g stroke-linecap='round'>\n{legs}</g>"
}

fn leg_line(leg: Leg, color: Str, scale: Scale) -> Html {
  start = scale.center(leg.start)
  end = scale.center(leg.end())
  arrow: Html = scale.arrow_point(leg).map(at => symbols.arrow(at, leg.heading, color)) else ""
  """
    <path d='M{start.x} {start.y}L{end.x} {end.y}' stroke='{color}' stroke-width='9' opacity='.16'/>
    <path class='leg' d='M{start.x} {start.y}L{end.x} {end.y}' stroke='{color}' stroke-width='2.5'/>
    {arrow}
    """
}

fn mounts(checked: Checked, scale: Scale) -> List<Html> {
  poses = checked.layout.poses
  var pictures = checked.layout.mirrors().map(mirror => symbols.mirror(mirror, scale))
  for index, part in checked.bench.parts {
    pictures.push(symbols.part(part.kind, poses[index], scale))
  }

  for end in light.spilling_faces(checked.bench) {
    pictures.push(symbols.stop(poses[end.part].at, poses[end.part].outward(end.face), scale))
  }

  pictures
}

fn captions(placed: [Label], colors: [Text]) -> Html {
  pictures = placed.map(label => caption(label, colors))
  "<g font-size='{labels.font_size}' font-weight='bold' text-anchor='middle'>\n{pictures}</g>"
}

// A length is on a tag of its beam's color, and a name on one that just hides the holes.
fn caption(label: Label, colors: [Text]) -> Html {
  (class, paper, ink) = if label.beam is some(beam) {
    ("length", colors[beam][..], "#fff")
  } else {
    ("name", if label.is_on_body { body_color } else { board_color }, "#2b303b")
  }

  height = labels.label_height
  """
    <rect x='{label.at.x - label.width / 2}' y='{label.at.y - height / 2}' width='{label.width}' height='{height}' rx='{height / 2}' fill='{paper}'/>
    <text class='{class}' x='{label.at.x}' y='{label.at.y + 4}' fill='{ink}'>{label.text}</text>

    """
}
