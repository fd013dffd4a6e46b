// The lists below the board, which the builder works from as she mounts the parts.
import markup
import ./labels { text_width }
import ./rules { Checked }

// All of these are in pixels.
const font_size = 13
const line_height = 20
const indent = 22
const column_gap = 36

// A row with a color begins with a dash of it.
type Row { text: Text, color: Text? = none }
type Section { heading: Text, rows: List<Row> }

// The picture's top left corner is at 0,0.
pub data Legend { picture: Html, width: Int, height: Int }

// Sets the sections side by side, and starts a new band of them when `room` runs out.
pub fn draw(checked: Checked, colors: [Text], room: Int) -> Legend {
  var pictures = List<Html>(), x = 0, y = 0, width = 0, height = 0
  for section in sections(checked, colors) {
    if section.rows.is_empty() { continue }
    if x > 0 and x + section.width() > room { (x, y) = (0, height + line_height) }
    pictures.push(section.picture(x, y))
    width = max(width, x + section.width())
    height = max(height, y + (section.rows.size + 1) * line_height)
    x += section.width() + column_gap
  }

  Legend { picture: "<g font-size='{font_size}' fill='#2b303b'>\n{pictures}</g>", width, height }
}

fn sections(checked: Checked, colors: [Text]) -> List<Section> {
  bench = checked.bench
  layout = checked.layout
  var mounts = List<Row>(), beams = List<Row>()
  for index, part in bench.parts {
    var text = "{part.name} ({part.kind.name}) at {layout.poses[index].at.text()}"
    if checked.body_of(index) is some(body) {
      text += ", covers {body.top_left().text()} to {body.bottom_right().text()}"
    }

    mounts.push(Row { text })
  }

  for mirror in layout.mirrors() { mounts.push(Row { text: "mirror at {mirror.at.text()}" }) }
  for index, beam in bench.beams {
    route = layout.routes[index]
    legs = route.legs.map(leg => "{leg.steps}").join(" + ")
    sum: Text = if route.legs.size > 1 { " = {legs}" } else { "" }
    beams.push(Row {
      text: "{arrows(bench.beam_text(beam))}: {route.steps()}{sum}",
      color: colors[index],
    })
  }

  matches = bench.matches.flat_map(pair => [
    Row { text: "{arrows(pair.first.text)}: {layout.path_steps(pair.first)}" },
    Row { text: "= {arrows(pair.second.text)}: {layout.path_steps(pair.second)}" },
  ])
  spacings = bench.spacings.map(spacing => Row {
    text: "{arrows(spacing.path.text)}: {layout.path_steps(spacing.path)}",
  })

  [
    Section { heading: "Mounts (column,row)", rows: mounts },
    Section { heading: "Beams", rows: beams },
    Section { heading: "Matched paths", rows: matches },
    Section { heading: "Spacings", rows: spacings },
  ]
}

fn arrows(path: Str) -> Text { path.replace("->", "→") }

// A viewer would draw the arrows and numbers that follow a Hebrew or Arabic name from right to left
// too. An invisible left-to-right mark after each such word stops that.
fn keep_in_order(row: Str) -> Text {
  row.split(' ')
    .map(word => if word.char_list().any(is_right_to_left) { "{word}\u{200e}" } else { "{word}" })
    .join(" ")
}

// These are the ranges that Unicode sets aside for right-to-left scripts, with their digits.
fn is_right_to_left(c: Char) -> Bool {
  match c {
    '\u{590}'..='\u{8ff}' | '\u{fb1d}'..='\u{fdff}' | '\u{fe70}'..='\u{feff}' => true
    '\u{10800}'..='\u{10fff}' | '\u{1e800}'..='\u{1efff}' => true
    else => false
  }
}

fn Row.indent(self) -> Int {
  if @color is none { 0 } else { indent }
}

fn Section.width(self) -> Int {
  var width = text_width(@heading, font_size)
  for row in @rows {
    width = max(width, row.indent() + text_width(row.text, font_size))
  }

  width
}

fn Section.picture(self, x: Int, top: Int) -> Html {
  var y = top + font_size
  var lines: List<Html> = ["<text x='{x}' y='{y}' font-weight='bold'>{@heading}</text>\n"]
  for row in @rows {
    y += line_height
    if row.color is some(color) {
      lines.push("<path d='M{x} {y - 4}h{indent - 7}' stroke='{color}' stroke-width='3'/>")
    }

    lines.push("<text x='{x + row.indent()}' y='{y}'>{keep_in_order(row.text)}</text>\n")
  }

  "{lines}"
}
