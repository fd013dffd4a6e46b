// Writes a bench as a plan, by README.md's description of the format. Wherever there's more than
// one way to say something, it picks one at random. It shares no word or table with the reader.
import random
import ../bench { Beam, BeamPath, Bench, End, Face, Kind, Part, Spacing }
import ../grid { Area, Heading }

// `bench` is what the text means. It has the title, the beams' lines and the paths' words.
pub data Spelled { text: Text, bench: Bench }

// `beams` are the ones that the line lists.
type Line { text: Text, beams: List<Int> = [] }

type Writer { rng: random.Rng, bench: Bench }

pub table face_word(face: Face) -> Str {
  :entry   => "in"
  :through => "through"
  :reflect => "reflect"
  :side    => "side"
}

pub table kind_word(kind: Kind) -> Str {
  :source    => "source"
  :lens      => "lens"
  :filter    => "filter"
  :splitter  => "splitter"
  :reflector => "reflector"
  :screen    => "screen"
}

table heading_word(heading: Heading) -> Str {
  :east  => "east"
  :south => "south"
  :west  => "west"
  :north => "north"
}

pub fn spell(bench: Bench, seed: u64) -> Spelled {
  var writer = Writer { rng: random.new(seed), bench }
  var groups = [
    writer.title_lines(),
    [Line { text: "board {bench.board.right} x {bench.board.bottom}" }],
    [Line { text: "mirrors {bench.mirrors_owned}" }],
    writer.clearance_lines(),
    bench.blocked.map(area => writer.blocked_line(area)),
    bench.parts.map(part => writer.part_line(part)),
    writer.beam_lines(),
    writer.spacing_lines(),
    writer.match_lines(),
  ]

  // The groups are mixed together, and each keeps its own order.
  var turns = List<Int>()
  for index, group in groups { turns += List.filled(group.size, index) }
  writer.rng.shuffle(edit turns)
  var lines = List<Text>()
  for index in turns {
    line = groups[index].remove(0)
    if writer.rng.chance(0.1) { lines.push(writer.one_of(["", "  ", "# beam a -> laser"])) }
    lines.push(writer.decorated(line.text))
    for beam in line.beams { writer.bench.beams[beam].line = lines.size }
  }

  mark = writer.one_of(["", "", "\u{feff}"])
  line_end = writer.one_of(["\n", "\r\n"])
  Spelled { text: mark + lines.join(line_end) + writer.one_of(["", line_end]), bench: writer.bench }
}

pub const line_breaks: List<Text> = [
  "\n",
  "\r\n",
  "\r",
  "\u{b}",
  "\u{c}",
  "\u{85}",
  "\u{2028}",
  "\u{2029}",
]

// Returns the same lines, each with a line break that's picked at random.
pub fn with_mixed_breaks(text: Str, seed: u64) -> Text {
  var rng = random.stream(seed, 7), mixed = ""
  for line in text.lines() {
    mixed += line

    // A line feed straight after a carriage return would be part of the same break.
    choices = line_breaks.filter(choice => choice != "\n" or not mixed.ends_with("\r"))
    mixed += choices[rng.below(choices.size)]
  }

  mixed
}

fn Writer.one_of(edit self, choices: [Str]) -> Text { choices[@rng.below(choices.size)] }

fn Writer.decorated(edit self, line: Str) -> Text {
  var text: Text = line
  if not line.starts_with("title") {
    text =
      text.replace(" -> ", @one_of([" -> ", "->", " ->"])).replace(" = ", @one_of([" = ", "="]))
  }

  @one_of(["", "", "  ", "\t"])
    + text.replace(" ", @one_of([" ", " ", "  ", "\t"]))
    + @one_of(["", "", " ", "#", " # heading west 3..4"])
}

fn Writer.title_lines(edit self) -> List<Line> {
  @bench.title = @one_of(["", "Schlieren bench", "a->b=<c> & d"])
  if @bench.title.is_empty() { [] } else { [Line { text: "title {@bench.title}" }] }
}

fn Writer.clearance_lines(self) -> List<Line> {
  if @bench.clearance == 0 { [] } else { [Line { text: "clearance {@bench.clearance}" }] }
}

// Any two opposite corners will do.
fn Writer.blocked_line(edit self, area: Area) -> Line {
  var columns = [area.left, area.right], rows = [area.top, area.bottom]
  @rng.shuffle(edit columns)
  @rng.shuffle(edit rows)
  is_short = area.left == area.right and area.top == area.bottom and @rng.chance(0.8)
  rest: Text = if is_short { "" } else { " to {columns[1]},{rows[1]}" }
  Line { text: "blocked {columns[0]},{rows[0]}{rest}" }
}

fn Writer.part_line(edit self, part: Part) -> Line {
  var options = List<Text>()
  if part.at is some(at) { options.push(" at {at.column},{at.row}") }
  if part.heading is some(heading) { options.push(" heading {heading_word(heading)}") }
  if part.clear is some(clear) { options.push(" clear {clear}") }
  sizes = [("before", part.body.before), ("after", part.body.after), ("beside", part.body.beside)]
  if sizes.any(((_, holes)) => holes > 0) {
    for (word, holes) in sizes {
      if holes > 0 or @rng.chance(0.3) { options.push(" {word} {holes}") }
    }
  }

  @rng.shuffle(edit options)
  Line { text: "{kind_word(part.kind)} {part.name}{options.join("")}" }
}

// Only a splitter's faces are ever named.
fn Writer.stop(edit self, end: End, may_omit_face: Bool) -> Text {
  part = @bench.parts[end.part]
  if part.kind is not :splitter or (may_omit_face and @rng.chance(0.6)) { return part.name }
  "{part.name}.{face_word(end.face)}"
}

// A chain can only go on from a beam that arrives at `.in`, since it has no way to name another.
fn Writer.beam_lines(edit self) -> List<Line> {
  beams = copy @bench.beams
  var lines = List<Line>(), line = Line { text: "beam" }
  for index, beam in beams {
    line.text += " {@stop(beam.from, false)} ->"
    line.beams.push(index)
    is_entry = beam.to.face is :entry
    if is_entry and beams.get(index + 1)?.from.part == beam.to.part and @rng.chance(0.7) {
      continue
    }

    line.text += " {@stop(beam.to, is_entry)}"
    lines.push(replace(edit line, Line { text: "beam" }))
  }

  lines
}

// A path has to name a face only where several beams join the same two parts.
fn Writer.with_words(edit self, path: BeamPath) -> BeamPath {
  beams = path.beams.map(index => @bench.beams[index])
  last = beams[beams.size - 1]
  var stops = List<Text>()
  for beam in beams[..beams.size - 1] { stops.push(@stop(beam.from, @is_alone(beam))) }

  // Either of the last beam's faces tells it from the others, if that part is a splitter.
  by_arrival = @bench.parts[last.to.part].kind is :splitter and @rng.chance(0.5)
  stops.push(@stop(last.from, by_arrival or @is_alone(last)))
  stops.push(@stop(last.to, not by_arrival or @is_alone(last)))
  BeamPath { ..path, text: stops.join(" -> ") }
}

fn Writer.is_alone(self, beam: Beam) -> Bool {
  @bench.beams.count(other => (other.from.part, other.to.part) == (beam.from.part, beam.to.part))
    == 1
}

fn Writer.spacing_lines(edit self) -> List<Line> {
  var lines = List<Line>()
  for index, spacing in copy @bench.spacings {
    path = @with_words(spacing.path)
    @bench.spacings[index].path = path
    lines.push(Line { text: "spacing {path.text} {@range(spacing)}" })
  }

  lines
}

fn Writer.range(edit self, spacing: Spacing) -> Text {
  most = spacing.most else return "{spacing.least}.."
  if most == spacing.least and @rng.chance(0.8) { "{most}" } else { "{spacing.least}..{most}" }
}

// Matches that have the same first path can share a line.
fn Writer.match_lines(edit self) -> List<Line> {
  var lines = List<Line>()
  for index, pair in copy @bench.matches {
    if index > 0
        and @bench.matches[index - 1].first.beams == pair.first.beams
        and @rng.chance(0.7) {
      @bench.matches[index].first = @bench.matches[index - 1].first
    } else {
      @bench.matches[index].first = @with_words(pair.first)
      lines.push(Line { text: "match {@bench.matches[index].first.text}" })
    }

    @bench.matches[index].second = @with_words(pair.second)
    lines[lines.size - 1].text += " = {@bench.matches[index].second.text}"
  }

  lines
}
