// Compares a picture with the plan that it was drawn for. It never sees the program's layout: it
// finds each part from the picture's list of mounts, and follows each beam through the drawn
// mirrors.
import ../bench { BeamPath, Bench, End, Face, Kind }
import ./optics { Look, Pair, back }
import ./picture { Picture, Ray, Stretch, read_picture }
import ./spelling { face_word, kind_word }

// One stretch of a beam, and the way that the light runs along it.
type Hop { stretch: Stretch, way: Pair }

type Audit {
  bench: Bench,
  shown: Picture,
  holes: List<Pair> = [],             // There's one for each part.
  faces: Map<End, Pair> = Map(),      // This is the way that each face looks.
  hops: Map<Int, List<Hop>> = Map(),  // These are for each beam.
}

pub fn expect_shows(svg: Str, bench: Bench) {
  var audit = Audit { bench, shown: read_picture(svg) }
  audit.expect_board()
  audit.expect_lit_as_drawn()
  audit.find_parts()
  audit.follow_beams()
  audit.expect_limits_kept()
  audit.expect_bodies()
  audit.expect_clear_room()
  audit.expect_names()
  audit.expect_length_tags()
  audit.expect_colors()
  audit.expect_lists()
}

fn Audit.expect_board(self) {
  expect (@shown.board.columns, @shown.board.rows) == (@bench.board.right, @bench.board.bottom)
  var blocked = Set<Pair>()
  for area in @bench.blocked {
    for column in area.left..=area.right {
      for row in area.top..=area.bottom { blocked.add((column, row)) }
    }
  }

  expect @shown.blocked == blocked
}

// The light runs along just the drawn stretches, and reaches every stop.
fn Audit.expect_lit_as_drawn(self) {
  rays = @shown.shine()
  expect rays.has_all(@shown.stops)
  lit = rays.difference(@shown.stops).map(ray => Stretch.between(ray.from, @shown.hit_by(ray)))
  expect Set.of(lit) == Set.of(@shown.colors.keys())
}

table look_of(kind: Kind) -> Look {
  :source    => :source
  :lens      => :lens
  :filter    => :filter
  :splitter  => :splitter
  :reflector => :mirror
  :screen    => :screen
}

// The list has every mount once: first the plan's parts, and then the mirrors that were added.
fn Audit.find_parts(edit self) {
  var listed = List<Pair>()
  for index, (whole, _) in @shown.list("Mounts (column,row)") {
    (row, corners) = whole.cut_text(", covers ")
    [column, line] = (row.words().last() else "").split(',').filter_map(word => word.to_int())
      else panic("{row} has no hole")
    optic = @shown.optic_at((column, line))
    if @bench.parts.get(index) is some(part) {
      expect row == "{part.name} ({kind_word(part.kind)}) at {column},{line}"
      expect optic.look == look_of(part.kind)
    } else {
      expect row == "mirror at {column},{line}" and optic.look is :mirror and optic.is_slanted()
    }

    expect corners.map(words => "{words}") == @drawn_corners((column, line))
    listed.push((column, line))
  }

  expect listed.sorted() == @shown.mounts.keys().sorted()
  @holes = listed[..@bench.parts.size]
}

fn Audit.drawn_corners(self, mount: Pair) -> Text? {
  holes = (try @shown.bodies.get(mount)).holes.keys()
  (first, last) = (try holes.min(), try holes.max())
  "{first.0},{first.1} to {last.0},{last.1}"
}

// A splitter's faces aren't marked, so they're told from the first beam that reaches it.
fn Audit.follow_beams(edit self) {
  for part, hole in @holes {
    optic = @shown.optic_at(hole)
    if optic.look is :source { @faces[End { part, face: :through }] = optic.axis }
  }

  while @hops.size < @bench.beams.size {
    beam = List
        .filled_by(@bench.beams.size, beam => beam)
        .find_where(beam => not @hops.has(beam) and @faces.has(@bench.beams[beam].from))
      else panic("a beam gets no light")
    @follow_beam(beam)
  }

  hops = @hops.values().flat_map(hops => hops)
  expect hops.size == @shown.colors.size
  for hop in hops {
    expect @shown.arrows.get(hop.stretch) == if hop.stretch.steps() > 1 { hop.way } else { none }
  }
}

fn Audit.follow_beam(edit self, beam: Int) {
  from = @bench.beams[beam].from
  to = @bench.beams[beam].to
  var hops = List<Hop>(), at = @holes[from.part]
  var way = @faces.get(from) else panic("the beam's first face is known")
  loop {
    next = @shown.hit_by(Ray { from: at, way })
    hops.push(Hop { stretch: Stretch.between(at, next), way })
    at = next
    if @holes.has(at) { break }
    way = @shown.optic_at(at).bounce(way)
  }

  expect at == @holes[to.part]
  @hops[beam] = hops

  (ahead, aside, behind) = other_faces(to.face)
  turned = @shown.optic_at(at).bounce(way)
  for (face, looks) in [
    (to.face, back(way)),
    (ahead, way),
    (aside, turned),
    (behind, back(turned)),
  ] {
    if @bench.parts[to.part].kind is :splitter or face is :entry | :through {
      expect @faces.get_or_insert(End { ..to, face }, looks) == looks
    }
  }
}

// For light that enters by a face, these are the one ahead, the one that it's reflected out of, and
// the one that it misses.
table other_faces(enters: Face) -> (Face, Face, Face) {
  :entry   => (:through, :reflect, :side)
  :side    => (:reflect, :through, :entry)
  :through => (:entry, :side, :reflect)
  :reflect => (:side, :entry, :through)
}

fn Audit.stretches(self, beam: Int) -> List<Stretch> {
  (@hops.get(beam) else panic("every beam was followed")).map(hop => hop.stretch)
}

fn Audit.beam_steps(self, beam: Int) -> Int { @stretches(beam).sum(stretch => stretch.steps()) }

fn Audit.path_steps(self, path: BeamPath) -> Int { path.beams.sum(beam => @beam_steps(beam)) }

fn Audit.mirror_count(self) -> Int { @shown.mounts.count((_, optic) => optic.look is :mirror) }

fn Audit.expect_limits_kept(self) {
  expect @mirror_count() <= @bench.mirrors_owned
  for index, part in @bench.parts {
    if part.at is some(at) { expect @holes[index] == (at.column, at.row) }
    if part.heading is some(heading) {
      expect @faces.get(End { part: index, face: :through }) == (heading.across, heading.down)
    }
  }

  for spacing in @bench.spacings {
    steps = @path_steps(spacing.path)
    expect spacing.least <= steps <= (spacing.most else steps)
  }

  for pair in @bench.matches { expect @path_steps(pair.first) == @path_steps(pair.second) }
}

// Each body has the size that was asked for, and is turned the way that the light goes there.
fn Audit.expect_bodies(self) {
  var asked = Map<Pair, Set<Pair>>()
  for index, part in @bench.parts {
    at = @holes[index]
    way = @faces.get(End { part: index, face: :through }) else panic("every part is lit")
    var holes = Set<Pair>()
    for ahead in -part.body.before..=part.body.after {
      for aside in -part.body.beside..=part.body.beside {
        holes.add((at.0 + ahead * way.0 + aside * way.1, at.1 + ahead * way.1 + aside * way.0))
      }
    }

    if holes.size > 1 { asked[at] = holes }
  }

  expect Map.of_pairs(@shown.bodies.map((at, body) => (at, body.holes))) == asked
}

fn Audit.expect_clear_room(self) {
  var taken = List<(Pair, Pair)>()  // Each is a mount's hole, and a hole that the mount covers.
  for mount, _ in @shown.mounts {
    holes: List<Pair> = if @shown.bodies.get(mount) is some(body) {
      body.holes.keys()
    } else {
      [mount]
    }

    for hole in holes { taken.push((mount, hole)) }
  }

  for (mount, hole) in taken {
    own = if @holes.find(mount) is some(part) { @bench.parts[part].clear } else { none }
    clear = own else @bench.clearance
    for (other, near) in taken {
      expect other == mount or max((hole.0 - near.0).abs(), (hole.1 - near.1).abs()) > clear
    }
  }
}

fn Audit.expect_names(self) {
  expect @shown.names()
    == Map.of_pairs(List.filled_by(@holes.size, part => (@holes[part], @bench.parts[part].name)))
}

// Each stretch has a tag, and one of a folded beam's longest gives the beam's total too.
fn Audit.expect_length_tags(self) {
  tags = @shown.length_tags()
  for beam in 0..@bench.beams.size {
    stretches = @stretches(beam)
    with_total = stretches.filter(stretch => tags.get(stretch) != "{stretch.steps()}")
    expect with_total.size == min(stretches.size - 1, 1)
    for stretch in with_total {
      expect tags.get(stretch) == "{stretch.steps()} of {@beam_steps(beam)}"
      expect stretches.all(other => other.steps() <= stretch.steps())
    }
  }
}

// A beam stands out from the plain ones if it's on just one side of a match.
fn Audit.expect_colors(self) {
  var plain = Set<Text>(), matched = Set<Text>()
  for beam in 0..@bench.beams.size {
    is_matched =
      @bench.matches.any(pair => pair.first.beams.has(beam) != pair.second.beams.has(beam))
    colors = @stretches(beam).filter_map(stretch => @shown.colors.get(stretch))
    if is_matched { matched.extend(colors) } else { plain.extend(colors) }
  }

  expect plain.size <= 1 and not plain.has_any(matched)
}

fn Audit.end_words(self, end: End) -> Text {
  part = @bench.parts[end.part]
  if part.kind is :splitter { "{part.name}.{face_word(end.face)}" } else { part.name }
}

fn Audit.beam_row(self, index: Int) -> (Text, Text?) {
  beam = @bench.beams[index]
  stretches = @stretches(index)
  color = @shown.colors.get(stretches[0])
  expect stretches.all(stretch => @shown.colors.get(stretch) == color)
  var row = "{@end_words(beam.from)} → {@end_words(beam.to)}: {@beam_steps(index)}"
  if stretches.size > 1 {
    row += " = " + stretches.map(stretch => "{stretch.steps()}").join(" + ")
  }

  (row, color)
}

fn Audit.path_row(self, prefix: Str, path: BeamPath) -> (Text, Text?) {
  ("{prefix}{path.text.replace(" -> ", " → ")}: {@path_steps(path)}", none)
}

fn Audit.expect_lists(self) {
  expect @shown.list("Beams") == List.filled_by(@bench.beams.size, beam => @beam_row(beam))
  expect @shown.list("Spacings") == @bench.spacings.map(spacing => @path_row("", spacing.path))
  expect @shown.list("Matched paths")
    == @bench.matches.flat_map(pair => [@path_row("", pair.first), @path_row("= ", pair.second)])

  [title, summary, ..] =
    @shown.marks.filter(mark => mark.tag == "text") else panic("it has a title")
  expect title.text == if @bench.title.is_empty() { "Light beam bench" } else { @bench.title[..] }
  size = "{@bench.board.right} × {@bench.board.bottom} holes"
  expect summary.text.starts_with(
    "{size} · uses {@mirror_count()} of {@bench.mirrors_owned} mirror"
  )
}
