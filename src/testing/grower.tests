// Grows an exhibit, for exhibits.tests. It builds the layout first, by letting light wander over a
// board, and then asks for a bench that this layout satisfies. It never calls the program's search
// or its reader of plans.
import random
import ../bench { Beam, BeamPath, Bench, End, Face, Kind, Match, Part, Spacing }
import ../grid { Area, Hand, Heading, Hole, Leg }
import ../layout { Layout, Pose, Route }
import ./exhibits { Exhibit, Leeway }

type Grower {
  rng: random.Rng,
  bench: Bench,
  layout: Layout = Layout { poses: [], routes: [] },
  mounts: Set<Hole> = Set(),
  crossed: Set<Hole> = Set(),
  open: List<End> = [],  // Light comes out of these faces.
}

// Some of these could be mistaken for a keyword, a face, a number or another name.
const names: Str = "a A laser objective in side at x 7 m-1 m_1 Spiegel_groß lens eyepiece wall cube"

// The bench has up to about `most_parts` parts, on a board no larger than `columns` by `rows`.
pub fn grow_exhibit(
  seed: u64,
  leeway: Leeway,
  most_parts: Int,
  columns: Int,
  rows: Int,
) -> Exhibit {
  var rng = random.new(seed)
  loop {
    var grower = Grower { rng: random.new(rng.next()), bench: empty_bench(columns, rows) }
    grower.grow(most_parts)
    if not grower.is_finished() or grower.bench.parts.size < most_parts * 3 / 4 { continue }
    if leeway is not :roomy { grower.crop() }
    grower.start_list_anywhere()
    grower.add_limits(leeway)
    grower.add_lengths(leeway)
    return Exhibit { bench: grower.bench, layout: grower.layout }
  }
}

fn empty_bench(columns: Int, rows: Int) -> Bench {
  Bench {
    title: "",
    board: Area { left: 1, top: 1, right: columns, bottom: rows },
    mirrors_owned: 0,
    blocked: [],
    parts: [],
    beams: [],
    spacings: [],
    matches: [],
  }
}

// Returns the faces by which light leaves a part, if it came in by this one.
pub fn exits(kind: Kind, enters: Face) -> List<Face> {
  match kind {
    :lens | :filter => [:through]
    :splitter => if enters is :entry | :side { [:through, :reflect] } else { [:entry, :side] }
    :source | :reflector | :screen => []
  }
}

fn Grower.grow(edit self, most_parts: Int) {
  while @bench.parts.size < most_parts {
    if @open.is_empty() {
      if @bench.parts.size >= most_parts * 3 / 4 or not @add_source() { break }
    } else if @bench.parts.size > 2 and @rng.chance(0.02) {
      _ = @add_source()
    }

    from = @open.pop() else break
    if not @bench.has_beam_at(from) { @add_beam(from) }
  }

  // A lens or a filter whose light has nowhere to go becomes a screen.
  for part in 0..@bench.parts.size {
    has_exit = @bench.has_beam_at(End { part, face: :through })
    if @bench.parts[part].kind is :lens | :filter and not has_exit {
      @bench.parts[part].kind = :screen
    }
  }
}

fn Grower.is_finished(self) -> Bool {
  for part, listed in @bench.parts {
    if listed.kind is :source and not @bench.has_beam_at(End { part, face: :through }) {
      return false
    }
  }

  not @bench.beams.is_empty()
}

fn Grower.is_empty_at(self, hole: Hole) -> Bool {
  @bench.board.has(hole) and not @mounts.has(hole) and not @crossed.has(hole)
}

fn Grower.any_hole(edit self) -> Hole {
  Hole { column: @rng.between(1, @bench.board.right), row: @rng.between(1, @bench.board.bottom) }
}

fn Grower.add_source(edit self) -> Bool {
  pose = Pose { at: @any_hole(), heading: Heading.all[@rng.below(4)] }
  if not @is_empty_at(pose.at) { return false }
  @open.push(End { part: @add_part(:source, pose), face: :through })
  true
}

fn Grower.add_part(edit self, kind: Kind, pose: Pose) -> Int {
  word = @rng.choice(names.words().list()) else panic("there are names")
  is_taken = @bench.parts.any(part => part.name == word)
  @bench.parts.push(Part { name: if is_taken { "{word}{@bench.parts.size}" } else { word }, kind })
  @layout.poses.push(pose)
  @mounts.add(pose.at)
  @bench.parts.size - 1
}

// Tries random routes. The early ones only count if they close a loop at a splitter.
fn Grower.add_beam(edit self, from: End) {
  loop_tries = if @rng.chance(0.5) { 40 } else { 0 }
  for attempt in 0..loop_tries + 10 {
    legs = @wander(from, is_to_mount: attempt < loop_tries) else continue
    last = legs[legs.size - 1]
    to = (if attempt < loop_tries { @free_splitter_face(last) } else { @end_at_new_part(last) })
      else continue
    for leg in legs {
      @mounts.add(leg.end())
      for step in 1..leg.steps { @crossed.add(leg.start.moved(leg.heading, step)) }
    }

    @bench.beams.push(Beam { from, to, line: 0 })
    @layout.routes.push(Route { legs })

    // A reflector's light goes back into the face that it came from.
    entered = if @bench.parts[to.part].kind is :reflector { from } else { to }
    for face in exits(@bench.parts[entered.part].kind, entered.face) {
      if not @rng.chance(0.1) { @open.push(End { ..entered, face }) }
    }

    return
  }
}

// Returns legs that end at an empty hole, or else at the first mount in the last one's way. Returns
// none if they run into something.
fn Grower.wander(edit self, from: End, is_to_mount: Bool) -> List<Leg>? {
  pose = @layout.poses[from.part]
  turns = if is_to_mount { @rng.between(0, 3) } else { [0, 0, 0, 0, 0, 1, 1, 2, 3][@rng.below(9)] }
  var legs = List<Leg>(), at = pose.at, heading = pose.outward(from.face)
  var corners = List<Hole>(), crossed = List<Hole>()
  for turn in 0..=turns {
    most = [2, 4, 4, 12][@rng.below(4)]
    steps = if is_to_mount and turn == turns { Int.max_value() } else { @rng.between(1, most) }
    for step in 1..=steps {
      hole = at.moved(heading, step)
      if @mounts.has(hole) and is_to_mount and turn == turns {
        return legs + [Leg { start: at, heading, steps: step }]
      }

      if not @bench.board.has(hole) or @mounts.has(hole) or corners.has(hole) { return none }
      if step < steps { crossed.push(hole) }
    }

    legs.push(Leg { start: at, heading, steps })
    at = at.moved(heading, steps)
    if not @is_empty_at(at) or crossed.has(at) { return none }
    corners.push(at)
    heading = heading.turned(Hand.all[@rng.below(2)])
  }

  legs
}

fn Grower.free_splitter_face(self, last: Leg) -> End? {
  part = try @layout.poses.find_where(pose => pose.at == last.end())
  face =
    try Face.all.first_where(face => @layout.poses[part].outward(face) == last.heading.reversed())
  end = End { part, face }
  if @bench.parts[part].kind is :splitter and not @bench.has_beam_at(end) { end } else { none }
}

fn Grower.end_at_new_part(edit self, last: Leg) -> End? {
  kinds: List<Kind> = [:lens, :lens, :filter, :splitter, :splitter, :splitter, :reflector, :screen]
  kind = kinds[@rng.below(kinds.size)]
  face = if kind is :splitter and @rng.chance(0.3) { Face.all[@rng.below(4)] } else { :entry }
  hand = if kind is :splitter { Hand.all[@rng.below(2)] } else { :left }
  pose = try Heading.all
    .map(heading => Pose { at: last.end(), heading, hand })
    .first_where(pose => pose.outward(face) == last.heading.reversed())
  End { part: @add_part(kind, pose), face }
}

// Shrinks the board until a mount stands at each of its edges.
fn Grower.crop(edit self) {
  var extent = Area.of_hole(@layout.poses[0].at)
  for hole in @mounts { extent = extent.including(hole) }
  for edit pose in @layout.poses { pose.at = within(extent, pose.at) }
  for edit route in @layout.routes {
    for edit leg in route.legs { leg.start = within(extent, leg.start) }
  }

  @mounts = Set.of(@mounts.keys().map(hole => within(extent, hole)))
  @crossed = Set.of(@crossed.keys().map(hole => within(extent, hole)))
  @bench.board = Area { left: 1, top: 1, right: extent.columns(), bottom: extent.rows() }
}

fn within(area: Area, hole: Hole) -> Hole {
  Hole { column: hole.column - area.left + 1, row: hole.row - area.top + 1 }
}

// A plan needn't list its beams in the order of the light.
fn Grower.start_list_anywhere(edit self) {
  first = if @rng.chance(0.5) { 0 } else { @rng.below(@bench.beams.size) }
  @bench.beams = @bench.beams[first..] + @bench.beams[..first]
  @layout.routes = @layout.routes[first..] + @layout.routes[..first]
}

// Some benches get no fixed or blocked hole, since the search treats those differently.
fn Grower.add_limits(edit self, leeway: Leeway) {
  spare = if leeway is :roomy { @rng.below(4) } else { 0 }
  @bench.mirrors_owned =
    @mounts.size - @bench.parts.count(part => part.kind is not :reflector) + spare
  holes_fixed = if leeway is :pinned { 0.6 } else { [0.0, 0.15][@rng.below(2)] }
  headings_fixed = [0.0, 0.15, 0.5][@rng.below(3)]
  for index, pose in @layout.poses {
    if @rng.chance(holes_fixed) { @bench.parts[index].at = pose.at }
    if @rng.chance(headings_fixed) { @bench.parts[index].heading = pose.heading }
  }

  if holes_fixed == 0 { return }
  for _ in 0..@rng.below(16) {
    corner = @any_hole()
    other = corner.moved(:east, @rng.below(3)).moved(:south, @rng.below(3))
    area = Area.of_hole(corner).including(other)
    if @is_empty_at(other) and not @mounts.union(@crossed).any(hole => area.has(hole)) {
      @bench.blocked.push(area)
    }
  }
}

// Follows the light from a random beam. It may go round a loop more than once.
fn Grower.any_path(edit self) -> BeamPath {
  var beams: List<Int> = [@rng.below(@bench.beams.size)]
  for _ in 0..@rng.below(5) {
    to = @bench.beams[beams[beams.size - 1]].to
    onward = exits(@bench.parts[to.part].kind, to.face)
      .filter_map(face => @bench.beams.find_where(beam => beam.from == End { ..to, face }))
    beams.push(@rng.choice(onward) else break)
  }

  BeamPath { beams, text: "" }
}

fn Grower.steps(self, path: BeamPath) -> Int {
  path.beams.sum(beam => @layout.routes[beam].legs.sum(leg => leg.steps))
}

fn Grower.add_lengths(edit self, leeway: Leeway) {
  for _ in 0..@rng.below(2 + @bench.beams.size / 3) {
    path = @any_path()
    steps = @steps(path)
    least = max(steps - @rng.below(3), 1)
    @bench.spacings.push(match @rng.below(3) {
      0 => Spacing { path, least: steps, most: steps }
      1 => Spacing { path, least, most: steps + @rng.below(3) }
      else => Spacing { path, least, most: none }
    })
  }

  // Now and then a beam is left for a match or a longer spacing to settle.
  for beam, route in @layout.routes {
    if leeway is :roomy or @rng.chance(0.15) { continue }
    steps = route.legs.sum(leg => leg.steps)
    @bench.spacings.push(Spacing {
      path: BeamPath { beams: [beam], text: "" },
      least: steps,
      most: steps,
    })
  }

  for _ in 0..@rng.below(4) {
    first = @any_path()
    for _ in 0..12 {
      second = @any_path()
      if second != first and @steps(second) == @steps(first) {
        @bench.matches.push(Match { first, second })
      }

      if @bench.matches.last()?.first == first and @rng.chance(0.7) { break }
    }
  }
}
