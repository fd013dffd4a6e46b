// A slow and obvious search to compare the real one with. It walks each beam a hole at a time, in
// the plan's order, and calls none of the program's geometry, pruning or checks.
import graph
import ../bench { BeamPath, Bench, Body, Face }
import ../grid { Heading }
import ../layout { Layout }

type Pair = (Int, Int)

const directions: List<Pair> = [(1, 0), (0, 1), (-1, 0), (0, -1)]

// These are the directions in which a splitter passes light and reflects it.
type Spot { at: Pair, forward: Pair, sideways: Pair }

// The holes that a part or a mirror covers, and the clear room that it needs.
type Stand { at: Pair, holes: List<Pair>, clear: Int }

type Model {
  bench: Bench,
  beam_count: Int,
  steps_left: Int = Int.max_value(),
  spots: Map<Int, Spot> = Map(),
  mounts: List<Pair> = [],
  crossed: List<Pair> = [],
  lengths: List<Int> = [],
  stretches: List<(Pair, Pair)> = [],
}

// Returns the fewest mirrors, counting reflectors, that fit the bench's first beams. Returns none
// if the builder doesn't own that many.
pub fn fewest_mirrors(bench: Bench, beam_count: Int) -> Int? {
  reflectors = bench.beams[..beam_count].count(beam => bench.parts[beam.to.part].kind is :reflector)
  for total in reflectors..=bench.mirrors_owned {
    var model = Model { bench, beam_count }
    if model.next_beam(total - reflectors) { return total }
  }

  none
}

// Returns true if the model can try everything for this bench in so many steps.
pub fn is_quick(bench: Bench, steps: Int) -> Bool {
  var model = Model { bench, beam_count: bench.beams.size, steps_left: steps }
  for mirrors in 0..=bench.mirrors_owned - bench.reflector_count() {
    if model.next_beam(mirrors) { break }
  }

  model.steps_left > 0
}

// Returns true if a layout that's otherwise sound has room for the bench's bodies and clear room.
pub fn has_room(bench: Bench, layout: Layout) -> Bool {
  var model = Model { bench, beam_count: bench.beams.size }
  for part, pose in layout.poses {
    forward = compass(pose.heading)
    model.put(part, Spot {
      at: (pose.at.column, pose.at.row),
      forward,
      sideways: sides(forward)[0],
    })
  }

  for route in layout.routes {
    for index, leg in route.legs {
      start = (leg.start.column, leg.start.row)
      way = compass(leg.heading)
      if index > 0 { model.mounts.push(start) }
      model.stretches.push((start, (start.0 + leg.steps * way.0, start.1 + leg.steps * way.1)))
    }
  }

  not model.lacks_room()
}

// Returns true if the bench's first beams join two fixed parts, directly or through others, and
// there's no walk between their holes that keeps off the blocked ones.
pub fn is_walled_off(bench: Bench, beam_count: Int) -> Bool {
  empty = Model { bench, beam_count }
  links = bench.beams[..beam_count].flat_map(beam => [
    (beam.from.part, beam.to.part),
    (beam.to.part, beam.from.part),
  ])
  for index, part in bench.parts {
    start = part.at else continue
    joined =
      graph.reachable([index], near => links.filter(link => link.0 == near).map(link => link.1))
    reached = graph.reachable(
      [(start.column, start.row)],
      at => directions.map(way => (at.0 + way.0, at.1 + way.1)).filter(next => empty.is_open(next)),
    )
    if joined.any(
      other => bench.parts[other].at is some(at) and not reached.has((at.column, at.row))
    ) {
      return true
    }
  }

  false
}

fn back(way: Pair) -> Pair { (-way.0, -way.1) }
fn sides(way: Pair) -> List<Pair> { [(way.1, way.0), (-way.1, -way.0)] }

table compass(heading: Heading) -> Pair {
  :east  => (1, 0)
  :south => (0, 1)
  :west  => (-1, 0)
  :north => (0, -1)
}

fn Spot.out_of(self, face: Face) -> Pair {
  match face {
    :through => @forward
    :entry => back(@forward)
    :reflect => @sideways
    :side => back(@sideways)
  }
}

fn Model.is_open(self, at: Pair) -> Bool {
  1 <= at.0 <= @bench.board.right
    and 1 <= at.1 <= @bench.board.bottom
    and not @mounts.has(at)
    and not @bench.blocked.any(
      area => area.left <= at.0 <= area.right and area.top <= at.1 <= area.bottom
    )
}

fn Model.spots_for(self, index: Int, at: Pair) -> List<Spot> {
  part = @bench.parts[index]
  var spots = List<Spot>()
  if not @is_open(at) or @crossed.has(at) { return spots }
  if part.at is some(hole) and (hole.column, hole.row) != at { return spots }
  for forward in directions {
    if part.heading is some(heading) and compass(heading) != forward { continue }
    for sideways in sides(forward).first_items(if part.kind is :splitter { 2 } else { 1 }) {
      spots.push(Spot { at, forward, sideways })
    }
  }

  spots
}

// Returns none until all of the path's beams are laid.
fn Model.length(self, path: BeamPath) -> Int? {
  var total = 0
  for beam in path.beams { total += try @lengths.get(beam) }
  total
}

fn Model.has_wrong_length(self) -> Bool {
  for spacing in @bench.spacings {
    length = @length(spacing.path) else continue
    if length < spacing.least or length > (spacing.most else length) { return true }
  }

  @bench.matches.any(
    pair => @length(pair.first) is some(a) and @length(pair.second) is some(b) and a != b
  )
}

fn Model.stand_at(self, at: Pair) -> Stand {
  for index, spot in @spots {
    if spot.at != at { continue }
    part = @bench.parts[index]
    var holes = List<Pair>()
    for ahead in -part.body.before..=part.body.after {
      for aside in -part.body.beside..=part.body.beside {
        holes.push(
          (
            at.0 + ahead * spot.forward.0 + aside * spot.sideways.0,
            at.1 + ahead * spot.forward.1 + aside * spot.sideways.1,
          )
        )
      }
    }

    return Stand { at, holes, clear: part.clear else @bench.clearance }
  }

  Stand { at, holes: [at], clear: @bench.clearance }
}

fn is_between(hole: Pair, a: Pair, b: Pair) -> Bool {
  min(a.0, b.0) <= hole.0 <= max(a.0, b.0) and min(a.1, b.1) <= hole.1 <= max(a.1, b.1)
}

fn Stand.has_in_clear_room(self, hole: Pair) -> Bool {
  @holes.any(own => max((own.0 - hole.0).abs(), (own.1 - hole.1).abs()) <= @clear)
}

// The walk pays no heed to bodies or clear room, and this judges what it has put down.
fn Model.lacks_room(self) -> Bool {
  stands = @mounts.map(at => @stand_at(at))
  for stand in stands {
    for hole in stand.holes {
      if hole != stand.at and not @is_open(hole) { return true }
      if stands.any(other => other.at != stand.at and other.has_in_clear_room(hole)) { return true }
      if @stretches.any(((a, b)) => a != stand.at and b != stand.at and is_between(hole, a, b)) {
        return true
      }
    }
  }

  false
}

fn Model.asks_for_room(self) -> Bool {
  @bench.clearance > 0 or @bench.parts.any(part => part.clear is not none or part.body != Body {})
}

fn Model.next_beam(edit self, mirrors: Int) -> Bool {
  if @has_wrong_length() or (@asks_for_room() and @lacks_room()) { return false }
  if @lengths.size == @beam_count { return true }
  from = @bench.beams[@lengths.size].from
  if @spots.get(from.part) is some(spot) {
    return @walk(spot.at, spot.at, spot.out_of(from.face), 1, mirrors)
  }

  for column in 1..=@bench.board.right {
    for row in 1..=@bench.board.bottom {
      for spot in @spots_for(from.part, (column, row)) {
        @put(from.part, spot)
        if @next_beam(mirrors) { return true }
        @lift(from.part)
      }
    }
  }

  false
}

fn Model.put(edit self, part: Int, spot: Spot) {
  @spots[part] = spot
  @mounts.push(spot.at)
}

fn Model.lift(edit self, part: Int) {
  _ = @spots.swap_remove(part)
  _ = @mounts.pop()
}

fn Model.finish_beam(edit self, last: (Pair, Pair), length: Int, mirrors: Int) -> Bool {
  @lengths.push(length)
  @stretches.push(last)
  if @next_beam(mirrors) { return true }
  _ = @stretches.pop()
  _ = @lengths.pop()
  false
}

// Takes one step, and then tries ending the beam, turning it and going straight on. `start` is
// where this straight stretch began.
fn Model.walk(edit self, start: Pair, from: Pair, way: Pair, length: Int, mirrors: Int) -> Bool {
  if @steps_left == 0 { return false }
  @steps_left -= 1
  at = (from.0 + way.0, from.1 + way.1)
  to = @bench.beams[@lengths.size].to
  if @spots.get(to.part) is some(spot) {
    if spot.at == at {
      return spot.out_of(to.face) == back(way) and @finish_beam((start, at), length, mirrors)
    }
  } else {
    for spot in @spots_for(to.part, at).filter(spot => spot.out_of(to.face) == back(way)) {
      @put(to.part, spot)
      if @finish_beam((start, at), length, mirrors) { return true }
      @lift(to.part)
    }
  }

  if not @is_open(at) { return false }
  if mirrors > 0 and not @crossed.has(at) {
    @mounts.push(at)
    @stretches.push((start, at))
    for turned in sides(way) {
      if @walk(at, at, turned, length + 1, mirrors - 1) { return true }
    }

    _ = @stretches.pop()
    _ = @mounts.pop()
  }

  @crossed.push(at)
  if @walk(start, at, way, length + 1, mirrors) { return true }
  _ = @crossed.pop()
  false
}
