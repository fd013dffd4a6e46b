// Where everything stands on the board, and the way that each beam goes.
import ./bench { BeamPath, Bench, Face }
import ./grid { Area, Hand, Heading, Hole, Leg }
import ./promises

// `heading` is the way that light travels as it comes in at the entry face, or out of the through
// face. `hand` is the way that a splitter turns that light, and means nothing for other parts.
pub data Pose { at: Hole, heading: Heading, hand: Hand = :left }

// A beam's legs, in the order of the light. A mirror stands wherever two of them meet.
pub data Route { legs: List<Leg> }

pub data Mirror { at: Hole, arriving: Heading, leaving: Heading }

// There's a pose for each of the bench's parts and a route for each of its beams, in their order.
pub data Layout { poses: List<Pose>, routes: List<Route> }

// Returns the way that light travels as it comes out of the face.
pub fn Pose.outward(self, face: Face) -> Heading {
  match face {
    :entry => @heading.reversed()
    :through => @heading
    :reflect => @heading.turned(@hand)
    :side => @heading.turned(@hand).reversed()
  }
}

pub fn Route.steps(self) -> Int { @legs.sum(leg => leg.steps) }

pub fn Layout.path_steps(self, path: BeamPath) -> Int {
  claim result == promises.length_of(self, path)

  path.beams.sum(beam => @routes[beam].steps())
}

pub fn Route.mirrors(self) -> List<Mirror> {
  claim result.size == max(@legs.size - 1, 0)
  claim every index, mirror in result { mirror.at == @legs[index + 1].start }

  List.filled_by(max(@legs.size - 1, 0), index => Mirror {
    at: @legs[index + 1].start,
    arriving: @legs[index].heading,
    leaving: @legs[index + 1].heading,
  })
}

// Returns the mirrors that fold the beams. The builder's own reflectors are parts.
pub fn Layout.mirrors(self) -> List<Mirror> {
  claim result.size == @routes.sum(route => max(route.legs.size - 1, 0))

  @routes.flat_map(route => route.mirrors())
}

// Returns the hole of every part and mirror.
pub fn Layout.mounts(self) -> List<Hole> {
  claim every hole: Hole { result.has(hole) == promises.has_mount(self, hole) }
  claim every hole: Hole {
    result.count(other => other == hole) == promises.mounts_at(self, hole)
  }

  var mounts = @poses.map(pose => pose.at)
  for done, route in @routes {
    invariant every hole: Hole {
      mounts.has(hole)
        == (@poses.any(pose => pose.at == hole)
          or any other in @routes[..done] { promises.turns_at(other, hole) })
    }

    mounts.append(route.corners())
  }

  mounts
}

// Returns the hole of every mirror that folds a beam.
pub fn Layout.mirror_holes(self) -> List<Hole> {
  claim every hole: Hole { result.has(hole) == promises.has_mirror(self, hole) }

  @routes.flat_map(route => route.corners())
}

// Returns the holes that each part covers.
pub fn Layout.bodies(self, bench: Bench) -> List<Area> {
  require @poses.size == bench.parts.size

  List.filled_by(
    @poses.size,
    part => bench.parts[part].body.area(@poses[part].at, @poses[part].heading),
  )
}

fn Route.corners(self) -> List<Hole> {
  claim every hole: Hole { result.has(hole) == promises.turns_at(self, hole) }
  claim every hole: Hole {
    result.count(other => other == hole) == promises.mirrors_at(self, hole)
  }

  if @legs.is_empty() { [] } else { @legs[1..].map(leg => leg.start) }
}

// The claims about beams rely on `outward`, so this says what it means: light goes straight through
// a part between opposite faces, and only a splitter's other two faces are round a corner.
pub proof fn faces_are_opposite_or_square(pose: Pose) {
  claim pose.outward(:through) == pose.heading
  claim pose.outward(:entry) == pose.outward(:through).reversed()
  claim pose.outward(:side) == pose.outward(:reflect).reversed()
  claim pose.outward(:reflect).is_square_to(pose.outward(:through))
}
