// Where everything stands on the board, and the way that each beam goes.
import ./bench { BeamPath, Face }
import ./grid { Hand, Heading, Hole, Leg }

// `heading` is the way that light travels as it comes in at the entry face, or out of the through
// face. `hand` is the way that a splitter turns that light, and means nothing for other parts.
pub data Pose { at: Hole, heading: Heading, hand: Hand = :left }

// A beam's legs, in the order of the light. A mirror stands wherever two of them meet.
pub data Route { legs: List<Leg> }

pub data Mirror { at: Hole, arriving: Heading, leaving: Heading }

// There's a pose for each of the bench's parts and a route for each of its beams, in their order.
pub data Layout { poses: List<Pose>, routes: List<Route> }

// Returns the way that light travels as it comes out of the face.
pub fn Pose.outward(self, face: Face) -> Heading {
  match face {
    :entry => @heading.reversed()
    :through => @heading
    :reflect => @heading.turned(@hand)
    :side => @heading.turned(@hand).reversed()
  }
}

pub fn Route.steps(self) -> Int { @legs.sum(leg => leg.steps) }

pub fn Layout.path_steps(self, path: BeamPath) -> Int {
  path.beams.sum(beam => @routes[beam].steps())
}

// Returns the mirrors that fold the beams. The builder's own reflectors are parts.
pub fn Layout.mirrors(self) -> List<Mirror> {
  var mirrors = List<Mirror>()
  for route in @routes {
    for index in 1..route.legs.size {
      leg = route.legs[index]
      arriving = route.legs[index - 1].heading
      mirrors.push(Mirror { at: leg.start, arriving, leaving: leg.heading })
    }
  }

  mirrors
}

// Returns the hole of every part and mirror.
pub fn Layout.mounts(self) -> List<Hole> {
  @poses.map(pose => pose.at) + @mirrors().map(mirror => mirror.at)
}
