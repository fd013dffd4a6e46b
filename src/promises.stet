// The builder's rules, written for claims. They're worded hole by hole, and apart from the code in
// rules.stet that tests them, so that a slip in that code can't change them too.
import ./bench { Beam, BeamPath, Bench, Body, Part }
import ./grid { Area, Heading, Hole, Leg }
import ./layout { Layout, Pose, Route }

pub spec fn is_complete(bench: Bench, layout: Layout) -> Bool {
  layout.poses.size == bench.parts.size and layout.routes.size == bench.beams.size
}

// Is `hole` this many steps from the start of the leg?
pub spec fn is_at_step(leg: Leg, step: Int, hole: Hole) -> Bool {
  hole.column == leg.start.column + leg.heading.across * step
    and hole.row == leg.start.row + leg.heading.down * step
}

pub spec fn turns_at(route: Route, hole: Hole) -> Bool {
  any index in 1..route.legs.size { route.legs[index].start == hole }
}

pub spec fn has_mount(layout: Layout, hole: Hole) -> Bool {
  (any pose in layout.poses { pose.at == hole })
    or (any route in layout.routes { turns_at(route, hole) })
}

pub spec fn is_blocked(bench: Bench, hole: Hole) -> Bool {
  any area in bench.blocked {
    area.left <= hole.column <= area.right and area.top <= hole.row <= area.bottom
  }
}

pub spec fn mirrors_at(route: Route, hole: Hole) -> Int {
  if route.legs.size == 0 { 0 } else { route.legs[1..].count(leg => leg.start == hole) }
}

pub spec fn mounts_at(layout: Layout, hole: Hole) -> Int {
  layout.poses.count(pose => pose.at == hole) + layout.routes.sum(route => mirrors_at(route, hole))
}

// Every mount is on the board, in a hole of its own that isn't blocked.
pub spec fn mounts_fit(bench: Bench, layout: Layout) -> Bool {
  every hole: Hole {
    if has_mount(layout, hole) {
      is_on_board(bench.board, hole)
        and not is_blocked(bench, hole)
        and mounts_at(layout, hole) == 1
    }
  }
}

pub spec fn fixed_parts_stay(bench: Bench, layout: Layout) -> Bool {
  layout.poses.size == bench.parts.size and every index, part in bench.parts {
    (if part.at is some(at) { layout.poses[index].at == at })
      and (if part.heading is some(heading) { layout.poses[index].heading == heading })
  }
}

// Each leg starts where the last one ended, at a right angle to it.
pub spec fn is_unbroken(route: Route) -> Bool {
  route.legs.size >= 1
    and (every leg in route.legs { leg.steps >= 1 })
    and every index in 1..route.legs.size { follows(route.legs[index - 1], route.legs[index]) }
}

pub spec fn follows(before: Leg, after: Leg) -> Bool {
  is_at_step(before, before.steps, after.start)
    and before.heading.across * after.heading.across + before.heading.down * after.heading.down == 0
}

pub spec fn joins(beam: Beam, route: Route, poses: [Pose]) -> Bool {
  from = poses.get(beam.from.part) else return false
  to = poses.get(beam.to.part) else return false
  first = route.legs.first() else return false
  last = route.legs[route.legs.size - 1]
  first.start == from.at
    and first.heading == from.outward(beam.from.face)
    and is_at_step(last, last.steps, to.at)
    and last.heading.across == -to.outward(beam.to.face).across
    and last.heading.down == -to.outward(beam.to.face).down
}

// Every beam runs from the face that it was asked to leave to the face that it was asked to reach.
pub spec fn beams_arrive(bench: Bench, layout: Layout) -> Bool {
  layout.routes.size == bench.beams.size and every index, beam in bench.beams {
    is_unbroken(layout.routes[index]) and joins(beam, layout.routes[index], layout.poses)
  }
}

pub spec fn crosses(leg: Leg, hole: Hole) -> Bool {
  any step in 1..leg.steps { is_at_step(leg, step, hole) }
}

pub spec fn meets_nothing(bench: Bench, layout: Layout, leg: Leg) -> Bool {
  every hole: Hole {
    if crosses(leg, hole) { not has_mount(layout, hole) and not is_blocked(bench, hole) }
  }
}

// Between its two ends, a leg only crosses empty holes.
pub spec fn beams_meet_nothing(bench: Bench, layout: Layout) -> Bool {
  every route in layout.routes {
    every leg in route.legs { meets_nothing(bench, layout, leg) }
  }
}

pub spec fn is_on_board(board: Area, hole: Hole) -> Bool {
  board.left <= hole.column <= board.right and board.top <= hole.row <= board.bottom
}

// No light leaves the case. The check doesn't test this, since it follows from the other rules.
pub spec fn beams_stay_on_board(bench: Bench, layout: Layout) -> Bool {
  every route in layout.routes {
    every leg in route.legs {
      every hole: Hole {
        if crosses(leg, hole) { is_on_board(bench.board, hole) }
      }
    }
  }
}

// Does a body cover `hole`, when its part is `at` another and has this heading?
pub spec fn covers(body: Body, at: Hole, heading: Heading, hole: Hole) -> Bool {
  east = hole.column - at.column
  south = hole.row - at.row
  (ahead, aside) = match heading {
    :east => (east, south)
    :west => (-east, south)
    :south => (south, east)
    :north => (-south, east)
  }

  -body.before <= ahead <= body.after and -body.beside <= aside <= body.beside
}

// A part with no body covers just its own hole.
pub spec fn part_covers(part: Part, pose: Pose, hole: Hole) -> Bool {
  covers(part.body, pose.at, pose.heading, hole)
}

pub spec fn body_fits(bench: Bench, part: Part, pose: Pose) -> Bool {
  every hole: Hole {
    if part_covers(part, pose, hole) {
      is_on_board(bench.board, hole) and not is_blocked(bench, hole)
    }
  }
}

// Every body is wholly on the board, and on no blocked hole.
pub spec fn bodies_fit(bench: Bench, layout: Layout) -> Bool {
  layout.poses.size == bench.parts.size
    and every index, part in bench.parts { body_fits(bench, part, layout.poses[index]) }
}

pub spec fn respects_body(leg: Leg, part: Part, pose: Pose) -> Bool {
  leg.start == pose.at or is_at_step(leg, leg.steps, pose.at) or every hole: Hole {
    if crosses(leg, hole) { not part_covers(part, pose, hole) }
  }
}

// A leg only crosses a body if it starts or ends at that part's own hole.
pub spec fn beams_avoid_bodies(bench: Bench, layout: Layout) -> Bool {
  layout.poses.size == bench.parts.size and every index, part in bench.parts {
    every route in layout.routes {
      every leg in route.legs { respects_body(leg, part, layout.poses[index]) }
    }
  }
}

// Is one hole more than `room` holes from the other, where a diagonal step counts as one?
pub spec fn are_apart(a: Hole, b: Hole, room: Int) -> Bool {
  (a.column - b.column).abs() > room or (a.row - b.row).abs() > room
}

pub spec fn room_for(bench: Bench, part: Part) -> Int {
  if part.clear is some(own) { own } else { bench.clearance }
}

// Is the hole more than `room` holes from the part and its body?
pub spec fn is_away(part: Part, pose: Pose, hole: Hole, room: Int) -> Bool {
  every own: Hole {
    if part_covers(part, pose, own) { are_apart(own, hole, room) }
  }
}

pub spec fn has_mirror(layout: Layout, hole: Hole) -> Bool {
  any route in layout.routes { turns_at(route, hole) }
}

// No part or body is in another's clear room. Even a room of 0 keeps them from overlapping.
pub spec fn parts_keep_clear(bench: Bench, layout: Layout) -> Bool {
  layout.poses.size == bench.parts.size and every index, part in bench.parts {
    every other in 0..bench.parts.size {
      if other != index {
        every hole: Hole {
          if part_covers(bench.parts[other], layout.poses[other], hole) {
            is_away(part, layout.poses[index], hole, room_for(bench, part))
          }
        }
      }
    }
  }
}

// No added mirror is in a part's clear room, and nothing is in a mirror's.
pub spec fn mirrors_keep_clear(bench: Bench, layout: Layout) -> Bool {
  layout.poses.size == bench.parts.size and every mirror: Hole {
    if has_mirror(layout, mirror) {
      (every index, part in bench.parts {
        is_away(part, layout.poses[index], mirror, max(room_for(bench, part), bench.clearance))
      })
        and every other: Hole {
          if has_mirror(layout, other) and other != mirror {
            are_apart(mirror, other, bench.clearance)
          }
        }
    }
  }
}

pub spec fn length_of(layout: Layout, path: BeamPath) -> Int {
  path.beams.sum(beam => if layout.routes.get(beam) is some(route) {
    route.legs.sum(leg => leg.steps)
  } else {
    0
  })
}

pub spec fn spacings_hold(bench: Bench, layout: Layout) -> Bool {
  every spacing in bench.spacings {
    length_of(layout, spacing.path) >= spacing.least
      and if spacing.most is some(most) { length_of(layout, spacing.path) <= most }
  }
}

pub spec fn matches_hold(bench: Bench, layout: Layout) -> Bool {
  every pair in bench.matches {
    length_of(layout, pair.first) == length_of(layout, pair.second)
  }
}

// It takes a mirror for each turn of a beam, and one for each reflector.
pub spec fn mirrors_suffice(bench: Bench, layout: Layout) -> Bool {
  layout.routes.sum(route => max(route.legs.size - 1, 0))
      + bench.parts.count(part => part.kind is :reflector)
    <= bench.mirrors_owned
}

pub spec fn all_hold(bench: Bench, layout: Layout) -> Bool {
  is_complete(bench, layout)
    and mounts_fit(bench, layout)
    and fixed_parts_stay(bench, layout)
    and beams_arrive(bench, layout)
    and beams_meet_nothing(bench, layout)
    and bodies_fit(bench, layout)
    and parts_keep_clear(bench, layout)
    and mirrors_keep_clear(bench, layout)
    and beams_avoid_bodies(bench, layout)
    and spacings_hold(bench, layout)
    and matches_hold(bench, layout)
    and mirrors_suffice(bench, layout)
}

// A leg runs straight from one mount to another, and both are on the board.
pub proof fn mounts_keep_beams_on_board(bench: Bench, layout: Layout) {
  require mounts_fit(bench, layout), beams_arrive(bench, layout)
  claim beams_stay_on_board(bench, layout)

  prove every beam, route in layout.routes {
    every index, leg in route.legs {
      every hole: Hole {
        if crosses(leg, hole) { is_on_board(bench.board, hole) }
      }
    }
  } by {
    leg_stays_on_board(bench, layout, beam, index)
  }
}

proof fn leg_stays_on_board(bench: Bench, layout: Layout, beam: Int, index: Int) {
  require mounts_fit(bench, layout), beams_arrive(bench, layout)
  require 0 <= beam < layout.routes.size, 0 <= index < layout.routes[beam].legs.size
  claim every hole: Hole {
    if crosses(layout.routes[beam].legs[index], hole) { is_on_board(bench.board, hole) }
  }

  route = layout.routes[beam]
  leg = route.legs[index]
  end = if index + 1 < route.legs.size {
    route.legs[index + 1].start
  } else {
    layout.poses[bench.beams[beam].to.part].at
  }

  prove has_mount(layout, leg.start) and has_mount(layout, end)
}
