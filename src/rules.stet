// Decides whether a layout may be built. The search only proposes layouts, and nothing is drawn
// unless it has passed this check.
import ./bench { Beam, Bench, Part, Reach, Spacing }
import ./grid { Area, Hole, Leg }
import ./layout { Layout, Pose, Route }
import ./promises

pub type Flaw =
  | incomplete
  | misplaced_mount
  | broken_beam
  | obstructed_beam
  | misplaced_body
  | too_close
  | crossed_body
  | wrong_spacing
  | unequal_paths
  | too_many_mirrors

pub type Checked { pub readonly bench: Bench, pub readonly layout: Layout }
  claim promises.is_complete(@bench, @layout)
  claim promises.mounts_fit(@bench, @layout)
  claim promises.fixed_parts_stay(@bench, @layout)
  claim promises.beams_arrive(@bench, @layout)
  claim promises.beams_meet_nothing(@bench, @layout)
  claim promises.beams_stay_on_board(@bench, @layout)
  claim promises.bodies_fit(@bench, @layout)
  claim promises.parts_keep_clear(@bench, @layout)
  claim promises.mirrors_keep_clear(@bench, @layout)
  claim promises.beams_avoid_bodies(@bench, @layout)
  claim promises.spacings_hold(@bench, @layout)
  claim promises.matches_hold(@bench, @layout)
  claim promises.mirrors_suffice(@bench, @layout)

pub fn check_layout(take bench: Bench, take layout: Layout) -> Checked {
  // A layout that keeps the rules is never refused.
  claim if promises.all_hold(bench, layout) { succeeds }
  claim if succeeds {
    identical(result.bench, bench) and identical(result.layout, layout)
  }

  if layout.poses.size != bench.parts.size or layout.routes.size != bench.beams.size {
    fail Flaw.incomplete
  }

  if not are_mounts_in_place(bench, layout) { fail Flaw.misplaced_mount }
  if not are_beams_connected(bench, layout) { fail Flaw.broken_beam }
  if not are_beams_clear(bench, layout) { fail Flaw.obstructed_beam }
  if not are_bodies_in_place(bench, layout) { fail Flaw.misplaced_body }
  if not are_parts_apart(bench, layout) { fail Flaw.too_close }
  if not are_mirrors_apart(bench, layout) { fail Flaw.too_close }
  if not are_bodies_uncrossed(bench, layout) { fail Flaw.crossed_body }
  if not are_spacings_kept(bench, layout) { fail Flaw.wrong_spacing }
  if not are_paths_matched(bench, layout) { fail Flaw.unequal_paths }
  if mirrors_used(bench, layout) > bench.mirrors_owned { fail Flaw.too_many_mirrors }
  proof promises.mounts_keep_beams_on_board(bench, layout)
  Checked { bench, layout }
}

// Returns the holes that a part covers, or none if it takes only its own.
pub fn Checked.body_of(self, index: Int) -> Area? {
  part = @bench.parts[index]
  pose = @layout.poses[index]
  if part.has_body() { part.body.area(pose.at, pose.heading) } else { none }
}

pub fn mirrors_used(bench: Bench, layout: Layout) -> Int {
  layout.mirrors().size + bench.reflector_count()
}

fn are_mounts_in_place(bench: Bench, layout: Layout) -> Bool {
  require layout.poses.size == bench.parts.size
  claim result == (promises.mounts_fit(bench, layout) and promises.fixed_parts_stay(bench, layout))

  for index, part in bench.parts {
    if not is_as_asked(part, layout.poses[index]) { return false }
  }

  mounts = layout.mounts()
  mounts.all(hole => bench.is_usable(hole) and mounts.count(other => other == hole) == 1)
}

fn is_as_asked(part: Part, pose: Pose) -> Bool {
  (part.at is none or part.at == pose.at) and (part.heading is none or part.heading == pose.heading)
}

fn are_beams_connected(bench: Bench, layout: Layout) -> Bool {
  for index, beam in bench.beams {
    if not is_connected(beam, layout.routes[index], layout.poses) { return false }
  }

  true
}

fn is_connected(beam: Beam, route: Route, poses: [Pose]) -> Bool {
  claim result == (promises.is_unbroken(route) and promises.joins(beam, route, poses))

  first = route.legs.first() else return false
  last = route.legs[route.legs.size - 1]
  for index in 1..route.legs.size {
    before = route.legs[index - 1]
    after = route.legs[index]
    if before.end() != after.start or not before.heading.is_square_to(after.heading) {
      return false
    }
  }

  from = poses[beam.from.part]
  to = poses[beam.to.part]
  route.legs.all(leg => leg.steps >= 1)
    and first.start == from.at
    and first.heading == from.outward(beam.from.face)
    and last.end() == to.at
    and last.heading == to.outward(beam.to.face).reversed()
}

fn are_beams_clear(bench: Bench, layout: Layout) -> Bool {
  claim result == promises.beams_meet_nothing(bench, layout)

  mounts = layout.mounts()
  layout.routes.all(route => route.legs.all(leg => is_clear(leg, mounts, bench.blocked)))
}

fn is_clear(leg: Leg, mounts: [Hole], blocked: [Area]) -> Bool {
  claim result == every hole: Hole {
    if promises.crosses(leg, hole) {
      not mounts.has(hole) and not blocked.any(area => area.has(hole))
    }
  }

  not mounts.any(hole => leg.passes_over(Area.of_hole(hole)))
    and not blocked.any(area => leg.passes_over(area))
}

fn are_bodies_in_place(bench: Bench, layout: Layout) -> Bool {
  require layout.poses.size == bench.parts.size
  claim result == promises.bodies_fit(bench, layout)

  for index, part in bench.parts {
    if not is_body_in_place(bench, part, layout.poses[index]) { return false }
  }

  true
}

fn is_body_in_place(bench: Bench, part: Part, pose: Pose) -> Bool {
  claim result == promises.body_fits(bench, part, pose)

  body = part.body.area(pose.at, pose.heading)
  bench.is_all_usable(body)
}

fn are_parts_apart(bench: Bench, layout: Layout) -> Bool {
  require layout.poses.size == bench.parts.size
  claim result == promises.parts_keep_clear(bench, layout)

  bodies = layout.bodies(bench)
  for index, part in bench.parts {
    for other, body in bodies {
      if other != index and not bodies[index].is_apart(body, bench.clear_of(part)) { return false }
    }
  }

  true
}

fn are_mirrors_apart(bench: Bench, layout: Layout) -> Bool {
  require layout.poses.size == bench.parts.size
  claim result == promises.mirrors_keep_clear(bench, layout)

  mirrors = layout.mirror_holes()
  mirrors.all(
    mirror => is_mirror_apart(bench, layout.poses, mirror)
      and mirrors.all(
        other => other == mirror or Area.of_hole(other).gap(Area.of_hole(mirror)) > bench.clearance
      )
  )
}

fn is_mirror_apart(bench: Bench, poses: [Pose], mirror: Hole) -> Bool {
  require poses.size == bench.parts.size
  claim result == every index, part in bench.parts {
    promises.is_away(
      part,
      poses[index],
      mirror,
      max(promises.room_for(bench, part), bench.clearance),
    )
  }

  for index, part in bench.parts {
    if not is_away(part, poses[index], mirror, max(bench.clear_of(part), bench.clearance)) {
      return false
    }
  }

  true
}

fn is_away(part: Part, pose: Pose, hole: Hole, room: Reach) -> Bool {
  claim result == promises.is_away(part, pose, hole, room)

  part.body.area(pose.at, pose.heading).is_apart(Area.of_hole(hole), room)
}

fn are_bodies_uncrossed(bench: Bench, layout: Layout) -> Bool {
  require layout.poses.size == bench.parts.size
  claim result == promises.beams_avoid_bodies(bench, layout)

  for index, body in layout.bodies(bench) {
    at = layout.poses[index].at
    if layout.routes.any(route => route.legs.any(leg => leg.trespasses(body, at))) { return false }
  }

  true
}

fn are_spacings_kept(bench: Bench, layout: Layout) -> Bool {
  claim result == promises.spacings_hold(bench, layout)

  bench.spacings.all(spacing => is_within(spacing, layout.path_steps(spacing.path)))
}

fn is_within(spacing: Spacing, steps: Int) -> Bool {
  steps >= spacing.least and not (spacing.most is some(most) and steps > most)
}

fn are_paths_matched(bench: Bench, layout: Layout) -> Bool {
  claim result == promises.matches_hold(bench, layout)

  bench.matches.all(pair => layout.path_steps(pair.first) == layout.path_steps(pair.second))
}
