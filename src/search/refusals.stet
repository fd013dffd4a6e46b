// All the quick checks that rule a bench out, however many mirrors it has. Without them the search
// would get no wrong answer, but it would often give up first.
part of search

// This is asked once, before any attempt, and counts as no work.
pub fn is_refused_outright(bench: Bench) -> Bool { walls.is_walled_off(bench) }

// Each attempt begins with these. Returns the lengths that the beams may have, or none if the bench
// is refused.
//
// The answer is the same each time, but the checks are charged to the attempt and draw from its
// random numbers. So making them just once would change the pictures.
fn Search.lengths_unless_refused(edit self) -> Lengths? {
  lengths = try Lengths.of(@problem.bench, @problem.equations)
  if @has_trapped_part() or @has_oversized_part() { none } else { lengths }
}

// Returns true if a fixed part can't be turned so that all its beams get out. The search would only
// find that out if it began at that part.
fn Search.has_trapped_part(edit self) -> Bool {
  bench = @problem.bench
  for index, part in bench.parts {
    at = part.at else continue
    links = @problem.wiring.links[index]
    can_get_out = @poses_at(index, at).any(
      pose => links.all(link => bench.is_usable(at.moved(pose.outward(link.near.face), 1)))
        and @has_room_for(index, pose.at, pose.heading)
    )
    if not can_get_out { return true }
  }

  false
}

// Returns true if even an empty board is too small for a part, with the mounts that its beams lead
// to. The search would find that out anew for each layout of the parts before it.
fn Search.has_oversized_part(edit self) -> Bool {
  bench = @problem.bench
  for index, part in bench.parts {
    if not bench.is_bulky(part) { continue }
    @work_done += tuning.cost_to_measure_part
    poses = @poses_at(index, floating_origin)
    if not poses.any(pose => bench.board.could_hold(@least_area(index, pose))) { return true }
  }

  false
}

// Returns the area around the part's body, and the nearest hole where each of its legs could end.
fn Search.least_area(self, part: Int, pose: Pose) -> Area {
  var area = @part(part).body.area(pose.at, pose.heading)
  for link in @problem.wiring.links[part] {
    steps = margins.at_end(@problem.bench, link.near).steps_out()
    area = area.including(pose.at.moved(pose.outward(link.near.face), steps))
  }

  area
}
