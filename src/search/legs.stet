// Lays one beam, a leg at a time, with a mirror at each turn.
part of search

// The tip of the beam that's being laid.
type Tip {
  at: Hole,
  heading: Heading,
  steps: Int,          // This is the beam's length so far.
  turns_left: Int,     // The beam will turn exactly this many more times.
  turns_later: Int,    // The run's later beams may turn up to this many times.
  mirrors_after: Int,  // This is how many mirrors will be left once the beam is laid.
}

// Does the route take the run from the tip to its goal, with the steps and turns that are left?
spec fn finishes(route: Route, run: Run, tip: Tip) -> Bool {
  goal = run.goal else return false
  turn_count = route.legs.size - 1
  bounds.leads(route, tip.at, tip.heading, goal)
    and run.span.least <= tip.steps + bounds.steps_of(route.legs) <= run.span.most
    and turn_count <= tip.turns_left + tip.turns_later
    and (run.beam_count > 1 or turn_count == tip.turns_left)
}

// Returns false if the run plainly can't get from the tip to its goal.
fn can_arrive(run: Run, tip: Tip) -> Bool {
  claim every route: Route {
    if finishes(route, run, tip) { result }
  } by {
    if run.goal is some(goal) { bounds.detours_are_even(route, route.legs.size, goal.at) }
    bounds.legs_alternate(route, route.legs.size - 1)
  }

  goal = run.goal else return true
  left = run.span.minus(tip.steps)
  distance = tip.at.distance(goal.at)
  needed = turns.to_reach(tip.at, tip.heading, goal)
  if distance > left.most or needed > tip.turns_left + tip.turns_later { return false }

  // A detour always adds an even number of steps, and an even number of turns.
  if left.least == left.most and (left.most - distance) % 2 == 1 { return false }
  run.beam_count > 1 or goal.heading is none or (tip.turns_left - needed) % 2 == 0
}

// Tries each length of the next leg, and all that can follow it.
fn Search.lay_leg(edit self, run: Run, tip: Tip, lengths: Lengths) -> Bool
    fails OutOfWork | TooDeep {
  max_depth 4000

  @spend(tuning.cost_to_scan(@space.item_count()))
  board = @problem.bench.board
  view = @space.view(tip.at, tip.heading)
  if tip.turns_left == 0 and run.beam_count == 1 and run.goal is some(goal) {
    leg = Leg { start: tip.at, heading: tip.heading, steps: view.longest }
    return leg.end() == goal.at and @end_beam(run, tip, leg, lengths)
  }

  run_left = run.span.minus(tip.steps)
  run_turns = tip.turns_left + tip.turns_later
  if run_left.least > view.longest + turns.steps_after(board, tip.heading, run_turns) {
    return false
  }

  shortest = @shortest_leg(run.link, tip)
  span = @leg_span(run, tip, lengths).overlap(Span { least: shortest, most: view.room })
  preferred =
    max(shortest - 1 + @tactics.stride, run_left.least / (tip.turns_left + run.beam_count))
  var followed = 0
  for steps in outward(preferred + tuning.draw_extra_step(edit @rng), span.least, span.most) {
    if followed == @tactics.breadth {
      @has_skipped = true
      break
    }

    @spend(tuning.cost_to_try)
    leg = Leg { start: tip.at, heading: tip.heading, steps }
    tips = tips_after(tip, leg, @some_hands()).filter(next => can_arrive(run, next))
    if tips.is_empty() { continue }
    @spend(tuning.cost_to_scan(@space.item_count()))
    if not @has_room_after(run.link, tip, leg) { continue }
    followed += 1
    if tip.turns_left == 0 {
      if @end_beam(run, tip, leg, lengths) { return true }
    } else if @turn_beam(run, leg, tips, lengths) {
      return true
    }
  }

  false
}

// Returns the fewest steps that keep the mounts at the next leg's two ends apart.
fn Search.shortest_leg(self, link: Link, tip: Tip) -> Int {
  bench = @problem.bench
  start = if tip.steps == 0 { margins.at_end(bench, link.near) } else { margins.at_mirror(bench) }
  end = if tip.turns_left == 0 { margins.at_end(bench, link.far) } else { margins.at_mirror(bench) }
  start.steps_to(end)
}

// Returns true if there's room at the end of the leg for the next mirror, or else the far part.
fn Search.has_room_after(edit self, link: Link, tip: Tip, leg: Leg) -> Bool {
  at = leg.end()
  if tip.turns_left > 0 { return @space.is_empty_at(at, @problem.bench.clearance) }
  End { part, face } = link.far
  @space.is_empty_at(at, 0) and match face {
    :entry => @has_room_for(part, at, leg.heading)
    :through => @has_room_for(part, at, leg.heading.reversed())
    :reflect | :side => Hand.all.any(hand => @has_room_for(part, at, leg.heading.turned(hand)))
  }
}

// Returns the lengths of the next leg that let the beam come out at a length that it may have.
fn Search.leg_span(self, run: Run, tip: Tip, lengths: Lengths) -> Span {
  left = lengths.of_beam(run.link.beam).minus(tip.steps)
  span = Span {
    least: left.least - turns.steps_after(@problem.bench.board, tip.heading, tip.turns_left),
    most: left.most - tip.turns_left,
  }

  // The run's last corner has to be in line with its goal.
  if tip.turns_left == 1 and tip.turns_later == 0 and run.goal is some(goal) {
    steps = tip.at.offset(goal.at, tip.heading)
    return span.overlap(Span { least: steps, most: steps })
  }

  span
}

// Returns the ways that the run could go on from the end of the leg.
fn tips_after(tip: Tip, leg: Leg, hands: [Hand]) -> List<Tip> {
  moved = Tip { ..tip, at: leg.end(), steps: tip.steps + leg.steps }
  if tip.turns_left == 0 { return [moved] }
  hands.map(hand => Tip {
    ..moved,
    heading: tip.heading.turned(hand),
    turns_left: tip.turns_left - 1,
  })
}

// Ends the leg at a mirror, and goes on from each of the tips.
fn Search.turn_beam(edit self, run: Run, leg: Leg, tips: [Tip], lengths: Lengths) -> Bool
    fails OutOfWork | TooDeep {
  mark = @space.mark()
  @space.add_leg(leg)
  @space.add_mount(Mount.bare(leg.end(), @problem.bench.clearance))
  @legs[run.link.beam].push(leg)
  for tip in tips {
    if @lay_leg(run, tip, lengths) { return true }
  }

  _ = @legs[run.link.beam].pop()
  @space.restore(mark)
  false
}

// Ends the leg at the beam's far part, and puts that part down unless it's down already.
fn Search.end_beam(edit self, run: Run, tip: Tip, leg: Leg, lengths: Lengths) -> Bool
    fails OutOfWork | TooDeep {
  Link { beam, far, .. } = run.link
  @spend(tuning.cost_to_end_beam(@legs.size, @problem.equations.term_count()))
  narrowed = lengths.with_fixed(beam, tip.steps + leg.steps, @problem.equations) else return false
  mark = @space.mark()
  @space.add_leg(leg)
  @legs[beam].push(leg)
  if @poses[far.part] is some(pose) {
    if pose.outward(far.face) == leg.heading.reversed() and @complete(narrowed, tip.mirrors_after) {
      return true
    }
  } else {
    for pose in @poses_at(far.part, leg.end()) {
      if pose.outward(far.face) == leg.heading.reversed()
          and @place(far.part, pose, narrowed, tip.mirrors_after) {
        return true
      }
    }
  }

  _ = @legs[beam].pop()
  @space.restore(mark)
  false
}
