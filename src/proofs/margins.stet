// Why no layout that keeps the rules has a leg or a beam that's shorter than its margins.
part of margins

spec fn has_beam(bench: Bench, layout: Layout, index: Int) -> Bool {
  promises.beams_arrive(bench, layout)
    and promises.parts_keep_clear(bench, layout)
    and promises.mirrors_keep_clear(bench, layout)
    and 0 <= index < bench.beams.size
}

pub proof fn no_beam_is_shorter(bench: Bench, layout: Layout, index: Int) {
  require has_beam(bench, layout, index)
  claim bounds.steps_of(layout.routes[index].legs) >= shortest_beam(bench, bench.beams[index])

  legs = layout.routes[index].legs
  no_leg_is_shorter(bench, layout, index, 0)
  no_leg_is_shorter(bench, layout, index, legs.size - 1)
}

pub proof fn no_leg_is_shorter(bench: Bench, layout: Layout, index: Int, at: Int) {
  require has_beam(bench, layout, index), 0 <= at < layout.routes[index].legs.size

  spec beam = bench.beams[index]
  spec legs = layout.routes[index].legs
  claim legs[at].steps
    >= (if at == 0 { at_end(bench, beam.from) } else { at_mirror(bench) }).steps_to(
      if at == legs.size - 1 { at_end(bench, beam.to) } else { at_mirror(bench) }
    )

  leg = legs[at]
  from = layout.poses[beam.from.part]
  to = layout.poses[beam.to.part]
  end = if at == legs.size - 1 { to.at } else { legs[at + 1].start }
  prove promises.is_at_step(leg, leg.steps, end) and leg.steps >= 1

  // These are the last hole of the leg that its first mount covers, and the first that the other
  // does.
  left = if at == 0 { min(at_end(bench, beam.from).reach, leg.steps) } else { 0 }
  entered = if at == legs.size - 1 {
    max(leg.steps - at_end(bench, beam.to).reach, left)
  } else {
    leg.steps
  }

  near = hole_at(leg, left, end)
  far = hole_at(leg, entered, end)
  prove if at == 0 {
    promises.part_covers(bench.parts[beam.from.part], from, near)
  } else {
    promises.has_mirror(layout, near)
  }

  prove if at == legs.size - 1 {
    promises.part_covers(bench.parts[beam.to.part], to, far)
  } else {
    promises.has_mirror(layout, far)
  }
}

spec fn hole_at(leg: Leg, step: Int, end: Hole) -> Hole {
  require 0 <= step <= leg.steps, promises.is_at_step(leg, leg.steps, end)

  Hole {
    column: leg.start.column + leg.heading.across * step,
    row: leg.start.row + leg.heading.down * step,
  }
}
