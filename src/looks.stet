// Judges how easy a layout is to build and to follow by eye.
import ./bench { Bench }
import ./grid { Area, Hole, Leg }
import ./layout { Layout }

// Lower is better. The weights are a matter of taste, and no rule depends on them.
pub fn clutter(bench: Bench, layout: Layout) -> Int {
  legs = layout.routes.flat_map(route => route.legs)
  mounts = layout.mounts()
  var total = legs.sum(leg => length_penalty(leg.steps))
  for index, leg in legs {
    total += 8 * legs[..index].count(other => do_cross(leg, other))
  }

  for index, hole in mounts {
    total += 6 * mounts[..index].count(other => do_touch(hole, other))
  }

  for index, part in bench.parts {
    // People read from left to right.
    if part.kind is :source and layout.poses[index].heading is not :east { total += 2 }
  }

  total
}

// A short leg leaves no room for fingers or a label, and a long one is harder to align.
fn length_penalty(steps: Int) -> Int {
  match steps {
    1 => 10
    2 => 3
    else => steps - 3
  }
}

fn do_cross(leg: Leg, other: Leg) -> Bool {
  crossing = leg.start.moved(leg.heading, leg.start.offset(other.start, leg.heading))
  leg.heading.is_square_to(other.heading)
    and leg.passes_over(Area.of_hole(crossing))
    and other.passes_over(Area.of_hole(crossing))
}

fn do_touch(hole: Hole, other: Hole) -> Bool {
  (hole.column - other.column).abs() <= 1 and (hole.row - other.row).abs() <= 1
}

test "legs cross only where both pass over one hole" {
  level = Leg { start: Hole { column: 1, row: 3 }, heading: :east, steps: 4 }
  upright = Leg { start: Hole { column: 2, row: 5 }, heading: :north, steps: 3 }
  expect do_cross(level, upright) and do_cross(upright, level)
  expect not do_cross(level, Leg { ..upright, steps: 2 })
  expect not do_cross(level, level.reversed())
}
