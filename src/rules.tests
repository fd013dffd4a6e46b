import random
import ./bench { Body, Reach }
import ./grid { Heading }
import ./plan
import ./testing/bulk { enlarged }
import ./testing/exhibits { bulky_exhibit }
import ./testing/model

// The layout below is a Mach-Zehnder interferometer, with m for a mirror:
//
//     L - A - m .
//     . . | . | .
//     . . m - B W
const interferometer = """
  source laser
  splitter a
  splitter b
  screen wall
  beam laser -> a.through -> b.side
  beam a.reflect -> b.through -> wall
  """

fn hole(column: Int, row: Int) -> Hole { Hole { column, row } }

fn leg(column: Int, row: Int, heading: Heading, steps: Int) -> Leg {
  Leg { start: hole(column, row), heading, steps }
}

fn good_layout() -> Layout {
  Layout {
    poses: [
      Pose { at: hole(1, 1), heading: :east },
      Pose { at: hole(3, 1), heading: :east, hand: :right },
      Pose { at: hole(5, 3), heading: :east, hand: :right },
      Pose { at: hole(6, 3), heading: :east },
    ],
    routes: [
      Route { legs: [leg(1, 1, :east, 2)] },
      Route { legs: [leg(3, 1, :east, 2), leg(5, 1, :south, 2)] },
      Route { legs: [leg(3, 1, :south, 2), leg(3, 3, :east, 2)] },
      Route { legs: [leg(5, 3, :east, 1)] },
    ],
  }
}

fn flaw_of(lines: Str, layout: Layout = good_layout()) -> Flaw? {
  bench = plan.parse("{interferometer}\n{lines}")
  _ = check_layout(bench, layout) catch flaw { return flaw }
  none
}

const roomy = "board 9 x 9\nmirrors 9\n"

test "a layout that just fits is accepted" {
  limits = "board 6 x 3\nmirrors 2\nblocked 4,2\nspacing laser -> a 2\nspacing a.through -> b 4.."
  expect flaw_of("{limits}\nmatch a.through -> b = a.reflect -> b") is none
}

test "a layout that breaks one of the plan's limits is refused" {
  expect flaw_of("board 5 x 3\nmirrors 2") == :misplaced_mount
  expect flaw_of("board 6 x 3\nmirrors 1") == :too_many_mirrors
  expect flaw_of("{roomy}blocked 5,1") == :misplaced_mount
  expect flaw_of("{roomy}blocked 5,2") == :obstructed_beam
  expect flaw_of("{roomy}spacing laser -> a {each("1", "3..")}") == :wrong_spacing
  expect flaw_of("{roomy}match laser -> a = b -> wall") == :unequal_paths
}

test "a part stays where and how the plan fixed it" {
  var bench = plan.parse("{interferometer}\n{roomy}")
  if each(true, false) { bench.parts[0].at = hole(2, 1) } else { bench.parts[0].heading = :west }
  expect check_layout(bench, good_layout()) fails :misplaced_mount
}

test "a reflector is one of the builder's mirrors" {
  var bench = plan.parse("{interferometer}\nboard 6 x 3\nmirrors 2")
  bench.parts[3].kind = :reflector
  expect check_layout(bench, good_layout()) fails :too_many_mirrors
}

test "a part that's turned the wrong way breaks its beam" {
  var layout = good_layout()
  edit pose = layout.poses[each(0..4)]
  pose.heading = each(Heading.north, Heading.south, Heading.west)
  expect flaw_of(roomy, layout) == :broken_beam
}

test "a splitter that reflects the wrong way breaks its beam" {
  var layout = good_layout()
  layout.poses[each(1, 2)].hand = :left
  expect flaw_of(roomy, layout) == :broken_beam
}

test "a beam can't stop short, be missing or go straight through a mirror" {
  var layout = good_layout()
  layout.routes[0].legs =
    each([leg(1, 1, :east, 1)], [], [leg(1, 1, :east, 1), leg(2, 1, :east, 1)])
  expect flaw_of(roomy, layout) == :broken_beam
  _ = layout.routes.pop()
  expect flaw_of(roomy, layout) == :incomplete
}

test "a mount can't stand in another beam, or in another mount's hole" {
  (column, flaw) = each((4, Flaw.obstructed_beam), (3, Flaw.misplaced_mount))
  var layout = good_layout()
  layout.poses[3] = Pose { at: hole(column, 3), heading: :north }
  layout.routes[3].legs = [
    leg(5, 3, :east, 1),
    leg(6, 3, :south, 1),
    leg(6, 4, :west, 6 - column),
    leg(column, 4, :north, 1),
  ]
  expect flaw_of(roomy, layout) == flaw
}

// The laser is at 2,3, and its beam turns at 6,3, 6,5 and 3,5 to reach the wall at 3,7:
//
//     . L - - - m
//     . . . . . |
//     . . m - - m
//     . . | . . .
//     . . W . . .
fn flaw_with(laser: Part, wall: Part, clearance: Reach = 0, lines: Str = "") -> Flaw? {
  bench =
    plan.parse("board 7 x 8\nmirrors 3\nsource laser\nscreen wall\nbeam laser -> wall\n{lines}")
  legs: List<Leg> = [
    leg(2, 3, :east, 4),
    leg(6, 3, :south, 2),
    leg(6, 5, :west, 3),
    leg(3, 5, :south, 2),
  ]
  layout = Layout {
    poses: [Pose { at: hole(2, 3), heading: :east }, Pose { at: hole(3, 7), heading: :south }],
    routes: [Route { legs }],
  }

  _ = check_layout(Bench { ..bench, parts: [laser, wall], clearance }, layout) catch flaw {
    return flaw
  }

  none
}

fn source(body: Body, clear: Reach? = none) -> Part {
  Part { name: "laser", kind: :source, body, clear }
}

fn screen(body: Body, clear: Reach? = none) -> Part {
  Part { name: "wall", kind: :screen, body, clear }
}

test "a body turns with its part, and has to be on the board and off blocked holes" {
  laser = source(Body { before: 1, after: 3, beside: 1 })
  wall = screen(Body { before: 1, after: 1, beside: 2 })
  expect flaw_with(laser, wall) is none
  expect flaw_with(source(Body { before: 2 }), wall) == :misplaced_body
  expect flaw_with(laser, screen(each(Body { after: 2 }, Body { beside: 3 }))) == :misplaced_body
  expect flaw_with(laser, wall, lines: "blocked {each("1,2", "5,8")}") == :misplaced_body
}

test "a body covers no mirror and no other body" {
  expect flaw_with(source(Body { after: 4 }), screen(Body {})) == :too_close
  expect flaw_with(source(Body {}), screen(Body { before: 2 })) == :too_close

  var bench = plan.parse("{interferometer}\n{roomy}")
  bench.parts[2].body.after = 1
  expect check_layout(bench, good_layout()) fails :too_close
}

test "a beam can't cross a body again, even its own part's" {
  var bench = plan.parse("board 5 x 5\nmirrors 2\nsource laser\nscreen wall\nbeam laser -> wall")
  layout = Layout {
    poses: [Pose { at: hole(3, 3), heading: :east }, Pose { at: hole(1, 4), heading: :west }],
    routes: [Route { legs: [leg(3, 3, :east, 2), leg(5, 3, :south, 1), leg(5, 4, :west, 4)] }],
  }

  bench.parts[0].body = Body { before: 1, after: 1 }
  expect check_layout(bench, layout) succeeds
  bench.parts[0].body.beside = 1
  expect check_layout(bench, layout) fails :crossed_body
}

test "clear room is kept from bodies and mirrors, and the larger number applies" {
  bare = Body {}
  expect flaw_with(source(bare), screen(bare), clearance: 1, lines: "blocked 1,3") is none
  expect flaw_with(source(bare, 0), screen(bare, 0), clearance: 2) == :too_close
  expect flaw_with(source(bare, 2), screen(bare)) == :too_close
  expect flaw_with(source(Body { after: 3 }, 0), screen(bare, 0), clearance: 1) == :too_close

  var bench = plan.parse("{interferometer}\n{roomy}")
  bench.parts[each(2, 3)].clear = 1
  expect check_layout(bench, good_layout()) fails :too_close
}

test "the check agrees with the model, on layouts that only just have room or only just lack it" {
  set_time_limit(240s)
  var refused = 0
  for seed in 0..150 {
    made = bulky_exhibit(u64(seed))
    expect check_layout(made.bench, made.layout) succeeds
    var rng = random.new(u64(seed))
    for _ in 0..10 {
      larger = enlarged(made.bench, edit rng)
      if model.has_room(larger, made.layout) {
        expect check_layout(larger, made.layout) succeeds
      } else {
        expect check_layout(larger, made.layout) fails _
        refused += 1
      }
    }
  }

  expect 300 <= refused <= 1200  // Both verdicts are well tried.
}
