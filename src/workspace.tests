import ./bench { Body }
import ./plan

fn workspace_with(lines: Str) -> Workspace {
  Workspace(plan.parse("board 7 x 5\nmirrors 0\nscreen wall\nbeam laser -> wall\n{lines}"))
}

test "a floating layout has less room as it grows, and ends up centered" {
  var space = workspace_with("source laser")
  space.add_mount(Mount.bare(floating_origin, 0))
  expect space.view(floating_origin, :west).room == 6
    and space.view(floating_origin, :south).room == 4

  mark = space.mark()
  space.add_mount(Mount.bare(Hole { column: 4, row: 0 }, 0))
  expect space.view(floating_origin, :west).room == 2
    and space.view(floating_origin, :east).room == 3
  expect space.on_board(floating_origin) == Hole { column: 2, row: 3 }

  space.restore(mark)
  expect space.view(floating_origin, each(Heading.east, Heading.west)).room == 6
}

test "a fixed part or a blocked hole ties the layout to the board" {
  space = workspace_with(each("source laser at 5,2", "source laser\nblocked 5,1 to 6,3"))
  start = Hole { column: 2, row: 2 }
  expect space.view(start, :east).room == 2 and space.view(start, :west).room == 1
  expect space.on_board(start) == start
  expect not space.is_empty_at(Hole { column: 5, row: 2 }, 0)
}

test "a beam takes the holes under it, but doesn't stop another beam" {
  var space = workspace_with("source laser at 1,3")
  space.add_leg(Leg { start: Hole { column: 1, row: 3 }, heading: :east, steps: 4 })
  expect not space.is_empty_at(Hole { column: 3, row: 3 }, 0)
  expect space.view(Hole { column: 3, row: 1 }, :south).room == 4
}

test "a body stops a beam, unless the leg starts or ends at that part's own hole" {
  var space = workspace_with("source laser at 1,3")
  at = Hole { column: 5, row: 3 }
  space.add_mount(Mount { at, body: Body { before: 2, beside: 1 }.area(at, :east), clear: 0 })
  expect space.view(Hole { column: 1, row: 3 }, :east) == View { room: 1, longest: 4 }
  expect space.view(at, :west).room == 3
  expect space.view(Hole { column: 4, row: 1 }, :south).room == 0
}

test "a floating layout is centered with its bodies, and they have to fit on the board" {
  var space = workspace_with("source laser")
  tube = Mount {
    at: floating_origin,
    body: Body { before: 4 }.area(floating_origin, :east),
    clear: 9,
  }

  expect space.has_room_for(tube)
  expect not space.has_room_for(Mount {
    ..tube,
    body: Body { before: 4, after: 3 }.area(tube.at, :east),
  })

  space.add_mount(tube)
  expect space.on_board(floating_origin) == Hole { column: 6, row: 3 }
}
