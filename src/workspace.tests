import ./plan

fn workspace_with(lines: Str) -> Workspace {
  Workspace(plan.parse("board 7 x 5\nmirrors 0\nscreen wall\nbeam laser -> wall\n{lines}"))
}

test "a floating layout has less room as it grows, and ends up centered" {
  var space = workspace_with("source laser")
  space.add_mount(floating_origin)
  expect space.room(floating_origin, :west) == 6 and space.room(floating_origin, :south) == 4

  mark = space.mark()
  space.add_mount(Hole { column: 4, row: 0 })
  expect space.room(floating_origin, :west) == 2 and space.room(floating_origin, :east) == 3
  expect space.on_board(floating_origin) == Hole { column: 2, row: 3 }

  space.restore(mark)
  expect space.room(floating_origin, each(Heading.east, Heading.west)) == 6
}

test "a fixed part or a blocked hole ties the layout to the board" {
  space = workspace_with(each("source laser at 5,2", "source laser\nblocked 5,1 to 6,3"))
  start = Hole { column: 2, row: 2 }
  expect space.room(start, :east) == 2 and space.room(start, :west) == 1
  expect space.on_board(start) == start
  expect not space.is_empty_at(Hole { column: 5, row: 2 })
}

test "a beam takes the holes under it, but doesn't stop another beam" {
  var space = workspace_with("source laser at 1,3")
  space.add_leg(Leg { start: Hole { column: 1, row: 3 }, heading: :east, steps: 4 })
  expect not space.is_empty_at(Hole { column: 3, row: 3 })
  expect space.room(Hole { column: 3, row: 1 }, :south) == 4
}
