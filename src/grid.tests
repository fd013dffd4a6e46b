type Small = Int where -4 <= it <= 4
type Steps = Int where 1 <= it <= 9

test "a right turn is clockwise, and a left turn undoes it" {
  expect Heading.east.turned(:right) == :south
  heading = each(Heading.all)
  expect heading.turned(:right).turned(:left) == heading
  expect heading.turned(:right).is_square_to(heading)
}

test "passing over an area agrees with walking the leg" (
  corner: (Small, Small),
  other: (Small, Small),
  heading: Heading,
  steps: Steps,
) {
  area = Area.of_hole(Hole { column: corner.0, row: corner.1 })
    .including(Hole { column: other.0, row: other.1 })
  leg = Leg { start: Hole { column: 0, row: 0 }, heading, steps }
  var is_met = false
  for step in 1..steps {
    if area.has(leg.start.moved(heading, step)) { is_met = true }
  }

  expect leg.passes_over(area) == is_met
  expect leg.reversed().passes_over(area) == is_met
}

test "an offset is measured along the heading" {
  start = Hole { column: 2, row: 5 }
  other = Hole { column: 6, row: 4 }
  expect start.offset(other, :east) == 4 and start.offset(other, :south) == -1
  expect start.distance(other) == 5
}

test "the gap between areas counts a diagonal step as one, and is 0 if they overlap" {
  area = Area { left: 2, top: 2, right: 4, bottom: 3 }
  (column, row, gap) = each((3, 3, 0), (5, 4, 1), (1, 1, 1), (7, 4, 3), (3, 7, 4))
  other = Area.of_hole(Hole { column, row })
  expect area.gap(other) == gap and other.gap(area) == gap
  expect area.holds(other) == (gap == 0)
}
