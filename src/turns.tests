import ./grid { Hand }

type Side = Int where 2 <= it <= 9

test "the fewest turns agree with trying every route" {
  start = Hole { column: 0, row: 0 }
  heading = each(Heading.all)
  var fewest = Map<Goal, Int>(), heads = Set.of([(start, heading)])
  for turn_count in 0..=4 {
    var next = Set<(Hole, Heading)>()
    for (hole, way) in heads {
      for steps in 1..=6 {
        at = hole.moved(way, steps)
        _ = fewest.get_or_insert(Goal { at, heading: way }, turn_count)
        _ = fewest.get_or_insert(Goal { at, heading: none }, turn_count)
        for hand in Hand.all { next.add((at, way.turned(hand))) }
      }
    }

    heads = next
  }

  nearby = Area { left: -3, top: -3, right: 3, bottom: 3 }
  expect fewest.count((goal, _) => nearby.has(goal.at)) == 7 * 7 * 5
  for goal, turn_count in fewest {
    if nearby.has(goal.at) { expect to_reach(start, heading, goal) == turn_count }
  }
}

test "the turns that add some steps are enough, and one fewer isn't" (
  columns: Side,
  rows: Side,
  heading: Heading,
  steps: u8,
) {
  board = Area { left: 1, top: 1, right: columns, bottom: rows }
  turn_count = to_add(board, heading, steps) else panic("a beam can turn on this board")
  expect steps_after(board, heading, turn_count) >= steps
  expect turn_count == 0 or steps_after(board, heading, turn_count - 1) < steps
}

test "a beam can't turn on a board with one row" {
  board = Area { left: 1, top: 1, right: 9, bottom: 1 }
  expect to_add(board, :east, 0) == 0 and to_add(board, :east, 1) is none
}
