// What's true of every route, whatever the board's size. The search's shortcuts claim that they
// never rule out such a route, and these are the words and lemmas for those claims.
import ./grid { Area, Heading, Hole, Leg }
import ./layout { Route }
import ./promises { is_at_step, is_unbroken }
import ./turns { Goal }

// Does the route set off from `start` with this heading, and end as the goal asks?
pub spec fn leads(route: Route, start: Hole, heading: Heading, goal: Goal) -> Bool {
  first = route.legs.first() else return false
  last = route.legs[route.legs.size - 1]
  is_unbroken(route)
    and first.start == start
    and first.heading == heading
    and is_at_step(last, last.steps, goal.at)
    and if goal.heading is some(arrival) { last.heading == arrival }
}

pub spec fn steps_of(legs: [Leg]) -> Int { legs.sum(leg => leg.steps) }

pub spec fn is_level(heading: Heading) -> Bool { heading.down == 0 }

// Does the route set off with this heading, and is each leg short enough to lie on the board?
pub spec fn folds_on(board: Area, route: Route, heading: Heading) -> Bool {
  board.left <= board.right
    and board.top <= board.bottom
    and is_unbroken(route)
    and route.legs[0].heading == heading
    and every leg in route.legs { leg.steps <= span(board, is_level(leg.heading)) }
}

pub spec fn span(board: Area, is_across: Bool) -> Int {
  if is_across { board.right - board.left } else { board.bottom - board.top }
}

// This is the length of a zigzag from edge to edge, without its first leg.
pub spec fn zigzag(board: Area, heading: Heading, turn_count: Int) -> Int {
  span(board, not is_level(heading)) * ((turn_count + 1) / 2)
    + span(board, is_level(heading)) * (turn_count / 2)
}

// Legs are level and upright by turns.
pub proof fn legs_alternate(route: Route, index: Int) {
  require is_unbroken(route), 0 <= index < route.legs.size
  claim (is_level(route.legs[index].heading) == is_level(route.legs[0].heading)) == (index % 2 == 0)

  if index > 0 { legs_alternate(route, index - 1) }
}

// No route is longer than the zigzag with as many turns, or more.
pub proof fn zigzag_is_longest(board: Area, route: Route, heading: Heading, turn_count: Int) {
  require folds_on(board, route, heading), turn_count >= 0
  claim steps_of(route.legs[1..min(turn_count + 1, route.legs.size)])
    <= zigzag(board, heading, turn_count)

  if turn_count > 0 {
    zigzag_is_longest(board, route, heading, turn_count - 1)

    if turn_count < route.legs.size { legs_alternate(route, turn_count) }
  }
}

// A route is at least as long as the shortest way between its ends, and longer by an even number.
pub proof fn detours_are_even(route: Route, count: Int, end: Hole) {
  require is_unbroken(route), 1 <= count <= route.legs.size
  require is_at_step(route.legs[count - 1], route.legs[count - 1].steps, end)
  claim detour(route.legs[..count], end) >= 0 and detour(route.legs[..count], end) % 2 == 0

  if count > 1 {
    detours_are_even(route, count - 1, route.legs[count - 1].start)
  }
}

pub spec fn detour(legs: [Leg], end: Hole) -> Int {
  first = legs.first() else return 0
  steps_of(legs) - (end.column - first.start.column).abs() - (end.row - first.start.row).abs()
}
