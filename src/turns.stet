// Lower bounds on the turns that a beam needs. The search prunes with them, so they must never be
// too high, or it would call a plan impossible that isn't.
import ./bounds
import ./grid { Area, Heading, Hole }
import ./layout { Route }

// A hole that a beam has to reach, and the way it must be heading then, if that's settled.
pub data Goal { at: Hole, heading: Heading? }

// Returns the fewest turns that take a beam from `start` to the goal, on an empty, endless board.
pub fn to_reach(start: Hole, heading: Heading, goal: Goal) -> Int {
  claim every route: Route {
    if bounds.leads(route, start, heading, goal) { result <= route.legs.size - 1 }
  }

  ahead = start.offset(goal.at, heading)
  is_in_line = start.offset(goal.at, heading.turned(:right)) == 0
  arrival = goal.heading else {
    return if ahead > 0 {
      if is_in_line { 0 } else { 1 }
    } else if is_in_line {
      3
    } else {
      2
    }
  }

  if arrival.is_square_to(heading) {
    if ahead > 0 and start.offset(goal.at, arrival) > 0 { 1 } else { 3 }
  } else if arrival != heading {
    if is_in_line { 4 } else { 2 }
  } else if is_in_line {
    if ahead > 0 { 0 } else { 4 }
  } else {
    if ahead >= 2 { 2 } else { 4 }
  }
}

// Returns the most steps that a beam can add after its first leg, with this many turns.
pub fn steps_after(board: Area, heading: Heading, turn_count: Int) -> Int {
  claim every route: Route {
    if bounds.folds_on(board, route, heading) and route.legs.size - 1 <= turn_count {
      bounds.steps_of(route.legs[1..]) <= result
    }
  } by {
    bounds.zigzag_is_longest(board, route, heading, turn_count)
  }

  (along, across) = longest_legs(board, heading)
  across * turn_count.ceil_div(2) + along * (turn_count / 2)
}

// Returns the fewest turns that add this many steps after the first leg, or none if no number can.
pub fn to_add(board: Area, heading: Heading, steps: Int) -> Int? {
  claim every route: Route {
    if bounds.folds_on(board, route, heading) and bounds.steps_of(route.legs[1..]) >= steps {
      result is some(turn_count) and turn_count <= route.legs.size - 1
    }
  } by {
    bounds.zigzag_is_longest(board, route, heading, route.legs.size - 1)
  }

  if steps <= 0 { return 0 }
  (along, across) = longest_legs(board, heading)
  if across == 0 { return none }
  pairs = (steps - 1) / (along + across)
  2 * pairs + if steps - pairs * (along + across) <= across { 1 } else { 2 }
}

// Returns the longest leg that fits along the heading, and the longest that fits across it.
fn longest_legs(board: Area, heading: Heading) -> (Int, Int) {
  wide = board.columns() - 1
  tall = board.rows() - 1
  if heading.down == 0 { (wide, tall) } else { (tall, wide) }
}
