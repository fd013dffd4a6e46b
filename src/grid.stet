// Geometry on a pegboard. Columns run east and rows run south, and both count from 1.
import ./promises

pub data Hole { column: Int, row: Int }

pub type Hand = left | right

pub table Heading | across: Int | down: Int {
  east            | 1           | 0
  south           | 0           | 1
  west            | -1          | 0
  north           | 0           | -1
}

// A rectangle of holes, which includes its edges.
pub data Area { left: Int, top: Int, right: Int, bottom: Int }

// A straight stretch of a beam.
pub data Leg { start: Hole, heading: Heading, steps: Int }

pub table Heading.turned(self, hand: Hand) -> Heading {
  :east  | :right => :south
  :south | :right => :west
  :west  | :right => :north
  :north | :right => :east
  :east  | :left  => :north
  :north | :left  => :west
  :west  | :left  => :south
  :south | :left  => :east
}

pub fn Heading.reversed(self) -> Heading {
  claim result.across == -@across and result.down == -@down

  @turned(:right).turned(:right)
}

pub fn Heading.is_square_to(self, other: Heading) -> Bool {
  claim result == (@across * other.across + @down * other.down == 0)

  (@across == 0) != (other.across == 0)
}

pub fn Hole.text(self) -> Text { "{@column},{@row}" }

pub fn Hole.moved(self, heading: Heading, steps: Int) -> Hole {
  Hole { column: @column + heading.across * steps, row: @row + heading.down * steps }
}

// Returns the number of steps on the shortest way to `other` along the grid.
pub fn Hole.distance(self, other: Hole) -> Int {
  (other.column - @column).abs() + (other.row - @row).abs()
}

// Returns how much further along `heading` the other hole is. That's negative if it's behind.
pub fn Hole.offset(self, other: Hole, heading: Heading) -> Int {
  (other.column - @column) * heading.across + (other.row - @row) * heading.down
}

pub fn Area.of_hole(hole: Hole) -> Area {
  Area { left: hole.column, top: hole.row, right: hole.column, bottom: hole.row }
}

pub fn Area.including(self, hole: Hole) -> Area {
  Area {
    left: min(@left, hole.column),
    top: min(@top, hole.row),
    right: max(@right, hole.column),
    bottom: max(@bottom, hole.row),
  }
}

// Returns the smallest area that holds both.
pub fn Area.joined(self, other: Area) -> Area {
  @including(other.top_left()).including(other.bottom_right())
}

pub fn Area.top_left(self) -> Hole { Hole { column: @left, row: @top } }
pub fn Area.bottom_right(self) -> Hole { Hole { column: @right, row: @bottom } }
pub fn Area.columns(self) -> Int { @right - @left + 1 }
pub fn Area.rows(self) -> Int { @bottom - @top + 1 }

pub fn Area.has(self, hole: Hole) -> Bool {
  @left <= hole.column <= @right and @top <= hole.row <= @bottom
}

pub fn Area.holds(self, other: Area) -> Bool {
  @has(other.top_left()) and @has(other.bottom_right())
}

pub fn Area.overlaps(self, other: Area) -> Bool {
  claim result == any hole: Hole { @has(hole) and other.has(hole) }

  corner = Hole { column: max(@left, other.left), row: max(@top, other.top) }
  @has(corner) and other.has(corner)
}

// Returns true if the other area would fit in this one, were it slid into place.
pub fn Area.could_hold(self, other: Area) -> Bool {
  other.columns() <= @columns() and other.rows() <= @rows()
}

// Returns the steps between the nearest holes of two areas, where a diagonal step counts as one.
// That's 0 if they overlap.
pub fn Area.gap(self, other: Area) -> Int {
  across = max(other.left - @right, @left - other.right)
  down = max(other.top - @bottom, @top - other.bottom)
  max(max(across, down), 0)
}

// Returns true if each hole of one area is more than `room` holes from all of the other's.
pub fn Area.is_apart(self, other: Area, room: Int) -> Bool {
  claim if @has(@top_left()) and other.has(other.top_left()) and room >= 0 {
    result == every far: Hole {
      if other.has(far) {
        every own: Hole {
          if @has(own) { promises.are_apart(own, far, room) }
        }
      }
    }
  }

  // These are the two nearest holes.
  spec near = @nearest_to(other.top_left())
  spec far = other.nearest_to(near)
  is_far = @gap(other) > room
  prove if @has(@top_left()) and other.has(other.top_left()) and room >= 0 {
    @has(near) and other.has(far) and promises.are_apart(near, far, room) == is_far
  }

  is_far
}

spec fn Area.nearest_to(self, hole: Hole) -> Hole {
  Hole { column: min(max(hole.column, @left), @right), row: min(max(hole.row, @top), @bottom) }
}

// Returns the number of steps after which a ray from `start` is first in the area, or none if it
// misses. The start itself doesn't count.
pub fn Area.first_hit(self, start: Hole, heading: Heading) -> Int? {
  (is_in_line, nearest, furthest) = match heading {
    :east => (@top <= start.row <= @bottom, @left - start.column, @right - start.column)
    :west => (@top <= start.row <= @bottom, start.column - @right, start.column - @left)
    :south => (@left <= start.column <= @right, @top - start.row, @bottom - start.row)
    :north => (@left <= start.column <= @right, start.row - @bottom, start.row - @top)
  }

  steps = max(nearest, 1)
  if is_in_line and steps <= furthest { steps } else { none }
}

pub fn Leg.end(self) -> Hole { @start.moved(@heading, @steps) }

pub fn Leg.has_end_at(self, hole: Hole) -> Bool { @start == hole or @end() == hole }

// Returns the same stretch, for light that goes the other way.
pub fn Leg.reversed(self) -> Leg {
  Leg { start: @end(), heading: @heading.reversed(), steps: @steps }
}

// Returns true if any hole strictly between the leg's two ends is in the area.
pub fn Leg.passes_over(self, area: Area) -> Bool {
  claim result == any hole: Hole { promises.crosses(self, hole) and area.has(hole) }

  prove if area.first_hit(@start, @heading) is some(steps) {
    promises.is_at_step(self, steps, @start.moved(@heading, steps))
      and area.has(@start.moved(@heading, steps))
  }

  area.first_hit(@start, @heading) is some(steps) and steps < @steps
}

// Returns true if the leg passes over a part's body, and neither starts nor ends at its own hole.
pub fn Leg.trespasses(self, body: Area, own: Hole) -> Bool {
  @passes_over(body) and not @has_end_at(own)
}
