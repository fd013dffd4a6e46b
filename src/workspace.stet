// The mounts and legs that the search has put down so far.
//
// If the plan fixes nothing to a hole, the layout floats: it starts at hole 0,0 and may grow in any
// direction until it's as large as the board. That spares the search from trying each layout at
// every position.
import ./bench { Bench }
import ./grid { Area, Heading, Hole, Leg }

pub const floating_origin = Hole { column: 0, row: 0 }

pub type Workspace {
  board: Area,
  pub readonly is_floating: Bool,
  extent: Area,  // This has to fit on the board. Unless the layout floats, it's the board itself.
  obstacles: List<Area>,  // These are the blocked areas and the mounts.
  legs: List<Leg>,
}

// A state that a workspace can go back to.
pub type Mark { extent: Area, obstacle_count: Size, leg_count: Size }

// The holes that the plan fixes parts to are taken from the start.
pub fn Workspace.new(bench: Bench) -> Workspace {
  obstacles = bench.blocked + bench.parts.filter_map(part => part.at.map(at => Area.of_hole(at)))
  is_floating = obstacles.is_empty()
  extent = if is_floating { Area.of_hole(floating_origin) } else { bench.board }
  Workspace { board: bench.board, is_floating, extent, obstacles, legs: [] }
}

pub fn Workspace.item_count(self) -> Int { @obstacles.size + @legs.size }

// Returns the holes that a mount can take without making the layout too large.
pub fn Workspace.allowed(self) -> Area {
  spare_columns = @board.columns() - @extent.columns()
  spare_rows = @board.rows() - @extent.rows()
  Area {
    left: @extent.left - spare_columns,
    top: @extent.top - spare_rows,
    right: @extent.right + spare_columns,
    bottom: @extent.bottom + spare_rows,
  }
}

// Returns how many holes ahead of `start` a beam can reach before an obstacle or the board's edge.
pub fn Workspace.room(self, start: Hole, heading: Heading) -> Int {
  allowed = @allowed()
  var room = match heading {
    :east => allowed.right - start.column
    :south => allowed.bottom - start.row
    :west => start.column - allowed.left
    :north => start.row - allowed.top
  }

  for obstacle in @obstacles {
    if obstacle.first_hit(start, heading) is some(steps) { room = min(room, steps - 1) }
  }

  room
}

// Returns true if the hole has no mount, no beam over it and isn't blocked.
pub fn Workspace.is_empty_at(self, hole: Hole) -> Bool {
  not @obstacles.any(area => area.has(hole))
    and not @legs.any(leg => leg.passes_over(Area.of_hole(hole)))
}

pub fn Workspace.add_mount(edit self, hole: Hole) {
  @obstacles.push(Area.of_hole(hole))
  @extent = @extent.including(hole)
}

pub fn Workspace.add_leg(edit self, leg: Leg) { @legs.push(leg) }

pub fn Workspace.mark(self) -> Mark {
  Mark { extent: @extent, obstacle_count: @obstacles.size, leg_count: @legs.size }
}

pub fn Workspace.restore(edit self, mark: Mark) {
  @extent = mark.extent
  @obstacles.truncate(mark.obstacle_count)
  @legs.truncate(mark.leg_count)
}

// Returns where a hole is on the real board, once a floating layout has been centered on it.
pub fn Workspace.on_board(self, hole: Hole) -> Hole {
  Hole {
    column: hole.column - @extent.left + @board.left + (@board.columns() - @extent.columns()) / 2,
    row: hole.row - @extent.top + @board.top + (@board.rows() - @extent.rows()) / 2,
  }
}
