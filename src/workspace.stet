// The mounts and legs that the search has put down so far.
//
// If the plan fixes nothing to a hole, the layout floats: it starts at hole 0,0 and may grow in any
// direction until it's as large as the board. That spares the search from trying each layout at
// every position.
import ./bench { Bench, Part }
import ./grid { Area, Heading, Hole, Leg }

pub const floating_origin = Hole { column: 0, row: 0 }

// The holes that a part or a mirror covers, and the clear room that it needs around them.
pub data Mount { at: Hole, body: Area, clear: Int }

// What's ahead of a beam. It can reach `room` holes before an obstacle or the board's edge. No leg
// is longer than `longest`, since one may only go on into a body to end at that part's own hole.
pub data View { room: Int, longest: Int }

pub type Workspace {
  board: Area,
  pub readonly is_floating: Bool,
  extent: Area,  // This has to fit on the board. Unless the layout floats, it's the board itself.
  blocked: List<Area>,
  mounts: List<Mount>,
  legs: List<Leg> = [],
}

// A state that a workspace can go back to.
pub type Mark { extent: Area, mount_count: Size, leg_count: Size }

pub fn Mount.bare(at: Hole, clear: Int) -> Mount { Mount { at, body: Area.of_hole(at), clear } }

pub fn Mount.of_part(bench: Bench, part: Part, at: Hole, heading: Heading) -> Mount {
  Mount { at, body: part.body.area(at, heading), clear: bench.clear_of(part) }
}

pub fn Mount.crowds(self, other: Mount) -> Bool {
  @body.gap(other.body) <= max(@clear, other.clear)
}

// Returns the room that a part takes in every layout, or none if it isn't fixed to a hole.
fn reserved_for(bench: Bench, part: Part) -> Mount? {
  at = try part.at
  Mount { at, body: part.fixed_area() else Area.of_hole(at), clear: bench.clear_of(part) }
}

// The room for the plan's fixed parts is taken from the start.
pub fn Workspace.new(bench: Bench) -> Workspace {
  mounts = bench.parts.filter_map(part => reserved_for(bench, part))
  is_floating = bench.blocked.is_empty() and mounts.is_empty()
  extent = if is_floating { Area.of_hole(floating_origin) } else { bench.board }
  Workspace { board: bench.board, is_floating, extent, blocked: bench.blocked, mounts }
}

pub fn Workspace.item_count(self) -> Int { @blocked.size + @mounts.size + @legs.size }

// Returns the holes that a mount can take without making the layout too large.
pub fn Workspace.allowed(self) -> Area {
  spare_columns = @board.columns() - @extent.columns()
  spare_rows = @board.rows() - @extent.rows()
  Area {
    left: @extent.left - spare_columns,
    top: @extent.top - spare_rows,
    right: @extent.right + spare_columns,
    bottom: @extent.bottom + spare_rows,
  }
}

// Looks along a leg from the mount at `start`, whose own body isn't in the way.
pub fn Workspace.view(self, start: Hole, heading: Heading) -> View {
  allowed = @allowed()
  var room = match heading {
    :east => allowed.right - start.column
    :south => allowed.bottom - start.row
    :west => start.column - allowed.left
    :north => start.row - allowed.top
  }

  for area in @blocked {
    if area.first_hit(start, heading) is some(steps) { room = min(room, steps - 1) }
  }

  var longest = room + 1
  for mount in @mounts {
    if mount.body.first_hit(start, heading) is some(steps) and steps <= room and mount.at != start {
      (room, longest) = (steps - 1, start.offset(mount.at, heading))
    }
  }

  View { room, longest }
}

// Returns true if the hole isn't blocked, has no beam over it, and is far enough from the other
// mounts for one that needs this much clear room.
pub fn Workspace.is_empty_at(self, hole: Hole, clear: Int) -> Bool {
  bare = Mount.bare(hole, clear)
  not @blocked.any(area => area.has(hole))
    and not @mounts.any(other => other.crowds(bare))
    and not @legs.any(leg => leg.passes_over(bare.body))
}

// Returns true if a part's body and its clear room fit. Its own hole has to be empty, or else
// reserved for it.
pub fn Workspace.has_room_for(self, mount: Mount) -> Bool {
  @board.could_hold(@extent.joined(mount.body))
    and not @blocked.any(area => area.overlaps(mount.body))
    and not @mounts.any(other => other.crowds(mount) and other.at != mount.at)
    and not @legs.any(leg => leg.trespasses(mount.body, mount.at))
}

pub fn Workspace.add_mount(edit self, mount: Mount) {
  @mounts.push(mount)
  @extent = @extent.joined(mount.body)
}

pub fn Workspace.add_leg(edit self, leg: Leg) { @legs.push(leg) }

pub fn Workspace.mark(self) -> Mark {
  Mark { extent: @extent, mount_count: @mounts.size, leg_count: @legs.size }
}

pub fn Workspace.restore(edit self, mark: Mark) {
  @extent = mark.extent
  @mounts.truncate(mark.mount_count)
  @legs.truncate(mark.leg_count)
}

// Returns where a hole is on the real board, once a floating layout has been centered on it.
pub fn Workspace.on_board(self, hole: Hole) -> Hole {
  Hole {
    column: hole.column - @extent.left + @board.left + (@board.columns() - @extent.columns()) / 2,
    row: hole.row - @extent.top + @board.top + (@board.rows() - @extent.rows()) / 2,
  }
}
