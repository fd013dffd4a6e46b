// Finds a case that's walled in two, which no number of mirrors can mend. The search would have to
// try every route to learn that.
import graph { UnionFind }
import ./bench { Bench }
import ./grid { Area }

// Free holes that are side by side in a row, from column `left` to column `right`.
type Gap { left: Int, right: Int, region: Size }

// Goes down the board, and joins the gaps in each row to those that they touch in the row above.
type Sweep {
  board: Area,
  regions: UnionFind = UnionFind.new(),
  region_count: Size,
  gaps: List<Gap> = [],  // These are the latest row's, from left to right.
}

// Returns true if beams join two fixed parts, directly or through others, and the blocked holes
// leave no route between them.
pub fn is_walled_off(bench: Bench) -> Bool {
  pairs = joined_fixed_parts(bench)
  if pairs.is_empty() { return false }
  regions = regions_of_parts(bench)
  pairs.any(((first, other)) => regions[first] != regions[other])
}

// Pairs the first fixed part of each demonstration with each of its other fixed parts.
fn joined_fixed_parts(bench: Bench) -> List<(Int, Int)> {
  var joined = UnionFind.new(), firsts = Map<Int, Int>(), pairs = List<(Int, Int)>()
  for beam in bench.beams { _ = joined.union(beam.from.part, beam.to.part) }
  for index, part in bench.parts {
    if part.at is none { continue }
    first = firsts.get_or_insert(joined.find(index), index)
    if first != index { pairs.push((first, index)) }
  }

  pairs
}

// Returns a number for each part. Fixed parts have the same one if there's a route between them.
fn regions_of_parts(bench: Bench) -> List<Size> {
  var fixed = Map<Int, List<(Size, Int)>>()  // These are the parts in each row, and their columns.
  for index, part in bench.parts {
    if part.at is some(at) { fixed.get_or_insert(at.row, []).push((index, at.column)) }
  }

  // A board can have a hundred million holes, so rows that are like the one above are skipped.
  var rows =
    [bench.board.top] + fixed.keys() + bench.blocked.flat_map(area => [area.top, area.bottom + 1])
  rows.retain(row => row <= bench.board.bottom)
  rows.sort()
  rows.dedup()

  // Each part starts as a region of its own.
  var sweep = Sweep { board: bench.board, region_count: bench.parts.size }
  var crossing = List<Area>()
  starting = bench.blocked.group_by(area => area.top)
  for row in rows {
    crossing.retain(area => area.bottom >= row)
    if starting.get(row) is some(areas) {
      crossing.extend(areas)
      crossing.sort_by(area => area.left)
    }

    sweep.add_row(crossing)
    for (part, column) in fixed.get(row) else [] { sweep.add_part(part, column) }
  }

  sweep.regions.labels(bench.parts.size)
}

// The areas are those that the row crosses, in the order of their left edges.
fn Sweep.add_row(edit self, blocked: [Area]) {
  above = replace(edit @gaps, [])
  var left = @board.left, passed = 0
  for index in 0..=blocked.size {
    right = if blocked.get(index) is some(area) { area.left - 1 } else { @board.right }
    if left <= right {
      while above.get(passed) is some(gap) and gap.right < left { passed += 1 }
      @add_gap(left, right, above[passed..])
    }

    if blocked.get(index) is some(area) { left = max(left, area.right + 1) }
  }
}

// `above` has the last row's gaps, without those that end before this one starts.
fn Sweep.add_gap(edit self, left: Int, right: Int, above: [Gap]) {
  touching = above[..above.find_where(gap => gap.left > right) else above.size]
  region = touching.first()?.region else @new_region()
  for gap in touching {
    if gap.region != region { _ = @regions.union(region, gap.region) }
  }

  @gaps.push(Gap { left, right, region })
}

fn Sweep.new_region(edit self) -> Size {
  @region_count += 1
  @region_count - 1
}

fn Sweep.add_part(edit self, part: Size, column: Int) {
  gap = @gaps.first_where(gap => gap.left <= column <= gap.right)
    else panic("a plan can't fix a part to a blocked hole")
  _ = @regions.union(part, gap.region)
}
