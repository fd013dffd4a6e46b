// Gives an exhibit bodies and clear room, so that it's still known to fit.
import random
import ../bench { Bench }
import ../grid { Area, Hole }
import ./exhibits { Exhibit }
import ./model

// Multiplies every distance by `scale`, and adds a border of empty holes.
pub fn spread(take made: Exhibit, scale: Int, border: Int) -> Exhibit {
  Exhibit { bench, layout } = take made
  var wide = Exhibit { bench, layout }
  corner = moved(wide.bench.board.bottom_right(), scale, 2 * border)
  wide.bench.board = Area.of_hole(Hole { column: 1, row: 1 }).including(corner)
  for edit area in wide.bench.blocked {
    area = Area.of_hole(moved(area.top_left(), scale, border))
      .including(moved(area.bottom_right(), scale, border))
  }

  for edit part in wide.bench.parts { part.at = part.at.map(at => moved(at, scale, border)) }
  for edit spacing in wide.bench.spacings {
    spacing.least *= scale
    spacing.most = spacing.most.map(most => most * scale)
  }

  for edit pose in wide.layout.poses { pose.at = moved(pose.at, scale, border) }
  for edit route in wide.layout.routes {
    for edit leg in route.legs {
      leg.start = moved(leg.start, scale, border)
      leg.steps *= scale
    }
  }

  wide
}

fn moved(hole: Hole, scale: Int, border: Int) -> Hole {
  Hole { column: (hole.column - 1) * scale + 1 + border, row: (hole.row - 1) * scale + 1 + border }
}

// Grows bodies and clear room for as long as the model finds the layout sound.
pub fn with_bulk(take made: Exhibit, seed: u64) -> Exhibit {
  var rng = random.stream(seed, 5), bench = made.bench
  for _ in 0..rng.between(1, 4) * bench.parts.size {
    larger = enlarged(bench, edit rng)
    if model.has_room(larger, made.layout) { bench = larger }
  }

  Exhibit { bench, layout: made.layout }
}

// Returns the bench with one body or clear room a hole larger, whether or not that fits.
pub fn enlarged(bench: Bench, edit rng: random.Rng) -> Bench {
  var larger = copy bench
  if rng.chance(0.05) {
    larger.clearance += 1
    return larger
  }

  edit part = larger.parts[rng.below(bench.parts.size)]
  match rng.below(7) {
    0 | 1 => part.body.before += 1
    2 | 3 => part.body.after += 1
    4 | 5 => part.body.beside += 1
    else => part.clear = if part.clear is some(clear) { clear + 1 } else { 0 }
  }

  larger
}
