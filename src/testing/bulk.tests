// Makes benches with bodies and clear room that are known to fit. It spreads an exhibit out, and
// then grows each body and clear room for as long as the model finds the layout sound.
import random
import ../bench { Bench, Part }
import ../grid { Area, Hole }
import ../rules
import ./exhibits { Exhibit, Fit, exhibit }
import ./model

// The exhibit has about a dozen parts, on a board of up to 44 x 29 holes.
pub fn bulky_exhibit(seed: u64, fit: Fit) -> Exhibit {
  var rng = random.stream(seed, 4)
  made = exhibit(seed, fit, rng.between(8, 14), rng.between(8, 14), rng.between(6, 9))
  with_bulk(spread(made, rng.between(1, 3), rng.below(3)), seed)
}

// Multiplies every distance by `scale`, and adds a border of empty holes.
pub fn spread(take made: Exhibit, scale: Int, border: Int) -> Exhibit {
  Exhibit { bench, layout } = take made
  var wide = Exhibit { bench, layout }
  corner = moved(wide.bench.board.bottom_right(), scale, 2 * border)
  wide.bench.board = Area.of_hole(Hole { column: 1, row: 1 }).including(corner)
  for edit area in wide.bench.blocked {
    area = Area.of_hole(moved(area.top_left(), scale, border))
      .including(moved(area.bottom_right(), scale, border))
  }

  for edit part in wide.bench.parts { part.at = part.at.map(at => moved(at, scale, border)) }
  for edit spacing in wide.bench.spacings {
    spacing.least *= scale
    spacing.most = spacing.most.map(most => most * scale)
  }

  for edit pose in wide.layout.poses { pose.at = moved(pose.at, scale, border) }
  for edit route in wide.layout.routes {
    for edit leg in route.legs {
      leg.start = moved(leg.start, scale, border)
      leg.steps *= scale
    }
  }

  wide
}

fn moved(hole: Hole, scale: Int, border: Int) -> Hole {
  Hole { column: (hole.column - 1) * scale + 1 + border, row: (hole.row - 1) * scale + 1 + border }
}

pub fn with_bulk(take made: Exhibit, seed: u64) -> Exhibit {
  var rng = random.stream(seed, 5), bench = made.bench
  for _ in 0..rng.between(1, 4) * bench.parts.size {
    larger = enlarged(bench, edit rng)
    if model.has_room(larger, made.layout) { bench = larger }
  }

  Exhibit { bench, layout: made.layout }
}

// Returns the bench with one body or clear room a hole larger, whether or not that fits.
pub fn enlarged(bench: Bench, edit rng: random.Rng) -> Bench {
  var larger = copy bench
  if rng.chance(0.05) {
    larger.clearance += 1
    return larger
  }

  edit part = larger.parts[rng.below(bench.parts.size)]
  match rng.below(7) {
    0 | 1 => part.body.before += 1
    2 | 3 => part.body.after += 1
    4 | 5 => part.body.beside += 1
    else => part.clear = if part.clear is some(clear) { clear + 1 } else { 0 }
  }

  larger
}

test "the check agrees with the model, on layouts that only just have room or only just lack it" {
  set_time_limit(240s)
  var refused = 0
  for seed in 0..150 {
    made = bulky_exhibit(u64(seed), Fit.all[seed % 3])
    expect rules.check_layout(made.bench, made.layout) succeeds
    var rng = random.new(u64(seed))
    for _ in 0..10 {
      larger = enlarged(made.bench, edit rng)
      if model.has_room(larger, made.layout) {
        expect rules.check_layout(larger, made.layout) succeeds
      } else {
        expect rules.check_layout(larger, made.layout) fails _
        refused += 1
      }
    }
  }

  expect 300 <= refused <= 1200  // Both verdicts are well tried.
}

test "bulky exhibits have many bodies, and clear room of both kinds" {
  benches = List.filled_by(100, seed => bulky_exhibit(u64(seed), Fit.all[seed % 3]).bench)
  expect benches.count(bench => bench.parts.count(part => part.has_body()) >= 6) >= 40
  expect benches.count(bench => bench.clearance > 0) >= 15
  expect benches.count(bench => bench.parts.any(part => (part.clear else 0) > 0)) >= 15
}
