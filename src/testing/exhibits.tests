// Makes exhibits, which are benches that come with a layout, and so are known to fit.
import random
import ../bench { Bench }
import ../layout { Layout }
import ../rules
import ./bulk { spread, with_bulk }
import ./grower { grow_exhibit }

pub data Exhibit { bench: Bench, layout: Layout }

// A `tight` bench has no spare mirror or edge, and an exact spacing on each beam. A `pinned` one
// fixes most of its parts too. They have few layouts, so a search that wrongly skips one may well
// find no other.
pub type Leeway = roomy | tight | pinned

// Unless a test asks for one leeway, the seeds take turns at all three.
fn leeway_for(seed: u64) -> Leeway { Leeway.all[Int(seed % 3)] }

// The exhibit has up to about `most_parts` parts, on a board no larger than `columns` by `rows`.
pub fn sized_exhibit(seed: u64, most_parts: Int, columns: Int, rows: Int) -> Exhibit {
  grow_exhibit(seed, leeway_for(seed), most_parts, columns, rows)
}

// The exhibit has up to 30 parts or so, on a board of up to 30 x 20 holes.
pub fn large_exhibit(seed: u64, leeway: Leeway? = none) -> Exhibit {
  var rng = random.stream(seed, 1)
  chosen = leeway else leeway_for(seed)
  grow_exhibit(seed, chosen, rng.between(8, 30), rng.between(8, 30), rng.between(8, 20))
}

// The exhibit has about a dozen parts with bodies and clear room, on up to 44 x 29 holes.
pub fn bulky_exhibit(seed: u64, leeway: Leeway? = none) -> Exhibit {
  var rng = random.stream(seed, 4)
  chosen = leeway else leeway_for(seed)
  made = grow_exhibit(seed, chosen, rng.between(8, 14), rng.between(8, 14), rng.between(6, 9))
  with_bulk(spread(made, rng.between(1, 3), rng.below(3)), seed)
}

pub fn large_or_bulky_exhibit(seed: u64) -> Exhibit {
  if seed % 2 == 0 { large_exhibit(seed) } else { bulky_exhibit(seed) }
}

test "an exhibit's own layout passes the check, so the exhibit is known to fit" {
  for seed in 0..300 {
    made = large_exhibit(u64(seed))
    expect rules.check_layout(made.bench, made.layout) succeeds
  }
}

test "exhibits are large, and have loops, several matches and several blocked areas" {
  benches = List.filled_by(100, seed => large_exhibit(u64(seed)).bench)
  expect benches.count(bench => bench.parts.size >= 20) >= 20
  expect benches.count(bench => bench.beams.size >= bench.parts.size) >= 20
  expect benches.count(bench => bench.matches.size >= 2) >= 20
  expect benches.count(bench => bench.blocked.size >= 2) >= 20
  expect benches.count(bench => bench.reflector_count() > 0) >= 20
  expect benches.count(bench => bench.parts.count(part => part.kind is :source) > 1) >= 20
  expect benches.count(
    bench => bench.blocked.is_empty() and bench.parts.all(part => part.at is none)
  ) >= 20
}

test "bulky exhibits have many bodies, and clear room of both kinds" {
  benches = List.filled_by(100, seed => bulky_exhibit(u64(seed)).bench)
  expect benches.count(bench => bench.parts.count(part => part.has_body()) >= 6) >= 40
  expect benches.count(bench => bench.clearance > 0) >= 15
  expect benches.count(bench => bench.parts.any(part => (part.clear else 0) > 0)) >= 15
}
