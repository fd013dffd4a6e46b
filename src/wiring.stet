// How the beams hang together, which decides the order that the search lays them in.
import ./bench { Beam, Bench, End }
import ./lengths { Equations }

// The search lays the hardest beams first. If it began with an easy one, it would try each of that
// beam's many routes again whenever a hard one failed.
pub type Tightness =
  | closed    // It's in a loop, or on the way from one loop or fixed part to another.
  | measured  // It's in a spacing or a match, or on the way to a beam that is.
  | loose

// A beam as the search lays it, which may be against the light. It runs from `near` to `far`.
pub data Link { beam: Int, near: End, far: End }

pub type Wiring {
  pub readonly links: List<List<Link>>,     // For each part, these are the links that start at it.
  pub readonly tightness: List<Tightness>,  // There's one for each beam.
}

pub fn Wiring.of(bench: Bench, equations: Equations) -> Wiring {
  var links = List.filled(bench.parts.size, List<Link>())
  for index, beam in bench.beams {
    links[beam.from.part].push(Link { beam: index, near: beam.from, far: beam.to })
    links[beam.to.part].push(Link { beam: index, near: beam.to, far: beam.from })
  }

  dangling = find_dangling(bench, links, _ => true)
  loose = find_dangling(bench, links, beam => not equations.mention(beam))
  tightness = List.filled_by(bench.beams.size, beam => {
    if loose.has(beam) { Tightness.loose } else if dangling.has(beam) { :measured } else { :closed }
  })

  Wiring { links, tightness }
}

// Returns the beams that can be pruned away one at a time, each from a part that isn't fixed to a
// hole and has no other beam left.
fn find_dangling(bench: Bench, links: [List<Link>], may_prune: fn(Int) -> Bool) -> Set<Int> {
  var pruned = Set<Int>(), pending = List.filled_by(bench.parts.size, part => part)
  while pending.pop() is some(part) {
    [link] = links[part].filter(link => not pruned.has(link.beam)) else continue
    if bench.parts[part].at is none and may_prune(link.beam) {
      pruned.add(link.beam)
      pending.push(link.far.part)
    }
  }

  pruned
}
