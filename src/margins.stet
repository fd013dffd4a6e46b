// How short a leg can be, given the bodies and the clear room at its ends. The search prunes with
// this, so it must never be too high.
part proofs/margins

import ./bench { Beam, Bench, End, Reach }
import ./bounds
import ./grid { Hole, Leg }
import ./layout { Layout, Pose }
import ./promises

// A mount's body covers `reach` holes of a leg that ends at it, and its clear room is beyond that.
pub data Margin { reach: Reach = 0, clear: Reach = 0 }

pub fn at_mirror(bench: Bench) -> Margin { Margin { clear: bench.clearance } }

pub fn at_end(bench: Bench, end: End) -> Margin {
  part = bench.parts[end.part]
  reach = match end.face {
    :entry => part.body.before
    :through => part.body.after
    :reflect | :side => part.body.beside
  }

  Margin { reach, clear: bench.clear_of(part) }
}

// Returns the fewest steps from this mount to the other. Their clear rooms may overlap.
pub fn Margin.steps_to(self, other: Margin) -> Int {
  @reach + max(@clear, other.clear) + 1 + other.reach
}

// Returns the fewest steps from this mount to the next, whatever that is.
pub fn Margin.steps_out(self) -> Int { @steps_to(Margin {}) }

// A beam is shortest when it's straight.
pub fn shortest_beam(bench: Bench, beam: Beam) -> Int {
  at_end(bench, beam.from).steps_to(at_end(bench, beam.to))
}
