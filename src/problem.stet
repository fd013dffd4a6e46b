// A bench, with what every attempt at its layout needs to know. That's worked out just once.
import ./bench { Bench }
import ./lengths { Equations }
import ./tuning
import ./walls
import ./wiring { Wiring }

pub type Problem {
  pub readonly bench: Bench,
  pub readonly is_walled_off: Bool,  // If so, no number of mirrors gives a layout.
  pub readonly equations: Equations,
  pub readonly wiring: Wiring,
}

pub fn Problem.of(take bench: Bench) -> Problem {
  equations = Equations.of(bench)
  wiring = Wiring.of(bench, equations)
  is_walled_off = walls.separate_joined_parts(bench)
  Problem { bench, is_walled_off, equations, wiring }
}

// Returns enough work to lay every beam a good many times over, with this many mirrors.
pub fn Problem.short_work(self, mirrors: Int) -> Int {
  legs = @bench.beams.size + mirrors
  tuning.work_of_short_attempt(legs, @bench.blocked.size, @equations.term_count())
}
