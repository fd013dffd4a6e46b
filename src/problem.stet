// A bench, with what every attempt at its layout needs to know. That's worked out just once.
import ./bench { Bench }
import ./lengths { Equations }
import ./tuning
import ./wiring { Wiring }

pub type Problem {
  pub readonly bench: Bench,
  pub readonly equations: Equations,
  pub readonly wiring: Wiring,
}

pub fn Problem.of(take bench: Bench) -> Problem {
  equations = Equations.of(bench)
  wiring = Wiring.of(bench, equations)
  Problem { bench, equations, wiring }
}

// Returns enough work to lay every beam a good many times over, with this many mirrors.
pub fn Problem.short_work(self, mirrors: Int) -> Int {
  legs = @bench.beams.size + mirrors
  tuning.work_of_short_attempt(legs, @bench.blocked.size, @equations.term_count())
}
