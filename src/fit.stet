// Lays out a bench, or finds the beam that's to blame.
import ./bench { Beam, Bench, End }
import ./problem { Problem }
import ./rules { Checked }
import ./search { Outcome }
import ./solver { Solver }
import ./tuning

// The beams before `beam` aren't known to be a problem, but adding it to them is. If `is_certain`
// is false the search gave up, and a layout may still exist.
pub data NoFit { beam: Int, is_certain: Bool }

// The same, before any beam has been blamed.
pub data NoLayout { is_certain: Bool }

pub fn fit(bench: Bench, seed: u64, work: Int) -> Checked fails NoFit {
  claim if succeeds { identical(result.bench, bench) }
  claim succeeds == (try_to_fit(bench, seed, work) is :found(_))

  lay_out(bench, seed, work) catch e {
    fail blame(bench, e.is_certain, seed, tuning.work_to_blame(work))
  }
}

// Returns the layout that a run draws, without looking for a beam to blame if there's none.
pub fn lay_out(bench: Bench, seed: u64, work: Int) -> Checked fails NoLayout {
  claim if succeeds { identical(result.bench, bench) }
  claim succeeds == (try_to_fit(bench, seed, work) is :found(_))

  problem = Problem.of(bench)
  var solver = Solver(problem, seed)
  match solver.find(spare_mirrors(bench), work) {
    :found(first) => {
      frugal = solver.economize(first, tuning.work_to_economize(work))
      layout = solver.tidy(frugal, tuning.work_to_tidy(work))
      rules.check_layout(bench, layout) catch flaw { panic("the search broke a rule: {flaw}") }
    }
    :impossible => fail NoLayout { is_certain: true }
    :undecided => fail NoLayout { is_certain: false }
  }
}

// This is negative if the builder has listed more reflectors than she owns.
fn spare_mirrors(bench: Bench) -> Int { bench.mirrors_owned - bench.reflector_count() }

// Finds the first beam, in the plan's order, that doesn't fit with those before it. Leaving beams
// out can only make a layout easier, so it bisects. Once some beams are known to be impossible, it
// only moves the blame to an earlier one if that's certain too.
fn blame(bench: Bench, is_certain: Bool, seed: u64, work: Int) -> NoFit {
  var cleared = 0, verdict = NoFit { beam: bench.beams.size - 1, is_certain }
  while cleared < verdict.beam {
    beam = (cleared + verdict.beam) / 2
    match try_to_fit(first_beams(bench, beam + 1), seed, work) {
      :impossible => verdict = NoFit { beam, is_certain: true }
      :undecided if not verdict.is_certain => verdict = NoFit { beam, is_certain: false }
      :undecided | :found(_) => cleared = beam + 1
    }
  }

  verdict
}

// Makes the search that `fit` begins with, which decides whether there's a picture.
pub fn try_to_fit(take bench: Bench, seed: u64, work: Int) -> Outcome {
  problem = Problem.of(bench)
  var solver = Solver(problem, seed)
  solver.find(spare_mirrors(problem.bench), work)
}

// Returns a bench with only the first beams, their parts, and the rules that involve no others.
pub fn first_beams(bench: Bench, count: Int) -> Bench {
  var kept = List<Int>(), beams = List<Beam>()
  for beam in bench.beams[..count] {
    from = renumber(edit kept, beam.from)
    to = renumber(edit kept, beam.to)
    beams.push(Beam { ..beam, from, to })
  }

  Bench {
    ..bench,
    parts: kept.map(part => bench.parts[part]),
    beams,
    spacings: bench.spacings.filter(spacing => spacing.path.beams.all(beam => beam < count)),
    matches: bench.matches.filter(
      pair => (pair.first.beams + pair.second.beams).all(beam => beam < count)
    ),
  }
}

// Returns the end with its part's position in `kept`, adding the part if it's new.
fn renumber(edit kept: List<Int>, end: End) -> End {
  if kept.find(end.part) is some(part) { return End { ..end, part } }
  kept.push(end.part)
  End { ..end, part: kept.size - 1 }
}
