// Lays out a bench, or finds the beam that's to blame.
import ./bench { Beam, Bench, End }
import ./layout { Layout }
import ./problem { Problem }
import ./rules { Checked }
import ./search { NoLayout }
import ./solver { Solver }
import ./tuning

// The first layout that was found, and the solver that can go on to improve it.
pub type Draft { layout: Layout, solver: Solver }

// The beams before `beam` aren't known to be a problem, but adding it to them is.
pub data Blame { beam: Int, reason: NoLayout }

// Every search starts here, and this alone decides whether there's a picture.
pub fn find_any_layout(take bench: Bench, seed: u64, work: Int) -> Draft fails NoLayout {
  if search.is_refused_outright(bench) { fail NoLayout.ruled_out }

  // This is negative if the builder has listed more reflectors than she owns.
  spare_mirrors = bench.mirrors_owned - bench.reflector_count()
  var solver = Solver(Problem.of(bench), seed)
  layout = solver.find(spare_mirrors, work)
  Draft { layout, solver }
}

pub spec fn finds_a_layout(bench: Bench, seed: u64, work: Int) -> Bool {
  _ = find_any_layout(bench, seed, work) catch _ { return false }
  true
}

// Returns the layout that a run draws. It has the fewest mirrors that could be found, and then the
// least clutter.
pub fn find_best_layout(bench: Bench, seed: u64, work: Int) -> Checked fails NoLayout {
  claim if succeeds { identical(result.bench, bench) }
  claim succeeds == finds_a_layout(bench, seed, work)

  var draft = find_any_layout(bench, seed, work)
  frugal = draft.solver.economize(draft.layout, tuning.work_to_economize(work))
  layout = draft.solver.tidy(frugal, tuning.work_to_tidy(work))
  rules.check_layout(bench, layout) catch flaw { panic("the search broke a rule: {flaw}") }
}

// Finds the first beam, in the plan's order, that doesn't fit with those before it. The arguments
// are those of the search that failed, and its reason.
//
// Leaving beams out can only make a layout easier, so it bisects. Once some beams have been ruled
// out, it only moves the blame to an earlier one if that's ruled out too.
pub fn blame(bench: Bench, reason: NoLayout, seed: u64, work: Int) -> Blame {
  var cleared = 0, blamed = Blame { beam: bench.beams.size - 1, reason }
  while cleared < blamed.beam {
    beam = (cleared + blamed.beam) / 2
    _ = find_any_layout(first_beams(bench, beam + 1), seed, tuning.work_to_blame(work)) catch why {
      if why is :ruled_out or blamed.reason is :gave_up {
        blamed = Blame { beam, reason: why }
        continue
      }
    }

    cleared = beam + 1
  }

  blamed
}

// Returns a bench with only the first beams, their parts, and the rules that involve no others.
pub fn first_beams(bench: Bench, count: Int) -> Bench {
  var kept = List<Int>(), beams = List<Beam>()
  for beam in bench.beams[..count] {
    from = renumber(edit kept, beam.from)
    to = renumber(edit kept, beam.to)
    beams.push(Beam { ..beam, from, to })
  }

  Bench {
    ..bench,
    parts: kept.map(part => bench.parts[part]),
    beams,
    spacings: bench.spacings.filter(spacing => spacing.path.beams.all(beam => beam < count)),
    matches: bench.matches.filter(
      pair => (pair.first.beams + pair.second.beams).all(beam => beam < count)
    ),
  }
}

// Returns the end with its part's position in `kept`, adding the part if it's new.
fn renumber(edit kept: List<Int>, end: End) -> End {
  if kept.find(end.part) is some(part) { return End { ..end, part } }
  kept.push(end.part)
  End { ..end, part: kept.size - 1 }
}
