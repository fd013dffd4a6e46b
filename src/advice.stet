// Works out whether a few more mirrors would do, for a bench that didn't fit.
import ./bench { Bench }
import ./fit
import ./plan
import ./rules
import ./search { NoLayout }
import ./tuning

// The builder would buy up to this many.
pub const max_extra_mirrors = 4

// `count` is the number for the plan's `mirrors` line, and its picture has `used` of those.
pub data Advice { count: Int, used: Int }

// Does a run get a layout, if nothing but the plan's `mirrors` line is changed?
spec fn fits(bench: Bench, mirrors_owned: Int, seed: u64, work: Int) -> Bool {
  fit.finds_a_layout(Bench { ..bench, mirrors_owned }, seed, work)
}

// How many mirrors are in the layout that such a run draws?
spec fn mirrors_drawn(bench: Bench, mirrors_owned: Int, seed: u64, work: Int) -> Int? {
  drawn = fit.find_best_layout(Bench { ..bench, mirrors_owned }, seed, work) catch _ { return none }
  rules.mirrors_used(drawn.bench, drawn.layout)
}

// The arguments are those of the run that didn't fit, and the beam that it blamed.
pub fn advise(bench: Bench, blamed_beam: Int, seed: u64, work: Int) -> Advice fails NoLayout {
  // Following the advice gets a layout, and buying fewer mirrors wouldn't.
  claim if succeeds {
    fits(bench, result.count, seed, work) and every fewer in bench.mirrors_owned + 1..result.count {
      not fits(bench, fewer, seed, work)
    }
  }

  // The builder would buy that many, and can write the number in a plan.
  claim if succeeds {
    1 <= result.count - bench.mirrors_owned <= 4 and result.count <= 9999
  }

  // She learns how many of them she'd really mount.
  claim if succeeds {
    mirrors_drawn(bench, result.count, seed, work) == result.used
  }

  most = bench.mirrors_owned + max_extra_mirrors
  scout(bench, blamed_beam, most, seed, work)

  // This searches just as the builder's own run with each number would. Counting the mirrors in the
  // scout's layout wouldn't do, since a run with only that many searches differently, and may give
  // up.
  for count in bench.mirrors_owned + 1..=min(most, plan.max_number) {
    checked = fit.find_best_layout(bench.with_mirrors(count), seed, work) catch _ { continue }
    return Advice { count, used: rules.mirrors_used(checked.bench, checked.layout) }
  }

  fail NoLayout.gave_up
}

// Fails unless it finds some layout with up to `most` mirrors, in about half the work of one run.
// That spares the builder a whole run for each number when none of them would get anywhere.
fn scout(bench: Bench, blamed_beam: Int, most: Int, seed: u64, work: Int) fails NoLayout {
  glance = tuning.work_to_glance(work)
  stocked = bench.with_mirrors(most)

  // The beams up to the blamed one can be far easier to rule out than the whole plan. If either of
  // these searches is ruled out, that failure is the answer.
  _ = fit.find_any_layout(fit.first_beams(stocked, blamed_beam + 1), seed, glance) catch :gave_up {}

  _ = fit.find_any_layout(stocked, seed, tuning.work_to_scout(work)) catch :gave_up {
    // Mirrors to spare give a search more ways to go wrong, so it may do better with fewer.
    for mirrors in bench.mirrors_owned + 1..most {
      _ = fit.find_any_layout(bench.with_mirrors(mirrors), seed, glance) catch _ { continue }
      return
    }

    fail NoLayout.gave_up
  }
}
