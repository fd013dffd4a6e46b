// Works out whether a few more mirrors would do, for a bench that didn't fit.
import ./bench { Bench }
import ./fit { NoFit }
import ./plan
import ./rules
import ./search { Outcome }
import ./tuning

// The builder would buy up to this many.
pub const max_extra_mirrors = 4

// `fits_with` holds the number for the plan's `mirrors` line, and how many of those its picture
// uses. After `gave_up`, a layout may exist.
pub type Advice = fits_with(count: Int, used: Int) | no_way | gave_up

// Does a run get a layout, if nothing but the plan's `mirrors` line is changed?
spec fn fits(bench: Bench, mirrors_owned: Int, seed: u64, work: Int) -> Bool {
  fit.try_to_fit(Bench { ..bench, mirrors_owned }, seed, work) is :found(_)
}

// How many mirrors are in the layout that such a run draws?
spec fn mirrors_drawn(bench: Bench, mirrors_owned: Int, seed: u64, work: Int) -> Int? {
  drawn = fit.fit(Bench { ..bench, mirrors_owned }, seed, work) catch _ { return none }
  rules.mirrors_used(drawn.bench, drawn.layout)
}

// The arguments are those of the run that didn't fit, and how it failed.
pub fn advise(bench: Bench, no_fit: NoFit, seed: u64, work: Int) -> Advice {
  // Following the advice gets a layout, and buying fewer mirrors wouldn't.
  claim if result is :fits_with(count, _) {
    fits(bench, count, seed, work)
      and every fewer in bench.mirrors_owned + 1..count { not fits(bench, fewer, seed, work) }
  }

  // The builder would buy that many, and can write the number in a plan.
  claim if result is :fits_with(count, _) {
    1 <= count - bench.mirrors_owned <= 4 and count <= 9999
  }

  // She learns how many of them she'd really mount.
  claim if result is :fits_with(count, used) { mirrors_drawn(bench, count, seed, work) == used }

  most = bench.mirrors_owned + max_extra_mirrors
  match scout(bench, no_fit, most, seed, work) {
    :found(_) => fewest_that_fit(bench, min(most, plan.max_number), seed, work)
    :impossible => :no_way
    :undecided => :gave_up
  }
}

// Looks for any layout with up to `most` mirrors, in about half the work of one run. That spares
// the builder a whole run for each number when none of them would get anywhere.
fn scout(bench: Bench, no_fit: NoFit, most: Int, seed: u64, work: Int) -> Outcome {
  // The beams up to the blamed one can be far easier to rule out than the whole plan.
  blamed = fit.first_beams(bench, no_fit.beam + 1)
  if try_with(blamed, most, seed, tuning.work_to_glance(work)) is :impossible { return :impossible }

  outcome = try_with(bench, most, seed, tuning.work_to_scout(work))
  if outcome is not :undecided { return outcome }

  // Mirrors to spare give a search more ways to go wrong, so it may do better with fewer.
  for mirrors in bench.mirrors_owned + 1..most {
    if try_with(bench, mirrors, seed, tuning.work_to_glance(work)) is :found(layout) {
      return :found(layout)
    }
  }

  :undecided
}

// Searches just as the builder's own run with each number would. Counting the mirrors in a layout
// wouldn't do, since a run with only that many searches differently, and may give up.
fn fewest_that_fit(bench: Bench, most: Int, seed: u64, work: Int) -> Advice {
  for mirrors in bench.mirrors_owned + 1..=most {
    if mirrors_used_with(bench, mirrors, seed, work) is some(used) {
      return :fits_with(mirrors, used)
    }
  }

  :gave_up
}

// The first layout that's found won't do for this, since a run goes on to look for a leaner one.
fn mirrors_used_with(bench: Bench, mirrors_owned: Int, seed: u64, work: Int) -> Int? {
  checked = fit.lay_out(Bench { ..bench, mirrors_owned }, seed, work) catch _ { return none }
  rules.mirrors_used(checked.bench, checked.layout)
}

fn try_with(bench: Bench, mirrors_owned: Int, seed: u64, work: Int) -> Outcome {
  fit.try_to_fit(Bench { ..bench, mirrors_owned }, seed, work)
}
