import ./bench { BeamPath, Spacing }
import ./drawing
import ./plan
import ./testing/audit
import ./testing/benches {
  bulky_near_miss_bench, near_miss_bench, small_bench, small_bulky_bench, walled_bench,
}
import ./testing/exhibits { Exhibit, bulky_exhibit, large_exhibit }
import ./testing/model
import ./testing/spelling { spell }

const test_work = 100_000_000

// These are beams 0 to 3.
const two_arms = """
  source laser
  splitter split
  splitter join
  screen wall
  beam laser -> split.through -> join.side
  beam split.reflect -> join.through -> wall
  """

fn lay_out_or_blame(bench: Bench, seed: u64, work: Int) -> Checked fails Blame {
  find_best_layout(bench, seed, work) catch reason { fail blame(bench, reason, seed, work) }
}

fn fit_text(text: Str) -> Checked { lay_out_or_blame(plan.parse(text), 0, test_work) }

test "the blame falls on the first beam that doesn't fit with those before it" {
  expect fit_text("board 1 x 1\nmirrors 2\n{two_arms}") fails Blame { beam: 0, reason: :ruled_out }
  expect fit_text("board 6 x 6\nmirrors 1\n{two_arms}") fails Blame { beam: 2, reason: :ruled_out }
  expect fit_text("board 6 x 6\nmirrors 2\n{two_arms}\nspacing join -> wall 30") fails Blame {
    beam: 3,
    reason: :ruled_out,
  }
}

test "a match that contradicts the spacings is blamed on its last beam" {
  clash = """
    spacing split.through -> join 4
    spacing split.reflect -> join 6
    match split.through -> join = split.reflect -> join
    """
  expect fit_text("board 40 x 40\nmirrors 9999\n{two_arms}\n{clash}") fails Blame {
    beam: 2,
    reason: :ruled_out,
  }
}

test "reflectors come out of the mirrors that the builder owns" {
  michelson = """
    board 7 x 7
    source laser
    splitter cube
    reflector near
    reflector far
    beam laser -> cube.through -> near
    beam cube.reflect -> far
    """
  expect fit_text("{michelson}\nmirrors 2").layout.mirrors().is_empty()
  expect fit_text("{michelson}\nmirrors 1") fails Blame { beam: 2, reason: :ruled_out }
  expect fit_text("{michelson}\nmirrors 2\nspacing cube -> far 8") fails Blame {
    beam: 2,
    reason: :ruled_out,
  }
}

test "a search that gives up says so" {
  // Two routes between the same holes can't differ by an odd number, but the search can't see that.
  odd = "spacing split.through -> join 20\nspacing split.reflect -> join 21"
  bench = plan.parse("board 30 x 30\nmirrors 12\n{two_arms}\n{odd}")
  expect lay_out_or_blame(bench, 0, 10_000_000) fails Blame { beam: 2, reason: :gave_up }
}

type Verdicts { fitted: List<Bench> = [], refused: List<Bench> = [] }

// Makes a bench from each seed, and expects the verdict, the mirror count and the blame that the
// model gets by trying everything. It leaves out any that would take the model over `max_steps`.
fn compare_with_model(seeds: Int, max_steps: Int?, make: fn(u64) -> Bench) -> Verdicts {
  var verdicts = Verdicts {}
  for seed in 0..seeds {
    bench = make(u64(seed))
    if max_steps is some(steps) and not model.is_quick(bench, steps) { continue }
    fewest = model.fewest_mirrors(bench, bench.beams.size)
    checked = lay_out_or_blame(bench, 0, tuning.standard_work) catch blamed {
      expect blamed.reason == :ruled_out and fewest is none
      expect model.fewest_mirrors(bench, blamed.beam) is not none
      expect model.fewest_mirrors(bench, blamed.beam + 1) is none
      verdicts.refused.push(bench)
      continue
    }

    expect fewest == rules.mirrors_used(bench, checked.layout)
    verdicts.fitted.push(bench)
  }

  verdicts
}

// Both verdicts have to be well tried.
fn Verdicts.have_each(self, least: Int) -> Bool { @fitted.size >= least and @refused.size >= least }

test "the search agrees with trying everything, on small benches" {
  set_time_limit(480s)
  verdicts = compare_with_model(2000, none, seed => small_bench(seed, 4 + Int(seed % 2)))
  expect verdicts.have_each(500)
}

test "the search agrees with trying everything, with any shape, matches and blocked areas" {
  set_time_limit(480s)
  verdicts = compare_with_model(1000, 100_000, seed => near_miss_bench(seed))
  expect verdicts.have_each(400)
}

test "the search agrees with trying everything, when parts have bodies and clear room" {
  set_time_limit(480s)
  verdicts = compare_with_model(1500, 50_000, seed => small_bulky_bench(seed, 5 + Int(seed % 3)))
  expect verdicts.have_each(300)
}

test "the search agrees with trying everything, when bodies only just fit or only just don't" {
  set_time_limit(480s)
  verdicts = compare_with_model(1000, 50_000, seed => bulky_near_miss_bench(seed))
  expect verdicts.have_each(300)
}

test "the search agrees with trying everything, whether or not walls cut a beam off" {
  set_time_limit(240s)
  verdicts = compare_with_model(1000, 50_000, seed => walled_bench(seed, 6))
  expect verdicts.fitted.size >= 100
  expect verdicts.refused.count(bench => model.is_walled_off(bench, bench.beams.size)) >= 50
}

test "a screen that faces off the board is certain not to fit" {
  ends = "source laser at 1,1 heading east\nscreen wall at 30,20 heading west"
  bench = plan.parse("board 30 x 20\nmirrors 9999\n{ends}\nbeam laser -> wall")
  expect lay_out_or_blame(bench, each(0, 1, 2, 3), test_work) fails Blame {
    beam: 0,
    reason: :ruled_out,
  }
}

test "a part that can't have its room is certain not to fit, and counts from its first beam" {
  wall = each("beside 15", "clear 30", "at 1,1 beside 1", "before 3\nspacing join -> wall 3")
  lines = two_arms.replace("screen wall", "screen wall {wall}")
  expect fit_text("board 30 x 20\nmirrors 9999\n{lines}") fails Blame {
    beam: 3,
    reason: :ruled_out,
  }
}

// Returns how many of the exhibits are drawn with a two-hundredth of the standard work. The search
// has to admit that it gave up on the others. Each picture is compared with the bench that its plan
// was written from, and not with the one that was read from it.
fn count_drawn(seeds: Int, make: fn(u64) -> Exhibit) -> Int {
  var drawn = 0
  for index in 0..seeds {
    seed = u64(index)
    spelled = spell(make(seed).bench, seed)
    bench = plan.parse(spelled.text)
    checked = lay_out_or_blame(bench, seed, 20_000_000) catch blamed {
      expect blamed.reason == :gave_up
      continue
    }

    audit.expect_shows(drawing.svg(checked), spelled.bench)
    drawn += 1
  }

  drawn
}

test "a large plan that's known to fit is drawn, or else the search admits that it gave up" {
  set_time_limit(240s)
  expect count_drawn(150, seed => large_exhibit(seed)) >= 105
}

test "a plan with bodies that's known to fit is drawn, or else the search admits that it gave up" {
  set_time_limit(240s)
  expect count_drawn(90, seed => bulky_exhibit(seed)) >= 80
}

test "one impossible spacing in a large plan is blamed on its own beam" {
  set_time_limit(240s)
  for seed in 0..100 {
    var bench = large_exhibit(u64(seed)).bench
    beam = seed * 7 % bench.beams.size
    path = BeamPath { beams: [beam], text: "" }
    bench.spacings.push(Spacing { path, least: 9999, most: none })
    _ = lay_out_or_blame(bench, u64(seed), 4_000_000) catch blamed {
      expect blamed == Blame { beam, reason: :ruled_out }
      continue
    }

    panic("a beam can't be 9,999 steps long on this board")
  }
}
