import ./bench { BeamPath, Spacing }
import ./drawing
import ./plan
import ./testing/audit
import ./testing/benches {
  bulky_near_miss_bench, near_miss_bench, small_bench, small_bulky_bench, walled_bench,
}
import ./testing/exhibits { bulky_exhibit, large_exhibit }
import ./testing/model
import ./testing/spelling { spell }

const test_work = 100_000_000

// These are beams 0 to 3.
const two_arms = """
  source laser
  splitter split
  splitter join
  screen wall
  beam laser -> split.through -> join.side
  beam split.reflect -> join.through -> wall
  """

fn lay_out_or_blame(bench: Bench, seed: u64, work: Int) -> Checked fails Blame {
  find_best_layout(bench, seed, work) catch reason { fail blame(bench, reason, seed, work) }
}

fn fit_text(text: Str) -> Checked { lay_out_or_blame(plan.parse(text), 0, test_work) }

test "the blame falls on the first beam that doesn't fit with those before it" {
  expect fit_text("board 1 x 1\nmirrors 2\n{two_arms}") fails Blame { beam: 0, reason: :ruled_out }
  expect fit_text("board 6 x 6\nmirrors 1\n{two_arms}") fails Blame { beam: 2, reason: :ruled_out }
  expect fit_text("board 6 x 6\nmirrors 2\n{two_arms}\nspacing join -> wall 30") fails Blame {
    beam: 3,
    reason: :ruled_out,
  }
}

test "a match that contradicts the spacings is blamed on its last beam" {
  clash = """
    spacing split.through -> join 4
    spacing split.reflect -> join 6
    match split.through -> join = split.reflect -> join
    """
  expect fit_text("board 40 x 40\nmirrors 9999\n{two_arms}\n{clash}") fails Blame {
    beam: 2,
    reason: :ruled_out,
  }
}

test "reflectors come out of the mirrors that the builder owns" {
  michelson = """
    board 7 x 7
    source laser
    splitter cube
    reflector near
    reflector far
    beam laser -> cube.through -> near
    beam cube.reflect -> far
    """
  expect fit_text("{michelson}\nmirrors 2").layout.mirrors().is_empty()
  expect fit_text("{michelson}\nmirrors 1") fails Blame { beam: 2, reason: :ruled_out }
  expect fit_text("{michelson}\nmirrors 2\nspacing cube -> far 8") fails Blame {
    beam: 2,
    reason: :ruled_out,
  }
}

test "a search that gives up says so" {
  // Two routes between the same holes can't differ by an odd number, but the search can't see that.
  odd = "spacing split.through -> join 20\nspacing split.reflect -> join 21"
  bench = plan.parse("board 30 x 30\nmirrors 12\n{two_arms}\n{odd}")
  expect lay_out_or_blame(bench, 0, 10_000_000) fails Blame { beam: 2, reason: :gave_up }
}

// Returns true if the plan has a layout.
fn compare_with_model(bench: Bench) -> Bool {
  fewest = model.fewest_mirrors(bench, bench.beams.size)
  checked = lay_out_or_blame(bench, 0, tuning.standard_work) catch blamed {
    expect blamed.reason == :ruled_out and fewest is none
    expect model.fewest_mirrors(bench, blamed.beam) is not none
    expect model.fewest_mirrors(bench, blamed.beam + 1) is none
    return false
  }

  expect fewest == rules.mirrors_used(bench, checked.layout)
  true
}

test "the verdict, the mirror count and the blame agree with trying everything" {
  set_time_limit(480s)
  var fitted = 0
  for seed in 0..2000 {
    if compare_with_model(small_bench(u64(seed), 4 + seed % 2)) { fitted += 1 }
  }

  expect 500 <= fitted <= 1500  // Both verdicts are well tried.
}

test "they agree on plans of any shape too, with several matches and blocked areas" {
  set_time_limit(480s)
  var fitted = 0, refused = 0
  for seed in 0..1000 {
    bench = near_miss_bench(u64(seed))
    if not model.is_quick(bench, 100_000) { continue }
    if compare_with_model(bench) { fitted += 1 } else { refused += 1 }
  }

  expect fitted >= 400 and refused >= 400  // Both verdicts are well tried, and few are left out.
}

test "they agree when parts have bodies and clear room" {
  set_time_limit(480s)
  var fitted = 0, refused = 0
  for seed in 0..1500 {
    bench = small_bulky_bench(u64(seed), 5 + seed % 3)
    if not model.is_quick(bench, 50_000) { continue }
    if compare_with_model(bench) { fitted += 1 } else { refused += 1 }
  }

  expect fitted >= 300 and refused >= 300  // Both verdicts are well tried.
}

test "they agree on benches of any shape whose bodies only just fit, or only just don't" {
  set_time_limit(480s)
  var fitted = 0, refused = 0
  for seed in 0..1000 {
    bench = bulky_near_miss_bench(u64(seed))
    if not model.is_quick(bench, 50_000) { continue }
    if compare_with_model(bench) { fitted += 1 } else { refused += 1 }
  }

  expect fitted >= 300 and refused >= 300
}

test "they agree on boards with walls, whether or not those cut a beam off" {
  set_time_limit(240s)
  var fitted = 0, walled_off = 0
  for seed in 0..1000 {
    bench = walled_bench(u64(seed), 6)
    if not model.is_quick(bench, 50_000) { continue }
    if compare_with_model(bench) { fitted += 1 }
    if model.is_walled_off(bench, bench.beams.size) { walled_off += 1 }
  }

  expect fitted >= 100 and walled_off >= 50
}

test "a screen that faces off the board is certain not to fit" {
  ends = "source laser at 1,1 heading east\nscreen wall at 30,20 heading west"
  bench = plan.parse("board 30 x 20\nmirrors 9999\n{ends}\nbeam laser -> wall")
  expect lay_out_or_blame(bench, each(0, 1, 2, 3), test_work) fails Blame {
    beam: 0,
    reason: :ruled_out,
  }
}

test "a part that can't have its room is certain not to fit, and counts from its first beam" {
  wall = each("beside 15", "clear 30", "at 1,1 beside 1", "before 3\nspacing join -> wall 3")
  lines = two_arms.replace("screen wall", "screen wall {wall}")
  expect fit_text("board 30 x 20\nmirrors 9999\n{lines}") fails Blame {
    beam: 3,
    reason: :ruled_out,
  }
}

test "a plan with bodies that's known to fit is drawn, or else the search admits that it gave up" {
  set_time_limit(240s)
  var drawn_count = 0
  for seed in 0..90 {
    spelled = spell(bulky_exhibit(u64(seed)).bench, u64(seed))
    bench = plan.parse(spelled.text)
    checked = lay_out_or_blame(bench, u64(seed), 20_000_000) catch blamed {
      expect blamed.reason == :gave_up
      continue
    }

    audit.expect_shows(drawing.svg(checked), spelled.bench)
    drawn_count += 1
  }

  expect drawn_count >= 80  // That takes only a two-hundredth of the standard work.
}

// The picture is compared with the bench that the plan was written from, and not with the one that
// was read from it.
test "a large plan that's known to fit is drawn, or else the search admits that it gave up" {
  set_time_limit(240s)
  var drawn_count = 0
  for seed in 0..150 {
    spelled = spell(large_exhibit(u64(seed)).bench, u64(seed))
    bench = plan.parse(spelled.text)
    checked = lay_out_or_blame(bench, u64(seed), 20_000_000) catch blamed {
      expect blamed.reason == :gave_up
      continue
    }

    audit.expect_shows(drawing.svg(checked), spelled.bench)
    drawn_count += 1
  }

  expect drawn_count >= 105  // That takes only a two-hundredth of the standard work.
}

test "one impossible spacing in a large plan is blamed on its own beam" {
  set_time_limit(240s)
  for seed in 0..100 {
    var bench = large_exhibit(u64(seed)).bench
    beam = seed * 7 % bench.beams.size
    path = BeamPath { beams: [beam], text: "" }
    bench.spacings.push(Spacing { path, least: 9999, most: none })
    _ = lay_out_or_blame(bench, u64(seed), 4_000_000) catch blamed {
      expect blamed == Blame { beam, reason: :ruled_out }
      continue
    }

    panic("a beam can't be 9,999 steps long on this board")
  }
}
