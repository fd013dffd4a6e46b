import ./testing/benches {
  bulky_near_miss_bench, near_miss_bench, small_bench, small_bulky_bench, walled_bench,
}
import ./testing/exhibits { large_exhibit, large_or_bulky_exhibit }
import ./testing/model

// Returns none if the bench fits as it is.
fn advice_for(bench: Bench, seed: u64, work: Int) -> Advice? fails NoLayout {
  _ = fit.find_best_layout(bench, seed, work) catch reason {
    return advise(bench, fit.blame(bench, reason, seed, work).beam, seed, work)
  }

  none
}

fn gets_picture(bench: Bench, mirrors_owned: Int, seed: u64, work: Int) -> Bool {
  _ = fit.find_best_layout(bench.with_mirrors(mirrors_owned), seed, work) catch _ { return false }
  true
}

fn any_small_bench(seed: u64) -> Bench {
  match seed % 4 {
    0 => small_bench(seed, 4)
    1 => near_miss_bench(seed)
    2 => small_bulky_bench(seed, 5)
    else => bulky_near_miss_bench(seed)
  }
}

test "the advice agrees with trying everything" {
  set_time_limit(480s)
  var counts = [0; 5]  // These are for no way, and then for each number of extra mirrors.
  for seed in 0..1200 {
    owned = seed / 4 % 2
    bench = Bench { ..any_small_bench(u64(seed)), mirrors_owned: owned }
    stocked = bench.with_mirrors(owned + 4)
    given = advice_for(bench, u64(seed), tuning.standard_work) catch reason {
      if not model.is_quick(stocked, 50_000) { continue }
      expect reason == :ruled_out and model.fewest_mirrors(stocked, bench.beams.size) is none
      counts[0] += 1
      continue
    }

    advice = given else continue
    if not model.is_quick(stocked, 50_000) { continue }
    fewest = model.fewest_mirrors(stocked, bench.beams.size) else panic("the model has no layout")
    expect advice == Advice { count: fewest, used: fewest }
    counts[fewest - owned] += 1
  }

  expect counts.all(count => count >= 5)  // Every answer is well tried.
}

// With so little work the search often gives up, and whether it does depends on the mirrors.
test "on a large plan, the advised number is the first that gets a picture" {
  set_time_limit(240s)
  work = 3_000_000
  var advised = 0, given_up = 0
  for index in 0..300 {
    seed = u64(index)
    made = large_or_bulky_exhibit(seed)
    enough = made.layout.mirrors().size + made.bench.reflector_count()
    bench = Bench { ..made.bench, mirrors_owned: max(enough - 4, 0) }
    given = advice_for(bench, seed, work) catch reason {
      expect reason == :gave_up  // The exhibit's own layout needs at most 4 more mirrors.
      given_up += 1
      continue
    }

    mirrors = given?.count else continue
    expect bench.mirrors_owned < mirrors <= bench.mirrors_owned + 4
    for tried in bench.mirrors_owned..=mirrors {
      expect gets_picture(bench, tried, seed, work) == (tried == mirrors)
    }

    advised += 1
  }

  expect advised >= 100 and given_up >= 10
}

test "the advised number is never more than a plan may have" {
  // This fits with any number, and stands for a plan that the search gave up on by bad luck.
  bench = plan.parse("board 2 x 1\nmirrors 9999\nsource a\nscreen b\nbeam a -> b")
  expect advise(bench.with_mirrors(9998), 0, 0, tuning.standard_work)
    == Advice { count: 9999, used: 0 }
  expect advise(bench, 0, 0, tuning.standard_work) fails :gave_up
}

test "one more mirror is advised even if the search with four more gets lost" {
  work = 16_000_000
  bench = Bench { ..large_exhibit(105, :roomy).bench, mirrors_owned: 6 }
  expect fit.find_any_layout(bench.with_mirrors(10), 0, work / 2) fails :gave_up
  expect advice_for(bench, 0, work)?.count == 7
}

test "a beam that more mirrors can't save is enough, however many layouts the others have" {
  bench = plan.parse("""
    board 30 x 20
    mirrors 0
    source laser
    screen wall
    beam laser -> wall
    spacing laser -> wall 200
    source lamp at 15,10
    lens first
    lens second
    lens third
    screen card
    beam lamp -> first -> second -> third -> card
    """)
  work = 16_000_000
  expect fit.find_any_layout(bench.with_mirrors(4), 0, work) fails :gave_up
  expect advice_for(bench, 0, work) fails :ruled_out
}

test "fixed parts that are walled off get no way twice, with any mirrors and hardly any work" {
  set_time_limit(120s)
  work = 100_000
  var walled_off = 0
  for seed in 0..1000 {
    bench = Bench { ..walled_bench(u64(seed), 24), mirrors_owned: [0, 8, 9999][seed % 3] }
    if not model.is_walled_off(bench, bench.beams.size) { continue }
    _ = fit.find_best_layout(bench, u64(seed), work) catch reason {
      blamed = fit.blame(bench, reason, u64(seed), work)
      expect blamed.reason == :ruled_out and not model.is_walled_off(bench, blamed.beam)
      expect advise(bench, blamed.beam, u64(seed), work) fails :ruled_out
      walled_off += 1
      continue
    }

    panic("no beam can cross a wall")
  }

  expect walled_off >= 150
}
