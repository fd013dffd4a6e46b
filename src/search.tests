import ./plan
import ./rules
import ./testing/exhibits { Exhibit, Leeway, bulky_exhibit, large_exhibit }

const line = "source laser\nscreen wall\nbeam laser -> wall\n"

const ring = """
  source laser
  splitter cube
  screen wall
  beam laser -> cube.through -> cube.reflect
  beam cube.side -> wall
  """

const two_arms = """
  source laser
  splitter split
  splitter join
  filter glass
  screen wall
  beam laser -> split.through -> join.side
  beam split.reflect -> glass -> join.through -> wall
  match split -> join = split -> glass -> join
  """

fn attempt(bench: Bench, tactics: Tactics) -> Layout fails NoLayout {
  problem = Problem.of(bench)
  var search = Search(problem, tactics)
  search.attempt()
}

// Returns the fewest mirrors that the plan can be laid out with, or none if 6 aren't enough.
fn fewest_mirrors(lines: Str) -> Int? {
  bench = plan.parse("mirrors 6\n{lines}")
  for mirrors in 0..=6 {
    layout = attempt(bench, Tactics { mirrors, work: 100_000_000 }) catch reason {
      expect reason == :ruled_out  // The plan is small enough to settle.
      continue
    }

    _ = rules.check_layout(bench, layout)
    return layout.mirrors().size
  }

  none
}

test "a beam is folded only if the board is too short for it" {
  expect fewest_mirrors("board 6 x 3\n{line}spacing laser -> wall 5") == 0
  expect fewest_mirrors("board 3 x 6\n{line}spacing laser -> wall 5") == 0
  expect fewest_mirrors("board 6 x 3\n{line}spacing laser -> wall 7") == 1
  expect fewest_mirrors("board 6 x 3\n{line}spacing laser -> wall 12") == 2
  expect fewest_mirrors("board 6 x 1\n{line}spacing laser -> wall 6") is none
}

test "a beam goes round a blocked hole between fixed parts" {
  ends = "board 7 x 3\nsource laser at 1,2 heading east\nbeam laser -> wall\n"
  expect fewest_mirrors("{ends}screen wall at 7,2") == 0
  expect fewest_mirrors("{ends}screen wall at 7,2\nblocked 4,2") == 3
  expect fewest_mirrors("{ends}screen wall at 7,2 heading east\nblocked 4,2") == 4
  expect fewest_mirrors("{ends}screen wall at 7,2\nblocked 4,1 to 4,3") is none
}

test "a ring takes three mirrors, and two matched arms take two" {
  expect fewest_mirrors("board 5 x 5\n{ring}") == 3
  expect fewest_mirrors("board 6 x 5\n{two_arms}") == 2
}

test "two separate exhibits share a board" {
  both = "{line}source lamp\nscreen card\nbeam lamp -> card\n"
  expect fewest_mirrors("board 2 x 2\n{both}") == 0
  expect fewest_mirrors("board 3 x 1\n{both}") is none
}

test "an attempt that's cut short doesn't call the plan impossible" {
  bench = plan.parse("board 9 x 9\nmirrors 2\n{ring}")
  expect attempt(bench, Tactics { mirrors: 3, work: 10 }) fails :gave_up
}

// The solver's other attempts could hide a slip by finding another layout, so this makes just one
// on each exhibit, with no mirror to spare. Returns how many find a layout before their work ends.
fn count_found(seeds: Int, make: fn(u64) -> Exhibit) -> Int {
  var found = 0
  for index in 0..seeds {
    seed = u64(index)
    made = make(seed)
    tactics = Tactics { mirrors: made.layout.mirrors().size, work: 3_000_000, seed }
    layout = attempt(made.bench, tactics) catch reason {
      if reason is :ruled_out { panic("the exhibit from seed {seed} was ruled out") }
      continue
    }

    expect rules.check_layout(made.bench, layout) succeeds
    found += 1
  }

  found
}

test "an exhaustive attempt never rules out a large bench that's known to fit" {
  set_time_limit(240s)
  leeway = each(Leeway.all)
  expect count_found(400, seed => large_exhibit(seed, leeway)) >= 240
}

test "an exhaustive attempt never rules out a bench with bodies that's known to fit" {
  set_time_limit(240s)
  leeway = each(Leeway.all)
  expect count_found(300, seed => bulky_exhibit(seed, leeway)) >= 180
}
