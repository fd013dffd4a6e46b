import ./plan
import ./rules

const plenty = 400_000_000

// Returns the number of mirrors in the layout that the solver settles on.
fn mirrors_for(text: Str, seed: u64) -> Int {
  problem = Problem.of(plan.parse(text))
  var solver = Solver(problem, seed)
  first = solver.find(problem.bench.mirrors_owned, plenty)
  checked = rules.check_layout(problem.bench, solver.economize(first, plenty / 100))
  checked.layout.mirrors().size
}

test "a long delay is folded to fit" {
  delay = "board 12 x 8\nmirrors 20\nsource a\nscreen b\nbeam a -> b\nspacing a -> b 40"
  expect mirrors_for(delay, each(0, 1, 2)) == 4
}

test "three interferometers in a row take two mirrors each" {
  var text = "board 24 x 14\nmirrors 6\nsource laser\nscreen wall\nbeam laser -> split0\n"
  for stage in 0..3 {
    next: Text = if stage < 2 { "split{stage + 1}" } else { "wall" }
    text += """
      splitter split{stage}
      splitter join{stage}
      lens glass{stage}
      beam split{stage}.through -> glass{stage} -> join{stage}.through -> {next}
      beam split{stage}.reflect -> join{stage}.side
      match split{stage} -> glass{stage} -> join{stage} = split{stage} -> join{stage}

      """
  }

  expect mirrors_for(text, each(0, 1, 2)) == 6
}

test "running out of work isn't the same as there being no layout" {
  ring = "board 9 x 9\nmirrors 3\nsource a\nsplitter s\nbeam a -> s.through -> s.reflect"
  problem = Problem.of(plan.parse(ring))
  var solver = Solver(problem, 0)
  expect solver.find(3, 1) fails :gave_up
  expect solver.find(2, plenty) fails :ruled_out
  expect solver.find(3, plenty) succeeds
}

test "tidying spreads the parts out if there's room" {
  line = "board 9 x 9\nmirrors 3\nsource a\nlens b\nscreen c\nbeam a -> b -> c"
  problem = Problem.of(plan.parse(line))
  var search = Search(problem, Tactics { mirrors: 0, work: plenty, stride: 1 })
  cramped = search.attempt()
  var solver = Solver(problem, 0)
  layout = solver.tidy(cramped, plenty)
  expect layout.routes.map(route => route.steps()) == [3, 3]
  expect layout.poses[0].heading == :east
}

test "a large plan doesn't overrun the work that it's given" {
  var text = "board 30 x 30\nmirrors 2\nsource part0\nscreen part80\n"
  for index in 1..80 { text += "lens part{index}\n" }
  for index in 0..80 { text += "beam part{index} -> part{index + 1}\n" }
  problem = Problem.of(plan.parse("{text}blocked 15,1 to 15,30"))
  var solver = Solver(problem, 0)
  work = problem.short_work(0) + 100_000
  _ = solver.find(2, work) catch _ {}
  expect solver.work_done < work + 10_000
}

test "a beam finds its way round one wall after another" {
  maze = """
    board 30 x 20
    mirrors 12
    blocked 4,1 to 4,16
    blocked 9,4 to 9,20
    blocked 15,1 to 15,17
    blocked 22,3 to 22,20
    source a at 1,2 heading east
    screen b at 30,18 heading east
    beam a -> b
    """
  expect mirrors_for(maze, each(0, 1, 2)) <= 12
}
