// Decides which attempts to make. A backtracking search that starts badly can take ages to undo its
// first choices, so most of the work goes on short attempts that each start differently. The rest
// goes on exhaustive ones, since only those can show that there's no layout.
import random
import ./layout { Layout }
import ./looks
import ./search { Outcome, Problem, Tactics }

const max_tidy_attempts = 2000

pub type Solver {
  problem: read Problem,
  rng: random.Rng,
  floor: Int = 0,  // It's been shown that no layout adds fewer mirrors than this.
  work_done: Int = 0,
}

pub fn Solver.new(problem: Problem, seed: u64) -> Solver {
  Solver { problem, rng: random.new(seed) }
}

// Looks for any layout that adds at most `ceiling` mirrors, and gives up after about `work`.
pub fn Solver.find(edit self, ceiling: Int, work: Int) -> Outcome {
  if @problem.is_walled_off { return :impossible }
  deadline = @work_done + work
  var round_work = @short_work()
  while @floor <= ceiling and @work_done < deadline {
    if @raise_floor(ceiling, min(@work_done + round_work, deadline)) is some(layout) {
      return :found(layout)
    }

    round_end = min(@work_done + 2 * round_work, deadline)
    while @floor <= ceiling and @work_done < round_end {
      if @attempt(@random_tactics(ceiling, deadline)) is some(layout) { return :found(layout) }
    }

    round_work *= 2
  }

  if @floor > ceiling { :impossible } else { :undecided }
}

// Returns the layout with the fewest mirrors that it can find, starting from one that works.
pub fn Solver.economize(edit self, take first: Layout, work: Int) -> Layout {
  var best = first
  while @find(best.mirrors().size - 1, work) is :found(better) { best = better }
  best
}

// Returns the least cluttered layout that it can find with no more mirrors than the first has.
pub fn Solver.tidy(edit self, take first: Layout, work: Int) -> Layout {
  deadline = @work_done + work
  var best = first, best_score = @score(best)
  for _ in 0..max_tidy_attempts {
    if @work_done >= deadline { break }
    tactics = Tactics {
      ..@random_tactics(@floor, deadline),
      mirrors: best_score.0,
      stride: @rng.between(2, 4),
    }

    layout = @attempt(tactics) else continue
    score = @score(layout)
    if score < best_score { (best, best_score) = (layout, score) }
  }

  best
}

fn Solver.score(self, layout: Layout) -> (Int, Int) {
  (layout.mirrors().size, looks.clutter(@problem.bench, layout))
}

// Searches exhaustively with more and more mirrors, until it finds a layout or reaches the
// deadline.
fn Solver.raise_floor(edit self, ceiling: Int, deadline: Int) -> Layout? {
  while @floor <= ceiling and @work_done < deadline {
    tactics = Tactics { mirrors: @floor, work: deadline - @work_done, seed: @rng.next() }
    if @attempt(tactics) is some(layout) { return layout }
  }

  none
}

fn Solver.random_tactics(edit self, ceiling: Int, deadline: Int) -> Tactics {
  // Most plans need few mirrors, but one that needs many has to get its turn too.
  extra = @rng.below(min(ceiling - @floor + 1, 2 << (@rng.below(4) * @rng.below(5))))
  Tactics {
    mirrors: @floor + extra,
    work: min(@short_work() << (@rng.below(3) * @rng.below(3)), deadline - @work_done),
    seed: @rng.next(),
    stride: @random_stride(),
    breadth: @rng.between(1, 4),
    is_frugal: @rng.below(2) == 0,
  }
}

// Short legs suit most plans, but it takes long ones to get round a large blocked area.
fn Solver.random_stride(edit self) -> Int {
  board = @problem.bench.board
  longest = max(board.columns(), board.rows())
  match @rng.below(8) {
    0 => longest
    1 => @rng.between(1, longest)
    else => @rng.between(1, 3)
  }
}

// This is enough to lay every beam a good many times over.
fn Solver.short_work(self) -> Int { 50 * @problem.work_to_lay(@floor) }

fn Solver.attempt(edit self, tactics: Tactics) -> Layout? {
  attempt = @problem.attempt(tactics)
  @work_done += attempt.work
  match attempt.outcome {
    :found(layout) => return layout
    :impossible => @floor = max(@floor, tactics.mirrors + 1)
    :undecided => {}
  }

  none
}
