// Decides which attempts to make. A backtracking search that starts badly can take ages to undo its
// first choices, so most of the work goes on short attempts that each start differently. The rest
// goes on exhaustive ones, since only those can show that there's no layout.
//
// Moving a random draw can change the pictures. See tuning.stet.
import random
import ./layout { Layout }
import ./looks
import ./problem { Problem }
import ./search { NoLayout, Search, Tactics }
import ./tuning

pub type Solver {
  problem: Problem,
  rng: random.Rng,
  floor: Int = 0,  // It's been shown that no layout adds fewer mirrors than this.
  work_done: Int = 0,
}

pub fn Solver.new(take problem: Problem, seed: u64) -> Solver {
  Solver { problem, rng: random.new(seed) }
}

// Looks for any layout that adds at most `ceiling` mirrors, and gives up after about `work`.
pub fn Solver.find(edit self, ceiling: Int, work: Int) -> Layout fails NoLayout {
  deadline = @work_done + work
  var round_work = @problem.short_work(@floor)
  while @floor <= ceiling and @work_done < deadline {
    if @raise_floor(ceiling, min(@work_done + round_work, deadline)) is some(layout) {
      return layout
    }

    round_end = min(@work_done + tuning.work_of_random_attempts(round_work), deadline)
    while @floor <= ceiling and @work_done < round_end {
      if @attempt(@random_tactics(ceiling, deadline)) is some(layout) { return layout }
    }

    round_work = tuning.work_of_next_round(round_work)
  }

  fail if @floor > ceiling { NoLayout.ruled_out } else { NoLayout.gave_up }
}

// Returns the layout with the fewest mirrors that it can find, starting from one that works.
pub fn Solver.economize(edit self, take first: Layout, work: Int) -> Layout {
  var best = first
  loop {
    best = @find(best.mirrors().size - 1, work) catch _ { return best }
  }
}

// Returns the least cluttered layout that it can find with no more mirrors than the first has.
pub fn Solver.tidy(edit self, take first: Layout, work: Int) -> Layout {
  deadline = @work_done + work
  var best = first, best_score = @score(best)
  for _ in 0..tuning.max_tidy_attempts {
    if @work_done >= deadline { break }
    tactics = Tactics {
      ..@random_tactics(@floor, deadline),
      mirrors: best_score.0,
      stride: tuning.draw_tidy_stride(edit @rng),
    }

    layout = @attempt(tactics) else continue
    score = @score(layout)
    if score < best_score { (best, best_score) = (layout, score) }
  }

  best
}

fn Solver.score(self, layout: Layout) -> (Int, Int) {
  (layout.mirrors().size, looks.clutter(@problem.bench, layout))
}

// Searches exhaustively with more and more mirrors, until it finds a layout or reaches the
// deadline.
fn Solver.raise_floor(edit self, ceiling: Int, deadline: Int) -> Layout? {
  while @floor <= ceiling and @work_done < deadline {
    tactics = Tactics { mirrors: @floor, work: deadline - @work_done, seed: @rng.next() }
    if @attempt(tactics) is some(layout) { return layout }
  }

  none
}

fn Solver.random_tactics(edit self, ceiling: Int, deadline: Int) -> Tactics {
  short_work = @problem.short_work(@floor)
  Tactics {
    mirrors: @floor + tuning.draw_extra_mirrors(edit @rng, ceiling - @floor),
    work: min(tuning.draw_work(edit @rng, short_work), deadline - @work_done),
    seed: @rng.next(),
    stride: tuning.draw_stride(edit @rng, @problem.bench.board),
    breadth: tuning.draw_breadth(edit @rng),
    is_frugal: tuning.toss_coin(edit @rng),
  }
}

fn Solver.attempt(edit self, tactics: Tactics) -> Layout? {
  var search = Search(@problem, tactics)
  layout: Layout? = search.attempt() catch reason {
    if reason is :ruled_out { @floor = max(@floor, tactics.mirrors + 1) }
    none
  }

  @work_done += search.work_done
  layout
}
