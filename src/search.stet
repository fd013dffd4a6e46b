// One backtracking attempt at a layout. It puts down a part, and then lays beams from the parts
// that are down, a leg at a time, placing each mirror and part where a leg ends.
//
// This file has the attempt's state and its main loop, and the steps are in search/. In any of
// them, moving a charge or a random draw can change the pictures. See tuning.stet.
part search/refusals, search/runs, search/legs, search/placing

import random
import ./bench { Bench, End, Part }
import ./bounds
import ./grid { Area, Hand, Heading, Hole, Leg }
import ./layout { Layout, Pose, Route }
import ./lengths { Lengths, Span }
import ./margins
import ./outward { outward }
import ./problem { Problem }
import ./tuning
import ./turns { Goal }
import ./walls
import ./wiring { Link }
import ./workspace { Mount, Workspace, floating_origin }

pub data Tactics {
  mirrors: Int,  // This is the most that the attempt may add.
  work: Int,     // The attempt stops after this much.
  seed: u64 = 0,
  stride: Int = tuning.usual_stride,  // This is the length of leg to try first.
  breadth: Int? = none,  // If there's one, only this many lengths of each leg are followed up.
  is_frugal: Bool = true,  // If so, each beam tries its fewest mirrors first.
}

// Why a search has no layout, at every level from one attempt up to the advice. `ruled_out` means
// that no layout at all has so few mirrors. After `gave_up`, one may still exist.
pub type NoLayout = ruled_out | gave_up

type OutOfWork {}

pub type Search {
  problem: read Problem,
  tactics: Tactics,
  rng: random.Rng,
  space: Workspace,
  poses: List<Pose?>,
  placed: List<Int> = [],   // These are the parts that have poses, oldest first.
  legs: List<List<Leg>>,    // These are each beam's legs so far, in the order that they were laid.
  is_backward: List<Bool>,  // This is true for each beam that's laid against the light.
  pub readonly work_done: Int,
  has_skipped: Bool = false,
}

pub fn Search.new(problem: Problem, tactics: Tactics) -> Search {
  bench = problem.bench
  Search {
    problem,
    tactics,
    rng: random.new(tactics.seed),
    space: Workspace(bench),
    poses: List.filled(bench.parts.size, none),
    legs: List.filled(bench.beams.size, List<Leg>()),
    is_backward: List.filled(bench.beams.size, false),
    work_done: tuning.cost_to_start(bench.beams.size, problem.equations.term_count()),
  }
}

// Each Search is good for one attempt.
pub fn Search.attempt(edit self) -> Layout fails NoLayout {
  lengths = @lengths_unless_refused() else fail NoLayout.ruled_out
  is_found = @complete(lengths, @tactics.mirrors) catch _ {
    fail NoLayout.gave_up  // It ran out of work, or had more legs than the stack should hold.
  }

  if is_found { return @layout() }
  fail if @has_skipped { NoLayout.gave_up } else { NoLayout.ruled_out }
}

fn Search.spend(edit self, work: Int) {
  @work_done += work
  if @work_done > @tactics.work { fail OutOfWork {} }
}

fn Search.part(self, index: Int) -> read Part { @problem.bench.parts[index] }

// Places all the parts and lays all the beams that are left. If it returns false, it has changed
// nothing, and the same goes for the steps that it calls.
fn Search.complete(edit self, lengths: Lengths, mirrors: Int) -> Bool fails OutOfWork | TooDeep {
  runs = @open_runs(lengths) else return false
  spare = mirrors - runs.sum(run => run.fewest_mirrors)
  if spare < 0 { return false }
  run = runs.min_by(run => (run.goal is none, Int(@problem.wiring.tightness[run.link.beam])))
    else return @start_island(lengths, mirrors)

  budget = run.fewest_mirrors + spare
  fewest = if run.beam_count == 1 { run.fewest_mirrors } else { 0 }
  preferred = if @tactics.is_frugal {
    0
  } else {
    tuning.draw_fair_share(edit @rng, budget, run.beam_count)
  }

  @is_backward[run.link.beam] = run.link.near != @problem.bench.beams[run.link.beam].from
  for turn_count in outward(preferred, fewest, budget) {
    tip = Tip {
      at: run.start,
      heading: run.heading,
      steps: 0,
      turns_left: turn_count,
      turns_later: if run.beam_count == 1 { 0 } else { budget - turn_count },
      mirrors_after: mirrors - turn_count,
    }

    @spend(tuning.cost_to_try)
    if can_arrive(run, tip) and @lay_leg(run, tip, lengths) { return true }
  }

  false
}

fn Search.layout(self) -> Layout {
  var layout = Layout { poses: [], routes: [] }
  for placed in @poses {
    pose = placed else panic("every part is down")
    layout.poses.push(Pose { ..pose, at: @space.on_board(pose.at) })
  }

  for beam, laid in @legs {
    legs = laid.map(leg => Leg { ..leg, start: @space.on_board(leg.start) })
    layout.routes.push(Route {
      legs: if @is_backward[beam] { legs.reversed().map(leg => leg.reversed()) } else { legs },
    })
  }

  layout
}
