// The numbers that steer the search: what each step costs, how the work is shared out, and the odds
// of each random choice. They're rough, and no rule of a layout depends on them.
//
// CHANGING ANY OF THEM CAN CHANGE THE PICTURES. An attempt stops when it has spent its work, so a
// cost or a share decides which layout is found, and whether the search gives up. Each draw also
// shifts all the later ones, so the same goes for adding, removing or reordering a charge or a draw
// in the code that calls these. tuning.tests fails if the answers have changed.
import random { Rng }
import ./grid { Area }

// Costs. The search counts work and not time, so that it gives the same answer on every machine. A
// unit is about one look at one mount. `items` counts the blocked areas, mounts and legs that are
// down, and `terms` counts the beams in the spacings and matches.

// Trying one more number of turns, or one more length of a leg.
pub const cost_to_try = 8

// Seeing whether one part's body could be on an empty board at all.
pub const cost_to_measure_part = 100

// Setting up an attempt, and working out the range of each beam's length.
pub fn cost_to_start(beams: Int, terms: Int) -> Int { 200 + 20 * (beams + terms) }

// Comparing a hole, a body or a line of sight with everything that's down.
pub fn cost_to_scan(items: Int) -> Int { 16 + items }

// Looking along a run of beams, and adding up their lengths.
pub fn cost_to_size_up(items: Int, beams: Int, terms: Int) -> Int {
  40 + items + beams * (4 + terms)
}

// Copying the range of every beam's length, and narrowing them once one is known.
pub fn cost_to_end_beam(beams: Int, terms: Int) -> Int { 60 + beams + 8 * terms }

// Shares of the work.

// The search for a first layout gets this much at an effort of 1, which takes a few seconds. The
// `work` that's passed below is this, times the effort.
pub const standard_work = 4_000_000_000

// Each search for a layout with one mirror fewer. The last one always fails, so it's kept short.
pub fn work_to_economize(work: Int) -> Int { work / 20 }

// All of the search for a less cluttered layout.
pub fn work_to_tidy(work: Int) -> Int { work / 10 }

// A small plan's attempts are so cheap that tidying ends at this many, with work to spare.
pub const max_tidy_attempts = 2000

// Each step of the bisection that finds the beam to blame.
pub fn work_to_blame(work: Int) -> Int { work / 4 }

// The advice's main look for a layout, with all the extra mirrors.
pub fn work_to_scout(work: Int) -> Int { work / 4 }

// Each of its other looks. There are at most four, so scouting takes half a run's work in all.
pub fn work_to_glance(work: Int) -> Int { work / 16 }

// This is enough to lay every leg 50 times over, if there were no backtracking.
pub fn work_of_short_attempt(legs: Int, blocked: Int, terms: Int) -> Int {
  cost_of_leg = 200 + 8 * legs + 2 * blocked + 12 * terms
  50 * legs * cost_of_leg
}

// In each round, the random attempts get twice as much as the exhaustive ones.
pub fn work_of_random_attempts(exhaustive: Int) -> Int { 2 * exhaustive }

// Each round is twice as long as the one before.
pub fn work_of_next_round(work: Int) -> Int { 2 * work }

// Random choices. A stride is the length of leg that an attempt tries first.

// An exhaustive attempt starts with the length that looks least cluttered.
pub const usual_stride = 3

// Tidying tries the lengths on either side of that too.
pub fn draw_tidy_stride(edit rng: Rng) -> Int { rng.between(2, 4) }

// Short legs suit most plans, but it takes long ones to get round a large blocked area. So one
// attempt in eight goes right across the board, and one in eight takes any length.
pub fn draw_stride(edit rng: Rng, board: Area) -> Int {
  longest = max(board.columns(), board.rows())
  match rng.below(8) {
    0 => longest
    1 => rng.between(1, longest)
    else => rng.between(1, 3)
  }
}

// One leg in five starts a step longer than the stride, so that attempts with one stride differ.
pub fn draw_extra_step(edit rng: Rng) -> Int {
  if rng.below(5) == 4 { 1 } else { 0 }
}

// Returns how many of the spare mirrors an attempt may use. Most plans need few, but one that needs
// many has to get its turn too. So the limit of 2 is doubled up to 12 times, but often not at all.
pub fn draw_extra_mirrors(edit rng: Rng, spare: Int) -> Int {
  doublings = rng.below(4) * rng.below(5)
  rng.below(min(spare + 1, 2 << doublings))
}

// Five attempts in nine are short, and the others are 2, 4 or 16 times as long.
pub fn draw_work(edit rng: Rng, short_work: Int) -> Int {
  doublings = rng.below(3) * rng.below(3)
  short_work << doublings
}

// Returns how many lengths of each leg an attempt follows up.
pub fn draw_breadth(edit rng: Rng) -> Int { rng.between(1, 4) }

pub fn toss_coin(edit rng: Rng) -> Bool { rng.below(2) == 0 }

// Returns one beam's part of the mirrors, were they dealt at random among a run's beams, with one
// more share for the rest of the bench.
pub fn draw_fair_share(edit rng: Rng, mirrors: Int, beam_count: Int) -> Int {
  var share = 0
  for _ in 0..mirrors {
    if rng.below(beam_count + 1) == 0 { share += 1 }
  }

  share
}
