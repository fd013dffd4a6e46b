// Works out how long each beam can still be, from the bodies, the spacings, the matches and the
// beams that are already laid. It never rules out a length that could work, and once every beam is
// fixed it accepts only lengths that keep all the rules.
part proofs/lengths

import ./bench { Bench }
import ./margins

// Rules that contradict each other can go on shaving a step off a range for a long time.
const max_passes = 4

// Both limits are included.
pub data Span { least: Int, most: Int }

// The lengths of the `added` beams, less those of the `subtracted` ones, must be in `total`.
type Equation { added: List<Int>, subtracted: List<Int>, total: Span }

pub type Equations { all: List<Equation> }

// There's a span for each beam.
pub type Lengths { spans: List<Span> }

// In the claims below, `actual` has the length of each beam in some layout.
spec fn total_of(beams: [Int], actual: [Int]) -> Int { beams.sum(beam => actual.get(beam) else 0) }

spec fn hole_count(bench: Bench) -> Int {
  (bench.board.right - bench.board.left + 1) * (bench.board.bottom - bench.board.top + 1)
}

// This takes it as given that a beam visits a hole at most twice.
spec fn could_fit(bench: Bench, actual: [Int]) -> Bool {
  hole_count(bench) >= 0
    and actual.size == bench.beams.size
    and every steps in actual { 1 <= steps <= 2 * hole_count(bench) }
}

// proofs/margins.stet proves this of every layout that keeps the rules.
spec fn clears_mounts(bench: Bench, actual: [Int]) -> Bool {
  actual.size == bench.beams.size
    and every index, beam in bench.beams { actual[index] >= margins.shortest_beam(bench, beam) }
}

spec fn keeps_rules(bench: Bench, actual: [Int]) -> Bool {
  (every spacing in bench.spacings {
    steps = total_of(spacing.path.beams, actual)
    spacing.least <= steps and if spacing.most is some(most) { steps <= most }
  })
    and every pair in bench.matches {
      total_of(pair.first.beams, actual) == total_of(pair.second.beams, actual)
    }
}

spec fn are_different(beams: [Int]) -> Bool {
  every later in 0..beams.size {
    every earlier in 0..later { beams[earlier] != beams[later] }
  }
}

spec fn Equation.holds_for(self, actual: [Int]) -> Bool {
  @total.least <= total_of(@added, actual) - total_of(@subtracted, actual) <= @total.most
}

spec fn Equations.hold_for(self, actual: [Int]) -> Bool {
  every equation in @all { equation.holds_for(actual) }
}

spec fn Lengths.allow(self, actual: [Int]) -> Bool {
  actual.size == @spans.size
    and every beam, span in @spans { span.least <= actual[beam] <= span.most }
}

pub fn Span.has(self, steps: Int) -> Bool { @least <= steps <= @most }
pub fn Span.is_empty(self) -> Bool { @least > @most }
pub fn Span.minus(self, steps: Int) -> Span { Span { least: @least - steps, most: @most - steps } }

pub fn Span.overlap(self, other: Span) -> Span {
  Span { least: max(@least, other.least), most: min(@most, other.most) }
}

// A beam visits a hole at most twice, once along each axis.
fn longest_beam(bench: Bench) -> Int { 2 * bench.board.columns() * bench.board.rows() }

pub fn Equations.of(bench: Bench) -> Equations {
  claim every actual: List<Int> {
    if could_fit(bench, actual) and keeps_rules(bench, actual) { result.hold_for(actual) }
  }

  var all = List<Equation>()
  for spacing in bench.spacings {
    most = spacing.most else (longest_beam(bench) * spacing.path.beams.size)
    total = Span { least: spacing.least, most }
    all.push(Equation { added: spacing.path.beams, subtracted: [], total })
  }

  for pair in bench.matches {
    // A beam that both paths share has no bearing on their difference.
    var added = List<Int>(), subtracted = copy pair.second.beams
    for done, beam in pair.first.beams {
      invariant every actual: List<Int> {
        total_of(added, actual) - total_of(subtracted, actual)
          == total_of(pair.first.beams[..done], actual) - total_of(pair.second.beams, actual)
      }

      if subtracted.find(beam) is some(at) { _ = subtracted.remove(at) } else { added.push(beam) }
    }

    all.push(Equation { added, subtracted, total: Span { least: 0, most: 0 } })
  }

  Equations { all }
}

pub fn Equations.mention(self, beam: Int) -> Bool {
  @all.any(equation => equation.added.has(beam) or equation.subtracted.has(beam))
}

pub fn Equations.term_count(self) -> Int {
  @all.sum(equation => equation.added.size + equation.subtracted.size)
}

// Returns none if the equations plainly can't all hold.
pub fn Lengths.of(bench: Bench, equations: Equations) -> Lengths? {
  claim every actual: List<Int> {
    if could_fit(bench, actual) and clears_mounts(bench, actual) and equations.hold_for(actual) {
      result is some(lengths) and lengths.allow(actual)
    }
  }

  most = longest_beam(bench)
  var lengths = Lengths {
    spans: bench.beams.map(beam => Span { least: margins.shortest_beam(bench, beam), most }),
  }

  if lengths.narrow(equations) { lengths } else { none }
}

// Returns what's left once a beam's length is chosen, or none if that plainly can't work.
pub fn Lengths.with_fixed(self, beam: Int, steps: Int, equations: Equations) -> Lengths? {
  claim every actual: List<Int> {
    if @allow(actual) and equations.hold_for(actual) and actual.get(beam) == steps {
      result is some(next) and next.allow(actual)
    }
  }

  if not @spans[beam].has(steps) { return none }
  var next = copy self
  next.spans[beam] = Span { least: steps, most: steps }
  if next.narrow(equations) { next } else { none }
}

// Returns what some different beams can add up to. If they're all on one side of an equation, that
// can be much narrower than the sum of their own spans.
pub fn Lengths.total(self, beams: [Int], equations: Equations) -> Span {
  claim every actual: List<Int> {
    if are_different(beams) and @allow(actual) and equations.hold_for(actual) {
      result.least <= total_of(beams, actual) <= result.most
    }
  }

  own = @sum(beams)
  var total = own
  for equation in equations.all {
    proof share_of_slack(self, beams, equation.added)
    proof share_of_slack(self, beams, equation.subtracted)
    if beams.all(beam => equation.added.has(beam)) {
      total = total.overlap(@slack(equation).for_added(own))
    } else if beams.all(beam => equation.subtracted.has(beam)) {
      total = total.overlap(@slack(equation).for_subtracted(own))
    }
  }

  total
}

pub fn Lengths.of_beam(self, beam: Int) -> Span { @spans[beam] }

fn Lengths.sum(self, beams: [Int]) -> Span {
  claim result.least == @least_of(beams) and result.most == @most_of(beams)

  Span { least: beams.sum(beam => @spans[beam].least), most: beams.sum(beam => @spans[beam].most) }
}

// How far an equation's sum may rise from its lowest value, and fall from its highest.
type Slack { rise: Int, fall: Int }

fn Lengths.slack(self, equation: Equation) -> Slack {
  claim every actual: List<Int> {
    if @allow(actual) and equation.holds_for(actual) { result.leaves_room(self, equation, actual) }
  } by {
    slack_is_shared(self, equation, result, actual)
  }

  added = @sum(equation.added)
  subtracted = @sum(equation.subtracted)
  Slack {
    rise: equation.total.most - (added.least - subtracted.most),
    fall: (added.most - subtracted.least) - equation.total.least,
  }
}

fn Slack.for_added(self, term: Span) -> Span {
  term.overlap(Span { least: term.most - @fall, most: term.least + @rise })
}

fn Slack.for_subtracted(self, term: Span) -> Span {
  Slack { rise: @fall, fall: @rise }.for_added(term)
}

// Returns false if an equation can't hold.
fn Lengths.narrow(edit self, equations: Equations) -> Bool {
  claim every actual: List<Int> {
    if (old self).allow(actual) and equations.hold_for(actual) { result and @allow(actual) }
  }

  for _ in 0..max_passes {
    invariant @keeps_solutions(old self, equations)

    before = copy @spans
    for equation in equations.all {
      spec wider = self
      slack = @slack(equation)
      if slack.rise < 0 or slack.fall < 0 { return false }
      for beam in equation.added { @spans[beam] = slack.for_added(@spans[beam]) }

      for beam in equation.subtracted {
        invariant @keeps_solutions(old self, equations) and @is_inside(wider)

        @spans[beam] = slack.for_subtracted(@spans[beam])
      }
    }

    if @spans.any(span => span.is_empty()) { return false }
    if @spans == before { break }
  }

  true
}
