// Works out how long each beam can still be, from the spacings, the matches and the beams that are
// already laid. It never rules out a length that could work, and once every beam is fixed it
// accepts only lengths that keep all the rules.
import ./bench { Bench }

// Rules that contradict each other can go on shaving a step off a range for a long time.
const max_passes = 4

// Both limits are included.
pub data Span { least: Int, most: Int }

// The lengths of the `added` beams, less those of the `subtracted` ones, must be in `total`.
type Equation { added: List<Int>, subtracted: List<Int>, total: Span }

pub type Equations { all: List<Equation> }

// There's a span for each beam.
pub type Lengths { spans: List<Span> }

pub fn Span.has(self, steps: Int) -> Bool { @least <= steps <= @most }
pub fn Span.is_empty(self) -> Bool { @least > @most }
pub fn Span.minus(self, steps: Int) -> Span { Span { least: @least - steps, most: @most - steps } }

pub fn Span.overlap(self, other: Span) -> Span {
  Span { least: max(@least, other.least), most: min(@most, other.most) }
}

// A beam visits a hole at most twice, once along each axis.
fn longest_beam(bench: Bench) -> Int { 2 * bench.board.columns() * bench.board.rows() }

pub fn Equations.of(bench: Bench) -> Equations {
  var all = List<Equation>()
  for spacing in bench.spacings {
    most = spacing.most else (longest_beam(bench) * spacing.path.beams.size)
    total = Span { least: spacing.least, most }
    all.push(Equation { added: spacing.path.beams, subtracted: [], total })
  }

  for pair in bench.matches {
    // A beam that both paths share has no bearing on their difference.
    var added = List<Int>(), subtracted = copy pair.second.beams
    for beam in pair.first.beams {
      if subtracted.find(beam) is some(at) { _ = subtracted.remove(at) } else { added.push(beam) }
    }

    all.push(Equation { added, subtracted, total: Span { least: 0, most: 0 } })
  }

  Equations { all }
}

pub fn Equations.mention(self, beam: Int) -> Bool {
  @all.any(equation => equation.added.has(beam) or equation.subtracted.has(beam))
}

pub fn Equations.term_count(self) -> Int {
  @all.sum(equation => equation.added.size + equation.subtracted.size)
}

// Returns none if the equations plainly can't all hold.
pub fn Lengths.of(bench: Bench, equations: Equations) -> Lengths? {
  any_length = Span { least: 1, most: longest_beam(bench) }
  var lengths = Lengths { spans: List.filled(bench.beams.size, any_length) }
  if lengths.narrow(equations) { lengths } else { none }
}

// Returns what's left once a beam's length is chosen, or none if that plainly can't work.
pub fn Lengths.with_fixed(self, beam: Int, steps: Int, equations: Equations) -> Lengths? {
  if not @spans[beam].has(steps) { return none }
  var next = copy self
  next.spans[beam] = Span { least: steps, most: steps }
  if next.narrow(equations) { next } else { none }
}

// Returns what some different beams can add up to. If they're all on one side of an equation, that
// can be much narrower than the sum of their own spans.
pub fn Lengths.total(self, beams: [Int], equations: Equations) -> Span {
  own = @sum(beams)
  var total = own
  for equation in equations.all {
    if beams.all(beam => equation.added.has(beam)) {
      total = total.overlap(@slack(equation).for_added(own))
    } else if beams.all(beam => equation.subtracted.has(beam)) {
      total = total.overlap(@slack(equation).for_subtracted(own))
    }
  }

  total
}

pub fn Lengths.of_beam(self, beam: Int) -> Span { @spans[beam] }

fn Lengths.sum(self, beams: [Int]) -> Span {
  Span { least: beams.sum(beam => @spans[beam].least), most: beams.sum(beam => @spans[beam].most) }
}

// How far an equation's sum may rise from its lowest value, and fall from its highest.
type Slack { rise: Int, fall: Int }

fn Lengths.slack(self, equation: Equation) -> Slack {
  added = @sum(equation.added)
  subtracted = @sum(equation.subtracted)
  Slack {
    rise: equation.total.most - (added.least - subtracted.most),
    fall: (added.most - subtracted.least) - equation.total.least,
  }
}

fn Slack.for_added(self, term: Span) -> Span {
  term.overlap(Span { least: term.most - @fall, most: term.least + @rise })
}

fn Slack.for_subtracted(self, term: Span) -> Span {
  Slack { rise: @fall, fall: @rise }.for_added(term)
}

// Returns false if an equation can't hold.
fn Lengths.narrow(edit self, equations: Equations) -> Bool {
  for _ in 0..max_passes {
    before = copy @spans
    for equation in equations.all {
      slack = @slack(equation)
      if slack.rise < 0 or slack.fall < 0 { return false }
      for beam in equation.added { @spans[beam] = slack.for_added(@spans[beam]) }
      for beam in equation.subtracted { @spans[beam] = slack.for_subtracted(@spans[beam]) }
    }

    if @spans.any(span => span.is_empty()) { return false }
    if @spans == before { break }
  }

  true
}
