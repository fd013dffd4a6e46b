// Why narrowing keeps every set of lengths that satisfies the equations.
part of lengths

spec fn Lengths.least_of(self, beams: [Int]) -> Int {
  beams.sum(beam => @spans.get(beam)?.least else 0)
}

spec fn Lengths.most_of(self, beams: [Int]) -> Int {
  beams.sum(beam => @spans.get(beam)?.most else 0)
}

// Is the beam within `rise` of its least length, and within `fall` of its most?
spec fn Lengths.is_within(self, beam: Int, rise: Int, fall: Int, actual: [Int]) -> Bool {
  span = @spans.get(beam) else return true
  steps = actual.get(beam) else return true
  span.most - fall <= steps <= span.least + rise
}

spec fn Slack.leaves_room(self, lengths: Lengths, equation: Equation, actual: [Int]) -> Bool {
  @rise >= 0
    and @fall >= 0
    and (every beam in equation.added { lengths.is_within(beam, @rise, @fall, actual) })
    and every beam in equation.subtracted { lengths.is_within(beam, @fall, @rise, actual) }
}

proof fn slack_is_shared(lengths: Lengths, equation: Equation, slack: Slack, actual: [Int]) {
  require lengths.allow(actual), equation.holds_for(actual)
  require slack.rise
    == equation.total.most - lengths.least_of(equation.added) + lengths.most_of(equation.subtracted)
  require slack.fall
    == lengths.most_of(equation.added)
      - lengths.least_of(equation.subtracted)
      - equation.total.least
  claim slack.leaves_room(lengths, equation, actual)
}

spec fn Lengths.keeps_solutions(self, start: Lengths, equations: Equations) -> Bool {
  every actual: List<Int> {
    if start.allow(actual) and equations.hold_for(actual) { @allow(actual) }
  }
}

spec fn Lengths.is_inside(self, wider: Lengths) -> Bool {
  @spans.size == wider.spans.size and every beam, span in @spans {
    wider.spans[beam].least <= span.least and span.most <= wider.spans[beam].most
  }
}

// Some of a side's beams are no further from their limits than the whole side is.
proof fn share_of_slack(lengths: Lengths, beams: [Int], side: [Int]) {
  claim every actual: List<Int> {
    if lengths.allow(actual) {
      lengths.least_of(side) <= total_of(side, actual) <= lengths.most_of(side)
    }
  }

  claim every actual: List<Int> {
    if lengths.allow(actual) and are_different(beams) and (every beam in beams { side.has(beam) }) {
      total_of(beams, actual) - lengths.least_of(beams)
          <= total_of(side, actual) - lengths.least_of(side)
        and lengths.most_of(beams) - total_of(beams, actual)
          <= lengths.most_of(side) - total_of(side, actual)
    }
  }

  if beams.last() is some(last) and side.find(last) is some(at) {
    share_of_slack(lengths, beams[..beams.size - 1], side.without(at))
  }
}
