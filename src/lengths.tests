import ./bench { BeamPath, Match, Spacing }
import ./plan

const chain = """
  board 9 x 9
  mirrors 0
  source a
  lens b
  lens c
  lens d
  screen e
  beam a -> b -> c -> d -> e
  """

test "fixing one path fixes the total of its match" {
  bench = plan.parse("{chain}\nmatch a -> b -> c = a -> b -> c -> d\n")
  expect Lengths.of(bench, Equations.of(bench)) is none

  matched = plan.parse("{chain}\nmatch a -> b = c -> d -> e")
  equations = Equations.of(matched)
  start = Lengths.of(matched, equations) else panic("the match can hold")
  expect start.of_beam(0).least == 2
  fixed = start.with_fixed(0, 7, equations) else panic("7 steps can be matched")
  expect fixed.of_beam(2) == Span { least: 1, most: 6 }
  expect fixed.total([2, 3], equations) == Span { least: 7, most: 7 }
}

type BeamIndex = Int where 0 <= it <= 3
type Steps = Int where 1 <= it <= 4
type Beams = List<BeamIndex> where 1 <= it.size <= 4

fn path_of(beams: Beams) -> BeamPath { BeamPath { beams: beams.map(beam => Int(beam)), text: "" } }

test "lengths are accepted exactly when they keep the rules" (
  steps: [Steps; 4],
  matches: [(Beams, Beams)],
  spacings: [(Beams, Steps, Steps)],
) {
  var bench = plan.parse(chain), are_kept = true
  for (first, second) in matches {
    bench.matches.push(Match { first: path_of(first), second: path_of(second) })
    if first.sum(beam => steps[beam]) != second.sum(beam => steps[beam]) { are_kept = false }
  }

  for (beams, least, width) in spacings {
    bench.spacings.push(Spacing { path: path_of(beams), least, most: least + 2 * width })
    if not (least <= beams.sum(beam => steps[beam]) <= least + 2 * width) { are_kept = false }
  }

  equations = Equations.of(bench)
  var lengths = Lengths.of(bench, equations)
  for beam in 0..4 {
    current = lengths else break
    if are_kept {
      expect current.total([1, 2], equations).has(steps[1] + steps[2])
    }

    lengths = current.with_fixed(beam, steps[beam], equations)
  }

  expect (lengths is not none) == are_kept
}
