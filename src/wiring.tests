import ./plan

fn tightness_with(lines: Str) -> List<Tightness> {
  bench = plan.parse("""
    board 9 x 9
    mirrors 3
    lens glass
    splitter cube
    screen wall
    beam laser -> glass -> cube.through -> cube.reflect
    beam cube.side -> wall
    {lines}
    """)
  Wiring.of(bench, Equations.of(bench)).tightness
}

test "a ring is tighter than the beams that hang from it" {
  expect tightness_with("source laser") == [:loose, :loose, :closed, :loose]
}

test "a spacing or a fixed part tightens the beams that lead to it" {
  expect tightness_with("source laser\nspacing laser -> glass 2")
    == [:measured, :measured, :closed, :loose]
  expect tightness_with("source laser at 1,1") == [:closed, :closed, :closed, :loose]
}
