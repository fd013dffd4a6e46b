import ./plan

fn spills(lines: Str) -> List<Text> {
  bench = plan.parse("board 9 x 9\nmirrors 2\nsource laser\nsplitter cube\nscreen wall\n{lines}")
  spilling_faces(bench).map(end => bench.end_text(end))
}

test "a splitter spills the half that isn't used" {
  expect spills("beam laser -> cube.reflect -> wall") == ["cube.through"]
}

test "light that comes back from a reflector is split again" {
  expect spills("reflector end\nbeam laser -> cube.through -> end\nbeam cube.reflect -> wall")
    == ["cube.side"]
}

test "light that goes round a ring leaves by the side" {
  expect spills("beam laser -> cube.through -> cube.reflect\nbeam cube.side -> wall").is_empty()
}
