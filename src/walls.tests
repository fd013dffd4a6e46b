import ./plan
import ./testing/benches { walled_bench }
import ./testing/model

test "parts are separated exactly when no walk from hole to hole joins them" {
  set_time_limit(120s)
  var separated = 0
  for seed in 0..5000 {
    bench = walled_bench(u64(seed), [5, 12, 24][seed % 3])
    is_separated = is_walled_off(bench)
    expect is_separated == model.is_walled_off(bench, bench.beams.size)
    if is_separated { separated += 1 }
  }

  expect 500 <= separated <= 4500  // Both answers are well tried.
}

// The laser is in a box, with a lid that has a gap.
test "a route may wind back up the board, and it takes every wall to cut it" {
  boxed = """
    board 9999 x 9999
    mirrors 0
    blocked 100,100 to 100,9000
    blocked 100,9000 to 9000,9000
    blocked 9000,100 to 9000,9000
    blocked 100,100 to 4999,100
    blocked 5001,100 to 9000,100
    source laser at 5000,5000
    screen wall at 5000,9999
    beam laser -> wall
    """
  expect not is_walled_off(plan.parse(boxed))
  expect is_walled_off(plan.parse("{boxed}\nblocked 5000,{each(99, 100, 101)}"))
}

test "two sources that only meet at a splitter are joined" {
  expect is_walled_off(plan.parse("""
    board 9 x 9
    mirrors 4
    blocked 1,5 to 9,5
    source red at 1,1
    source green at 9,9
    splitter cube
    beam red -> cube.in
    beam green -> cube.side
    """))
}
