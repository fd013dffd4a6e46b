// These tests read the picture back, build the bench that it shows, and shine light through it.
import ./fit
import ./optics { Pair }
import ./picture { Picture, Stretch, read_picture, text_center }
import ./plan
import ./samples { sample_plan }

fn expect_board(shown: Picture, bench: Bench) {
  expect (shown.board.columns, shown.board.rows) == (bench.board.right, bench.board.bottom)
  var blocked = Set<Pair>()
  for area in bench.blocked {
    for column in area.left..=area.right {
      for row in area.top..=area.bottom { blocked.add((column, row)) }
    }
  }

  expect shown.blocked == blocked
}

// The light runs along just the drawn stretches, with their arrows, and reaches every stop.
fn expect_lit_as_drawn(shown: Picture) {
  rays = shown.shine()
  expect rays.has_all(shown.stops)
  var lit = Map<Stretch, List<Pair>>()
  for ray in rays.difference(shown.stops) {
    lit.get_or_insert(Stretch.between(ray.from, shown.hit_by(ray)), []).push(ray.way)
  }

  expect Set.of(lit.keys()) == Set.of(shown.colors.keys())
  for stretch, ways in lit {
    if shown.arrows.get(stretch) is some(way) {
      expect ways.has(way)
    } else {
      expect stretch.steps() == 1
    }
  }
}

// The lengths are written in the same order as the legs.
fn expect_true_lengths(shown: Picture) {
  tags = shown.marks.filter(mark => mark.get("class") == "length")
  expect tags.size == shown.colors.size
  for index, stretch in shown.colors.keys() {
    expect tags[index].text.words().first() == "{stretch.steps()}"
    expect shown.board.distance(text_center(tags[index]), stretch) < shown.board.pitch
  }
}

test "light that's shone through the drawn mounts runs along just the drawn beams" {
  set_time_limit(240s)
  var drawn_count = 0
  for seed in 0..500 {
    bench = plan.parse(sample_plan(u64(seed), 9))
    shown = read_picture(svg(fit.fit(bench, u64(seed), 1_000_000) catch _ { continue }))
    expect_board(shown, bench)
    expect_lit_as_drawn(shown)
    expect shown.mounts.count((_, optic) => optic.look is :mirror) <= bench.mirrors_owned
    expect_true_lengths(shown)
    drawn_count += 1
  }

  expect drawn_count >= 150
}

test "matched paths are colored from where they part" {
  bench = plan.parse("""
    board 9 x 9
    mirrors 0
    source laser
    splitter cube
    screen near
    screen far
    beam laser -> cube.through -> near
    beam cube.reflect -> far
    match laser -> cube -> near = laser -> cube -> far
    """)
  expect beam_colors(bench) == [plain_color, match_colors[0], match_colors[1]]
}

test "the title is escaped, and the lists say where things go and how long they are" {
  bench = plan.parse("""
    title <Smoke> & mirrors
    board 6 x 4
    mirrors 3
    source laser at 1,1 heading east
    splitter cube at 2,1
    reflector end at 2,4
    screen card at 4,2
    beam laser -> cube.through -> card
    beam cube.reflect -> end
    spacing laser -> cube -> card 2..
    match cube -> card = cube -> end
    """)
  picture = svg(fit.fit(bench, 0, 10_000_000))
  words = each(
    "&lt;Smoke&gt; &amp; mirrors",
    "6 × 4 holes · uses 2 of 3 mirrors · lengths are in grid steps",
    "cube (splitter) at 2,1",
    "mirror at 4,1",
    "cube.through → card: 3 = 2 + 1",
    "= cube → end: 3",
    "laser → cube → card: 4",
  )
  expect picture.contains(">{words}</text>")
}
