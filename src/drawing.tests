// These tests read the picture back, shine light through it, and compare it with the plan.
import random
import ./fit
import ./plan
import ./testing/audit { expect_shows }
import ./testing/benches { small_bench }
import ./testing/bulk { with_bulk }
import ./testing/exhibits { Exhibit, bulky_exhibit, large_exhibit, sized_exhibit }
import ./testing/font
import ./testing/picture { read_picture }
import ./testing/spelling { spell }

const mach_zehnder: [u8] = embed "../examples/mach-zehnder.txt"

test "the picture of a small plan shows what the plan asks for" {
  set_time_limit(240s)
  var drawn_count = 0
  for seed in 0..500 {
    bench = small_bench(u64(seed), 9)
    checked = fit.find_best_layout(bench, u64(seed), 1_000_000) catch _ { continue }
    expect_shows(svg(checked), bench)
    drawn_count += 1
  }

  expect drawn_count >= 150
}

// An exhibit's own layout is far more crowded than one that the search would choose.
fn expect_exhibit_shown(made: Exhibit, seed: u64) {
  bench = spell(made.bench, seed).bench
  expect_shows(svg(rules.check_layout(bench, made.layout)), bench)
}

test "the picture of a large and crowded layout shows what the plan asks for" {
  set_time_limit(240s)
  for seed in 0..u64(1000) { expect_exhibit_shown(large_exhibit(seed), seed) }
}

test "bodies are drawn over just their holes, and no label lies on a stranger's" {
  set_time_limit(240s)
  for seed in 0..u64(300) { expect_exhibit_shown(bulky_exhibit(seed), seed) }
}

test "a long name that has little room near its mount is still shown" {
  seed: u64 = each(14029, 14814, 19019)
  expect_exhibit_shown(large_exhibit(seed), seed)
}

// This tries each of a few narrow or full boards.
fn expect_long_names_shown(seeds: Int, has_bodies: Bool) {
  (columns, rows, most_parts) = each((12, 1, 4), (1, 12, 4), (2, 9, 8), (5, 4, 10), (12, 8, 24))
  for index in 0..seeds {
    seed = u64(index)
    var rng = random.new(seed), made = sized_exhibit(seed, most_parts, columns, rows)
    if has_bodies { made = with_bulk(made, seed) }
    for edit part in made.bench.parts { part.name += "_plate".repeat(rng.below(1 + index % 8)) }
    expect_exhibit_shown(made, seed)
  }
}

test "labels hide nothing, however long the names and however narrow or full the board" {
  set_time_limit(240s)
  expect_long_names_shown(60, has_bodies: false)
}

test "long names find a place between bodies, however narrow or full the board" {
  set_time_limit(240s)
  expect_long_names_shown(40, has_bodies: true)
}

// "join" once stood beside the wedge's mount, with nothing to say that it wasn't the wedge's name.
test "on a tight board, each name is still plainly by its own mount" {
  bench = plan.parse(mach_zehnder.utf8_lossy().replace("12 x 8", each("6 x 4", "4 x 4", "5 x 3")))
  expect_shows(svg(fit.find_best_layout(bench, 0, 200_000_000)), bench)
}

test "a name doesn't hide the mount next to its own" {
  bench = plan.parse("""
    board 4 x 4
    mirrors 4
    source laser at 2,1
    splitter cube at 2,2
    reflector reference_arm at 1,1
    reflector moving at 2,4
    lens eyepiece at 3,2
    screen viewing_screen at 4,4 heading south
    beam laser -> cube.through -> moving
    beam cube.reflect -> reference_arm
    beam cube.side -> eyepiece -> viewing_screen
    """)
  shown = read_picture(svg(fit.find_best_layout(bench, 0, 10_000_000)))
  for index, mark in shown.marks {
    if mark.get("class") != "name" { continue }
    paper = shown.marks[index - 1]
    expect not shown.mounts.keys().any(hole => paper.covers(shown.board.spot(hole)))
  }
}

// A browser draws this title 779 pixels wide.
test "a title in capitals isn't cut off" {
  bench = plan.parse("""
    title MONOCHROME SHADOW AND MOON HOLOGRAM WORKSHOP DEMO 12
    board 4 x 1
    mirrors 0
    source laser
    screen card
    beam laser -> card
    """)
  drawn = read_picture(svg(fit.find_best_layout(bench, 0, 1_000_000))).marks
  title = drawn.first_where(mark => mark.tag == "text") else panic("it has a title")
  expect title.middle().x + 779 <= drawn[0].high().x
}

test "text stays on its label and on the page, whatever characters it has" {
  set_time_limit(120s)
  for index, character in font.measured_characters() {
    var made = sized_exhibit(u64(index), 4, 6, 4)
    for edit part in made.bench.parts { part.name += "{character}".repeat(30) + "x" }
    var bench = spell(made.bench, u64(index)).bench
    bench.title = "A{"{character}".repeat(index % 2 * 300)}Z"
    _ = read_picture(svg(rules.check_layout(bench, made.layout)))
  }
}

test "matched paths are colored from where they part" {
  bench = plan.parse("""
    board 9 x 9
    mirrors 0
    source laser
    splitter cube
    screen near
    screen far
    beam laser -> cube.through -> near
    beam cube.reflect -> far
    match laser -> cube -> near = laser -> cube -> far
    """)
  expect beam_colors(bench) == [plain_color, match_colors[0], match_colors[1]]
}

test "the title is escaped, and the lists say where things go and how long they are" {
  bench = plan.parse("""
    title <Smoke> & mirrors
    board 6 x 4
    mirrors 3
    source laser at 1,1 heading east
    splitter cube at 2,1
    reflector end at 2,4
    screen card at 4,2
    beam laser -> cube.through -> card
    beam cube.reflect -> end
    spacing laser -> cube -> card 2..
    match cube -> card = cube -> end
    """)
  picture = svg(fit.find_best_layout(bench, 0, 10_000_000))
  words = each(
    "&lt;Smoke&gt; &amp; mirrors",
    "6 × 4 holes · uses 2 of 3 mirrors · lengths are in grid steps",
    "cube (splitter) at 2,1",
    "mirror at 4,1",
    "cube.through → card: 3 = 2 + 1",
    "= cube → end: 3",
    "laser → cube → card: 4",
  )
  expect picture.contains(">{words}</text>")
}
