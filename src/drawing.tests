// These tests read the picture back, build the bench that it shows, and shine light through it.
import ./fit
import ./plan
import ./samples { sample_plan }

type Pair = (Int, Int)

// `axis` is where the symbol's own east points, once it has been turned.
type Drawn { kind: Text, at: Pair, axis: Pair }

type Ray { from: Pair, way: Pair }

const eighths: List<Pair> = [(1, 0), (1, 1), (0, 1), (-1, 1), (-1, 0), (-1, -1), (0, -1), (1, -1)]

fn numbers_in(text: Str) -> List<Int> {
  text.split_in(ascii_set(" ()ML'")).filter_map(word => word.to_int())
}

fn hole_at(x: Int, y: Int) -> Pair {
  expect x % pitch == 0 and y % pitch == 0
  (x / pitch, y / pitch)
}

fn drawn_symbols(picture: Str) -> List<Drawn> {
  var drawn = List<Drawn>()
  for line in picture.lines() {
    (_, some(tag)) = line.cut_text("<g class='") else continue
    (kind, some(rest)) = tag.cut_text("' transform=") else continue
    [x, y, angle] = numbers_in(rest.cut('>').0) else panic("a symbol has a place and an angle")
    expect angle % 45 == 0
    if kind != "arrow" {
      drawn.push(Drawn { kind, at: hole_at(x, y), axis: eighths[angle / 45] })
    }
  }

  drawn
}

// Returns the two ends of each line, in sorted order.
fn drawn_legs(picture: Str) -> List<(Pair, Pair)> {
  var legs = List<(Pair, Pair)>()
  for line in picture.lines() {
    (_, some(rest)) = line.cut_text("class='leg' d='") else continue
    [x, y, end_x, end_y] = numbers_in(rest.cut('\'').0) else panic("a leg has two ends")
    legs.push(in_order(hole_at(x, y), hole_at(end_x, end_y)))
  }

  legs
}

// The lengths are written in the same order as the legs.
fn expect_true_lengths(picture: Str) {
  tags = picture.lines().filter(line => line.starts_with("<text class='length'"))
  legs = drawn_legs(picture)
  expect tags.size == legs.size
  for index, (from, to) in legs {
    [x, y, steps, ..] = numbers_in(tags[index].replace(">", " ").replace("<", " "))
      else panic("a tag has a place and a number")
    expect steps == (to.0 - from.0) + (to.1 - from.1)
    expect (from.0 - 1) * pitch < x < (to.0 + 1) * pitch
      and (from.1 - 1) * pitch < y < (to.1 + 1) * pitch
  }
}

fn in_order(a: Pair, b: Pair) -> (Pair, Pair) {
  if a < b { (a, b) } else { (b, a) }
}

fn dot(a: Pair, b: Pair) -> Int { a.0 * b.0 + a.1 * b.1 }

fn bounce(way: Pair, normal: Pair) -> Pair {
  times = 2 * dot(way, normal) / dot(normal, normal)
  (way.0 - times * normal.0, way.1 - times * normal.1)
}

// Returns the ways that light leaves a symbol, and fails the test if it hits the back or an edge.
fn ways_out(symbol: Drawn, way: Pair) -> List<Pair> {
  facing = dot(way, symbol.axis)
  match symbol.kind {
    "lens" | "filter" if facing != 0 => [way]
    "mirror" | "reflector" if facing > 0 => [bounce(way, symbol.axis)]
    "screen" if facing > 0 => []
    "source" if facing < 0 => []

    // Unturned, the coating runs from the bottom left to the top right.
    "splitter" => [way, bounce(way, (symbol.axis.0 - symbol.axis.1, symbol.axis.0 + symbol.axis.1))]
    else => panic("light hits the wrong side of {symbol}")
  }
}

// Returns each stretch between two mounts that the light runs along.
fn shine(symbols: [Drawn]) -> Set<(Pair, Pair)> {
  stops = symbols
    .filter(symbol => symbol.kind == "stop")
    .map(stop => Ray { from: stop.at, way: stop.axis })
  mounts = symbols.filter(symbol => symbol.kind != "stop")
  var rays = mounts
    .filter(mount => mount.kind == "source")
    .map(source => Ray { from: source.at, way: source.axis })
  var seen = Set<Ray>(), lit = Set<(Pair, Pair)>()
  while rays.pop() is some(ray) {
    if seen.has(ray) or stops.has(ray) { continue }
    seen.add(ray)
    var at = (ray.from.0 + ray.way.0, ray.from.1 + ray.way.1)
    while not mounts.any(mount => mount.at == at) {
      expect at.0.abs() + at.1.abs() < 100  // No light escapes.
      at = (at.0 + ray.way.0, at.1 + ray.way.1)
    }

    [hit] = mounts.filter(mount => mount.at == at) else panic("two mounts share a hole")
    lit.add(in_order(ray.from, at))
    for way in ways_out(hit, ray.way) { rays.push(Ray { from: at, way }) }
  }

  lit
}

test "light that's shone through the drawn mounts runs along just the drawn beams" {
  set_time_limit(240s)
  var drawn_count = 0
  for seed in 0..500 {
    checked = fit.fit(plan.parse(sample_plan(u64(seed), 9)), u64(seed), 1_000_000) catch _ {
      continue
    }

    picture = svg(checked)
    symbols = drawn_symbols(picture)
    expect shine(symbols).keys().sorted() == drawn_legs(picture).sorted()
    expect symbols.count(symbol => symbol.kind is "mirror" | "reflector")
      <= checked.bench.mirrors_owned
    expect_true_lengths(picture)
    drawn_count += 1
  }

  expect drawn_count >= 150
}

test "matched paths are colored from where they part" {
  bench = plan.parse("""
    board 9 x 9
    mirrors 0
    source laser
    splitter cube
    screen near
    screen far
    beam laser -> cube.through -> near
    beam cube.reflect -> far
    match laser -> cube -> near = laser -> cube -> far
    """)
  expect beam_colors(bench) == [plain_color, match_colors[0], match_colors[1]]
}

test "the title is escaped, and the lists say where things go and how long they are" {
  bench = plan.parse("""
    title <Smoke> & mirrors
    board 6 x 4
    mirrors 3
    source laser at 1,1 heading east
    splitter cube at 2,1
    reflector end at 2,4
    screen card at 4,2
    beam laser -> cube.through -> card
    beam cube.reflect -> end
    spacing laser -> cube -> card 2..
    match cube -> card = cube -> end
    """)
  picture = svg(fit.fit(bench, 0, 10_000_000))
  words = each(
    "&lt;Smoke&gt; &amp; mirrors",
    "6 × 4 holes · uses 2 of 3 mirrors · lengths are in grid steps",
    "cube (splitter) at 2,1",
    "mirror at 4,1",
    "cube.through → card: 3 = 2 + 1",
    "= cube → end: 3",
    "laser → cube → card: 4",
  )
  expect picture.contains(">{words}</text>")
}
