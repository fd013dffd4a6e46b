// Makes small, varied benches. Unlike an exhibit, one of these may well have no layout.
import random
import ../bench { Bench, Body, Match, Reach }
import ../grid { Area, Heading, Hole }
import ../plan
import ./bulk { enlarged, spread, with_bulk }
import ./exhibits { Leeway }
import ./grower { grow_exhibit }
import ./spelling { spell }

// `parts` has a kind and a name for each part. `paths` are those that a spacing or a match may
// name.
type Shape { parts: Str, beams: Str, paths: Str }

const shapes: List<Shape> = [
  Shape { parts: "source a,screen b", beams: "a->b", paths: "a->b" },
  Shape {
    parts: "source a,lens b,filter c,screen d",
    beams: "a->b->c->d",
    paths: "a->b,b->c,c->d,a->b->c,b->c->d,a->b->c->d",
  },
  Shape { parts: "source a,screen b,source c,screen d", beams: "a->b,c->d", paths: "a->b,c->d" },
  Shape {
    parts: "source a,splitter s,lens b,screen c,screen d",
    beams: "a->s.through->b->c,s.reflect->d",
    paths: "a->s,s->b,s->b->c,s->d,a->s->d,a->s->b->c",
  },
  Shape {
    parts: "source a,splitter s,reflector b,reflector c,screen d",
    beams: "s.side->d,a->s.through->b,s.reflect->c",
    paths: "a->s,s->b,s->c,s->d",
  },
  Shape { parts: "source a,splitter s", beams: "a->s.through->s.reflect", paths: "a->s,s->s" },
  Shape {
    parts: "source a,splitter s,lens b",
    beams: "a->s.through->b->s.side",
    paths: "a->s,s->b,b->s,s->b->s,s->b->s->b",
  },
  Shape {
    parts: "source a,splitter s,splitter t,lens b",
    beams: "a->s.through->t.in,s.reflect->b->t.side",
    paths: "s->t,s->b->t,s->b,a->s->t,a->s->b->t",
  },
  Shape {
    parts: "source a,source b,splitter s,screen c",
    beams: "a->s.in,b->s.side,s.through->c",
    paths: "a->s,b->s,a->s->c,b->s->c",
  },
]

// The board has from 2 to `max_side` holes each way.
pub fn small_bench(seed: u64, max_side: Int) -> Bench {
  var rng = random.new(seed)
  shape = shapes[rng.below(shapes.size)]
  columns = max(rng.between(2, max_side), rng.between(2, max_side))
  rows = max(rng.between(2, max_side), rng.between(2, max_side))
  var holes = List.filled_by(columns * rows, at => "{at % columns + 1},{at / columns + 1}")
  rng.shuffle(edit holes)

  var text = "board {columns} x {rows}\nmirrors {rng.between(0, 4)}\n"
  if rng.chance(0.25) and holes.pop() is some(hole) { text += "blocked {hole}\n" }
  for part in shape.parts.split(',') {
    text += part
    if rng.chance(0.15) and holes.pop() is some(hole) { text += " at {hole}" }
    if rng.chance(0.15) { text += " heading {Heading.all[rng.below(4)].name}" }
    text += "\n"
  }

  for chain in shape.beams.split(',') { text += "beam {chain}\n" }
  paths = shape.paths.split(',').list()
  for path in rng.sample(paths, min(rng.below(3), paths.size)) {
    least = rng.between(1, 2 * max_side)
    text += "spacing {path} {least}{["", "..", "..{least + 2}"][rng.below(3)]}\n"
  }

  if paths.size >= 2 and rng.chance(0.5) { text += "match {rng.sample(paths, 2).join(" = ")}\n" }
  plan.parse(text)
}

// Gives some of a small bench's parts bodies and clear room. Its fixed parts may clash.
pub fn small_bulky_bench(seed: u64, max_side: Int) -> Bench {
  var rng = random.stream(seed, 3), bench = small_bench(seed, max_side)
  if rng.chance(0.25) { bench.clearance = 1 }
  if rng.chance(0.5) { (bench.spacings, bench.matches) = ([], []) }
  for edit part in bench.parts {
    if rng.chance(0.25) { part.clear = any_reach(edit rng) }
    if rng.chance(0.5) {
      part.body = Body {
        before: any_reach(edit rng),
        after: any_reach(edit rng),
        beside: any_reach(edit rng),
      }
    }
  }

  bench
}

fn any_reach(edit rng: random.Rng) -> Reach { [0, 0, 0, 0, 1, 1, 1, 2][rng.below(8)] }

// Puts up walls and blocks at random, and then fixes each part whose random hole is still free.
pub fn walled_bench(seed: u64, max_side: Int) -> Bench {
  var rng = random.stream(seed, 8), bench = small_bench(seed, max_side)
  (bench.spacings, bench.matches) = ([], [])
  for _ in 0..rng.between(1, max_side / 2) {
    corner = any_hole(edit rng, bench.board)
    (across, down) = (rng.below(max_side), [0, 0, 0, 1][rng.below(4)])
    (wide, tall) = if rng.chance(0.5) { (across, down) } else { (down, across) }
    bench.blocked.push(Area {
      left: max(corner.column - wide / 2, 1),
      top: max(corner.row - tall / 2, 1),
      right: min(corner.column + (wide + 1) / 2, bench.board.right),
      bottom: min(corner.row + (tall + 1) / 2, bench.board.bottom),
    })
  }

  for edit part in bench.parts { part.at = none }
  for part in 0..bench.parts.size {
    hole = any_hole(edit rng, bench.board)
    if bench.is_usable(hole) and bench.parts.all(other => other.at != hole) {
      bench.parts[part].at = hole
    }
  }

  bench
}

fn any_hole(edit rng: random.Rng, board: Area) -> Hole {
  Hole { column: rng.between(1, board.right), row: rng.between(1, board.bottom) }
}

// Takes a small exhibit of any shape, and makes a change or two that may or may not spoil it.
pub fn near_miss_bench(seed: u64) -> Bench {
  var rng = random.stream(seed, 2)
  (columns, rows) = [(8, 3), (3, 8), (7, 4), (6, 6), (5, 5)][rng.below(5)]
  loop {
    var bench =
      grow_exhibit(rng.next(), Leeway.all[rng.below(3)], rng.between(4, 7), columns, rows).bench
    if bench.mirrors_owned > 4 { continue }  // The model could seldom finish.
    for _ in 0..rng.between(1, 2) { tamper(edit bench, edit rng) }
    return plan.parse(spell(bench, seed).text)
  }
}

// Takes a small exhibit with bodies and clear room, and asks for a little more.
pub fn bulky_near_miss_bench(seed: u64) -> Bench {
  var rng = random.stream(seed, 6)
  (columns, rows) = [(8, 3), (3, 8), (7, 4), (6, 6), (5, 5)][rng.below(5)]
  loop {
    made = grow_exhibit(rng.next(), Leeway.all[rng.below(3)], rng.between(3, 6), columns, rows)
    if made.bench.mirrors_owned > 4 { continue }
    return enlarged(with_bulk(spread(made, 1, rng.below(2)), seed).bench, edit rng)
  }
}

fn tamper(edit bench: Bench, edit rng: random.Rng) {
  hole = any_hole(edit rng, bench.board)
  is_free = bench.is_usable(hole) and bench.parts.all(part => part.at != hole)
  part = rng.below(bench.parts.size)
  match rng.below(6) {
    0 if bench.mirrors_owned > 0 => bench.mirrors_owned -= 1
    1 if is_free => bench.blocked.push(Area.of_hole(hole))
    2 if is_free => bench.parts[part].at = hole
    3 | 4 if bench.spacings.size >= 2 => {
      paths = rng.sample(bench.spacings, 2).map(spacing => spacing.path)
      if paths[0] != paths[1] {
        bench.matches.push(Match { first: paths[0], second: paths[1] })
      }

      bench.spacings.retain(spacing => spacing.path != paths[0])
    }
    5 if not bench.spacings.is_empty() => {
      edit spacing = bench.spacings[rng.below(bench.spacings.size)]
      spacing.least += rng.between(1, 4)
      spacing.most = spacing.least
    }
    else => bench.parts[part].heading = Heading.all[rng.below(4)]
  }
}
