import random
import ./fit
import ./plan
import ./rules
import ./testing/direction { as_seen, backward }
import ./testing/exhibits { Exhibit, large_or_bulky_exhibit }
import ./testing/marks { read_marks }
import ./testing/spelling { spell }

// Returns the headings and the rows of all the lists, as they're written in the picture.
fn written_rows(checked: Checked) -> List<Text> {
  colors = List.filled(checked.bench.beams.size, Text("red"))
  texts = read_marks(draw(checked, colors, 0).picture.xml()).filter(mark => mark.tag == "text")
  texts.map(mark => mark.text)
}

test "with Hebrew names, a beam still points from its source to its screen" {
  (source, screen) = ("לייזר", "מסך")
  bench = plan.parse("""
    board 5 x 5
    mirrors 1
    source {source} at 1,1 heading east
    screen {screen} at 5,3 heading south
    beam {source} -> {screen}
    spacing {source} -> {screen} 6
    """)
  expect written_rows(fit.find_best_layout(bench, 0, 1_000_000)).map(row => as_seen(row)) == [
    "Mounts (column,row)",
    "{backward(source)} (source) at 1,1",
    "{backward(screen)} (screen) at 5,3",
    "mirror at 5,1",
    "Beams",
    "{backward(source)} → {backward(screen)}: 6 = 4 + 2",
    "Spacings",
    "{backward(source)} → {backward(screen)}: 6",
  ]
}

const left_to_right_pieces: List<Text> = ["a", "lens", "луч", "光", "7", "42", "_", "-"]

// Arabic's digits run left to right, but draw their neighbors along as its letters do.
const right_to_left_pieces: List<Text> = [
  "מסך",
  "ليزر",
  "\u{5d0}\u{5b8}",
  "\u{628}\u{64e}",
  "\u{661}\u{662}",
  "\u{6f3}",
  "\u{7ca}",
  "\u{8a0}",
  "\u{fb20}",
  "\u{fdf2}",
  "\u{fefb}",
  "\u{10900}",
  "\u{1e900}",
]

fn rows_with_names(made: Exhibit, names: [Text], seed: u64) -> List<Text> {
  var bench = copy made.bench
  for index, name in names { bench.parts[index].name = name }
  written_rows(rules.check_layout(spell(bench, seed).bench, made.layout))
}

// Names an exhibit's parts from the pieces. Returns its rows as they're written, and as they should
// be seen: in the order that they have with Latin names, and with each name as it is on its label.
fn rows_and_expected(seed: u64, pieces: [Text]) -> (List<Text>, List<Text>) {
  made = large_or_bulky_exhibit(seed)
  var rng = random.new(seed), names = List<Text>()
  while names.size < made.bench.parts.size {
    names.push_unique(rng.sample(pieces, rng.between(1, 3)).join(""))
  }

  latin = List.filled_by(names.size, part => "P{part}P")
  var expected = rows_with_names(made, latin, seed)
  for edit row in expected {
    for part, name in names { row = row.replace(latin[part], as_seen(name)) }
  }

  (rows_with_names(made, names, seed), expected)
}

test "every row is seen in the same order, whatever scripts and digits its names mix" {
  set_time_limit(120s)
  var headings = Set<Text>()
  for seed in 0..200 {
    (rows, expected) = rows_and_expected(u64(seed), left_to_right_pieces + right_to_left_pieces)
    expect rows.map(row => as_seen(row)) == expected
    headings.extend(rows.filter(row => row is "Beams" | "Matched paths" | "Spacings"))
  }

  expect headings.size == 3  // Every list is tried.
}

test "rows whose names all run left to right are written just as they're seen" {
  for seed in 0..20 {
    (rows, expected) = rows_and_expected(u64(seed), left_to_right_pieces)
    expect rows == expected
  }
}
