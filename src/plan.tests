import unicode
import ./bench { Body }
import ./drawing
import ./fit
import ./testing/exhibits { Exhibit, bulky_exhibit, large_exhibit }
import ./testing/spelling { face_word, line_breaks, spell, with_mixed_breaks }

const michelson: [u8] = embed "../examples/michelson.txt"

const heading_lines = "board 12 x 8\nmirrors 4\nsource laser\nscreen wall\n"

// Returns what's wrong with a plan, after the number of the line at fault.
fn complaint(text: Str) -> Text {
  _ = parse(text) catch e {
    return if e.line is some(line) { "{line}: {e.message}" } else { e.message }
  }

  "nothing"
}

// The given lines start at line 5.
fn complaint_about(lines: Str) -> Text { complaint(heading_lines + lines) }

test "reads a plan whose lines are in any order" {
  bench = parse("""
    beam laser->cube.reflect -> wall  # Arrows need no spaces.
    title  Round the   corner
    source laser at 1,2 heading east

    splitter cube
    screen wall heading north
    blocked 5,4 to 3,2
    board 12 x 8
    mirrors 0
    """)
  expect bench.title == "Round the corner" and bench.mirrors_owned == 0
  expect bench.board == Area { left: 1, top: 1, right: 12, bottom: 8 }
  expect bench.blocked == [Area { left: 3, top: 2, right: 5, bottom: 4 }]
  expect bench.parts == [
    Part { name: "laser", kind: :source, at: Hole { column: 1, row: 2 }, heading: :east },
    Part { name: "cube", kind: :splitter },
    Part { name: "wall", kind: :screen, heading: :north },
  ]
  expect bench.beams.map(beam => bench.beam_text(beam))
    == ["laser -> cube.in", "cube.reflect -> wall"]
}

test "the board and the mirrors are each given once" {
  expect complaint("") == "the plan needs a line such as 'board 12 x 8'"
  expect complaint("board 3 x 3") == "the plan needs a line such as 'mirrors 4'"
  expect complaint("board 3 by 3") == "1: expected 'board 12 x 8'"
  expect complaint("board 0 x 3") == "1: expected a whole number from 1 to 9999, but found '0'"
  expect complaint("board 3 x 3\nmirrors 10000")
    == "2: expected a whole number from 0 to 9999, but found '10000'"
  expect complaint_about("mirrors 2") == "5: there's already a 'mirrors' line"
  expect complaint_about("prism p") == "5: a line can't begin with 'prism'"
}

test "a part needs its own name and a free hole" {
  expect complaint_about("lens") == "5: the lens needs a name"
  expect complaint_about("lens a.b") == "5: a name can only have letters, digits, _ and -"
  expect complaint_about("lens wall") == "5: there's already a part named 'wall'"
  expect complaint_about("lens a at 13,1") == "5: hole 13,1 is off the board"
  expect complaint_about("lens a at 3") == "5: expected a hole such as 3,2"
  expect complaint_about("lens a at 2,2\nblocked 1,1 to 2,2") == "5: hole 2,2 is blocked"
  expect complaint_about("lens a at 2,2\nlens b at 2,2") == "6: 'a' is already at 2,2"
  expect complaint_about("lens a heading up") == "5: a heading is north, east, south or west"
  expect complaint_about("lens a at 1,1 at 2,2") == unknown_option
}

const unknown_option = "5: expected only 'at 3,2' or 'heading east' after the name, or 'before', 'after', 'beside' or 'clear' with a number, and each only once"

test "a body and clear room are given in any order, even to a part that's named like them" {
  bench = parse("""
    source clear beside 9999 heading east clear 0 before 3
    screen after after 2 at 4,4
    beam clear -> after
    clearance 9999
    board 12 x 8
    mirrors 0
    """)
  expect bench.parts.map(part => (part.body, bench.clear_of(part)))
    == [(Body { before: 3, beside: 9999 }, 0), (Body { after: 2 }, 9999)]
}

test "each size is given once, as a number from 0 to 9999" {
  word = each("before", "after", "beside", "clear")
  expect complaint_about("lens a {word} 0 at 1,1 {word} 0") == unknown_option
  expect complaint_about("lens a {word}") == unknown_option
  number = each("-1", "10000", "1.5", "at")
  wrong = "5: expected a whole number from 0 to 9999, but found '{number}'"
  expect complaint_about("lens a {word} {number}") == wrong
  expect complaint_about("clearance {number}") == wrong
}

test "a plan has one clearance at most" {
  expect complaint_about("clearance 0\nclearance 0") == "6: there's already a 'clearance' line"
  expect complaint_about(each("clearance", "clearance 1 2")) == "5: expected 'clearance 1'"
  expect has_statement("clearance 1")
}

// The lenses are on lines 5 and 6.
fn complaint_about_lenses(a: Str, b: Str, lines: Str = "") -> Text {
  complaint_about("lens a {a}\nlens b {b}\nbeam laser -> a -> b -> wall\n{lines}")
}

test "a body that's fixed in place has to be on the board, and off blocked holes" {
  expect complaint_about_lenses("at 2,2 heading south before 1 after 6 beside 1 clear 9", "")
    == "nothing"
  expect complaint_about_lenses(
    "at 2,2 heading south {each("before 2", "after 7", "beside 2")}",
    "",
  ) == "5: the body of 'a' is off the board"
  expect complaint_about_lenses("", "at 5,5 heading west after 2 beside 1", "blocked 3,6")
    == "6: the body of 'b' is on a blocked hole"
}

test "parts that are fixed in place can't overlap or stand too close" {
  long = "at 3,2 heading east after 2"
  expect complaint_about_lenses(long, "at {each("3,2", "5,2")} heading east")
    == "6: 'a' and 'b' overlap"
  expect complaint_about_lenses(long, "at 4,3 heading south before 2") == "6: 'a' and 'b' overlap"
  expect complaint_about_lenses(long, "at 6,3 heading east") == "nothing"
  expect complaint_about_lenses(long, "at 6,3 heading east clear 0", "clearance 1")
    == "6: 'a' and 'b' are too close, and need 1 clear hole between them"
  expect complaint_about_lenses("{long} clear 1", "at 7,4 heading east clear 2")
    == "6: 'a' and 'b' are too close, and need 2 clear holes between them"
  expect complaint_about_lenses("{long} clear 1", "at 7,4 heading east clear 1", "clearance 5")
    == "nothing"
}

test "lack of room isn't a mistake unless both the hole and the heading are fixed" {
  expect complaint_about_lenses("{each("at 1,1", "heading east")} before 20 beside 20", "")
    == "nothing"
  expect complaint_about_lenses("at 3,2 heading east after 2 clear 1", "at 4,2") == "nothing"
}

// These are Hindi and Thai for "lens", and French for "screen" with its accent typed apart.
test "a name's letters may have vowel signs and accents" {
  name = each("लेंस", "เลนส์", "e\u{301}cran")
  expect complaint_about("lens {name}\nbeam laser -> {name} -> wall") == "nothing"
}

test "any letter or digit names a part, and the same one however it's encoded" {
  set_time_limit(120s)
  for code in 0..0x3400 {
    c = Char.of(u32(code)) else continue
    if not unicode.is_letter(c) and not unicode.is_digit(c) { continue }
    (whole, apart) = ("{c}", unicode.nfd("{c}"))
    expect complaint_about("lens {apart}\nbeam laser -> {whole} -> wall") == "nothing"
    expect complaint_about("lens {whole}\nlens {apart}").starts_with("6: there's already a part")
  }
}

test "a beam joins two free faces" {
  expect complaint_about("") == "the plan has no beams"
  expect complaint_about(each("beam", "beam laser", "beam laser wall", "beam laser -> wall ->"))
    == "5: expected parts joined by ->"
  expect complaint_about("beam laser -> door") == "5: there's no part named 'door'"
  expect complaint_about("beam wall -> laser") == "5: a beam can't start at the screen 'wall'"
  expect complaint_about("beam laser -> laser") == "5: a beam can't end at the source 'laser'"
  expect complaint_about("beam laser -> wall\nbeam laser -> wall")
    == "6: 'laser' already has a beam on that side"
  expect complaint_about("beam laser -> wall.side")
    == "5: 'wall' isn't a splitter, so it has no faces to choose from"
  expect complaint_about("splitter s\nbeam laser -> s -> wall")
    == "6: say which way the beam leaves 's', as in s.reflect"
  expect complaint_about("splitter s\nbeam laser -> s.top")
    == "6: a splitter's faces are in, side, through and reflect"
  expect complaint_about("splitter s\nbeam s.side -> s.side")
    == "6: 's.side' already has a beam on that side"
}

test "light reaches every part, and ends somewhere" {
  expect complaint_about("beam laser -> wall") == "nothing"
  expect complaint_about("lens a\nbeam laser -> wall") == "the lens 'a' has no beam"
  expect complaint_about("lens a\nbeam a -> wall") == "6: no light comes out of 'a'"
  expect complaint_about("splitter s\nbeam laser -> s\nbeam s.side -> wall")
    == "7: no light comes out of 's.side'"
  expect complaint_about("lens a\nlens b\nbeam laser -> wall\nbeam a -> b -> a")
    == "8: no light comes out of 'a'"
  expect complaint_about("lens a\nsplitter s\nbeam laser -> s.through -> wall\nbeam s.reflect -> a")
    == "the light from 'a' needs somewhere to end"
}

// These are lines 5 to 10.
const two_arms = """
  splitter split
  splitter join
  lens glass
  beam laser -> split.through -> join.in
  beam split.reflect -> glass -> join.side
  beam join.through -> wall
  """

test "a spacing is a number of steps or a range" {
  bench = parse("""
    {heading_lines}{two_arms}
    spacing laser -> split 3
    spacing split -> glass -> join 4..6
    spacing join -> wall 2..
    """)
  expect bench.spacings.map(spacing => (spacing.path.beams, spacing.least, spacing.most))
    == [([0], 3, 3), ([2, 3], 4, 6), ([4], 2, none)]
}

test "a match has two paths or more" {
  bench = parse("{heading_lines}{two_arms}\nmatch split->join=split->glass->join = join->wall")
  expect bench.matches.map(pair => (pair.first.beams, pair.second.beams))
    == [([1], [2, 3]), ([1], [4])]
  expect bench.matches[0].second.text == "split -> glass -> join"
}

test "a path follows beams that were listed" {
  expect complaint_about("{two_arms}\nspacing laser -> split")
    == "11: expected a path and its steps, as in 'spacing a -> b 4'"
  expect complaint_about("{two_arms}\nspacing laser -> split 5..3")
    == "11: expected a whole number from 5 to 9999, but found '3'"
  expect complaint_about("{two_arms}\nspacing laser -> wall 3")
    == "11: there's no such beam from 'laser' to 'wall'"
  expect complaint_about("{two_arms}\nspacing split.reflect -> join 3")
    == "11: there's no such beam from 'split' to 'join'"
  expect complaint_about("{two_arms}\nmatch split -> join")
    == "11: expected two paths with = between them"
  expect complaint_about("{two_arms}\nmatch split -> join =") == "11: expected parts joined by ->"
  expect complaint_about("{two_arms}\nmatch split -> join = split.through -> join")
    == "11: these are the same path"
}

test "a path names a face where two beams join the same parts" {
  beams = """
    splitter a
    splitter b
    beam laser -> a.through -> b.through -> wall
    beam a.reflect -> b.side
    """
  expect complaint_about("{beams}\nspacing a -> b 3")
    == "9: there's more than one beam from 'a' to 'b', so name the splitter's face"
  expect complaint_about("{beams}\nmatch a.through -> b = a -> b.side") == "nothing"
}

test "a path only goes where the light does" {
  beams = "splitter a\nbeam laser -> a.through -> a.reflect\nbeam a.side -> wall"
  expect complaint_about("{beams}\nspacing laser -> a -> a -> wall 12") == "nothing"
  expect complaint_about("{beams}\nspacing laser -> a -> wall 3")
    == "8: light doesn't go that way through 'a'"
}

fn expect_reads_back(seeds: Int, make: fn(u64) -> Exhibit) {
  for seed in 0..seeds {
    spelled = spell(make(u64(seed)).bench, u64(seed))
    expect parse(spelled.text) == spelled.bench
  }
}

test "a large bench reads back as it was, however its plan is spelled" {
  set_time_limit(120s)
  expect_reads_back(600, seed => large_exhibit(seed))
}

test "a bench with bodies and clear room reads back as it was, however its plan is spelled" {
  set_time_limit(120s)
  expect_reads_back(300, seed => bulky_exhibit(seed))
}

test "a bench reads back with every rule and line number, whichever line breaks its plan has" {
  set_time_limit(120s)
  for seed in 0..300 {
    spelled = spell(large_exhibit(u64(seed)).bench, u64(seed))
    expect parse(with_mixed_breaks(spelled.text, u64(seed))) == spelled.bench
  }
}

// Unicode's control characters, spaces and separators are all in this range.
test "a comment ends at a line break, and at no other character" {
  for code in 0..=0x3000 {
    character = Char.of(u32(code)) else panic("it's below the surrogates")
    text = "# a remark{character}beam laser -> wall"
    is_break = line_breaks.has("{character}")
    expect complaint_about(text) == if is_break { "nothing" } else { "the plan has no beams" }
    expect has_statement(text) == is_break
  }
}

// The lamp and the torch light the cube's other faces, so that only the path can be at fault.
test "a path goes through a splitter from .in or .side to .through or .reflect, or back" {
  enters = each(Face.all)
  leaves = each(Face.all.filter(face => face != enters))
  others = Face.all.filter(face => face != enters and face != leaves)
  lines = """
    spacing laser -> cube -> wall 9
    splitter cube
    beam laser -> cube.{face_word(enters)}
    beam cube.{face_word(leaves)} -> wall
    source lamp
    source torch
    beam lamp -> cube.{face_word(others[0])}
    beam torch -> cube.{face_word(others[1])}
    """
  is_across = (enters is :entry | :side) != (leaves is :entry | :side)
  expect complaint_about(lines)
    == if is_across { "nothing" } else { "5: light doesn't go that way through 'cube'" }
}

// Changes one byte of a plan that has every kind of line, or cuts it off there.
test "a damaged plan is refused or laid out, and never crashes" (position: u16, new_byte: u8?) {
  var input = concat([
    michelson,
    "blocked 1,1 to 2,1\nsource lamp at 3,1\nscreen s before 1 after 1 beside 1 clear 1\nclearance 0\nbeam lamp->s",
  ])
  index = Int(position) % input.size
  if new_byte is some(byte) { input[index] = byte } else { input.truncate(index) }
  bench = parse(input.utf8_lossy()) catch _ { return }
  checked = fit.find_best_layout(bench, 0, 20_000_000) catch reason {
    _ = fit.blame(bench, reason, 0, 20_000_000)
    return
  }

  expect drawing.svg(checked).ends_with("</svg>\n")
}
