// Reads a plan, which has one statement on each line. README.md describes the format.
import unicode
import ./bench { Beam, BeamPath, Bench, End, Face, Kind, Match, Part, Reach, Spacing }
import ./grid { Area, Heading, Hole }
import ./light

// This is far more than any board needs, and keeps sums of lengths from overflowing.
pub const max_number = 9999

const options_hint: Text = "expected only 'at 3,2' or 'heading east' after the name, "
  + "or 'before', 'after', 'beside' or 'clear' with a number, and each only once"

// `line` is none if no one line is at fault.
pub data PlanError { line: Int?, message: Text }

type Statement { line: Int, keyword: Text, words: List<Text> }

// A part in a chain such as "laser -> cube.reflect -> wall", and its face if the chain names one.
type Stop { part: Int, face: Face? }

pub fn parse(text: Str) -> Bench {
  // An accent may be stored apart from its letter, and the name is the same either way.
  statements = split_statements(unicode.nfc(text))
  var bench = Bench {
    title: if find_single(statements, "title") is some(title) { title.words.join(" ") } else { "" },
    board: parse_board(statements),
    mirrors_owned: parse_mirrors(statements),
    clearance: parse_clearance(statements),
    blocked: [],
    parts: [],
    beams: [],
    spacings: [],
    matches: [],
  }

  // Each kind of statement only refers to the kinds before it, so the lines can be in any order.
  for statement in statements {
    if statement.keyword == "blocked" { add_blocked(edit bench, statement) }
  }

  for statement in statements {
    if Kind.from_name(statement.keyword) is some(kind) { add_part(edit bench, statement, kind) }
  }

  for statement in statements {
    if statement.keyword == "beam" { add_beams(edit bench, statement) }
  }

  if bench.beams.is_empty() {
    fail PlanError { line: none, message: "the plan has no beams" }
  }

  check_light(bench)

  for statement in statements {
    if statement.keyword == "spacing" { add_spacing(edit bench, statement) }
    if statement.keyword == "match" { add_matches(edit bench, statement) }
  }

  bench
}

fn Statement.error(self, take message: Text) -> PlanError { PlanError { line: @line, message } }

fn is_keyword(word: Str) -> Bool {
  word is "title" | "board" | "mirrors" | "clearance" | "blocked" | "beam" | "spacing" | "match"
    or Kind.from_name(word) is not none
}

// Returns true if any line looks like a plan's, even if the text is only part of one or has
// mistakes.
pub fn has_statement(text: Str) -> Bool {
  lines_without_comments(text).any(code => code.words().first() is some(word) and is_keyword(word))
}

// These end a line too, besides the LF and CRLF that `Str.lines` splits at.
fn is_line_break(c: Char) -> Bool {
  c is '\r' | '\u{b}' | '\u{c}' | '\u{85}' | '\u{2028}' | '\u{2029}'
}

fn lines_without_comments(text: Str) -> List<Str> {
  pieces = text.trim_prefix("\u{feff}").lines()
  pieces.flat_map(piece => unicode.split_where(piece, is_line_break)).map(line => line.cut('#').0)
}

fn split_statements(text: Str) -> List<Statement> {
  var statements = List<Statement>()
  for index, code in lines_without_comments(text) {
    keyword = code.words().first() else continue
    rest = code.trim_start().trim_prefix(keyword)
    var spaced: Text = rest
    if keyword != "title" { spaced = rest.replace("->", " -> ").replace("=", " = ") }
    statement = Statement { line: index + 1, keyword, words: spaced.words().map(word => "{word}") }
    if not is_keyword(keyword) { fail statement.error("a line can't begin with '{keyword}'") }
    statements.push(statement)
  }

  statements
}

// Finds a statement that a plan may only have once.
fn find_single(statements: [Statement], keyword: Str) -> Statement? {
  found = statements.filter(statement => statement.keyword == keyword)
  if found.get(1) is some(second) { fail second.error("there's already a '{keyword}' line") }
  try found.first()
}

fn parse_board(statements: [Statement]) -> Area {
  statement = find_single(statements, "board")
    else fail PlanError { line: none, message: "the plan needs a line such as 'board 12 x 8'" }
  [columns, "x", rows] = statement.words else fail statement.error("expected 'board 12 x 8'")
  Area { left: 1, top: 1, right: statement.number(columns, 1), bottom: statement.number(rows, 1) }
}

fn parse_mirrors(statements: [Statement]) -> Int {
  statement = find_single(statements, "mirrors")
    else fail PlanError { line: none, message: "the plan needs a line such as 'mirrors 4'" }
  [count] = statement.words else fail statement.error("expected 'mirrors 4'")
  statement.number(count, 0)
}

fn parse_clearance(statements: [Statement]) -> Reach {
  statement = find_single(statements, "clearance") else return 0
  [holes] = statement.words else fail statement.error("expected 'clearance 1'")
  statement.number(holes, 0)
}

fn Statement.number(self, word: Str, least: Int) -> Int {
  if word.to_int() is some(number) and least <= number <= max_number { return number }
  fail @error("expected a whole number from {least} to {max_number}, but found '{word}'")
}

fn Statement.hole(self, word: Str, board: Area) -> Hole {
  (column, some(row)) = word.cut(',') else fail @error("expected a hole such as 3,2")
  hole = Hole { column: @number(column, 1), row: @number(row, 1) }
  if not board.has(hole) { fail @error("hole {hole.text()} is off the board") }
  hole
}

fn add_blocked(edit bench: Bench, statement: Statement) {
  area = match statement.words {
    [hole] => Area.of_hole(statement.hole(hole, bench.board))
    [corner, "to", other] => Area.of_hole(statement.hole(corner, bench.board))
      .including(statement.hole(other, bench.board))
    else => fail statement.error("expected 'blocked 3,2' or 'blocked 3,2 to 5,4'")
  }

  bench.blocked.push(area)
}

// Accents and the vowel signs of many scripts are marks, and not letters.
fn is_name(word: Str) -> Bool {
  word.char_list().all(
    c => unicode.is_letter(c)
      or unicode.is_digit(c)
      or c is '_' | '-'
      or unicode.category(c) is :nonspacing_mark | :spacing_mark
  )
}

fn add_part(edit bench: Bench, statement: Statement, kind: Kind) {
  name = statement.words.first() else fail statement.error("the {kind.name} needs a name")
  if not is_name(name) {
    fail statement.error("a name can only have letters, digits, _ and -")
  }

  if bench.parts.any(part => part.name == name) {
    fail statement.error("there's already a part named '{name}'")
  }

  var part = Part { name, kind }, given = Set<Text>()
  for option in statement.words[1..].chunks(2) {
    if given.has(option[0]) { fail statement.error(options_hint) }
    given.add(option[0])
    match option {
      ["at", hole] => part.at = parse_fixed_hole(bench, statement, hole)
      ["heading", word] => part.heading =
        Heading.from_name(word) else fail statement.error("a heading is north, east, south or west")
      ["before", holes] => part.body.before = statement.number(holes, 0)
      ["after", holes] => part.body.after = statement.number(holes, 0)
      ["beside", holes] => part.body.beside = statement.number(holes, 0)
      ["clear", holes] => part.clear = statement.number(holes, 0)
      else => fail statement.error(options_hint)
    }
  }

  check_place(bench, statement, part)
  bench.parts.push(part)
}

fn parse_fixed_hole(bench: Bench, statement: Statement, word: Str) -> Hole {
  hole = statement.hole(word, bench.board)
  if not bench.is_usable(hole) { fail statement.error("hole {hole.text()} is blocked") }
  hole
}

// Refuses a fixed part that clashes with the board, or with one of the parts before it. Unless its
// heading is fixed too, it's for the search to say whether there's room for more than its hole.
fn check_place(bench: Bench, statement: Statement, part: Part) {
  at = part.at else return
  if part.fixed_area() is some(area) {
    subject = "the body of '{part.name}'"
    if not bench.board.holds(area) { fail statement.error("{subject} is off the board") }
    if not bench.is_all_usable(area) { fail statement.error("{subject} is on a blocked hole") }
    for other in bench.parts {
      if bench.is_bulky(part) or bench.is_bulky(other) { check_gap(bench, statement, other, part) }
    }
  }

  if bench.parts.first_where(other => other.at == at) is some(other) {
    fail statement.error("'{other.name}' is already at {at.text()}")
  }
}

fn check_gap(bench: Bench, statement: Statement, first: Part, second: Part) {
  (some(area), some(other)) = (first.fixed_area(), second.fixed_area()) else return
  pair = "'{first.name}' and '{second.name}'"
  clear = max(bench.clear_of(first), bench.clear_of(second))
  if area.overlaps(other) { fail statement.error("{pair} overlap") }
  if area.gap(other) <= clear {
    fail statement.error(
      "{pair} are too close, and need {clear.with_noun("clear hole", "clear holes")} between them"
    )
  }
}

fn parse_stop(bench: Bench, statement: Statement, word: Str) -> Stop {
  (name, suffix) = word.cut('.')
  part = bench.parts.find_where(part => part.name == name)
    else fail statement.error("there's no part named '{name}'")
  face_word = suffix else return Stop { part, face: none }
  if bench.parts[part].kind is not :splitter {
    fail statement.error("'{name}' isn't a splitter, so it has no faces to choose from")
  }

  face = Face.all.first_where(face => face.word == face_word)
    else fail statement.error("a splitter's faces are in, side, through and reflect")
  Stop { part, face }
}

// Returns the two stops that each arrow joins. A face that's named in the middle of a chain is the
// one by which the light leaves.
fn parse_chain(bench: Bench, statement: Statement, words: [Text]) -> List<(Stop, Stop)> {
  var stops = List<Stop>()
  for index, word in words {
    if (word == "->") != (index % 2 == 1) { fail statement.error("expected parts joined by ->") }
    if index % 2 == 0 { stops.push(parse_stop(bench, statement, word)) }
  }

  if stops.size < 2 or words.size % 2 == 0 { fail statement.error("expected parts joined by ->") }
  var links = List<(Stop, Stop)>()
  for index in 1..stops.size {
    face = if index == stops.size - 1 { stops[index].face } else { none }
    links.push((stops[index - 1], Stop { part: stops[index].part, face }))
  }

  links
}

fn add_beams(edit bench: Bench, statement: Statement) {
  for (start, finish) in parse_chain(bench, statement, statement.words) {
    from = leaving_end(bench, statement, start)
    to = End { part: finish.part, face: finish.face else :entry }
    target = bench.parts[to.part]
    if not target.kind.has_face(to.face) {
      fail statement.error("a beam can't end at the {target.kind.name} '{target.name}'")
    }

    for end in [from, to] {
      if from == to or bench.has_beam_at(end) {
        fail statement.error("'{bench.end_text(end)}' already has a beam on that side")
      }
    }

    bench.beams.push(Beam { from, to, line: statement.line })
  }
}

fn leaving_end(bench: Bench, statement: Statement, stop: Stop) -> End {
  part = bench.parts[stop.part]
  if part.kind is :splitter and stop.face is none {
    fail statement.error("say which way the beam leaves '{part.name}', as in {part.name}.reflect")
  }

  face = stop.face else :through
  if not part.kind.has_face(face) {
    fail statement.error("a beam can't start at the {part.kind.name} '{part.name}'")
  }

  End { part: stop.part, face }
}

// Light has to run along every beam, and reach every part. Only a splitter may spill it, since a
// splitter is drawn with a stop on each such face.
fn check_light(bench: Bench) {
  lit = light.lit_faces(bench)
  if bench.beams.first_where(beam => not lit.has(beam.from)) is some(dark) {
    message = "no light comes out of '{bench.end_text(dark.from)}'"
    fail PlanError { line: dark.line, message }
  }

  for index, part in bench.parts {
    if not bench.beams.any(beam => beam.from.part == index or beam.to.part == index) {
      fail PlanError { line: none, message: "the {part.kind.name} '{part.name}' has no beam" }
    }
  }

  for end in light.spilling_faces(bench) {
    part = bench.parts[end.part]
    if part.kind is not :splitter {
      fail PlanError { line: none, message: "the light from '{part.name}' needs somewhere to end" }
    }
  }
}

fn add_spacing(edit bench: Bench, statement: Statement) {
  if statement.words.size < 4 or statement.words.size % 2 == 1 {
    fail statement.error("expected a path and its steps, as in 'spacing a -> b 4'")
  }

  last = statement.words.size - 1
  path = parse_path(bench, statement, statement.words[..last])
  (low, high) = statement.words[last].cut_text("..")
  least = statement.number(low, 1)
  most: Int? = match high {
    none => least
    some(word) => if word.is_empty() { none } else { statement.number(word, least) }
  }

  bench.spacings.push(Spacing { path, least, most })
}

// "match a = b = c" is kept as a = b and a = c.
fn add_matches(edit bench: Bench, statement: Statement) {
  sides = statement.words.split_where(word => word == "=")
  if sides.size < 2 {
    fail statement.error("expected two paths with = between them")
  }

  first = parse_path(bench, statement, sides[0])
  for side in sides[1..] {
    second = parse_path(bench, statement, side)
    if second.beams == first.beams { fail statement.error("these are the same path") }
    bench.matches.push(Match { first, second })
  }
}

fn parse_path(bench: Bench, statement: Statement, words: [Text]) -> BeamPath {
  var beams = List<Int>()
  for (from, to) in parse_chain(bench, statement, words) {
    beam = find_beam(bench, statement, from, to)
    part = bench.parts[from.part]
    if beams.last() is some(previous)
        and not light.passes(
          part.kind,
          bench.beams[previous].to.face,
          bench.beams[beam].from.face,
        ) {
      fail statement.error("light doesn't go that way through '{part.name}'")
    }

    beams.push(beam)
  }

  BeamPath { beams, text: words.join(" ") }
}

fn Stop.allows(self, end: End) -> Bool {
  @part == end.part and (@face is none or @face == end.face)
}

fn find_beam(bench: Bench, statement: Statement, from: Stop, to: Stop) -> Int {
  route = "from '{bench.parts[from.part].name}' to '{bench.parts[to.part].name}'"
  if bench.beams.count(beam => from.allows(beam.from) and to.allows(beam.to)) > 1 {
    fail statement.error("there's more than one beam {route}, so name the splitter's face")
  }

  bench.beams.find_where(beam => from.allows(beam.from) and to.allows(beam.to))
    else fail statement.error("there's no such beam {route}")
}
