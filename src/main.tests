// These tests run the real main on a simulated machine. Those on what --out may replace are in
// overwrite.tests.
import server/scenarios { CommandResult, read_file, run_command, start_command, write_file }
import ./testing/audit

pub const telescope = """
  board 6 x 4
  mirrors 1
  source laser
  lens objective
  screen card
  beam laser -> objective
  beam objective -> card
  spacing objective -> card 7
  """

pub const equal_arms = """
  # Two equal arms
  board 14 x 7
  mirrors 2
  source laser
  splitter cube
  reflector a
  reflector b
  beam laser -> cube.through -> a
  beam cube.reflect -> b
  spacing cube -> a 5
  match cube -> a = cube -> b

  """

const ring = """
  board 5 x 5
  mirrors 3
  source laser
  splitter cube
  screen wall
  beam laser -> cube.through -> cube.reflect
  beam cube.side -> wall
  """

const divided = """
  board 20 x 12
  mirrors 8
  blocked 10,1 to 10,12
  source laser at 1,1
  screen wall at 20,12
  beam laser -> wall
  """

const michelson: [u8] = embed "../examples/michelson.txt"

const real_michelson: [u8] = embed "../examples/michelson-real.txt"

const no_way_either = "there's no way with up to 4 more mirrors either"

// The machine has the telescope in the file `plan`, and something else in old.svg.
pub fn with_tool(scene: fn()) {
  scenarios.run(main, autostart: false, files: [("plan", telescope), ("old.svg", "old")], scene)
}

pub fn refusal(exit_code: u8, message: Str) -> CommandResult {
  CommandResult { exit_code, stderr: "beambench: {message}\n" }
}

// Returns the plan's picture, once it has been audited.
fn saved_picture(text: Str) -> Text {
  expect run_command("--out bench.svg", input: text) == CommandResult {}
  picture = read_file("bench.svg") else panic("the picture was saved")
  audit.expect_shows(picture, plan.parse(text))
  picture
}

fn expect_no_way(text: Str, beam: Str, line: Int) {
  refused = run_command("", input: text)
  expect refused.exit_code == 1 and refused.stdout == ""
  expect refused.stderr.starts_with(
    "beambench: line {line}: there's no way to fit the beam {beam} "
  )
}

// The run has to fail with two lines, of which this is the second, and leave --out alone.
fn expect_advice(text: Str, message: Str) {
  for options in ["", "--out old.svg", "--out new.svg"] {
    refused = run_command(options, input: text)
    expect refused.exit_code == 1 and refused.stdout == ""
    [first, second] = refused.stderr.lines() else panic("there are two lines")
    expect first.contains(": there's no way to fit the beam ")
    expect second == "beambench: {message}"
  }

  expect read_file("old.svg") == "old" and read_file("new.svg") is none
}

// Options, files and exit codes.

test "the same picture is printed or saved, from a file or standard input" with scenarios {
  with_tool(() => {
    printed = run_command("plan")
    expect printed.exit_code == 0 and printed.stderr == ""
    expect printed.stdout.starts_with("<svg ") and printed.stdout.ends_with("</svg>\n")
    expect run_command(each("", "-"), input: telescope) == printed
    expect run_command("plan --out old.svg") == CommandResult {}
    expect read_file("old.svg") == printed.stdout
  })
}

test "--seed and --effort give a ring the layout that they always have" with scenarios {
  with_tool(() => {
    write_file("plan", ring)
    expect run_command("plan --seed 1 --effort 2 --out bench.svg") == CommandResult {}
    picture = read_file("bench.svg") else panic("the picture was saved")
    expect picture.contains("uses 3 of 3 mirrors")
    expect ["5,3", "5,1", "3,1"].all(hole => picture.contains(">mirror at {hole}<"))
    expect picture.contains(">laser (source) at 1,3<")
    expect picture.contains(">cube (splitter) at 3,3<")
    expect picture.contains(">wall (screen) at 3,5<")
  })
}

test "bad input and lost output have their own exit codes" with scenarios {
  with_tool(() => {
    expect run_command("x") == refusal(2, "\"x\": no such file or folder")
    expect run_command("", input: "\nprism p")
      == refusal(2, "line 2: a line can't begin with 'prism'")
    expect run_command("plan --out plan") == refusal(2, "--out would overwrite a plan")
    expect run_command("plan --effort 0").exit_code == 2
    unwritten = run_command("plan --out missing/new.svg")
    expect unwritten.exit_code == 3 and unwritten.stderr.lines().size == 1
    expect run_command("--help").stdout.contains("usage")
  })
}

test "--out doesn't make a missing folder" with scenarios {
  row = "board 5 x 1\nmirrors 0\nsource laser at 1,1\nscreen wall at 5,1\nbeam laser -> wall"
  with_tool(() => {
    unwritten = run_command("--out missing/bench.svg", input: row)
    expect unwritten.exit_code == 3 and unwritten.stdout == ""
    expect unwritten.stderr.contains("couldn't write the picture")
    expect run_command("missing") == refusal(2, "\"missing\": no such file or folder")
  })
}

test "a reader that goes away ends the tool with 141" with scenarios {
  with_tool(() => {
    process = start_command("plan")
    process.close_output()
    expect process.wait_for_exit(1m) == 141
  })
}

// Reading a plan: its line breaks and its mistakes.

test "a plan whose lines all end in carriage returns is laid out" with scenarios {
  with_tool(() => {
    picture = saved_picture(equal_arms.replace("\n", "\r"))
    expect picture.contains(">cube → a: 5<") and picture.contains(">= cube → b: 5<")
  })
}

test "a rule after a comment or a title that ends in a carriage return is kept" with scenarios {
  row = "board 5 x 1\nmirrors 0\nsource laser at 1,1\nscreen wall at 5,1\nbeam laser -> wall"
  with_tool(() => {
    remark = each("# the focal length", "title Bench")
    refused = run_command("--out bench.svg", input: "{row}\n{remark}\rspacing laser -> wall 3\n")
    expect refused.exit_code == 1 and refused.stdout == ""
    expect refused.stderr.contains("line 5: there's no way to fit the beam laser -> wall")
  })
}

test "each kind of line break counts once in a line's number" with scenarios {
  mixed = "title Bench\u{2028}board 5 x 1\r\nmirrors 0 # none\u{85}source laser # red\u{2029}"
    + "screen wall # white\u{b}beam laser -> wall # straight\u{c}# one more\rprism glass\n"
  with_tool(() => {
    expect run_command("--out bench.svg", input: mixed)
      == refusal(2, "line 8: a line can't begin with 'prism'")
  })
}

test "two parts in one hole are a mistake, and so is light that ends at a lens" with scenarios {
  stacked = "source laser at 2,2 heading east\nscreen wall at 2,2 heading east\nbeam laser -> wall"
  spilled = "source laser\nlens focus\nbeam laser -> focus"
  with_tool(() => {
    expect run_command("", input: "board 6 x 3\nmirrors 0\n{stacked}")
      == refusal(2, "line 4: 'laser' is already at 2,2")
    expect run_command("", input: "board 6 x 3\nmirrors 0\n{spilled}")
      == refusal(2, "the light from 'focus' needs somewhere to end")
  })
}

test "fixed parts that stand too close are a mistake, on the later one's line" with scenarios {
  crowded = """
    board 9 x 6
    mirrors 4
    clearance 1
    source laser at 3,2 heading east before 2 after 1 clear 0
    screen wall at 5,3 heading south
    beam laser -> wall
    """
  with_tool(() => {
    expect run_command("", input: crowded)
      == refusal(2, "line 5: 'laser' and 'wall' are too close, and need 1 clear hole between them")
  })
}

// Bodies and clear room.

test "a Michelson interferometer fits with its real parts" with scenarios {
  set_time_limit(120s)
  with_tool(() => { _ = saved_picture(real_michelson.utf8_lossy()) })
}

test "bodies may fill the board, but not overhang it" with scenarios {
  row = """
    board 8 x 3
    mirrors 0
    source laser heading east before 3 after 1 beside 1
    lens focus
    screen wall beside 1 after 1
    beam laser -> focus -> wall
    """
  with_tool(() => {
    picture = saved_picture(row)
    expect picture.contains(">laser (source) at 4,2, covers 1,1 to 5,3<")
    expect picture.contains(">focus (lens) at 6,2<")
    expect picture.contains(">wall (screen) at 7,2, covers 7,1 to 8,3<")
    expect_no_way(row.replace("8 x 3", "7 x 3"), "focus -> wall", line: 6)
  })
}

test "a body that's wider than the board is no way, however many mirrors there are" with scenarios {
  oversized = """
    board 30 x 20
    mirrors 9999
    source laser
    lens focus
    screen wall beside 15
    beam laser -> focus
    beam focus -> wall
    """
  with_tool(() => expect_no_way(oversized, "focus -> wall", line: 7))
}

test "a beam may cross another part's clear room, but not its body" with scenarios {
  crossing = """
    board 7 x 5
    mirrors 0
    clearance 3
    source green at 4,1 heading south clear 0
    screen card at 4,4 heading south clear 2
    source red clear 0 at 1,3 heading east
    screen wall at 7,3 heading east clear 0
    beam green -> card
    beam red -> wall
    """
  with_tool(() => {
    _ = saved_picture(crossing)
    expect_no_way(crossing.replace("clear 2", "clear 0 before 1"), "red -> wall", line: 9)
  })
}

test "a beam can't come back across its own laser" with scenarios {
  with_tool(
    () => expect_no_way(
      """
        board 6 x 4
        mirrors 3
        source laser at 3,3 heading east before 1 after 1
        screen wall at 2,4 heading south
        beam laser -> wall
        """,
      "laser -> wall",
      line: 5,
    )
  )
}

test "an added mirror needs the clearance, as a part does" with scenarios {
  with_tool(
    () => expect_no_way(
      """
        board 5 x 3
        mirrors 2
        clearance 1
        source laser at 1,1 heading east clear 0
        screen wall at 1,3 heading west clear 0
        beam laser -> wall
        spacing laser -> wall 4
        """,
      "laser -> wall",
      line: 6,
    )
  )
}

// Dividers.

test "a divider with no gap is no way, however many mirrors there are" with scenarios {
  with_tool(() => {
    count = each(8, 0, 9999)
    expect run_command("", input: divided.replace("mirrors 8", "mirrors {count}")) == refusal(
      1,
      "line 6: there's no way to fit the beam laser -> wall on a 20 x 12 board with {count.with_commas()} mirrors\nbeambench: {no_way_either}",
    )
  })
}

test "two dividers that meet at a corner are no way, and the crossing beam is named"
    with scenarios {
  stepped = """
    board 20 x 12
    mirrors 8
    blocked 10,1 to 10,6
    blocked 11,7 to 11,12
    source laser at 1,1
    lens focus
    screen wall at 20,12
    beam laser -> focus -> wall
    """
  with_tool(() => {
    expect_no_way(stepped, "focus -> wall", line: 8)
    expect_advice(stepped, no_way_either)
  })
}

test "a gap of one hole in a divider is enough" with scenarios {
  gapped = divided.replace("10,1 to 10,12", "10,1 to 10,5\nblocked 10,7 to 10,12")
  with_tool(
    () => expect_advice(
      gapped.replace("mirrors 8", "mirrors 0"),
      "it would fit with 2 mirrors, 2 more than you own",
    )
  )
}

test "unconnected demonstrations fit on either side of a divider" with scenarios {
  beams = "screen card at 1,12\nsource lamp at 20,1\nbeam laser -> card\nbeam lamp -> wall"
  with_tool(() => {
    _ = saved_picture(divided.replace("beam laser -> wall", beams))
  })
}

test "paths can match across a divider" with scenarios {
  apart = """
    board 9 x 3
    mirrors 0
    blocked 5,1 to 5,3
    source red at 1,2
    screen card at 4,2
    source green at 9,2
    screen wall at 6,2
    beam red -> card
    beam green -> wall
    spacing red -> card 2..
    match red -> card = green -> wall
    """
  with_tool(() => {
    expect run_command("- -o bench.svg", input: apart) == CommandResult {}
    picture = read_file("bench.svg") else panic("the picture was saved")
    expect picture.contains("uses 0 of 0 mirrors")
    expect picture.contains(">red → card: 3<") and picture.contains(">green → wall: 3<")
  })
}

// The two lines for a plan that doesn't fit: the beam to blame, and the advice on more mirrors.

test "a plan that doesn't fit names its beam, and leaves the old picture alone" with scenarios {
  with_tool(() => {
    expect run_command("--out old.svg", input: telescope.replace("mirrors 1", "mirrors 0"))
      == refusal(
        1,
        "line 7: there's no way to fit the beam objective -> card along with the beams before it, on a 6 x 4 board with 0 mirrors\nbeambench: it would fit with 1 mirror, 1 more than you own",
      )
    expect read_file("old.svg") == "old"
  })
}

test "spacings that contradict a match are no way" with scenarios {
  clash = """
    board 12 x 8
    mirrors 6
    source laser
    splitter cube
    screen near
    screen far
    beam laser -> cube.through -> near
    beam cube.reflect -> far
    spacing cube -> near 2..3
    spacing cube -> far 4..
    match cube -> near = cube -> far
    """
  with_tool(
    () => expect run_command("", input: clash) == refusal(
      1,
      "line 8: there's no way to fit the beam cube.reflect -> far along with the beams before it, on a 12 x 8 board with 6 mirrors\nbeambench: {no_way_either}",
    )
  )
}

test "a plan that's a mirror short is told so, counting its reflectors" with scenarios {
  with_tool(() => {
    expect_advice(
      michelson.utf8_lossy().replace("mirrors 4", "mirrors 2"),
      "it would fit with 3 mirrors, 1 more than you own",
    )
    expect_advice(
      "board 4 x 1\nmirrors 0\nsource laser\nreflector back\nbeam laser -> back",
      "it would fit with 1 mirror, 1 more than you own",
    )
  })
}

test "a ring that's two mirrors short is told so, when it has a --seed" with scenarios {
  with_tool(() => {
    write_file("plan", ring.replace("mirrors 3", "mirrors 1"))
    refused = run_command("plan --seed 1")
    expect refused.exit_code == 1 and refused.stdout == ""
    expect refused.stderr.ends_with(
      "\nbeambench: it would fit with 3 mirrors, 2 more than you own\n"
    )
  })
}

test "the advice is for the whole plan, and following it gives a picture" with scenarios {
  folded = """
    board 5 x 5
    mirrors 0
    source laser at 1,1 heading east
    lens focus at 4,3 heading south
    screen wall at 2,4 heading north
    beam laser -> focus -> wall
    """
  with_tool(() => {
    expect_advice(folded, "it would fit with 3 mirrors, 3 more than you own")
    expect saved_picture(folded.replace("mirrors 0", "mirrors 3")).contains("uses 3 of 3 mirrors")
  })
}

test "four more mirrors are advised, but not five" with scenarios {
  detour = """
    board 5 x 3
    mirrors 0
    blocked 3,1
    source laser at 1,1 heading east
    screen wall at 5,1 heading east
    beam laser -> wall
    """
  with_tool(() => {
    expect_advice(detour, "it would fit with 4 mirrors, 4 more than you own")
    expect_advice(detour.replace("screen", "reflector"), no_way_either)
  })
}

test "the extra mirrors need the clearance, and can't get a beam past a body" with scenarios {
  cramped = """
    board 5 x 3
    mirrors 1
    clearance 1
    source laser at 1,1 heading east clear 0
    screen wall at 1,2 heading west clear 0
    beam laser -> wall
    """
  cut_off = """
    board 7 x 3
    mirrors 1
    source laser at 1,1 heading east
    screen wall at 7,1 heading east
    source lamp at 4,2 heading south before 1
    screen card at 4,3 heading south
    beam lamp -> card
    beam laser -> wall
    """
  with_tool(() => expect_advice(each(cramped, cut_off), no_way_either))
}
