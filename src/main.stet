// beambench [PLAN] [--out FILE]
//
// Reads a plan, lays it out, and writes the picture.
import cli
import io
import system
import ./advice { Advice }
import ./bench { Bench }
import ./drawing
import ./fit { Blame }
import ./plan { PlanError }
import ./search { NoLayout }
import ./tuning

type Effort = Int where 1 <= it <= 1_000_000

// Lays out lenses, splitters and screens on a pegboard, and draws the result as SVG.
data Options {
  plan: cli.FileOrDash?,  // the bench to lay out, or else standard input
  out: cli.File?,         // save the picture here, and don't print it
  seed: u64 = 0,          // try another number for another layout
  effort: Effort = 1,     // search N times as long
}

Options is cli.Cli { plan as "PLAN", out as "-o --out" }

// The ways that a run can fail. Each one holds the message for the user.
type Failure = no_fit(Text) | bad_input(Text) | write_failed(Text)

// Nothing is written unless there's a layout, and never to a file that was found to hold a plan.
claim before io.save_or_print(out, _) {
  fit.find_best_layout returned _ and if out is some(to) { holds_a_plan(to) returned false }
}

// A plan may be saved there at any time, so the look that counts comes after all the slow work.
claim before io.save_or_print(out, _) {
  if out is some(to) {
    last holds_a_plan(to) returned false
      and (after fit.find_best_layout returned _ { holds_a_plan(to) returned false })
      and (after drawing.svg returned _ { holds_a_plan(to) returned false })
  }
}

claim never uses files except [files.read, io.save_or_print]

// This goes by what's in the file, since there's no telling which file a pipe's text came from.
fn holds_a_plan(output: Path) -> Bool {
  if io.stat(output)?.kind != :file { return false }
  bytes = io.read(output)
  plan.has_statement(bytes.utf8_lossy())
    or (decode_utf16(bytes) is some(text) and plan.has_statement(text))
}

// Returns none unless the bytes begin with UTF-16's byte order mark.
fn decode_utf16(bytes: [u8]) -> Text? {
  match try bytes.be16(0) {
    0xfeff => Text.from_utf16(bytes.chunks(2).filter_map(unit => unit.be16(0)))
    0xfffe => Text.from_utf16(bytes.chunks(2).filter_map(unit => unit.le16(0)))
    else => none
  }
}

fn check_output(output: Path?) {
  to = output else return
  is_plan = holds_a_plan(to) catch e { fail Failure.write_failed("{e}") }
  if is_plan { fail Failure.bad_input("--out would overwrite a plan") }
}

fn parse_bench(bytes: [u8]) -> Bench {
  text = bytes.utf8() else fail Failure.bad_input("the plan isn't UTF-8 text")
  plan.parse(text) catch e { fail Failure.bad_input(explain_mistake(e)) }
}

fn explain_mistake(error: PlanError) -> Text {
  if error.line is some(line) { "line {line}: {error.message}" } else { error.message }
}

fn explain_blame(bench: Bench, blamed: Blame) -> Text {
  beam = bench.beams[blamed.beam]
  company = if blamed.beam > 0 { " along with the beams before it," } else { "" }
  size = "{bench.board.columns()} x {bench.board.rows()}"
  mirrors = bench.mirrors_owned.with_noun("mirror", "mirrors")
  subject = "the beam {bench.beam_text(beam)}{company} on a {size} board with {mirrors}"
  match blamed.reason {
    :ruled_out => "line {beam.line}: there's no way to fit {subject}"
    :gave_up =>
      "line {beam.line}: gave up trying to fit {subject}. A higher --effort may find a way"
  }
}

fn explain_advice(bench: Bench, given: Advice) -> Text {
  Advice { count, used } = given

  // The count is written as in a plan, so it can't have the commas that with_noun adds.
  noun = if count == 1 { "mirror" } else { "mirrors" }
  ending: Text = if used < count { ", but that picture uses only {used}" } else { "" }
  "it would fit with {count} {noun}, {count - bench.mirrors_owned} more than you own{ending}"
}

fn explain_no_advice(reason: NoLayout) -> Text {
  extra = "up to {advice.max_extra_mirrors} more mirrors"
  match reason {
    :ruled_out => "there's no way with {extra} either"
    :gave_up => "gave up trying with {extra}. A higher --effort may find a way"
  }
}

fn run(options: Options) {
  path = if options.plan is some(named) { named.path() } else { none }
  output = options.out?.path()
  input = io.reader_or_stdin(path).read_all() catch e { fail Failure.bad_input("{e}") }
  bench = parse_bench(input)
  check_output(output)  // A refusal needn't wait for the search.

  work = options.effort * tuning.standard_work
  checked = fit.find_best_layout(bench, options.seed, work) catch reason {
    blamed = fit.blame(bench, reason, options.seed, work)
    _ = report_error(1, explain_blame(bench, blamed))  // This needn't wait for the advice.
    given = advice.advise(bench, blamed.beam, options.seed, work) catch why {
      fail Failure.no_fit(explain_no_advice(why))
    }

    fail Failure.no_fit(explain_advice(bench, given))
  }

  picture = drawing.svg(checked)
  check_output(output)
  io.save_or_print(output, add => add(picture)) catch e {
    fail Failure.write_failed("couldn't write the picture: {e}")
  }
}

// Prints the message on standard error, with any control characters escaped, and returns the code.
fn report_error(exit_code: u8, message: Str) -> u8 {
  io.report(exit_code, "beambench: {system.unquoted_line(message)}")
}

fn main() -> u8 {
  options = cli.read<Options>("beambench") catch e { return cli.report(e) }
  run(options) catch failure {
    return match failure {
      :no_fit(message) => report_error(1, message)
      :bad_input(message) => report_error(2, message)
      :write_failed(message) => report_error(3, message)
    }
  }

  0
}
