// beambench [PLAN] [--out FILE]
//
// Reads a plan, lays it out, and writes the picture.
import cli
import io
import system
import ./advice
import ./bench { Bench }
import ./drawing
import ./fit
import ./messages
import ./overwrite
import ./plan { PlanError }
import ./search { NoLayout }
import ./tuning

type Effort = Int where 1 <= it <= 1_000_000

// Lays out lenses, splitters and screens on a pegboard, and draws the result as SVG.
data Options {
  plan: cli.FileOrDash?,  // the bench to lay out, or else standard input
  out: cli.File?,         // save the picture here, and don't print it
  seed: u64 = 0,          // try another number for another layout
  effort: Effort = 1,     // search N times as long
}

Options is cli.Cli { plan as "PLAN", out as "-o --out" }

// What can go wrong besides a plan that doesn't fit. Each case holds the message for the user.
type Failure = bad_input(Text) | write_failed(Text)

// Nothing is written unless there's a layout.
claim before io.save_or_print(_, _) { fit.find_best_layout returned _ }

// Nothing is written to a file that was found to hold a plan. One may be saved there at any time,
// so the look that counts comes after all the slow work.
claim before io.save_or_print(out, _) {
  if out is some(to) {
    last overwrite.holds_a_plan(to) returned false
      and (after fit.find_best_layout returned _ { overwrite.holds_a_plan(to) returned false })
      and (after drawing.svg returned _ { overwrite.holds_a_plan(to) returned false })
  }
}

claim never uses files except [files.read, io.save_or_print]

fn check_output(output: Path?) {
  to = output else return
  is_plan = overwrite.holds_a_plan(to) catch e { fail Failure.write_failed("{e}") }
  if is_plan { fail Failure.bad_input("--out would overwrite a plan") }
}

fn parse_bench(bytes: [u8]) -> Bench {
  text = bytes.utf8() else fail Failure.bad_input("the plan isn't UTF-8 text")
  plan.parse(text) catch e { fail Failure.bad_input(explain_mistake(e)) }
}

fn explain_mistake(error: PlanError) -> Text {
  if error.line is some(line) { "line {line}: {error.message}" } else { error.message }
}

// Prints both lines for a plan that doesn't fit, and returns the exit code.
fn report_no_fit(bench: Bench, reason: NoLayout, seed: u64, work: Int) -> u8 {
  blamed = fit.blame(bench, reason, seed, work)
  _ = report_error(1, messages.explain_blame(bench, blamed))  // This needn't wait for the advice.
  given = advice.advise(bench, blamed.beam, seed, work) catch why {
    return report_error(1, messages.explain_no_advice(why))
  }

  report_error(1, messages.explain_advice(bench, given))
}

// Returns the exit code.
fn run(options: Options) -> u8 fails Failure {
  path = if options.plan is some(named) { named.path() } else { none }
  output = options.out?.path()
  input = io.reader_or_stdin(path).read_all() catch e { fail Failure.bad_input("{e}") }
  bench = parse_bench(input)
  check_output(output)  // A refusal needn't wait for the search.

  work = options.effort * tuning.standard_work
  checked = fit.find_best_layout(bench, options.seed, work) catch reason {
    return report_no_fit(bench, reason, options.seed, work)
  }

  picture = drawing.svg(checked)
  check_output(output)
  io.save_or_print(output, add => add(picture)) catch e {
    fail Failure.write_failed("couldn't write the picture: {e}")
  }

  0
}

// Prints the message on standard error, with any control characters escaped, and returns the code.
fn report_error(exit_code: u8, message: Str) -> u8 {
  io.report(exit_code, "beambench: {system.unquoted_line(message)}")
}

fn main() -> u8 {
  options = cli.read<Options>("beambench") catch e { return cli.report(e) }
  run(options) catch failure {
    match failure {
      :bad_input(message) => report_error(2, message)
      :write_failed(message) => report_error(3, message)
    }
  }
}
