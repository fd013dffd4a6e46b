// Words the two lines that a run prints if its plan doesn't fit. The first names the beam that's to
// blame, and the second says whether more mirrors would do.
import ./advice { Advice }
import ./bench { Bench }
import ./fit { Blame }
import ./search { NoLayout }

pub fn explain_blame(bench: Bench, blamed: Blame) -> Text {
  beam = bench.beams[blamed.beam]
  company = if blamed.beam > 0 { " along with the beams before it," } else { "" }
  size = "{bench.board.columns()} x {bench.board.rows()}"
  mirrors = bench.mirrors_owned.with_noun("mirror", "mirrors")
  subject = "the beam {bench.beam_text(beam)}{company} on a {size} board with {mirrors}"
  match blamed.reason {
    :ruled_out => "line {beam.line}: there's no way to fit {subject}"
    :gave_up =>
      "line {beam.line}: gave up trying to fit {subject}. A higher --effort may find a way"
  }
}

pub fn explain_advice(bench: Bench, given: Advice) -> Text {
  Advice { count, used } = given

  // The count is written as in a plan, so it can't have the commas that with_noun adds.
  noun = if count == 1 { "mirror" } else { "mirrors" }
  ending: Text = if used < count { ", but that picture uses only {used}" } else { "" }
  "it would fit with {count} {noun}, {count - bench.mirrors_owned} more than you own{ending}"
}

pub fn explain_no_advice(reason: NoLayout) -> Text {
  extra = "up to {advice.max_extra_mirrors} more mirrors"
  match reason {
    :ruled_out => "there's no way with {extra} either"
    :gave_up => "gave up trying with {extra}. A higher --effort may find a way"
  }
}
