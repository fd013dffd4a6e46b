import codec
import sha256
import ./advice
import ./bench { Bench }
import ./fit
import ./testing/exhibits { large_or_bulky_exhibit }

// Returns the layout that a run would draw, or else the blame and the advice.
fn answer(bench: Bench, seed: u64, work: Int) -> Text {
  checked = fit.find_best_layout(bench, seed, work) catch reason {
    blamed = fit.blame(bench, reason, seed, work)
    first = "{blamed.beam} {blamed.reason.name}"
    given = advice.advise(bench, blamed.beam, seed, work) catch why { return "{first} {why.name}" }
    return "{first} {given.used} of {given.count}"
  }

  "{checked.layout}"
}

// This can't say that an answer is right, only that it has changed. If you meant to change which
// layouts are found, or changed how exhibits are made, write the new digest here.
test "the search gives the same answers as when it was last tuned" {
  set_time_limit(240s)
  var answers = ""
  for index in 0..120 {
    seed = u64(index)
    made = large_or_bulky_exhibit(seed)
    owned = max(made.bench.mirrors_owned - index % 5 / 2, 0)
    answers += "{answer(Bench { ..made.bench, mirrors_owned: owned }, seed, 8_000_000)}\n"
  }

  expect codec.hex(sha256.sha256(answers))
    == "e93d7441d2ec2f96fcb39ba38e8ae959a50d44850a6dffa206d748332f24a74f"
}
