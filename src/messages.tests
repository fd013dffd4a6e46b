import ./drawing
import ./plan
import ./rules
import ./testing/exhibits { large_exhibit }
import ./testing/picture { read_picture }

const pair = "board 6 x 4\nmirrors 1\nsource laser\nscreen card\nbeam laser -> card"

test "a search that gave up doesn't say that there's no way" {
  expect explain_blame(plan.parse(pair), Blame { beam: 0, reason: :gave_up })
    == "line 5: gave up trying to fit the beam laser -> card on a 6 x 4 board with 1 mirror. A higher --effort may find a way"
}

test "advice that gave up doesn't say that there's no way" {
  expect explain_no_advice(:gave_up)
    == "gave up trying with up to 4 more mirrors. A higher --effort may find a way"
}

test "the advised number is written as a plan has it, with no comma" {
  bench = plan.parse(pair).with_mirrors(998)
  expect explain_advice(bench, Advice { count: 1000, used: 1000 })
    == "it would fit with 1000 mirrors, 2 more than you own"
  expect explain_advice(bench, Advice { count: 1001, used: 1000 })
    == "it would fit with 1001 mirrors, 3 more than you own, but that picture uses only 1000"
}

// A search seldom gives up on mirrors that are enough, so each plan stands for one where it did.
test "the advice says what its picture uses, exactly when that's fewer mirrors" {
  set_time_limit(240s)
  work = 3_000_000
  var with_spare = 0, with_none = 0
  for index in 0..300 {
    seed = u64(index)
    made = large_exhibit(seed)
    owned = max(rules.mirrors_used(made.bench, made.layout) - index % 4, 0)
    bench = Bench { ..made.bench, mirrors_owned: owned }
    given = advice.advise(bench, 0, seed, work) catch _ { continue }
    line = explain_advice(bench, given)
    rest = line.strip_prefix("it would fit with ") else panic("{line} isn't advice")
    advised = rest.cut(' ').0.to_int() else panic("{line} has no number")
    picture = drawing.svg(fit.find_best_layout(bench.with_mirrors(advised), seed, work))
    used = read_picture(picture).mounts.count((_, optic) => optic.look is :mirror)
    if used < advised {
      expect line.ends_with(" more than you own, but that picture uses only {used}")
      with_spare += 1
    } else {
      expect line.ends_with(" more than you own")
      with_none += 1
    }
  }

  expect with_spare >= 30 and with_none >= 30  // Both endings are well tried.
}
