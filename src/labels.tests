import ./fit
import ./plan

const examples = embed "../examples/"

test "in the examples, no label covers a mount or another label" {
  (_, text) = examples[each(0..examples.size)]
  checked = fit.find_best_layout(plan.parse(text.utf8_lossy()), each(0, 1), 200_000_000)
  (scale, labels) = place_labels(checked)
  patches = labels.map(label => patch_at(label.at, label.width))
  mounts = checked.layout.mounts().map(hole => dot_at(scale.center(hole)).grown(mount_reach))
  for index, patch in patches {
    expect (mounts + patches[..index]).all(other => not patch.overlaps(other))
  }
}

test "a folded beam shows each leg, and its total on the longest" {
  bench = plan.parse("""
    board 6 x 4
    mirrors 1
    source laser at 1,1 heading east
    screen card at 6,3
    beam laser -> card
    """)
  (_, labels) = place_labels(fit.find_best_layout(bench, 0, 1_000_000))
  expect labels.map(label => label.text) == ["5 of 7", "2", "laser", "card"]
}

test "a name of any length has a place, even on the largest board" {
  name = "W".repeat(each(10, 1000, 100_000, 1_000_000))
  bench = plan.parse("""
    board 9999 x 9999
    mirrors 1
    source {name} at 1,1
    screen card at 9999,9999
    beam {name} -> card
    """)
  (_, labels) = place_labels(fit.find_best_layout(bench, 0, 1_000_000))
  expect labels.any(label => label.text == name)
}
