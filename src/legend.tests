import ./direction { as_seen, backward }
import ./fit
import ./marks { read_marks }
import ./plan

// Returns the headings and the rows of all the lists, as they're written in the picture.
fn written_rows(checked: Checked) -> List<Text> {
  colors = List.filled(checked.bench.beams.size, Text("red"))
  texts = read_marks(draw(checked, colors, 0).picture.xml()).filter(mark => mark.tag == "text")
  texts.map(mark => mark.text)
}

test "with Hebrew names, a beam still points from its source to its screen" {
  (source, screen) = ("לייזר", "מסך")
  bench = plan.parse("""
    board 5 x 5
    mirrors 1
    source {source} at 1,1 heading east
    screen {screen} at 5,3 heading south
    beam {source} -> {screen}
    spacing {source} -> {screen} 6
    """)
  expect written_rows(fit.fit(bench, 0, 1_000_000)).map(row => as_seen(row)) == [
    "Mounts (column,row)",
    "{backward(source)} (source) at 1,1",
    "{backward(screen)} (screen) at 5,3",
    "mirror at 5,1",
    "Beams",
    "{backward(source)} → {backward(screen)}: 6 = 4 + 2",
    "Spacings",
    "{backward(source)} → {backward(screen)}: 6",
  ]
}
