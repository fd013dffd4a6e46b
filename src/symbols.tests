// These tests try every way that each symbol can be turned.
import vectors { vec2 }
import ./grid { Hand }
import ./testing/marks { read_marks }
import ./testing/optics { Look, Optic, Pair, is_near, pointing, read_optic, way_of }

const hole = Hole { column: 3, row: 2 }
const scale = Scale { pitch: 60 }
const middle = vec2(180.0, 120.0)

fn way(heading: Heading) -> Pair { (heading.across, heading.down) }

fn optic_in(symbol: Html) -> Optic {
  drawn = read_marks(symbol.xml())
  expect drawn[0].tag == "circle" and is_near(drawn[0].middle(), middle)
  read_optic(middle, drawn[1..])
}

test "each part looks like its kind, and sends light out of the faces that its pose gives" {
  pose = Pose { at: hole, heading: each(Heading.all), hand: each(Hand.all) }
  ahead = way(pose.heading)
  (kind, look, ways_out): (Kind, Look, List<Pair>) = each(
    (:lens, :lens, [ahead]),
    (:filter, :filter, [ahead]),
    (:splitter, :splitter, [ahead, way(pose.outward(:reflect))]),
    (:reflector, :mirror, [way(pose.outward(:entry))]),
    (:screen, :screen, []),
  )
  optic = optic_in(part(kind, pose, scale))
  expect optic.look == look and optic.ways_out(ahead) == ways_out
  expect optic_in(part(:source, pose, scale)) == Optic { look: :source, axis: ahead }
}

test "a mirror's bright side turns the light round its corner" {
  arriving = each(Heading.all)
  leaving = arriving.turned(each(Hand.all))
  optic = optic_in(mirror(Mirror { at: hole, arriving, leaving }, scale))
  expect optic.look == :mirror and optic.ways_out(way(arriving)) == [way(leaving)]
}

test "an arrow points the way that it's asked to, and a stop is on that side" {
  heading = each(Heading.all)
  expect pointing(read_marks(arrow(scale.center(hole), heading, "#000").xml())[0]) == way(heading)
  expect way_of(read_marks(stop(hole, heading, scale).xml())[0].middle() - middle) == way(heading)
}
