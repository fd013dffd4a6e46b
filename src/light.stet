// Follows light through the bench's connections, whatever the layout.
import ./bench { Bench, End, Face, Kind }

// Returns true if light that enters a part by one face comes out of the other.
pub table passes(kind: Kind, enters: Face, leaves: Face) -> Bool {
  :lens or :filter | :entry               | :through             => true
  :lens or :filter | :through             | :entry               => true
  :splitter        | :entry or :side      | :through or :reflect => true
  :splitter        | :through or :reflect | :entry or :side      => true
  :reflector       | :entry               | :entry               => true
  _                | _                    | _                    => false
}

// Returns every face that light comes out of. It can go either way along a beam, as it does on its
// way back from a reflector.
pub fn lit_faces(bench: Bench) -> Set<End> {
  var far_ends = Map<End, End>()
  for beam in bench.beams {
    far_ends[beam.from] = beam.to
    far_ends[beam.to] = beam.from
  }

  var lit = Set<End>(), pending = List<End>()
  for index, part in bench.parts {
    if part.kind is :source { pending.push(End { part: index, face: :through }) }
  }

  while pending.pop() is some(end) {
    if lit.has(end) { continue }
    lit.add(end)
    arrival = far_ends.get(end) else continue
    for face in Face.all {
      if passes(bench.parts[arrival.part].kind, arrival.face, face) {
        pending.push(End { part: arrival.part, face })
      }
    }
  }

  lit
}

// Returns the faces that light comes out of with no beam to carry it.
pub fn spilling_faces(bench: Bench) -> List<End> {
  lit_faces(bench).keys().filter(end => not bench.has_beam_at(end))
}
