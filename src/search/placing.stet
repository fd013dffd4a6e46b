// Puts parts down: at the end of a beam, or anywhere if no beam leads to them yet.
part of search

fn Search.mount(self, part: Int, at: Hole, heading: Heading) -> Mount {
  Mount.of_part(@problem.bench, @part(part), at, heading)
}

// The part's own hole has to be empty, or else reserved for it.
fn Search.has_room_for(edit self, part: Int, at: Hole, heading: Heading) -> Bool {
  if not @problem.bench.is_bulky(@part(part)) { return true }
  @work_done += tuning.cost_to_scan(@space.item_count())
  @space.has_room_for(@mount(part, at, heading))
}

fn Search.some_hands(edit self) -> [Hand; 2] {
  if tuning.toss_coin(edit @rng) { [:left, :right] } else { [:right, :left] }
}

// Returns each way that the plan lets the part be turned.
fn Search.poses_at(edit self, index: Int, at: Hole) -> List<Pose> {
  hands = @some_hands()
  part = @part(index)
  var poses = List<Pose>()
  poses.reserve(8)
  for heading in Heading.all {
    if part.heading is some(asked) and asked != heading { continue }
    for hand in hands {
      if part.kind is :splitter or hand is :left { poses.push(Pose { at, heading, hand }) }
    }
  }

  poses
}

fn Search.place(edit self, part: Int, pose: Pose, lengths: Lengths, mirrors: Int) -> Bool
    fails OutOfWork | TooDeep {
  if not @has_room_for(part, pose.at, pose.heading) { return false }
  mark = @space.mark()
  @space.add_mount(@mount(part, pose.at, pose.heading))
  @poses[part] = pose
  @placed.push(part)
  if @complete(lengths, mirrors) { return true }
  _ = @placed.pop()
  @poses[part] = none
  @space.restore(mark)
  false
}

// Puts down a part that no beam leads to from those that are down, or returns true if none is left.
fn Search.start_island(edit self, lengths: Lengths, mirrors: Int) -> Bool
    fails OutOfWork | TooDeep {
  part = @choose_first_part() else return true
  if @part(part).at is some(at) { return @start_at(part, at, lengths, mirrors) }
  if @space.is_floating and @placed.is_empty() {
    return @start_at(part, floating_origin, lengths, mirrors)
  }

  area = @space.allowed()
  for row in outward(@rng.between(area.top, area.bottom), area.top, area.bottom) {
    for column in outward(@rng.between(area.left, area.right), area.left, area.right) {
      @spend(tuning.cost_to_scan(@space.item_count()))
      at = Hole { column, row }
      if @space.is_empty_at(at, 0) and @start_at(part, at, lengths, mirrors) { return true }
    }
  }

  false
}

// Prefers a fixed part, and then one on the tightest beam. Each attempt breaks ties its own way.
fn Search.choose_first_part(edit self) -> Int? {
  var waiting = List.filled_by(@poses.size, part => part).filter(part => @poses[part] is none)
  @rng.shuffle(edit waiting)
  wiring = @problem.wiring
  try waiting.min_by(
    part => (
      @part(part).at is none,
      wiring.links[part].map(link => Int(wiring.tightness[link.beam])).min() else 0,
      @part(part).kind is :lens | :filter,
    )
  )
}

fn Search.start_at(edit self, part: Int, at: Hole, lengths: Lengths, mirrors: Int) -> Bool
    fails OutOfWork | TooDeep {
  var poses = @poses_at(part, at)
  may_flip = @space.is_floating and @problem.bench.parts.all(other => other.heading is none)
  if may_flip and @placed.is_empty() {
    // Any other layout is one of these, flipped over.
    poses.retain(pose => pose.heading is :east | :south and pose.hand is :left)
  }

  @rng.shuffle(edit poses)
  for pose in poses {
    if @place(part, pose, lengths, mirrors) { return true }
  }

  false
}
