// One backtracking attempt at a layout. It puts down a part, and then lays beams from the parts
// that are down, a leg at a time, placing each mirror and part where a leg ends.
//
// Moving a charge or a random draw can change the pictures. See tuning.stet.
import random
import ./bench { Bench, End, Part }
import ./bounds
import ./grid { Area, Hand, Heading, Hole, Leg }
import ./layout { Layout, Pose, Route }
import ./lengths { Equations, Lengths, Span }
import ./margins
import ./outward { outward }
import ./tuning
import ./turns { Goal }
import ./walls
import ./wiring { Link, Wiring }
import ./workspace { Mount, Workspace, floating_origin }

// A bench, with what every attempt needs to know about it.
pub type Problem {
  pub readonly bench: Bench,
  pub readonly is_walled_off: Bool,  // If so, no number of mirrors gives a layout.
  equations: Equations,
  wiring: Wiring,
}

pub data Tactics {
  mirrors: Int,  // This is the most that the attempt may add.
  work: Int,     // The attempt stops after this much.
  seed: u64 = 0,
  stride: Int = tuning.usual_stride,  // This is the length of leg to try first.
  breadth: Int? = none,  // If there's one, only this many lengths of each leg are followed up.
  is_frugal: Bool = true,  // If so, each beam tries its fewest mirrors first.
}

// `impossible` means that no layout at all has so few mirrors.
pub type Outcome = found(Layout) | impossible | undecided

pub data Attempt { outcome: Outcome, work: Int }

type OutOfWork {}

type Search {
  problem: read Problem,
  tactics: Tactics,
  rng: random.Rng,
  space: Workspace,
  poses: List<Pose?>,
  placed: List<Int> = [],   // These are the parts that have poses, oldest first.
  legs: List<List<Leg>>,    // These are each beam's legs so far, in the order that they were laid.
  is_backward: List<Bool>,  // This is true for each beam that's laid against the light.
  work: Int,
  has_skipped: Bool = false,
}

// A beam that can be laid next, with those that carry it straight on through lenses and filters.
// The search looks ahead to the end of the run, and so gives up on a bad start sooner.
type Run {
  link: Link,
  start: Hole,
  heading: Heading,
  beam_count: Int,
  span: Span,   // This is the total length of its beams.
  goal: Goal?,  // This is where it ends, if that's settled.
  fewest_mirrors: Int,
}

// The tip of the beam that's being laid.
type Tip {
  at: Hole,
  heading: Heading,
  steps: Int,          // This is the beam's length so far.
  turns_left: Int,     // The beam will turn exactly this many more times.
  turns_later: Int,    // The run's later beams may turn up to this many times.
  mirrors_after: Int,  // This is how many mirrors will be left once the beam is laid.
}

pub fn Problem.of(take bench: Bench) -> Problem {
  equations = Equations.of(bench)
  wiring = Wiring.of(bench, equations)
  is_walled_off = walls.separate_joined_parts(bench)
  Problem { bench, is_walled_off, equations, wiring }
}

// Returns enough work to lay every beam a good many times over, with this many mirrors.
pub fn Problem.short_work(self, mirrors: Int) -> Int {
  legs = @bench.beams.size + mirrors
  tuning.work_of_short_attempt(legs, @bench.blocked.size, @equations.term_count())
}

pub fn Problem.attempt(self, tactics: Tactics) -> Attempt {
  var search = Search {
    problem: self,
    tactics,
    rng: random.new(tactics.seed),
    space: Workspace(@bench),
    poses: List.filled(@bench.parts.size, none),
    legs: List.filled(@bench.beams.size, List<Leg>()),
    is_backward: List.filled(@bench.beams.size, false),
    work: tuning.cost_to_start(@bench.beams.size, @equations.term_count()),
  }

  lengths = Lengths.of(@bench, @equations)
    else return Attempt { outcome: :impossible, work: search.work }
  if search.has_walled_in_part() or search.has_oversized_part() {
    return Attempt { outcome: :impossible, work: search.work }
  }

  is_found = search.complete(lengths, tactics.mirrors) catch _ {
    // It ran out of work, or had more legs than the stack should hold.
    return Attempt { outcome: :undecided, work: search.work }
  }

  if is_found {
    return Attempt { outcome: :found(search.layout()), work: search.work }
  }

  Attempt { outcome: if search.has_skipped { :undecided } else { :impossible }, work: search.work }
}

// Returns true if a fixed part can't be turned so that all its beams get out. The search would only
// find that out if it began at that part.
fn Search.has_walled_in_part(edit self) -> Bool {
  bench = @problem.bench
  for index, part in bench.parts {
    at = part.at else continue
    links = @problem.wiring.links[index]
    can_get_out = @poses_at(index, at).any(
      pose => links.all(link => bench.is_usable(at.moved(pose.outward(link.near.face), 1)))
        and @has_room_for(index, pose.at, pose.heading)
    )
    if not can_get_out { return true }
  }

  false
}

// Returns true if even an empty board is too small for a part, with the mounts that its beams lead
// to. The search would find that out anew for each layout of the parts before it.
fn Search.has_oversized_part(edit self) -> Bool {
  bench = @problem.bench
  for index, part in bench.parts {
    if not bench.is_bulky(part) { continue }
    @work += tuning.cost_to_measure_part
    poses = @poses_at(index, floating_origin)
    if not poses.any(pose => bench.board.could_hold(@least_area(index, pose))) { return true }
  }

  false
}

// Returns the area around the part's body, and the nearest hole where each of its legs could end.
fn Search.least_area(self, part: Int, pose: Pose) -> Area {
  var area = @part(part).body.area(pose.at, pose.heading)
  for link in @problem.wiring.links[part] {
    steps = margins.at_end(@problem.bench, link.near).steps_out()
    area = area.including(pose.at.moved(pose.outward(link.near.face), steps))
  }

  area
}

fn Search.spend(edit self, work: Int) {
  @work += work
  if @work > @tactics.work { fail OutOfWork {} }
}

fn Search.part(self, index: Int) -> read Part { @problem.bench.parts[index] }

fn Search.mount(self, part: Int, at: Hole, heading: Heading) -> Mount {
  Mount.of_part(@problem.bench, @part(part), at, heading)
}

// The part's own hole has to be empty, or else reserved for it.
fn Search.has_room_for(edit self, part: Int, at: Hole, heading: Heading) -> Bool {
  if not @problem.bench.is_bulky(@part(part)) { return true }
  @work += tuning.cost_to_scan(@space.item_count())
  @space.has_room_for(@mount(part, at, heading))
}

// Places all the parts and lays all the beams that are left. If it returns false, it has changed
// nothing, and the same goes for the other steps below.
fn Search.complete(edit self, lengths: Lengths, mirrors: Int) -> Bool fails OutOfWork | TooDeep {
  runs = @open_runs(lengths) else return false
  spare = mirrors - runs.sum(run => run.fewest_mirrors)
  if spare < 0 { return false }
  run = runs.min_by(run => (run.goal is none, Int(@problem.wiring.tightness[run.link.beam])))
    else return @start_island(lengths, mirrors)

  budget = run.fewest_mirrors + spare
  fewest = if run.beam_count == 1 { run.fewest_mirrors } else { 0 }
  preferred = if @tactics.is_frugal {
    0
  } else {
    tuning.draw_fair_share(edit @rng, budget, run.beam_count)
  }

  @is_backward[run.link.beam] = run.link.near != @problem.bench.beams[run.link.beam].from
  for turn_count in outward(preferred, fewest, budget) {
    tip = Tip {
      at: run.start,
      heading: run.heading,
      steps: 0,
      turns_left: turn_count,
      turns_later: if run.beam_count == 1 { 0 } else { budget - turn_count },
      mirrors_after: mirrors - turn_count,
    }

    @spend(tuning.cost_to_try)
    if can_arrive(run, tip) and @lay_leg(run, tip, lengths) { return true }
  }

  false
}

// Returns a run for each free face of the parts that are down, newest first. Returns none if one of
// them is already hopeless.
fn Search.open_runs(edit self, lengths: Lengths) -> List<Run>? fails OutOfWork {
  var runs = List<Run>()
  runs.reserve(4)
  for part in reverse copy @placed {
    for link in @problem.wiring.links[part] {
      if not @legs[link.beam].is_empty() { continue }
      links = @follow(link)
      far = links[links.size - 1].far

      // A run between two parts that are both down is seen from each end, and must only count once.
      if @poses[far.part] is not none
          and (far.part, Int(far.face)) < (link.near.part, Int(link.near.face)) {
        continue
      }

      @spend(
        tuning.cost_to_size_up(@space.item_count(), links.size, @problem.equations.term_count())
      )
      runs.push(try @size_up(links, lengths))
    }
  }

  runs
}

// Returns the links of the run that starts with this one.
fn Search.follow(self, first: Link) -> List<Link> {
  var links = List<Link>(), far = first.far
  links.reserve(8)
  links.push(first)
  while @part(far.part).kind is :lens | :filter and @goal_at(far) is none {
    next = @problem.wiring.links[far.part].first_where(link => link.near != far) else break
    links.push(next)
    far = next.far
  }

  links
}

fn Search.goal_at(self, end: End) -> Goal? {
  if @poses[end.part] is some(pose) {
    return Goal { at: pose.at, heading: pose.outward(end.face).reversed() }
  }

  part = @part(end.part)
  heading: Heading? = match end.face {
    :entry => part.heading
    :through => part.heading.map(asked => asked.reversed())
    :reflect | :side => none  // These depend on which way the splitter turns the light.
  }

  Goal { at: try part.at, heading }
}

fn Search.size_up(self, links: [Link], lengths: Lengths) -> Run? {
  link = links[0]
  pose = @poses[link.near.part] else panic("a run starts at a part that's down")
  heading = pose.outward(link.near.face)
  span = lengths.total(links.map(later => later.beam), @problem.equations)
  goal = @goal_at(links[links.size - 1].far)
  view = @space.view(pose.at, heading)
  var straight = view.room, fewest_mirrors = 0
  if goal is some(end) {
    fewest_mirrors = turns.to_reach(pose.at, heading, end)
    if end.at == pose.at.moved(heading, view.longest) { straight = view.longest }
  }

  if straight < margins.at_end(@problem.bench, link.near).steps_out() or span.is_empty() {
    return none
  }

  for_length = try turns.to_add(@problem.bench.board, heading, span.least - straight)
  Run {
    link,
    start: pose.at,
    heading,
    beam_count: links.size,
    span,
    goal,
    fewest_mirrors: max(fewest_mirrors, for_length),
  }
}

// Does the route take the run from the tip to its goal, with the steps and turns that are left?
spec fn finishes(route: Route, run: Run, tip: Tip) -> Bool {
  goal = run.goal else return false
  turn_count = route.legs.size - 1
  bounds.leads(route, tip.at, tip.heading, goal)
    and run.span.least <= tip.steps + bounds.steps_of(route.legs) <= run.span.most
    and turn_count <= tip.turns_left + tip.turns_later
    and (run.beam_count > 1 or turn_count == tip.turns_left)
}

// Returns false if the run plainly can't get from the tip to its goal.
fn can_arrive(run: Run, tip: Tip) -> Bool {
  claim every route: Route {
    if finishes(route, run, tip) { result }
  } by {
    if run.goal is some(goal) { bounds.detours_are_even(route, route.legs.size, goal.at) }
    bounds.legs_alternate(route, route.legs.size - 1)
  }

  goal = run.goal else return true
  left = run.span.minus(tip.steps)
  distance = tip.at.distance(goal.at)
  needed = turns.to_reach(tip.at, tip.heading, goal)
  if distance > left.most or needed > tip.turns_left + tip.turns_later { return false }

  // A detour always adds an even number of steps, and an even number of turns.
  if left.least == left.most and (left.most - distance) % 2 == 1 { return false }
  run.beam_count > 1 or goal.heading is none or (tip.turns_left - needed) % 2 == 0
}

// Tries each length of the next leg, and all that can follow it.
fn Search.lay_leg(edit self, run: Run, tip: Tip, lengths: Lengths) -> Bool
    fails OutOfWork | TooDeep {
  max_depth 4000

  @spend(tuning.cost_to_scan(@space.item_count()))
  board = @problem.bench.board
  view = @space.view(tip.at, tip.heading)
  if tip.turns_left == 0 and run.beam_count == 1 and run.goal is some(goal) {
    leg = Leg { start: tip.at, heading: tip.heading, steps: view.longest }
    return leg.end() == goal.at and @end_beam(run, tip, leg, lengths)
  }

  run_left = run.span.minus(tip.steps)
  run_turns = tip.turns_left + tip.turns_later
  if run_left.least > view.longest + turns.steps_after(board, tip.heading, run_turns) {
    return false
  }

  shortest = @shortest_leg(run.link, tip)
  span = @leg_span(run, tip, lengths).overlap(Span { least: shortest, most: view.room })
  preferred =
    max(shortest - 1 + @tactics.stride, run_left.least / (tip.turns_left + run.beam_count))
  var followed = 0
  for steps in outward(preferred + tuning.draw_extra_step(edit @rng), span.least, span.most) {
    if followed == @tactics.breadth {
      @has_skipped = true
      break
    }

    @spend(tuning.cost_to_try)
    leg = Leg { start: tip.at, heading: tip.heading, steps }
    tips = tips_after(tip, leg, @some_hands()).filter(next => can_arrive(run, next))
    if tips.is_empty() { continue }
    @spend(tuning.cost_to_scan(@space.item_count()))
    if not @has_room_after(run.link, tip, leg) { continue }
    followed += 1
    if tip.turns_left == 0 {
      if @end_beam(run, tip, leg, lengths) { return true }
    } else if @turn_beam(run, leg, tips, lengths) {
      return true
    }
  }

  false
}

// Returns the fewest steps that keep the mounts at the next leg's two ends apart.
fn Search.shortest_leg(self, link: Link, tip: Tip) -> Int {
  bench = @problem.bench
  start = if tip.steps == 0 { margins.at_end(bench, link.near) } else { margins.at_mirror(bench) }
  end = if tip.turns_left == 0 { margins.at_end(bench, link.far) } else { margins.at_mirror(bench) }
  start.steps_to(end)
}

// Returns true if there's room at the end of the leg for the next mirror, or else the far part.
fn Search.has_room_after(edit self, link: Link, tip: Tip, leg: Leg) -> Bool {
  at = leg.end()
  if tip.turns_left > 0 { return @space.is_empty_at(at, @problem.bench.clearance) }
  End { part, face } = link.far
  @space.is_empty_at(at, 0) and match face {
    :entry => @has_room_for(part, at, leg.heading)
    :through => @has_room_for(part, at, leg.heading.reversed())
    :reflect | :side => Hand.all.any(hand => @has_room_for(part, at, leg.heading.turned(hand)))
  }
}

// Returns the lengths of the next leg that let the beam come out at a length that it may have.
fn Search.leg_span(self, run: Run, tip: Tip, lengths: Lengths) -> Span {
  left = lengths.of_beam(run.link.beam).minus(tip.steps)
  span = Span {
    least: left.least - turns.steps_after(@problem.bench.board, tip.heading, tip.turns_left),
    most: left.most - tip.turns_left,
  }

  // The run's last corner has to be in line with its goal.
  if tip.turns_left == 1 and tip.turns_later == 0 and run.goal is some(goal) {
    steps = tip.at.offset(goal.at, tip.heading)
    return span.overlap(Span { least: steps, most: steps })
  }

  span
}

fn Search.some_hands(edit self) -> [Hand; 2] {
  if tuning.toss_coin(edit @rng) { [:left, :right] } else { [:right, :left] }
}

// Returns the ways that the run could go on from the end of the leg.
fn tips_after(tip: Tip, leg: Leg, hands: [Hand]) -> List<Tip> {
  moved = Tip { ..tip, at: leg.end(), steps: tip.steps + leg.steps }
  if tip.turns_left == 0 { return [moved] }
  hands.map(hand => Tip {
    ..moved,
    heading: tip.heading.turned(hand),
    turns_left: tip.turns_left - 1,
  })
}

// Ends the leg at a mirror, and goes on from each of the tips.
fn Search.turn_beam(edit self, run: Run, leg: Leg, tips: [Tip], lengths: Lengths) -> Bool
    fails OutOfWork | TooDeep {
  mark = @space.mark()
  @space.add_leg(leg)
  @space.add_mount(Mount.bare(leg.end(), @problem.bench.clearance))
  @legs[run.link.beam].push(leg)
  for tip in tips {
    if @lay_leg(run, tip, lengths) { return true }
  }

  _ = @legs[run.link.beam].pop()
  @space.restore(mark)
  false
}

// Ends the leg at the beam's far part, and puts that part down unless it's down already.
fn Search.end_beam(edit self, run: Run, tip: Tip, leg: Leg, lengths: Lengths) -> Bool
    fails OutOfWork | TooDeep {
  Link { beam, far, .. } = run.link
  @spend(tuning.cost_to_end_beam(@legs.size, @problem.equations.term_count()))
  narrowed = lengths.with_fixed(beam, tip.steps + leg.steps, @problem.equations) else return false
  mark = @space.mark()
  @space.add_leg(leg)
  @legs[beam].push(leg)
  if @poses[far.part] is some(pose) {
    if pose.outward(far.face) == leg.heading.reversed() and @complete(narrowed, tip.mirrors_after) {
      return true
    }
  } else {
    for pose in @poses_at(far.part, leg.end()) {
      if pose.outward(far.face) == leg.heading.reversed()
          and @place(far.part, pose, narrowed, tip.mirrors_after) {
        return true
      }
    }
  }

  _ = @legs[beam].pop()
  @space.restore(mark)
  false
}

// Returns each way that the plan lets the part be turned.
fn Search.poses_at(edit self, index: Int, at: Hole) -> List<Pose> {
  hands = @some_hands()
  part = @part(index)
  var poses = List<Pose>()
  poses.reserve(8)
  for heading in Heading.all {
    if part.heading is some(asked) and asked != heading { continue }
    for hand in hands {
      if part.kind is :splitter or hand is :left { poses.push(Pose { at, heading, hand }) }
    }
  }

  poses
}

fn Search.place(edit self, part: Int, pose: Pose, lengths: Lengths, mirrors: Int) -> Bool
    fails OutOfWork | TooDeep {
  if not @has_room_for(part, pose.at, pose.heading) { return false }
  mark = @space.mark()
  @space.add_mount(@mount(part, pose.at, pose.heading))
  @poses[part] = pose
  @placed.push(part)
  if @complete(lengths, mirrors) { return true }
  _ = @placed.pop()
  @poses[part] = none
  @space.restore(mark)
  false
}

// Puts down a part that no beam leads to from those that are down, or returns true if none is left.
fn Search.start_island(edit self, lengths: Lengths, mirrors: Int) -> Bool
    fails OutOfWork | TooDeep {
  part = @choose_first_part() else return true
  if @part(part).at is some(at) { return @start_at(part, at, lengths, mirrors) }
  if @space.is_floating and @placed.is_empty() {
    return @start_at(part, floating_origin, lengths, mirrors)
  }

  area = @space.allowed()
  for row in outward(@rng.between(area.top, area.bottom), area.top, area.bottom) {
    for column in outward(@rng.between(area.left, area.right), area.left, area.right) {
      @spend(tuning.cost_to_scan(@space.item_count()))
      at = Hole { column, row }
      if @space.is_empty_at(at, 0) and @start_at(part, at, lengths, mirrors) { return true }
    }
  }

  false
}

// Prefers a fixed part, and then one on the tightest beam. Each attempt breaks ties its own way.
fn Search.choose_first_part(edit self) -> Int? {
  var waiting = List.filled_by(@poses.size, part => part).filter(part => @poses[part] is none)
  @rng.shuffle(edit waiting)
  wiring = @problem.wiring
  try waiting.min_by(
    part => (
      @part(part).at is none,
      wiring.links[part].map(link => Int(wiring.tightness[link.beam])).min() else 0,
      @part(part).kind is :lens | :filter,
    )
  )
}

fn Search.start_at(edit self, part: Int, at: Hole, lengths: Lengths, mirrors: Int) -> Bool
    fails OutOfWork | TooDeep {
  var poses = @poses_at(part, at)
  may_flip = @space.is_floating and @problem.bench.parts.all(other => other.heading is none)
  if may_flip and @placed.is_empty() {
    // Any other layout is one of these, flipped over.
    poses.retain(pose => pose.heading is :east | :south and pose.hand is :left)
  }

  @rng.shuffle(edit poses)
  for pose in poses {
    if @place(part, pose, lengths, mirrors) { return true }
  }

  false
}

fn Search.layout(self) -> Layout {
  var layout = Layout { poses: [], routes: [] }
  for placed in @poses {
    pose = placed else panic("every part is down")
    layout.poses.push(Pose { ..pose, at: @space.on_board(pose.at) })
  }

  for beam, laid in @legs {
    legs = laid.map(leg => Leg { ..leg, start: @space.on_board(leg.start) })
    layout.routes.push(Route {
      legs: if @is_backward[beam] { legs.reversed().map(leg => leg.reversed()) } else { legs },
    })
  }

  layout
}
