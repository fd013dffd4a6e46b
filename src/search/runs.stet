// Looks ahead from the parts that are down, to see which beams can be laid next and what each of
// them will need.
part of search

// A beam that can be laid next, with those that carry it straight on through lenses and filters.
// The search looks ahead to the end of the run, and so gives up on a bad start sooner.
type Run {
  link: Link,
  start: Hole,
  heading: Heading,
  beam_count: Int,
  span: Span,   // This is the total length of its beams.
  goal: Goal?,  // This is where it ends, if that's settled.
  fewest_mirrors: Int,
}

// Returns a run for each free face of the parts that are down, newest first. Returns none if one of
// them is already hopeless.
fn Search.open_runs(edit self, lengths: Lengths) -> List<Run>? fails OutOfWork {
  var runs = List<Run>()
  runs.reserve(4)
  for part in reverse copy @placed {
    for link in @problem.wiring.links[part] {
      if not @legs[link.beam].is_empty() { continue }
      links = @follow(link)
      far = links[links.size - 1].far

      // A run between two parts that are both down is seen from each end, and must only count once.
      if @poses[far.part] is not none
          and (far.part, Int(far.face)) < (link.near.part, Int(link.near.face)) {
        continue
      }

      @spend(
        tuning.cost_to_size_up(@space.item_count(), links.size, @problem.equations.term_count())
      )
      runs.push(try @size_up(links, lengths))
    }
  }

  runs
}

// Returns the links of the run that starts with this one.
fn Search.follow(self, first: Link) -> List<Link> {
  var links = List<Link>(), far = first.far
  links.reserve(8)
  links.push(first)
  while @part(far.part).kind is :lens | :filter and @goal_at(far) is none {
    next = @problem.wiring.links[far.part].first_where(link => link.near != far) else break
    links.push(next)
    far = next.far
  }

  links
}

fn Search.goal_at(self, end: End) -> Goal? {
  if @poses[end.part] is some(pose) {
    return Goal { at: pose.at, heading: pose.outward(end.face).reversed() }
  }

  part = @part(end.part)
  heading: Heading? = match end.face {
    :entry => part.heading
    :through => part.heading.map(asked => asked.reversed())
    :reflect | :side => none  // These depend on which way the splitter turns the light.
  }

  Goal { at: try part.at, heading }
}

fn Search.size_up(self, links: [Link], lengths: Lengths) -> Run? {
  link = links[0]
  pose = @poses[link.near.part] else panic("a run starts at a part that's down")
  heading = pose.outward(link.near.face)
  span = lengths.total(links.map(later => later.beam), @problem.equations)
  goal = @goal_at(links[links.size - 1].far)
  view = @space.view(pose.at, heading)
  var straight = view.room, fewest_mirrors = 0
  if goal is some(end) {
    fewest_mirrors = turns.to_reach(pose.at, heading, end)
    if end.at == pose.at.moved(heading, view.longest) { straight = view.longest }
  }

  if straight < margins.at_end(@problem.bench, link.near).steps_out() or span.is_empty() {
    return none
  }

  for_length = try turns.to_add(@problem.bench.board, heading, span.least - straight)
  Run {
    link,
    start: pose.at,
    heading,
    beam_count: links.size,
    span,
    goal,
    fewest_mirrors: max(fewest_mirrors, for_length),
  }
}
