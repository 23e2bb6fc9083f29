// Counts what has to be bought to build a plan.
import ./links { Link }
import ./plan { Part, Plan }
import ./units { Metres, Name }

// Pipes, bends and valves are listed by size.
pub data PartsList {
  pipes: Map<Name, Metres> = Map(),
  bends: Map<Name, Int> = Map(),
  valves: Map<Name, Int> = Map(),
  tees: Int = 0,
  taps: Int = 0,
  tanks: Int = 0,
}

spec fn millimetres_of(size: Name, part: Part) -> Int {
  if part is :pipe(pipe) and pipe.size == size { pipe.length.units } else { 0 }
}

spec fn is_on_size(link: Link, size: Name, plan: Plan) -> Bool {
  plan.parts.get(link.pipe) is some(:pipe(pipe)) and pipe.size == size
}

spec fn count_bends(size: Name, links: [Link], plan: Plan) -> Int {
  links.count(link => plan.parts.get(link.part) is some(:bend) and is_on_size(link, size, plan))
}

spec fn count_valves(size: Name, links: [Link], plan: Plan) -> Int {
  links.count(link => plan.parts.get(link.part) is some(:valve(_)) and is_on_size(link, size, plan))
}

pub fn of(plan: Plan) -> PartsList {
  // Each pipe, fitting, tap and tank is listed once, under its size. This leaves out the tees.
  claim every size: Name {
    (result.pipes.get(size)?.units else 0)
      == plan.parts.entry_list().sum(entry => millimetres_of(size, entry.value))
  }

  claim every size: Name {
    (result.bends.get(size) else 0) == count_bends(size, plan.links, plan)
  }

  claim every size: Name {
    (result.valves.get(size) else 0) == count_valves(size, plan.links, plan)
  }

  claim result.taps == plan.parts.values().count(part => part is :tap(_))
  claim result.tanks == plan.parts.values().count(part => part is :tank(_))

  var list = PartsList { tees: count_tees(plan) }
  spec var done = 0
  for _, part in plan.parts {
    invariant 0 <= done <= plan.parts.size and done + _rest.size() == plan.parts.size
    invariant every size: Name {
      (list.pipes.get(size)?.units else 0)
        == plan.parts.entry_list()[..done].sum(entry => millimetres_of(size, entry.value))
    }

    spec done += 1
    match part {
      :pipe(pipe) => list.pipes.get_or_insert(pipe.size, 0) += pipe.length
      :tap(_) => list.taps += 1
      :tank(_) => list.tanks += 1
      :junction(_) | :bend | :valve(_) => {}
    }
  }

  // A fitting has the size of the pipe that it's on.
  for at, link in plan.links {
    invariant every size: Name {
      (list.bends.get(size) else 0) == count_bends(size, plan.links[..at], plan)
    }

    invariant every size: Name {
      (list.valves.get(size) else 0) == count_valves(size, plan.links[..at], plan)
    }

    size = plan.pipe_of(link).size
    match plan.parts[link.part] {
      :bend => list.bends.increment(size)
      :valve(_) => list.valves.increment(size)
      :tank(_) | :junction(_) | :tap(_) | :pipe(_) => {}
    }
  }

  list
}

// A point needs a tee for each way in or out of it after the second.
fn count_tees(plan: Plan) -> Int {
  var ways = Map<Name, Int>(), taken_ends = Set<(Name, Metres)>()
  for link in plan.links {
    part = plan.parts[link.part]
    if not part.is_point() { continue }

    // A pipe runs through a point, unless that's the first to be put at one of its ends.
    is_at_end = link.at == 0 or link.at == plan.pipe_of(link).length
    pipe_ends_here = is_at_end and taken_ends.add((link.pipe, link.at))
    own_way = if part is :junction(_) { 0 } else { 1 }
    ways.get_or_insert(link.part, own_way) += if pipe_ends_here { 1 } else { 2 }
  }

  ways.values().sum(count => max(count - 2, 0))
}
