// Counts what has to be bought to build a plan.
import ./plan { Plan }
import ./units { Metres, Name }

// Pipes, bends and valves are listed by size.
pub data PartsList {
  pipes: Map<Name, Metres> = Map(),
  bends: Map<Name, Int> = Map(),
  valves: Map<Name, Int> = Map(),
  tees: Int = 0,
  taps: Int = 0,
  tanks: Int = 0,
}

pub fn of(plan: Plan) -> PartsList {
  var list = PartsList { tees: count_tees(plan) }
  for _, part in plan.parts {
    match part {
      :pipe(pipe) => list.pipes.get_or_insert(pipe.size, 0) += pipe.length
      :tap(_) => list.taps += 1
      :tank(_) => list.tanks += 1
      :junction(_) | :bend | :valve(_) => {}
    }
  }

  // A fitting has the size of the pipe that it's on.
  for link in plan.links {
    size = plan.pipe_of(link).size
    match plan.parts[link.part] {
      :bend => list.bends.increment(size)
      :valve(_) => list.valves.increment(size)
      :tank(_) | :junction(_) | :tap(_) | :pipe(_) => {}
    }
  }

  list
}

// A point needs a tee for each way in or out of it after the second.
fn count_tees(plan: Plan) -> Int {
  var ways = Map<Name, Int>(), taken_ends = Set<(Name, Metres)>()
  for link in plan.links {
    part = plan.parts[link.part]
    if part.height() is none { continue }

    // A pipe runs through a point, unless that's the first to be put at one of its ends.
    is_at_end = link.at == 0 or link.at == plan.pipe_of(link).length
    pipe_ends_here = is_at_end and taken_ends.add((link.pipe, link.at))
    own_outlet = if part is :junction(_) { 0 } else { 1 }
    ways.get_or_insert(link.part, own_outlet) += if pipe_ends_here { 1 } else { 2 }
  }

  ways.values().sum(count => max(count - 2, 0))
}
