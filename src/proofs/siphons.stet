// Lemmas about marking the points that are downstream of a siphon.
part of siphons

spec fn is_next(from: Name, to: Name, next_points: NextPoints) -> Bool {
  next_points.get(from) is some(nexts) and nexts.has(to)
}

spec fn lists_next_points(
  next_points: NextPoints,
  plan: Plan,
  stretches: [Stretch],
  flows: [Flow],
) -> Bool {
  every from: Name {
    every to: Name {
      is_next(from, to, next_points) == feeds(from, to, plan, stretches, flows)
    }
  }
}

// As `is_way`, in terms of the next points.
spec fn follows(stops: [Name], next_points: NextPoints) -> Bool {
  stops.size >= 2 and every i in 1..stops.size { is_next(stops[i - 1], stops[i], next_points) }
}

spec fn leads_to(from: Name, to: Name, next_points: NextPoints) -> Bool {
  opaque
  any way: Way {
    follows(way.stops, next_points) and way.stops[0] == from and way.stops[way.stops.size - 1] == to
  }
}

proof fn ways_follow_next_points(
  next_points: NextPoints,
  plan: Plan,
  stretches: [Stretch],
  flows: [Flow],
) {
  require lists_next_points(next_points, plan, stretches, flows)
  claim every from: Name {
    every to: Name {
      leads_to(from, to, next_points) == is_on_way(from, to, plan, stretches, flows)
    }
  }

  prove every way: Way {
    follows(way.stops, next_points) == is_way(way.stops, plan, stretches, flows)
  }
}

proof fn leads_on(start: Name, point: Name, next: Name, next_points: NextPoints) {
  require (point == start or leads_to(start, point, next_points))
    and is_next(point, next, next_points)
  claim leads_to(start, next, next_points)

  prove follows(Way { stops: [point, next] }.stops, next_points)
  prove every way: Way {
    if follows(way.stops, next_points) and way.stops[way.stops.size - 1] == point {
      follows(Way { stops: way.stops + [next] }.stops, next_points)
    }
  }
}

spec fn has_marked_next(point: Name, worst: Map<Name, Siphon>, next_points: NextPoints) -> Bool {
  every next: Name {
    if is_next(point, next, next_points) { worst.has(next) }
  }
}

// Whether the marks can only go any further from a pending point.
spec fn has_spread(worst: Map<Name, Siphon>, pending: [Name], next_points: NextPoints) -> Bool {
  every point: Name {
    if worst.has(point) {
      pending.has(point) or has_marked_next(point, worst, next_points)
    }
  }
}

// Whether the old marks are kept, and the new ones are this siphon's and are downstream of it.
spec fn is_marking(
  worst: Map<Name, Siphon>,
  before: Map<Name, Siphon>,
  pending: [Name],
  siphon: Siphon,
  next_points: NextPoints,
) -> Bool {
  (pending.has(siphon.point) or has_marked_next(siphon.point, worst, next_points))
    and (every point in pending {
      point == siphon.point or leads_to(siphon.point, point, next_points)
    })
    and every point: Name {
      identical(worst.get(point), before.get(point))
        or (not before.has(point)
          and identical(worst.get(point), some(siphon))
          and leads_to(siphon.point, point, next_points))
    }
}

proof fn way_is_marked(stops: [Name], worst: Map<Name, Siphon>, next_points: NextPoints) {
  require follows(stops, next_points) and has_marked_next(stops[0], worst, next_points)
  require has_spread(worst, [], next_points)
  claim worst.has(stops[stops.size - 1])
  decreases stops.size

  if stops.size > 2 { way_is_marked(stops[..stops.size - 1], worst, next_points) }
}
