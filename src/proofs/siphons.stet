// Lemmas about marking the points that are downstream of a siphon.
part of siphons

spec fn is_outlet(from: Name, to: Name, outlets: Outlets) -> Bool {
  outlets.get(from) is some(nexts) and nexts.has(to)
}

spec fn lists_outlets(outlets: Outlets, plan: Plan, stretches: [Stretch], flows: [Flow]) -> Bool {
  every from: Name {
    every to: Name {
      is_outlet(from, to, outlets) == feeds(from, to, plan, stretches, flows)
    }
  }
}

// As `is_way`, in terms of the outlets.
spec fn follows(stops: [Name], outlets: Outlets) -> Bool {
  stops.size >= 2 and every i in 1..stops.size { is_outlet(stops[i - 1], stops[i], outlets) }
}

spec fn leads_to(from: Name, to: Name, outlets: Outlets) -> Bool {
  opaque
  any way: Way {
    follows(way.stops, outlets) and way.stops[0] == from and way.stops[way.stops.size - 1] == to
  }
}

proof fn ways_follow_outlets(outlets: Outlets, plan: Plan, stretches: [Stretch], flows: [Flow]) {
  require lists_outlets(outlets, plan, stretches, flows)
  claim every from: Name {
    every to: Name {
      leads_to(from, to, outlets) == is_on_way(from, to, plan, stretches, flows)
    }
  }

  prove every way: Way {
    follows(way.stops, outlets) == is_way(way.stops, plan, stretches, flows)
  }
}

proof fn leads_on(start: Name, point: Name, next: Name, outlets: Outlets) {
  require (point == start or leads_to(start, point, outlets)) and is_outlet(point, next, outlets)
  claim leads_to(start, next, outlets)

  prove follows(Way { stops: [point, next] }.stops, outlets)
  prove every way: Way {
    if follows(way.stops, outlets) and way.stops[way.stops.size - 1] == point {
      follows(Way { stops: way.stops + [next] }.stops, outlets)
    }
  }
}

spec fn has_marked_outlets(point: Name, worst: Map<Name, Siphon>, outlets: Outlets) -> Bool {
  every next: Name {
    if is_outlet(point, next, outlets) { worst.has(next) }
  }
}

// Whether the marks can only go any further from a pending point.
spec fn has_spread(worst: Map<Name, Siphon>, pending: [Name], outlets: Outlets) -> Bool {
  every point: Name {
    if worst.has(point) {
      pending.has(point) or has_marked_outlets(point, worst, outlets)
    }
  }
}

// Whether the old marks are kept, and the new ones are this siphon's and are downstream of it.
spec fn is_marking(
  worst: Map<Name, Siphon>,
  before: Map<Name, Siphon>,
  pending: [Name],
  siphon: Siphon,
  outlets: Outlets,
) -> Bool {
  (pending.has(siphon.point) or has_marked_outlets(siphon.point, worst, outlets))
    and (every point in pending {
      point == siphon.point or leads_to(siphon.point, point, outlets)
    })
    and every point: Name {
      identical(worst.get(point), before.get(point))
        or (not before.has(point)
          and identical(worst.get(point), some(siphon))
          and leads_to(siphon.point, point, outlets))
    }
}

proof fn way_is_marked(stops: [Name], worst: Map<Name, Siphon>, outlets: Outlets) {
  require follows(stops, outlets) and has_marked_outlets(stops[0], worst, outlets)
  require has_spread(worst, [], outlets)
  claim worst.has(stops[stops.size - 1])
  decreases stops.size

  if stops.size > 2 { way_is_marked(stops[..stops.size - 1], worst, outlets) }
}
