// Lemmas about where water gets to.
part of network

spec fn listed(open_stretches: Map<Name, List<Size>>, point: Name) -> [Size] {
  open_stretches.get(point) else []
}

// Whether each point's list has the open stretches that end there, and no others.
spec fn lists_open(open_stretches: Map<Name, List<Size>>, stretches: [Stretch]) -> Bool {
  (every index, stretch in stretches {
    if stretch.is_open {
      listed(open_stretches, stretch.from).has(index)
        and listed(open_stretches, stretch.to).has(index)
    }
  })
    and every point: Name {
      every index in listed(open_stretches, point) {
        index < stretches.size
          and stretches[index].is_open
          and (stretches[index].from == point or stretches[index].to == point)
      }
    }
}

spec fn is_fed_by(tank: Name, point: Name, plan: Plan, stretches: [Stretch]) -> Bool {
  opaque
  any course: Course {
    course.leads_to(point, plan, stretches) and course.stops[0] == tank
  }
}

proof fn next_is_fed(tank: Name, point: Name, next: Name, plan: Plan, stretches: [Stretch]) {
  require is_fed_by(tank, point, plan, stretches)
  require not plan.has_tank(next) and plan.millimetres_up(next) <= plan.millimetres_up(tank)
  require any stretch in stretches { stretch.is_open and stretch.joins(point, next) }
  claim is_fed_by(tank, next, plan, stretches)

  prove every course: Course {
    if course.leads_to(point, plan, stretches) and course.stops[0] == tank {
      Course { stops: course.stops + [next] }.leads_to(next, plan, stretches)
    }
  }
}

spec fn is_seen_to(point: Name, wet: Set<Name>, tank: Name, plan: Plan) -> Bool {
  wet.has(point) or plan.millimetres_up(point) > plan.millimetres_up(tank)
}

// Whether water at this tank's level has nowhere left to go from the point.
spec fn has_spread(
  point: Name,
  wet: Set<Name>,
  tank: Name,
  plan: Plan,
  stretches: [Stretch],
) -> Bool {
  every stretch in stretches {
    if stretch.is_open and (stretch.from == point or stretch.to == point) {
      is_seen_to(stretch.from, wet, tank, plan) and is_seen_to(stretch.to, wet, tank, plan)
    }
  }
}

// Whether the tank feeds all that's newly wet, and its water can only go on from a pending point.
spec fn is_spreading(
  wet: Set<Name>,
  before: Set<Name>,
  pending: [Name],
  tank: Name,
  plan: Plan,
  stretches: [Stretch],
) -> Bool {
  (every point in before { wet.has(point) })
    and (every point in pending { wet.has(point) and is_fed_by(tank, point, plan, stretches) })
    and every point in wet {
      if point == tank or not before.has(point) {
        is_fed_by(tank, point, plan, stretches)
          and (pending.has(point) or has_spread(point, wet, tank, plan, stretches))
      }
    }
}

proof fn course_is_wet(stops: [Name], wet: Set<Name>, plan: Plan, stretches: [Stretch]) {
  require is_course(stops, plan, stretches) and wet.has(stops[0])
  require every point in wet {
    if point == stops[0] or not plan.has_tank(point) {
      has_spread(point, wet, stops[0], plan, stretches)
    }
  }

  claim wet.has(stops[stops.size - 1])
  decreases stops.size

  if stops.size > 1 { course_is_wet(stops[..stops.size - 1], wet, plan, stretches) }
}

spec fn is_found(point: Name, placed: Set<Name>, pending: [Node], wet: Set<Name>) -> Bool {
  not wet.has(point) or placed.has(point) or has_point(pending, point)
}

// Whether each wet point that an open stretch joins to a placed one is placed too, or pending.
spec fn has_wet_neighbors(
  placed: Set<Name>,
  pending: [Node],
  wet: Set<Name>,
  stretches: [Stretch],
) -> Bool {
  every stretch in stretches {
    if stretch.is_open {
      (not placed.has(stretch.from) or is_found(stretch.to, placed, pending, wet))
        and (not placed.has(stretch.to) or is_found(stretch.from, placed, pending, wet))
    }
  }
}

proof fn course_is_placed(
  stops: [Name],
  placed: Set<Name>,
  wet: Set<Name>,
  plan: Plan,
  stretches: [Stretch],
) {
  require is_course(stops, plan, stretches) and placed.has(stops[0])
  require every point: Name { wet.has(point) == is_reached(point, plan, stretches) }
  require has_wet_neighbors(placed, [], wet, stretches)
  claim placed.has(stops[stops.size - 1])
  decreases stops.size

  if stops.size > 1 {
    course_is_placed(stops[..stops.size - 1], placed, wet, plan, stretches)
  }
}

pub proof fn tank_is_reached(tank: Name, plan: Plan, stretches: [Stretch]) {
  require plan.has_tank(tank)
  claim is_reached(tank, plan, stretches)

  prove Course { stops: [tank] }.leads_to(tank, plan, stretches)
}

proof fn course_is_joined(stops: [Name], plan: Plan, stretches: [Stretch]) {
  require is_course(stops, plan, stretches) and every stretch in stretches { stretch.is_in(plan) }
  claim are_joined(plan.links, stops[0], stops[stops.size - 1])
  decreases stops.size

  links_join(plan.links)
  if stops.size > 1 { course_is_joined(stops[..stops.size - 1], plan, stretches) }
}
