// Lemmas about where water gets to.
part of network

spec fn listed(open_stretches: Map<Name, List<Size>>, point: Name) -> [Size] {
  open_stretches.get(point) else []
}

// Whether each point's list has the open stretches that end there, and no others.
spec fn lists_open(open_stretches: Map<Name, List<Size>>, stretches: [Stretch]) -> Bool {
  (every index, stretch in stretches {
    if stretch.is_open {
      listed(open_stretches, stretch.from).has(index)
        and listed(open_stretches, stretch.to).has(index)
    }
  })
    and every point: Name {
      every index in listed(open_stretches, point) {
        index < stretches.size
          and stretches[index].is_open
          and (stretches[index].from == point or stretches[index].to == point)
      }
    }
}

// Whether water at this level has nowhere left to go from the wet points.
spec fn is_settled(wet: Set<Name>, level: Int, plan: Plan, stretches: [Stretch]) -> Bool {
  has_only_pending(wet, [], level, plan, stretches)
}

spec fn has_only_pending(
  wet: Set<Name>,
  pending: [Node],
  level: Int,
  plan: Plan,
  stretches: [Stretch],
) -> Bool {
  every stretch in stretches {
    if stretch.is_open {
      (not wet.has(stretch.from) or is_seen_to(stretch.to, wet, pending, level, plan))
        and (not wet.has(stretch.to) or is_seen_to(stretch.from, wet, pending, level, plan))
    }
  }
}

spec fn is_seen_to(point: Name, wet: Set<Name>, pending: [Node], level: Int, plan: Plan) -> Bool {
  plan.millimetres_up(point) > level or wet.has(point) or has_point(pending, point)
}

proof fn course_is_wet(stops: [Name], wet: Set<Name>, plan: Plan, stretches: [Stretch]) {
  require is_course(stops, plan, stretches) and wet.has(stops[0])
  require is_settled(wet, plan.millimetres_up(stops[0]), plan, stretches)
  claim wet.has(stops[stops.size - 1])
  decreases stops.size

  if stops.size > 1 { course_is_wet(stops[..stops.size - 1], wet, plan, stretches) }
}

// Returns the points on the way from a tree's tank to one of its nodes.
spec fn course_to(tree: [Node], at: Int) -> [Name] {
  decreases at

  if at < 0 or at >= tree.size { return [] }
  node = tree[at]
  if node.parent < at { course_to(tree, node.parent) + [node.point] } else { [node.point] }
}

proof fn node_has_course(tree: [Node], at: Int, plan: Plan, stretches: [Stretch]) {
  require is_tree(tree, plan, stretches) and 0 <= at < tree.size

  spec stops = course_to(tree, at)
  claim is_course(stops, plan, stretches)
    and stops[0] == tree[0].point
    and stops[stops.size - 1] == tree[at].point

  decreases at

  if at > 0 { node_has_course(tree, tree[at].parent, plan, stretches) }
}

proof fn node_is_reached(tree: [Node], at: Int, plan: Plan, stretches: [Stretch]) {
  require is_tree(tree, plan, stretches) and 0 <= at < tree.size
  claim is_reached(tree[at].point, plan, stretches)

  node_has_course(tree, at, plan, stretches)
}

pub proof fn tank_is_reached(tank: Name, plan: Plan, stretches: [Stretch]) {
  require plan.has_tank(tank)
  claim is_reached(tank, plan, stretches)

  prove Course { stops: [tank] }.leads_to(tank, plan, stretches)
}

proof fn course_is_joined(stops: [Name], plan: Plan, stretches: [Stretch]) {
  require is_course(stops, plan, stretches) and every stretch in stretches { stretch.is_in(plan) }
  claim are_joined(plan.links, stops[0], stops[stops.size - 1])
  decreases stops.size

  links_join(plan.links)
  if stops.size > 1 { course_is_joined(stops[..stops.size - 1], plan, stretches) }
}
