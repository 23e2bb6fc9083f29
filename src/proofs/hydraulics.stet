// What holds of a solution as its trees are added.
part of hydraulics

// The rules of `solve`, for the points that have a head so far.
spec fn Solution.is_balanced(self, plan: Plan, stretches: [Stretch]) -> Bool {
  @flows.size == stretches.size
    and (every point: Name {
      @arriving(point, stretches) == if @heads.has(point) { @drawn_at(point, plan) } else { 0 }
    })
    and (every point: Name {
      @supplies.has(point) == (@heads.has(point) and plan.has_tank(point))
    })
    and every index, stretch in stretches {
      @flows[index] == 0
        or (stretch.is_open and @heads.has(stretch.from) and @heads.has(stretch.to))
    }
}

proof fn one_flow_changes(
  stretches: [Stretch],
  before: [Flow],
  after: [Flow],
  index: Int,
  point: Name,
) {
  require before.size == after.size == stretches.size and 0 <= index < stretches.size
  require every other in 0..stretches.size { other == index or before[other] == after[other] }
  claim net_inflow(point, stretches, after)
    == net_inflow(point, stretches, before)
      + brought(point, stretches[index], after[index])
      - brought(point, stretches[index], before[index])
  decreases stretches.size

  last = stretches.size - 1
  if index < last {
    one_flow_changes(stretches[..last], before[..last], after[..last], index, point)
  }
}

// Whether the heads outside this tree are as they were.
spec fn Solution.keeps_heads(self, before: Solution, tree: [Node]) -> Bool {
  every point: Name {
    has_point(tree, point)
      or (identical(@heads.get(point), before.heads.get(point))
        and @unsettled.has(point) == before.unsettled.has(point))
  }
}

// The part of `has_head` that doesn't say where the flows come from.
spec fn Solution.head_follows(
  self,
  at: Int,
  tree: [Node],
  flows: [F64],
  stretches: [Stretch],
) -> Bool {
  node = tree.get(at) else return false
  head = @heads.get(node.point) else return false
  index = node.inlet else return identical(node.level, some(head))
  inlet = stretches.get(index) else return false
  parent = tree.get(node.parent) else return false
  upstream = @heads.get(parent.point) else return false
  flow = flows.get(at) else return false
  left = upstream - inlet.loss(flow)
  if node.level is some(level) {
    identical(head, level)
      and @unsettled.has(node.point) == ((left - level).abs() > level_tolerance)
  } else {
    identical(head, left)
  }
}

// Whether this tree's open taps are shown to give their draws, and other taps are as they were.
spec fn Solution.has_added_gives(
  self,
  before: Solution,
  tree: [Node],
  draws: [Flow],
  plan: Plan,
) -> Bool {
  tree.size <= draws.size
    and (every at, node in tree {
      @gives_rightly(node.point, plan)
        and if @gives.get(node.point) is some(given) { given.flow == draws[at] }
    })
    and every point: Name {
      has_point(tree, point) or @gives.get(point) == before.gives.get(point)
    }
}
