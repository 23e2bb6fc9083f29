// Works out the flow in each stretch and the head at each point, from what taps and tanks draw.
part proofs/hydraulics

import ./demand { demand_of }
import ./draws { Draws, draws_of }
import ./flows { inflows, outflow, unrounded_inflows, with_outflow }
import ./network { Node, Stretch, has_point, is_reached, is_tree }
import ./plan { Plan, Tap }
import ./units { Flow, Metres, Name }

const level_tolerance = 0.000_4  // How many metres the losses between two tanks may be off.

// How many litres a minute a tap may be from what its pressure allows.
const flow_tolerance = 0.002

// What a tap is shown to give.
pub data Given { flow: Flow, is_settled: Bool }

pub data Solution {
  flows: List<Flow>,                  // For each stretch. It's negative toward the pipe's start.
  supplies: Map<Name, Flow> = Map(),  // What each tank gives. It's negative if another fills it.
  heads: Map<Name, F64> = Map(),      // How high water would rise at each point that it reaches.
  unsettled: Set<Name> = Set(),       // The tanks whose share of the flow wasn't found.
  gives: Map<Name, Given> = Map(),    // Under `flows real`, each open tap that water reaches.
}

// The claims count flows in millilitres a minute. A stretch's flow runs from its `from` to its
// `to`.
spec fn brought(point: Name, stretch: Stretch, flow: Flow) -> Int {
  (if stretch.to == point { flow.units } else { 0 })
    - (if stretch.from == point { flow.units } else { 0 })
}

spec fn net_inflow(point: Name, stretches: [Stretch], flows: [Flow]) -> Int {
  if stretches.is_empty() or flows.size != stretches.size { return 0 }
  last = stretches.size - 1
  net_inflow(point, stretches[..last], flows[..last]) + brought(point, stretches[last], flows[last])
}

// What the stretches and a tank bring to a point, less what they take away.
spec fn Solution.arriving(self, point: Name, stretches: [Stretch]) -> Int {
  net_inflow(point, stretches, @flows) + (@supplies.get(point)?.units else 0)
}

spec fn Solution.drawn_at(self, point: Name, plan: Plan) -> Int {
  if plan.flows is :real { return @gives.get(point)?.flow.units else 0 }
  if plan.parts.get(point) is some(:tap(tap)) and tap.is_open { tap.flow.units } else { 0 }
}

spec fn real_flow(tap: Tap, pressure: F64) -> F64 {
  need = if tap.need < 0.1 { F64(Metres(0.1)) } else { F64(tap.need) }
  if pressure >= need { return F64(tap.flow) }
  if pressure <= 0.0 { 0.0 } else { F64(tap.flow) * (pressure / need).sqrt() }
}

// Whether this is between nothing and the tap's flow, and unless it's unsettled, is within 0.002 of
// what the tap gives at a pressure within 0.4 mm of its own.
spec fn Given.suits(self, tap: Tap, head: F64) -> Bool {
  pressure = head - F64(tap.height)
  0 <= @flow <= tap.flow
    and if @is_settled {
      real_flow(tap, pressure - 0.000_4) - 0.002
        <= F64(@flow)
        <= real_flow(tap, pressure + 0.000_4) + 0.002
    }
}

spec fn Solution.gives_rightly(self, point: Name, plan: Plan) -> Bool {
  if plan.flows is :real
      and plan.parts.get(point) is some(:tap(tap))
      and tap.is_open
      and @heads.get(point) is some(head) {
    @gives.get(point) is some(given) and given.suits(tap, head)
  } else {
    not @gives.has(point)
  }
}

// Whether a tree's heads follow from these flows.
spec fn Solution.has_heads(
  self,
  tree: [Node],
  found: Unrounded,
  plan: Plan,
  stretches: [Stretch],
) -> Bool {
  found.flows.size == tree.size
    and every at in 0..tree.size { @has_head(at, tree, found, plan, stretches) }
}

// Another tank may give or take any flow, but it's unsettled if that doesn't bring the head to
// within 0.4 mm of its level. So no head can settle two tanks whose levels differ.
spec fn Solution.has_head(
  self,
  at: Int,
  tree: [Node],
  found: Unrounded,
  plan: Plan,
  stretches: [Stretch],
) -> Bool {
  node = tree.get(at) else return false
  head = @heads.get(node.point) else return false
  part = plan.parts.get(node.point) else return false
  if at == 0 { return part is :tank(level) and identical(head, F64(level)) }

  index = node.inlet else return false
  inlet = stretches.get(index) else return false
  parent = tree.get(node.parent) else return false
  upstream = @heads.get(parent.point) else return false
  flow = found.flows.get(at) else return false
  left = upstream - inlet.loss(flow)
  if part is :tank(level) {
    identical(head, F64(level)) and @unsettled.has(node.point) == ((left - head).abs() > 0.000_4)
  } else {
    real = found.draws.get(at) else return false
    draw = if part is :tap(tap) and tap.is_open {
      if plan.flows is :real { real } else { F64(tap.flow) }
    } else {
      F64(Flow(0))
    }

    identical(head, left) and identical(flow, with_outflow(draw, tree, found.flows, at, 1))
  }
}

// The flow into each node of a tree, and what the tap there draws under `flows real`.
spec data Unrounded { flows: List<F64>, draws: List<F64> }

pub fn solve(plan: Plan, stretches: [Stretch]) -> Solution {
  // **Junctions.** As much flows out of each point as flows into it, apart from what a tank gives
  // and what an open tap draws. One that water reaches draws all of its flow, or under
  // `flows real`, what it's shown to give.
  claim result.flows.size == stretches.size
  claim every point: Name {
    result.arriving(point, stretches)
      == if is_reached(point, plan, stretches) { result.drawn_at(point, plan) } else { 0 }
  }

  claim every point: Name { result.supplies.has(point) == plan.has_tank(point) }

  // **Real flows.** A tap never gives less than nothing or more than its flow, and it gives what
  // its own pressure allows unless it's marked unsettled.
  claim every point: Name { result.gives_rightly(point, plan) }

  // Nothing flows through a closed valve, or where water can't get to.
  claim every index, stretch in stretches {
    result.flows[index] == 0
      or (stretch.is_open
        and is_reached(stretch.from, plan, stretches)
        and is_reached(stretch.to, plan, stretches))
  }

  claim every point: Name {
    result.heads.has(point) == is_reached(point, plan, stretches)
  }

  // **Pressures.** The head at a tank is its level. At any other point it's the head upstream, less
  // what the stretch between them loses at the flow that's drawn there and beyond.
  claim every tree in network.wet_trees(plan, stretches) {
    any found: Unrounded { result.has_heads(tree, found, plan, stretches) }
  }

  var solution = Solution { flows: List.filled(stretches.size, Flow(0)) }
  trees = network.wet_trees(plan, stretches)
  for at, tree in trees {
    // The trees share no point, so adding one leaves the others' flows and heads as they were.
    invariant solution.is_balanced(plan, stretches)
    invariant every point: Name {
      solution.heads.has(point) == any done in 0..at { has_point(trees[done], point) }
    }

    invariant every done in 0..at {
      any found: Unrounded { solution.has_heads(trees[done], found, plan, stretches) }
    }

    spec before = solution
    solution.add_tree(tree, plan, stretches)
    prove every done in 0..at {
      every found: Unrounded {
        if before.has_heads(trees[done], found, plan, stretches) {
          solution.has_heads(trees[done], found, plan, stretches)
        }
      }
    }
  }

  prove every point: Name {
    if plan.has_tank(point) { is_reached(point, plan, stretches) }
  } by {
    network.tank_is_reached(point, plan, stretches)
  }

  solution
}

fn Solution.add_tree(edit self, tree: [Node], plan: Plan, stretches: [Stretch]) {
  proved require is_tree(tree, plan, stretches) and @is_balanced(plan, stretches)
  proved require every node in tree { not @heads.has(node.point) }
  proved require every point in @unsettled { @heads.has(point) }
  proved require every point: Name { @gives_rightly(point, plan) }
  claim @is_balanced(plan, stretches)
  claim every point: Name { @gives_rightly(point, plan) }
  claim any found: Unrounded { @has_heads(tree, found, plan, stretches) }
  claim @keeps_heads(old self, tree)
  claim every point: Name {
    @heads.has(point) == ((old @heads).has(point) or has_point(tree, point))
  }

  draws = draws_of(tree, plan, stretches)
  @add_flows(tree, draws.rounded, plan, stretches)
  unrounded_flows = unrounded_inflows(tree, draws.unrounded)
  @add_heads(tree, unrounded_flows, stretches)
  if plan.flows is :real { @add_gives(tree, draws, plan) }

  spec witness = Unrounded { flows: unrounded_flows, draws: draws.unrounded }
  prove every at in 0..tree.size { @has_head(at, tree, witness, plan, stretches) }
}

// The tanks' shares were found again since the taps settled, so this checks each tap against the
// head that it's shown to have.
fn Solution.add_gives(edit self, tree: [Node], draws: Draws, plan: Plan) {
  proved require draws.rounded.size == tree.size and plan.flows is :real
  proved require every j in 0..tree.size {
    every i in 0..j { tree[i].point != tree[j].point }
  }

  proved require every at, node in tree {
    not @gives.has(node.point)
      and if plan.parts.get(node.point) is some(:tap(tap)) { 0 <= draws.rounded[at] <= tap.flow }
  }

  claim @has_added_gives(old self, tree, draws.rounded, plan)

  for at, node in tree {
    invariant @has_added_gives(old self, tree[..at], draws.rounded, plan)

    :tap(tap) = plan.parts[node.point] else continue
    demand = demand_of(:tap(tap)) else continue
    pressure = @heads[node.point] - F64(tap.height)
    least = demand.gives(pressure - level_tolerance) - flow_tolerance
    most = demand.gives(pressure + level_tolerance) + flow_tolerance
    flow = draws.rounded[at]
    is_settled = not draws.unsettled_taps.has(at) and least <= F64(flow) <= most
    @gives[node.point] = Given { flow, is_settled }
  }
}

fn Solution.add_flows(edit self, tree: [Node], draws: [Flow], plan: Plan, stretches: [Stretch]) {
  proved require is_tree(tree, plan, stretches) and @is_balanced(plan, stretches)
  proved require every node in tree { not @heads.has(node.point) }
  proved require draws.size == tree.size and draws[0] == 0

  claim @flows.size == stretches.size
  claim every at, node in tree {
    @arriving(node.point, stretches) == if plan.has_tank(node.point) { 0 } else { draws[at].units }
  }

  claim every point: Name {
    has_point(tree, point) or @arriving(point, stretches) == (old self).arriving(point, stretches)
  }

  claim every point: Name {
    @supplies.has(point)
      == ((old @supplies).has(point) or (has_point(tree, point) and plan.has_tank(point)))
  }

  claim every index, stretch in stretches {
    @flows[index] == (old @flows)[index]
      or (stretch.is_open and has_point(tree, stretch.from) and has_point(tree, stretch.to))
  }

  flows = inflows(tree, draws)
  for at, node in tree {
    invariant @flows.size == stretches.size

    // A node has its own inflow once it's done, and has passed on those of the children that are.
    invariant every k in 0..tree.size {
      net_inflow(tree[k].point, stretches, @flows)
        == (if 1 <= k < at { flows[k].units } else { 0 })
          - outflow(tree, flows, k, 1)
          + outflow(tree, flows, k, max(at, 1))
    }

    // Nothing changes at a point outside the tree.
    invariant every point: Name {
      has_point(tree, point)
        or net_inflow(point, stretches, @flows) == net_inflow(point, stretches, old @flows)
    }

    invariant every point: Name {
      @supplies.has(point)
        == ((old @supplies).has(point) or (has_point(tree[..at], point) and plan.has_tank(point)))
    }

    invariant every k in 0..at {
      if plan.has_tank(tree[k].point) {
        @supplies.get(tree[k].point) is some(supply)
          and supply.units == if k == 0 { flows[0].units } else { -draws[k].units }
      }
    }

    invariant every index, stretch in stretches {
      @flows[index] == (old @flows)[index]
        or (stretch.is_open
          and has_point(tree[..at], stretch.from)
          and has_point(tree[..at], stretch.to))
    }

    if plan.parts[node.point] is :tank(_) {
      @supplies[node.point] = if at == 0 { flows[0] } else { -draws[at] }
    }

    if node.inlet is some(index) {
      // This point is new, so no earlier node has the same inlet.
      prove at > 0 and not has_point(tree[..at], node.point)
      prove @flows[index] == 0
      spec before = @flows
      @flows[index] = if stretches[index].to == node.point { flows[at] } else { -flows[at] }
      prove every point: Name {
        net_inflow(point, stretches, @flows)
          == net_inflow(point, stretches, before)
            + (if point == node.point {
              flows[at].units
            } else if point == tree[node.parent].point {
              -flows[at].units
            } else {
              0
            })
      } by {
        one_flow_changes(stretches, before, @flows, index, point)
      }
    }
  }
}

fn Solution.add_heads(edit self, tree: [Node], flows: [F64], stretches: [Stretch]) {
  proved require tree.size == flows.size
  proved require every at, node in tree {
    if node.inlet is none { node.level is not none } else { node.parent < at }
  }

  proved require every j in 0..tree.size {
    every i in 0..j { tree[i].point != tree[j].point }
  }

  proved require every node in tree { not @unsettled.has(node.point) }
  claim every node in tree { @heads.has(node.point) }
  claim @keeps_heads(old self, tree)
  claim every at in 0..tree.size { @head_follows(at, tree, flows, stretches) }

  for at, node in tree {
    invariant every done in 0..at { @heads.has(tree[done].point) }
    invariant @keeps_heads(old self, tree[..at])
    invariant every done in 0..at { @head_follows(done, tree, flows, stretches) }

    if node.level is some(level) { @heads[node.point] = level }

    inlet = stretches[node.inlet else continue]
    arriving = @heads[tree[node.parent].point] - inlet.loss(flows[at])
    if node.level is some(level) {
      if (arriving - level).abs() > level_tolerance { @unsettled.add(node.point) }
    } else {
      @heads[node.point] = arriving
    }
  }
}
