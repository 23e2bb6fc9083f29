// Works out what the water does when every open tap that it reaches draws its flow.
import ./flows { inflows }
import ./network { Node, Stretch }
import ./plan { Part, Plan }
import ./sharing { Site }
import ./units { Flow, Name }

const level_tolerance = 0.01  // How many metres the losses between two tanks may be off.

pub data Solution {
  flows: List<Flow>,                  // For each stretch. It's negative toward the pipe's start.
  supplies: Map<Name, Flow> = Map(),  // What each tank gives. It's negative if another fills it.
  heads: Map<Name, F64> = Map(),      // How high water would rise at each point that it reaches.
  unsettled: Set<Name> = Set(),       // The tanks whose share of the flow wasn't found.
}

pub fn solve(plan: Plan, stretches: [Stretch]) -> Solution {
  var solution = Solution { flows: List.filled(stretches.size, Flow(0)) }
  for tree in network.wet_trees(plan, stretches) { solution.add_tree(tree, plan, stretches) }
  solution
}

fn Solution.add_tree(edit self, tree: [Node], plan: Plan, stretches: [Stretch]) {
  sites = tree.map(node => Site {
    parent: node.parent,
    inlet: if node.inlet is some(index) { stretches[index] } else { none },
    level: if plan.parts[node.point] is :tank(level) { F64(level) } else { none },
  })

  tap_draws = tree.map(node => draw_of(plan.parts[node.point]))
  draws = sharing.share(sites, tap_draws)
  @add_flows(tree, sites, sharing.rounded(sites, draws, tap_draws))

  // In a long, thin pipe, even a flow's last digit is worth a centimetre, so these aren't rounded.
  @add_heads(tree, sites, sharing.inflows_of(sites, draws))
}

fn Solution.add_flows(edit self, tree: [Node], sites: [Site], draws: [Flow]) {
  flows = inflows(tree.map(node => node.parent), draws)
  for at, node in tree {
    if sites[at].level is not none {
      @supplies[node.point] = if at == 0 { flows[0] } else { -draws[at] }
    }

    if node.inlet is some(index) and sites[at].inlet is some(inlet) {
      @flows[index] = if inlet.to == node.point { flows[at] } else { -flows[at] }
    }
  }
}

fn Solution.add_heads(edit self, tree: [Node], sites: [Site], flows: [F64]) {
  for at, node in tree {
    site = sites[at]
    if site.level is some(level) { @heads[node.point] = level }

    inlet = site.inlet else continue
    arriving = @heads[tree[node.parent].point] - inlet.loss(flows[at])
    if site.level is some(level) {
      if (arriving - level).abs() > level_tolerance { @unsettled.add(node.point) }
    } else {
      @heads[node.point] = arriving
    }
  }
}

fn draw_of(part: Part) -> Flow {
  if part is :tap(tap) and tap.is_open { tap.flow } else { 0 }
}

// Returns the pipe that loses the most head from end to end, and how much, or none if no pipe loses
// any. A tie goes to the name that sorts first.
pub fn costliest_pipe(stretches: [Stretch], flows: [Flow]) -> (Name, F64)? {
  var losses = Map<Name, F64>()
  for index, stretch in stretches {
    losses.get_or_insert(stretch.pipe, 0.0) += stretch.loss(F64(flows[index].abs()))
  }

  worst = try losses.entry_list().min_by(pipe => (-units.micrometres(pipe.value), pipe.key[..]))
  if worst.value > 0.0 { (worst.key, worst.value) } else { none }
}
