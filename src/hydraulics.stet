// Works out what the water does when every open tap that it reaches draws its flow.
import ./flows { inflows }
import ./network { Node, Stretch }
import ./plan { Part, Plan }
import ./units { Flow, Name }

pub data Solution {
  flows: List<Flow>,                  // For each stretch. It's negative toward the pipe's start.
  supplies: Map<Name, Flow> = Map(),  // What each tank gives.
}

pub fn solve(plan: Plan, stretches: [Stretch]) -> Solution {
  var solution = Solution { flows: List.filled(stretches.size, Flow(0)) }
  for tree in network.wet_trees(plan, stretches) { solution.add_tree(tree, plan, stretches) }
  solution
}

fn Solution.add_tree(edit self, tree: [Node], plan: Plan, stretches: [Stretch]) {
  draws = tree.map(node => draw_of(plan.parts[node.point]))
  flows = inflows(tree.map(node => node.parent), draws)
  @supplies[tree[0].point] = flows[0]
  for at, node in tree {
    inlet = node.inlet else continue
    @flows[inlet] = if stretches[inlet].to == node.point { flows[at] } else { -flows[at] }
  }
}

fn draw_of(part: Part) -> Flow {
  if part is :tap(tap) and tap.is_open { tap.flow } else { 0 }
}
