// Adds up the flows in a tree, from what's drawn off at each node.
import ./network { Node, is_in_order }
import ./units { Flow }

// Returns the flow into each node from its parent. The root has no parent, and its inflow is what
// the whole tree draws. These are exact decimals, so no water is lost to rounding.
pub fn inflows(tree: [Node], draws: [Flow]) -> List<Flow> {
  proved require tree.size == draws.size and is_in_order(tree)

  // **Junctions.** What flows into a node is what's drawn off there, and what flows on from it.
  claim result.size == draws.size
  claim every at in 0..draws.size {
    result[at].units == draws[at].units + outflow(tree, result, at, 1)
  }

  // **Tanks.** No water appears or goes missing between the root and the taps.
  claim draws.size == 0 or result[0].units == draws.sum(draw => draw.units)

  var flows = copy draws
  for at in reverse 1..tree.size {
    invariant every other in 0..draws.size {
      flows[other].units == draws[other].units + outflow(tree, flows, other, at)
    }

    invariant draws.size == 0
      or flows[..at].sum(flow => flow.units) == draws.sum(draw => draw.units)

    flows[tree[at].parent] += flows[at]
  }

  flows
}

// Adds up the flows into a node's children, leaving out any before `first`.
pub spec fn outflow(tree: [Node], flows: [Flow], at: Int, first: Int) -> Int {
  decreases tree.size - first

  if first < 0 or first >= tree.size or first >= flows.size { return 0 }
  rest = outflow(tree, flows, at, first + 1)
  if tree[first].parent == at { flows[first].units + rest } else { rest }
}

// This is `inflows` for draws that haven't been rounded.
pub fn unrounded_inflows(tree: [Node], draws: [F64]) -> List<F64> {
  proved require tree.size == draws.size and is_in_order(tree)

  claim result.size == draws.size
  claim every at in 0..tree.size {
    identical(result[at], with_outflow(draws[at], tree, result, at, 1))
  }

  var flows = copy draws
  for at in reverse 1..tree.size { flows[tree[at].parent] += flows[at] }
  flows
}

// Adds the flows into a node's children to its draw, leaving out any before `first`. They're
// floats, so the order matters, and the last is added first.
pub spec fn with_outflow(draw: F64, tree: [Node], flows: [F64], at: Int, first: Int) -> F64 {
  decreases tree.size - first

  if first < 0 or first >= tree.size or first >= flows.size { return draw }
  rest = with_outflow(draw, tree, flows, at, first + 1)
  if tree[first].parent == at { rest + flows[first] } else { rest }
}
