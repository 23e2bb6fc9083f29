// Adds up the flows in a tree. They're exact decimals, so no water is lost to rounding.
import ./units { Flow }

// Returns the flow into each node from its parent, given what's drawn off at each. Node 0 is the
// root, which has no parent, and its inflow is what the whole tree draws.
pub fn inflows(parents: [Size], draws: [Flow]) -> List<Flow> {
  require parents.size == draws.size
  require every node in 1..parents.size { parents[node] < node }

  // **Junctions.** What flows into a node is what's drawn off there, and what flows on from it.
  claim result.size == draws.size
  claim every node in 0..draws.size {
    result[node].units == draws[node].units + outflow(parents, result, node, 1)
  }

  // **Tanks.** No water appears or goes missing between the root and the taps.
  claim draws.size == 0 or result[0].units == draws.sum(draw => draw.units)

  var flows = copy draws
  for node in reverse 1..parents.size {
    invariant every other in 0..draws.size {
      flows[other].units == draws[other].units + outflow(parents, flows, other, node)
    }

    invariant draws.size == 0
      or flows[..node].sum(flow => flow.units) == draws.sum(draw => draw.units)

    flows[parents[node]] += flows[node]
  }

  flows
}

// Adds up the flows into a node's children, leaving out any before `first`.
pub spec fn outflow(parents: [Size], flows: [Flow], node: Int, first: Int) -> Int {
  decreases parents.size - first

  if first < 0 or first >= parents.size or first >= flows.size { return 0 }
  rest = outflow(parents, flows, node, first + 1)
  if parents[first] == node { flows[first].units + rest } else { rest }
}
