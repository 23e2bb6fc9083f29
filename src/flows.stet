// Adds up the flows in a tree. They're exact decimals, so no water is lost to rounding.
import ./units { Flow }

// Returns the flow into each node from its parent, given what's drawn off at each. Node 0 is the
// root, which has no parent, and its inflow is what the whole tree draws.
pub fn inflows(parents: [Size], draws: [Flow]) -> List<Flow> {
  require parents.size == draws.size
  require every node in 1..parents.size { parents[node] < node }

  var flows = copy draws
  for node in reverse 1..parents.size { flows[parents[node]] += flows[node] }
  flows
}
