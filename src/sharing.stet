// Finds how joined tanks share the flow. Each tank holds its level, so the flows are right when the
// losses between any two tanks equal the difference in their levels.
//
// This is Newton's method. It only proposes what each tank gives: the flows are always added up
// from that, so they balance at every junction even if it's off.
//
// `settling` runs the same method on the same nodes, to find the taps' flows, which are given here.
// Its arithmetic is in `pressures`, and rounds differently. Using either in place of the other
// would move the last digit of some answers, so each has its own Response and newton_step.
import ./flows { unrounded_inflows }
import ./line_search { best_fraction }
import ./network { Node, Stretch, is_in_order }

const max_rounds = 200  // Hundreds of tanks and an awkward table can take over 100.
const precision = 1e-6  // In litres a minute, and far finer than a Flow.

// With no pipe at all between two tanks, no flow would be enough. What these metres lose counts
// against hydraulics.level_tolerance, but with far fewer, a flow could overflow.
const min_tank_inlet = 4e-8

// Given what the taps draw, returns what's drawn off at every node. That's negative at a tank that
// gives water, and stays 0 at the root, which gives whatever else is needed.
pub fn share(tree: [Node], stretches: [Stretch], tap_draws: [F64]) -> List<F64> {
  proved require tree.size == tap_draws.size and is_in_order(tree)

  claim result.size == tree.size
  claim every at in 0..tree.size {
    tree[at].level is not none or identical(result[at], tap_draws[at])
  }

  var draws = copy tap_draws
  if tree.count(node => node.level is not none) == 1 { return draws }

  for _ in 0..max_rounds {
    flows = unrounded_inflows(tree, draws)
    step = newton_step(tree, stretches, flows)
    if step.all(change => change.abs() < precision) { break }

    changes = unrounded_inflows(tree, step)
    fraction = best_fraction(part => overshoots(tree, stretches, flows, changes, part))
    if fraction == 0.0 { break }
    for at, node in tree {
      if node.level is not none { draws[at] += fraction * step[at] }
    }
  }

  draws
}

// This is Stretch.loss for a node's inlet, except that a tank's always has some length.
fn inlet_loss(node: Node, stretches: [Stretch], flow: F64) -> F64 {
  inlet = node.inlet_in(stretches)
  if node.level is none { return inlet.loss(flow) }
  inlet.column.loss(max(inlet.equivalent_length, min_tank_inlet), flow)
}

// This is Stretch.slope for `inlet_loss`, so it's never zero at a tank, where a step divides by it.
// It's measured over a small rise in the flow. The exact slope would lead to other last digits.
fn inlet_slope(node: Node, stretches: [Stretch], flow: F64) -> F64 {
  (low, nudge) = (flow.abs(), max(flow.abs() * 1e-6, 0.001))
  (inlet_loss(node, stretches, low + nudge) - inlet_loss(node, stretches, low)) / nudge
}

// Returns how far each tank's level is above the head that these flows bring to it.
fn gaps_of(tree: [Node], stretches: [Stretch], flows: [F64]) -> List<F64> {
  var heads = tree.map(node => node.level else 0.0), gaps = List.filled(tree.size, 0.0)
  for at in 1..tree.size {
    node = tree[at]
    if node.level is some(level) {
      gaps[at] = (level - heads[node.parent]) + inlet_loss(node, stretches, flows[at])
    } else {
      heads[at] = heads[node.parent] - inlet_loss(node, stretches, flows[at])
    }
  }

  gaps
}

// Seen from upstream, all that's beyond a node responds like a single tank, whose level is `gap`
// above the head there now. For each metre that the head is above that level, it takes in
// `conductance` more litres a minute. That can be huge, and would magnify the rounding error in a
// whole head.
//
// pressures.Response is the same straight line, but keeps `-conductance * gap` in place of `gap`.
// It adds those up where this averages the gaps, which doesn't round to the same digits.
data Response { conductance: F64 = 0.0, gap: F64 = 0.0 }

fn Response.add(edit self, other: Response) {
  if other.conductance == 0.0 { return }
  @conductance += other.conductance
  @gap += (other.gap - @gap) * (other.conductance / @conductance)
}

// Returns the change in each node's draw that would be right if losses were straight lines.
fn newton_step(tree: [Node], stretches: [Stretch], flows: [F64]) -> List<F64> {
  gaps = gaps_of(tree, stretches, flows)
  var at_node = List.filled(tree.size, Response {}), at_inlet = List.filled(tree.size, Response {})
  for at in reverse 1..tree.size {
    (node, beyond) = (tree[at], at_node[at])
    slope = inlet_slope(node, stretches, flows[at])
    at_inlet[at] = if node.level is not none {
      Response { conductance: 1.0 / slope, gap: gaps[at] }
    } else {
      Response { ..beyond, conductance: beyond.conductance / (1.0 + beyond.conductance * slope) }
    }

    at_node[node.parent].add(at_inlet[at])
  }

  var head_rises = List.filled(tree.size, 0.0), step = List.filled(tree.size, 0.0)
  for at in 1..tree.size {
    node = tree[at]
    extra = at_inlet[at].conductance * (head_rises[node.parent] - at_inlet[at].gap)
    if node.level is none {
      head_rises[at] = head_rises[node.parent] - inlet_slope(node, stretches, flows[at]) * extra
    } else {
      step[at] += extra
    }

    if node.parent != 0 and tree[node.parent].level is not none { step[node.parent] -= extra }
  }

  step
}

// Whether the water would push back, once the flows had made that fraction of these changes.
fn overshoots(
  tree: [Node],
  stretches: [Stretch],
  flows: [F64],
  changes: [F64],
  fraction: F64,
) -> Bool {
  var push = 0.0
  for at in 1..tree.size {
    (node, change) = (tree[at], changes[at])
    if change == 0.0 { continue }

    // The head at a node that isn't a tank cancels out, since the changes there balance.
    fall = (tree[node.parent].level else 0.0) - (node.level else 0.0)
    push += (fall - inlet_loss(node, stretches, flows[at] + fraction * change)) * change
  }

  push < 0.0
}
