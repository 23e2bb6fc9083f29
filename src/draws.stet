// Decides how much water is drawn off at each node of a tree. An open tap draws its stated flow, or
// under `flows real`, what its pressure allows. A tank that gives water has a negative draw, apart
// from the root, whose draw is 0, since it gives whatever else is needed.
import ./network { Node, Stretch, is_tree }
import ./plan { Part, Plan }
import ./settling
import ./sharing
import ./units { Flow }

// The flows that are shown come from the rounded draws, so that they balance to the last digit.
// Pressures don't, because in a long, thin pipe even that digit is worth a centimetre.
pub data Draws {
  unrounded: List<F64>,
  rounded: List<Flow>,
  unsettled_taps: Set<Size>,  // The indexes of those whose real flow wasn't found for sure.
}

// Whether the node at this index draws what such a part should. A tank may draw anything.
pub spec fn Draws.suit(self, at: Int, part: Part, plan: Plan) -> Bool {
  unrounded = @unrounded.get(at) else return false
  rounded = @rounded.get(at) else return false
  match part {
    :tank(_) => true
    :tap(tap) if tap.is_open and plan.flows is :real => 0 <= rounded <= tap.flow
    :tap(tap) if tap.is_open => rounded == tap.flow and identical(unrounded, F64(tap.flow))
    else => rounded == 0 and identical(unrounded, F64(Flow(0)))
  }
}

pub fn draws_of(tree: [Node], plan: Plan, stretches: [Stretch]) -> Draws {
  proved require is_tree(tree, plan, stretches)

  claim result.unrounded.size == result.rounded.size == tree.size and result.rounded[0] == 0
  claim every at, node in tree {
    plan.parts.get(node.point) is some(part) and result.suit(at, part, plan)
  }

  stated = tree.map(node => stated_draw(plan.parts[node.point]))
  var tap_draws = stated.map(flow => F64(flow)), unsettled_taps = Set<Size>()
  if plan.flows is :real {
    real_draws = settling.settle(tree, plan, stretches)
    for at, node in tree {
      if stated[at] == 0 { continue }
      real = real_draws[node.point]
      tap_draws[at] = real.flow
      if not real.is_settled { unsettled_taps.add(at) }
    }
  }

  unrounded = sharing.share(tree, stretches, tap_draws)
  rounded = round_draws(tree, unrounded, stated)
  Draws { unrounded, rounded, unsettled_taps }
}

fn stated_draw(part: Part) -> Flow {
  if part is :tap(tap) and tap.is_open { tap.flow } else { 0 }
}

// The error at each tank, and at each tap that goes short of its stated flow, is carried to the
// next, so that they don't add up in a shared pipe.
fn round_draws(tree: [Node], unrounded: [F64], stated: [Flow]) -> List<Flow> {
  proved require tree.size == unrounded.size == stated.size
  proved require every flow in stated { flow >= 0 }

  // However the rest came out, a tap that isn't short still draws exactly its flow.
  claim result.size == stated.size
  claim every at, node in tree {
    if at == 0 or (node.level is none and not (unrounded[at] < F64(stated[at]))) {
      result[at] == stated[at]
    }
  }

  claim every at, node in tree { node.level is not none or 0 <= result[at] <= stated[at] }

  var rounded = copy stated, carried = 0.0
  for at in 1..tree.size {
    is_tank = tree[at].level is not none
    if not (is_tank or unrounded[at] < F64(stated[at])) { continue }
    wanted = unrounded[at] + carried
    nearest = Flow.from_float(wanted, :half_even) else panic("friction limits every flow")

    // Half a digit that's carried mustn't tip a tap past either end, or start one that has stopped.
    most = if unrounded[at] > 0.0 { stated[at] } else { 0 }
    rounded[at] = if is_tank { nearest } else { nearest.clamp(0, most) }
    carried = wanted - F64(rounded[at])
  }

  rounded
}
