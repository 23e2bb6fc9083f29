// Finds the taps whose water has to siphon, because the pressure is below zero on the way to them.
import ./hydraulics { Solution }
import ./network { Stretch }
import ./plan { Plan }
import ./units { Flow, Name }

// A point whose pressure is below zero. That's in metres of head, to the nearest centimetre.
pub data Siphon { point: Name, pressure: F64 }

// Returns the worst siphon on the way to each open tap that has any.
pub fn warnings(plan: Plan, stretches: [Stretch], solution: Solution) -> Map<Name, Siphon> {
  outlets = outlets_of(plan, stretches, solution.flows)
  var worst = Map<Name, Siphon>()
  for siphon in worst_first(plan, solution.heads) { mark_downstream(siphon, outlets, edit worst) }

  worst.retain((point, _) => plan.parts[point] is :tap(tap) and tap.is_open)
  worst
}

fn worst_first(plan: Plan, heads: Map<Name, F64>) -> List<Siphon> {
  var siphons = List<Siphon>()
  for point, head in heads {
    pressure = units.round_head(head - F64(plan.height_of(point)))
    if pressure < 0.0 { siphons.push(Siphon { point, pressure }) }
  }

  siphons.sorted_by(siphon => (siphon.pressure, siphon.point[..]))
}

// Returns the points that each point's water flows straight on to. Tanks are left out, since
// water's way begins again at each.
fn outlets_of(plan: Plan, stretches: [Stretch], flows: [Flow]) -> Map<Name, List<Name>> {
  var outlets = Map<Name, List<Name>>()
  for index, stretch in stretches {
    if flows[index] == 0 { continue }
    (from, to) = if flows[index] > 0 {
      (stretch.from, stretch.to)
    } else {
      (stretch.to, stretch.from)
    }

    if plan.parts[to] is not :tank(_) { outlets.get_or_insert(from, []).push(to) }
  }

  outlets
}

// A point that's marked already has a worse siphon, and so has everything beyond it. Stopping there
// means that each point is marked once, however many siphons there are.
fn mark_downstream(siphon: Siphon, outlets: Map<Name, List<Name>>, edit worst: Map<Name, Siphon>) {
  var pending: List<Name> = [siphon.point]
  while pending.pop() is some(point) {
    nexts = outlets.get(point) else continue
    for next in nexts {
      if worst.has(next) { continue }
      worst[next] = siphon
      pending.push(next)
    }
  }
}
