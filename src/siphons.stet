// Finds the taps whose water has to siphon, because the pressure is below zero on the way to them.
part proofs/siphons

import ./hydraulics { Solution }
import ./network { Stretch }
import ./plan { Plan }
import ./units { Flow, Name }

// A point whose pressure is below zero. That's in metres of head, to the nearest centimetre.
pub data Siphon { point: Name, pressure: F64 }

// The points that each point's water flows straight on to.
type NextPoints = Map<Name, List<Name>>

// Whether a stretch brings water from one point to the other, and that isn't a tank.
spec fn feeds(from: Name, to: Name, plan: Plan, stretches: [Stretch], flows: [Flow]) -> Bool {
  not plan.has_tank(to) and any index, stretch in stretches {
    index < flows.size
      and ((flows[index] > 0 and stretch.from == from and stretch.to == to)
        or (flows[index] < 0 and stretch.from == to and stretch.to == from))
  }
}

// Water passes these points in turn, and only the first of them may be a tank.
spec fn is_way(stops: [Name], plan: Plan, stretches: [Stretch], flows: [Flow]) -> Bool {
  stops.size >= 2
    and every i in 1..stops.size { feeds(stops[i - 1], stops[i], plan, stretches, flows) }
}

spec data Way { stops: List<Name> }

spec fn is_on_way(point: Name, tap: Name, plan: Plan, stretches: [Stretch], flows: [Flow]) -> Bool {
  opaque
  any way: Way {
    is_way(way.stops, plan, stretches, flows)
      and way.stops[0] == point
      and way.stops[way.stops.size - 1] == tap
  }
}

spec fn pressure_at(point: Name, plan: Plan, heads: Map<Name, F64>) -> F64 {
  head = heads.get(point) else return 0.0
  height = plan.parts.get(point)?.height() else return 0.0
  units.round_head(head - F64(height))
}

spec fn is_open_tap(name: Name, plan: Plan) -> Bool {
  plan.parts.get(name) is some(:tap(tap)) and tap.is_open
}

// Whether this is an open tap whose water passes a point with pressure below zero.
pub spec fn needs_warning(tap: Name, plan: Plan, stretches: [Stretch], solution: Solution) -> Bool {
  is_open_tap(tap, plan) and any point: Name {
    is_on_way(point, tap, plan, stretches, solution.flows)
      and pressure_at(point, plan, solution.heads) < 0.0
  }
}

spec fn Siphon.is_real(self, plan: Plan, heads: Map<Name, F64>) -> Bool {
  identical(@pressure, pressure_at(@point, plan, heads)) and @pressure < 0.0
}

// A tie goes to the name that sorts first.
spec fn Siphon.loses_to(self, point: Name, pressure: F64) -> Bool {
  pressure < @pressure or (pressure == @pressure and point < @point)
}

// Returns the worst siphon on the way to each open tap that has any. A dry or unfed tap has none,
// since nothing flows to it.
pub fn warnings(plan: Plan, stretches: [Stretch], solution: Solution) -> Map<Name, Siphon> {
  claim every tap: Name {
    result.has(tap) == needs_warning(tap, plan, stretches, solution)
  }

  // A warning gives a point on the tap's way, with its pressure, and no other there is worse.
  claim every tap, siphon in result {
    is_on_way(siphon.point, tap, plan, stretches, solution.flows)
      and siphon.is_real(plan, solution.heads)
  }

  claim every tap, siphon in result {
    not any point: Name {
      is_on_way(point, tap, plan, stretches, solution.flows)
        and siphon.loses_to(point, pressure_at(point, plan, solution.heads))
    }
  }

  next_points = next_points_of(plan, stretches, solution.flows)
  proof ways_follow_next_points(next_points, plan, stretches, solution.flows)
  siphons = worst_first(plan, solution.heads)
  var worst = Map<Name, Siphon>()
  for at, siphon in siphons {
    invariant has_spread(worst, [], next_points)
    invariant every point: Name {
      worst.has(point)
        or not any done in 0..at { leads_to(siphons[done].point, point, next_points) }
    }

    invariant every point, mark in worst {
      any first in 0..at {
        identical(mark, siphons[first])
          and leads_to(mark.point, point, next_points)
          and not any done in 0..first { leads_to(siphons[done].point, point, next_points) }
      }
    }

    mark_downstream(siphon, next_points, edit worst)
  }

  worst.retain((point, _) => plan.parts[point] is :tap(tap) and tap.is_open)
  worst
}

fn worst_first(plan: Plan, heads: Map<Name, F64>) -> List<Siphon> {
  claim every siphon in result { siphon.is_real(plan, heads) }
  claim every point: Name {
    if pressure_at(point, plan, heads) < 0.0 {
      any siphon in result { siphon.point == point }
    }
  }

  claim every j in 0..result.size {
    every i in 0..j { not result[i].loses_to(result[j].point, result[j].pressure) }
  }

  var siphons = List<Siphon>()
  for point, head in heads {
    invariant every siphon in siphons { siphon.is_real(plan, heads) }
    invariant every done: Name {
      if not _rest.has(done) and pressure_at(done, plan, heads) < 0.0 {
        any siphon in siphons { siphon.point == done }
      }
    }

    pressure = units.round_head(head - F64(plan.height_of(point)))
    if pressure < 0.0 { siphons.push(Siphon { point, pressure }) }
  }

  siphons.sorted_by(siphon => (siphon.pressure, siphon.point[..]))
}

// A tank is never a next point, since the water's way begins again there.
fn next_points_of(plan: Plan, stretches: [Stretch], flows: [Flow]) -> NextPoints {
  claim lists_next_points(result, plan, stretches, flows)

  var next_points = NextPoints()
  for index, stretch in stretches {
    invariant lists_next_points(next_points, plan, stretches[..index], flows)

    if flows[index] == 0 { continue }
    (from, to) = if flows[index] > 0 {
      (stretch.from, stretch.to)
    } else {
      (stretch.to, stretch.from)
    }

    if plan.parts[to] is not :tank(_) { next_points.get_or_insert(from, []).push(to) }
  }

  next_points
}

// A point that's marked already has a worse siphon, and so has everything beyond it. Stopping there
// means that each point is marked once, however many siphons there are.
fn mark_downstream(siphon: Siphon, next_points: NextPoints, edit worst: Map<Name, Siphon>) {
  proved require has_spread(worst, [], next_points)
  claim has_spread(worst, [], next_points)
  claim is_marking(worst, old worst, [], siphon, next_points)
  claim every point: Name {
    if leads_to(siphon.point, point, next_points) { worst.has(point) }
  }

  var pending: List<Name> = [siphon.point]
  while pending.pop() is some(point) {
    invariant has_spread(worst, pending, next_points)
    invariant is_marking(worst, old worst, pending, siphon, next_points)

    nexts = next_points.get(point) else continue
    for at, next in nexts {
      invariant has_spread(worst, pending + [point], next_points)
      invariant is_marking(worst, old worst, pending + [point], siphon, next_points)
      invariant every done in nexts[..at] { worst.has(done) }

      if worst.has(next) { continue }
      proof leads_on(siphon.point, point, next, next_points)
      worst[next] = siphon
      pending.push(next)
    }
  }

  prove every way: Way {
    if follows(way.stops, next_points) and way.stops[0] == siphon.point {
      worst.has(way.stops[way.stops.size - 1])
    }
  } by {
    way_is_marked(way.stops, worst, next_points)
  }
}
