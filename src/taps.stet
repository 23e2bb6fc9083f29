// Decides how well each tap is served.
part proofs/taps

import ./links { joined_to }
import ./plan { Flows, Plan, Tap }
import ./units { Metres, Name }

// A pressure is in metres of head, to the nearest centimetre.
pub type Service =
  | unfed  // It isn't connected to a tank.
  | dry    // It's connected, but a closed valve or a high point keeps the water from it.
  | closed(pressure: F64)
  | weak(pressure: F64, shortfall: F64)
  | ok(pressure: F64)

// Whether this is the right service for a tap that's joined to a tank, and has that head.
spec fn Service.suits(self, tap: Tap, head: F64?, flows: Flows) -> Bool {
  metres = head else return self is :dry
  left = units.round_head(metres - F64(tap.height))
  unrounded = if flows is :real and tap.need < 0.1 { F64(Metres(0.1)) } else { F64(tap.need) }
  need = units.round_head(unrounded)
  match self {
    :unfed | :dry => false
    :closed(pressure) => identical(pressure, left) and not tap.is_open
    :weak(pressure, shortfall) => identical(pressure, left)
      and tap.is_open
      and left < need
      and identical(shortfall, need - left)
    :ok(pressure) => identical(pressure, left) and tap.is_open and not (left < need)
  }
}

spec fn Service.is_fair(self, tap: Tap, head: F64?, flows: Flows) -> Bool {
  :weak(_, shortfall) = self else return true
  head is some(metres)
    and metres - F64(tap.height) < F64(tap.need_under(flows))
    and units.round_head(shortfall) >= 0.01
}

// Returns each tap's service, given the head at each point that water reaches.
pub fn services(plan: Plan, heads: Map<Name, F64>) -> Map<Name, Service> {
  // **Unfed taps.** Every tap has a service, which is unfed exactly if no tank is joined to it.
  claim every name, part in plan.parts {
    if part is :tap(_) {
      result.has(name) and (result[name] is :unfed) == not plan.is_joined_to_tank(name)
    }
  }

  // Any other is dry if it has no head, and otherwise has that head less its own height.
  claim every name, part in plan.parts {
    if part is :tap(tap) and plan.is_joined_to_tank(name) {
      result.has(name) and result[name].suits(tap, heads.get(name), plan.flows)
    }
  }

  // **Weak taps.** A tap with all the pressure that it needs is never weak, and a weak tap is short
  // by at least 0.01.
  claim every name, part in plan.parts {
    if part is :tap(tap) {
      result.has(name) and result[name].is_fair(tap, heads.get(name), plan.flows)
    }
  }

  fed = fed_parts(plan)
  var found = Map<Name, Service>()
  for name, part in plan.parts {
    invariant every done, kind in plan.parts {
      if kind is :tap(tap) and not _rest.has(done) {
        found.has(done)
          and found[done].is_fair(tap, heads.get(done), plan.flows)
          and if fed.has(done) {
            found[done].suits(tap, heads.get(done), plan.flows)
          } else {
            found[done] is :unfed
          }
      }
    }

    :tap(tap) = part else continue
    found[name] = if fed.has(name) {
      service_when_fed(tap, heads.get(name), plan.flows)
    } else {
      :unfed
    }
  }

  found
}

fn fed_parts(plan: Plan) -> Set<Name> {
  claim every name: Name { result.has(name) == plan.is_joined_to_tank(name) }

  joined_to(plan.links, plan.tanks())
}

// A tap is judged by its rounded pressure, so that the verdict agrees with the number beside it.
// Its need is rounded in the same way, so that rounding alone never makes it weak.
fn service_when_fed(tap: Tap, head: F64?, flows: Flows) -> Service {
  claim result.is_fair(tap, head, flows)

  unrounded = (head else return :dry) - F64(tap.height)
  pressure = units.round_head(unrounded)
  need = units.round_head(F64(tap.need_under(flows)))
  if not tap.is_open { return :closed(pressure) }
  proof rounds_lower(unrounded, F64(tap.need_under(flows)))
  if pressure < need { :weak(pressure, need - pressure) } else { :ok(pressure) }
}
