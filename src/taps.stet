// Decides how well each tap is served.
import ./links { joined_to }
import ./plan { Plan, Tap }
import ./units { Name }

// A pressure is in metres of head, to the nearest centimetre.
pub type Service =
  | unfed  // It isn't connected to a tank.
  | dry    // It's connected, but a closed valve or a high point keeps the water from it.
  | closed(pressure: F64)
  | weak(pressure: F64, shortfall: F64)
  | ok(pressure: F64)

// Returns each tap's service, given the head at each point that water reaches.
pub fn services(plan: Plan, heads: Map<Name, F64>) -> Map<Name, Service> {
  fed = joined_to(plan.links, plan.tanks().map(((name, _)) => name))
  var found = Map<Name, Service>()
  for name, part in plan.parts {
    :tap(tap) = part else continue
    found[name] = if fed.has(name) { service_when_fed(tap, heads.get(name)) } else { :unfed }
  }

  found
}

// A tap is judged by its rounded pressure, so that the verdict agrees with the number beside it.
fn service_when_fed(tap: Tap, head: F64?) -> Service {
  pressure = units.round_head((head else return :dry) - F64(tap.height))
  need = F64(tap.need)
  if not tap.is_open { return :closed(pressure) }
  if pressure < need { :weak(pressure, need - pressure) } else { :ok(pressure) }
}
