// Finds how joined tanks share the flow. Each tank holds its level, so the flows are right when the
// losses between any two tanks equal the difference in their levels.
//
// This is Newton's method. It only proposes what each tank gives: the flows are always added up
// from that, so they balance at every junction even if it's off.
import ./network { Stretch }
import ./units { Flow }

const max_rounds = 200  // Hundreds of tanks and an awkward table can take over 100.
const max_halvings = 60
const precision = 1e-6  // In litres a minute, and far finer than a Flow.

// With no pipe at all between two tanks, no flow would be enough. What these metres lose counts
// against hydraulics.level_tolerance, but with far fewer, a flow could overflow.
const min_tank_inlet = 4e-8

// A node of a tree, as network.Node describes. `level` is set if it's a tank.
pub data Site { parent: Size, inlet: read Stretch?, level: F64? }

spec fn is_in_order(sites: [Site]) -> Bool {
  every node in 1..sites.size { sites[node].parent < node }
}

// Given what the taps draw, returns what's drawn off at every node. That's negative at a tank that
// gives water, and stays 0 at the root, which gives whatever else is needed.
pub fn share(sites: [Site], tap_draws: [F64]) -> List<F64> {
  proved require sites.size == tap_draws.size and is_in_order(sites)

  claim result.size == sites.size
  claim every node in 0..sites.size {
    sites[node].level is not none or identical(result[node], tap_draws[node])
  }

  var draws = copy tap_draws
  if sites.count(site => site.level is not none) == 1 { return draws }

  for _ in 0..max_rounds {
    flows = inflows_of(sites, draws)
    step = newton_step(sites, flows)
    if step.all(change => change.abs() < precision) { break }

    changes = inflows_of(sites, step)
    fraction = best_fraction(part => overshoots(sites, flows, changes, part))
    if fraction == 0.0 { break }
    for node, site in sites {
      if site.level is not none { draws[node] += fraction * step[node] }
    }
  }

  draws
}

// This is flows.inflows for draws that haven't been rounded.
pub fn inflows_of(sites: [Site], draws: [F64]) -> List<F64> {
  proved require sites.size == draws.size and is_in_order(sites)

  spec parents = sites.map(site => site.parent)
  claim result.size == draws.size
  claim every node in 0..sites.size {
    identical(result[node], with_outflow(draws[node], parents, result, node, 1))
  }

  var flows = copy draws
  for node in reverse 1..sites.size { flows[sites[node].parent] += flows[node] }
  flows
}

// Adds the flows into a node's children to its draw, leaving out any before `first`. They're
// floats, so the order matters, and the last is added first.
pub spec fn with_outflow(draw: F64, parents: [Size], flows: [F64], node: Int, first: Int) -> F64 {
  decreases parents.size - first

  if first < 0 or first >= parents.size or first >= flows.size { return draw }
  rest = with_outflow(draw, parents, flows, node, first + 1)
  if parents[first] == node { rest + flows[first] } else { rest }
}

// Rounds what `share` found, given the taps' whole flows. The error at each tank, and at each tap
// that goes short, is carried to the next, so that they don't add up in a shared pipe.
pub fn rounded(sites: [Site], draws: [F64], wholes: [Flow]) -> List<Flow> {
  proved require sites.size == draws.size == wholes.size
  proved require every whole in wholes { whole >= 0 }

  // However the rest came out, a tap that isn't short still draws exactly its flow.
  claim result.size == wholes.size
  claim every node, site in sites {
    if node == 0 or (site.level is none and not (draws[node] < F64(wholes[node]))) {
      result[node] == wholes[node]
    }
  }

  claim every node, site in sites { site.level is not none or 0 <= result[node] <= wholes[node] }

  var exact = copy wholes, carried = 0.0
  for node in 1..sites.size {
    is_tank = sites[node].level is not none
    if not (is_tank or draws[node] < F64(wholes[node])) { continue }
    wanted = draws[node] + carried
    nearest = Flow.from_float(wanted, :half_even) else panic("friction limits every flow")

    // Half a digit that's carried mustn't tip a tap past either end, or start one that has stopped.
    most = if draws[node] > 0.0 { wholes[node] } else { 0 }
    exact[node] = if is_tank { nearest } else { nearest.clamp(0, most) }
    carried = wanted - F64(exact[node])
  }

  exact
}

// Returns the head that's lost on the way from a site's parent.
fn Site.loss(self, flow: F64) -> F64 {
  inlet = @inlet else panic("only the root has no inlet")
  shortest = if @level is none { 0.0 } else { min_tank_inlet }
  metres = max(F64(inlet.length + inlet.fittings), shortest)
  loss = metres * inlet.column.loss_per_metre(flow.abs())
  if flow < 0.0 { -loss } else { loss }
}

// Returns how much more head is lost for each extra litre a minute.
fn Site.resistance(self, flow: F64) -> F64 {
  nudge = max(flow.abs() * 1e-6, 0.001)
  (@loss(flow.abs() + nudge) - @loss(flow.abs())) / nudge
}

// Returns how far each tank's level is above the head that these flows bring to it.
fn gaps_of(sites: [Site], flows: [F64]) -> List<F64> {
  var heads = sites.map(site => site.level else 0.0), gaps = List.filled(sites.size, 0.0)
  for node in 1..sites.size {
    site = sites[node]
    if site.level is some(level) {
      gaps[node] = (level - heads[site.parent]) + site.loss(flows[node])
    } else {
      heads[node] = heads[site.parent] - site.loss(flows[node])
    }
  }

  gaps
}

// Seen from upstream, all that's beyond a spot acts like a single tank, whose level is `gap` above
// the head there now. For each metre that the head is above that level, it takes in `conductance`
// more litres a minute. That can be huge, and would magnify the rounding error in a whole head.
data Beyond { conductance: F64 = 0.0, gap: F64 = 0.0 }

fn Beyond.add(edit self, other: Beyond) {
  if other.conductance == 0.0 { return }
  @conductance += other.conductance
  @gap += (other.gap - @gap) * (other.conductance / @conductance)
}

// Returns the change in each node's draw that would be right if losses were straight lines.
fn newton_step(sites: [Site], flows: [F64]) -> List<F64> {
  gaps = gaps_of(sites, flows)
  var at_node = List.filled(sites.size, Beyond {}), at_inlet = List.filled(sites.size, Beyond {})
  for node in reverse 1..sites.size {
    (site, beyond) = (sites[node], at_node[node])
    resistance = site.resistance(flows[node])
    at_inlet[node] = if site.level is not none {
      Beyond { conductance: 1.0 / resistance, gap: gaps[node] }
    } else {
      Beyond { ..beyond, conductance: beyond.conductance / (1.0 + beyond.conductance * resistance) }
    }

    at_node[site.parent].add(at_inlet[node])
  }

  var head_rises = List.filled(sites.size, 0.0), step = List.filled(sites.size, 0.0)
  for node in 1..sites.size {
    site = sites[node]
    extra = at_inlet[node].conductance * (head_rises[site.parent] - at_inlet[node].gap)
    if site.level is none {
      head_rises[node] = head_rises[site.parent] - site.resistance(flows[node]) * extra
    } else {
      step[node] += extra
    }

    if site.parent != 0 and sites[site.parent].level is not none { step[site.parent] -= extra }
  }

  step
}

// Returns how much of a step to take, which is about as much as can be without overshooting.
pub fn best_fraction(is_too_far: fn(F64) -> Bool) -> F64 {
  if not is_too_far(1.0) { return 1.0 }

  var low = 0.0, high = 1.0
  for _ in 0..max_halvings {
    middle = (low + high) / 2.0
    if is_too_far(middle) { high = middle } else { low = middle }
    if low > 0.99 * high { break }
  }

  low
}

// Whether the water would push back, once the flows had made that fraction of these changes.
fn overshoots(sites: [Site], flows: [F64], changes: [F64], fraction: F64) -> Bool {
  var push = 0.0
  for node in 1..sites.size {
    (site, change) = (sites[node], changes[node])
    if change == 0.0 { continue }

    // The head at a node that isn't a tank cancels out, since the changes there balance.
    fall = (sites[site.parent].level else 0.0) - (site.level else 0.0)
    push += (fall - site.loss(flows[node] + fraction * change)) * change
  }

  push < 0.0
}
