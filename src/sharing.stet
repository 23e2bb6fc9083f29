// Finds how joined tanks share the flow. Each tank holds its level, so the flows are right when the
// losses between any two tanks equal the difference in their levels.
//
// This is Newton's method. It only proposes what each tank gives: the flows are always added up
// from that, so they balance at every junction even if it's off.
import ./flows { inflows }
import ./network { Stretch }
import ./units { Flow }

const max_rounds = 200        // It takes about 20.
const max_step_units = 1e15   // Flows this large can still be added up without overflow.
const min_tank_inlet = 0.001  // With no pipe at all between two tanks, no flow would be enough.

// A node of a tree, as network.Node describes. `level` is set if it's a tank.
pub data Site { parent: Size, inlet: read Stretch?, level: F64? }

// Given what the taps draw, returns what's drawn off at every node. That's negative at a tank that
// gives water, and stays 0 at the root, which gives whatever else is needed.
pub fn share(sites: [Site], tap_draws: [Flow]) -> List<Flow> {
  var draws = copy tap_draws
  if sites.count(site => site.level is not none) == 1 { return draws }

  parents = sites.map(site => site.parent)
  for _ in 0..max_rounds { draws = improve(sites, parents, draws) else break }
  draws
}

// Takes as much of Newton's step as doesn't overshoot. Returns none if that rounds to nothing.
fn improve(sites: [Site], parents: [Size], draws: [Flow]) -> List<Flow>? {
  flows = inflows(parents, draws)
  step = newton_step(sites, flows)
  largest =
    step.map(change => change.abs() * 1000.0).max_by(units => units) else panic("a tree has a root")
  var fraction = min(max_step_units / largest, 1.0)
  loop {
    trial = after_step(draws, step, fraction)
    if trial == draws { return none }
    if not overshoots(sites, flows, inflows(parents, trial)) { return trial }
    fraction /= 2.0
  }
}

// Returns the head that's lost on the way from a site's parent.
fn Site.loss(self, flow: F64) -> F64 {
  inlet = @inlet else panic("only the root has no inlet")
  shortest = if @level is none { 0.0 } else { min_tank_inlet }
  metres = max(F64(inlet.length + inlet.fittings), shortest)
  loss = metres * inlet.column.loss_per_metre(flow.abs())
  if flow < 0.0 { -loss } else { loss }
}

// Returns how much more head is lost for each extra litre a minute.
fn Site.resistance(self, flow: F64) -> F64 {
  nudge = max(flow.abs() * 1e-6, 0.001)
  (@loss(flow.abs() + nudge) - @loss(flow.abs())) / nudge
}

// Seen from upstream, all that's beyond a spot acts like a single tank at `level`. For each metre
// that the head at the spot is above that, it takes in `conductance` more litres a minute.
data Beyond { conductance: F64 = 0.0, level: F64 = 0.0 }

fn Beyond.add(edit self, other: Beyond) {
  if other.conductance == 0.0 { return }
  @conductance += other.conductance
  @level += (other.level - @level) * (other.conductance / @conductance)
}

// Returns the change in each node's draw that would be right if losses were straight lines.
fn newton_step(sites: [Site], flows: [Flow]) -> List<F64> {
  var at_node = List.filled(sites.size, Beyond {}), at_inlet = List.filled(sites.size, Beyond {})
  for node in reverse 1..sites.size {
    (site, flow, beyond) = (sites[node], F64(flows[node]), at_node[node])
    resistance = site.resistance(flow)
    at_inlet[node] = if site.level is some(level) {
      Beyond { conductance: 1.0 / resistance, level: level + site.loss(flow) }
    } else {
      conductance = beyond.conductance / (1.0 + beyond.conductance * resistance)
      Beyond { conductance, level: beyond.level + site.loss(flow) }
    }

    at_node[site.parent].add(at_inlet[node])
  }

  var heads = sites.map(site => site.level else 0.0), step = List.filled(sites.size, 0.0)
  for node in 1..sites.size {
    (site, flow) = (sites[node], F64(flows[node]))
    extra = at_inlet[node].conductance * (heads[site.parent] - at_inlet[node].level)
    if site.level is none {
      heads[node] = heads[site.parent] - site.loss(flow) - site.resistance(flow) * extra
    } else {
      step[node] += extra
    }

    if site.parent != 0 and sites[site.parent].level is not none { step[site.parent] -= extra }
  }

  step
}

// Each rounding error is carried to the next tank, so that they don't add up in a shared pipe.
fn after_step(draws: [Flow], step: [F64], fraction: F64) -> List<Flow> {
  var moved = copy draws, carried = 0.0
  for node, change in step {
    if change == 0.0 { continue }
    exact = change * fraction * 1000.0 + carried
    rounded = exact.round()
    carried = exact - rounded
    moved[node] += Flow.units(rounded.to_int() else panic("a step is at most max_step_units"))
  }

  moved
}

// Whether the water, once its flows have changed from `before` to `after`, would push them back.
fn overshoots(sites: [Site], before: [Flow], after: [Flow]) -> Bool {
  var push = 0.0
  for node in 1..sites.size {
    site = sites[node]
    if after[node] == before[node] { continue }

    // The head at a node that isn't a tank cancels out, as its flows balance before and after.
    fall = (sites[site.parent].level else 0.0) - (site.level else 0.0)
    push += (fall - site.loss(F64(after[node]))) * F64(after[node] - before[node])
  }

  push < 0.0
}
