// Finds what a tree's taps really give, when each gives what its pressure allows.
//
// A tap's flow stops dead at nothing and at its whole flow, and Newton's method can't see past such
// a corner. So this is a primal-dual interior-point method. A *barrier* pushes each flow away from
// both ends, and is lowered as the flows settle, until it makes no difference.
//
// Flows are in litres a minute, and pressures in metres.
import ./demand { Demand, demand_of }
import ./line_search { best_fraction }
import ./network { Node, Stretch }
import ./plan { Plan }
import ./pressures { Layout, Response, Water }
import ./units { Name }

const max_rounds = 300  // 1,000 taps take about 40, or up to 200 with an awkward table.
const first_barrier = 10.0
const last_barrier = 1e-34  // Below this, a round only chases the noise of floating point.
const negligible_flow = 1e-10

// What an open tap gives. If it's settled, that's within 0.0005 of the exact answer, which leaves
// room for rounding it.
pub data RealDraw { flow: F64, is_settled: Bool }

// Returns what each of the tree's open taps gives.
pub fn settle(
  tree: [Node],
  plan: Plan,
  stretches: [Stretch],
  rounds: Int = max_rounds,
) -> Map<Name, RealDraw> {
  layout = Layout.new(tree, plan, stretches)
  demands = tree.map(node => demand_of(plan.parts[node.point]))
  var search = Search.new(layout, demands)
  for _ in 0..rounds {
    water = layout.water_of(search.draws())
    is_done = search.are_within(water, pressure: 1e-9, flow: 1e-4).all(is_near => is_near)
    if is_done or search.barrier < last_barrier { break }
    search.improve(water)
  }

  var found = Map<Name, RealDraw>()
  for at, node in tree {
    if layout.held[at] is some(pressure) and demands[at] is some(demand) {
      found[node.point] = RealDraw { flow: demand.gives(pressure), is_settled: true }
    }
  }

  water = layout.water_of(search.draws())
  are_settled = search.are_within(water, pressure: 1e-4, flow: 5e-4)
  for index, tap in search.taps {
    // The barrier keeps a flow a hair from nothing, or from the whole. This closes that gap.
    allowed = tap.demand.gives(water.pressures[tap.at])
    flow = if (allowed - tap.flow()).abs() <= negligible_flow { allowed } else { tap.flow() }
    found[tree[tap.at].point] = RealDraw { flow, is_settled: are_settled[index] }
  }

  found
}

// ## One tap

// How far a tap's flow is from one end of its range, and the pressure that holds it off that end.
// Each round brings their product nearer to the barrier.
data Margin { room: F64, push: F64 }

fn Margin.new(room: F64) -> Margin { Margin { room, push: first_barrier / room } }

fn Margin.advance(edit self, change: F64, fraction: F64, barrier: F64) {
  @push = max((barrier - @push * change) / @room, @push / 100.0)
  @room += fraction * change
}

// The flow from the tap at that index in the tree. Both margins are kept, since either can be far
// too small to find by subtracting the other.
data TapGuess { at: Size, demand: Demand, above_nothing: Margin, below_whole: Margin }

fn TapGuess.flow(self) -> F64 { @above_nothing.room }

// Returns the pressure at which the tap would give `change` more, with the barrier in place.
fn TapGuess.wanted(self, change: F64, barrier: F64) -> F64 {
  flow = @flow() + change
  @demand.pressure_for(flow) - barrier / flow + barrier / (@below_whole.room - change)
}

fn TapGuess.response(self, pressure: F64, barrier: F64) -> Response {
  slope = (2.0 * @demand.pressure_for(@flow()) + @above_nothing.push) / @flow()
    + @below_whole.push / @below_whole.room

  // Near zero pressure a tap has almost no slope, which would magnify the noise in its pressure.
  Response.new(pressure - @wanted(0.0, barrier), slope + 1e-11)
}

// Returns how far a pressure is from one at which the tap would give its present flow.
fn TapGuess.mismatch(self, pressure: F64) -> F64 {
  if (@demand.gives(pressure) - @flow()).abs() <= negligible_flow { return 0.0 }
  (@demand.pressure_for(@flow()) - pressure).abs()
}

// ## The whole tree

// The flow into a node that a tank holds, from a parent that no tank does.
data TankGuess { at: Size, held: F64, flow: F64 = 0.0 }

type Search {
  layout: read Layout,
  taps: List<TapGuess> = [],
  tanks: List<TankGuess> = [],
  barrier: F64 = first_barrier,
}

fn Search.new(layout: Layout, demands: [Demand?]) -> Search {
  var search = Search { layout }
  for at, node in layout.tree {
    if layout.held[at] is some(held) {
      if layout.held[node.parent] is none { search.tanks.push(TankGuess { at, held }) }
    } else if demands[at] is some(demand) {
      flow = min(demand.flow / 2.0, 1.0)
      search.taps.push(TapGuess {
        at,
        demand,
        above_nothing: Margin(flow),
        below_whole: Margin(demand.flow - flow),
      })
    }
  }

  search
}

fn Search.draws(self) -> List<F64> {
  var draws = List.filled(@layout.tree.size, 0.0)
  for tap in @taps { draws[tap.at] = tap.flow() }
  for tank in @tanks { draws[tank.at] = tank.flow }
  draws
}

// Takes as much of a step of Newton's method as it can without overshooting.
fn Search.improve(edit self, water: Water) {
  barrier = @barrier
  var responses = List.filled(@layout.tree.size, Response {})
  for tap in @taps {
    responses[tap.at] = tap.response(water.pressures[tap.at], barrier)
  }

  step = @layout.newton_step(water, responses)

  var most = 1.0
  for tap in @taps {
    margin = if step[tap.at] < 0.0 { tap.above_nothing } else { tap.below_whole }
    most = min(most, 0.99 * margin.room / step[tap.at].abs())
  }

  // Lowering the barrier before the flows have caught up with it would jam them against their ends.
  // The last term is for a pull that's only noise.
  has_caught_up = @pull(step, 0.0) <= 10.0 * barrier * F64(@taps.size) + 1e-18
  fraction = most * best_fraction(part => @pull(step, most * part) < 0.0)
  for edit tap in @taps {
    tap.above_nothing.advance(step[tap.at], fraction, barrier)
    tap.below_whole.advance(-step[tap.at], fraction, barrier)
  }

  for edit tank in @tanks { tank.flow += fraction * step[tank.at] }
  if has_caught_up { @barrier /= 10.0 }
}

// Returns how hard the water would pull on along a step, once that fraction of it had been taken.
fn Search.pull(self, step: [F64], fraction: F64) -> F64 {
  var draws = @draws()
  for at, change in step { draws[at] += fraction * change }

  pressures = @layout.water_of(draws).pressures
  var pull = @tanks.sum(tank => (pressures[tank.at] - tank.held) * step[tank.at])
  for tap in @taps {
    change = step[tap.at]
    pull += (pressures[tap.at] - tap.wanted(fraction * change, @barrier)) * change
  }

  pull
}

// Returns whether each tap is sure to be that near to its exact pressure and flow.
//
// These flows would be exact if each tap and tank were moved up or down by its mismatch. That moves
// no pressure by more than the largest of them, so that's the most that any pressure is out. A
// tap's flow is then out by no more than such an error could change it, or the flows in its pipes.
fn Search.are_within(self, water: Water, pressure: F64, flow: F64) -> List<Bool> {
  var error = 0.0
  for tap in @taps { error = max(error, tap.mismatch(water.pressures[tap.at])) }
  for tank in @tanks {
    error = max(error, (tank.held - water.pressures[tank.at]).abs())
  }

  if error > pressure { return List.filled(@taps.size, false) }

  conductances = @layout.conductances_of(water)
  @taps.map(tap => {
    left = water.pressures[tap.at]
    tap.demand.gives(left + error) - tap.demand.gives(left - error) <= flow
      or 2.0 * error * conductances[tap.at] <= flow
  })
}
