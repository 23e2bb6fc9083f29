// A tree as `settling` sees it: the pressures that some flows leave, and how they'd change.
//
// Near zero, a billionth of a metre is worth the last digit of a tap's flow. So this adds up
// pressures from exact differences in height, where heads would lose digits to the building's own
// height, and it gives no length to a pipe that has none, as `sharing` does.
import ./demand { Demand, demand_of }
import ./network { Node, Stretch }
import ./plan { Plan }
import ./units { Height }

// A node of a tree, as network.Node describes.
pub data Spot {
  parent: Size,
  inlet: read Stretch?,
  fall: F64,   // How far it is below its parent.
  held: F64?,  // Its pressure, if it's a tank, or there's no length of pipe between it and one.
  demand: Demand?,
}

fn Spot.pipe(self) -> read Stretch { @inlet else panic("only the root has no inlet") }

pub fn of(tree: [Node], plan: Plan, stretches: [Stretch]) -> List<Spot> {
  var levels: List<Height?> =
    tree.map(node => if plan.parts[node.point] is :tank(level) { level } else { none })
  touches_parent = tree.map(
    node => node.inlet is some(index) and stretches[index].length + stretches[index].fittings == 0
  )
  for at, node in reverse tree {
    if touches_parent[at] { levels[node.parent] = levels[node.parent] else levels[at] }
  }

  for at, node in tree {
    if touches_parent[at] { levels[at] = levels[at] else levels[node.parent] }
  }

  heights = tree.map(node => plan.height_of(node.point))
  List.filled_by(tree.size, at => Spot {
    parent: tree[at].parent,
    inlet: if tree[at].inlet is some(index) { stretches[index] } else { none },
    fall: F64(heights[tree[at].parent] - heights[at]),
    held: levels[at].map(level => F64(level - heights[at])),
    demand: demand_of(plan.parts[tree[at].point]),
  })
}

// The flow into each spot from its parent, and the pressure that it arrives with. The root has
// neither.
pub data Water { flows: List<F64>, pressures: List<F64> }

// A held spot's draw is all that comes from its parent, since its tank supplies what's beyond it.
pub fn water_of(spots: [Spot], take draws: List<F64>) -> Water {
  var flows = draws
  for node in reverse 1..spots.size {
    parent = spots[node].parent
    if spots[parent].held is none { flows[parent] += flows[node] }
  }

  var pressures = List.filled(spots.size, 0.0)
  for node in 1..spots.size {
    spot = spots[node]
    upstream = spots[spot.parent].held else pressures[spot.parent]
    pressures[node] = upstream + spot.fall - spot.pipe().loss(flows[node])
  }

  Water { flows, pressures }
}

// Returns how much more would flow to each spot, by all of its pipes, for each metre that its
// pressure alone fell. That's infinite if one has no length.
pub fn conductances_of(spots: [Spot], water: Water) -> List<F64> {
  var conductances = List.filled(spots.size, 0.0)
  for node in 1..spots.size {
    conductance = 1.0 / spots[node].pipe().slope(water.flows[node])
    conductances[node] += conductance
    conductances[spots[node].parent] += conductance
  }

  conductances
}

// Something that would draw `extra` more at its present pressure, and `conductance` more again for
// each metre that the pressure rose.
pub data Response { extra: F64 = 0.0, conductance: F64 = 0.0 }

// For what has `spare` metres more than it needs, and needs `slope` for each extra litre a minute.
pub fn Response.new(spare: F64, slope: F64) -> Response {
  Response { extra: spare / slope, conductance: 1.0 / slope }
}

fn Response.after(self, rise: F64) -> F64 { @extra + @conductance * rise }

// Given how each spot's tap responds, returns the change in each spot's draw that would be right if
// losses were straight lines.
pub fn newton_step(spots: [Spot], water: Water, taps: [Response]) -> List<F64> {
  // How all that's at a spot and beyond it responds, as seen from its parent.
  var branches = copy taps, slopes = List.filled(spots.size, 0.0)
  for node in reverse 1..spots.size {
    spot = spots[node]
    slopes[node] = spot.pipe().slope(water.flows[node])
    branches[node] = if spot.held is some(held) {
      Response(water.pressures[node] - held, slopes[node])
    } else {
      (beyond, damping) = (branches[node], 1.0 + branches[node].conductance * slopes[node])
      Response { extra: beyond.extra / damping, conductance: beyond.conductance / damping }
    }

    branches[spot.parent].extra += branches[node].extra
    branches[spot.parent].conductance += branches[node].conductance
  }

  var rises = List.filled(spots.size, 0.0), step = List.filled(spots.size, 0.0)
  for node in 1..spots.size {
    upstream = rises[spots[node].parent]
    extra = branches[node].after(upstream)
    if spots[node].held is none {
      rises[node] = upstream - slopes[node] * extra
      step[node] = taps[node].after(rises[node])
    } else {
      step[node] = extra
    }
  }

  step
}
