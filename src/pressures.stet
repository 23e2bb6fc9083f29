// For `settling`: the pressures that some flows leave in a tree, and how they'd change.
//
// Near zero, a billionth of a metre is worth the last digit of a tap's flow. So this adds up
// pressures from exact differences in height, where heads would lose digits to the building's own
// height. For the same reason, it can't lengthen a stretch of no length in the way that `sharing`
// does, and has tanks hold their neighbors' pressures instead.
import ./network { Node, Stretch }
import ./plan { Plan }
import ./units { Height }

// A tree, with what it takes to add up its pressures. A node is *held* if it's a tank, or there's
// no length of pipe between it and one.
pub type Layout {
  pub readonly tree: [Node],
  stretches: [Stretch],
  falls: List<F64>,               // How far each node is below its parent.
  pub readonly held: List<F64?>,  // Each node's pressure, if it's held.
}

pub fn Layout.new(tree: [Node], plan: Plan, stretches: [Stretch]) -> Layout {
  var levels: List<Height?> =
    tree.map(node => if plan.parts[node.point] is :tank(level) { level } else { none })
  touches_parent =
    tree.map(node => node.inlet is some(index) and stretches[index].equivalent_length == 0.0)
  for at, node in reverse tree {
    if touches_parent[at] { levels[node.parent] = levels[node.parent] else levels[at] }
  }

  for at, node in tree {
    if touches_parent[at] { levels[at] = levels[at] else levels[node.parent] }
  }

  heights = tree.map(node => plan.height_of(node.point))
  Layout {
    tree,
    stretches,
    falls: List.filled_by(tree.size, at => F64(heights[tree[at].parent] - heights[at])),
    held: List.filled_by(tree.size, at => levels[at].map(level => F64(level - heights[at]))),
  }
}

// The flow into each node from its parent, and the pressure that it arrives with. The root has
// neither.
pub data Water { flows: List<F64>, pressures: List<F64> }

// A held node's draw is all that comes from its parent, since its tank supplies what's beyond it.
pub fn Layout.water_of(self, take draws: List<F64>) -> Water {
  var flows = draws
  for at in reverse 1..@tree.size {
    parent = @tree[at].parent
    if @held[parent] is none { flows[parent] += flows[at] }
  }

  var pressures = List.filled(@tree.size, 0.0)
  for at in 1..@tree.size {
    node = @tree[at]
    upstream = @held[node.parent] else pressures[node.parent]
    pressures[at] = upstream + @falls[at] - node.inlet_in(@stretches).loss(flows[at])
  }

  Water { flows, pressures }
}

// Returns how much more would flow to each node, by all of its pipes, for each metre that its
// pressure alone fell. That's infinite if one has no length.
pub fn Layout.conductances_of(self, water: Water) -> List<F64> {
  var conductances = List.filled(@tree.size, 0.0)
  for at in 1..@tree.size {
    conductance = 1.0 / @tree[at].inlet_in(@stretches).slope(water.flows[at])
    conductances[at] += conductance
    conductances[@tree[at].parent] += conductance
  }

  conductances
}

// Something that would draw `extra` more at its present pressure, and `conductance` more again for
// each metre that the pressure rose. sharing.Response says why it has another form.
pub data Response { extra: F64 = 0.0, conductance: F64 = 0.0 }

// For what has `spare` metres more than it needs, and needs `slope` for each extra litre a minute.
pub fn Response.new(spare: F64, slope: F64) -> Response {
  Response { extra: spare / slope, conductance: 1.0 / slope }
}

fn Response.after(self, rise: F64) -> F64 { @extra + @conductance * rise }

// Given how each node's tap responds, returns the change in each node's draw that would be right if
// losses were straight lines.
pub fn Layout.newton_step(self, water: Water, taps: [Response]) -> List<F64> {
  // How all that's at a node and beyond it responds, as seen from its parent.
  var branches = copy taps, slopes = List.filled(@tree.size, 0.0)
  for at in reverse 1..@tree.size {
    node = @tree[at]
    slopes[at] = node.inlet_in(@stretches).slope(water.flows[at])
    branches[at] = if @held[at] is some(held) {
      Response(water.pressures[at] - held, slopes[at])
    } else {
      (beyond, damping) = (branches[at], 1.0 + branches[at].conductance * slopes[at])
      Response { extra: beyond.extra / damping, conductance: beyond.conductance / damping }
    }

    branches[node.parent].extra += branches[at].extra
    branches[node.parent].conductance += branches[at].conductance
  }

  var rises = List.filled(@tree.size, 0.0), step = List.filled(@tree.size, 0.0)
  for at in 1..@tree.size {
    upstream = rises[@tree[at].parent]
    extra = branches[at].after(upstream)
    if @held[at] is none {
      rises[at] = upstream - slopes[at] * extra
      step[at] = taps[at].after(rises[at])
    } else {
      step[at] = extra
    }
  }

  step
}
