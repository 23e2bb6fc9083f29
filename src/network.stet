// Turns a plan into the stretches of pipe between its points, and finds where water can get to.
import ./friction { Column, LossTable }
import ./links { Link }
import ./plan { Plan }
import ./units { Metres, Name }

// The part of a pipe between one point on it and the next. `from` is nearer the pipe's start.
pub data Stretch {
  pipe: Name,
  from: Name,
  to: Name,
  length: Metres,
  fittings: Metres,  // The length of pipe that would lose as much as its bends and valves.
  is_open: Bool,
  column: read Column,
}

// Returns the metres of head that the stretch loses. They're negative if the flow is.
pub fn Stretch.loss(self, flow: F64) -> F64 {
  loss = F64(@length + @fittings) * @column.loss_per_metre(flow.abs())
  if flow < 0.0 { -loss } else { loss }
}

// A point that water reaches, by the stretch at `inlet`, from the node at `parent`. A tree is a
// list of nodes in depth-first order. The first is its highest tank, which has no inlet.
pub data Node { point: Name, parent: Size, inlet: Size? }

// A pipe's loose end counts as capped, so it's in no stretch.
pub fn stretches_of(plan: Plan, losses: LossTable) -> List<Stretch> {
  var stretches = List<Stretch>()
  for name, links in plan.links.group_by(link => link.pipe) {
    column = losses.columns[plan.pipe_of(links[0]).size]
    var last_point: Link? = none, fittings: Metres = 0, is_open = true
    for link in links.sorted_by(link => (link.at, rank_at_same_spot(plan, link))) {
      match plan.parts[link.part] {
        :bend => fittings += column.bend
        :valve(is_valve_open) => {
          fittings += column.valve
          is_open = is_open and is_valve_open
        }
        :tank(_) | :junction(_) | :tap(_) => {
          if last_point is some(last) {
            stretches.push(Stretch {
              pipe: name,
              from: last.part,
              to: link.part,
              length: link.at - last.at,
              fittings,
              is_open,
              column,
            })
          }

          last_point = link
          fittings = 0
          is_open = true
        }
        :pipe(_) => panic("a pipe isn't put on a pipe")
      }
    }
  }

  stretches
}

// A fitting comes before a point at the same spot, except at the pipe's start. So a valve at either
// end is inside the pipe, where it can shut it off.
fn rank_at_same_spot(plan: Plan, link: Link) -> Int {
  if plan.parts[link.part].height() is none { 1 } else if link.at == 0 { 0 } else { 2 }
}

// Water stops at a closed valve, and at a point that's higher than the water in the tank.
pub fn wet_trees(plan: Plan, stretches: [Stretch]) -> List<List<Node>> {
  var open_stretches = Map<Name, List<Size>>()
  for index, stretch in stretches {
    if not stretch.is_open { continue }
    open_stretches.get_or_insert(stretch.from, []).push(index)
    open_stretches.get_or_insert(stretch.to, []).push(index)
  }

  var trees = List<List<Node>>(), wet = Set<Name>()
  for tank in plan.tanks().sorted_by(name => -plan.height_of(name)) {
    if wet.has(tank) { continue }
    tree = tree_from(tank, plan, stretches, open_stretches)
    for node in tree { wet.add(node.point) }
    trees.push(tree)
  }

  trees
}

// A plan has no loop, so never turning back is enough to reach each point just once.
fn tree_from(
  tank: Name,
  plan: Plan,
  stretches: [Stretch],
  open_stretches: Map<Name, List<Size>>,
) -> List<Node> {
  level = plan.height_of(tank)
  var tree = List<Node>(), pending: List<Node> = [Node { point: tank, parent: 0, inlet: none }]
  while pending.pop() is some(node) {
    parent = tree.size
    tree.push(node)
    for index in open_stretches.get(node.point) else continue {
      if node.inlet == index { continue }
      stretch = stretches[index]
      point = if stretch.from == node.point { stretch.to } else { stretch.from }
      if plan.height_of(point) <= level { pending.push(Node { point, parent, inlet: index }) }
    }
  }

  tree
}
