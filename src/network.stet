// Turns a plan into the stretches of pipe between its points, and finds where water can get to.
part proofs/network

import ./friction { Column, LossTable }
import ./links { Link, are_joined, links_join }
import ./plan { Plan }
import ./units { Metres, Name }

const height_allowance: Metres = 2  // For rough figures, and for a tank's depth.

// The part of a pipe between one point on it and the next. `from` is nearer the pipe's start.
pub data Stretch {
  pipe: Name,
  from: Name,
  to: Name,
  length: Metres,
  equivalent_length: F64,  // The metres of plain pipe that lose as much as it and its fittings do.
  is_open: Bool,
  column: read Column,
}

// Returns the metres of head that the stretch loses. They're negative if the flow is.
pub fn Stretch.loss(self, flow: F64) -> F64 { @column.loss(@equivalent_length, flow) }

// Returns how much more head the stretch loses for each extra litre a minute.
pub fn Stretch.slope(self, flow: F64) -> F64 {
  @equivalent_length * @column.slope_per_metre(flow.abs())
}

pub fn Stretch.name(self) -> Text { "{@pipe}:{@from}:{@to}" }

// How many millimetres more its points differ in height than it's long.
pub spec fn Stretch.millimetres_missing(self, plan: Plan) -> Int {
  (from, to) = (plan.millimetres_up(@from), plan.millimetres_up(@to))
  max(from, to) - min(from, to) - @length.units
}

// Returns all the length that it lacks for its points' heights, if that's more than is allowed.
pub fn Stretch.too_short_by(self, plan: Plan) -> Metres? {
  claim (result is not none) == (@millimetres_missing(plan) > 2_000)
  claim if result is some(metres) { metres.units == @millimetres_missing(plan) }

  missing = (plan.height_of(@from) - plan.height_of(@to)).abs() - @length
  if missing > height_allowance { missing } else { none }
}

fn Stretch.other_end(self, point: Name) -> Name {
  if @from == point { @to } else { @from }
}

// A point that water reaches, by the stretch at `inlet`, from the node at `parent`. A tree is a
// list of nodes in depth-first order. The first is its highest tank, which has no inlet.
pub data Node {
  point: Name,
  parent: Size,
  inlet: Size?,
  level: F64?,  // The height of its water, if it's a tank.
}

fn Node.new(take point: Name, parent: Size, inlet: Size?, plan: Plan) -> Node {
  claim result.point == old point and result.parent == parent and result.inlet == inlet
  claim result.has_level_in(plan)

  level: F64? = if plan.parts[point] is :tank(height) { F64(height) } else { none }
  Node { point, parent, inlet, level }
}

pub fn Node.inlet_in(self, stretches: [Stretch]) -> read Stretch {
  stretches[@inlet else panic("only the root has no inlet")]
}

// Whether the stretch runs between these two spots on its pipe, and is shut just if a valve between
// them is. That leaves a valve right at either spot undecided.
spec fn Stretch.spans(self, from: Link, to: Link, plan: Plan) -> Bool {
  from.pipe == @pipe
    and to.pipe == @pipe
    and from.part == @from
    and to.part == @to
    and plan.has_point(@from)
    and plan.has_point(@to)
    and @length.units == to.at.units - from.at.units >= 0
    and if @is_open {
      not any link in plan.links {
        link.pipe == @pipe and from.at < link.at < to.at and is_shut(link, plan)
      }
    } else {
      any link in plan.links {
        link.pipe == @pipe and from.at <= link.at <= to.at and is_shut(link, plan)
      }
    }
}

spec fn is_shut(link: Link, plan: Plan) -> Bool { plan.parts.get(link.part) is some(:valve(false)) }

pub spec fn Stretch.is_in(self, plan: Plan) -> Bool {
  any from in plan.links {
    any to in plan.links { @spans(from, to, plan) }
  }
}

// A pipe's loose end counts as capped, so it's in no stretch.
pub fn stretches_of(plan: Plan, losses: LossTable) -> List<Stretch> {
  claim every stretch in result { stretch.is_in(plan) }

  var stretches = List<Stretch>()
  for name, links in plan.links.group_by(link => link.pipe) {
    invariant every stretch in stretches { stretch.is_in(plan) }

    column = losses.columns[plan.pipe_of(links[0]).size]
    var last_point: Link? = none, fittings: Metres = 0, is_open = true
    in_order = links.sorted_by(link => (link.at, rank_at_same_spot(plan, link)))
    prove every link in in_order { link.pipe == name and plan.links.has(link) }
    prove every link in plan.links { link.pipe != name or in_order.has(link) }
    prove every j in 0..in_order.size {
      every i in 0..j { in_order[i].at <= in_order[j].at }
    }

    for at, link in in_order {
      invariant every stretch in stretches { stretch.is_in(plan) }
      invariant if last_point is some(last) {
        in_order[..at].has(last)
          and plan.has_point(last.part)
          and if is_open {
            not any passed in in_order[..at] { last.at < passed.at and is_shut(passed, plan) }
          } else {
            any passed in in_order[..at] { last.at <= passed.at and is_shut(passed, plan) }
          }
      }

      match plan.parts[link.part] {
        :bend => fittings += column.bend
        :valve(is_valve_open) => {
          fittings += column.valve
          is_open = is_open and is_valve_open
        }
        :tank(_) | :junction(_) | :tap(_) => {
          if last_point is some(last) {
            length = link.at - last.at
            stretches.push(Stretch {
              pipe: name,
              from: last.part,
              to: link.part,
              length,
              equivalent_length: F64(length + fittings),
              is_open,
              column,
            })

            prove stretches[stretches.size - 1].spans(last, link, plan)
          }

          last_point = link
          fittings = 0
          is_open = true
        }
        :pipe(_) => panic("a pipe isn't put on a pipe")
      }
    }
  }

  stretches
}

// A fitting comes before a point at the same spot, except at the pipe's start. So a valve at either
// end is inside the pipe, where it can shut it off.
fn rank_at_same_spot(plan: Plan, link: Link) -> Int {
  if not plan.parts[link.part].is_point() { 1 } else if link.at == 0 { 0 } else { 2 }
}

// ## Where water gets to

pub spec fn Stretch.joins(self, a: Name, b: Name) -> Bool {
  (@from == a and @to == b) or (@from == b and @to == a)
}

// Water runs from a tank by way of open stretches, and never rises above the water in that tank. It
// can't carry its pressure through another tank, which is open to the air.
spec fn is_course(stops: [Name], plan: Plan, stretches: [Stretch]) -> Bool {
  stops.size > 0 and plan.has_tank(stops[0]) and every i in 1..stops.size {
    not plan.has_tank(stops[i])
      and plan.millimetres_up(stops[i]) <= plan.millimetres_up(stops[0])
      and any stretch in stretches { stretch.is_open and stretch.joins(stops[i - 1], stops[i]) }
  }
}

spec data Course { stops: List<Name> }

spec fn Course.leads_to(self, point: Name, plan: Plan, stretches: [Stretch]) -> Bool {
  is_course(@stops, plan, stretches) and @stops[@stops.size - 1] == point
}

pub spec fn is_reached(point: Name, plan: Plan, stretches: [Stretch]) -> Bool {
  opaque
  any course: Course { course.leads_to(point, plan, stretches) }
}

// **Unfed taps.** Water never gets to a point that no tank is joined to, so a tap there draws none.
pub proof fn only_joined_points_are_reached(point: Name, plan: Plan, stretches: [Stretch]) {
  require every stretch in stretches { stretch.is_in(plan) }
  claim if is_reached(point, plan, stretches) { plan.is_joined_to_tank(point) }

  prove every course: Course {
    if course.leads_to(point, plan, stretches) { plan.is_joined_to_tank(point) }
  } by {
    course_is_joined(course.stops, plan, stretches)
  }
}

pub spec fn has_point(tree: [Node], point: Name) -> Bool {
  any node in tree { node.point == point }
}

spec fn Node.has_level_in(self, plan: Plan) -> Bool {
  match plan.parts.get(@point) {
    some(:tank(height)) => identical(@level, some(F64(height)))
    else => @level is none
  }
}

// Whether water reaches this node, and an open stretch leads to it from its parent.
spec fn Node.hangs_from(self, tree: [Node], plan: Plan, stretches: [Stretch]) -> Bool {
  @parent < tree.size
    and @inlet is some(index)
    and index < stretches.size
    and stretches[index].is_open
    and stretches[index].joins(tree[@parent].point, @point)
    and is_reached(@point, plan, stretches)
}

pub spec fn is_in_order(tree: [Node]) -> Bool {
  every at in 1..tree.size { tree[at].parent < at }
}

pub spec fn is_tree(tree: [Node], plan: Plan, stretches: [Stretch]) -> Bool {
  tree.size > 0
    and plan.has_tank(tree[0].point)
    and tree[0].inlet is none
    and (every node in tree { node.has_level_in(plan) })
    and (every at in 1..tree.size {
      tree[at].parent < at and tree[at].hangs_from(tree, plan, stretches)
    })
    and every j in 0..tree.size {
      every i in 0..j { tree[i].point != tree[j].point }
    }
}

// Returns the points that water reaches, with a tree for each group that open stretches join.
pub fn wet_trees(plan: Plan, stretches: [Stretch]) -> List<List<Node>> {
  // The trees have each point that water reaches just once, and have no other.
  claim every tree in result { is_tree(tree, plan, stretches) }
  claim every point: Name {
    is_reached(point, plan, stretches) == any tree in result { has_point(tree, point) }
  }

  claim every j in 0..result.size {
    every i in 0..j {
      every node in result[j] { not has_point(result[i], node.point) }
    }
  }

  open_stretches = open_stretches_of(stretches)
  tanks = plan.tanks().sorted_by(name => -plan.height_of(name))
  wet = wet_points(tanks, plan, stretches, open_stretches)
  var trees = List<List<Node>>(), placed = Set<Name>()
  for at, tank in tanks {
    invariant every tree in trees { is_tree(tree, plan, stretches) }
    invariant every point: Name {
      placed.has(point) == any tree in trees { has_point(tree, point) }
    }

    invariant every j in 0..trees.size {
      every i in 0..j {
        every node in trees[j] { not has_point(trees[i], node.point) }
      }
    }

    invariant has_wet_neighbors(placed, [], wet, stretches)
    invariant every done in tanks[..at] { placed.has(done) }

    if not placed.has(tank) {
      trees.push(tree_from(tank, plan, stretches, open_stretches, wet, edit placed))
    }
  }

  prove every course: Course {
    if is_course(course.stops, plan, stretches) { placed.has(course.stops[course.stops.size - 1]) }
  } by {
    course_is_placed(course.stops, placed, wet, plan, stretches)
  }

  prove every tree in trees { is_reached(tree[0].point, plan, stretches) } by {
    tank_is_reached(tree[0].point, plan, stretches)
  }

  prove every point: Name {
    if is_reached(point, plan, stretches) { placed.has(point) }
  }

  trees
}

// Water stops at a closed valve, and at a point that's above the water in the last tank on its way.
fn wet_points(
  tanks: [Name],
  plan: Plan,
  stretches: [Stretch],
  open_stretches: Map<Name, List<Size>>,
) -> Set<Name> {
  proved require every name: Name { tanks.has(name) == plan.has_tank(name) }
  proved require every j in 0..tanks.size {
    every i in 0..j {
      plan.millimetres_up(tanks[j]) <= plan.millimetres_up(tanks[i])
    }
  }

  proved require lists_open(open_stretches, stretches)
  claim every point: Name { result.has(point) == is_reached(point, plan, stretches) }

  // Every tank is wet from the start, so no other tank's water spreads through it.
  var wet = Set.of(tanks)
  for at, tank in tanks {
    invariant every other in tanks { wet.has(other) }
    invariant every point in wet { plan.has_tank(point) or is_reached(point, plan, stretches) }
    invariant every course: Course {
      if is_course(course.stops, plan, stretches) and tanks[..at].has(course.stops[0]) {
        wet.has(course.stops[course.stops.size - 1])
      }
    }

    // The highest tanks come first, so a lower one can't push water any further from a wet point.
    invariant every later in at..tanks.size {
      every point in wet {
        plan.has_tank(point) or has_spread(point, wet, tanks[later], plan, stretches)
      }
    }

    spread_from(tank, plan, stretches, open_stretches, edit wet)
    prove every course: Course {
      if is_course(course.stops, plan, stretches) and course.stops[0] == tank {
        wet.has(course.stops[course.stops.size - 1])
      }
    } by {
      course_is_wet(course.stops, wet, plan, stretches)
    }
  }

  prove every tank in tanks { is_reached(tank, plan, stretches) } by {
    tank_is_reached(tank, plan, stretches)
  }

  prove every point: Name {
    if is_reached(point, plan, stretches) { wet.has(point) }
  }

  wet
}

// Adds the points that this tank's water gets to, without passing any that's wet already.
fn spread_from(
  tank: Name,
  plan: Plan,
  stretches: [Stretch],
  open_stretches: Map<Name, List<Size>>,
  edit wet: Set<Name>,
) {
  proved require plan.has_tank(tank) and lists_open(open_stretches, stretches)
  proved require every name: Name {
    if plan.has_tank(name) { wet.has(name) }
  }

  claim is_spreading(wet, old wet, [], tank, plan, stretches)
  claim every point in wet { (old wet).has(point) or is_reached(point, plan, stretches) }

  level = plan.height_of(tank)
  var pending: List<Name> = [tank]
  prove Course { stops: [tank] }.leads_to(tank, plan, stretches)
  prove is_fed_by(tank, tank, plan, stretches)
  while pending.pop() is some(point) {
    invariant is_spreading(wet, old wet, pending, tank, plan, stretches)

    indexes = open_stretches.get(point) else continue
    for at, index in indexes {
      invariant is_spreading(wet, old wet, pending + [point], tank, plan, stretches)
      invariant every done in indexes[..at] {
        is_seen_to(stretches[done].from, wet, tank, plan)
          and is_seen_to(stretches[done].to, wet, tank, plan)
      }

      next = stretches[index].other_end(point)
      if plan.height_of(next) <= level and wet.add(next) {
        proof next_is_fed(tank, point, next, plan, stretches)
        pending.push(next)
      }
    }
  }
}

// Returns the indexes of the open stretches that end at each point.
fn open_stretches_of(stretches: [Stretch]) -> Map<Name, List<Size>> {
  claim lists_open(result, stretches)

  var open_stretches = Map<Name, List<Size>>()
  for index, stretch in stretches {
    invariant lists_open(open_stretches, stretches[..index])

    if not stretch.is_open { continue }
    open_stretches.get_or_insert(stretch.from, []).push(index)
    open_stretches.get_or_insert(stretch.to, []).push(index)
  }

  open_stretches
}

// Adds the tree's points to `placed`. A plan has no loop, so none of them should be there already,
// but with that test the claims needn't rely on it.
fn tree_from(
  tank: Name,
  plan: Plan,
  stretches: [Stretch],
  open_stretches: Map<Name, List<Size>>,
  wet: Set<Name>,
  edit placed: Set<Name>,
) -> List<Node> {
  proved require plan.has_tank(tank) and not placed.has(tank)
  proved require lists_open(open_stretches, stretches)
  proved require every point in wet { is_reached(point, plan, stretches) }
  proved require has_wet_neighbors(placed, [], wet, stretches)
  claim is_tree(result, plan, stretches) and result[0].point == tank
  claim every node in result { not (old placed).has(node.point) }
  claim every point: Name {
    placed.has(point) == ((old placed).has(point) or has_point(result, point))
  }

  claim has_wet_neighbors(placed, [], wet, stretches)

  var tree = List<Node>(), pending: List<Node> = [Node.new(tank, 0, none, plan)]
  while pending.pop() is some(node) {
    invariant if tree.size == 0 {
      pending.size == 1 and pending[0].point == tank and pending[0].inlet is none
    } else {
      is_tree(tree, plan, stretches)
        and tree[0].point == tank
        and every waiting in pending { waiting.hangs_from(tree, plan, stretches) }
    }

    invariant every waiting in pending { waiting.has_level_in(plan) }
    invariant every found in tree { not (old placed).has(found.point) }
    invariant every point: Name {
      placed.has(point) == ((old placed).has(point) or has_point(tree, point))
    }

    invariant has_wet_neighbors(placed, pending, wet, stretches)

    if not placed.add(node.point) { continue }
    parent = tree.size
    tree.push(node)
    spec waited = pending
    indexes = open_stretches.get(node.point) else continue
    for at, index in indexes {
      invariant every waiting in pending { waiting.hangs_from(tree, plan, stretches) }
      invariant every waiting in pending { waiting.has_level_in(plan) }
      invariant waited.is_prefix_of(pending)
      invariant every done in indexes[..at] {
        is_found(stretches[done].from, placed, pending, wet)
          and is_found(stretches[done].to, placed, pending, wet)
      }

      if node.inlet == index { continue }
      point = stretches[index].other_end(node.point)
      if wet.has(point) { pending.push(Node.new(point, parent, index, plan)) }
    }
  }

  tree
}
