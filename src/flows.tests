// The rows show the exact flows, but the pressures come from the floats.
test "exact and unrounded flows add up to the same, in any tree" (nodes: List<(u8, i32)>) {
  parents = List.filled_by(nodes.size, at => Size(Int(nodes[at].0) % max(at, 1)))
  tree = parents.map(parent => Node { point: "j", parent, inlet: none, level: none })
  draws = nodes.map(((_, units)) => Flow.units(units))
  floats = unrounded_inflows(tree, draws.map(draw => F64(draw)))
  expect floats.map(flow => Flow.from_float(flow, :half_even))
    == inflows(tree, draws).map(flow => some(flow))
}
