test "the tanks' rounding errors don't add up" {
  tree = List.filled(11, Node { point: "tank", parent: 0, inlet: none, level: 9.0 })
  draws = List.filled_by(11, node => if node == 0 { 0.0 } else { -0.000_4 })
  expect round_draws(tree, draws, List.filled(11, Flow(0))).sum(draw => draw.units) == -4
}
