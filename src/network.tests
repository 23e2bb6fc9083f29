import ./helpers { plan_of, round_table }

fn points_of(plan: Plan, stretches: [Stretch]) -> List<Text> {
  wet_trees(plan, stretches).map(tree => tree.map(node => Text(node.point)).sorted().join(" "))
}

test "a ridge parts two tanks unless the water in one of them is above it" {
  for (height, trees) in [("10", "east ridge west"), ("10.001", "east, west")] {
    plan = plan_of("tank west 8, tank east 10, pipe p 20mm 9 west east, branch ridge {height} p 4")
    expect points_of(plan, stretches_of(plan, round_table)).join(", ") == trees
  }
}

test "even stretches that had a loop would give each point once" {
  plan = plan_of("tank roof 9, junction end 0, pipe p 20mm 9 roof end")
  stretches = stretches_of(plan, round_table)
  expect points_of(plan, stretches + stretches) == ["end roof"]
}
